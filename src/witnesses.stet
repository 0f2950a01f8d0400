// Finds the stored rows behind an example. It only visits those that the value index and the
// references lead to.
import ./budget { Budget }
import ./columns { Code }
import ./database { Database }
import ./query { Place, Query }

const steps_per_witness = 20
const steps_per_lookup = 50

// Following joins back to the root takes steps too, so it has to leave this many times fewer rows.
const least_gain = 10

// A stored row for each node of a shape, which together produce an example's row.
pub type Witness = List<Size>

// Returns every way that the shape produces `row`, or as many of its first cells as the shape has
// output columns. It ignores any filters.
pub fn witnesses(db: Database, shape: Query, row: [Text], edit budget: Budget) -> List<Witness> {
  budget.spend(steps_per_lookup * shape.output.size)

  // The index gives each output cell's code, and the shortest list of root rows to start from.
  var codes = List<Size>(), starts: [Size] = []
  for position, place in shape.output {
    column = db.column(shape.column_id(db, place))
    code = column.code_of(row[position]) else return []
    codes.push(code)

    holders = column.rows_with_code(code)
    if position == 0 or (place.node == 0 and holders.size < starts.size) { starts = holders }
  }

  // A joined cell may lead back to far fewer.
  for position, place in shape.output {
    if place.node == 0 { continue }
    holders = db.column(shape.column_id(db, place)).rows_with_code(codes[position])
    limit = starts.size / least_gain
    if roots_above(db, shape, place.node, holders, limit, edit budget) is some(fewer) {
      return witnesses_from(db, shape, fewer, codes, edit budget)
    }
  }

  witnesses_from(db, shape, starts, codes, edit budget)
}

// Returns the root rows that lead to these rows of the node, in order. It gives up if that takes it
// through more than `limit` rows of any node.
fn roots_above(
  db: Database,
  shape: Query,
  node: Size,
  rows: [Size],
  limit: Int,
  edit budget: Budget,
) -> List<Size>? {
  if rows.size > limit { return none }
  if node == 0 { return copy rows }

  budget.spend(steps_per_witness * rows.size)
  join = shape.joins[node - 1]
  back = db.reverse_of(db.links[join.link])
  if rows.sum(row => db.follow(back, row).size) > limit { return none }

  var parents = rows.flat_map(row => copy db.follow(back, row))
  parents.sort()
  parents.dedup()
  roots_above(db, shape, join.parent, parents, limit, edit budget)
}

// Returns every way to join from one of these root rows so that the output cells have these codes.
pub fn witnesses_from(
  db: Database,
  shape: Query,
  starts: [Size],
  codes: [Size],
  edit budget: Budget,
) -> List<Witness> {
  budget.spend(steps_per_witness * starts.size)
  var found = List<Witness>()
  for start in starts {
    if shows_codes(db, shape, codes, 0, start) { found.push([start]) }
  }

  for at, join in shape.joins {
    var longer = List<Witness>()
    for witness in found {
      partners = db.follow(db.links[join.link], witness[join.parent])
      budget.spend(steps_per_witness * partners.size)
      for partner in partners {
        if shows_codes(db, shape, codes, at + 1, partner) { longer.push(witness + [partner]) }
      }
    }

    found = longer
  }

  found
}

// Says whether this row has the right cell for each output column that the node gives.
fn shows_codes(db: Database, shape: Query, codes: [Size], node: Size, row: Size) -> Bool {
  for position, place in shape.output {
    if place.node == node and db.column(shape.column_id(db, place)).codes[row] != codes[position] {
      return false
    }
  }

  true
}

pub fn code_at(db: Database, shape: Query, place: Place, witness: Witness) -> Code {
  db.column(shape.column_id(db, place)).codes[witness[place.node]]
}

pub fn passes_filters(db: Database, query: Query, witness: Witness) -> Bool {
  query.filters.all(filter => filter.passes(code_at(db, query, filter.place, witness)))
}
