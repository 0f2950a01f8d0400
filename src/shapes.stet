// Proposes shapes: queries with their joins and output columns, but no filters yet. It only visits
// the rows that the value index and the references lead to from the examples.
import ./budget { Budget, OutOfSteps }
import ./columns { Code }
import ./database { ColumnId, Database, Link }
import ./query { Join, Place, Query }
import ./values { Row }

const steps_per_witness = 20
const steps_per_lookup = 50

// A stored row for each node of a shape, which together produce an example's row.
pub type Witness = List<Size>

// For each position in the wanted rows, returns the columns that hold all the values there.
pub fn likely_columns(db: Database, wanted: [Row]) -> List<List<ColumnId>> {
  require not wanted.is_empty()

  List.filled_by(wanted[0].size, position => {
    db.columns_holding(wanted.map(row => "{row[position]}"))
  })
}

// Visits each shape with exactly this many joins that can produce every wanted row. Its root gives
// the first output column.
pub fn each_shape(
  db: Database,
  wanted: [Row],
  likely: [List<ColumnId>],
  join_count: Size,
  edit budget: Budget,
  visit: fn(Query, edit Budget) fails OutOfSteps,
) {
  for first in likely[0] {
    start = Query { root: first.table, output: [Place { node: 0, column: first.column }] }
    each_tree(db, start, join_count, _ => true, edit budget, (tree, edit left) => {
      each_output(db, tree, wanted, likely, edit left, visit)
    })
  }
}

// Adds `count` joins in every way that follows each reference at most once. They're added in order
// of their parents and links, so that no tree is visited twice.
pub fn each_tree(
  db: Database,
  tree: Query,
  count: Size,
  may_follow: fn(Link) -> Bool,
  edit budget: Budget,
  visit: fn(Query, edit Budget) fails OutOfSteps,
) {
  budget.spend(steps_per_lookup + tree.node_count() * db.links.size)
  if count == 0 { return visit(tree, edit budget) }

  for parent in 0..tree.node_count() {
    for at, link in db.links {
      if link.from.table != tree.table_of(db, parent) or not may_follow(link) { continue }
      if tree.joins.last() is some(last) and (parent, at) < (last.parent, last.link) { continue }
      if tree.joins.any(join => db.links[join.link].reference == link.reference) { continue }

      var grown = copy tree
      grown.joins.push(Join { parent, link: at })
      each_tree(db, grown, count - 1, may_follow, edit budget, visit)
    }
  }
}

// Chooses the remaining output columns, and gives up on a choice as soon as it loses a wanted row.
fn each_output(
  db: Database,
  shape: Query,
  wanted: [Row],
  likely: [List<ColumnId>],
  edit budget: Budget,
  visit: fn(Query, edit Budget) fails OutOfSteps,
) {
  is_complete = shape.output.size == likely.size

  // One column by itself may match most of a table, so it isn't worth testing early.
  if is_complete or shape.output.size > 1 {
    if wanted.any(row => witnesses(db, shape, row, edit budget).is_empty()) { return }
  }

  if is_complete { return visit(shape, edit budget) }

  for id in likely[shape.output.size] {
    for node in 0..shape.node_count() {
      place = Place { node, column: id.column }
      if shape.table_of(db, node) != id.table or shape.output.has(place) { continue }

      var wider = copy shape
      wider.output.push(place)
      each_output(db, wider, wanted, likely, edit budget, visit)
    }
  }
}

// Returns every way that the shape produces `row`, or as many of its first cells as the shape has
// output columns. It ignores any filters.
pub fn witnesses(db: Database, shape: Query, row: [Text], edit budget: Budget) -> List<Witness> {
  budget.spend(steps_per_lookup * shape.output.size)

  // The index gives each output cell's code, and the shortest list of root rows to start from.
  var codes = List<Size>(), starts: [Size] = []
  for position, place in shape.output {
    column = db.column(shape.column_id(db, place))
    code = column.code_of(row[position]) else return []
    codes.push(code)

    holders = column.rows_with_code(code)
    if position == 0 or (place.node == 0 and holders.size < starts.size) { starts = holders }
  }

  witnesses_from(db, shape, starts, codes, edit budget)
}

// Returns every way to join from one of these root rows so that the output cells have these codes.
pub fn witnesses_from(
  db: Database,
  shape: Query,
  starts: [Size],
  codes: [Size],
  edit budget: Budget,
) -> List<Witness> {
  budget.spend(steps_per_witness * starts.size)
  var found = List<Witness>()
  for start in starts {
    if shows_codes(db, shape, codes, 0, start) { found.push([start]) }
  }

  for at, join in shape.joins {
    var longer = List<Witness>()
    for witness in found {
      partners = db.follow(db.links[join.link], witness[join.parent])
      budget.spend(steps_per_witness * partners.size)
      for partner in partners {
        if shows_codes(db, shape, codes, at + 1, partner) { longer.push(witness + [partner]) }
      }
    }

    found = longer
  }

  found
}

// Says whether this row has the right cell for each output column that the node gives.
fn shows_codes(db: Database, shape: Query, codes: [Size], node: Size, row: Size) -> Bool {
  for position, place in shape.output {
    if place.node == node and db.column(shape.column_id(db, place)).codes[row] != codes[position] {
      return false
    }
  }

  true
}

pub fn code_at(db: Database, shape: Query, place: Place, witness: Witness) -> Code {
  db.column(shape.column_id(db, place)).codes[witness[place.node]]
}

pub fn passes_filters(db: Database, query: Query, witness: Witness) -> Bool {
  query.filters.all(filter => filter.passes(code_at(db, query, filter.place, witness)))
}
