// Runs a query on the whole database.
import ./database { Database }
import ./query { Query }
import ./values { Row }

// Making a row of the result takes about as long as looking at this many stored rows.
const steps_per_result_row = 20

pub fn rows_of(db: Database, query: Query) -> Set<Row> {
  metered_rows_of(db, query, _ => {})
}

// Tells `spend` how many steps each piece of work takes, so that it can fail to stop the work.
pub fn metered_rows_of<E>(db: Database, query: Query, spend: fn(Int) fails E) -> Set<Row> {
  usable = usable_rows(db, query, spend)
  shown = shown_nodes(query)
  columns = query.output.map(place => query.column_id(db, place))
  var found = Set<Row>(), chosen = List.filled(query.node_count(), Size(0))

  for root_row, is_usable in usable[0] {
    if not is_usable { continue }
    chosen[0] = root_row

    each_combination(db, query, usable, shown, edit chosen, rows => {
      spend(steps_per_result_row)
      found.put(List.filled_by(columns.size, at => {
        "{db.column(columns[at]).cell(rows[query.output[at].node])}"
      }))
    })
  }

  found
}

// For each node, marks the rows that pass its filters and have a usable partner in each of its
// children. So a join that only filters never multiplies the rows that are visited.
fn usable_rows<E>(db: Database, query: Query, spend: fn(Int) fails E) -> List<List<Bool>> {
  var usable = List<List<Bool>>()
  for node in 0..query.node_count() {
    row_count = db.tables[query.table_of(db, node)].row_count()
    spend(row_count)
    usable.push(List.filled(row_count, true))
  }

  for filter in query.filters {
    for row, cell in db.column(query.column_id(db, filter.place)).codes {
      if not filter.passes(cell) { usable[filter.place.node][row] = false }
    }
  }

  // A child comes after its parent, so it's finished first.
  for at, join in reverse query.joins {
    link = db.links[join.link]
    for row in 0..usable[join.parent].size {
      if not db.follow(link, row).any(partner => usable[at + 1][partner]) {
        usable[join.parent][row] = false
      }
    }
  }

  usable
}

// Returns the nodes, besides the root, that give an output column or lead to one that does.
fn shown_nodes(query: Query) -> List<Size> {
  var is_shown = List.filled(query.node_count(), false)
  for place in query.output { is_shown[place.node] = true }
  for at, join in reverse query.joins {
    if is_shown[at + 1] { is_shown[join.parent] = true }
  }

  var shown = List<Size>()
  for node in 1..query.node_count() {
    if is_shown[node] { shown.push(node) }
  }

  shown
}

// Visits each way to choose a usable row for each of `nodes`, given the rows chosen so far.
fn each_combination<E>(
  db: Database,
  query: Query,
  usable: [List<Bool>],
  nodes: [Size],
  edit chosen: List<Size>,
  visit: fn([Size]) fails E,
) {
  [node, ..] = nodes else return visit(chosen)
  join = query.joins[node - 1]

  for row in db.follow(db.links[join.link], chosen[join.parent]) {
    if not usable[node][row] { continue }
    chosen[node] = row
    each_combination(db, query, usable, nodes[1..], edit chosen, visit)
  }
}
