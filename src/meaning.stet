// What a query means, as SQL has it: its result has a row for each way to choose one stored row
// per node so that every join, every filter and any count holds. Only claims use this module.
import ./columns { null_code }
import ./database { Database, are_sound }
import ./query { Comparison, Count, Filter, Place, Query }
import ./values { Kind, Row }

// A stored row's number for each node.
pub spec data Choice { rows: List<Int> }

// Says whether the row is in the query's result.
pub spec fn yields(db: Database, query: Query, row: Row) -> Bool {
  any choice: Choice {
    is_match(db, query, choice.rows) and shows(db, query, choice.rows, row)
  }
}

// The two have the same result.
pub spec fn are_alike(db: Database, a: Query, b: Query) -> Bool {
  every row: Row { yields(db, a, row) == yields(db, b, row) }
}

pub spec fn is_match(db: Database, query: Query, rows: [Int]) -> Bool {
  is_combination(db, query, rows)
    and every node in 0..rows.size { passes_count(db, query, node, rows[node]) }
}

// The joins and the filters hold.
pub spec fn is_combination(db: Database, query: Query, rows: [Int]) -> Bool {
  rows.size == query.joins.size + 1
    and (every node in 0..rows.size { is_kept(db, query, node, rows[node]) })
    and every node in 1..rows.size { is_joined(db, query, rows, node) }
}

// The node's table has this row, and it passes the node's filters.
pub spec fn is_kept(db: Database, query: Query, node: Int, row: Int) -> Bool {
  0 <= row < db.rows_in(table_at(db, query, node)) and every filter in query.filters {
    if filter.place.node == node { lets_through(db, query, filter, row) }
  }
}

pub spec fn lets_through(db: Database, query: Query, filter: Filter, row: Int) -> Bool {
  db.column_at(table_at(db, query, filter.place.node), filter.place.column) is some(column)
    and column.codes.get(row) is some(code)
    and filter.passes(code)
}

// A filter compares codes, and that comes to the same as SQL's test of the cell.
pub proof fn filters_test_cells(db: Database, query: Query, filter: Filter, row: Int) {
  require are_sound(db.tables)
  require filter.code != null_code or filter.comparison is :equals | :differs
  claim if db.column_at(table_at(db, query, filter.place.node), filter.place.column) is some(column)
      and column.cell_at(row) is some(cell)
      and column.values.get(filter.code) is some(constant) {
    lets_through(db, query, filter, row) == is_true(column.kind, cell, filter.comparison, constant)
  }
}

// With an empty constant, the test is IS NULL or IS NOT NULL. Any other is false of an empty cell.
pub spec fn is_true(kind: Kind, cell: Text, comparison: Comparison, constant: Text) -> Bool {
  if constant == "" { return (cell == "") == (comparison is :equals) }

  cell != "" and match comparison {
    :equals => cell == constant
    :differs => cell != constant
    :at_least => not kind.is_before(cell, constant)
    :at_most => not kind.is_before(constant, cell)
    :above => kind.is_before(constant, cell)
    :below => kind.is_before(cell, constant)
  }
}

// The node's join leads from its parent's row to its own.
pub spec fn is_joined(db: Database, query: Query, rows: [Int], node: Int) -> Bool {
  query.joins.get(node - 1) is some(join)
    and db.links.get(join.link) is some(link)
    and rows.get(join.parent) is some(parent_row)
    and rows.get(node) is some(row)
    and db.leads(link, parent_row, row)
}

// If the query has a count that tests this node, the row passes it.
pub spec fn passes_count(db: Database, query: Query, node: Int, row: Int) -> Bool {
  if query.count is some(count) and count.node == node { count_holds(db, count, row) }
}

pub spec fn count_holds(db: Database, count: Count, row: Int) -> Bool {
  tally = tally_of(db, count, row)
  match count.test {
    :not_exists => tally == 0
    :exactly => tally == count.number
    :at_least => tally >= count.number
    :at_most => tally <= count.number
  }
}

// How many stored rows point at this one and are counted.
pub spec fn tally_of(db: Database, count: Count, row: Int) -> Int {
  link = db.links.get(count.link) else return 0
  range_list(0, db.rows_in(link.to.table)).count(other => {
    db.is_pointed_at(link, row, other) and is_counted(db, inside(db, count), other)
  })
}

// Some way to choose the other rows makes the joins and the filters hold for this one.
pub spec fn is_counted(db: Database, counted: Query, row: Int) -> Bool {
  any choice: Choice {
    is_combination(db, counted, choice.rows) and choice.rows[0] == row
  }
}

// The count's subquery.
pub spec fn inside(db: Database, count: Count) -> Query {
  Query {
    root: db.links.get(count.link)?.to.table else 0,
    joins: count.joins,
    filters: count.filters,
  }
}

// The output columns of these stored rows hold the cells of `row`.
pub spec fn shows(db: Database, query: Query, rows: [Int], row: Row) -> Bool {
  row.size == query.output.size and every at, place in query.output {
    rows.get(place.node) is some(stored) and cell_at(db, query, place, stored) == row[at]
  }
}

pub spec fn cell_at(db: Database, query: Query, place: Place, row: Int) -> Text? {
  column = try db.column_at(table_at(db, query, place.node), place.column)
  column.cell_at(row)
}

// NOT EXISTS counts 1 and another test 2, besides what's inside.
pub spec fn size_of(db: Database, query: Query) -> Int {
  count = query.count else return size_of_parts(db, query)
  test_size = if count.test is :not_exists { 1 } else { 2 }
  size_of_parts(db, query) + test_size + size_of_parts(db, inside(db, count))
}

// Each join and each filter counts 1, and a filter that compares with an id number 1 more.
pub spec fn size_of_parts(db: Database, query: Query) -> Int {
  query.joins.size + query.filters.sum(filter => if names_id(db, query, filter) { 2 } else { 1 })
}

pub spec fn names_id(db: Database, query: Query, filter: Filter) -> Bool {
  (owner, at) = (db.tables.get(table_at(db, query, filter.place.node)), filter.place.column)
  filter.code != null_code
    and owner is some(holder)
    and holder.columns.get(at) is some(column)
    and column.kind is :number
    and (holder.key == at or any reference in holder.references { reference.column == at })
}

// This is -1 if the query has no such node.
pub spec fn table_at(db: Database, query: Query, node: Int) -> Int {
  if node == 0 { return query.root }
  join = query.joins.get(node - 1) else return -1
  link = db.links.get(join.link) else return -1
  link.to.table
}
