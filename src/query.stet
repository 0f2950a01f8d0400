// The queries that can be offered: SELECT DISTINCT over a tree of joins, with filters that all
// have to hold, and perhaps a count. A query refers to tables, columns and values by position, so
// it only has a meaning for the database that it was made for.
import ./columns { Code, null_code }
import ./database { ColumnId, Database }
import ./meaning { names_id, size_of, size_of_parts }

// A node is one use of a table. Node 0 is the root, and joins[i] adds node i + 1.
pub data Join { parent: Size, link: Size }

pub data Place { node: Size, column: Size }

// Among queries of one size, those whose comparisons are less unusual are shown first.
pub table Comparison | symbol: Str | unusualness: Int {
  equals             | "="         | 0
  at_least           | ">="        | 1
  at_most            | "<="        | 1
  above              | ">"         | 2
  below              | "<"         | 2
  differs            | "<>"        | 3
}

// With null_code, `equals` is IS NULL and `differs` is IS NOT NULL.
pub data Filter { place: Place, comparison: Comparison, code: Code }

// What a count asks of the number of rows. Among queries of one size, those with a later `turn` are
// shown later. N is at least `lowest`, and is always 0 for NOT EXISTS.
pub table Test | symbol: Str | size: Int | turn: Int | lowest: Size {
  not_exists   | "="         | 1         | 1         | 0
  exactly      | "="         | 2         | 2         | 1
  at_least     | ">="        | 2         | 3         | 2
  at_most      | "<="        | 2         | 3         | 1
}

pub fn Test.passes(self, number: Size, tally: Size) -> Bool {
  match self {
    :not_exists => tally == 0
    :exactly => tally == number
    :at_least => tally >= number
    :at_most => tally <= number
  }
}

// Tests a node's row by how many rows point at it. The joins and filters say which of those are
// counted, and have nodes of their own, with the counted table as node 0.
pub data Count {
  node: Size,
  link: Size,  // This leads backward, and the joins lead forward, so none repeats a counted row.
  joins: List<Join> = [],
  filters: List<Filter> = [],
  test: Test = :not_exists,
  number: Size = 0,
}

pub data Query {
  root: Size,  // The table of node 0.
  joins: List<Join> = [],
  output: List<Place> = [],
  filters: List<Filter> = [],
  count: Count? = none,
}

// Returns the query that picks the rows to count.
pub fn Count.counted(self, db: Database) -> Query {
  Query { root: db.links[@link].to.table, joins: @joins, filters: @filters }
}

// As in SQL, an empty cell passes nothing but IS NULL.
pub fn Filter.passes(self, cell: Code) -> Bool {
  if cell == null_code { return @comparison is :equals and @code == null_code }

  match @comparison {
    :equals => cell == @code
    :at_least => cell >= @code
    :at_most => cell <= @code
    :above => cell > @code
    :below => cell < @code
    :differs => cell != @code
  }
}

pub fn Query.node_count(self) -> Size { @joins.size + 1 }

pub fn Query.table_of(self, db: Database, node: Size) -> Size {
  if node == 0 { @root } else { db.links[@joins[node - 1].link].to.table }
}

pub fn Query.column_id(self, db: Database, place: Place) -> ColumnId {
  ColumnId { table: @table_of(db, place.node), column: place.column }
}

// Returns the query without the join that adds this node, if nothing else refers to the node.
pub fn Query.without_node(self, node: Size) -> Query? {
  require 1 <= node < @node_count()

  is_used = @joins.any(join => join.parent == node)
    or @output.any(place => place.node == node)
    or @filters.any(filter => filter.place.node == node)
    or @count?.node == node
  if is_used { return none }

  var shorter = copy self
  _ = shorter.joins.remove(node - 1)
  for edit join in shorter.joins {
    if join.parent > node { join.parent -= 1 }
  }

  for edit place in shorter.output {
    if place.node > node { place.node -= 1 }
  }

  for edit filter in shorter.filters {
    if filter.place.node > node { filter.place.node -= 1 }
  }

  if edit shorter.count is some(count) and count.node > node { count.node -= 1 }
  shorter
}

// Does the same for a node inside the count.
pub fn Query.without_counted_node(self, db: Database, node: Size) -> Query? {
  count = try @count
  inside = try count.counted(db).without_node(node)
  Query { ..self, count: Count { ..count, joins: inside.joins, filters: inside.filters } }
}

// Each join and each filter counts 1. A comparison with an id number counts 2, since `major = 3`
// tells a reader no more than the join and the filter that name that major. A count adds the size
// of its test and of what's inside it.
pub fn Query.size_in(self, db: Database) -> Int {
  claim result == size_of(db, self)

  count = @count else return @size_without_count(db)
  @size_without_count(db) + count.test.size + count.counted(db).size_without_count(db)
}

fn Query.size_without_count(self, db: Database) -> Int {
  claim result == size_of_parts(db, self)

  @joins.size + @filters.sum(filter => @filter_size(db, filter))
}

pub fn Query.filter_size(self, db: Database, filter: Filter) -> Int {
  claim result == if names_id(db, self, filter) { 2 } else { 1 }

  if filter.code != null_code and db.holds_ids(@column_id(db, filter.place)) { 2 } else { 1 }
}

// Orders queries from the simplest.
pub data Rank { size: Int, count_turn: Int = 0, id_filters: Int, unusualness: Int }
pub Rank is Ordered

pub fn Query.rank(self, db: Database) -> Rank {
  var rank = Rank {
    size: @size_in(db),
    id_filters: @id_filters(db),
    unusualness: unusualness_of(@filters),
  }

  if @count is some(count) {
    rank.count_turn = count.test.turn
    rank.id_filters += count.counted(db).id_filters(db)
    rank.unusualness += unusualness_of(count.filters)
  }

  rank
}

fn Query.id_filters(self, db: Database) -> Int {
  @filters.count(filter => @filter_size(db, filter) > 1)
}

fn unusualness_of(filters: [Filter]) -> Int { filters.sum(filter => filter.comparison.unusualness) }
