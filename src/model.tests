// Small random databases and queries, and a slow, plain way to run a query, for other tests.
import random
import ./database { Database }
import ./examples { Example }
import ./query { Comparison, Count, Filter, Join, Place, Query, Test }
import ./tables { Declarations, Table }
import ./values { Row }

fn pick(edit rng: random.Rng, choices: [Str]) -> Text { choices[rng.below(choices.size)] }

// Values repeat, cells are often empty, and one table refers to itself.
pub fn random_database(edit rng: random.Rng) -> Database {
  var teams = "code,color\n", people = "id,name,age,team,mentor\n", visits = "person,floor\n"
  for code in ["x", "y", "z"] { teams += "{code},{pick(edit rng, ["red", "blue", ""])}\n" }

  for id in 1..=6 {
    name = pick(edit rng, ["a", "b", "c", "d", "e", "x"])
    age = pick(edit rng, ["-1", "2", "9", "10", ""])
    team = pick(edit rng, ["x", "y", "z", ""])
    people += "{id},{name},{age},{team},{pick(edit rng, ["1", "2", "3", ""])}\n"
  }

  for _ in 0..1 + rng.below(7) {
    person = pick(edit rng, ["1", "2", "3", "4", "5", ""])
    visits += "{person},{pick(edit rng, ["1", "2", "3", "10"])}\n"
  }

  of_people = Declarations { key: "id", references: [("team", "teams"), ("mentor", "people")] }
  var all = List<Table>()
  all.push(Table.from_csv("teams", teams, Declarations { key: "code" }, all))
  all.push(Table.from_csv("people", people, of_people, all))
  all.push(
    Table.from_csv("visits", visits, Declarations { references: [("person", "people")] }, all)
  )
  Database(all)
}

pub fn every_place(db: Database, query: Query) -> List<Place> {
  var places = List<Place>()
  for node in 0..query.node_count() {
    for column in 0..db.tables[query.table_of(db, node)].columns.size {
      places.push(Place { node, column })
    }
  }

  places
}

// Every join that may be added: each reference is followed at most once.
pub fn every_join(db: Database, query: Query) -> List<Join> {
  var joins = List<Join>()
  for parent in 0..query.node_count() {
    for at, link in db.links {
      is_used = query.joins.any(join => db.links[join.link].reference == link.reference)
      if link.from.table == query.table_of(db, parent) and not is_used {
        joins.push(Join { parent, link: at })
      }
    }
  }

  joins
}

// Every filter that may be added: text is only tested for equality, and so is NULL.
pub fn every_filter(db: Database, query: Query) -> List<Filter> {
  var filters = List<Filter>()
  for place in every_place(db, query) {
    column = db.column(query.column_id(db, place))
    for code, value in column.values {
      for comparison in Comparison.all {
        if comparison is :equals | :differs or (column.kind is not :text and value != "") {
          filters.push(Filter { place, comparison, code })
        }
      }
    }
  }

  filters
}

pub fn random_query(edit rng: random.Rng, db: Database, max_joins: Int, max_filters: Int) -> Query {
  var query = Query { root: rng.below(db.tables.size) }
  for _ in 0..rng.below(max_joins + 1) {
    joins = every_join(db, query)
    if not joins.is_empty() { query.joins.push(joins[rng.below(joins.size)]) }
  }

  (places, filters) = (every_place(db, query), every_filter(db, query))
  for _ in 0..1 + rng.below(2) { query.output.push(places[rng.below(places.size)]) }
  for _ in 0..rng.below(max_filters + 1) { query.filters.push(filters[rng.below(filters.size)]) }
  query
}

fn points_at_key(db: Database, link: Size) -> Bool {
  to = db.links[link].to
  db.tables[to.table].key == to.column
}

// Every count that may be added, with nothing inside it yet. No row here has more than 7 to count.
pub fn every_count(db: Database, query: Query) -> List<Count> {
  var counts = List<Count>()
  for node in 0..query.node_count() {
    for at, link in db.links {
      if link.from.table != query.table_of(db, node) or points_at_key(db, at) { continue }

      counts.push(Count { node, link: at, test: :not_exists })
      for number in 1..=7 {
        counts.push(Count { node, link: at, test: :exactly, number })
        counts.push(Count { node, link: at, test: :at_most, number })
        if number >= 2 {
          counts.push(Count { node, link: at, test: :at_least, number })
        }
      }
    }
  }

  counts
}

// Every join that may be added inside a count: it leads to the row that's referred to.
pub fn every_join_inside(db: Database, count: Count) -> List<Join> {
  every_join(db, count.counted(db)).filter(join => {
    points_at_key(db, join.link) and db.links[join.link].reference != db.links[count.link].reference
  })
}

// Adds a count, if anything points at one of the query's tables.
pub fn with_random_count(
  edit rng: random.Rng,
  db: Database,
  query: Query,
  max_parts: Int,
) -> Query {
  (test, most) = (Test.all[rng.below(Test.all.size)], 2 + rng.below(2))
  counts = every_count(db, query).filter(count => count.test == test and count.number <= most)
  var count = copy (rng.choice(counts) else return query)

  for _ in 0..rng.below(max_parts + 1) {
    (joins, filters) = (every_join_inside(db, count), every_filter(db, count.counted(db)))
    if rng.below(3) == 0 and not joins.is_empty() {
      count.joins.push(joins[rng.below(joins.size)])
    } else {
      count.filters.push(filters[rng.below(filters.size)])
    }
  }

  Query { ..query, count }
}

// Tries every combination of rows, and compares the cells' text. It uses no index or link.
pub fn model_rows(db: Database, query: Query) -> Set<Row> {
  Set.of(model_matches(db, query).map(rows => {
    query.output.map(place => model_cell(db, query, place, rows))
  }))
}

fn model_matches(db: Database, query: Query) -> List<List<Size>> {
  var combinations =
    List.filled_by(db.tables[query.root].row_count(), row => { List.filled(1, Size(row)) })

  for join in query.joins {
    link = db.links[join.link]
    var longer = List<List<Size>>()
    for rows in combinations {
      cell = db.column(link.from).cell(rows[join.parent])
      for row in 0..db.tables[link.to.table].row_count() {
        if cell != "" and db.column(link.to).cell(row) == cell { longer.push(rows + [row]) }
      }
    }

    combinations = longer
  }

  combinations.retain(rows => query.filters.all(filter => model_passes(db, query, filter, rows)))
  count = query.count else return combinations

  // As in SQL, it's the subquery's combinations that are counted.
  link = db.links[count.link]
  inside =
    model_matches(db, Query { root: link.to.table, joins: count.joins, filters: count.filters })
  combinations.filter(rows => {
    key = db.column(link.from).cell(rows[count.node])
    tally = inside.count(other => db.column(link.to).cell(other[0]) == key)
    match count.test {
      :not_exists => tally == 0
      :exactly => tally == count.number
      :at_least => tally >= count.number
      :at_most => tally <= count.number
    }
  })
}

fn model_cell(db: Database, query: Query, place: Place, rows: [Size]) -> Text {
  db.column(query.column_id(db, place)).cell(rows[place.node])
}

fn model_passes(db: Database, query: Query, filter: Filter, rows: [Size]) -> Bool {
  cell = model_cell(db, query, filter.place, rows)
  constant = db.column(query.column_id(db, filter.place)).values[filter.code]
  if constant == "" { return (cell == "") == (filter.comparison is :equals) }
  if cell == "" { return false }

  match filter.comparison {
    :equals => cell == constant
    :differs => cell != constant
    :at_least => whole(cell) >= whole(constant)
    :at_most => whole(cell) <= whole(constant)
    :above => whole(cell) > whole(constant)
    :below => whole(cell) < whole(constant)
  }
}

fn whole(cell: Str) -> Int { cell.to_int() else panic("the model's numbers are whole") }

pub fn model_fits(db: Database, query: Query, examples: [Example]) -> Bool {
  rows = model_rows(db, query)
  examples.all(example => rows.has(example.row) == example.is_wanted)
}

// Returns a query that a student might have in mind: it returns a row, and repeats no column.
pub fn random_goal(edit rng: random.Rng, db: Database) -> Query {
  loop {
    goal = random_query(edit rng, db, max_joins: 2, max_filters: 2)
    if Set.of(goal.output).size == goal.output.size and not model_rows(db, goal).is_empty() {
      return goal
    }
  }
}

// Returns a query with a count that a student might have in mind: the count changes its result.
pub fn random_counting_goal(edit rng: random.Rng, db: Database, max_size: Int) -> Query {
  loop {
    outer = random_query(edit rng, db, max_joins: 1, max_filters: 1)
    goal = with_random_count(edit rng, db, outer, max_parts: 2)
    if goal.size_in(db) <= max_size
        and Set.of(goal.output).size == goal.output.size
        and goal.output[0].node == 0
        and 0 < model_rows(db, goal).size < model_rows(db, outer).size {
      return goal
    }
  }
}

// Returns the shape with each count, and each set of filters inside and beside it, of this size.
pub fn every_counting(db: Database, shape: Query, size: Int) -> List<Query> {
  var all = List<Query>(), joined = every_count(db, shape)
  while joined.pop() is some(count) {
    query = Query { ..shape, count }
    if query.size_in(db) > size { continue }

    for join in every_join_inside(db, count) {
      joined.push(Count { ..count, joins: count.joins + [join] })
    }

    beside = every_filter(db, shape).map(filter => (false, filter))
    inside = every_filter(db, count.counted(db)).map(filter => (true, filter))
    add_filtered(db, query, beside + inside, size, edit all)
  }

  all
}

fn add_filtered(
  db: Database,
  query: Query,
  choices: [(Bool, Filter)],
  size: Int,
  edit all: List<Query>,
) {
  if query.size_in(db) == size { all.push(query) }
  if query.size_in(db) >= size { return }

  for at, (is_inside, filter) in choices {
    var longer = copy query
    if is_inside and edit longer.count is some(count) {
      count.filters.push(filter)
    } else {
      longer.filters.push(filter)
    }

    add_filtered(db, longer, choices[at + 1..], size, edit all)
  }
}

// Returns the query without its count, and without each of its filters in turn.
pub fn with_a_condition_dropped(query: Query) -> List<Query> {
  var all = query.filters.map(dropped => Query {
    ..query,
    filters: query.filters.filter(each => each != dropped),
  })

  count = query.count else return all

  for dropped in count.filters {
    all.push(Query {
      ..query,
      count: Count { ..count, filters: count.filters.filter(each => each != dropped) },
    })
  }

  all + [Query { ..query, count: none }]
}

// Labels some of the rows that the goal has before its filters. At least one is wanted.
pub fn random_examples(edit rng: random.Rng, db: Database, goal: Query) -> List<Example> {
  returned = model_rows(db, goal)
  first = returned.key_at(rng.below(returned.size))
  var examples: List<Example> = [Example { row: first, is_wanted: true }]

  for row in model_rows(db, Query { ..goal, filters: [], count: none }) {
    if row != first and rng.below(3) > 0 {
      examples.push(Example { row, is_wanted: returned.has(row) })
    }
  }

  examples
}
