import random
import ./model { model_rows, random_database, random_query, with_random_count }
import ./query { Comparison, Filter, Join, Place, Test }
import ./tables { Declarations, Table }

test "a query returns what nested loops would" (seed: u32) {
  var rng = random.new(seed)
  db = random_database(edit rng)

  for _ in 0..10 {
    query = random_query(edit rng, db, max_joins: 3, max_filters: 2)
    expect rows_of(db, query) == model_rows(db, query)
  }
}

test "a query with a count returns what nested loops would" (seed: u32) {
  var rng = random.new(seed)
  db = random_database(edit rng)

  for _ in 0..10 {
    outer = random_query(edit rng, db, max_joins: 2, max_filters: 1)
    query = with_random_count(edit rng, db, outer, max_parts: 3)
    expect rows_of(db, query) == model_rows(db, query)
  }
}

// Two people are called Ann, Bo has two identical marks, and one mark is nobody's.
fn names_with(test: Test, number: Size, mark: (Comparison, Text)? = none) -> Text {
  names = "id,name\n1,Ann\n2,Ann\n3,Bo\n4,Cy\n5,Dee\n"
  people = Table.from_csv("people", names, Declarations { key: "id" }, [])
  declared = Declarations { references: [("person", "people")] }
  marks = "person,mark\n1,40\n2,50\n3,50\n3,50\n4,\n,40\n"
  db = Database([Table.from_csv("marks", marks, declared, [people]), people])

  var count = Count { node: 0, link: 1, test, number }
  if mark is some((comparison, value)) {
    code = db.tables[0].columns[1].code_of(value) else panic("it's one of the marks")
    count.filters.push(Filter { place: Place { node: 0, column: 1 }, comparison, code })
  }

  rows = rows_of(db, Query { root: 1, output: [Place { node: 0, column: 1 }], count })
  rows.map(row => "{row[0]}").join(" ")
}

test "a count is of the stored rows that point at one stored row" {
  expect names_with(:not_exists, 0) == "Dee"
  expect names_with(:exactly, 1) == "Ann Cy"
  expect names_with(:at_least, 2) == "Bo"
  expect names_with(:at_most, 1) == "Ann Cy Dee"
  expect names_with(:not_exists, 0, mark: (:below, "50")) == "Ann Bo Cy Dee"
  expect names_with(:exactly, 1, mark: (:below, "50")) == "Ann"
}

test "a join that only filters takes steps in proportion to the tables" {
  hubs = Table.from_csv("hubs", "id\n1\n", Declarations { key: "id" }, [])
  declared = Declarations { references: [("hub", "hubs")] }
  spokes = "hub\n" + "1\n".repeat(1000)
  left = Table.from_csv("left", spokes, declared, [hubs])
  db = Database([hubs, left, Table.from_csv("right", spokes, declared, [hubs])])

  // A million combinations of rows match.
  joins: List<Join> = [Join { parent: 0, link: 1 }, Join { parent: 0, link: 3 }]
  query = Query { root: 0, joins, output: [Place { node: 0, column: 0 }] }
  var spent = 0
  expect metered_rows_of(db, query, steps => spent += steps).size == 1
  expect spent == 2001 + steps_per_result_row
}

test "a result takes at most 8 bytes for each step" (sizes: List<u16>, width: u8) {
  lines = List.filled_by(sizes.size, at => "{at}{"x".repeat(sizes[at])}\n").join("")
  db = Database([Table.from_csv("t", "note\n{lines}", Declarations {}, [])])
  query = Query { root: 0, output: List.filled(1 + width % 32, Place { node: 0, column: 0 }) }

  var spent = 0, bytes = 0
  for row in metered_rows_of(db, query, steps => spent += steps) {
    // Even an empty text takes three words.
    bytes += row.sum(cell => 24 + cell.size)
  }

  expect bytes <= 8 * spent
}
