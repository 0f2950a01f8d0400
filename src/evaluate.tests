import random
import ./model { model_rows, random_database, random_query }
import ./query { Join, Place }
import ./tables { Declarations, Table }

test "a query returns what nested loops would" (seed: u32) {
  var rng = random.new(seed)
  db = random_database(edit rng)

  for _ in 0..10 {
    query = random_query(edit rng, db, max_joins: 3, max_filters: 2)
    expect rows_of(db, query) == model_rows(db, query)
  }
}

test "a join that only filters takes steps in proportion to the tables" {
  hubs = Table.from_csv("hubs", "id\n1\n", Declarations { key: "id" }, [])
  declared = Declarations { references: [("hub", "hubs")] }
  spokes = "hub\n" + "1\n".repeat(1000)
  left = Table.from_csv("left", spokes, declared, [hubs])
  db = Database([hubs, left, Table.from_csv("right", spokes, declared, [hubs])])

  // A million combinations of rows match.
  joins: List<Join> = [Join { parent: 0, link: 1 }, Join { parent: 0, link: 3 }]
  query = Query { root: 0, joins, output: [Place { node: 0, column: 0 }] }
  var spent = 0
  expect metered_rows_of(db, query, steps => spent += steps).size == 1
  expect spent == 2001 + steps_per_result_row
}

test "a result takes at most 8 bytes for each step" (sizes: List<u16>, width: u8) {
  lines = List.filled_by(sizes.size, at => "{at}{"x".repeat(sizes[at])}\n").join("")
  db = Database([Table.from_csv("t", "note\n{lines}", Declarations {}, [])])
  query = Query { root: 0, output: List.filled(1 + width % 32, Place { node: 0, column: 0 }) }

  var spent = 0, bytes = 0
  for row in metered_rows_of(db, query, steps => spent += steps) {
    // Even an empty text takes three words.
    bytes += row.sum(cell => 24 + cell.size)
  }

  expect bytes <= 8 * spent
}
