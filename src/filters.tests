import ./sql { sql_lines }
import ./tables { Declarations, Table }

// Returns the conditions that are derived for a table whose first column is the output.
fn conditions(text: Str, wanted: [Str], rejected: [Str], size: Int) -> List<Text> {
  db = Database([Table.from_csv("t", text, Declarations {}, [])])
  shape = Query { root: 0, output: [Place { node: 0, column: 0 }] }
  var budget = Budget(1_000_000), found = List<Query>()
  derive_filters(db, shape, as_rows(wanted), as_rows(rejected), size, edit budget, edit found)

  all = found.map(query => sql_lines(db, query)[2..].join(" "))
  all.filter(condition => not condition.contains("name")).sorted()
}

fn as_rows(names: [Str]) -> List<Row> { names.map(name => List.filled(1, "{name}")) }

const ages = "name,age\na,9\nb,15\nc,18\nd,20\ne,22\nf,\ng,30\n"

test "a bound comes in its tightest and its loosest form" {
  expect conditions(ages, wanted: ["d", "e"], rejected: ["a", "b"], size: 1)
    == ["WHERE age > 15", "WHERE age >= 20"]
}

test "a range takes two filters, each of which can be loosened" {
  expect conditions(ages, wanted: ["c", "d"], rejected: ["a", "b", "g"], size: 1) == []
  expect conditions(ages, wanted: ["c", "d"], rejected: ["a", "b", "g"], size: 2) == [
    "WHERE age > 15 AND age <= 20",
    "WHERE age > 15 AND age <> 30",
    "WHERE age >= 18 AND age < 30",
    "WHERE age >= 18 AND age <= 20",
    "WHERE age >= 18 AND age <> 30",
  ]
}

test "an empty cell is only kept by IS NULL" {
  expect conditions(ages, wanted: ["f"], rejected: ["a"], size: 1) == ["WHERE age IS NULL"]
  expect conditions(ages, wanted: ["f", "g"], rejected: ["a"], size: 1) == []
  expect conditions(ages, wanted: ["a", "g"], rejected: ["f", "c"], size: 1) == ["WHERE age <> 18"]
}

test "a wanted row needs one witness, and a rejected row may have none" {
  text = "name,pet\na,cat\na,dog\nb,dog\nb,eel\nc,cat\nc,eel\n"
  expect conditions(text, wanted: ["a", "b"], rejected: ["c"], size: 1) == ["WHERE pet = 'dog'"]
}

test "with nothing to separate, there are no filters" {
  expect conditions(ages, wanted: ["a"], rejected: [], size: 0) == [""]
  expect conditions(ages, wanted: ["a"], rejected: [], size: 1) == []
}
