import random
import ./model { model_rows, random_database, random_query }
import ./school { school }
import ./sql { sql_lines }

fn shapes_for(wanted: [Row], join_count: Size) -> List<Text> {
  db = school()
  var budget = Budget(1_000_000), found = List<Text>()
  each_shape(db, wanted, likely_columns(db, wanted), join_count, edit budget, (shape, edit _) => {
    found.push(sql_lines(db, shape).join(" "))
  })

  found
}

test "values from two tables need the join between them" {
  wanted: List<Row> = [["Ann", "Computing"], ["Cy", "History"]]
  expect shapes_for(wanted, join_count: 0) == []
  expect shapes_for(wanted, join_count: 1) == [
    "SELECT DISTINCT students.name, majors.name FROM students JOIN majors ON majors.id = students.major",
  ]
}

test "values that never occur together have no shape" {
  expect shapes_for([["Ann", "History"]], join_count: each(0..3)) == []
}

test "each tree is proposed once" {
  shapes = shapes_for([["Dee"]], join_count: 2)
  expect shapes.size == 6 and Set.of(shapes).size == 6
}

test "a row has a witness exactly if the shape returns it" (seed: u32) {
  var rng = random.new(seed), budget = Budget(100_000_000)
  db = random_database(edit rng)
  var shape = random_query(edit rng, db, max_joins: 3, max_filters: 0)
  shape.output.insert(0, Place { node: 0, column: 1 })

  returned = model_rows(db, shape)
  for row in model_rows(random_database(edit rng), shape).union(returned) {
    expect witnesses(db, shape, row, edit budget).is_empty() == not returned.has(row)
  }
}
