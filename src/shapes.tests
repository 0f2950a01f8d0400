import random
import ./model { every_place, model_rows, random_database, random_query }
import ./school { school }
import ./sql { sql_lines }

fn shapes_for(wanted: [Row], join_count: Size) -> List<Text> {
  db = school()
  var budget = Budget(1_000_000), found = List<Text>()
  each_shape(db, wanted, Leads(db, wanted), join_count, edit budget, (shape, edit _) => {
    found.push(sql_lines(db, shape).join(" "))
  })

  found
}

test "values from two tables need the join between them" {
  wanted: List<Row> = [["Ann", "Computing"], ["Cy", "History"]]
  expect shapes_for(wanted, join_count: 0) == []
  expect shapes_for(wanted, join_count: 1) == [
    "SELECT DISTINCT students.name, majors.name FROM students JOIN majors ON majors.id = students.major",
  ]
}

test "values that never occur together have no shape" {
  expect shapes_for([["Ann", "History"]], join_count: each(0..3)) == []
}

test "each tree is proposed once" {
  shapes = shapes_for([["Dee"]], join_count: 2)
  expect shapes.size == 6 and Set.of(shapes).size == 6
}

test "the same shapes come in the same order, whichever cell is taken for the rarest" (seed: u32) {
  var rng = random.new(seed), budget = Budget(100_000_000)
  db = random_database(edit rng)
  var goal = random_query(edit rng, db, max_joins: 2, max_filters: 0)
  for _ in 0..2 {
    goal.output.push(rng.choice(every_place(db, goal)) else panic("it has a column"))
  }

  wanted = model_rows(db, goal).keys().first_items(2)
  if wanted.is_empty() { return }

  found = List.filled_by(goal.output.size, rarest => {
    var shapes = List<Query>()
    leads = Leads { likely: likely_columns(db, wanted), rarest }
    each_shape(
      db,
      wanted,
      leads,
      goal.joins.size,
      edit budget,
      (shape, edit _) => shapes.push(shape),
    )
    shapes
  })

  expect found.all(shapes => shapes == found[0])
}
