import random
import ./model { model_rows, random_database, random_query }

test "a row has a witness exactly if the shape returns it" (seed: u32) {
  var rng = random.new(seed), budget = Budget(100_000_000)
  db = random_database(edit rng)
  var shape = random_query(edit rng, db, max_joins: 3, max_filters: 0)
  shape.output.insert(0, Place { node: 0, column: 1 })

  returned = model_rows(db, shape)
  for row in model_rows(random_database(edit rng), shape).union(returned) {
    expect witnesses(db, shape, row, edit budget).is_empty() == not returned.has(row)
  }
}

test "a node's row leads back to the root of each witness that has it" (seed: u32) {
  var rng = random.new(seed), budget = Budget(100_000_000)
  db = random_database(edit rng)
  shape = Query { ..random_query(edit rng, db, max_joins: 3, max_filters: 0), output: [] }
  every_root = List.filled_by(db.tables[shape.root].row_count(), row => Size(row))

  for witness in witnesses_from(db, shape, every_root, [], edit budget) {
    for node, row in witness {
      roots = roots_above(db, shape, node, [row], limit: 100, edit budget) else panic("it's small")
      expect roots.count(root => root == witness[0]) == 1 and roots.is_sorted()
    }
  }
}
