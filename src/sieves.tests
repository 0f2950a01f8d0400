import random
import ./model { every_filter, random_database, random_query }

test "each filter on a witness's value is listed once, with just the witnesses that it passes" (
  seed: u32,
) {
  var rng = random.new(seed), budget = Budget(1_000_000)
  db = random_database(edit rng)
  shape = random_query(edit rng, db, max_joins: 2, max_filters: 0)
  max_size = rng.below(3)
  all = List.filled_by(rng.below(9), _ => List.filled_by(shape.node_count(), node => {
    Size(rng.below(db.tables[shape.table_of(db, node)].row_count()))
  }))

  sieves = sieves_for(db, shape, all, max_size, edit budget)
  expected = every_filter(db, shape).filter(filter => {
    filter.comparison is not :above | :below
      and shape.filter_size(db, filter) <= max_size
      and all.any(witness => cell_of(db, shape, filter, witness) == filter.code)
  })

  expect sieves.size == expected.size
  expect Set.of(sieves.map(sieve => sieve.filter)) == Set.of(expected)

  for at, sieve in sieves {
    for number, witness in all {
      expect sieve.passed.has(number)
        == sieve.filter.passes(cell_of(db, shape, sieve.filter, witness))
    }

    if sieves.get(at + 1) is some(next) and next.is_bound_like(sieve) {
      expect next.passed.has_all(sieve.passed)
    }
  }
}

fn cell_of(db: Database, shape: Query, filter: Filter, witness: Witness) -> Code {
  db.column(shape.column_id(db, filter.place)).codes[witness[filter.place.node]]
}
