import ./model { model_rows, random_database, random_query, with_random_count }
import ./query { Place }

test "a query returns a row just if a bound's setting is between the row's edges" (seed: u32) {
  var rng = random.new(seed), budget = Budget(100_000_000)
  db = random_database(edit rng)

  for _ in 0..20 {
    outer = random_query(edit rng, db, max_joins: 2, max_filters: 2)
    query = if rng.below(3) == 0 { outer } else { with_random_count(edit rng, db, outer, 2) }
    shown = Query { ..query, output: [Place { node: 0, column: 1 }] + query.output }
    returned = model_rows(db, shown)

    for bound in bounds_of(shown) {
      for row in model_rows(db, Query { ..shown, filters: [], count: none }) {
        is_between = bound.edges(db, row, edit budget) is [from, to] and from <= bound.setting < to

        // With `= N`, a row of several witnesses can go and come again between its edges.
        can_go_and_come = bound.part is :counted_filter(count, _)
          and count.test is :exactly
          and witnesses(db, shown, row, edit budget).size > 1
        expect is_between == returned.has(row) or (is_between and can_go_and_come)
      }
    }
  }
}
