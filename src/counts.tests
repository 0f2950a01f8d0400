import random
import ./columns { null_code }
import ./examples { Example, rejected_rows, wanted_rows }
import ./model {
  every_counting, model_fits, random_counting_goal, random_database, random_examples,
  with_a_condition_dropped,
}
import ./query { Place }
import ./school { examples_of }
import ./sql { sql_lines }
import ./tables { Declarations, Table }

fn derived(db: Database, shape: Query, examples: [Example], size: Int) -> List<Query> {
  (wanted, rejected) = (wanted_rows(examples), rejected_rows(examples))
  var budget = Budget(100_000_000), found = List<Query>()
  derive_counts(db, shape, wanted, rejected, size - shape.joins.size, edit budget, edit found)
  found
}

// Returns the counts that are derived for people with these marks, who are called a, b and so on.
fn counts_for(marks: [Str], wanted: [Str], rejected: [Str], size: Int) -> List<Text> {
  var names = "name\n", lines = "person,mark\n"
  for at, own in marks {
    name = "abcdef"[at..at + 1]
    names += "{name}\n"
    for mark in own.words() { lines += "{name},{mark.trim_prefix("-")}\n" }
  }

  people = Table.from_csv("p", names, Declarations { key: "name" }, [])
  declared = Declarations { references: [("person", "p")] }
  db = Database([Table.from_csv("m", lines, declared, [people]), people])
  shape = Query { root: 1, output: [Place { node: 0, column: 0 }] }

  all = derived(db, shape, examples_of(wanted, rejected), size).map(query => {
    sql_lines(db, query)[2..]
      .map(line => line.trim())
      .join(" ")
      .replace("WHERE NOT EXISTS ( SELECT 1", "no")
      .replace("WHERE ( SELECT COUNT(*)", "count")
      .replace(" FROM m WHERE m.person = p.name", "")
      .replace(" AND m.", " ")
      .replace(" )", "")
  })

  all.filter(text => not text.contains("name") and not text.contains("person"))
}

test "N comes in its tightest and then its loosest form, and no lower than its test allows" {
  marks = ["", "1", "1 1", "1 1 1 1", "1 1 1 1 1"]
  expect counts_for(marks, wanted: ["d", "e"], rejected: ["c"], size: 2)
    == ["count >= 4", "count >= 3"]
  expect counts_for(marks, wanted: ["d", "e"], rejected: ["a"], size: 2)
    == ["count >= 4", "count >= 2"]
  expect counts_for(marks, wanted: ["b", "c"], rejected: ["e"], size: 2)
    == ["count <= 2", "count <= 4"]
  expect counts_for(marks, wanted: ["c"], rejected: ["b", "d"], size: 2) == ["count = 2"]

  expect counts_for(marks, wanted: ["a"], rejected: ["d"], size: 1) == ["no"]
  expect counts_for(marks, wanted: ["a"], rejected: ["d"], size: 2) == ["count <= 1", "count <= 3"]
  expect counts_for(marks, wanted: ["b", "c"], rejected: ["a"], size: 2) == []
}

test "a bound inside a count comes in its tightest and its loosest form" {
  marks = ["60 - 90", "", "35 70", "45 90", "50"]
  expect counts_for(marks, wanted: ["a", "b"], rejected: ["c", "d"], size: 2)
    == ["no mark <= 45", "no mark < 60"]
}

test "a filter inside a count has to be needed" {
  expect counts_for(["", "35"], wanted: ["a"], rejected: ["b"], size: 2) == []
}

// The query with one of its bounds or N a notch tighter, or with IS NOT NULL in place of a `<>`.
fn plainer_forms(db: Database, query: Query) -> List<Query> {
  count = query.count else panic("the query has a count")
  var all = plainer_filters(db, query).map(filters => Query { ..query, filters })
  for filters in plainer_filters(db, count.counted(db)) {
    all.push(Query { ..query, count: Count { ..count, filters } })
  }

  if count.test is :at_least {
    all.push(Query { ..query, count: Count { ..count, number: count.number + 1 } })
  }

  if count.test is :at_most and count.number > 1 {
    all.push(Query { ..query, count: Count { ..count, number: count.number - 1 } })
  }

  all
}

fn plainer_filters(db: Database, query: Query) -> List<List<Filter>> {
  var all = List<List<Filter>>()
  for at, filter in query.filters {
    last = db.column(query.column_id(db, filter.place)).values.size - 1
    var filters = copy query.filters
    filters[at].code = match filter.comparison {
      :at_least if filter.code < last => filter.code + 1
      :at_most if filter.code > 1 => filter.code - 1
      :differs if filter.code != null_code => null_code
      else => continue
    }

    all.push(filters)
  }

  all
}

fn is_strict(filter: Filter) -> Bool { filter.comparison is :above | :below }

// The same for two queries that only differ in the order of their filters.
fn in_order(query: Query) -> Query {
  count = query.count else panic("the query has a count")
  Query {
    ..query,
    filters: sorted(query.filters),
    count: Count { ..count, filters: sorted(count.filters) },
  }
}

fn sorted(filters: [Filter]) -> List<Filter> {
  filters.sorted_by(each => (each.place.node, each.place.column, Int(each.comparison), each.code))
}

test "just the counts that fit and need all their filters are derived, in every tightest form" (
  seed: u32,
) {
  var rng = random.new(seed)
  db = random_database(edit rng)
  goal = random_counting_goal(edit rng, db, max_size: 4)
  examples = random_examples(edit rng, db, goal)
  shape = Query { ..goal, filters: [], count: none }

  // A search goes no further than one size past the first that fits.
  var has_simpler = false
  for size in shape.joins.size + 1..=shape.joins.size + 3 {
    concise = every_counting(db, shape, size).filter(query => {
      model_fits(db, query, examples)
        and not with_a_condition_dropped(query).any(shorter => model_fits(db, shorter, examples))
    })

    found = Set.of(derived(db, shape, examples, size).map(query => in_order(query)))
    expect Set.of(concise.map(query => in_order(query))).has_all(found)
    for query in concise {
      count = query.count else panic("the query has a count")
      is_tightest = not (query.filters + count.filters).any(filter => is_strict(filter))
        and not plainer_forms(db, query).any(other => model_fits(db, other, examples))
      if is_tightest { expect found.has(in_order(query)) }
    }

    if has_simpler { break }
    has_simpler = not concise.is_empty()
  }
}
