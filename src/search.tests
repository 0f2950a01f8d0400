import random
import ./model {
  every_filter, every_join, every_place, model_fits, random_database, random_examples, random_goal,
  every_counting, random_counting_goal, with_a_condition_dropped,
}
import ./query { Count, Test }
import ./school { examples_of, school }
import ./sql { sql_lines }
import ./tables { Declarations, Table }

fn simplest(wanted: [Str], rejected: [Str]) -> Text {
  db = school()
  outcome = search(db, examples_of(wanted, rejected), Limits {})
  sql_lines(db, outcome.pool.candidates[0].query)[1..].join(" ")
}

test "the simplest candidate is the natural query" {
  expect simplest(["Ann", "Eli", "Ivy"], ["Bo", "Dee", "Jo"]) == "FROM students WHERE gpa >= 3.7"
  expect simplest(["Ann", "Dee", "Gus"], ["Eli", "Hal"]) == "FROM students WHERE mentor IS NULL"
  expect simplest(["Genetics", "Statistics"], ["Ancient Rome"]).contains("starts >= '2027-04-05'")
  expect simplest(["Ann", "Bo", "Hal", "Jo"], ["Cy", "Dee", "Eli", "Fay", "Gus", "Ivy"])
    == "FROM students JOIN majors ON majors.id = students.major WHERE majors.name = 'Computing'"
  expect simplest(["Bo,Ann", "Jo,Hal"], [])
    == "FROM students JOIN students AS students_2 ON students_2.id = students.mentor"
}

test "a join that changes no example's answer isn't offered" {
  outcome = search(school(), examples_of(["Ann"], []), Limits {})
  expect outcome.pool.candidates.size == 1 and outcome.ending == :enough(1)
}

test "a search names the limit that stopped it" {
  db = school()
  examples = examples_of(["Ann,Databases"], ["Ann,Statistics"])
  expect search(db, examples, Limits { max_size: 2 }).ending == :size_limit
  expect search(db, examples, Limits { max_steps: 0 }).ending == :step_limit(0)
  expect search(db, examples, Limits { max_size: 3 }).pool.candidates.size > 0
  expect search(db, examples_of(["1,Ann", "1,History"], []), Limits {}).ending == :no_column(1)
}

test "a query that's proposed but too long to run is reported as the step limit" {
  numbers = List.filled_by(1000, number => "{number}").join("\n")
  db = Database([Table.from_csv("t", "n\n{numbers}", Declarations {}, [])])
  examples = examples_of(["1"], [])

  cut = search(db, examples, Limits { max_size: 0, max_steps: 10_000 })
  expect cut.ending == :step_limit(0) and cut.pool.candidates.is_empty()
  expect search(db, examples, Limits { max_size: 0 }).pool.candidates.size == 1
}

test "the step limit stops a small database from making a huge result" {
  hubs = Table.from_csv("hubs", "id\n1\n", Declarations { key: "id" }, [])
  declared = Declarations { references: [("hub", "hubs")] }
  names = List.filled_by(100, at => "n{at},1\n").join("")
  notes = List.filled_by(100, at => "{at}{"x".repeat(5000)},1\n").join("")
  db = Database([
    Table.from_csv("people", "name,hub\n{names}", declared, [hubs]),
    Table.from_csv("notes", "note,hub\nhi,1\n{notes}", declared, [hubs]),
    hubs,
  ])

  // Every name with every note comes to 50 MB.
  expect search(db, examples_of(["n0,hi"], []), Limits { max_steps: 1_000_000 }).ending
    == :step_limit(2)
}

test "the step limit ends a search that has no size limit to speak of" {
  limits = Limits { max_size: 1 << 56, max_steps: 100_000 }
  expect search(school(), examples_of(["Ann,History"], []), limits).ending is :step_limit(_)
}

// Says whether any query of at most this size fits, by trying every one that extends `query`.
fn any_fits(db: Database, query: Query, examples: [Example], size: Int) -> Bool {
  if query.size_in(db) > size { return false }

  if query.output.size < examples[0].row.size {
    can_join = query.output.is_empty() and every_join(db, query).any(join => {
      any_fits(db, Query { ..query, joins: query.joins + [join] }, examples, size)
    })

    return can_join or every_place(db, query).any(place => {
      not query.output.has(place)
        and any_fits(db, Query { ..query, output: query.output + [place] }, examples, size)
    })
  }

  if model_fits(db, query, examples) { return true }
  if query.size_in(db) == size { return false }
  if not model_fits(db, query, examples.filter(example => example.is_wanted)) { return false }

  every_filter(db, query).any(filter => {
    any_fits(db, Query { ..query, filters: query.filters + [filter] }, examples, size)
  })
}

test "every candidate fits, and no smaller query does" (seed: u32) {
  var rng = random.new(seed)
  db = random_database(edit rng)
  goal = random_goal(edit rng, db)
  examples = random_examples(edit rng, db, goal)

  candidates = search(db, examples, Limits { max_size: goal.size_in(db) }).pool.candidates
  expect candidates.size > 0
  for candidate in candidates {
    expect model_fits(db, candidate.query, examples)
    expect candidate.query.size_in(db) <= goal.size_in(db)
  }

  size = candidates[0].query.size_in(db)
  for root in 0..db.tables.size { expect not any_fits(db, Query { root }, examples, size - 1) }
  expect any_fits(db, Query { root: candidates[0].query.root }, examples, size)
}

test "a search that's cut short says so, or else finds what a full one does" (
  seed: u32,
  steps: u16,
) {
  var rng = random.new(seed)
  db = random_database(edit rng)
  examples = random_examples(edit rng, db, random_goal(edit rng, db))

  cut = search(db, examples, Limits { max_steps: steps })
  for candidate in cut.pool.candidates { expect model_fits(db, candidate.query, examples) }

  if cut.ending is not :step_limit(_) {
    full = search(db, examples, Limits {})
    expect cut.ending == full.ending
    expect cut.pool.candidates.map(each => copy each.query)
      == full.pool.candidates.map(each => copy each.query)
  }
}

const with_counts = Limits { allows_counts: true }

// Returns every tree of joins that extends `query`, with every choice of output columns.
fn every_shape(db: Database, query: Query, width: Size, max_joins: Int) -> List<Query> {
  if query.output.size == width { return [query] }

  var shapes = List<Query>()
  if query.output.is_empty() and query.joins.size < max_joins {
    for join in every_join(db, query) {
      shapes.append(
        every_shape(db, Query { ..query, joins: query.joins + [join] }, width, max_joins)
      )
    }
  }

  for place in every_place(db, query) {
    if query.output.has(place) { continue }
    shapes.append(
      every_shape(db, Query { ..query, output: query.output + [place] }, width, max_joins)
    )
  }

  shapes
}

// Returns the query without each of its parts in turn.
fn with_a_part_dropped(db: Database, query: Query) -> List<Query> {
  var all = with_a_condition_dropped(query)
  for node in 1..query.node_count() { all.push(query.without_node(node) else continue) }

  count = query.count else return all
  for node in 1..=count.joins.size {
    inside = count.counted(db).without_node(node) else continue
    all.push(Query {
      ..query,
      count: Count { ..count, joins: inside.joins, filters: inside.filters },
    })
  }

  all
}

// Of queries of one size, those with a lower turn have to be shown first.
fn turn_of(query: Query) -> Int {
  test: Test = query.count?.test else return 0
  match test {
    :not_exists => 1
    :exactly => 2
    :at_least | :at_most => 3
  }
}

test "with counts, every candidate fits and needs its parts, and no simpler query fits" (
  seed: u32,
) {
  var rng = random.new(seed)
  db = random_database(edit rng)
  goal = random_counting_goal(edit rng, db, max_size: 4)
  examples = random_examples(edit rng, db, goal)

  outcome = search(db, examples, Limits { ..with_counts, max_size: goal.size_in(db) })
  expect outcome.ending is not :step_limit(_)
  queries = outcome.pool.candidates.map(candidate => copy candidate.query)
  expect queries.map(query => (query.size_in(db), turn_of(query))).is_sorted()
  for query in queries {
    expect model_fits(db, query, examples)
    if query.count is none { continue }
    expect not with_a_part_dropped(db, query).any(shorter => model_fits(db, shorter, examples))
  }

  (size, turn) = (queries[0].size_in(db), turn_of(queries[0]))
  wanted = examples.filter(example => example.is_wanted)
  for root in 0..db.tables.size {
    expect not any_fits(db, Query { root }, examples, if turn == 0 { size - 1 } else { size })

    for shape in every_shape(db, Query { root }, goal.output.size, max_joins: size - 1) {
      if not model_fits(db, shape, wanted) { continue }
      for other_size in 1..=if turn > 1 { size } else { size - 1 } {
        for other in every_counting(db, shape, other_size) {
          if (other_size, turn_of(other)) < (size, turn) {
            expect not model_fits(db, other, examples)
          }
        }
      }
    }
  }
}

test "counts never cost a search its simplest query, however few its steps" (seed: u32) {
  var rng = random.new(seed)
  db = random_database(edit rng)
  goal = if rng.below(2) == 0 {
    random_goal(edit rng, db)
  } else {
    random_counting_goal(edit rng, db, max_size: 5)
  }

  examples = random_examples(edit rng, db, goal)
  full = search(db, examples, with_counts)

  for power in 8..24 {
    max_steps = (1 << power) + rng.below(1 << power)
    plain = search(db, examples, Limits { max_steps })
    counting = search(db, examples, Limits { ..with_counts, max_steps })
    expect plain.pool.candidates.all(candidate => candidate.query.count is none)
    if plain.pool.candidates.first() is some(first) {
      expect counting.pool.candidates[0].rank.size <= first.rank.size
    }

    // A search that's cut short says so, or else finds what a full one does.
    if counting.ending is :enough(_) | :size_limit {
      expect counting.ending == full.ending
      expect counting.pool.candidates.map(each => copy each.query)
        == full.pool.candidates.map(each => copy each.query)
    }
  }
}

// Of the people a to e, just a has visits, each on a day of its own.
fn with_many_visits() -> Database {
  people = Table.from_csv("people", "name\na\nb\nc\nd\ne\n", Declarations { key: "name" }, [])
  lines = List.filled_by(5000, day => "a,{day}\n").join("")
  declared = Declarations { references: [("person", "people")] }
  Database([Table.from_csv("visits", "person,day\n{lines}", declared, [people]), people])
}

test "if the counts' steps run out, the search goes on without them and says so" {
  (db, examples) = (with_many_visits(), examples_of(["a", "e"], ["b", "c", "d"]))
  limits = Limits { max_size: 3, max_steps: 2_000_000 }
  plain = search(db, examples, limits)
  expect plain.ending == :size_limit and plain.pool.candidates[0].rank.size == 3

  // Listing the filters on the visits takes too many steps.
  counting = search(db, examples, Limits { ..limits, allows_counts: true })
  expect counting.ending == :step_limit(2)
  expect counting.pool.candidates[0].query == plain.pool.candidates[0].query
}

test "if the other queries' steps run out, the counts go on and the search says so" {
  // Deriving filters on all these columns takes too many steps.
  header = List.filled_by(100, at => "c{at}").join(",")
  lines = "name,{header}\na{",x".repeat(100)}\nb{",x".repeat(100)}\n"
  people = Table.from_csv("people", lines, Declarations { key: "name" }, [])
  declared = Declarations { references: [("person", "people")] }
  db = Database([Table.from_csv("visits", "person\nb\n", declared, [people]), people])
  (examples, limits) = (examples_of(["a"], ["b"]), Limits { max_steps: 20_000 })

  plain = search(db, examples, limits)
  expect plain.ending == :step_limit(1) and plain.pool.candidates.is_empty()

  counting = search(db, examples, Limits { ..limits, allows_counts: true })
  expect counting.ending == :step_limit(1)
  expect counting.pool.candidates[0].query.count?.test == :not_exists
}

test "a search with counts ends when both allowances are used up" {
  limits = Limits { ..with_counts, max_size: 1 << 56, max_steps: 100_000 }
  expect search(school(), examples_of(["Ann,History"], ["Bo,History"]), limits).ending
    is :step_limit(_)
}

// Where the survey has its people's names.
table Naming | size: Size {
  in_survey  | 0
  twice      | 0  // Another column has them too.
  shared     | 0  // Each is in three rows.
  joined     | 1
  beside     | 1  // They're in the survey, and she also wants a cell from a joined table.
}

test "the steps that a query takes to find hardly depend on the order of the cells" (seed: u32) {
  var rng = random.new(seed)
  naming = each(Naming.all)
  answers = List.filled_by(300, _ => List.filled_by(12, _ => "{["yes", "no"][rng.below(2)]}"))
  name_of = List.filled_by(300, at => "P{if naming is :shared { at / 3 } else { at }}")

  var people = "id,name,town\n"
  var survey = "person,name,friend,{List.filled_by(12, at => "q{at}").join(",")}\n"
  for at, row in answers {
    people += "{at},{if naming is :joined { name_of[at] } else { "" }},T{at % 2}\n"
    name = if naming is :joined { "" } else { name_of[at] }
    friend = if naming is :twice { name_of[(at + 1) % 300] } else { "" }
    survey += "{at},{name},{friend},{row.join(",")}\n"
  }

  first = Table.from_csv("people", people, Declarations { key: "id" }, [])
  declared = Declarations { references: [("person", "people")] }
  db = Database([Table.from_csv("survey", survey, declared, [first]), first])

  // The other cells are shuffled, and the name is tried at each position among them.
  var cells = List.filled_by(5, at => List.filled_by(10, row => "{answers[3 * row][at]}"))
  if naming is :beside { cells.push(List.filled_by(10, row => "T{3 * row % 2}")) }
  rng.shuffle(edit cells)

  for position in 0..=cells.size {
    var ordered = copy cells
    ordered.insert(position, List.filled_by(10, row => "{name_of[3 * row]}"))
    examples = List.filled_by(10, row => {
      Example { row: ordered.map(column => "{column[row]}"), is_wanted: true }
    })

    outcome = search(db, examples, Limits { max_size: naming.size, max_steps: 1_000_000 })
    expect outcome.ending is not :step_limit(_)
    expect outcome.pool.candidates[0].rank.size == naming.size
  }
}
