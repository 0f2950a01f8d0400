import random
import ./model {
  every_filter, every_join, every_place, model_fits, random_database, random_examples, random_goal,
}
import ./school { examples_of, school }
import ./sql { sql_lines }
import ./tables { Declarations, Table }

fn simplest(wanted: [Str], rejected: [Str]) -> Text {
  db = school()
  outcome = search(db, examples_of(wanted, rejected), Limits {})
  sql_lines(db, outcome.pool.candidates[0].query)[1..].join(" ")
}

test "the simplest candidate is the natural query" {
  expect simplest(["Ann", "Eli", "Ivy"], ["Bo", "Dee", "Jo"]) == "FROM students WHERE gpa >= 3.7"
  expect simplest(["Ann", "Dee", "Gus"], ["Eli", "Hal"]) == "FROM students WHERE mentor IS NULL"
  expect simplest(["Genetics", "Statistics"], ["Ancient Rome"]).contains("starts >= '2027-04-05'")
  expect simplest(["Ann", "Bo", "Hal", "Jo"], ["Cy", "Dee", "Eli", "Fay", "Gus", "Ivy"])
    == "FROM students JOIN majors ON majors.id = students.major WHERE majors.name = 'Computing'"
  expect simplest(["Bo,Ann", "Jo,Hal"], [])
    == "FROM students JOIN students AS students_2 ON students_2.id = students.mentor"
}

test "a join that changes no example's answer isn't offered" {
  outcome = search(school(), examples_of(["Ann"], []), Limits {})
  expect outcome.pool.candidates.size == 1 and outcome.ending == :enough(1)
}

test "a search names the limit that stopped it" {
  db = school()
  examples = examples_of(["Ann,Databases"], ["Ann,Statistics"])
  expect search(db, examples, Limits { max_size: 2 }).ending == :size_limit
  expect search(db, examples, Limits { max_steps: 0 }).ending == :step_limit(0)
  expect search(db, examples, Limits { max_size: 3 }).pool.candidates.size > 0
  expect search(db, examples_of(["1,Ann", "1,History"], []), Limits {}).ending == :no_column(1)
}

test "a query that's proposed but too long to run is reported as the step limit" {
  numbers = List.filled_by(1000, number => "{number}").join("\n")
  db = Database([Table.from_csv("t", "n\n{numbers}", Declarations {}, [])])
  examples = examples_of(["1"], [])

  cut = search(db, examples, Limits { max_size: 0, max_steps: 10_000 })
  expect cut.ending == :step_limit(0) and cut.pool.candidates.is_empty()
  expect search(db, examples, Limits { max_size: 0 }).pool.candidates.size == 1
}

test "the step limit stops a small database from making a huge result" {
  hubs = Table.from_csv("hubs", "id\n1\n", Declarations { key: "id" }, [])
  declared = Declarations { references: [("hub", "hubs")] }
  names = List.filled_by(100, at => "n{at},1\n").join("")
  notes = List.filled_by(100, at => "{at}{"x".repeat(5000)},1\n").join("")
  db = Database([
    Table.from_csv("people", "name,hub\n{names}", declared, [hubs]),
    Table.from_csv("notes", "note,hub\nhi,1\n{notes}", declared, [hubs]),
    hubs,
  ])

  // Every name with every note comes to 50 MB.
  expect search(db, examples_of(["n0,hi"], []), Limits { max_steps: 1_000_000 }).ending
    == :step_limit(2)
}

test "the step limit ends a search that has no size limit to speak of" {
  limits = Limits { max_size: 1 << 56, max_steps: 100_000 }
  expect search(school(), examples_of(["Ann,History"], []), limits).ending is :step_limit(_)
}

// Says whether any query of at most this size fits, by trying every one that extends `query`.
fn any_fits(db: Database, query: Query, examples: [Example], size: Int) -> Bool {
  if query.size_in(db) > size { return false }

  if query.output.size < examples[0].row.size {
    can_join = query.output.is_empty() and every_join(db, query).any(join => {
      any_fits(db, Query { ..query, joins: query.joins + [join] }, examples, size)
    })

    return can_join or every_place(db, query).any(place => {
      not query.output.has(place)
        and any_fits(db, Query { ..query, output: query.output + [place] }, examples, size)
    })
  }

  if model_fits(db, query, examples) { return true }
  if query.size_in(db) == size { return false }
  if not model_fits(db, query, examples.filter(example => example.is_wanted)) { return false }

  every_filter(db, query).any(filter => {
    any_fits(db, Query { ..query, filters: query.filters + [filter] }, examples, size)
  })
}

test "every candidate fits, and no smaller query does" (seed: u32) {
  var rng = random.new(seed)
  db = random_database(edit rng)
  goal = random_goal(edit rng, db)
  examples = random_examples(edit rng, db, goal)

  candidates = search(db, examples, Limits { max_size: goal.size_in(db) }).pool.candidates
  expect candidates.size > 0
  for candidate in candidates {
    expect model_fits(db, candidate.query, examples)
    expect candidate.query.size_in(db) <= goal.size_in(db)
  }

  size = candidates[0].query.size_in(db)
  for root in 0..db.tables.size { expect not any_fits(db, Query { root }, examples, size - 1) }
  expect any_fits(db, Query { root: candidates[0].query.root }, examples, size)
}

test "a search that's cut short says so, or else finds what a full one does" (
  seed: u32,
  steps: u16,
) {
  var rng = random.new(seed)
  db = random_database(edit rng)
  examples = random_examples(edit rng, db, random_goal(edit rng, db))

  cut = search(db, examples, Limits { max_steps: steps })
  for candidate in cut.pool.candidates { expect model_fits(db, candidate.query, examples) }

  if cut.ending is not :step_limit(_) {
    full = search(db, examples, Limits {})
    expect cut.ending == full.ending
    expect cut.pool.candidates.map(each => copy each.query)
      == full.pool.candidates.map(each => copy each.query)
  }
}
