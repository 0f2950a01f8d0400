import random
import ./examples { rejected_rows, wanted_rows }
import ./model {
  model_fits, model_rows, random_database, random_examples, random_goal, random_counting_goal,
}
import ./query { Rank }
import ./refusal { Refusal }
import ./school { examples_of, school }
import ./tables { Declarations, Table }

fn session_with(examples: [Example], limits: Limits = Limits {}) -> Session {
  Session(wanted_rows(examples), rejected_rows(examples), limits, numbers_before: 0)
}

fn Standing.queries(self) -> List<Query> { @pool.candidates.map(candidate => copy candidate.query) }

test "a student is led to the rows that she has in mind" (seed: u32) {
  var rng = random.new(seed)
  db = random_database(edit rng)
  goal = random_goal(edit rng, db)
  expect_to_reach(edit rng, db, goal, Limits { max_size: goal.size_in(db) })
}

test "a student is led to the rows of a query with a count" (seed: u32) {
  var rng = random.new(seed)
  db = random_database(edit rng)
  goal = random_counting_goal(edit rng, db, max_size: 5)
  expect_to_reach(edit rng, db, goal, Limits { max_size: goal.size_in(db), allows_counts: true })
}

// She answers truthfully, and adds an example if the last candidate isn't the query she means.
fn expect_to_reach(edit rng: random.Rng, db: Database, goal: Query, limits: Limits) {
  meant = model_rows(db, goal)
  var session = session_with(random_examples(edit rng, db, goal).first_items(2), limits)
  var standing = session.advance(db, [])

  loop {
    queries = standing.queries()
    expect queries.all(query => model_fits(db, query, session.examples))
    fresh = search(db, session.examples, limits).pool
    expect queries[0].size_in(db) == fresh.candidates[0].rank.size

    // Looking again changes nothing.
    again = session.advance(db, [])
    expect again.queries() == queries and again.question == standing.question
    expect not again.has_searched

    if standing.question is some(question) {
      is_wanted = meant.has(question.row)
      agreeing = queries.filter(query => model_rows(db, query).has(question.row) == is_wanted)
      expect 0 < agreeing.size < queries.size

      session.answer(question.number, is_wanted)
      standing = session.advance(db, [])
      expect standing.ruled_out == queries.size - agreeing.size
      expect standing.has_searched or standing.queries() == agreeing
    } else {
      expect queries.size == 1
      offered = model_rows(db, queries[0])
      mistakes = offered.difference(meant).union(meant.difference(offered))
      if mistakes.is_empty() { return }

      session.label(mistakes.key_at(0), meant.has(mistakes.key_at(0)))
      standing = session.advance(db, [])
    }
  }
}

test "an answer that's sent twice counts once, and she can change her mind" {
  db = school()
  var session = session_with(examples_of(["Ann", "Bo"], ["Cy"]))
  first = session.advance(db, []).question else panic("the candidates disagree")
  session.answer(1, is_wanted: true)
  after_yes = session.advance(db, [])

  session.answer(1, is_wanted: true)
  expect session.examples.size == 4 and session.advance(db, []).question == after_yes.question

  session.answer(1, is_wanted: false)
  expect session.examples.last() == Example { row: first.row, is_wanted: false }
  expect session.examples.size == 4 and session.advance(db, []).has_searched
  expect session.answer(each(0, 9, Int.min_value()), is_wanted: true) fails Refusal { .. }
}

test "examples that make no sense together are refused" {
  expect session_with(examples_of([], ["a"])) fails Refusal {
    message: "give at least one row that you want",
  }

  expect session_with(examples_of(["a", "b"], ["b"])) fails Refusal {
    message: "b is both wanted and rejected",
  }

  expect session_with(examples_of(["a"], ["b,c"])) fails Refusal {
    message: "the examples have 1 cell, but b,c has 2",
  }

  var session = session_with(examples_of(["a"], ["b"]))
  expect session.forget(["c"]) fails Refusal { message: "c isn't one of the examples" }
  expect session.label(["a"], is_wanted: false) fails Refusal {
    message: "a is the only row you want, so add another first",
  }

  expect session.examples == examples_of(["a"], ["b"])
}

test "a search that runs out of steps keeps the candidates that survived" {
  db = school()
  var survivors = Pool(db, examples_of(["Ann"], []))
  query = search(db, survivors.examples, Limits {}).pool.candidates[0].query
  survivors.admit(query, query.rank(db), rows_of(db, query))

  outcome = search_again(db, survivors, Limits { max_steps: 0 })
  expect outcome.ending == :step_limit(0) and outcome.pool.candidates.size == 1
}

test "a search that runs out of steps doesn't trade a survivor for a less simple query" {
  db = school()
  examples = examples_of(["Ann", "Bo", "Hal", "Jo"], ["Cy", "Dee", "Eli", "Fay", "Gus", "Ivy"])
  survivors = search(db, examples, Limits {}).pool

  // Some of these searches get as far as `major = 1`, but not to the join that names the major.
  for steps in 0..200_000 by 2000 {
    outcome = search_again(db, survivors, Limits { max_steps: steps })
    expect outcome.pool.candidates[0].query == survivors.candidates[0].query
  }
}

test "a full pool of larger queries makes way for a count that survived" {
  db = school()
  examples = examples_of(["Ivy"], ["Ann", "Dee"])
  counts = search(db, examples, Limits { allows_counts: true }).pool
  query = counts.candidates.first_where(each => each.query.count is not none)?.query
  survivors = narrow(db, [query else panic("Ivy mentors nobody")], examples)

  // These stand in for queries of size 4.
  var pool = Pool(db, examples)
  for root in 0..max_candidates {
    rows = Set.of(examples_of(["Ivy", "{root}"], []).map(example => copy example.row))
    pool.admit(Query { root }, Rank { size: 4, id_filters: 0, unusualness: 0 }, rows)
  }

  add_survivors(db, survivors, edit pool)
  expect pool.candidates.size == max_candidates and pool.candidates[0].query == query
}

// Each row that the results disagree on, with how many of them are on its smaller side.
fn model_splits(results: [Set<Row>]) -> Map<Row, Int> {
  var votes = Map<Row, Int>()
  for rows in results {
    for row in rows { votes.increment(row) }
  }

  Map.of_pairs(
    votes
      .map((row, count) => (copy row, min(count, results.size - count)))
      .filter(((_, minority)) => minority > 0)
  )
}

test "skips change which question is asked, as a plain model says, and nothing else" (seed: u32) {
  var rng = random.new(seed)
  db = random_database(edit rng)
  goal = random_goal(edit rng, db)
  var session =
    session_with(random_examples(edit rng, db, goal).first_items(2), Limits { max_size: 2 })
  var unskipping = copy session  // This one is told all the same things, apart from the skips.
  var shown = List<Question>(), put_off = List<Question>(), tables: Fingerprint = [0]

  for _ in 0..30 {
    standing = session.advance(db, tables)
    expect standing.queries() == unskipping.advance(db, tables).queries()
    expect session.examples == unskipping.examples

    splits = model_splits(standing.queries().map(query => model_rows(db, query)))
    others = splits.keys().filter(row => not put_off.any(question => question.row == row))
    if others.is_empty() {
      expect standing.question == put_off.first_where(question => splits.has(question.row))
    } else {
      asked = standing.question else panic("the candidates disagree")
      expect others.has(asked.row) and others.all(row => splits[row] <= splits[asked.row])
      if shown.last()?.row != asked.row { shown.push(asked) }
      expect asked == Question { number: shown.size, row: asked.row }
    }

    any_shown = rng.choice(shown) else return
    chosen = if rng.below(3) == 0 { copy any_shown } else { standing.question else any_shown }
    is_answered = session.examples.any(example => example.row == chosen.row)
    match rng.below(8) {
      0 => tables[0] += 1
      1 | 2 if is_answered => {
        session.forget(chosen.row)
        unskipping.forget(chosen.row)
      }
      1 => {
        is_wanted = rng.below(2) == 0
        session.answer(chosen.number, is_wanted)
        unskipping.label(chosen.row, is_wanted)
        put_off.retain(question => question.row != chosen.row)
      }
      _ if is_answered => expect session.skip(chosen.number) fails Refusal { .. }
      else => {
        session.skip(chosen.number)
        put_off = put_off.filter(question => question.row != chosen.row) + [chosen]
      }
    }
  }
}

// What a person's score is stored as, and the size of a query that bounds it.
table Measure  | size: Size {
  mark         | 1
  date         | 1
  best_result  | 2  // It takes a join to want the high ones, and NOT EXISTS to want the low.
  worst_result | 2
  visits       | 2
}

// Stores the people S0, S1 and so on, in that order. Those with the score `excused` are told apart
// by another column too, so a form of the bound may have a simpler twin.
fn scored_database(
  edit rng: random.Rng,
  measure: Measure,
  scores: [Int],
  excused: Int,
) -> Database {
  var people = "code,name,excused,score\n", results = List<Text>()
  for at, score in scores {
    own = match measure {
      :mark => "{score - 10}.5"
      :date => "{1990 + score}-01-31"
      else => ""
    }

    people += "c{at},S{at},{score == excused},{own}\n"
    match measure {
      :best_result => results.extend(["c{at},{score}\n", "c{at},-1\n", "c{at},\n"])
      :worst_result => results.extend(["c{at},{score}\n", "c{at},100\n", "c{at},\n"])
      :visits => results.grow_by(score + 1, "c{at},\n")
      :mark | :date => {}
    }
  }

  rng.shuffle(edit results)
  first = Table.from_csv("people", people, Declarations { key: "code" }, [])
  declared = Declarations { references: [("person", "people")] }
  Database([Table.from_csv("results", "person,mark\n{results.join("")}", declared, [first]), first])
}

fn has_bound(query: Query) -> Bool {
  is_bounded = query.filters.any(filter => filter.comparison is not :equals | :differs)
  count = query.count else return is_bounded
  is_bounded
    or count.test is :at_least | :at_most
    or count.filters.any(filter => filter.comparison is not :equals | :differs)
}

fn score_of(scores: [Int], row: Row) -> Int {
  scores[row[0][1..].to_int() else panic("a name has its number")]
}

test "a question halves the rows between a bound's forms, however they're stored" (seed: u32) {
  var rng = random.new(seed)
  (measure, wants_high) = (each(Measure.all), each(true, false))
  var scores = List.filled_by(16, _ => 1 + rng.below(18)) + [0, 0, 19, 19]
  rng.shuffle(edit scores)

  // She wants those whose merit is at least her threshold.
  merits = scores.map(score => if wants_high { score } else { 19 - score })
  threshold = 1 + rng.below(19)
  db = scored_database(edit rng, measure, scores, excused: [0, 19, -1][rng.below(3)])

  var examples = List<Example>()
  for at, merit in merits {
    if merit is 0 | 19 {
      examples.push(Example { row: ["S{at}"], is_wanted: merit == 19 })
    }
  }

  var session = session_with(examples, Limits { max_size: measure.size, allows_counts: true })
  loop {
    standing = session.advance(db, [])
    question = standing.question else return
    splits = model_splits(standing.queries().map(query => rows_of(db, query)))
    open = splits.keys().filter(row => not session.skipped_rows().has(row))
    evenest = open.filter(row => open.all(other => splits[other] <= splits[row]))

    between = evenest.map(row => score_of(merits, row)).filter(merit => {
      session.examples.all(example => {
        known = score_of(merits, example.row)
        if example.is_wanted { merit < known } else { merit > known }
      })
    })

    asked = score_of(merits, question.row)
    expect evenest.is_empty() or evenest.has(question.row)
    if between.size > 2 and standing.queries().any(query => has_bound(query)) {
      expect 2 * between.count(merit => merit < asked) <= between.size
      expect 2 * between.count(merit => merit > asked) <= between.size
    }

    if rng.below(4) == 0 {
      session.skip(question.number)
    } else {
      session.answer(question.number, is_wanted: asked >= threshold)
    }
  }
}
