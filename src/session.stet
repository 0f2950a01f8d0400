// What a student has said so far, and the candidates that are left.
import bytes { Bytes }
import ./database { Database }
import ./evaluate { rows_of }
import ./examples { Example }
import ./meaning { are_alike, size_of, yields }
import ./pool { Pool, fits }
import ./query { Query }
import ./refusal { refusal }
import ./search { Ending, Limits, Outcome, max_candidates, search }
import ./values { Row, show_row }

part proofs/session

// Identifies the contents of all the tables.
pub type Fingerprint = List<u8>

// What's left of the last search.
data Findings {
  tables: Fingerprint,
  example_count: Size,  // The queries fit this many of the session's first examples.
  queries: List<Query>,
  ending: Ending,
}

pub type Session {
  pub readonly examples: List<Example>,
  pub readonly limits: Limits,
  pub readonly questions: List<Row> = [],
  findings: Findings? = none,

  // The numbers up to this one belong to earlier sessions, and `questions` has those that follow.
  pub readonly numbers_before: Size = 0,

  // The questions that she has put off, from the one that she skipped longest ago.
  skipped: List<Question> = [],
}
  claim every method { @continues(old self) }

  // A skipped question has the number that it was asked under. This is tested as a session is read,
  // when `asked` can't be called yet.
  claim every question in @skipped {
    question.number > @numbers_before
      and @questions.get(question.number - @numbers_before - 1) == question.row
  }

  // No row is both skipped and an example.
  // allow(slow-guard): she skips one question at a time, so there are few.
  claim every question in @skipped {
    every example in @examples { example.row != question.row }
  }

  claim if @findings is some(found) and found.ending.implies_a_candidate() {
    not found.queries.is_empty()
  }

  // A search's findings don't outlive its limits, or an example that it had to fit.
  claim every method {
    @findings is none or (@limits == old @limits and (old @examples).is_prefix_of(@examples))
  }

// Each question that had been asked still has its number and its row.
pub spec fn Session.continues(self, earlier: Session) -> Bool {
  @numbers_before == earlier.numbers_before and earlier.questions.is_prefix_of(@questions)
}

pub spec fn Session.has_just_new_limits(self, earlier: Session) -> Bool {
  @examples == earlier.examples
    and @questions == earlier.questions
    and @numbers_before == earlier.numbers_before
    and @skipped == earlier.skipped
}

pub Session is Bytes { is_saved = true }

pub data Question { number: Int, row: Row }

// Where a session stands.
pub data Standing {
  pool: Pool,
  ending: Ending,
  question: Question?,
  ruled_out: Int,  // How many of the earlier candidates the new examples removed.
  has_searched: Bool,
}

pub fn Session.new(
  wanted: [Row],
  rejected: [Row],
  limits: Limits,
  numbers_before: Size,
) -> Session {
  claim if succeeds {
    result.numbers_before == numbers_before
      and result.questions.is_empty()
      and result.skipped.is_empty()
  }

  // Every row that she gave is an example, as she gave it.
  claim if succeeds {
    (every row in wanted { result.examples.has(Example { row, is_wanted: true }) })
      and every row in rejected { result.examples.has(Example { row, is_wanted: false }) }
  }

  first = wanted.first() else fail refusal("give at least one row that you want")
  if wanted.first_where(row => rejected.has(row)) is some(row) {
    fail refusal("{show_row(row)} is both wanted and rejected")
  }

  var session = Session {
    examples: [Example { row: first, is_wanted: true }],
    limits,
    numbers_before,
  }

  for at, row in wanted {
    invariant every done in wanted[..at] {
      session.examples.has(Example { row: done, is_wanted: true })
    }

    session.label(row, is_wanted: true)
  }

  for at, row in rejected {
    invariant every done in wanted { session.examples.has(Example { row: done, is_wanted: true }) }
    invariant every done in rejected[..at] {
      session.examples.has(Example { row: done, is_wanted: false })
    }

    session.label(row, is_wanted: false)
  }

  session
}

pub fn Session.last_number(self) -> Size { @numbers_before + @questions.size }

// Returns the row that this session asked about under this number.
pub fn Session.asked(self, number: Int) -> Row? {
  if number <= @numbers_before { none } else { @questions.get(number - @numbers_before - 1) }
}

// Records an example. If she said the opposite before, she has changed her mind.
pub fn Session.label(edit self, row: Row, is_wanted: Bool) {
  claim if succeeds { is_labeled(@examples, row, is_wanted) }
  claim keeps_others(old @examples, @examples, row)
  claim @questions == old @questions
  claim if succeeds { @skipped == without_row(old @skipped, row) }

  claim if row.size == (old @examples)[0].row.size and is_labeled(old @examples, row, is_wanted) {
    succeeds and self == old self
  }

  // A new row of the right width is always taken, and nothing else changes.
  claim if row.size == (old @examples)[0].row.size
      and every example in old @examples { example.row != row } {
    succeeds
      and @examples == old @examples + [Example { row, is_wanted }]
      and @findings == old @findings
  }

  width = @examples[0].row.size
  if row.size != width {
    fail refusal("the examples have {width.with_noun("cell")}, but {show_row(row)} has {row.size}")
  }

  if @examples.has(Example { row, is_wanted: not is_wanted }) {
    if is_wanted { @remove(row) } else { @forget(row) }
  }

  @examples.push_unique(Example { row, is_wanted })
  @skipped.retain(question => question.row != row)
}

pub fn Session.answer(edit self, number: Int, is_wanted: Bool) {
  claim if succeeds {
    @asked(number) is some(row)
      and is_labeled(@examples, row, is_wanted)
      and keeps_others(old @examples, @examples, row)
      and @skipped == without_row(old @skipped, row)
  }

  // A first answer is taken, and sending it again changes nothing.
  claim if @asked(number) is some(row) and (old @examples).first()?.row.size == row.size {
    (if every example in old @examples { example.row != row } { succeeds })
      and if is_labeled(old @examples, row, is_wanted) { succeeds and self == old self }
  }

  // An answer to an earlier session's question is never taken for an answer to this one's.
  claim if number <= @numbers_before { fails and @examples == old @examples }
  claim @questions == old @questions

  @label(@question(number).row, is_wanted)
}

// Puts the question off until after all the others, including those that are already skipped.
pub fn Session.skip(edit self, number: Int) {
  claim succeeds
    == (@asked(number) is some(row) and every example in @examples { example.row != row })
  claim if succeeds {
    @asked(number) is some(row)
      and @skipped == without_row(old @skipped, row) + [Question { number, row }]
  }

  // A skip isn't an answer, so nothing else changes.
  claim identical(self, Session { ..old self, skipped: @skipped })
  claim if fails { @skipped == old @skipped }

  question = @question(number)
  if @examples.any(example => example.row == question.row) {
    fail refusal("question {number} has been answered")
  }

  // The row may have been asked about under another number too.
  @skipped.retain(earlier => earlier.row != question.row)
  @skipped.push(question)
}

// Returns the question that she means by this number.
fn Session.question(self, number: Int) -> Question {
  if 1 <= number <= @numbers_before {
    fail refusal("a new session has begun since question {number}, so the answer wasn't used")
  }

  row = @asked(number) else fail refusal("question {number} hasn't been asked")
  Question { number, row }
}

spec fn Session.is_skipped(self, row: Row) -> Bool {
  any question in @skipped { question.row == row }
}

fn Session.skipped_rows(self) -> List<Row> { @skipped.map(question => copy question.row) }

pub fn Session.forget(edit self, row: Row) {
  claim keeps_others(old @examples, @examples, row)
  claim if succeeds {
    every example in @examples { example.row != row }
  }

  if not @examples.any(example => example.row == row) {
    fail refusal("{show_row(row)} isn't one of the examples")
  }

  if not @examples.any(example => example.is_wanted and example.row != row) {
    fail refusal("{show_row(row)} is the only row you want, so add another first")
  }

  @remove(row)
}

// Queries that the example ruled out may fit again, so the findings go too.
fn Session.remove(edit self, row: Row) {
  @examples.retain(example => example.row != row)
  @findings = none
}

pub fn Session.set_limits(edit self, limits: Limits) {
  claim @limits == limits and @examples == old @examples and @skipped == old @skipped

  @limits = limits
  @findings = none
}

spec fn is_labeled(examples: [Example], row: Row, is_wanted: Bool) -> Bool {
  (any example in examples { example.row == row }) and every example in examples {
    if example.row == row { example.is_wanted == is_wanted }
  }
}

spec fn keeps_others(before: [Example], after: [Example], row: Row) -> Bool {
  every example in before { example.row == row or after.has(example) }
}

spec fn without_row(questions: [Question], row: Row) -> [Question] {
  questions.filter(question => question.row != row)
}

// The candidates that were on offer after the last `advance`, if that was on these tables.
spec fn Session.offered(self, tables: Fingerprint) -> [Query] {
  if @findings is some(found) and found.tables == tables { found.queries } else { [] }
}

// The pool has those of the queries that fit, and no others.
spec fn is_narrowed_from(pool: Pool, queries: [Query]) -> Bool {
  (every candidate in pool.candidates { queries.has(candidate.query) }) and every query in queries {
    if fits(pool.db, query, pool.examples) { pool.covers(query) }
  }
}

// Narrows the candidates by any new examples, searches if that's needed, and picks a question.
// `tables` has to be the fingerprint of `db`.
pub fn Session.advance(edit self, db: Database, tables: Fingerprint) -> Standing {
  claim @examples == old @examples and result.pool.examples == @examples
  claim identical(result.pool.db, db)

  // Every candidate fits all that she has said, and none is smaller than the first.
  claim every candidate in result.pool.candidates {
    fits(db, candidate.query, @examples)
      and size_of(db, result.pool.candidates[0].query) <= size_of(db, candidate.query)
  }

  // The question is the pool's, and its number leads back to its row from now on.
  claim (result.question is none) == (result.pool.best_question(db, @skipped_rows()) is none)
  claim if result.question is some(question) {
    result.pool.best_question(db, @skipped_rows()) == question.row
      and @asked(question.number) == question.row
  }

  claim @questions[..(old @questions).size] == old @questions

  // A skipped row only comes back when there's no other to ask about, and under its own number.
  claim @skipped == old @skipped
  claim if result.question is some(question) and @is_skipped(question.row) {
    @skipped.has(question) and every row: Row {
      if result.pool.is_split_by(row) { @is_skipped(row) }
    }
  }

  // The ending is that of a search of these tables, and if nothing is on offer it names a limit.
  claim @findings is some(found) and found.tables == tables and found.ending == result.ending
  claim if result.has_searched {
    result.ending == search(db, @examples, @limits).ending
  } else {
    old @findings is some(found) and found.tables == tables and found.ending == result.ending
  }

  claim if result.ending.implies_a_candidate() { not result.pool.candidates.is_empty() }

  // Short of a new search, the candidates are just those from last time that still fit.
  claim result.has_searched or is_narrowed_from(result.pool, (old self).offered(tables))
  claim if (old self).offered(tables).first() is some(first) and fits(db, first, @examples) {
    not result.has_searched or every query in (old self).offered(tables) {
      if fits(db, query, @examples) { are_alike(db, first, query) }
    }
  }

  claim @offered(tables) == result.pool.candidates.map(candidate => candidate.query)

  var survivors = Pool(db, @examples), ruled_out = 0, ending: Ending? = none
  if @findings is some(found) and found.tables == tables {
    survivors = narrow(db, found.queries, @examples)
    ruled_out = found.queries.size - survivors.candidates.size
    is_unchanged = found.example_count == @examples.size and ruled_out == 0
    if is_unchanged or not is_used_up(db, found, survivors) { ending = found.ending }
  }

  outcome = if ending is some(earlier) {
    Outcome { pool: survivors, ending: earlier }
  } else {
    search_again(db, survivors, @limits)
  }

  queries = outcome.pool.candidates.map(candidate => copy candidate.query)
  @findings = Findings { tables, example_count: @examples.size, queries, ending: outcome.ending }

  best = outcome.pool.best_question(db, @skipped_rows())
  question: Question? = if best is some(row) { @ask(row) } else { none }
  Standing {
    pool: outcome.pool,
    ending: outcome.ending,
    question,
    ruled_out,
    has_searched: ending is none,
  }
}

fn narrow(db: Database, queries: [Query], examples: [Example]) -> Pool {
  claim result.examples == examples and identical(result.db, db)
  claim is_narrowed_from(result, queries)

  var pool = Pool(db, examples)
  for at, query in queries {
    invariant is_narrowed_from(pool, queries[..at])

    pool.admit(query, query.rank(db), rows_of(db, query))
  }

  pool
}

// New examples suggest new filters. Those are worth looking for once there's nothing left to ask,
// or once the smallest candidates are gone and another of their size could be the simplest.
fn is_used_up(db: Database, found: Findings, survivors: Pool) -> Bool {
  survivors.candidates.size < 2 or survivors.candidates[0].rank.size > found.queries[0].size_in(db)
}

// A search that runs out of steps may not get as far as the survivors, so they're kept.
fn search_again(db: Database, survivors: Pool, limits: Limits) -> Outcome {
  proved require identical(survivors.db, db)
  claim result.pool.examples == survivors.examples and identical(result.pool.db, db)
  claim result.ending == search(db, survivors.examples, limits).ending
  claim if result.ending.implies_a_candidate() { not result.pool.candidates.is_empty() }

  var outcome = search(db, survivors.examples, limits)
  if outcome.ending is :step_limit(_) { add_survivors(db, survivors, edit outcome.pool) }
  outcome
}

// Once one allowance has run out, the other can fill the pool with queries that are all larger than
// a survivor, and then they make way for it.
fn add_survivors(db: Database, survivors: Pool, edit pool: Pool) {
  proved require identical(survivors.db, db) and identical(pool.db, db)
  claim pool.examples == old pool.examples and identical(pool.db, db)

  smallest = pool.candidates.first()?.rank.size else 0
  for survivor in survivors.candidates {
    if pool.candidates.size >= max_candidates and survivor.rank.size >= smallest { break }
    pool.admit(survivor.query, survivor.rank, rows_of(db, survivor.query))
  }

  pool.keep_simplest(max_candidates)
}

fn Session.ask(edit self, row: Row) -> Question {
  if @skipped.first_where(question => question.row == row) is some(earlier) { return earlier }

  if @questions.last() != row { @questions.push(row) }
  Question { number: @last_number(), row }
}
