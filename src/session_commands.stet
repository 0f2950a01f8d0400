// The commands that drive a session. Each saves it before it returns what it has to print.
import csv
import io
import ./database { Database }
import ./evaluate { rows_of }
import ./examples { wanted_rows }
import ./hints { invocation }
import ./refusal { refusal }
import ./report { describe, describe_ending, describe_progress, describe_question, skip_notice }
import ./search { Limits }
import ./session { Question, Session, Standing }
import ./spellings { rows_to_reject }
import ./store { Store }
import ./values { Row, read_row, show_row }

// What a command shows, and the question that it ends with.
pub data Turn { text: Text, question: Question? }

pub type Reply = answer(is_wanted: Bool) | skip

// A session with the database that it's about, which stays locked for as long as this is kept.
type Sitting { store: Store, db: Database, session: Session, qfe: Text }

fn Sitting.resume(folder: Path) -> Sitting {
  store = Store.open(folder)
  qfe = invocation(folder)
  session = store.read_session()
    else fail refusal("there's no session yet, so begin with: {qfe} start -w ROW -r ROW")
  db = store.read_database()
  Sitting { store, db, session, qfe }
}

// What she said is saved first, since a search can take a while and may be killed.
fn Sitting.change<E>(edit self, apply: fn(edit Session) fails E) -> Standing {
  claim before Session.advance(session, _, _) {
    last Store.save_session(_, saved) returned _ and saved == session
  }

  apply(edit @session)
  @store.save_session(@session)
  @advance()
}

// A question is saved before it's shown, so that its number means the same to the next run.
fn Sitting.advance(edit self) -> Standing {
  claim if succeeds {
    @session == old @session or (last Store.save_session(_, saved) returned _ and saved == @session)
  }

  before = copy @session
  standing = @session.advance(@db, @store.fingerprint())
  if @session != before { @store.save_session(@session) }
  standing
}

fn Sitting.recognize(self, typed: Row) -> Row {
  @db.recognize_rows([typed], wanted_rows(@session.examples))[0]
}

// An example's values may have left the tables since it was given, so those are tried last.
fn Sitting.recognize_example(self, line: Str) -> Row {
  listed = @session.examples.first_where(example => show_row(example.row) == line)
  if listed is some(example) { return example.row }

  typed = read_row(line)
  if @session.examples.any(example => example.row == typed) { typed } else { @recognize(typed) }
}

fn Sitting.reply(edit self, number: Int, reply: Reply) -> Turn {
  match reply {
    :answer(is_wanted) => {
      standing = @change((edit session) => session.answer(number, is_wanted))
      @turn(standing, opening: describe_progress(standing))
    }
    :skip => {
      standing = @change((edit session) => session.skip(number))
      @turn(standing, opening: skip_notice)
    }
  }
}

fn Sitting.turn(self, standing: Standing, opening: Str = "", shows_all: Bool = false) -> Turn {
  var text = "{opening}{describe(@db, standing, @session.limits, @qfe, shows_all)}"
  if standing.question is some(question) { text.add(describe_question(question)) }
  Turn { text, question: standing.question }
}

// Outside a dialogue, a question is followed by the commands that answer it.
fn Sitting.with_hint(self, take turn: Turn) -> Text {
  number = turn.question?.number else return turn.text
  turn.text + "Answer with `{@qfe} yes {number}` or `{@qfe} no {number}`.\n"
}

pub fn start(folder: Path, wanted_lines: [Text], rejected_lines: [Text], limits: Limits) -> Text {
  var store = Store.open(folder)
  db = store.read_database()
  typed = wanted_lines.map(line => read_row(line))
  wanted = db.recognize_rows(typed, wanted: typed)
  session = Session(
    wanted,
    rows_to_reject(db, rejected_lines.map(line => read_row(line)), wanted),
    limits,
    numbers_before: store.last_question_number(),
  )

  store.save_session(session)
  var sitting = Sitting { store, db, session, qfe: invocation(folder) }
  standing = sitting.advance()
  sitting.with_hint(sitting.turn(standing))
}

pub fn status(folder: Path, shows_all: Bool) -> Text {
  var sitting = Sitting.resume(folder)
  standing = sitting.advance()
  sitting.with_hint(sitting.turn(standing, shows_all: shows_all))
}

pub fn reply_to(folder: Path, number: Int, reply: Reply) -> Text {
  var sitting = Sitting.resume(folder)
  turn = sitting.reply(number, reply)
  sitting.with_hint(turn)
}

pub fn want(folder: Path, line: Str) -> Text {
  var sitting = Sitting.resume(folder)
  row = sitting.recognize(read_row(line))
  standing = sitting.change((edit session) => session.label(row, is_wanted: true))
  sitting.with_hint(sitting.turn(standing, opening: describe_progress(standing)))
}

pub fn reject(folder: Path, line: Str) -> Text {
  var sitting = Sitting.resume(folder)
  rows = rows_to_reject(sitting.db, [read_row(line)], wanted_rows(sitting.session.examples))
  standing = sitting.change((edit session) => {
    for row in rows { session.label(row, is_wanted: false) }
  })

  sitting.with_hint(sitting.turn(standing, opening: describe_progress(standing)))
}

pub fn forget(folder: Path, line: Str) -> Text {
  var sitting = Sitting.resume(folder)
  row = sitting.recognize_example(line)
  standing = sitting.change((edit session) => session.forget(row))
  sitting.with_hint(sitting.turn(standing))
}

// The new limits are only saved with what they found, so a search that's stopped changes nothing.
pub fn search_with(folder: Path, max_size: Size?, max_steps: Size?, allows_counts: Bool?) -> Text {
  var sitting = Sitting.resume(folder)
  limits = sitting.session.limits.with_changes(max_size, max_steps, allows_counts)
  sitting.session.set_limits(limits)
  standing = sitting.advance()
  sitting.with_hint(sitting.turn(standing))
}

pub fn run_candidate(folder: Path, number: Int) -> Text {
  var sitting = Sitting.resume(folder)
  standing = sitting.advance()
  candidates = standing.pool.candidates

  // Standard output is just the rows, so that it can be saved as CSV.
  if standing.has_searched or candidates.is_empty() {
    opening = if standing.has_searched { "Searched again. " } else { "" }
    ending = describe_ending(standing.ending, sitting.session.limits, sitting.qfe)
    io.print_error(opening + ending.trim_end())
  }

  if not 1 <= number <= candidates.size { fail refusal("there's no candidate {number}") }

  var out = ""
  for row in rows_of(sitting.db, candidates[number - 1].query) {
    csv.add_exact_row(edit out, row, ',', :lf)
  }

  out
}

pub fn first_turn(folder: Path) -> Turn {
  var sitting = Sitting.resume(folder)
  standing = sitting.advance()
  sitting.turn(standing)
}

pub fn next_turn(folder: Path, asked: Question, reply: Reply) -> Turn {
  var sitting = Sitting.resume(folder)
  if sitting.session.asked(asked.number) != asked.row {
    fail refusal("a new session has begun since that question, so the answer wasn't used")
  }

  turn = sitting.reply(asked.number, reply)
  Turn { ..turn, text: "\n{turn.text}" }
}
