// Describes where a session stands, in lines that suit a narrow screen. A command that's
// suggested begins with `qfe`, which is its `hints.invocation`.
import ./database { Database }
import ./examples { rejected_rows, wanted_rows }
import ./search { Ending, Limits, max_candidates }
import ./session { Question, Standing }
import ./sql { sql_lines }
import ./values { Row, show_row }

const simplest_count = 3

pub fn describe(
  db: Database,
  standing: Standing,
  limits: Limits,
  qfe: Str,
  shows_all: Bool = false,
) -> Text {
  claim result.contains(describe_ending(standing.ending, limits, qfe))

  candidates = standing.pool.candidates
  shown = if shows_all { candidates[..] } else { candidates.first_items(simplest_count) }

  var out = list_rows("Wanted", wanted_rows(standing.pool.examples))
  out.add(list_rows("Rejected", rejected_rows(standing.pool.examples)))
  out.add("\n{heading(candidates.size, shown.size)}\n")

  for at, candidate in shown {
    out.add("\n{at + 1}. size {candidate.rank.size}, {candidate.row_count().with_noun("row")}\n")
    for line in sql_lines(db, candidate.query) { out.add("   {line}\n") }
  }

  out.add("\n{describe_ending(standing.ending, limits, qfe)}")
  if candidates.size == 1 {
    out.add("\nThere's nothing left to ask. See its rows with `{qfe} run`,\n")
    out.add("and correct any with `{qfe} want ROW` or `{qfe} reject ROW`.\n")
  }

  out
}

pub const skip_notice = "Skipped.\n\n"

// Says what a new example did to the candidates.
pub fn describe_progress(standing: Standing) -> Text {
  var out = "Noted."
  if standing.ruled_out > 0 {
    out.add(" That ruled out {standing.ruled_out.with_noun("candidate")}.")
  }

  if standing.has_searched { out.add(" Searched again.") }
  out + "\n\n"
}

pub fn describe_question(question: Question) -> Text {
  "\nQuestion {question.number}: do you want this row?\n   {show_row(question.row)}\n"
}

fn list_rows(title: Str, rows: [Row]) -> Text {
  if rows.is_empty() { "" } else { "{title}: {rows.map(row => show_row(row)).join("; ")}\n" }
}

fn heading(count: Size, shown: Size) -> Text {
  match count {
    0 => "No query has been found so far."
    1 => "1 candidate fits:"
    _ if shown < count => "{count} candidates fit. The simplest {shown}:"
    else => "{count} candidates fit:"
  }
}

// No search covers every query, so none of these may say that there isn't one.
pub fn describe_ending(ending: Ending, limits: Limits, qfe: Str) -> Text {
  match ending {
    :enough(size) => "Searched up to size {size}. Larger queries may fit too.\n"
    :pool_full =>
      "The search reached its limit of {max_candidates} candidates. Others may fit too.\n"
    :size_limit =>
      "The search reached its size limit of {limits.max_size}. A larger query may fit.\n"
        + "To go further: {qfe} search --max-size {limits.max_size + 1}\n"
    :step_limit(size) =>
      "The search reached its step limit at size {size}. A query it didn't try may fit.\n"
        + "To go further: {qfe} search --max-steps {max(10 * limits.max_steps, 1000)}\n"
    :no_column(position) =>
      "No one column holds all the wanted values of cell {position + 1}, and\n"
        + "the search is limited to such columns. Another kind of query may fit.\n"
  }
}
