// Putting a question off.
import server/scenarios {
  CommandResult, becomes_true, check_concurrent, run_command, start_command, write_file,
}
import ./setup { from_hex_lines, output_of, prompt, question_in, refused, with_table }

// Question 1 is about Dee, and Cy is the only other row that the candidates disagree on.
fn with_question_on_dee(scene: fn()) {
  with_table("marks", "name,mark\nAnn,90\nBo,80\nCy,70\nDee,60\nEli,50\n", () => {
    expect output_of("start -w Ann -w Bo -r Eli") == before_cy + asking(1, "Dee")
    scene()
  })
}

fn asking(number: Int, row: Str) -> Text {
  "Question {number}: do you want this row?\n   {row}\n"
    + "Answer with `qfe yes {number}` or `qfe no {number}`.\n"
}

const before_cy = """
  Wanted: Ann; Bo
  Rejected: Eli

  2 candidates fit:

  1. size 1, 2 rows
     SELECT DISTINCT name
     FROM marks
     WHERE mark >= 80

  2. size 1, 4 rows
     SELECT DISTINCT name
     FROM marks
     WHERE mark > 50

  Searched up to size 2. Larger queries may fit too.


  """

const after_cy = """
  Wanted: Ann; Bo; Cy
  Rejected: Eli

  2 candidates fit:

  1. size 1, 3 rows
     SELECT DISTINCT name
     FROM marks
     WHERE mark >= 70

  2. size 1, 4 rows
     SELECT DISTINCT name
     FROM marks
     WHERE mark > 50

  Searched up to size 2. Larger queries may fit too.


  """

test "a skipped question comes back after the others, and can be answered at any time"
    with scenarios {
  with_question_on_dee(() => {
    expect output_of("skip 1") == "Skipped.\n\n{before_cy}{asking(2, "Cy")}"
    expect output_of("skip 1") == "Skipped.\n\n{before_cy}{asking(2, "Cy")}"
    expect output_of("skip 2") == "Skipped.\n\n{before_cy}{asking(1, "Dee")}"
    expect output_of("yes 2")
      == "Noted. That ruled out 1 candidate. Searched again.\n\n{after_cy}{asking(1, "Dee")}"
    expect run_command("skip 2") == refused("question 2 has been answered")
    expect output_of("skip 1") == "Skipped.\n\n{after_cy}{asking(1, "Dee")}"
  })
}

test "a question that's skipped again goes to the back" with scenarios {
  with_question_on_dee(() => {
    for number in [1, 2] { _ = output_of("skip {number}") }
    expect question_in(output_of("skip 1")) == (2, "Cy")
    expect question_in(output_of("skip 1")) == (2, "Cy")
    expect question_in(output_of("skip 2")) == (1, "Dee")
  })
}

test "a skip is refused for a number that can't be answered, or a row that has been"
    with scenarios {
  with_question_on_dee(() => {
    for number in [-1, 0, 2, Int.max_value()] {
      expect run_command("skip {number}") == refused("question {number} hasn't been asked")
    }

    for wrong in ["skip", "skip Dee"] { expect run_command(wrong).exit_code == 2 }
    expect output_of("status") == before_cy + asking(1, "Dee")

    _ = output_of(each("yes 1", "no 1", "want dee", "reject dee"))
    before = output_of("status")
    expect run_command("skip 1") == refused("question 1 has been answered")
    expect output_of("status") == before
  })
}

test "a row that has been an example is no longer skipped" with scenarios {
  with_question_on_dee(() => {
    _ = output_of("skip 1")
    _ = output_of(each("yes 1", "no 1", "want dee", "reject dee"))
    expect question_in(output_of("forget Dee")) == (3, "Dee")
  })
}

test "a row that was asked about under two numbers is skipped once" with scenarios {
  with_question_on_dee(() => {
    for command in ["no 1", "forget Dee", "skip 3", "skip 4", "skip 1"] { _ = output_of(command) }
    expect question_in(output_of("status")) == (4, "Cy")
    expect question_in(output_of("skip 4")) == (1, "Dee")
  })
}

test "skips last through a search and a change to the tables, but not a new session"
    with scenarios {
  with_question_on_dee(() => {
    for number in [1, 2] { _ = output_of("skip {number}") }
    expect question_in(output_of("search --max-size 3")) == (1, "Dee")
    expect question_in(output_of("search --max-size 0")) is none
    expect question_in(output_of("search --max-size 5")) == (1, "Dee")

    // While Dee is gone, no answer about her would rule anything out.
    _ = output_of("delete marks name Dee")
    expect question_in(output_of("status")) == (2, "Cy")
    _ = output_of("insert marks Dee,60 Fay,55")
    expect question_in(output_of("status")) == (3, "Fay")
    expect question_in(output_of("skip 3")) == (1, "Dee")

    expect question_in(output_of("start -w Ann -w Bo -r Eli")) == (4, "Dee")
  })
}

test "a dialogue gives her the only skipped question again" with scenarios {
  with_question_on_dee(() => {
    for command in ["skip 1", "skip 2", "yes 2"] { _ = output_of(command) }
    turn = "{after_cy}Question 1: do you want this row?\n   Dee\n{prompt}\n"
    ending = """
      Noted. That ruled out 1 candidate. Searched again.

      Wanted: Ann; Bo; Cy; Dee
      Rejected: Eli

      1 candidate fits:

      1. size 1, 4 rows
         SELECT DISTINCT name
         FROM marks
         WHERE mark >= 60

      Searched up to size 2. Larger queries may fit too.

      There's nothing left to ask. See its rows with `qfe run`,
      and correct any with `qfe want ROW` or `qfe reject ROW`.

      """
    expect run_command("ask", input: "s\ny\n")
      == CommandResult { stdout: "{turn}Skipped.\n\n{turn}{ending}" }
  })
}

test "a skip in a dialogue is kept" with scenarios {
  with_question_on_dee(() => {
    expect run_command("ask", input: each("s\n", "skip\n", " Skip \nq\n")).exit_code == 0
    expect output_of("status") == before_cy + asking(2, "Cy")
  })
}

test "a waiting dialogue can't skip a question that has been answered meanwhile" with scenarios {
  with_question_on_dee(() => {
    process = start_command("ask")
    expect becomes_true(1m, () => process.stdout().ends_with(prompt))
    _ = output_of("no 1")

    process.type_text("s\n")
    expect process.wait_for_exit(1m) == 1
    expect process.stderr() == "qfe: question 1 has been answered\n"
  })
}

test "two skips at once act as if one ran after the other" with scenarios {
  with_question_on_dee(() => {
    _ = output_of("skip 1")
    check_concurrent("skip 1", "skip 2", reads: ["status"])
  })
}

// What `start -w Ann -w Bo -r Eli` saved before there were skips.
const session_before_skips = """
  71666531adb8bc39144b923df20ef4a3c552240ee4470f96f2d0e88bbac80d811d061f2a855535244b415f9e89cec461
  614344656584891f4d2fc541ce9103582000e3a433a39ef27583f69c0d06c574c4971c71d026ea618dbf15adb8187c3b
  18c18a2102a2059a15b82ead3610a845e4a103c595b2c22afa04c00ccb82df27ccff010000a102df27ccff000060e0a1
  03c595b2c22afa01c02b9882df27ccff010000a102df27ccff000060e083ae7125bd21c505011b00c2eb0b00a3027559
  98a06143416e6e016142426f016143456c6900
  """

test "a session that was saved before there were skips opens with none" with scenarios {
  with_question_on_dee(() => {
    write_file("qfe-data/session", from_hex_lines(session_before_skips))
    expect output_of("status") == before_cy + asking(1, "Dee")
    expect output_of("skip 1") == "Skipped.\n\n{before_cy}{asking(2, "Cy")}"
  })
}
