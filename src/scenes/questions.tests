// Which row is asked about, and under which number.
import server/scenarios { CommandResult, power_loss, remove_file, run_command, write_file }
import ./setup { output_of, question_in, refused, with_session, with_students, with_table }

test "two sorted lists of marks take no more questions than one" with scenarios {
  marks = List.filled_by(1000, at => if at < 500 { 2 * at + 1 } else { 2 * at - 998 })
  with_table("marks", "name,mark\n" + marks.map(mark => "S{mark},{mark}\n").join(""), () => {
    var output = output_of("start -w S1000 -w S999 -r S1 -r S2")
    while question_in(output) is some((number, row)) {
      expect number <= 12
      mark = row[1..].to_int() else panic("a name has its mark")
      output = output_of("{if mark >= 800 { "yes" } else { "no" }} {number}")
    }

    expect output.contains("1 candidate fits:") and output.contains("WHERE mark >= 800\n")
  })
}

test "an answer to the last session's question isn't taken for the new one's" with scenarios {
  with_students(() => {
    _ = output_of("import courses courses.csv --key id")
    _ = output_of("import enrollments enrollments.csv --ref student=students --ref course=courses")
    expect question_in(output_of("start -w ann -w bo -r cy --counts no")) == (1, "Fay")
    second = output_of("start -w cy -w dee -r ann --counts no")
    expect question_in(second) == (2, "Jo")

    expect run_command(each("yes 1", "no 1", "skip 1"))
      == refused("a new session has begun since question 1, so the answer wasn't used")
    expect output_of("status") == second
    expect output_of("yes 2").contains("Wanted: Cy; Dee; Jo\n")

    // A session that asks nothing still hands the count on.
    last = question_in(output_of("status"))?.0 else 2
    expect question_in(output_of("start -w ann")) is none
    expect question_in(output_of("start -w ann -w bo -r cy --counts no")) == (last + 1, "Fay")
  })
}

test "a question's number isn't used again after its session is lost" with scenarios {
  with_session(() => {
    for table_name in ["students", "majors"] { _ = output_of("drop {table_name}") }
    _ = output_of("import students students.csv")

    if each(true, false) {
      write_file("qfe-data/session", "")
    } else {
      remove_file("qfe-data/session")
    }

    expect run_command("yes 1")
      == CommandResult { exit_code: 3, stderr: "qfe: the file session is damaged or missing\n" }

    expect question_in(output_of("start -w ann -r bo"))?.0 == 101
    expect run_command("yes 1")
      == refused("a new session has begun since question 1, so the answer wasn't used")
  })
}

test "whatever fails, no number is shown with two rows" with scenarios {
  command = each("no 1", "skip 1", "start -w bo -r ann")
  with_session(() => {
    var shown = List<(Int, Text)?>()
    shown.push(question_in(output_of("status")))
    shown.push(question_in(simulate(() => run_command(command)).stdout))
    shown.push(question_in(output_of("status")))
    power_loss()
    shown.push(question_in(output_of("start -w cy -w dee -r ann")))

    var rows = Map<Int, Text>()
    for question in shown {
      if question is some((number, row)) { expect rows.get_or_insert(number, row) == row }
    }

    expect rows.size >= 2
  })
}
