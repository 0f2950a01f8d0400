// A session from its examples to its query: its limits, its hints, and tables that change under it.
import server/scenarios { CommandResult, run_command, write_file }
import ./setup {
  AnyCommand, output_of, question_in, refused, with_files, with_session, with_students,
}

test "a session goes from examples, through a question, to a query" with scenarios {
  with_session(() => {
    expect output_of("reject hal") == """
      Noted. That ruled out 4 candidates.

      Wanted: Ann; Gus
      Rejected: Cy; Eli; Hal

      2 candidates fit:

      1. size 1, 3 rows
         SELECT DISTINCT name
         FROM students
         WHERE mentor IS NULL

      2. size 2, 5 rows
         SELECT DISTINCT name
         FROM students
         WHERE name <> 'Eli'
         AND gpa >= 3.3

      Searched up to size 2. Larger queries may fit too.

      Question 1: do you want this row?
         Jo
      Answer with `qfe yes 1` or `qfe no 1`.

      """
    expect output_of("run 2") == "Ann\nDee\nGus\nIvy\nJo\n"

    expect output_of("no 1").starts_with("Noted. That ruled out 1 candidate. Searched again.\n")
    after = output_of("status")
    expect output_of("no 1") == "Noted.\n\n{after}"
    expect output_of("run") == "Ann\nDee\nGus\n"
  })
}

test "a search that finds nothing names its limit, and can be taken further" with scenarios {
  with_students(() => {
    expect output_of("start -w ann -r bo --max-size 0") == """
      Wanted: Ann
      Rejected: Bo

      No query has been found so far.

      The search reached its size limit of 0. A larger query may fit.
      To go further: qfe search --max-size 1

      """
    expect output_of("search --max-size 1 --max-steps 100").ends_with("""
      No query has been found so far.

      The search reached its step limit at size 0. A query it didn't try may fit.
      To go further: qfe search --max-steps 1000

      """)
    expect output_of("search --max-steps 1000000").contains("reached its size limit of 1.")
    expect output_of("run") == "Ann\n"
    expect output_of("want History").ends_with("Another kind of query may fit.\n")
  })
}

test "each command names the limit, whether it searches or reuses the last search" with scenarios {
  (option, limit) =
    each(("--max-size 0", "its size limit of 0."), ("--max-steps 10", "its step limit"))
  with_students(() => {
    _ = output_of("start -w ann -r bo {option}")
    for command in ["status", "ask", "reject bo", "reject cy", "status", "forget cy", "search"] {
      output = output_of(command)
      expect output.contains("No query has been found so far.") and output.contains(limit)
    }

    nothing_to_run = run_command("run")
    expect nothing_to_run.exit_code == 1 and nothing_to_run.stderr.contains(limit)
  })
}

test "the candidates follow the tables when those change" with scenarios {
  with_session(() => {
    expect output_of("run") == "Ann\nDee\nGus\n"

    // A second Cy has no mentor either, so the first candidate would return a rejected row.
    _ = output_of("insert students 11,Cy,3,2.0,,")
    expect run_command("run") == CommandResult {
      stdout: "Ann\nDee\nGus\nHal\n",
      stderr: "Searched again. Searched up to size 2. Larger queries may fit too.\n",
    }

    expect output_of("run") == "Ann\nDee\nGus\nHal\n"

    _ = output_of("delete students name Cy")
    expect output_of("forget Cy").starts_with("Wanted: Ann; Gus\nRejected: Eli\n")
  })
}

test "a delete that finds nothing leaves the candidates as they were" with scenarios {
  with_session(() => {
    _ = output_of("reject hal")
    before = output_of("status --all")
    expect output_of("delete majors id 99") == "Deleted 0 rows from majors.\n"
    expect output_of("status --all") == before
  })
}

table Edit      | arguments: Str {
  add_student   | "insert students 11,Kim,1,3,2,1"
  other_student | "insert students 11,Kim,2,3,2,1"
  undo_student  | "delete students id 11"
  add_major     | "insert majors 4,Art,Loft"
  undo_major    | "delete majors id 4"
  reset_majors  | "import majors majors.csv --key id --replace"
  add_courses   | "import courses courses.csv --replace"
  key_courses   | "import courses courses.csv --key id --replace"
  drop_courses  | "drop courses"
}

fn all_contents() -> List<Text> {
  reads = ["tables", "show majors", "show students", "show courses"]
  reads.map(command => run_command(command).stdout)
}

test "the search is redone exactly if the tables differ" (rounds: [List<Edit>; 2]) with scenarios {
  with_session(() => {
    for changes in rounds {
      before = all_contents()
      for change in changes { _ = run_command(change.arguments) }
      expect run_command("run").stderr.starts_with("Searched again") == (all_contents() != before)
    }
  })
}

test "a mistaken session command changes nothing" with scenarios {
  with_students(() => {
    expect run_command("yes 1")
      == refused("there's no session yet, so begin with: qfe start -w ROW -r ROW")
    before = output_of("start -w ann -r bo")

    expect run_command("start -w anne") == refused(`no table holds the value "anne"`)
    expect run_command("start -r bo") == refused("give at least one row that you want")
    expect run_command("yes 2") == refused("question 2 hasn't been asked")
    expect run_command("want cy,2") == refused("the examples have 1 cell, but Cy,2 has 2")
    expect run_command(`want '"cy'`)
      == refused(`a row has to be one line of CSV, and this isn't: "cy`)
    expect run_command("run 0") == refused("there's no candidate 0")
    expect run_command("search --max-size -1").exit_code == 2
    expect output_of("status") == before
  })
}

test "the printed way to answer a question answers it in the same database" with scenarios {
  with_session(() => {
    usual = output_of("status")
    _ = output_of("--db 'my own' import students students.csv")
    asked = output_of("--db 'my own' start -w cy -w dee -r ann")
    (_, row) = question_in(asked) else panic("the candidates disagree")

    hint = asked.cut_text("Answer with `qfe ").1 else panic("there's a question")
    expect output_of(hint.cut('`').0).contains("Wanted: Cy; Dee; {row}\n")
    expect output_of("status") == usual
  })
}

test "every command that's suggested names the database in use" (commands: List<AnyCommand>)
    with scenarios {
  with_files(() => {
    for command in commands + AnyCommand.all {
      usual = run_command(command.arguments)
      other = run_command("--db 'my own' {command.arguments}")
      expect other.stdout + other.stderr
        == (usual.stdout + usual.stderr).replace("qfe ", "qfe --db='my own' ")
    }
  })
}

const trips_csv = """
  place,day,code,guide
  Ayr,2027-03-01,1.10,1
  Bath,2027-04-01,1.1,2
  Cork,2027-01-05,1.10,1
  Derby,2027-01-20,1.1,2
  Ely,2027-02-10,1.1,

  """

test "trips go from their import to a bound on their dates" with scenarios {
  with_files(() => {
    write_file("guides.csv", "id,name\n1,Ann\n2,Bo\n")
    write_file("trips.csv", trips_csv)
    expect output_of("import guides guides.csv --key id") == "Imported 2 rows into guides.\n"
    expect output_of("import trips trips.csv --ref guide=guides --text code")
      == "Imported 5 rows into trips.\n"
    expect run_command("delete guides name Ann")
      == refused("trips.guide refers to 1, which guides wouldn't have")
    expect output_of("find 1.10") == "trips.code: 2 rows\n"
    expect output_of("tables") == """
      guides (2 rows)
        id: number, key
        name: text
      trips (5 rows)
        place: text
        day: date
        code: text
        guide: number, refers to guides

      """

    expect output_of("start -w ayr -w bath -r cork -r derby") == """
      Wanted: Ayr; Bath
      Rejected: Cork; Derby

      2 candidates fit:

      1. size 1, 2 rows
         SELECT DISTINCT place
         FROM trips
         WHERE day >= '2027-03-01'

      2. size 1, 3 rows
         SELECT DISTINCT place
         FROM trips
         WHERE day > '2027-01-20'

      Searched up to size 2. Larger queries may fit too.

      Question 1: do you want this row?
         Ely
      Answer with `qfe yes 1` or `qfe no 1`.

      """
    expect output_of("run 2") == "Ayr\nBath\nEly\n"
    expect output_of("search --max-size 0") == """
      Wanted: Ayr; Bath
      Rejected: Cork; Derby

      No query has been found so far.

      The search reached its size limit of 0. A larger query may fit.
      To go further: qfe search --max-size 1

      """
  })
}
