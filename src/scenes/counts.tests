// Queries with a count, and the option `--counts`.
import server/scenarios { run_command, write_file }
import ./setup { from_hex_lines, output_of, with_files }

const class_csv = "id,name\n1,Ann\n2,Bo\n3,Cy\n4,Dee\n5,Eli\n6,Fay\n7,Gus\n8,Hal\n9,Ivy\n10,Jo\n"
const titles_csv = "id,title\n1,Databases\n2,Genetics\n3,Latin\n4,Statistics\n"

// Gus and Jo each have two identical rows, one of Ivy's marks is empty, and one row is nobody's.
const marks_csv = """
  student,course,mark 2,1,80 3,3,70 3,4,60 4,1,35 4,2,80 6,1,70 6,2,35 6,4,70 7,1,70 7,2,45
  7,3,60 7,4,70 7,1,70 8,2,60 9,1,70 9,2, 10,1,60 10,3,80 10,4,80 10,4,80 ,1,35
  """

fn with_marks(scene: fn()) {
  with_files(() => {
    write_file("students.csv", class_csv)
    write_file("courses.csv", titles_csv)
    write_file("enrollments.csv", marks_csv.words().list().join("\n"))
    expect output_of("import students students.csv --key id") == "Imported 10 rows into students.\n"
    expect output_of("import courses courses.csv --key id") == "Imported 4 rows into courses.\n"
    expect output_of(
      "import enrollments enrollments.csv --ref student=students --ref course=courses"
    ) == "Imported 21 rows into enrollments.\n"
    scene()
  })
}

const take_nothing = "start -w Ann -w Eli -r Bo -r Cy -r Dee -r Fay -r Gus -r Hal -r Ivy -r Jo"

test "she finds the students who take nothing, unless counts are turned off" with scenarios {
  with_marks(() => {
    expect output_of(take_nothing) == """
      Wanted: Ann; Eli
      Rejected: Bo; Cy; Dee; Fay; Gus; Hal; Ivy; Jo

      1 candidate fits:

      1. size 1, 2 rows
         SELECT DISTINCT students.name
         FROM students
         WHERE NOT EXISTS (
           SELECT 1
           FROM enrollments
           WHERE enrollments.student = students.id
         )

      Searched up to size 2. Larger queries may fit too.

      There's nothing left to ask. See its rows with `qfe run`,
      and correct any with `qfe want ROW` or `qfe reject ROW`.

      """
    expect output_of("search --counts no") == """
      Wanted: Ann; Eli
      Rejected: Bo; Cy; Dee; Fay; Gus; Hal; Ivy; Jo

      1 candidate fits:

      1. size 5, 2 rows
         SELECT DISTINCT name
         FROM students
         WHERE id <= 5
         AND name <> 'Bo'
         AND name <> 'Cy'
         AND name <> 'Dee'

      The search reached its size limit of 5. A larger query may fit.
      To go further: qfe search --max-size 6

      There's nothing left to ask. See its rows with `qfe run`,
      and correct any with `qfe want ROW` or `qfe reject ROW`.

      """
  })
}

test "she finds the students who never failed" with scenarios {
  with_marks(() => {
    expect output_of("start -w Ann -w Bo -w Cy -w Eli -w Hal -w Ivy -w Jo -r Dee -r Fay -r Gus")
      == """
        Wanted: Ann; Bo; Cy; Eli; Hal; Ivy; Jo
        Rejected: Dee; Fay; Gus

        1 candidate fits:

        1. size 2, 7 rows
           SELECT DISTINCT students.name
           FROM students
           WHERE NOT EXISTS (
             SELECT 1
             FROM enrollments
             WHERE enrollments.student = students.id
             AND enrollments.mark <= 45
           )

        Searched up to size 3. Larger queries may fit too.

        There's nothing left to ask. See its rows with `qfe run`,
        and correct any with `qfe want ROW` or `qfe reject ROW`.

        """
  })
}

test "she finds the students who never took Databases" with scenarios {
  with_marks(() => {
    expect output_of("start -w Ann -w Cy -w Eli -w Hal -r Bo -r Dee -r Fay -r Gus -r Ivy -r Jo")
      == """
        Wanted: Ann; Cy; Eli; Hal
        Rejected: Bo; Dee; Fay; Gus; Ivy; Jo

        1 candidate fits:

        1. size 3, 4 rows
           SELECT DISTINCT students.name
           FROM students
           WHERE NOT EXISTS (
             SELECT 1
             FROM enrollments
             JOIN courses ON courses.id = enrollments.course
             WHERE enrollments.student = students.id
             AND courses.title = 'Databases'
           )

        Searched up to size 4. Larger queries may fit too.

        There's nothing left to ask. See its rows with `qfe run`,
        and correct any with `qfe want ROW` or `qfe reject ROW`.

        """
  })
}

test "a question settles how many courses she means" with scenarios {
  with_marks(() => {
    expect output_of("start -w Gus -w Jo -r Ann -r Bo -r Cy -r Dee -r Eli -r Hal -r Ivy") == """
      Wanted: Gus; Jo
      Rejected: Ann; Bo; Cy; Dee; Eli; Hal; Ivy

      2 candidates fit:

      1. size 2, 2 rows
         SELECT DISTINCT students.name
         FROM students
         WHERE (
           SELECT COUNT(*)
           FROM enrollments
           WHERE enrollments.student = students.id
         ) >= 4

      2. size 2, 3 rows
         SELECT DISTINCT students.name
         FROM students
         WHERE (
           SELECT COUNT(*)
           FROM enrollments
           WHERE enrollments.student = students.id
         ) >= 3

      Searched up to size 3. Larger queries may fit too.

      Question 1: do you want this row?
         Fay
      Answer with `qfe yes 1` or `qfe no 1`.

      """
    expect output_of("run 2") == "Fay\nGus\nJo\n"

    (answer, bound) = each(("yes 1", ") >= 3\n"), ("no 1", ") >= 4\n"))
    expect output_of(answer).contains("1 candidate fits:")
    expect output_of("status").contains(bound)
  })
}

test "a count follows the tables when those change" with scenarios {
  with_marks(() => {
    _ = output_of(take_nothing)
    _ = output_of("insert students 11,Kim 12,Lu")
    expect run_command("run").stdout == "Ann\nEli\nKim\nLu\n"
    _ = output_of("insert enrollments 11,1,")
    expect run_command("run").stdout == "Ann\nEli\nLu\n"
  })
}

fn offers_count(command: Str) -> Bool { output_of(command).contains("NOT EXISTS") }

test "--counts is yes or no, and is kept until it's changed or a new session begins"
    with scenarios {
  with_marks(() => {
    expect not offers_count("{take_nothing} --counts no")
    for command in ["status", "search --max-size 4", "forget Jo"] {
      expect not offers_count(command)
    }

    expect offers_count("search --counts yes")
    for command in ["status", "search --max-size 5", "reject Jo"] { expect offers_count(command) }

    expect not offers_count("search --counts no")
    expect offers_count(take_nothing)

    before = output_of("status")
    wrong = "{each("start -w Bo", "search")} --counts {each("", "maybe", "YES", "n", "true")}"
    expect run_command(wrong).exit_code == 2
    expect output_of("status") == before
  })
}

// What `start -w Gus -w Jo -r Ann -r Bo -r Cy --max-size 4` saved before there were counts.
const earlier_session = """
  716665312ecae0f166a6370b718dbc03c80c09ef863056c0e1aff1bbb5bd29b862d92c15855535244b415f9e89cec461
  614344656584891f4d2fc541ce910558209aec0b34f04ba3125df48363e30519fbabeaa0f20477a912ae60e2ed5f93ae
  abc18a2103a5049a15b82ead3610a8a103c595b2c22afa07c00ccb82df27ccff000002a102df27ccff010060a103c595
  b2c22afa03c02b9882df27ccff000002a102df27ccff010060a203c595b2c22afa03c0b25b82df27ccff010003c0a8dc
  82df27ccff020102a102df27ccff0100a102b20b30160100a203c595b2c22afa03c0b25b82df27ccff010003c0993982
  df27ccff020102a102df27ccff0100a102b20b30160100a203c595b2c22afa03c0b25b82df27ccff010004c0993982df
  27ccff020102a102df27ccff0100a102b20b3016010082ae7121c5041b00c2eb0b00a502755998a06143477573016142
  4a6f016143416e6e006142426f006142437900
  """

test "a session that was saved before there were counts opens without them" with scenarios {
  with_marks(() => {
    without = output_of("start -w Gus -w Jo -r Ann -r Bo -r Cy --max-size 4 --counts no")
    write_file("qfe-data/session", from_hex_lines(earlier_session))

    expect run_command("run").stderr == ""  // Its candidates are reused.
    expect output_of("status") == without
    expect output_of("search") == without
    expect output_of("search --counts yes") != without
  })
}
