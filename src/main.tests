// These tests run the real main on a simulated machine.
import codec
import csv
import random
import server/scenarios {
  CommandResult, becomes_true, start_command, check_all_or_nothing, check_concurrent, main_host,
  power_loss, read_file_bytes, remove_file, run_command, set_disk_fault, write_file,
}
import ./school
import ./values { Row, show_row }

// Runs a command that has to succeed, and returns what it printed.
fn output_of(command: Str) -> Text {
  outcome = run_command(command)
  expect (outcome.exit_code, outcome.stderr) == (0, "")
  outcome.stdout
}

fn refused(message: Str) -> CommandResult {
  CommandResult { exit_code: 1, stderr: "qfe: {message}\n" }
}

fn with_files(scene: fn()) {
  files = [
    ("majors.csv", school.majors_csv),
    ("students.csv", school.students_csv),
    ("courses.csv", school.courses_csv),
    ("enrollments.csv", school.enrollments_csv),
  ]
  scenarios.run(main, autostart: false, files: files.map(x => (x.0, x.1.bytes)), scene)
}

fn with_students(scene: fn()) {
  with_files(() => {
    _ = output_of("import majors majors.csv --key id")
    _ = output_of("import students students.csv --key id --ref major=majors --ref mentor=students")
    scene()
  })
}

test "an imported table is listed and shown by later runs" with scenarios {
  with_files(() => {
    expect run_command("tables")
      == refused("there are no tables yet, so start with: qfe import TABLE FILE")
    expect output_of("import majors majors.csv --key id") == "Imported 3 rows into majors.\n"
    expect output_of("show Majors") == school.majors_csv
    expect output_of("tables")
      == "majors (3 rows)\n  id: number, key\n  name: text\n  building: text\n"
    expect run_command("show minors") == refused("there's no table called minors")
    expect run_command("--db elsewhere show majors").exit_code == 1
    expect run_command("import a absent.csv")
      == CommandResult { exit_code: 3, stderr: "qfe: \"absent.csv\": no such file or folder\n" }
  })
}

test "a table is only replaced on request, and never from under a reference" with scenarios {
  with_students(() => {
    write_file("fewer.csv", "id\n1\n2\n")
    expect run_command("import majors fewer.csv --key id")
      == refused("there's already a table called majors. To replace it, add --replace")
    expect run_command("import majors fewer.csv --key id --replace")
      == refused("students.major refers to 3, which majors wouldn't have")
    expect output_of("show majors") == school.majors_csv
  })
}

test "replacing the majors doesn't move a student to another one" with scenarios {
  with_files(() => {
    write_file("majors.csv", "id,rank,name\n1,2,Computing\n2,1,Biology\n")
    write_file("students.csv", "name,major\nAnn,1\nBo,2\n")
    expect output_of("import majors majors.csv --key id") == "Imported 2 rows into majors.\n"
    expect output_of("import students students.csv --ref major=majors")
      == "Imported 2 rows into students.\n"

    expect run_command("import majors majors.csv --replace --key rank")
      == refused("students.major refers to majors.id, so that has to stay the key")
    expect output_of("start -w Ann,Computing").contains("ON majors.id = students.major")
  })
}

table Layout | header: Str | key: Str {
  first      | "a,b,c"     | "a"
  moved      | "b,c,a"     | "a"
  capitals   | "A,B,C"     | "A"
  second     | "a,b,c"     | "B"
  swapped    | "b,a,c"     | "b"
  renamed    | "d,b,c"     | "d"
}

type Referrer = nobody | itself | another

test "a replacement is refused just if it would point another table at another column" (
  earlier: Layout,
  later: Layout,
  referrer: Referrer,
  is_damaged: Bool,
) with scenarios {
  with_files(() => {
    // Every column holds 1 and 2, so the values can't show which of them a reference means.
    write_file("earlier.csv", "{earlier.header}\n1,2,1\n2,1,2\n")
    write_file("later.csv", "{later.header}\n2,2,1\n1,1,2\n")
    write_file("u.csv", "x,y\n1,2\n")
    own = if referrer is :itself { "--ref c=t" } else { "" }
    _ = output_of("import t earlier.csv --key {earlier.key} {own}")
    file = stored_paths().first_where(path => path.contains("table-")) else panic("it was saved")
    _ = output_of("import u u.csv {if referrer is :another { "--ref y=t" } else { "" }}")
    if is_damaged { write_file(file, "") }

    before = stored_paths()
    outcome = run_command("import T later.csv --replace --key {later.key} {own}")
    if referrer is :another and not is_damaged and not later.key.equals_no_case_ascii(earlier.key) {
      expect outcome.exit_code == 1 and outcome.stderr.contains("u.y")
      expect stored_paths() == before
    } else {
      expect outcome == CommandResult { stdout: "Imported 2 rows into T.\n" }
    }
  })
}

test "inserts and deletes keep the index up to date" with scenarios {
  with_students(() => {
    expect output_of(`insert majors '4,"Art, Fine",Turing Hall' 5.0,Law,`)
      == "Inserted 2 rows into majors.\n"
    expect output_of("show majors").ends_with("4,\"Art, Fine\",Turing Hall\n5,Law,\n")
    expect output_of("find 'turing hall'") == "majors.building: 2 rows\n"
    expect output_of("find 5") == "majors.id: 1 row\nstudents.id: 1 row\n"

    expect output_of("delete majors id 5.00") == "Deleted 1 row from majors.\n"
    expect output_of("delete majors id 5") == "Deleted 0 rows from majors.\n"
    expect run_command("find Law") == refused(`no table holds the value "Law"`)
  })
}

test "a change that would break a key, a kind or a reference changes nothing" with scenarios {
  with_students(() => {
    expect run_command("insert majors 4,Art") == refused("a row of majors has 3 cells")
    expect run_command("insert majors 4,Art,x 1,Law,x")
      == refused("two rows have 1 as their key id")
    expect run_command("insert majors x,Art,x") == refused("id holds numbers, and x isn't one")
    expect run_command("insert students 11,Kim,1,3,9,")
      == refused("students.major refers to 9, which majors wouldn't have")
    expect run_command("delete students name Ann")
      == refused("students.mentor refers to 1, which students wouldn't have")
    expect run_command("import majors majors.csv --replace")
      == refused("majors has no key to refer to")
    expect run_command("drop majors")
      == refused("students.major refers to majors, so that table has to stay")

    expect output_of("show majors") == school.majors_csv
    expect output_of("show students") == school.students_csv
    expect output_of("drop students") == "Dropped students.\n"
    expect output_of("drop majors") == "Dropped majors.\n"
  })
}

test "a row that isn't UTF-8 is refused by insert, as it is by import" with scenarios {
  with_students(() => {
    latin_1 = concat(["4,Caf", [0xe9], ",Loft"])
    write_file("latin.csv", concat(["id,name,building\n", latin_1]))
    expect run_command("import majors latin.csv --key id --replace").exit_code == 3

    expect run_command("insert majors 5,Art,Loft {system.decode_file_name(latin_1)}")
      == refused("a row has to be UTF-8 text")
    expect output_of("show majors") == school.majors_csv
  })
}

test "a damaged catalog is reported" (position: u16, cuts: Bool) with scenarios {
  with_students(() => {
    var contents = read_file_bytes("qfe-data/catalog") else panic("it was saved")
    at = Int(position) % contents.size
    if cuts { contents.truncate(at) } else { contents[at] ^= 1 }
    write_file("qfe-data/catalog", contents)

    expect run_command("tables")
      == CommandResult { exit_code: 3, stderr: "qfe: the file catalog is damaged or missing\n" }
  })
}

fn stored_paths() -> List<Text> {
  paths = main_host().edit_disk(disk => disk.files.keys())
  paths.filter(path => path.starts_with("qfe-data/")).sorted()
}

type Damage = flipped(position: u16) | cut(position: u16) | extended | removed | swapped(other: u8)

test "damage to any file is reported, and nothing is changed" (file: u8, damage: Damage)
    with scenarios {
  with_session(() => {
    paths = stored_paths()
    path = paths[Int(file) % paths.size]
    intact = read_file_bytes(path) else panic("it was listed")
    before = output_of("status")

    var contents = copy intact
    match damage {
      :flipped(position) => contents[Int(position) % intact.size] ^= 1
      :cut(position) => contents.truncate(Int(position) % intact.size)
      :extended => contents.push(0)
      :removed => {}
      :swapped(other) => {
        others = paths.filter(each => each != path)
        contents = read_file_bytes(others[Int(other) % others.size]) else panic("it was listed")
      }
    }

    if damage is :removed { remove_file(path) } else { write_file(path, contents) }
    for command in ["status", "yes 1", "run"] {
      outcome = run_command(command)
      expect (outcome.exit_code, outcome.stdout) == (3, "")
      expect outcome.stderr.starts_with("qfe: the file {path.trim_prefix("qfe-data/")}")
    }

    write_file(path, intact)
    expect output_of("status") == before
  })
}

test "a table survives being looked at through an outdated catalog" with scenarios {
  with_students(() => {
    outdated = read_file_bytes("qfe-data/catalog") else panic("it was saved")
    _ = output_of("insert majors 4,Art,Loft")
    current = read_file_bytes("qfe-data/catalog") else panic("it was saved")

    write_file("qfe-data/catalog", outdated)
    expect run_command("tables").exit_code == 3
    write_file("qfe-data/catalog", current)
    expect output_of("show majors").ends_with("4,Art,Loft\n")
  })
}

test "a run that reports damage has removed nothing" (
  changes: List<TableCommand>,
  file: u8,
  is_renamed: Bool,
) with scenarios {
  with_students(() => {
    outdated = read_file_bytes("qfe-data/catalog") else panic("it was saved")
    for change in changes { _ = run_command(change.arguments) }

    if is_renamed {
      paths = stored_paths()
      path = paths[Int(file) % paths.size]
      write_file("qfe-data/table-{"0".repeat(64)}", read_file_bytes(path) else panic("it's listed"))
      remove_file(path)
    } else {
      write_file("qfe-data/catalog", outdated)
    }

    before = stored_paths()
    if run_command("tables").exit_code == 3 { expect stored_paths() == before }
  })
}

test "the first import happens completely or not at all" with scenarios {
  with_files(() => check_all_or_nothing("import majors majors.csv", reads: ["tables"]))
}

table TableCommand | arguments: Str {
  add              | "import courses courses.csv"
  replace          | "import students courses.csv --replace"
  insert           | "insert students 11,Kim,1,3,2,1"
  delete           | "delete students name Jo"
  drop             | "drop students"
  list             | "tables"
}

const table_reads: List<Text> = ["tables", "show students"]

test "a change to the tables happens completely or not at all" with scenarios {
  command = each(TableCommand.all)
  with_students(() => check_all_or_nothing(command.arguments, reads: table_reads))
}

test "two table commands at once act as if one ran after the other" with scenarios {
  (first, second) = (each(TableCommand.all), each(TableCommand.all))
  with_students(() => check_concurrent(first.arguments, second.arguments, reads: table_reads))
}

// The names in the database's folder, with each table's file as just "table".
fn stored_names() -> List<Text> {
  names = stored_paths().map(path => "{path.trim_prefix("qfe-data/")}")
  names.map(name => if name.starts_with("table-") { "table" } else { "{name}" }).sorted()
}

test "the next command removes what an interrupted change left behind" with scenarios {
  command = each("insert students 11,Kim,1,3,2,1", "delete students name Jo", "start -w bo -r cy")
  with_session(() => {
    _ = simulate(() => run_command(command))
    _ = output_of("tables")
    expect stored_names() == ["catalog", "session", "table", "table"]
  })
}

test "the tables can still be read after a change has filled the disk" with scenarios {
  with_students(() => {
    write_file("qfe-data/table-{"0".repeat(64)}", "saved just before the disk was full")
    set_disk_fault(:full)
    shown = run_command("show majors")
    expect (shown.exit_code, shown.stdout) == (0, school.majors_csv)

    set_disk_fault(:ok)
    _ = output_of("tables")
    expect stored_names() == ["catalog", "table", "table"]
  })
}

test "another program's unfinished file is left alone" with scenarios {
  with_students(() => {
    write_file("qfe-data/.table-notes.3ca2c49553a457d7.saving~", "")
    write_file("qfe-data/.session.backup", "")
    _ = output_of("delete students name Jo")
    expect stored_names().count(name => name.starts_with(".")) == 2
  })
}

test "her own file called session isn't overwritten" with scenarios {
  with_files(() => {
    write_file("qfe-data/session", "my notes")
    expect run_command("import majors majors.csv")
      == refused("the folder has a file called session that isn't ours, so choose another folder")
    expect run_command("start -w history").exit_code == 1
    expect read_file_bytes("qfe-data/session") == "my notes".bytes
  })
}

test "a file that was in the folder before the database is never changed" with scenarios {
  var names = List<Text>()
  with_session(() => names = stored_paths())
  (path, contents) = (names[each(0..names.size)], each("", "my notes", "qfe1 notes"))

  with_files(() => {
    write_file(path, contents)
    _ = run_command("import majors majors.csv --key id")
    for command in AnyCommand.all { _ = run_command(command.arguments) }
    for command in TableCommand.all { _ = run_command(command.arguments) }
    expect read_file_bytes(path) == contents.bytes
  })
}

// Returns the number and the row of the question that a command printed.
fn question_in(output: Str) -> (Int, Text)? {
  lines = (try output.cut_text("\nQuestion ").1).lines()
  (try lines[0].cut(':').0.to_int(), "{lines[1].trim()}")
}

fn with_session(scene: fn()) {
  with_students(() => {
    _ = output_of("start -w ann -w gus -r cy -r eli")
    scene()
  })
}

test "a session goes from examples, through a question, to a query" with scenarios {
  with_session(() => {
    expect output_of("reject hal") == """
      Noted. That ruled out 4 candidates.

      Wanted: Ann; Gus
      Rejected: Cy; Eli; Hal

      2 candidates fit:

      1. size 1, 3 rows
         SELECT DISTINCT name
         FROM students
         WHERE mentor IS NULL

      2. size 2, 5 rows
         SELECT DISTINCT name
         FROM students
         WHERE name <> 'Eli'
         AND gpa >= 3.3

      Searched up to size 2. Larger queries may fit too.

      Question 1: do you want this row?
         Jo
      Answer with `qfe yes 1` or `qfe no 1`.

      """
    expect output_of("run 2") == "Ann\nDee\nGus\nIvy\nJo\n"

    expect output_of("no 1").starts_with("Noted. That ruled out 1 candidate. Searched again.\n")
    after = output_of("status")
    expect output_of("no 1") == "Noted.\n\n{after}"
    expect output_of("run") == "Ann\nDee\nGus\n"
  })
}

test "a search that finds nothing names its limit, and can be taken further" with scenarios {
  with_students(() => {
    expect output_of("start -w ann -r bo --max-size 0") == """
      Wanted: Ann
      Rejected: Bo

      No query has been found so far.

      The search reached its size limit of 0. A larger query may fit.
      To go further: qfe search --max-size 1

      """
    expect output_of("search --max-size 1 --max-steps 100").ends_with("""
      No query has been found so far.

      The search reached its step limit at size 0. A query it didn't try may fit.
      To go further: qfe search --max-steps 1000

      """)
    expect output_of("search --max-steps 1000000").contains("reached its size limit of 1.")
    expect output_of("run") == "Ann\n"
    expect output_of("want History").ends_with("Another kind of query may fit.\n")
  })
}

test "each command names the limit, whether it searches or reuses the last search" with scenarios {
  (option, limit) =
    each(("--max-size 0", "its size limit of 0."), ("--max-steps 10", "its step limit"))
  with_students(() => {
    _ = output_of("start -w ann -r bo {option}")
    for command in ["status", "ask", "reject bo", "reject cy", "status", "forget cy", "search"] {
      output = output_of(command)
      expect output.contains("No query has been found so far.") and output.contains(limit)
    }

    nothing_to_run = run_command("run")
    expect nothing_to_run.exit_code == 1 and nothing_to_run.stderr.contains(limit)
  })
}

test "the candidates follow the tables when those change" with scenarios {
  with_session(() => {
    expect output_of("run") == "Ann\nDee\nGus\n"

    // A second Cy has no mentor either, so the first candidate would return a rejected row.
    _ = output_of("insert students 11,Cy,3,2.0,,")
    expect run_command("run") == CommandResult {
      stdout: "Ann\nDee\nGus\nHal\n",
      stderr: "Searched again. Searched up to size 2. Larger queries may fit too.\n",
    }

    expect output_of("run") == "Ann\nDee\nGus\nHal\n"

    _ = output_of("delete students name Cy")
    expect output_of("forget Cy").starts_with("Wanted: Ann; Gus\nRejected: Eli\n")
  })
}

test "the examples keep their spelling when the tables change" with scenarios {
  with_table("people", "name,login\nbo,bo\nCy,cy\n", () => {
    _ = output_of("start -w bo -r cy")
    write_file("table.csv", "name\nbo\nCY\n")
    _ = output_of("import people table.csv --replace")
    expect output_of("status").starts_with("Wanted: bo\nRejected: Cy; cy\n")
  })
}

test "a delete that finds nothing leaves the candidates as they were" with scenarios {
  with_session(() => {
    _ = output_of("reject hal")
    before = output_of("status --all")
    expect output_of("delete majors id 99") == "Deleted 0 rows from majors.\n"
    expect output_of("status --all") == before
  })
}

table Edit      | arguments: Str {
  add_student   | "insert students 11,Kim,1,3,2,1"
  other_student | "insert students 11,Kim,2,3,2,1"
  undo_student  | "delete students id 11"
  add_major     | "insert majors 4,Art,Loft"
  undo_major    | "delete majors id 4"
  reset_majors  | "import majors majors.csv --key id --replace"
  add_courses   | "import courses courses.csv --replace"
  key_courses   | "import courses courses.csv --key id --replace"
  drop_courses  | "drop courses"
}

fn all_contents() -> List<Text> {
  reads = ["tables", "show majors", "show students", "show courses"]
  reads.map(command => run_command(command).stdout)
}

test "the search is redone exactly if the tables differ" (rounds: [List<Edit>; 2]) with scenarios {
  with_session(() => {
    for changes in rounds {
      before = all_contents()
      for change in changes { _ = run_command(change.arguments) }
      expect run_command("run").stderr.starts_with("Searched again") == (all_contents() != before)
    }
  })
}

test "a mistaken session command changes nothing" with scenarios {
  with_students(() => {
    expect run_command("yes 1")
      == refused("there's no session yet, so begin with: qfe start -w ROW -r ROW")
    before = output_of("start -w ann -r bo")

    expect run_command("start -w anne") == refused(`no table holds the value "anne"`)
    expect run_command("start -r bo") == refused("give at least one row that you want")
    expect run_command("yes 2") == refused("question 2 hasn't been asked")
    expect run_command("want cy,2") == refused("the examples have 1 cell, but Cy,2 has 2")
    expect run_command(`want '"cy'`)
      == refused(`a row has to be one line of CSV, and this isn't: "cy`)
    expect run_command("run 0") == refused("there's no candidate 0")
    expect run_command("search --max-size -1").exit_code == 2
    expect output_of("status") == before
  })
}

test "a row is rejected even if another column spells its value as she typed it" with scenarios {
  with_files(() => {
    write_file("people.csv", "name,login,owes\nAnn,alee,1.25\nBo,bo7,1.25\nCy,cy,3.50\n")
    write_file("rooms.csv", "room\n3.50\nHall\n")
    _ = output_of("import people people.csv")
    _ = output_of("import rooms rooms.csv")

    (examples, rows) = each(
      ("-w ann -w bo -r cy", "Ann\nBo\n"),
      ("-w Ann,1.25 -w Bo,1.25 -r Cy,3.50", "Ann,1.25\nBo,1.25\n"),
    )

    _ = output_of("start {examples}")
    expect output_of("run") == rows
  })
}

fn with_table(name: Str, contents: Str, scene: fn()) {
  with_files(() => {
    write_file("table.csv", contents)
    _ = output_of("import {name} table.csv")
    scene()
  })
}

// `shop` is stored as numbers, and `quote` as text.
const prices_csv =
  "item,shop,quote\npen,1.25,1.25\ncap,1.25,1.25\npen ,2.75,n/a\npen\t,3,n/a\nink,3.50,3.50\n"

test "a price is rejected as a number and as text, and is forgotten one at a time" with scenarios {
  with_table("prices", prices_csv, () => {
    expect output_of("start -w 1.25 -r 3.50") == """
      Wanted: 1.25
      Rejected: 3.5; 3.50

      3 candidates fit:

      1. size 1, 1 row
         SELECT DISTINCT shop
         FROM prices
         WHERE item = 'pen'

      2. size 1, 3 rows
         SELECT DISTINCT shop
         FROM prices
         WHERE shop < 3.5

      3. size 1, 2 rows
         SELECT DISTINCT quote
         FROM prices
         WHERE shop < 3.5

      Searched up to size 2. Larger queries may fit too.

      Question 1: do you want this row?
         3
      Answer with `qfe yes 1` or `qfe no 1`.

      """
    expect output_of("forget 3.5") == """
      Wanted: 1.25
      Rejected: 3.50

      3 candidates fit:

      1. size 0, 4 rows
         SELECT DISTINCT shop
         FROM prices

      2. size 1, 1 row
         SELECT DISTINCT quote
         FROM prices
         WHERE item = 'pen'

      3. size 1, 2 rows
         SELECT DISTINCT quote
         FROM prices
         WHERE shop < 3.5

      Searched up to size 1. Larger queries may fit too.

      Question 2: do you want this row?
         3.5
      Answer with `qfe yes 2` or `qfe no 2`.

      """
  })
}

test "a name is rejected along with the login that spells it differently" with scenarios {
  with_table("people", "name,login\nbo,bo\nCy,cy\n", () => {
    _ = output_of("start -w bo")
    expect output_of(each("start -w bo -r cy", "reject cy")).contains("\nRejected: Cy; cy\n")
    expect output_of("run") == "bo\n"
  })
}

const logins_csv = "name,login,year\nbo,bo,1\nCy,cy,2\nbo,di,2\n"

test "a wanted row that she then rejects is rejected in the columns that give the rest"
    with scenarios {
  with_table("people", logins_csv, () => {
    expect output_of("start -w bo -w cy").starts_with("Wanted: bo; cy\n\n")
    expect output_of("reject cy").contains("\nWanted: bo\nRejected: Cy; cy\n")
  })
}

test "a wanted row and an answer are one exact row" with scenarios {
  with_table("people", logins_csv, () => {
    expect question_in(output_of("start -w bo")) == (1, "cy")
    expect output_of("no 1").contains("\nWanted: bo\nRejected: cy\n")
    expect output_of("reject cy").contains("\nWanted: bo\nRejected: cy; Cy\n")
    expect output_of("want cy").contains("\nWanted: bo; cy\nRejected: Cy\n")
  })
}

test "a row that can't be rejected changes nothing" with scenarios {
  with_table("people", logins_csv, () => {
    before = output_of("start -w bo,bo,bo,bo,bo")
    too_many = refused("cy,cy,cy,cy,cy is ambiguous, since it could be more than 16 rows")
    expect run_command("reject cy,cy,cy,cy,cy") == too_many
    expect run_command("start -w bo,bo,bo,bo,bo -r cy,cy,cy,cy,cy") == too_many

    expect run_command("reject cy") == refused("the examples have 5 cells, but cy has 1")
    expect run_command("reject bo,bo,bo,bo,bo")
      == refused("bo,bo,bo,bo,bo is the only row you want, so add another first")
    expect run_command("start -w bo,bo -w bo -r cy,cy")
      == refused("the examples have 2 cells, but bo has 1")
    expect run_command("start -w bo -w cy -r cy") == refused("cy is both wanted and rejected")
    expect output_of("status") == before
  })
}

test "a row is rejected in all its spellings or in none" with scenarios {
  with_table("people", logins_csv, () => {
    _ = output_of("start -w bo")
    check_all_or_nothing("reject cy", reads: ["status --all"])
  })
}

type Spelling = stored | lower_case | upper_case | spaced | padded

fn Spelling.of_row(self, name: Str, number: Str) -> Text {
  match self {
    :stored => "{name},{number}"
    :lower_case => "{name.lower_ascii()},{number}"
    :upper_case => "{name.upper_ascii()},{number}0"
    :spaced => "{name} , {number}"
    :padded => "{name},{number}00"
  }
}

test "a table that can't give the wanted rows doesn't change what an example means" (
  typed: [Spelling; 6],
  elsewhere: List<Spelling>,
  lacks_first: Bool,
) with scenarios {
  rows = [("Ann", "3.9"), ("Bo", "3.1"), ("Cy", "2.8"), ("Dee", "3.6"), ("Eli", "3.7")]
  lines = List.filled_by(rows.size, at => typed[at].of_row(rows[at].0, rows[at].1))

  var other = "a,b\n"
  for at, (name, number) in rows {
    if at == (if lacks_first { 0 } else { 1 }) { continue }
    for spelling in elsewhere { other += "{spelling.of_row(name, number)}\n" }
  }

  with_students(() => {
    write_file("other.csv", other)
    _ = output_of("import other other.csv --text b")
    _ = output_of("start -w '{lines[0]}' -w '{lines[1]}' -r '{lines[2]}'")
    _ = output_of("reject '{lines[3]}'")
    expect output_of("want '{lines[4]}'")
      .contains("Wanted: Ann,3.9; Bo,3.1; Eli,3.7\nRejected: Cy,2.8; Dee,3.6\n")
    expect output_of("forget '{typed[5].of_row("Cy", "2.8")}'").contains("\nRejected: Dee,3.6\n")
  })
}

const number_words: List<Text> = ["1", "2", "3.5", "3.50", "3.500"]
const text_words: List<Text> = ["1", "2", "cy", "Cy", "CY", "cy ", "3.5", "3.50"]

// A plain model of what a typed value means among these stored ones.
fn model_meanings(typed: Str, stored: [Text]) -> Set<Text> {
  if stored.has(typed) { return Set.of(["{typed}"]) }
  if typed.starts_with("3.5") and stored.has("3.5") { return Set.of(["3.5"]) }
  Set.of(stored.filter(value => value.trim().lower_ascii() == typed.trim().lower_ascii()))
}

// A plain model of the rows that a typed one rejects. It's none if the command is refused.
fn model_rejected(columns: [List<Text>], wanted: [Row], typed: Row) -> List<Row>? {
  var reading = Row(), formed: List<Row> = [[]]
  for at, cell in typed {
    giving = columns.filter(column => wanted.all(row => column.has(row[at])))
    var meant = model_meanings(cell, giving.flat_map(column => copy column))
    if meant.is_empty() {
      meant = model_meanings(cell, columns.flat_map(column => copy column))
    }

    if meant.size != 1 { return none }
    reading.push(meant.key_at(0))

    spellings = giving.flat_map(column => model_meanings(cell, column).keys())
    formed = formed.flat_map(row => spellings.map(spelling => row + [spelling]))
  }

  rows = Set.of(formed.filter(row => not wanted.has(row)) + [reading]).keys()
  if wanted.has(reading) or rows.size > 16 { none } else { rows.sorted() }
}

test "a typed row is rejected in every spelling that could be offered, and no other" (seed: u32)
    with scenarios {
  var rng = random.new(seed)
  words = List.filled_by(4, _ => if rng.below(3) == 0 { number_words } else { text_words })
  drawn = List.filled_by(
    5,
    row => words.map(all => "{all[rng.below(if row < 2 { 2 } else { all.size })]}"),
  )
  width = 1 + rng.below(3)
  typed = List.filled_by(width, at => "{words[at][2 + rng.below(words[at].size - 2)]}")
  wanted_at = [0, rng.below(drawn.size)]

  with_table("t", "a,b,c,d\n" + drawn.map(row => row.join(",")).join("\n"), () => {
    stored = csv.rows(output_of("show t"), ',').split_off(1)
    columns = List.filled_by(words.size, at => stored.map(row => "{row[at]}"))
    wanted = wanted_at.map(at => copy stored[at][..width])
    start = "start --max-size 1 " + wanted.map(row => "-w '{row.join(",")}'").join(" ")
    _ = output_of(start)

    outcome = run_command("{start} -r '{typed.join(",")}'")
    rejected = model_rejected(columns, wanted, typed) else {
      expect outcome.exit_code == 1
      return
    }

    listed = "\nRejected: {rejected.map(row => show_row(row)).join("; ")}\n"
    expect outcome.stdout.contains(listed)
    for number in 1..=outcome.stdout.count("SELECT") {
      expect not csv.rows(output_of("run {number}"), ',').any(row => rejected.has(row))
    }

    _ = output_of(start)
    expect output_of("reject '{typed.join(",")}'").contains(listed)
  })
}

test "a question about Ann with a trailing space doesn't look like one about Ann" with scenarios {
  with_table("people", "name,year\nAnn,1\nBo,1\nAnn ,2\nCy,3\n", () => {
    expect question_in(output_of("start -w Ann -w Bo -r Cy")) == (1, `"Ann "`)
  })
}

test "a cell with a semicolon doesn't read like two rows" with scenarios {
  with_table("t", "name,year\na; b,1\na,1\nc;d,2\nb,3\n", () => {
    asked = output_of("start -w 'a; b' -w a -r b")
    expect asked.starts_with("Wanted: \"a; b\"; a\nRejected: b\n")
    expect question_in(asked) == (1, `"c;d"`)
    expect output_of("run") == "a; b\na\n"
    expect output_of(each(`forget '"a; b"'`, "forget 'a; b'")).starts_with("Wanted: a\n")
  })
}

test "spaces and tabs are shown in questions and examples, but not in the table" with scenarios {
  with_table("prices", prices_csv, () => {
    for command in ["start -w 1.25 -r 3.50", "forget 3.5"] { _ = output_of(command) }

    expect output_of("start -w pen -w cap -r ink") == """
      Wanted: pen; cap
      Rejected: ink

      2 candidates fit:

      1. size 1, 2 rows
         SELECT DISTINCT item
         FROM prices
         WHERE shop = 1.25

      2. size 1, 4 rows
         SELECT DISTINCT item
         FROM prices
         WHERE shop < 3.5

      Searched up to size 2. Larger queries may fit too.

      Question 3: do you want this row?
         pen<U+0009>
      Answer with `qfe yes 3` or `qfe no 3`.

      """
    expect output_of("no 3") == """
      Noted. That ruled out 1 candidate. Searched again.

      Wanted: pen; cap
      Rejected: ink; pen<U+0009>

      2 candidates fit:

      1. size 1, 2 rows
         SELECT DISTINCT item
         FROM prices
         WHERE shop = 1.25

      2. size 1, 3 rows
         SELECT DISTINCT item
         FROM prices
         WHERE shop < 3

      Searched up to size 2. Larger queries may fit too.

      Question 4: do you want this row?
         "pen "
      Answer with `qfe yes 4` or `qfe no 4`.

      """
    expect output_of("forget 'pen<U+0009>'") == """
      Wanted: pen; cap
      Rejected: ink

      2 candidates fit:

      1. size 1, 2 rows
         SELECT DISTINCT item
         FROM prices
         WHERE shop = 1.25

      2. size 1, 4 rows
         SELECT DISTINCT item
         FROM prices
         WHERE shop < 3.5

      Searched up to size 2. Larger queries may fit too.

      Question 5: do you want this row?
         pen<U+0009>
      Answer with `qfe yes 5` or `qfe no 5`.

      """
    expect output_of("reject 'pen '") == """
      Noted. That ruled out 1 candidate. Searched again.

      Wanted: pen; cap
      Rejected: ink; "pen "

      2 candidates fit:

      1. size 1, 2 rows
         SELECT DISTINCT item
         FROM prices
         WHERE shop = 1.25

      2. size 2, 3 rows
         SELECT DISTINCT item
         FROM prices
         WHERE item <> 'ink'
         AND item <> 'pen '

      Searched up to size 2. Larger queries may fit too.

      Question 5: do you want this row?
         pen<U+0009>
      Answer with `qfe yes 5` or `qfe no 5`.

      """
    expect output_of("run 2") == "pen\ncap\npen\t\n"
    expect output_of("show prices")
      == "item,shop,quote\npen,1.25,1.25\ncap,1.25,1.25\npen ,2.75,n/a\npen\t,3,n/a\nink,3.5,3.50\n"
  })
}

// Each of these could be taken for another, as it's typed or as it's listed.
const look_alikes: List<Text> = [
  "Ann",
  "Ann ",
  " Ann",
  `"Ann "`,
  "Ann\t",
  "Ann\n",
  "Ann\u{a0}",
  "Ann\u{200b}",
  "Ann\u{fffd}",
  "Ann<U+0009>",
  "Ann<U+003C>U+0009>",
  "",
]

fn listed_rows(title: Str, output: Str) -> List<Text> {
  line = output.lines().filter_map(each => each.strip_prefix("{title}: ")).first() else return []
  line.split_text("; ").map(row => "{row}")
}

test "each example is listed apart, and is forgotten by typing it as it's listed" (
  seed: u32,
  is_wanted: Bool,
) with scenarios {
  var rng = random.new(seed), cells = copy look_alikes
  rng.shuffle(edit cells)
  lines = cells.map(cell => "\"{cell.replace("\"", "\"\"")}\"")
  (option, title) = if is_wanted { ("-w", "Wanted") } else { ("-r", "Rejected") }

  with_table("t", "name\nBo\n{lines.join("\n")}\n", () => {
    given = lines.map(line => "{option} '{line}'").join(" ")
    var rows = listed_rows(title, output_of("start --max-size 0 -w Bo {given}"))
    expect Set.of(rows).size == cells.size + if is_wanted { 1 } else { 0 }

    for _ in cells {
      row = rows.remove(rows.size - 1 - rng.below(rows.count(each => each != "Bo")))
      expect listed_rows(title, output_of("forget '{row}'")) == rows
    }
  })
}

test "a damaged session is reported, and a new one can replace it" with scenarios {
  with_session(() => {
    write_file("qfe-data/session", "qfe1")
    expect run_command("status")
      == CommandResult { exit_code: 3, stderr: "qfe: the file session is damaged or missing\n" }
    expect output_of("start -w ann") == output_of("status")
  })
}

test "an answer to the last session's question isn't taken for the new one's" with scenarios {
  with_students(() => {
    _ = output_of("import courses courses.csv --key id")
    _ = output_of("import enrollments enrollments.csv --ref student=students --ref course=courses")
    expect question_in(output_of("start -w ann -w bo -r cy --counts no")) == (1, "Fay")
    second = output_of("start -w cy -w dee -r ann --counts no")
    expect question_in(second) == (2, "Jo")

    expect run_command(each("yes 1", "no 1", "skip 1"))
      == refused("a new session has begun since question 1, so the answer wasn't used")
    expect output_of("status") == second
    expect output_of("yes 2").contains("Wanted: Cy; Dee; Jo\n")

    // A session that asks nothing still hands the count on.
    last = question_in(output_of("status"))?.0 else 2
    expect question_in(output_of("start -w ann")) is none
    expect question_in(output_of("start -w ann -w bo -r cy --counts no")) == (last + 1, "Fay")
  })
}

test "the printed way to answer a question answers it in the same database" with scenarios {
  with_session(() => {
    usual = output_of("status")
    _ = output_of("--db 'my own' import students students.csv")
    asked = output_of("--db 'my own' start -w cy -w dee -r ann")
    (_, row) = question_in(asked) else panic("the candidates disagree")

    hint = asked.cut_text("Answer with `qfe ").1 else panic("there's a question")
    expect output_of(hint.cut('`').0).contains("Wanted: Cy; Dee; {row}\n")
    expect output_of("status") == usual
  })
}

table AnyCommand | arguments: Str {
  add            | "import students students.csv"
  start_open     | "start -w ann -r bo"
  start_settled  | "start -w ann"
  small_size     | "start -w ann -r bo --max-size 0"
  few_steps      | "search --max-steps 10"
  answer         | "no 1"
  skip           | "skip 1"
  example        | "reject cy"
  dialogue       | "ask"
  rows           | "run"
  look           | "status"
}

test "every command that's suggested names the database in use" (commands: List<AnyCommand>)
    with scenarios {
  with_files(() => {
    for command in commands + AnyCommand.all {
      usual = run_command(command.arguments)
      other = run_command("--db 'my own' {command.arguments}")
      expect other.stdout + other.stderr
        == (usual.stdout + usual.stderr).replace("qfe ", "qfe --db='my own' ")
    }
  })
}

test "a question's number isn't used again after its session is lost" with scenarios {
  with_session(() => {
    for table_name in ["students", "majors"] { _ = output_of("drop {table_name}") }
    _ = output_of("import students students.csv")

    if each(true, false) {
      write_file("qfe-data/session", "")
    } else {
      remove_file("qfe-data/session")
    }

    expect run_command("yes 1")
      == CommandResult { exit_code: 3, stderr: "qfe: the file session is damaged or missing\n" }

    expect question_in(output_of("start -w ann -r bo"))?.0 == 101
    expect run_command("yes 1")
      == refused("a new session has begun since question 1, so the answer wasn't used")
  })
}

test "whatever fails, no number is shown with two rows" with scenarios {
  command = each("no 1", "skip 1", "start -w bo -r ann")
  with_session(() => {
    var shown = List<(Int, Text)?>()
    shown.push(question_in(output_of("status")))
    shown.push(question_in(simulate(() => run_command(command)).stdout))
    shown.push(question_in(output_of("status")))
    power_loss()
    shown.push(question_in(output_of("start -w cy -w dee -r ann")))

    var rows = Map<Int, Text>()
    for question in shown {
      if question is some((number, row)) { expect rows.get_or_insert(number, row) == row }
    }

    expect rows.size >= 2
  })
}

table SessionCommand | arguments: Str {
  answer             | "yes 1"
  skip               | "skip 1"
  example            | "reject hal"
  restart            | "start -w bo -r ann"
  change_table       | "insert students 11,Kim,1,3,2,"
  look               | "status"
}

test "a change to the session happens completely or not at all" with scenarios {
  command = each(SessionCommand.all)
  with_session(() => check_all_or_nothing(command.arguments, reads: ["status --all"]))
}

test "an answer and another command at once act as if one ran after the other" with scenarios {
  (other, answers_first) = (each(SessionCommand.all).arguments, each(true, false))
  (first, second) = if answers_first { ("no 1", other) } else { (other, "no 1") }
  with_session(() => check_concurrent(first, second, reads: ["status --all"]))
}

const prompt = "y, n, s to skip or q to quit: "

test "a dialogue takes letters until nothing is left to ask, or she quits" with scenarios {
  with_session(() => {
    quit = run_command("ask", input: "maybe\nN\nq\ny\n")
    expect quit.stdout.contains("   Jo\n{prompt}{prompt}\nNoted.")
    expect quit.stdout.ends_with("Saved. To go on: qfe ask\n") and quit.exit_code == 0
    expect output_of("status").starts_with("Wanted: Ann; Gus\nRejected: Cy; Eli; Jo\n")

    expect run_command("ask", input: "n\n".repeat(10)).stdout.contains("nothing left to ask")
  })
}

test "a dialogue that's killed goes on at the same question" with scenarios {
  with_session(() => {
    process = start_command("ask")
    process.type_text("n\n")
    expect becomes_true(1m, () => process.stdout().count("to quit: ") == 2)
    process.signal(:kill)

    resumed = run_command("ask").stdout.trim_suffix("\nSaved. To go on: qfe ask\n")
    expect resumed.contains("Question 2:") and process.stdout().ends_with(resumed)
  })
}

test "a waiting dialogue holds nobody up, and doesn't answer for another session" with scenarios {
  with_session(() => {
    process = start_command("ask")
    expect becomes_true(1m, () => process.stdout().ends_with("to quit: "))
    other = output_of("start -w ann,3 -r bo,1")

    process.type_text(each("y\n", "s\n"))
    expect process.wait_for_exit(1m) == 1
    expect output_of("status") == other
  })
}

const class_csv = "id,name\n1,Ann\n2,Bo\n3,Cy\n4,Dee\n5,Eli\n6,Fay\n7,Gus\n8,Hal\n9,Ivy\n10,Jo\n"
const titles_csv = "id,title\n1,Databases\n2,Genetics\n3,Latin\n4,Statistics\n"

// Gus and Jo each have two identical rows, one of Ivy's marks is empty, and one row is nobody's.
const marks_csv = """
  student,course,mark 2,1,80 3,3,70 3,4,60 4,1,35 4,2,80 6,1,70 6,2,35 6,4,70 7,1,70 7,2,45
  7,3,60 7,4,70 7,1,70 8,2,60 9,1,70 9,2, 10,1,60 10,3,80 10,4,80 10,4,80 ,1,35
  """

fn with_marks(scene: fn()) {
  with_files(() => {
    write_file("students.csv", class_csv)
    write_file("courses.csv", titles_csv)
    write_file("enrollments.csv", marks_csv.words().list().join("\n"))
    expect output_of("import students students.csv --key id") == "Imported 10 rows into students.\n"
    expect output_of("import courses courses.csv --key id") == "Imported 4 rows into courses.\n"
    expect output_of(
      "import enrollments enrollments.csv --ref student=students --ref course=courses"
    ) == "Imported 21 rows into enrollments.\n"
    scene()
  })
}

const take_nothing = "start -w Ann -w Eli -r Bo -r Cy -r Dee -r Fay -r Gus -r Hal -r Ivy -r Jo"

test "she finds the students who take nothing, unless counts are turned off" with scenarios {
  with_marks(() => {
    expect output_of(take_nothing) == """
      Wanted: Ann; Eli
      Rejected: Bo; Cy; Dee; Fay; Gus; Hal; Ivy; Jo

      1 candidate fits:

      1. size 1, 2 rows
         SELECT DISTINCT students.name
         FROM students
         WHERE NOT EXISTS (
           SELECT 1
           FROM enrollments
           WHERE enrollments.student = students.id
         )

      Searched up to size 2. Larger queries may fit too.

      There's nothing left to ask. See its rows with `qfe run`,
      and correct any with `qfe want ROW` or `qfe reject ROW`.

      """
    expect output_of("search --counts no") == """
      Wanted: Ann; Eli
      Rejected: Bo; Cy; Dee; Fay; Gus; Hal; Ivy; Jo

      1 candidate fits:

      1. size 5, 2 rows
         SELECT DISTINCT name
         FROM students
         WHERE id <= 5
         AND name <> 'Bo'
         AND name <> 'Cy'
         AND name <> 'Dee'

      The search reached its size limit of 5. A larger query may fit.
      To go further: qfe search --max-size 6

      There's nothing left to ask. See its rows with `qfe run`,
      and correct any with `qfe want ROW` or `qfe reject ROW`.

      """
  })
}

test "she finds the students who never failed" with scenarios {
  with_marks(() => {
    expect output_of("start -w Ann -w Bo -w Cy -w Eli -w Hal -w Ivy -w Jo -r Dee -r Fay -r Gus")
      == """
        Wanted: Ann; Bo; Cy; Eli; Hal; Ivy; Jo
        Rejected: Dee; Fay; Gus

        1 candidate fits:

        1. size 2, 7 rows
           SELECT DISTINCT students.name
           FROM students
           WHERE NOT EXISTS (
             SELECT 1
             FROM enrollments
             WHERE enrollments.student = students.id
             AND enrollments.mark <= 45
           )

        Searched up to size 3. Larger queries may fit too.

        There's nothing left to ask. See its rows with `qfe run`,
        and correct any with `qfe want ROW` or `qfe reject ROW`.

        """
  })
}

test "she finds the students who never took Databases" with scenarios {
  with_marks(() => {
    expect output_of("start -w Ann -w Cy -w Eli -w Hal -r Bo -r Dee -r Fay -r Gus -r Ivy -r Jo")
      == """
        Wanted: Ann; Cy; Eli; Hal
        Rejected: Bo; Dee; Fay; Gus; Ivy; Jo

        1 candidate fits:

        1. size 3, 4 rows
           SELECT DISTINCT students.name
           FROM students
           WHERE NOT EXISTS (
             SELECT 1
             FROM enrollments
             JOIN courses ON courses.id = enrollments.course
             WHERE enrollments.student = students.id
             AND courses.title = 'Databases'
           )

        Searched up to size 4. Larger queries may fit too.

        There's nothing left to ask. See its rows with `qfe run`,
        and correct any with `qfe want ROW` or `qfe reject ROW`.

        """
  })
}

test "a question settles how many courses she means" with scenarios {
  with_marks(() => {
    expect output_of("start -w Gus -w Jo -r Ann -r Bo -r Cy -r Dee -r Eli -r Hal -r Ivy") == """
      Wanted: Gus; Jo
      Rejected: Ann; Bo; Cy; Dee; Eli; Hal; Ivy

      2 candidates fit:

      1. size 2, 2 rows
         SELECT DISTINCT students.name
         FROM students
         WHERE (
           SELECT COUNT(*)
           FROM enrollments
           WHERE enrollments.student = students.id
         ) >= 4

      2. size 2, 3 rows
         SELECT DISTINCT students.name
         FROM students
         WHERE (
           SELECT COUNT(*)
           FROM enrollments
           WHERE enrollments.student = students.id
         ) >= 3

      Searched up to size 3. Larger queries may fit too.

      Question 1: do you want this row?
         Fay
      Answer with `qfe yes 1` or `qfe no 1`.

      """
    expect output_of("run 2") == "Fay\nGus\nJo\n"

    (answer, bound) = each(("yes 1", ") >= 3\n"), ("no 1", ") >= 4\n"))
    expect output_of(answer).contains("1 candidate fits:")
    expect output_of("status").contains(bound)
  })
}

test "a count follows the tables when those change" with scenarios {
  with_marks(() => {
    _ = output_of(take_nothing)
    _ = output_of("insert students 11,Kim 12,Lu")
    expect run_command("run").stdout == "Ann\nEli\nKim\nLu\n"
    _ = output_of("insert enrollments 11,1,")
    expect run_command("run").stdout == "Ann\nEli\nLu\n"
  })
}

fn offers_count(command: Str) -> Bool { output_of(command).contains("NOT EXISTS") }

test "--counts is yes or no, and is kept until it's changed or a new session begins"
    with scenarios {
  with_marks(() => {
    expect not offers_count("{take_nothing} --counts no")
    for command in ["status", "search --max-size 4", "forget Jo"] {
      expect not offers_count(command)
    }

    expect offers_count("search --counts yes")
    for command in ["status", "search --max-size 5", "reject Jo"] { expect offers_count(command) }

    expect not offers_count("search --counts no")
    expect offers_count(take_nothing)

    before = output_of("status")
    wrong = "{each("start -w Bo", "search")} --counts {each("", "maybe", "YES", "n", "true")}"
    expect run_command(wrong).exit_code == 2
    expect output_of("status") == before
  })
}

fn from_hex_lines(text: Str) -> List<u8> {
  codec.from_hex(text.words().list().join("")) else panic("it's hex")
}

// What `start -w Gus -w Jo -r Ann -r Bo -r Cy --max-size 4` saved before there were counts.
const earlier_session = """
  716665312ecae0f166a6370b718dbc03c80c09ef863056c0e1aff1bbb5bd29b862d92c15855535244b415f9e89cec461
  614344656584891f4d2fc541ce910558209aec0b34f04ba3125df48363e30519fbabeaa0f20477a912ae60e2ed5f93ae
  abc18a2103a5049a15b82ead3610a8a103c595b2c22afa07c00ccb82df27ccff000002a102df27ccff010060a103c595
  b2c22afa03c02b9882df27ccff000002a102df27ccff010060a203c595b2c22afa03c0b25b82df27ccff010003c0a8dc
  82df27ccff020102a102df27ccff0100a102b20b30160100a203c595b2c22afa03c0b25b82df27ccff010003c0993982
  df27ccff020102a102df27ccff0100a102b20b30160100a203c595b2c22afa03c0b25b82df27ccff010004c0993982df
  27ccff020102a102df27ccff0100a102b20b3016010082ae7121c5041b00c2eb0b00a502755998a06143477573016142
  4a6f016143416e6e006142426f006142437900
  """

test "a session that was saved before there were counts opens without them" with scenarios {
  with_marks(() => {
    without = output_of("start -w Gus -w Jo -r Ann -r Bo -r Cy --max-size 4 --counts no")
    write_file("qfe-data/session", from_hex_lines(earlier_session))

    expect run_command("run").stderr == ""  // Its candidates are reused.
    expect output_of("status") == without
    expect output_of("search") == without
    expect output_of("search --counts yes") != without
  })
}

// Question 1 is about Dee, and Cy is the only other row that the candidates disagree on.
fn with_question_on_dee(scene: fn()) {
  with_table("marks", "name,mark\nAnn,90\nBo,80\nCy,70\nDee,60\nEli,50\n", () => {
    expect output_of("start -w Ann -w Bo -r Eli") == before_cy + asking(1, "Dee")
    scene()
  })
}

fn asking(number: Int, row: Str) -> Text {
  "Question {number}: do you want this row?\n   {row}\n"
    + "Answer with `qfe yes {number}` or `qfe no {number}`.\n"
}

const before_cy = """
  Wanted: Ann; Bo
  Rejected: Eli

  2 candidates fit:

  1. size 1, 2 rows
     SELECT DISTINCT name
     FROM marks
     WHERE mark >= 80

  2. size 1, 4 rows
     SELECT DISTINCT name
     FROM marks
     WHERE mark > 50

  Searched up to size 2. Larger queries may fit too.


  """

const after_cy = """
  Wanted: Ann; Bo; Cy
  Rejected: Eli

  2 candidates fit:

  1. size 1, 3 rows
     SELECT DISTINCT name
     FROM marks
     WHERE mark >= 70

  2. size 1, 4 rows
     SELECT DISTINCT name
     FROM marks
     WHERE mark > 50

  Searched up to size 2. Larger queries may fit too.


  """

test "a skipped question comes back after the others, and can be answered at any time"
    with scenarios {
  with_question_on_dee(() => {
    expect output_of("skip 1") == "Skipped.\n\n{before_cy}{asking(2, "Cy")}"
    expect output_of("skip 1") == "Skipped.\n\n{before_cy}{asking(2, "Cy")}"
    expect output_of("skip 2") == "Skipped.\n\n{before_cy}{asking(1, "Dee")}"
    expect output_of("yes 2")
      == "Noted. That ruled out 1 candidate. Searched again.\n\n{after_cy}{asking(1, "Dee")}"
    expect run_command("skip 2") == refused("question 2 has been answered")
    expect output_of("skip 1") == "Skipped.\n\n{after_cy}{asking(1, "Dee")}"
  })
}

test "a question that's skipped again goes to the back" with scenarios {
  with_question_on_dee(() => {
    for number in [1, 2] { _ = output_of("skip {number}") }
    expect question_in(output_of("skip 1")) == (2, "Cy")
    expect question_in(output_of("skip 1")) == (2, "Cy")
    expect question_in(output_of("skip 2")) == (1, "Dee")
  })
}

test "a skip is refused for a number that can't be answered, or a row that has been"
    with scenarios {
  with_question_on_dee(() => {
    for number in [-1, 0, 2, Int.max_value()] {
      expect run_command("skip {number}") == refused("question {number} hasn't been asked")
    }

    for wrong in ["skip", "skip Dee"] { expect run_command(wrong).exit_code == 2 }
    expect output_of("status") == before_cy + asking(1, "Dee")

    _ = output_of(each("yes 1", "no 1", "want dee", "reject dee"))
    before = output_of("status")
    expect run_command("skip 1") == refused("question 1 has been answered")
    expect output_of("status") == before
  })
}

test "a row that has been an example is no longer skipped" with scenarios {
  with_question_on_dee(() => {
    _ = output_of("skip 1")
    _ = output_of(each("yes 1", "no 1", "want dee", "reject dee"))
    expect question_in(output_of("forget Dee")) == (3, "Dee")
  })
}

test "a row that was asked about under two numbers is skipped once" with scenarios {
  with_question_on_dee(() => {
    for command in ["no 1", "forget Dee", "skip 3", "skip 4", "skip 1"] { _ = output_of(command) }
    expect question_in(output_of("status")) == (4, "Cy")
    expect question_in(output_of("skip 4")) == (1, "Dee")
  })
}

test "skips last through a search and a change to the tables, but not a new session"
    with scenarios {
  with_question_on_dee(() => {
    for number in [1, 2] { _ = output_of("skip {number}") }
    expect question_in(output_of("search --max-size 3")) == (1, "Dee")
    expect question_in(output_of("search --max-size 0")) is none
    expect question_in(output_of("search --max-size 5")) == (1, "Dee")

    // While Dee is gone, no answer about her would rule anything out.
    _ = output_of("delete marks name Dee")
    expect question_in(output_of("status")) == (2, "Cy")
    _ = output_of("insert marks Dee,60 Fay,55")
    expect question_in(output_of("status")) == (3, "Fay")
    expect question_in(output_of("skip 3")) == (1, "Dee")

    expect question_in(output_of("start -w Ann -w Bo -r Eli")) == (4, "Dee")
  })
}

test "a dialogue gives her the only skipped question again" with scenarios {
  with_question_on_dee(() => {
    for command in ["skip 1", "skip 2", "yes 2"] { _ = output_of(command) }
    turn = "{after_cy}Question 1: do you want this row?\n   Dee\n{prompt}\n"
    ending = """
      Noted. That ruled out 1 candidate. Searched again.

      Wanted: Ann; Bo; Cy; Dee
      Rejected: Eli

      1 candidate fits:

      1. size 1, 4 rows
         SELECT DISTINCT name
         FROM marks
         WHERE mark >= 60

      Searched up to size 2. Larger queries may fit too.

      There's nothing left to ask. See its rows with `qfe run`,
      and correct any with `qfe want ROW` or `qfe reject ROW`.

      """
    expect run_command("ask", input: "s\ny\n")
      == CommandResult { stdout: "{turn}Skipped.\n\n{turn}{ending}" }
  })
}

test "a skip in a dialogue is kept" with scenarios {
  with_question_on_dee(() => {
    expect run_command("ask", input: each("s\n", "skip\n", " Skip \nq\n")).exit_code == 0
    expect output_of("status") == before_cy + asking(2, "Cy")
  })
}

test "a waiting dialogue can't skip a question that has been answered meanwhile" with scenarios {
  with_question_on_dee(() => {
    process = start_command("ask")
    expect becomes_true(1m, () => process.stdout().ends_with(prompt))
    _ = output_of("no 1")

    process.type_text("s\n")
    expect process.wait_for_exit(1m) == 1
    expect process.stderr() == "qfe: question 1 has been answered\n"
  })
}

test "two skips at once act as if one ran after the other" with scenarios {
  with_question_on_dee(() => {
    _ = output_of("skip 1")
    check_concurrent("skip 1", "skip 2", reads: ["status"])
  })
}

// What `start -w Ann -w Bo -r Eli` saved before there were skips.
const session_before_skips = """
  71666531adb8bc39144b923df20ef4a3c552240ee4470f96f2d0e88bbac80d811d061f2a855535244b415f9e89cec461
  614344656584891f4d2fc541ce9103582000e3a433a39ef27583f69c0d06c574c4971c71d026ea618dbf15adb8187c3b
  18c18a2102a2059a15b82ead3610a845e4a103c595b2c22afa04c00ccb82df27ccff010000a102df27ccff000060e0a1
  03c595b2c22afa01c02b9882df27ccff010000a102df27ccff000060e083ae7125bd21c505011b00c2eb0b00a3027559
  98a06143416e6e016142426f016143456c6900
  """

test "a session that was saved before there were skips opens with none" with scenarios {
  with_question_on_dee(() => {
    write_file("qfe-data/session", from_hex_lines(session_before_skips))
    expect output_of("status") == before_cy + asking(1, "Dee")
    expect output_of("skip 1") == "Skipped.\n\n{before_cy}{asking(2, "Cy")}"
  })
}

test "two sorted lists of marks take no more questions than one" with scenarios {
  marks = List.filled_by(1000, at => if at < 500 { 2 * at + 1 } else { 2 * at - 998 })
  with_table("marks", "name,mark\n" + marks.map(mark => "S{mark},{mark}\n").join(""), () => {
    var output = output_of("start -w S1000 -w S999 -r S1 -r S2")
    while question_in(output) is some((number, row)) {
      expect number <= 12
      mark = row[1..].to_int() else panic("a name has its mark")
      output = output_of("{if mark >= 800 { "yes" } else { "no" }} {number}")
    }

    expect output.contains("1 candidate fits:") and output.contains("WHERE mark >= 800\n")
  })
}

test "marks that are inserted into an empty table get a bound" with scenarios {
  with_table("marks", "name,mark\n", () => {
    _ = output_of("insert marks Ann,90 Bo,80 Cal,70 Di,100 Ed,9")
    expect output_of("start -w Ann -w Bo -w Di -r Cal -r Ed")
      .contains("1. size 1, 3 rows\n   SELECT DISTINCT name\n   FROM marks\n   WHERE mark >= 80\n")
  })
}

test "inserted marks are halved by their numbers" with scenarios {
  with_table("marks", "name,mark\n", () => {
    marks = List.filled_by(19, at => if at < 10 { 2 * at + 1 } else { 2 * at - 18 })
    expect output_of("insert marks " + marks.map(mark => "S{mark},{mark}").join(" "))
      == "Inserted 19 rows into marks.\n"
    expect output_of("start -w S19 -w S18 -r S1 -r S2") == """
      Wanted: S19; S18
      Rejected: S1; S2

      2 candidates fit:

      1. size 1, 2 rows
         SELECT DISTINCT name
         FROM marks
         WHERE mark >= 18

      2. size 1, 17 rows
         SELECT DISTINCT name
         FROM marks
         WHERE mark > 2

      Searched up to size 2. Larger queries may fit too.

      Question 1: do you want this row?
         S10
      Answer with `qfe yes 1` or `qfe no 1`.

      """
  })
}

// Keys, and the cells of other columns, by what they look like.
table Cells | first: Str   | second: Str {
  numbers   | "10"         | "9.50"
  alike     | "1"          | "1.0"
  dates     | "2027-01-09" | "2026-12-31"
  codes     | "7"          | "007"
  sparse    | ""           | "3"
  blank     | ""           | ""
}

// `t` may refer to itself. `u` takes its key from `t`, and `v` refers to `u`.
fn import_three(db: Str, file: Str, options: Str) -> Bool {
  if run_command("--db {db} import t {file} --key id {options}").exit_code != 0 { return false }
  write_file("just_ids.csv", "id\n")
  _ = output_of("--db {db} import u just_ids.csv --key id --ref id=t")
  _ = output_of("--db {db} import v just_ids.csv --ref id=u")
  true
}

const import_options: List<Text> = [
  "",
  "--text id",
  "--text a",
  "--ref b=t",
  "--ref b=t --text b",
  "--ref id=t --ref b=t",
]

test "an empty table that's filled by one insert is as if those rows had been imported" (
  id: Cells,
  a: Cells,
  has_boss: Bool,
) with scenarios {
  options = import_options[each(0..import_options.size)]
  rows = ["{id.first},{a.first},{if has_boss { id.second } else { "" }}", "{id.second},{a.second},"]

  with_files(() => {
    write_file("header.csv", "id,a,b\n")
    write_file("rows.csv", "id,a,b\n{rows.join("\n")}\n")
    expect import_three("inserted", "header.csv", options)
    before = output_of("--db inserted tables")
    expect before.count(": text") == 5

    outcome = run_command("--db inserted insert t {rows.join(" ")}")
    if not import_three("imported", "rows.csv", options) {
      expect outcome.exit_code == 1 and output_of("--db inserted tables") == before
      return
    }

    for command in [
      "tables",
      "show t",
      "start -w {id.first} -r {id.second}",
      "insert u {id.second}",
      "insert v {id.second}",
      "insert t 5,5,",
      "insert t 6,x,",
      "tables",
    ] {
      (inserted, imported) =
        (run_command("--db inserted {command}"), run_command("--db imported {command}"))
      expect (inserted.exit_code, inserted.stderr) == (imported.exit_code, imported.stderr)
      expect inserted.stdout == imported.stdout.replace("=imported", "=inserted")
    }
  })
}

test "a column's kind is decided by its first values, and then kept" with scenarios {
  with_table("t", "name,mark,day\nAnn,,\n", () => {
    for command in ["insert t Bo,,", "delete t name Ann", "insert t Cy,3.50,"] {
      expect output_of("tables").ends_with("  mark: text\n  day: text\n")
      _ = output_of(command)
    }

    expect output_of("show t") == "name,mark,day\nBo,,\nCy,3.5,\n"
    expect run_command("insert t Di,x,soon") == refused("mark holds numbers, and x isn't one")

    for command in ["delete t name Bo", "delete t name Cy"] { _ = output_of(command) }
    expect run_command("insert t Di,x,") == refused("mark holds numbers, and x isn't one")
    _ = output_of("insert t 1,2,2027-01-09")
    expect output_of("tables") == "t (1 row)\n  name: text\n  mark: number\n  day: date\n"
  })
}

fn with_references_to_an_empty_table(scene: fn()) {
  with_files(() => {
    write_file("t.csv", "id\n")
    write_file("u.csv", "name,t\nAnn,\n")
    _ = output_of("import t t.csv --key id")
    _ = output_of("import u u.csv --ref t=t")
    scene()
  })
}

test "a key and the references to it get their kind together or not at all" with scenarios {
  with_references_to_an_empty_table(() => check_all_or_nothing("insert t 1", reads: ["tables"]))
}

test "two first inserts at once act as if one ran after the other" with scenarios {
  other = each("insert t x", "insert u Bo,1.0")
  with_references_to_an_empty_table(() => {
    check_concurrent("insert t 1", other, reads: ["tables", "show u"])
  })
}

// What importing the header `name,mark` as marks saved before an insert could decide a kind.
const earlier_catalog = """
  7166653192353a3093475305427ec1110005e528bd810cb9b6be0c87007a10e2c1633ff282729fabed00a102df30a9fd
  456d61726b7358467461626c652d64323939383834313839343236316532373464633765666235613732386135616266
  366638303866376336636264666135636634356232366333393962336537
  """

const earlier_table = """
  71666531d2998841894261e274dc7efb5a728a5abf6f808f7c6cbdfa5cf45b26c399b3e784df308f90599479a0456d61
  726b73a2064817df30503bc56b7c787cb440446e616d65c0d8f340614042000040446d61726bc0d8f340614042000060
  e0
  """

test "an empty table that an earlier build saved keeps its kinds" with scenarios {
  with_files(() => {
    write_file("qfe-data/catalog", from_hex_lines(earlier_catalog))
    write_file("qfe-data/table-{earlier_table[8..72]}", from_hex_lines(earlier_table))
    _ = output_of("insert marks Ann,90")
    expect output_of("tables") == "marks (1 row)\n  name: text\n  mark: text\n"
  })
}

// The 30 answers of each of P0 to P59.
const survey_answers = """
  yynynnnnyynynnynnyynyyyynynyyn nynyynnynyynynnynnnnynynnynnyn yynnnynynnyyyyyynnnnnynyynynny
  nnnnnynnyyyyynyyyynynynyynnyyy nynnnnnnyynnnnynynynyyynyyynny nyynnnynyyynyynnynnyyyynyynyny
  ynynynnnynnnyyynynnynynnnyyyyy yyynnnnnnynynyynynynyynynyyynn nynnyynyyynyyyynyynyyyynnnnnny
  ynyyynnnnnnyynnynynnnyynyynyny nynynnynynnynyyyyyynynyyyynnnn yynyyyyynnynyyyynyynnyyynynnnn
  nynnynnynyynyyynnnnyyynyynnyyn nnynnnyyynyynnnnynyynyynnyynnn nyyynynyyynynnnynnynyynnynnyny
  ynyyynyynyynnnnynnnyynynyyyyny ynnnnnyynnnnnnnynnyynynnnynyny nnnnynynynynnyyynnnnynnnynynyn
  ynynyyyynnnyyynnyynnyynnnynnyn nnynyynnnynyyynynnyyynnnnyyyny yynnnyyyyyyynnnnyyyynynnnyyynn
  nynnnnyyyyyynnnnynyyyynyynnyyn nyyyyynynyyynynynnnnnyyyynnynn ynynynyyyyynyyynnynyyynynnynyn
  nynynynnynnynynyynnnnyynynyynn nynnyyynnnnnnnnyyynnnynnnnnnyy yynnynnnnnnnyyynyyyynyynyynyyy
  yynynnnyynynnnynynnyynnynnynny ynyynnnnnnnnynyynynynnnnyyyynn nnnnnnnynnynyyynnynnnnnnnnnynn
  nyyyyyyyynynynyyynyynnyynynnyn yyynynnnnynyynyynnnnynnyynnynn yynnynyynynyynnnnnnnynnnynyyny
  ynyynnnnyyynyyyyyyynnnyynyyynn nnyynnyynyynyyynnynynyyynnyynn ynynynnynnnnynyyyyyynnynnnnyny
  nynynnyyyyynnnnyynnnyynnyyynyn ynnnnnnnyynyyyyynnnnyyynyyynnn nynnnnnnnyyynyynnyynynynyyynny
  nnnnynnnynnyyynnyyyynnnyyynynn ynyynyynyyyynyynyyyyynnyynyyny yyynnnnyynnnynnynnnynnyynnynnn
  nnnnyyynyyyynyynnyyyyyynnnyyyy nynynnyynynnnynynynynnnyynyyyy nyynyynynyyynnynyyynnnnnnyyyyn
  ynynnyyyynnyyynnyynynynyyynnyy nynnnnnnynynnnynynnnyyyyynnnyn ynynnyynnyyyynnnnnnnyyynnnyyyn
  nyynnyyynnynyynnnyynnyynnyynyy yyyynnyynnnnyyynyynyyyyyyyynny nnnnyyyynnnnynyynnnynynnnnynnn
  nnnyynnnynynnynnyynynynnynnnyy ynyyynnnyyynnnnnnyynyyyyynnyyn nynnnyyynnnnnynnnynynyynnnyyyy
  ynyyyyynyyyyynnyyynynnnyyynyyn ynnnyyyyyyyynyynyynyyynnyynyyy yyyyyyynnnyynynnnnnnynynnyyyyn
  nnnnnnnnnnnynynynyyynyyyynynny nnnynynnyynyynyyynnnnnyynynyyy nnnynyynyyyyynnyyyynnnnynynyny
  """

const survey_examples = """
  n,y,n,y,y,n,P0 n,y,n,n,y,n,P1 y,n,y,n,n,y,P2 y,n,n,y,y,y,P3 y,y,y,n,n,y,P4
  y,y,n,y,n,y,P5 n,y,y,y,y,y,P6 n,y,y,y,n,n,P7 n,n,n,n,n,y,P8 y,y,n,y,n,y,P9
  """

test "a plain SELECT is found when the name is the last cell" with scenarios {
  var lines = "name,{List.filled_by(30, at => "q{at}").join(",")}\n"
  for at, answers in survey_answers.words().list() {
    lines += "P{at},{answers.char_list().map(answer => "{answer}").join(",")}\n"
  }

  wanted = survey_examples.words().list()
  with_table("survey", lines, () => {
    expect output_of("start -w {wanted.join(" -w ")}") == """
      Wanted: {wanted.join("; ")}

      1 candidate fits:

      1. size 0, 60 rows
         SELECT DISTINCT q24, q25, q26, q27, q28, q29, name
         FROM survey

      Searched up to size 1. Larger queries may fit too.

      There's nothing left to ask. See its rows with `qfe run`,
      and correct any with `qfe want ROW` or `qfe reject ROW`.

      """
  })
}

test "a search that's cut short leaves none for the next command to do" with scenarios {
  with_session(() => {
    before = output_of("status")
    outcome = simulate(() => run_command("search --max-size 1 --counts no"))
    expect run_command("run").stderr == ""

    after = output_of("status")
    if outcome.stdout.is_empty() and after == before { return }
    expect after.contains("its size limit of 1.") and after.starts_with(outcome.stdout)
  })
}
