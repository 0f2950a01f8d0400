// What the tests in this folder share. Each of them runs the real main on a simulated machine.
import codec
import server/scenarios { CommandResult, main_host, run_command, write_file }
import /src/main
import /src/school

// Runs a command that has to succeed, and returns what it printed.
pub fn output_of(command: Str) -> Text {
  outcome = run_command(command)
  expect (outcome.exit_code, outcome.stderr) == (0, "")
  outcome.stdout
}

pub fn refused(message: Str) -> CommandResult {
  CommandResult { exit_code: 1, stderr: "qfe: {message}\n" }
}

// Runs the scene on a machine that has the demo's CSV files, and no database yet.
pub fn with_files(scene: fn()) {
  files = [
    ("majors.csv", school.majors_csv),
    ("students.csv", school.students_csv),
    ("courses.csv", school.courses_csv),
    ("enrollments.csv", school.enrollments_csv),
  ]
  scenarios.run(main.main, autostart: false, files: files.map(x => (x.0, x.1.bytes)), scene)
}

pub fn with_students(scene: fn()) {
  with_files(() => {
    _ = output_of("import majors majors.csv --key id")
    _ = output_of("import students students.csv --key id --ref major=majors --ref mentor=students")
    scene()
  })
}

// Question 1 has been asked.
pub fn with_session(scene: fn()) {
  with_students(() => {
    _ = output_of("start -w ann -w gus -r cy -r eli")
    scene()
  })
}

// The database has just this table, which has no key.
pub fn with_table(name: Str, contents: Str, scene: fn()) {
  with_files(() => {
    write_file("table.csv", contents)
    _ = output_of("import {name} table.csv")
    scene()
  })
}

// Returns the number and the row of the question that a command printed.
pub fn question_in(output: Str) -> (Int, Text)? {
  lines = (try output.cut_text("\nQuestion ").1).lines()
  (try lines[0].cut(':').0.to_int(), "{lines[1].trim()}")
}

// What `ask` prints when it waits for a reply.
pub const prompt = "y, n, s to skip or q to quit: "

pub fn stored_paths() -> List<Text> {
  paths = main_host().edit_disk(disk => disk.files.keys())
  paths.filter(path => path.starts_with("qfe-data/")).sorted()
}

// Reads a file that an earlier build saved, as it's written out in a test.
pub fn from_hex_lines(text: Str) -> List<u8> {
  codec.from_hex(text.words().list().join("")) else panic("it's hex")
}

// `shop` is stored as numbers, and `quote` as text.
pub const prices_csv =
  "item,shop,quote\npen,1.25,1.25\ncap,1.25,1.25\npen ,2.75,n/a\npen\t,3,n/a\nink,3.50,3.50\n"

// An import, and the commands of a session.
pub table AnyCommand | arguments: Str {
  add                | "import students students.csv"
  start_open         | "start -w ann -r bo"
  start_settled      | "start -w ann"
  small_size         | "start -w ann -r bo --max-size 0"
  few_steps          | "search --max-steps 10"
  answer             | "no 1"
  skip               | "skip 1"
  example            | "reject cy"
  dialogue           | "ask"
  rows               | "run"
  look               | "status"
}

// Each kind of command on the tables of `with_students`.
pub table TableCommand | arguments: Str {
  add                  | "import courses courses.csv"
  replace              | "import students courses.csv --replace"
  insert               | "insert students 11,Kim,1,3,2,1"
  delete               | "delete students name Jo"
  drop                 | "drop students"
  list                 | "tables"
}
