// Which stored rows a typed example stands for, when columns spell a value in several ways.
import csv
import random
import server/scenarios { check_all_or_nothing, run_command, write_file }
import /src/values { Row, show_row }
import ./setup {
  output_of, prices_csv, question_in, refused, with_files, with_students, with_table,
}

test "a row is rejected even if another column spells its value as she typed it" with scenarios {
  with_files(() => {
    write_file("people.csv", "name,login,owes\nAnn,alee,1.25\nBo,bo7,1.25\nCy,cy,3.50\n")
    write_file("rooms.csv", "room\n3.50\nHall\n")
    _ = output_of("import people people.csv")
    _ = output_of("import rooms rooms.csv")

    (examples, rows) = each(
      ("-w ann -w bo -r cy", "Ann\nBo\n"),
      ("-w Ann,1.25 -w Bo,1.25 -r Cy,3.50", "Ann,1.25\nBo,1.25\n"),
    )

    _ = output_of("start {examples}")
    expect output_of("run") == rows
  })
}

test "a price is rejected as a number and as text, and is forgotten one at a time" with scenarios {
  with_table("prices", prices_csv, () => {
    expect output_of("start -w 1.25 -r 3.50") == """
      Wanted: 1.25
      Rejected: 3.5; 3.50

      3 candidates fit:

      1. size 1, 1 row
         SELECT DISTINCT shop
         FROM prices
         WHERE item = 'pen'

      2. size 1, 3 rows
         SELECT DISTINCT shop
         FROM prices
         WHERE shop < 3.5

      3. size 1, 2 rows
         SELECT DISTINCT quote
         FROM prices
         WHERE shop < 3.5

      Searched up to size 2. Larger queries may fit too.

      Question 1: do you want this row?
         3
      Answer with `qfe yes 1` or `qfe no 1`.

      """
    expect output_of("forget 3.5") == """
      Wanted: 1.25
      Rejected: 3.50

      3 candidates fit:

      1. size 0, 4 rows
         SELECT DISTINCT shop
         FROM prices

      2. size 1, 1 row
         SELECT DISTINCT quote
         FROM prices
         WHERE item = 'pen'

      3. size 1, 2 rows
         SELECT DISTINCT quote
         FROM prices
         WHERE shop < 3.5

      Searched up to size 1. Larger queries may fit too.

      Question 2: do you want this row?
         3.5
      Answer with `qfe yes 2` or `qfe no 2`.

      """
  })
}

test "a name is rejected along with the login that spells it differently" with scenarios {
  with_table("people", "name,login\nbo,bo\nCy,cy\n", () => {
    _ = output_of("start -w bo")
    expect output_of(each("start -w bo -r cy", "reject cy")).contains("\nRejected: Cy; cy\n")
    expect output_of("run") == "bo\n"
  })
}

const logins_csv = "name,login,year\nbo,bo,1\nCy,cy,2\nbo,di,2\n"

test "a wanted row that she then rejects is rejected in the columns that give the rest"
    with scenarios {
  with_table("people", logins_csv, () => {
    expect output_of("start -w bo -w cy").starts_with("Wanted: bo; cy\n\n")
    expect output_of("reject cy").contains("\nWanted: bo\nRejected: Cy; cy\n")
  })
}

test "a wanted row and an answer are one exact row" with scenarios {
  with_table("people", logins_csv, () => {
    expect question_in(output_of("start -w bo")) == (1, "cy")
    expect output_of("no 1").contains("\nWanted: bo\nRejected: cy\n")
    expect output_of("reject cy").contains("\nWanted: bo\nRejected: cy; Cy\n")
    expect output_of("want cy").contains("\nWanted: bo; cy\nRejected: Cy\n")
  })
}

test "a row that can't be rejected changes nothing" with scenarios {
  with_table("people", logins_csv, () => {
    before = output_of("start -w bo,bo,bo,bo,bo")
    too_many = refused("cy,cy,cy,cy,cy is ambiguous, since it could be more than 16 rows")
    expect run_command("reject cy,cy,cy,cy,cy") == too_many
    expect run_command("start -w bo,bo,bo,bo,bo -r cy,cy,cy,cy,cy") == too_many

    expect run_command("reject cy") == refused("the examples have 5 cells, but cy has 1")
    expect run_command("reject bo,bo,bo,bo,bo")
      == refused("bo,bo,bo,bo,bo is the only row you want, so add another first")
    expect run_command("start -w bo,bo -w bo -r cy,cy")
      == refused("the examples have 2 cells, but bo has 1")
    expect run_command("start -w bo -w cy -r cy") == refused("cy is both wanted and rejected")
    expect output_of("status") == before
  })
}

test "a row is rejected in all its spellings or in none" with scenarios {
  with_table("people", logins_csv, () => {
    _ = output_of("start -w bo")
    check_all_or_nothing("reject cy", reads: ["status --all"])
  })
}

type Spelling = stored | lower_case | upper_case | spaced | padded

fn Spelling.of_row(self, name: Str, number: Str) -> Text {
  match self {
    :stored => "{name},{number}"
    :lower_case => "{name.lower_ascii()},{number}"
    :upper_case => "{name.upper_ascii()},{number}0"
    :spaced => "{name} , {number}"
    :padded => "{name},{number}00"
  }
}

test "a table that can't give the wanted rows doesn't change what an example means" (
  typed: [Spelling; 6],
  elsewhere: List<Spelling>,
  lacks_first: Bool,
) with scenarios {
  rows = [("Ann", "3.9"), ("Bo", "3.1"), ("Cy", "2.8"), ("Dee", "3.6"), ("Eli", "3.7")]
  lines = List.filled_by(rows.size, at => typed[at].of_row(rows[at].0, rows[at].1))

  var other = "a,b\n"
  for at, (name, number) in rows {
    if at == (if lacks_first { 0 } else { 1 }) { continue }
    for spelling in elsewhere { other += "{spelling.of_row(name, number)}\n" }
  }

  with_students(() => {
    write_file("other.csv", other)
    _ = output_of("import other other.csv --text b")
    _ = output_of("start -w '{lines[0]}' -w '{lines[1]}' -r '{lines[2]}'")
    _ = output_of("reject '{lines[3]}'")
    expect output_of("want '{lines[4]}'")
      .contains("Wanted: Ann,3.9; Bo,3.1; Eli,3.7\nRejected: Cy,2.8; Dee,3.6\n")
    expect output_of("forget '{typed[5].of_row("Cy", "2.8")}'").contains("\nRejected: Dee,3.6\n")
  })
}

const number_words: List<Text> = ["1", "2", "3.5", "3.50", "3.500"]
const text_words: List<Text> = ["1", "2", "cy", "Cy", "CY", "cy ", "3.5", "3.50"]

// A plain model of what a typed value means among these stored ones.
fn model_meanings(typed: Str, stored: [Text]) -> Set<Text> {
  if stored.has(typed) { return Set.of(["{typed}"]) }
  if typed.starts_with("3.5") and stored.has("3.5") { return Set.of(["3.5"]) }
  Set.of(stored.filter(value => value.trim().lower_ascii() == typed.trim().lower_ascii()))
}

// A plain model of the rows that a typed one rejects. It's none if the command is refused.
fn model_rejected(columns: [List<Text>], wanted: [Row], typed: Row) -> List<Row>? {
  var reading = Row(), formed: List<Row> = [[]]
  for at, cell in typed {
    giving = columns.filter(column => wanted.all(row => column.has(row[at])))
    var meant = model_meanings(cell, giving.flat_map(column => copy column))
    if meant.is_empty() {
      meant = model_meanings(cell, columns.flat_map(column => copy column))
    }

    if meant.size != 1 { return none }
    reading.push(meant.key_at(0))

    spellings = giving.flat_map(column => model_meanings(cell, column).keys())
    formed = formed.flat_map(row => spellings.map(spelling => row + [spelling]))
  }

  rows = Set.of(formed.filter(row => not wanted.has(row)) + [reading]).keys()
  if wanted.has(reading) or rows.size > 16 { none } else { rows.sorted() }
}

test "a typed row is rejected in every spelling that could be offered, and no other" (seed: u32)
    with scenarios {
  var rng = random.new(seed)
  words = List.filled_by(4, _ => if rng.below(3) == 0 { number_words } else { text_words })
  drawn = List.filled_by(
    5,
    row => words.map(all => "{all[rng.below(if row < 2 { 2 } else { all.size })]}"),
  )
  width = 1 + rng.below(3)
  typed = List.filled_by(width, at => "{words[at][2 + rng.below(words[at].size - 2)]}")
  wanted_at = [0, rng.below(drawn.size)]

  with_table("t", "a,b,c,d\n" + drawn.map(row => row.join(",")).join("\n"), () => {
    stored = csv.rows(output_of("show t"), ',').split_off(1)
    columns = List.filled_by(words.size, at => stored.map(row => "{row[at]}"))
    wanted = wanted_at.map(at => copy stored[at][..width])
    start = "start --max-size 1 " + wanted.map(row => "-w '{row.join(",")}'").join(" ")
    _ = output_of(start)

    outcome = run_command("{start} -r '{typed.join(",")}'")
    rejected = model_rejected(columns, wanted, typed) else {
      expect outcome.exit_code == 1
      return
    }

    listed = "\nRejected: {rejected.map(row => show_row(row)).join("; ")}\n"
    expect outcome.stdout.contains(listed)
    for number in 1..=outcome.stdout.count("SELECT") {
      expect not csv.rows(output_of("run {number}"), ',').any(row => rejected.has(row))
    }

    _ = output_of(start)
    expect output_of("reject '{typed.join(",")}'").contains(listed)
  })
}

test "the examples keep their spelling when the tables change" with scenarios {
  with_table("people", "name,login\nbo,bo\nCy,cy\n", () => {
    _ = output_of("start -w bo -r cy")
    write_file("table.csv", "name\nbo\nCY\n")
    _ = output_of("import people table.csv --replace")
    expect output_of("status").starts_with("Wanted: bo\nRejected: Cy; cy\n")
  })
}
