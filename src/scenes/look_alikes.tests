// Rows that could be taken for each other are shown apart, and are forgotten as they're shown.
import random
import server/scenarios
import ./setup { output_of, prices_csv, question_in, with_table }

test "a question about Ann with a trailing space doesn't look like one about Ann" with scenarios {
  with_table("people", "name,year\nAnn,1\nBo,1\nAnn ,2\nCy,3\n", () => {
    expect question_in(output_of("start -w Ann -w Bo -r Cy")) == (1, `"Ann "`)
  })
}

test "a cell with a semicolon doesn't read like two rows" with scenarios {
  with_table("t", "name,year\na; b,1\na,1\nc;d,2\nb,3\n", () => {
    asked = output_of("start -w 'a; b' -w a -r b")
    expect asked.starts_with("Wanted: \"a; b\"; a\nRejected: b\n")
    expect question_in(asked) == (1, `"c;d"`)
    expect output_of("run") == "a; b\na\n"
    expect output_of(each(`forget '"a; b"'`, "forget 'a; b'")).starts_with("Wanted: a\n")
  })
}

test "spaces and tabs are shown in questions and examples, but not in the table" with scenarios {
  with_table("prices", prices_csv, () => {
    for command in ["start -w 1.25 -r 3.50", "forget 3.5"] { _ = output_of(command) }

    expect output_of("start -w pen -w cap -r ink") == """
      Wanted: pen; cap
      Rejected: ink

      2 candidates fit:

      1. size 1, 2 rows
         SELECT DISTINCT item
         FROM prices
         WHERE shop = 1.25

      2. size 1, 4 rows
         SELECT DISTINCT item
         FROM prices
         WHERE shop < 3.5

      Searched up to size 2. Larger queries may fit too.

      Question 3: do you want this row?
         pen<U+0009>
      Answer with `qfe yes 3` or `qfe no 3`.

      """
    expect output_of("no 3") == """
      Noted. That ruled out 1 candidate. Searched again.

      Wanted: pen; cap
      Rejected: ink; pen<U+0009>

      2 candidates fit:

      1. size 1, 2 rows
         SELECT DISTINCT item
         FROM prices
         WHERE shop = 1.25

      2. size 1, 3 rows
         SELECT DISTINCT item
         FROM prices
         WHERE shop < 3

      Searched up to size 2. Larger queries may fit too.

      Question 4: do you want this row?
         "pen "
      Answer with `qfe yes 4` or `qfe no 4`.

      """
    expect output_of("forget 'pen<U+0009>'") == """
      Wanted: pen; cap
      Rejected: ink

      2 candidates fit:

      1. size 1, 2 rows
         SELECT DISTINCT item
         FROM prices
         WHERE shop = 1.25

      2. size 1, 4 rows
         SELECT DISTINCT item
         FROM prices
         WHERE shop < 3.5

      Searched up to size 2. Larger queries may fit too.

      Question 5: do you want this row?
         pen<U+0009>
      Answer with `qfe yes 5` or `qfe no 5`.

      """
    expect output_of("reject 'pen '") == """
      Noted. That ruled out 1 candidate. Searched again.

      Wanted: pen; cap
      Rejected: ink; "pen "

      2 candidates fit:

      1. size 1, 2 rows
         SELECT DISTINCT item
         FROM prices
         WHERE shop = 1.25

      2. size 2, 3 rows
         SELECT DISTINCT item
         FROM prices
         WHERE item <> 'ink'
         AND item <> 'pen '

      Searched up to size 2. Larger queries may fit too.

      Question 5: do you want this row?
         pen<U+0009>
      Answer with `qfe yes 5` or `qfe no 5`.

      """
    expect output_of("run 2") == "pen\ncap\npen\t\n"
    expect output_of("show prices")
      == "item,shop,quote\npen,1.25,1.25\ncap,1.25,1.25\npen ,2.75,n/a\npen\t,3,n/a\nink,3.5,3.50\n"
  })
}

// Each of these could be taken for another, as it's typed or as it's listed.
const look_alikes: List<Text> = [
  "Ann",
  "Ann ",
  " Ann",
  `"Ann "`,
  "Ann\t",
  "Ann\n",
  "Ann\u{a0}",
  "Ann\u{200b}",
  "Ann\u{fffd}",
  "Ann<U+0009>",
  "Ann<U+003C>U+0009>",
  "",
]

fn listed_rows(title: Str, output: Str) -> List<Text> {
  line = output.lines().filter_map(each => each.strip_prefix("{title}: ")).first() else return []
  line.split_text("; ").map(row => "{row}")
}

test "each example is listed apart, and is forgotten by typing it as it's listed" (
  seed: u32,
  is_wanted: Bool,
) with scenarios {
  var rng = random.new(seed), cells = copy look_alikes
  rng.shuffle(edit cells)
  lines = cells.map(cell => "\"{cell.replace("\"", "\"\"")}\"")
  (option, title) = if is_wanted { ("-w", "Wanted") } else { ("-r", "Rejected") }

  with_table("t", "name\nBo\n{lines.join("\n")}\n", () => {
    given = lines.map(line => "{option} '{line}'").join(" ")
    var rows = listed_rows(title, output_of("start --max-size 0 -w Bo {given}"))
    expect Set.of(rows).size == cells.size + if is_wanted { 1 } else { 0 }

    for _ in cells {
      row = rows.remove(rows.size - 1 - rng.below(rows.count(each => each != "Bo")))
      expect listed_rows(title, output_of("forget '{row}'")) == rows
    }
  })
}
