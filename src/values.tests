import printf

test "a number has one spelling" {
  expect Kind.number.spell("3.50") == "3.5"
  expect Kind.number.spell("100.00") == "100"
  expect Kind.number.spell("100") == "100"
  expect Kind.number.spell("-0.0") == "0"
  expect Kind.number.spell("-0.10") == "-0.1"
  expect Kind.number.spell(each("007", "1.", ".5", "-", "--1", "+1", "1e3", "1.2.3", " 1")) is none
}

test "a column gets the narrowest kind that holds it" {
  expect infer_kind(["1", "", "-2.5"]) == :number
  expect infer_kind(["2026-02-28", ""]) == :date
  expect infer_kind(["2026-02-30"]) == :text
  expect infer_kind(["1", "01"]) == :text
  expect infer_kind([""]) == :undecided
}

fn hundredths(count: Int) -> Text {
  sign = if count < 0 { "-" } else { "" }
  written = "{sign}{count.abs() / 100}.{(count.abs() % 100).zero_pad(2)}"
  Kind.number.spell(written) else panic("that's a number")
}

test "numbers are ordered by value, after the empty cell" (a: i16, b: i16) {
  expect Kind.number.is_before(hundredths(a), hundredths(b)) == (a < b)
  expect Kind.number.is_before("", hundredths(a))
  expect not Kind.number.is_before(hundredths(a), "")
}

test "numbers are exact beyond 64 bits" {
  expect Kind.number.is_before("99999999999999999999998", "99999999999999999999999")
}

test "a row is typed as it's shown" {
  row: Row = ["Lee, Ann", "", `say "hi"`]
  expect parse_row(show_row(row)) == row
  expect parse_row("") == [""]
  expect parse_row(show_row([""])) == [""]
  expect parse_row(each("a\nb", `"open`)) is none
}

// What cells are drawn from.
table Piece   | text: Str {
  letter      | "A"
  space       | " "
  tab         | "\t"
  line_feed   | "\n"
  return_mark | "\r"
  no_break    | "\u{a0}"
  zero_width  | "\u{200b}"
  replacement | "\u{fffd}"
  byte_order  | "\u{feff}"
  comma       | ","
  semicolon   | ";"
  quote       | "\""
  copy_end    | `\.`
  less        | "<"
  code_start  | "U+"
  code_end    | "0009>"
  tab_code    | "<U+0009>"
}

fn cell_of(pieces: [Piece]) -> Text { pieces.map(piece => piece.text).join("") }

fn is_unseen(char: Char) -> Bool {
  printf.replace_control_chars("{char}") != "{char}" or char is '\u{a0}' | '\u{200b}'
}

// Drops what a person can't make out, which includes spaces around a cell that has no quotes.
fn as_seen(line: Str) -> Text {
  seen = line.chars.filter(char => not is_unseen(char)).map(char => "{char}").join("")
  var parts = List<Text>()
  for at, text in seen.split('"').list() {
    is_quoted = at % 2 == 1
    parts.push(if is_quoted { text } else { text.split(',').map(cell => cell.trim()).join(",") })
  }

  parts.join("\"")
}

fn without_codes(text: Str) -> Text {
  (before, some(coded)) = text.cut_text("<U+") else return text
  (digits, some(rest)) = coded.cut('>') else panic("a code has to end")
  char =
    Char.of(u32(digits.parse_digits(16) else panic("a code is hex"))) else panic("no such code")
  "{before}{char}{without_codes(rest)}"
}

fn expect_legible(row: Row) {
  expect parse_row(as_seen(show_row(row)))?.map(cell => without_codes(cell)) == row

  // A semicolon outside quotes would read as the end of the row.
  for at, text in show_row(row).split('"').list() { expect at % 2 == 1 or not text.has(';') }

  // Short of an outer space or a semicolon, it has just the quotes that CSV needs.
  if not row.any(cell => cell.starts_with(" ") or cell.ends_with(" ") or cell.has(';')) {
    var line = ""
    csv.add_exact_row(edit line, row, ',', :lf)
    expect without_codes(show_row(row)) + "\n" == line
  }
}

test "what she sees of a row is enough to tell it from any other" (
  first: List<Piece>,
  rest: List<List<Piece>>,
) {
  expect_legible([cell_of(first)] + rest.map(pieces => cell_of(pieces)))
}

test "every short cell is legible, wherever it stands in a row" {
  var cells: List<Text> = [""]
  for _ in 0..3 {
    cells = [""] + cells.flat_map(cell => Piece.all.map(piece => cell + piece.text))
  }

  for cell in cells {
    expect_legible([cell])
    expect_legible([cell, ""])
    expect_legible(["", cell])
  }
}

test "just the characters that can't be seen are shown by their codes" {
  for code in 0..=0x10ffff {
    char = Char.of(u32(code)) else continue
    if char is ',' | ';' | '"' | '\r' | '\n' { continue }  // These are quoted too.

    shown = if is_unseen(char) { "<U+{code.hex(4).upper_ascii()}>" } else { "{char}" }
    expect show_row(["a{char}b"]) == "a{shown}b"
  }
}
