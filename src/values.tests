test "a number has one spelling" {
  expect Kind.number.spell("3.50") == "3.5"
  expect Kind.number.spell("100.00") == "100"
  expect Kind.number.spell("100") == "100"
  expect Kind.number.spell("-0.0") == "0"
  expect Kind.number.spell("-0.10") == "-0.1"
  expect Kind.number.spell(each("007", "1.", ".5", "-", "--1", "+1", "1e3", "1.2.3", " 1")) is none
}

test "a column gets the narrowest kind that holds it" {
  expect infer_kind(["1", "", "-2.5"]) == :number
  expect infer_kind(["2026-02-28", ""]) == :date
  expect infer_kind(["2026-02-30"]) == :text
  expect infer_kind(["1", "01"]) == :text
  expect infer_kind([""]) == :text
}

fn hundredths(count: Int) -> Text {
  sign = if count < 0 { "-" } else { "" }
  written = "{sign}{count.abs() / 100}.{(count.abs() % 100).zero_pad(2)}"
  Kind.number.spell(written) else panic("that's a number")
}

test "numbers are ordered by value, after the empty cell" (a: i16, b: i16) {
  expect Kind.number.is_before(hundredths(a), hundredths(b)) == (a < b)
  expect Kind.number.is_before("", hundredths(a))
  expect not Kind.number.is_before(hundredths(a), "")
}

test "numbers are exact beyond 64 bits" {
  expect Kind.number.is_before("99999999999999999999998", "99999999999999999999999")
}

test "a row is typed as it's shown" {
  row: Row = ["Lee, Ann", "", `say "hi"`]
  expect parse_row(show_row(row)) == row
  expect parse_row("") == [""]
  expect parse_row(show_row([""])) == [""]
  expect parse_row(each("a\nb", `"open`)) is none
}
