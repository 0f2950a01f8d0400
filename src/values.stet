// What a cell can hold. Every cell is text in one standard spelling, so two cells are equal exactly
// when their texts are, and numbers are exact at any size. The empty cell is SQL's NULL.
import csv
import time
import ./refusal { refusal }

const no_break_space: Char = '\u{a0}'
const zero_width_space: Char = '\u{200b}'
const byte_order_mark = "\u{feff}"

pub type Row = List<Text>

// A column's kind decides how its cells are spelled and ordered. It's undecided until the column
// has held a value, and meanwhile each of these methods treats it as text.
pub type Kind = number | date | text | undecided

// Returns what a person is told that the column holds.
pub fn Kind.label(self) -> Str { @undecided_as_text().name }

// Returns the kind that a reference to a key of this kind has, so that both spell each value the
// same way. It's never undecided, since the reference's own values mustn't decide it.
pub fn Kind.for_references(self) -> Kind { @undecided_as_text() }

// Says whether the two spell and order their cells in the same way.
pub fn Kind.is_like(self, other: Kind) -> Bool { @undecided_as_text() == other.undecided_as_text() }

fn Kind.undecided_as_text(self) -> Kind {
  if self is :undecided { :text } else { self }
}

pub fn Kind.has_bounds(self) -> Bool { self is :number | :date }

// Returns the standard spelling of the cell, or none if it isn't of this kind.
pub fn Kind.spell(self, cell: Str) -> Str? {
  if cell.is_empty() { return cell }

  match self {
    :number => spell_number(cell)
    :date => if time.Date.read(cell) is some(date) and "{date}" == cell { cell } else { none }
    :text | :undecided => cell
  }
}

// Compares two cells that are in their standard spelling. The empty cell comes first.
pub fn Kind.is_before(self, a: Str, b: Str) -> Bool {
  if self is not :number or a.is_empty() or b.is_empty() { return a < b }

  match (a.strip_prefix("-"), b.strip_prefix("-")) {
    (some(a_digits), some(b_digits)) => is_smaller(b_digits, a_digits)
    (some(_), none) => true
    (none, some(_)) => false
    (none, none) => is_smaller(a, b)
  }
}

// Of two different cells, exactly one comes first, and the order has no cycles.
pub proof fn is_total_order(kind: Kind) {
  claim every a: Text { not kind.is_before(a, a) and not kind.is_before(a, "") }
  claim every a: Text {
    every b: Text { a == b or kind.is_before(a, b) != kind.is_before(b, a) }
  }

  claim every a: Text {
    every b: Text {
      every c: Text {
        if kind.is_before(a, b) and kind.is_before(b, c) { kind.is_before(a, c) }
      }
    }
  }
}

// Returns the narrowest kind that holds every cell.
pub fn infer_kind(cells: [Text]) -> Kind {
  if cells.all(cell => cell.is_empty()) { return :undecided }

  for kind in [Kind.number, Kind.date] {
    if cells.all(cell => kind.spell(cell) is not none) { return kind }
  }

  :text
}

// Digits with a leading zero, such as 007, are a code and not a number.
fn spell_number(cell: Str) -> Str? {
  (whole, fraction) = cell.trim_prefix("-").cut('.')
  if not is_digits(whole) or (whole.size > 1 and whole.starts_with("0")) { return none }

  var end = cell.size
  if fraction is some(digits) {
    if not is_digits(digits) { return none }
    while cell[end - 1] == '0' { end -= 1 }
    if cell[end - 1] == '.' { end -= 1 }
  }

  if cell[..end] == "-0" { "0" } else { cell[..end] }
}

fn is_digits(text: Str) -> Bool {
  not text.is_empty() and text.bytes.all(byte => byte.is_digit())
}

// Compares unsigned numbers. Once their whole parts are equally long, text order is numeric order.
fn is_smaller(a: Str, b: Str) -> Bool { (a.find_or_end('.'), a) < (b.find_or_end('.'), b) }

// Reads a row as it's typed, which is one line of CSV. An empty line is one empty cell.
pub fn parse_row(line: Str) -> Row? {
  rows = csv.rows(line, ',') catch _ { return none }

  match rows {
    [] => [""]
    [row] => row
    else => none
  }
}

// Does the same, but refuses a line that isn't a row.
pub fn read_row(line: Str) -> Row {
  parse_row(line) else fail refusal("a row has to be one line of CSV, and this isn't: {line}")
}

// Writes a row as a line of CSV for a person to read. No two rows have the same text, and what she
// couldn't see is marked.
pub fn show_row(row: [Text]) -> Text {
  row.map(cell => show_cell(cell, is_alone: row.size == 1)).join(",")
}

fn show_cell(cell: Str, is_alone: Bool) -> Text {
  var shown = ""

  // Text that looks like a code mustn't pass for one.
  for char in cell.replace("<U+", "<U+003C>U+").chars {
    if char.is_unsafe_to_print() or char == no_break_space or char == zero_width_space {
      shown.add("<U+{Int(char).hex(4).upper_ascii()}>")
    } else {
      shown.push_char(char)
    }
  }

  // A semicolon is what goes between the rows in a list of examples.
  has_outer_space = cell.starts_with(" ") or cell.ends_with(" ")
  if has_outer_space or cell.has(';') or is_quoted_in_csv(cell, is_alone) {
    "\"{shown.replace("\"", "\"\"")}\""
  } else {
    shown
  }
}

// This is the rule of `csv.add_exact_row`, which can't be asked to quote any other cell.
fn is_quoted_in_csv(cell: Str, is_alone: Bool) -> Bool {
  cell.bytes.any(byte => byte is ',' | '"' | '\r' | '\n')
    or cell.starts_with(byte_order_mark)
    or (is_alone and cell is "" | `\.`)
}
