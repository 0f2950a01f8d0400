// A column and its value index, which finds the rows that hold a value without a scan.
import bytes { Bytes }
import ./values { Kind }

// A value's position among its column's sorted values. Codes compare as their values do.
pub type Code = Size

// Every column has the empty value, whether or not a row holds it.
pub const null_code: Code = 0

pub type Column {
  pub readonly name: Text,
  pub readonly kind: Kind,
  pub readonly values: List<Text>,  // Each distinct value, in order.
  pub readonly codes: List<Code>,   // Each row's value.

  // The rows that hold `code` are postings[starts[code]..starts[code + 1]].
  starts: List<Size>,
  postings: List<Size>,
}

pub Column is Bytes

// The cells have to be in their standard spelling.
pub fn Column.new(name: Str, kind: Kind, cells: [Text]) -> Column {
  var distinct = Set.of(cells)
  distinct.add("")
  var sorted = distinct.into_list()
  sorted.sort_with((a, b) => kind.is_before(a, b))

  var code_of = Map<Str, Code>()
  for code, value in sorted { code_of[value] = code }
  codes = cells.map(cell => code_of[cell])

  // A counting sort groups the rows by their codes.
  var starts = List.filled(sorted.size + 1, Size(0))
  for code in codes { starts[code + 1] += 1 }
  for code in 0..sorted.size { starts[code + 1] += starts[code] }

  var next = copy starts, postings = List.filled(codes.size, Size(0))
  for row, code in codes {
    postings[next[code]] = row
    next[code] += 1
  }

  Column { name, kind, values: sorted, codes, starts, postings }
}

pub fn Column.cell(self, row: Size) -> Str { @values[@codes[row]] }

pub spec fn Column.cell_at(self, row: Int) -> Text? { @values.get(try @codes.get(row)) }

pub fn Column.rows_with_code(self, code: Code) -> [Size] {
  claim result == @listed(code)

  @postings[@starts[code]..@starts[code + 1]]
}

// The rows that the index lists under this code.
pub spec fn Column.listed(self, code: Int) -> [Size] {
  from = @starts.get(code) else return []
  to = @starts.get(code + 1) else return []
  if from <= to <= @postings.size { @postings[from..to] } else { [] }
}

// Returns the code of the value that's spelled exactly so.
pub fn Column.code_of(self, value: Str) -> Code? {
  code = @values.partition_point(other => @kind.is_before(other, value))
  if code < @values.size and @values[code] == value { code } else { none }
}

// Returns the rows that hold the value, in order.
pub fn Column.rows_with(self, value: Str) -> [Size] {
  code = @code_of(value) else return []
  @rows_with_code(code)
}

pub fn Column.holds(self, value: Str) -> Bool { not @rows_with(value).is_empty() }
