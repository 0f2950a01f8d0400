// A column and its value index, which finds the rows that hold a value without a scan.
import bytes { Bytes }
import ./values { Kind, is_total_order }

// A value's position among its column's sorted values. Codes compare as their values do.
pub type Code = Size

// Every column has the empty value, whether or not a row holds it.
pub const null_code: Code = 0

pub type Column {
  pub readonly name: Text,
  pub readonly kind: Kind,
  pub readonly values: List<Text>,  // Each distinct value, in order.
  pub readonly codes: List<Code>,   // Each row's value.

  // The rows that hold `code` are postings[starts[code]..starts[code + 1]].
  starts: List<Size>,
  postings: List<Size>,
}

pub Column is Bytes

// The index is right. This isn't a claim on the type, which would be tested at every load.
pub spec fn Column.is_sound(self) -> Bool {
  is_dictionary(@kind, @values)
    and (every code in @codes { code < @values.size })
    and is_index(@codes, @values.size, @starts, @postings)
}

// The values are in order with no repeats, and the empty one is first.
spec fn is_dictionary(kind: Kind, values: [Text]) -> Bool {
  values.first() == "" and every later in 0..values.size {
    every earlier in 0..later { kind.is_before(values[earlier], values[later]) }
  }
}

// Each code's part of `postings` has all the rows that hold it, and no others.
spec fn is_index(codes: [Code], code_count: Int, starts: [Size], postings: [Size]) -> Bool {
  starts.size == code_count + 1
    and (every code in 0..code_count {
      starts[code] <= starts[code + 1] <= postings.size
        and every at in starts[code]..starts[code + 1] { codes.get(postings[at]) == code }
    })
    and every row, code in codes {
      code < code_count and any at in starts[code]..starts[code + 1] { postings.get(at) == row }
    }
}

// The cells have to be in their standard spelling.
pub fn Column.new(name: Str, kind: Kind, cells: [Text]) -> Column {
  claim result.is_sound() and result.kind == kind
  claim result.codes.size == cells.size and every row, cell in cells { result.cell_at(row) == cell }

  values = sorted_values(kind, cells)
  codes = codes_of(values, cells)

  // A counting sort groups the rows by their codes.
  starts = group_starts(codes, values.size)
  postings = grouped_rows(codes, starts)
  Column { name, kind, values, codes, starts, postings }
}

fn sorted_values(kind: Kind, cells: [Text]) -> List<Text> {
  claim is_dictionary(kind, result) and every cell in cells { result.has(cell) }

  var distinct = Set.of(cells)
  distinct.add("")
  var sorted = distinct.into_list()
  proof is_total_order(kind)
  prove sorted.all_distinct(value => value)
    and sorted.has("")
    and every cell in cells { sorted.has(cell) }
  sorted.sort_with((a, b) => kind.is_before(a, b))
  prove sorted.all_distinct(value => value) and sorted.has("")
  sorted
}

fn codes_of(values: [Text], cells: [Text]) -> List<Code> {
  claim result.size == cells.size and every row, code in result { values.get(code) == cells[row] }

  var code_of = Map<Str, Code>()
  for code, value in values {
    invariant every known, its_code in code_of { values.get(its_code) == known }

    code_of[value] = code
  }

  cells.map(cell => code_of[cell])
}

// For each code, and one more, the number of rows with a lower code.
spec fn are_starts(codes: [Code], starts: [Size]) -> Bool {
  every code, start in starts { start == codes.count(other => other < code) }
}

fn group_starts(codes: [Code], code_count: Size) -> List<Size> {
  claim result.size == code_count + 1 and are_starts(codes, result)

  var starts = List.filled(code_count + 1, Size(0))
  for code in codes { starts[code + 1] += 1 }

  for code in 0..code_count {
    // The entries so far are starts, and each later one is still the size of the group before it.
    invariant every done in 0..code + 1 { starts[done] == codes.count(other => other < done) }
    invariant every each in code..code_count {
      starts[each + 1] == codes.count(other => other == each)
    }

    starts[code + 1] += starts[code]
  }

  starts
}

fn grouped_rows(codes: [Code], starts: [Size]) -> List<Size> {
  proved require starts.size > 0
    and are_starts(codes, starts)
    and every code in codes { code < starts.size - 1 }
  claim is_index(codes, starts.size - 1, starts, result)

  spec code_count = starts.size - 1
  prove every code in 0..code_count {
    starts[code + 1] == starts[code] + codes.count(other => other == code)
  }

  prove every high in 0..starts.size {
    every low in 0..high { starts[low] <= starts[high] }
  }

  var next: List<Size> = copy starts, postings = List.filled(codes.size, Size(0))
  for row, code in codes {
    invariant every each in 0..code_count {
      next[each] == starts[each] + codes[..row].count(other => other == each)
    }

    invariant every each in 0..code_count {
      every at in starts[each]..next[each] { codes.get(postings[at]) == each }
    }

    invariant every done in 0..row {
      any at in starts[codes[done]]..next[codes[done]] { postings.get(at) == done }
    }

    // This code's part still has room, so no other code's rows are overwritten.
    prove next[code] < starts[code + 1]
    postings[next[code]] = row
    next[code] += 1
  }

  postings
}

pub fn Column.cell(self, row: Size) -> Str { @values[@codes[row]] }

pub spec fn Column.cell_at(self, row: Int) -> Text? { @values.get(try @codes.get(row)) }

pub fn Column.rows_with_code(self, code: Code) -> [Size] {
  claim result == @listed(code)

  @postings[@starts[code]..@starts[code + 1]]
}

// The rows that the index lists under this code.
pub spec fn Column.listed(self, code: Int) -> [Size] {
  from = @starts.get(code) else return []
  to = @starts.get(code + 1) else return []
  if from <= to <= @postings.size { @postings[from..to] } else { [] }
}

// Returns the code of the value that's spelled exactly so.
pub fn Column.code_of(self, value: Str) -> Code? {
  claim if result is some(code) { @values.get(code) == value }
  claim if @is_sound() and result is none { not @values.has(value) }

  code = @values.partition_point(other => @kind.is_before(other, value))
  if code < @values.size and @values[code] == value { code } else { none }
}

// Returns the rows that hold the value, in order.
pub fn Column.rows_with(self, value: Str) -> [Size] {
  code = @code_of(value) else return []
  @rows_with_code(code)
}

pub fn Column.holds(self, value: Str) -> Bool {
  claim if @is_sound() {
    result == any row in 0..@codes.size { @cell_at(row) == value }
  }

  not @rows_with(value).is_empty()
}

// In a sound column, comparing two codes is comparing their values.
pub proof fn compares_as_values(column: Column) {
  claim if column.is_sound() {
    column.values[null_code] == "" and every a, first in column.values {
      every b, second in column.values {
        (a == b) == (first == second) and (a < b) == column.kind.is_before(first, second)
      }
    }
  }
}

// In a sound column, the index finds what a scan would.
pub proof fn lists_its_rows(column: Column) {
  claim if column.is_sound() {
    every code in 0..column.values.size {
      every row: Size {
        column.listed(code).has(row) == (column.codes.get(row) == code)
      }
    }
  }
}
