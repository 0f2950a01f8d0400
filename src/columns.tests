table Sample | cell: Str {
  empty      | ""
  negative   | "-3"
  fraction   | "2.5"
  nine       | "9"
  ten        | "10"
}

test "the index finds what a scan finds" (samples: List<Sample>) {
  cells: List<Text> = samples.map(sample => "{sample.cell}")
  column = Column("n", each(Kind.number, Kind.text), cells)

  for row, cell in cells { expect column.cell(row) == cell }

  for value in ["", "-3", "2.5", "9", "10", "2.50", "absent"] {
    var scanned = List<Size>()
    for row, cell in cells {
      if cell == value { scanned.push(row) }
    }

    expect column.rows_with(value) == scanned
  }
}

test "codes follow the order of the column's kind" {
  expect Column("n", :number, ["10", "9", "-3"]).values == ["", "-3", "9", "10"]
  expect Column("n", :text, ["10", "9", ""]).values == ["", "10", "9"]
}
