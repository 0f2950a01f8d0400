// Columns may spell the same value differently, as 3.5 and 3.50. A query could take its rows from
// any column that holds the wanted values, so a typed row is rejected in the spellings of them all.
import ./database { ColumnId, Database }
import ./refusal { refusal }
import ./shapes { likely_columns }
import ./values { Row, show_row }

const max_spellings = 16

// Returns the stored rows that are rejected by typing these.
pub fn rows_to_reject(db: Database, typed: [Row], wanted: [Row]) -> List<Row> {
  for_wanted = giving_columns(db, wanted)
  var rows = List<Row>()
  for at, reading in db.recognize_rows(typed, wanted) {
    // If she has changed her mind about a wanted row, more columns may give the rest.
    columns = if wanted.has(reading) {
      giving_columns(db, wanted.filter(row => row != reading))
    } else {
      copy for_wanted
    }

    // No query gives a row of another width, and the session says what's wrong with it.
    if columns.size != reading.size {
      rows.push(reading)
      continue
    }

    spellings = List.filled_by(columns.size, cell => db.spellings(typed[at][cell], columns[cell]))
    spelled = rows_meant(reading, spellings, wanted) else fail refusal(
      "{show_row(typed[at])} is ambiguous, since it could be more than {max_spellings} rows"
    )

    rows.append(spelled)
  }

  rows
}

// Returns the columns that could give each cell of the rows, if there are rows of just one width.
fn giving_columns(db: Database, wanted: [Row]) -> List<List<ColumnId>> {
  first = wanted.first() else return []
  if wanted.all(row => row.size == first.size) { likely_columns(db, wanted) } else { [] }
}

// Returns the reading and the other rows that the spellings form, or none if those are too many.
fn rows_meant(reading: Row, spellings: [List<Text>], wanted: [Row]) -> List<Row>? {
  claim if result is some(rows) {
    rows.size <= 16 and every row: Row {
      rows.has(row) == (row == reading or (is_formed(row, spellings) and not wanted.has(row)))
    }
  }

  var rows = try rows_formed(spellings, limit: max_spellings + wanted.size)
  rows.retain(row => not wanted.has(row))
  rows.push_unique(reading)
  if rows.size > max_spellings { none } else { rows.sorted() }
}

spec fn is_formed(row: [Text], spellings: [List<Text>]) -> Bool {
  row.size == spellings.size and every at, cell in row { spellings[at].has(cell) }
}

// A wide row can have far too many to list, so this returns none as soon as they pass the limit.
fn rows_formed(spellings: [List<Text>], limit: Int) -> List<Row>? {
  claim if result is some(rows) {
    every row: Row { rows.has(row) == is_formed(row, spellings) }
  }

  if spellings.any(values => values.is_empty()) { return [] }

  var rows: List<Row> = [[]]
  for at, values in spellings {
    invariant every row: Row { rows.has(row) == is_formed(row, spellings[..at]) }

    if rows.size * values.size > limit { return none }
    rows = extended(rows, values)
  }

  rows
}

// Returns each row followed by each value.
fn extended(take rows: List<Row>, values: [Text]) -> List<Row> {
  claim every row: Row {
    result.has(row)
      == (row.last() is some(value) and values.has(value) and (old rows).has(row[..row.size - 1]))
  }

  // Most cells have one spelling, and copying the rows for each would make a wide one slow.
  if values is [only] {
    for edit row in rows { row.push(only) }
    return rows
  }

  rows.flat_map(row => values.map(value => row + [value]))
}
