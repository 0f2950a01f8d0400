// The rows that a student has said she wants, or doesn't.
import ./values { Row }

pub data Example { row: Row, is_wanted: Bool }

pub fn wanted_rows(examples: [Example]) -> List<Row> {
  examples.filter(example => example.is_wanted).map(example => copy example.row)
}

pub fn rejected_rows(examples: [Example]) -> List<Row> {
  examples.filter(example => not example.is_wanted).map(example => copy example.row)
}
