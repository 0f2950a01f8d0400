import ./query { Comparison, Join }
import ./school { school }
import ./tables { Declarations, Table }

fn filter_on(node: Size, column: Size, comparison: Comparison, code: Size) -> Filter {
  Filter { place: Place { node, column }, comparison, code }
}

test "a table that's joined to itself gets an alias" {
  db = school()
  to_major = Join { parent: 0, link: 4 }
  to_mentor = Join { parent: 0, link: 6 }
  query = Query {
    root: 3,
    joins: [to_major, to_mentor],
    output: [Place { node: 0, column: 1 }, Place { node: 1, column: 1 }],
    filters: [filter_on(2, 3, :at_least, 1), filter_on(2, 5, :equals, null_code)],
  }

  expect sql_lines(db, query) == [
    "SELECT DISTINCT students.name, majors.name",
    "FROM students",
    "JOIN majors ON majors.id = students.major",
    "JOIN students AS students_2 ON students_2.id = students.mentor",
    "WHERE students_2.gpa >= 2.5",
    "AND students_2.mentor IS NULL",
  ]
  expect query.size_in(db) == 4
}

test "a comparison with an id number counts double" {
  db = school()
  expect Query { root: 3, filters: [filter_on(0, 0, :at_most, 2)] }.size_in(db) == 2
  expect Query { root: 3, filters: [filter_on(0, 4, :equals, 1)] }.size_in(db) == 2
  expect Query { root: 3, filters: [filter_on(0, 2, :equals, 1)] }.size_in(db) == 1
}

test "awkward names and values are quoted" {
  text = "Order,\"2 \"\"x\"\"\"\n\"it's\nlate\",\n"
  db = Database([Table.from_csv("my table", text, Declarations {}, [])])
  query = Query {
    root: 0,
    output: [Place { node: 0, column: 1 }],
    filters: [filter_on(0, 0, :differs, 1), filter_on(0, 1, :differs, null_code)],
  }

  expect sql_lines(db, query) == [
    `SELECT DISTINCT "2 ""x"""`,
    `FROM "my table"`,
    `WHERE "Order" <> 'it''s' || char(10) || 'late'`,
    `AND "2 ""x""" IS NOT NULL`,
  ]
}
