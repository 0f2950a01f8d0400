import ./query { Comparison, Join, Test }
import ./school { school }
import ./tables { Declarations, Table }

fn filter_on(node: Size, column: Size, comparison: Comparison, code: Size) -> Filter {
  Filter { place: Place { node, column }, comparison, code }
}

test "a table that's joined to itself gets an alias" {
  db = school()
  to_major = Join { parent: 0, link: 4 }
  to_mentor = Join { parent: 0, link: 6 }
  query = Query {
    root: 3,
    joins: [to_major, to_mentor],
    output: [Place { node: 0, column: 1 }, Place { node: 1, column: 1 }],
    filters: [filter_on(2, 3, :at_least, 1), filter_on(2, 5, :equals, null_code)],
  }

  expect sql_lines(db, query) == [
    "SELECT DISTINCT students.name, majors.name",
    "FROM students",
    "JOIN majors ON majors.id = students.major",
    "JOIN students AS students_2 ON students_2.id = students.mentor",
    "WHERE students_2.gpa >= 2.5",
    "AND students_2.mentor IS NULL",
  ]
  expect query.size_in(db) == 4
}

test "a count comes last, and its tables are named after the outer ones" {
  db = school()
  count = Count {
    node: 0,
    link: 1,
    joins: [Join { parent: 0, link: 2 }],
    filters: [filter_on(1, 1, :equals, 2)],
    test: :at_most,
    number: 3,
  }

  query = Query {
    root: 3,
    joins: [Join { parent: 0, link: 1 }],
    output: [Place { node: 0, column: 1 }],
    filters: [filter_on(1, 2, :at_least, 1)],
    count,
  }

  expect sql_lines(db, query) == [
    "SELECT DISTINCT students.name",
    "FROM students",
    "JOIN enrollments ON enrollments.student = students.id",
    "WHERE enrollments.mark >= 55",
    "AND (",
    "  SELECT COUNT(*)",
    "  FROM enrollments AS enrollments_2",
    "  JOIN courses ON courses.id = enrollments_2.course",
    "  WHERE enrollments_2.student = students.id",
    "  AND courses.title = 'Databases'",
    ") <= 3",
  ]
  expect query.size_in(db) == 6
}

test "a count along a table's reference to itself tells its two uses apart" {
  db = school()
  query = Query {
    root: 3,
    output: [Place { node: 0, column: 1 }],
    count: Count { node: 0, link: 7 },
  }

  expect sql_lines(db, query) == [
    "SELECT DISTINCT students.name",
    "FROM students",
    "WHERE NOT EXISTS (",
    "  SELECT 1",
    "  FROM students AS students_2",
    "  WHERE students_2.mentor = students.id",
    ")",
  ]
  expect query.size_in(db) == 1
}

fn counting(test: Test, filters: List<Filter>) -> Query {
  Query { root: 3, count: Count { node: 0, link: 1, filters, test, number: test.lowest } }
}

test "of one size, no count comes first, and then NOT EXISTS, = and the bounds" {
  db = school()
  (low, lower) = (filter_on(0, 2, :at_most, 1), filter_on(0, 2, :below, 2))
  in_order = [
    Query { root: 3, filters: [filter_on(0, 0, :differs, 1), filter_on(0, 1, :differs, 1)] },
    counting(:not_exists, [low, low]),
    counting(:not_exists, [low, lower]),
    counting(:not_exists, [filter_on(0, 1, :equals, 1)]),
    counting(:exactly, [lower]),
    counting(each(Test.at_least, Test.at_most), [low]),
    counting(each(Test.at_least, Test.at_most), [lower]),
  ]

  ranks = in_order.map(query => query.rank(db))
  expect ranks.all(rank => rank.size == 3)
  for at in 1..ranks.size { expect ranks[at - 1] < ranks[at] }
}

test "a comparison with an id number counts double" {
  db = school()
  expect Query { root: 3, filters: [filter_on(0, 0, :at_most, 2)] }.size_in(db) == 2
  expect Query { root: 3, filters: [filter_on(0, 4, :equals, 1)] }.size_in(db) == 2
  expect Query { root: 3, filters: [filter_on(0, 2, :equals, 1)] }.size_in(db) == 1
}

test "awkward names and values are quoted" {
  text = "Order,\"2 \"\"x\"\"\"\n\"it's\nlate\",\n"
  db = Database([Table.from_csv("my table", text, Declarations {}, [])])
  query = Query {
    root: 0,
    output: [Place { node: 0, column: 1 }],
    filters: [filter_on(0, 0, :differs, 1), filter_on(0, 1, :differs, null_code)],
  }

  expect sql_lines(db, query) == [
    `SELECT DISTINCT "2 ""x"""`,
    `FROM "my table"`,
    `WHERE "Order" <> 'it''s' || char(10) || 'late'`,
    `AND "2 ""x""" IS NOT NULL`,
  ]
}
