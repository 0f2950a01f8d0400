// The demo's tables, for other tests to share.
import ./database { Database }
import ./examples { Example }
import ./tables { Declarations, Table }
import ./values { read_row }

pub const majors_csv: Str = embed "../demo/majors.csv"
pub const students_csv: Str = embed "../demo/students.csv"
pub const courses_csv: Str = embed "../demo/courses.csv"
pub const enrollments_csv: Str = embed "../demo/enrollments.csv"

pub fn school() -> Database {
  keyed = Declarations { key: "id" }
  of_students = Declarations { ..keyed, references: [("major", "majors"), ("mentor", "students")] }
  of_enrollments = Declarations { references: [("student", "students"), ("course", "courses")] }

  var all = List<Table>()
  all.push(Table.from_csv("majors", majors_csv, keyed, all))
  all.push(Table.from_csv("students", students_csv, of_students, all))
  all.push(Table.from_csv("courses", courses_csv, keyed, all))
  all.push(Table.from_csv("enrollments", enrollments_csv, of_enrollments, all))
  Database(all)
}

pub fn examples_of(wanted: [Str], rejected: [Str]) -> List<Example> {
  wanted.map(line => Example { row: read_row(line), is_wanted: true })
    + rejected.map(line => Example { row: read_row(line), is_wanted: false })
}
