# Large tables for the shell scripts to share. With no #! line, this isn't run as a test.

# 50 courses, and 200,000 students who each take three.
import_school() {
  awk 'BEGIN { print "id,title"; for (i = 0; i < 50; i++) print i ",Course" i }' > courses.csv
  awk 'BEGIN { print "id,name,year"; for (i = 0; i < 200000; i++) print i ",S" i "," i % 7 }' > students.csv
  awk 'BEGIN { print "student,course"; for (i = 0; i < 600000; i++) print int(i / 3) "," i % 50 }' > enrollments.csv

  "$PROGRAM" import courses courses.csv --key id
  "$PROGRAM" import students students.csv --key id
  "$PROGRAM" import enrollments enrollments.csv --ref student=students --ref course=courses
}

# 300,000 members and 300,000 staff of the school's first course, which has one head.
import_members_and_staff() {
  awk 'BEGIN { print "name,course"; for (i = 0; i < 300000; i++) print "M" i ",0" }' > members.csv
  awk 'BEGIN { print "name,course,role"; for (i = 0; i < 300000; i++) print "T" i ",0," (i ? "tutor" : "head") }' > staff.csv
  "$PROGRAM" import members members.csv --ref course=courses
  "$PROGRAM" import staff staff.csv --ref course=courses
}
