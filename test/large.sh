#!/bin/sh
# Runs each command on 200,000 students with 600,000 enrollments, and bounds a hopeless search.
set -eu
. "$(dirname "$0")/helpers.sh"

import_school
"$PROGRAM" insert enrollments 1,49
"$PROGRAM" delete enrollments course 49
"$PROGRAM" show students | cmp - students.csv
[ "$("$PROGRAM" find s199999)" = "students.name: 1 row" ]

# These three share only Course7.
"$PROGRAM" start -w S2 -w S19 -w S199985 -r S0 -r S1 -r S3 -r S4 -r S5 -r S6 -r S20 > out
grep -q "WHERE courses.title = 'Course7'" out
[ "$("$PROGRAM" run | wc -l)" -eq 12000 ]
"$PROGRAM" skip 1 > skipped
grep -q '^Question 2: ' skipped
[ "$(sed '1,2d; /^Question /,$d' skipped)" = "$(sed '/^Question /,$d' out)" ]
"$PROGRAM" no 1 | grep -q 'That ruled out'

# With Course49 gone, some students have only two enrollments.
"$PROGRAM" start -w S16 -w S33 -w S199999 -r S0 -r S17 -r S34 -r S35 -r S199998 > out
grep -q '^   ) = 2$' out
[ "$("$PROGRAM" run | wc -l)" -eq 12000 ]

# No join pairs this student with this course, so only the step limit ends the search.
"$PROGRAM" start -w S0,Course7 --max-size 1000000000 > out
grep -q 'The search reached its step limit' out
