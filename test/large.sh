#!/bin/sh
# Runs each command on 200,000 students with 600,000 enrollments, and bounds a hopeless search.
set -eu

awk 'BEGIN { print "id,title"; for (i = 0; i < 50; i++) print i ",Course" i }' > courses.csv
awk 'BEGIN { print "id,name,year"; for (i = 0; i < 200000; i++) print i ",S" i "," i % 7 }' > students.csv
awk 'BEGIN { print "student,course"; for (i = 0; i < 600000; i++) print int(i / 3) "," i % 50 }' > enrollments.csv

"$PROGRAM" import courses courses.csv --key id
"$PROGRAM" import students students.csv --key id
"$PROGRAM" import enrollments enrollments.csv --ref student=students --ref course=courses
"$PROGRAM" insert enrollments 1,49
"$PROGRAM" delete enrollments course 49
"$PROGRAM" show students | cmp - students.csv
[ "$("$PROGRAM" find s199999)" = "students.name: 1 row" ]

# These three share only Course7.
"$PROGRAM" start -w S2 -w S19 -w S199985 -r S0 -r S1 -r S3 -r S4 -r S5 -r S6 -r S20 > out
grep -q "WHERE courses.title = 'Course7'" out
[ "$("$PROGRAM" run | wc -l)" -eq 12000 ]
"$PROGRAM" skip 1 > skipped
grep -q '^Question 2: ' skipped
[ "$(sed '1,2d; /^Question /,$d' skipped)" = "$(sed '/^Question /,$d' out)" ]
"$PROGRAM" no 1 | grep -q 'That ruled out'

# With Course49 gone, some students have only two enrollments.
"$PROGRAM" start -w S16 -w S33 -w S199999 -r S0 -r S17 -r S34 -r S35 -r S199998 > out
grep -q '^   ) = 2$' out
[ "$("$PROGRAM" run | wc -l)" -eq 12000 ]

# No join pairs this student with this course, so only the step limit ends the search.
"$PROGRAM" start -w S0,Course7 --max-size 1000000000 > out
grep -q 'The search reached its step limit' out

# Each of 300,000 members is paired with the one head among 300,000 staff, in a second or two.
awk 'BEGIN { print "name,course"; for (i = 0; i < 300000; i++) print "M" i ",0" }' > members.csv
awk 'BEGIN { print "name,course,role"; for (i = 0; i < 300000; i++) print "T" i ",0," (i ? "tutor" : "head") }' > staff.csv
"$PROGRAM" import members members.csv --ref course=courses
"$PROGRAM" import staff staff.csv --ref course=courses
timeout 20 "$PROGRAM" start -w M0,T0 -r M0,T1 -r M0,T2 --max-size 3 > out
grep -q "size 3, 300,000 rows" out

# 200,000 marks in two sorted lists take 18 questions, or 19 if a sample is a little off.
awk 'BEGIN { print "name,mark"; for (j = 1; j <= 2; j++) for (i = j; i <= 200000; i += 2) print "S" i "," i }' > marks.csv
"$PROGRAM" --db marks import marks marks.csv
"$PROGRAM" --db marks start -w S200000 -w S199999 -r S1 -r S2 > out
for question in $(seq 19); do
  mark=$(sed -n 's/^   S\([0-9][0-9]*\)$/\1/p' out)
  [ -n "$mark" ] || break
  "$PROGRAM" --db marks "$([ "$mark" -ge 160000 ] && echo yes || echo no)" "$question" > out
done
grep -q '^1 candidate fits:' out
grep -q 'WHERE mark >= 160000$' out

# Six answers of a survey and a name have their queries, wherever the name is.
awk 'BEGIN { srand(1); printf "name"; for (j = 0; j < 30; j++) printf ",q" j; print ""
  for (i = 0; i < 2000; i++) { printf "P" i; for (j = 0; j < 30; j++) printf (rand() < 0.5 ? ",yes" : ",no"); print "" } }' > survey.csv
"$PROGRAM" --db survey import survey survey.csv
for at in 0 1 2 3 4 5 6; do
  examples=$(awk -F, -v at="$at" 'NR == 2 || NR == 3 { row = ""
    for (j = 0; j <= 6; j++) row = row (j ? "," : "") (j == at ? $1 : $(26 + j - (j > at))); print "-w", row }' survey.csv)
  "$PROGRAM" --db survey start $examples > out
  grep -q '^20 candidates fit' out
  grep -q '^1. size 0, 2,000 rows' out
done

# A row of 40,000 cells is rejected in 16 spellings, and 10,000 examples are read, in a second or so.
printf 'name,login\nbo,bo\nCy,cy\n' > logins.csv
"$PROGRAM" --db wide import logins logins.csv
rest=$(awk 'BEGIN { for (i = 4; i < 40000; i++) printf ",bo" }')
timeout 20 "$PROGRAM" --db wide start -w "bo,bo,bo,bo$rest" -r "cy,cy,cy,cy$rest" --max-steps 0 > out
[ "$(grep '^Rejected: ' out | tr ';' '\n' | wc -l)" -eq 16 ]

examples=$(awk 'BEGIN { for (i = 0; i < 10000; i++) print (i % 2 ? "-r" : "-w"), "S" i }')
timeout 20 "$PROGRAM" start $examples --max-steps 0 > out
[ "$(grep '^Rejected: ' out | tr ';' '\n' | wc -l)" -eq 5000 ]
