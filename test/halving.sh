#!/bin/sh
# 200,000 marks in two sorted lists take 18 questions, or 19 if a sample is a little off.
set -eu

awk 'BEGIN { print "name,mark"; for (j = 1; j <= 2; j++) for (i = j; i <= 200000; i += 2) print "S" i "," i }' > marks.csv
"$PROGRAM" import marks marks.csv
"$PROGRAM" start -w S200000 -w S199999 -r S1 -r S2 > out
for question in $(seq 19); do
  mark=$(sed -n 's/^   S\([0-9][0-9]*\)$/\1/p' out)
  [ -n "$mark" ] || break
  "$PROGRAM" "$([ "$mark" -ge 160000 ] && echo yes || echo no)" "$question" > out
done
grep -q '^1 candidate fits:' out
grep -q 'WHERE mark >= 160000$' out
