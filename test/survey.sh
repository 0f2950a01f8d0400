#!/bin/sh
# Six answers of a survey and a name have their queries, wherever the name is.
set -eu

awk 'BEGIN { srand(1); printf "name"; for (j = 0; j < 30; j++) printf ",q" j; print ""
  for (i = 0; i < 2000; i++) { printf "P" i; for (j = 0; j < 30; j++) printf (rand() < 0.5 ? ",yes" : ",no"); print "" } }' > survey.csv
"$PROGRAM" import survey survey.csv
for at in 0 1 2 3 4 5 6; do
  examples=$(awk -F, -v at="$at" 'NR == 2 || NR == 3 { row = ""
    for (j = 0; j <= 6; j++) row = row (j ? "," : "") (j == at ? $1 : $(26 + j - (j > at))); print "-w", row }' survey.csv)
  "$PROGRAM" start $examples > out
  grep -q '^20 candidates fit' out
  grep -q '^1. size 0, 2,000 rows' out
done
