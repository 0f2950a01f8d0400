#!/bin/sh
# Very wide examples, or very many, are read in a second or so.
set -eu
. "$(dirname "$0")/helpers.sh"

# A row of 40,000 cells is rejected in 16 spellings.
printf 'name,login\nbo,bo\nCy,cy\n' > logins.csv
"$PROGRAM" --db wide import logins logins.csv
rest=$(awk 'BEGIN { for (i = 4; i < 40000; i++) printf ",bo" }')
timeout 20 "$PROGRAM" --db wide start -w "bo,bo,bo,bo$rest" -r "cy,cy,cy,cy$rest" --max-steps 0 > out
[ "$(grep '^Rejected: ' out | tr ';' '\n' | wc -l)" -eq 16 ]

# 10,000 examples are looked up in large tables.
import_school
import_members_and_staff
examples=$(awk 'BEGIN { for (i = 0; i < 10000; i++) print (i % 2 ? "-r" : "-w"), "S" i }')
timeout 20 "$PROGRAM" start $examples --max-steps 0 > out
[ "$(grep '^Rejected: ' out | tr ';' '\n' | wc -l)" -eq 5000 ]
