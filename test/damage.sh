#!/bin/sh
# Damages a real database's files, and checks that each is reported and can be recovered from.
set -eu

expect_damage() {
  code=0
  "$PROGRAM" "$@" > out 2> err || code=$?
  [ "$code" = 3 ] && [ ! -s out ] && grep -q 'is damaged or missing' err && return
  echo "$*: expected a report of damage, but got exit code $code: $(cat out err)"
  exit 1
}

printf 'name\nAnn\nBo\n' > people.csv
"$PROGRAM" import people people.csv
table=$(ls qfe-data/table-*)

# A changed value still decodes, so only the checksum can catch it.
LC_ALL=C sed 's/Ann/Amy/' "$table" > changed
cp changed "$table"
expect_damage show people

rm "$table"
expect_damage tables
"$PROGRAM" import people people.csv --replace
"$PROGRAM" show people | diff people.csv -

# A change leaves no old table file behind, and removes no file of anyone else's.
touch qfe-data/table-notes
"$PROGRAM" insert people Cy
rm qfe-data/table-notes
[ "$(ls qfe-data/table-* | wc -l)" = 1 ]

# A change is kept even if its message can't be printed.
code=0
"$PROGRAM" insert people Dee > /dev/full 2> err || code=$?
[ "$code" = 3 ]
"$PROGRAM" show people | grep -qx Dee

# Two damaged tables aren't repaired in place, but the rest can still be shown.
"$PROGRAM" --db two import first people.csv
"$PROGRAM" --db two import second people.csv
damaged=$(ls two/table-*)
"$PROGRAM" --db two import third people.csv
for file in $damaged; do echo more >> "$file"; done
expect_damage --db two import first people.csv --replace
expect_damage --db two drop second
"$PROGRAM" --db two show third | diff people.csv -

# Without its catalog the database isn't taken for a new one, whose first change would erase it.
rm qfe-data/catalog
expect_damage import others people.csv
ls qfe-data/table-* > /dev/null
