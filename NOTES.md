# Notes

## Rules that must always hold
1. Every query I'm offered returns all the rows I want, and none that's listed as rejected.
2. I'm only asked about a row that some remaining candidates return and others don't, so either
   answer rules one out, and I'm never asked what I've already said.
3. When the search stops at a limit I'm told so, and I'm never told that no query exists.
4. The simplest query that fits is shown first.
5. Once my answer or my table is acknowledged, it's still there after a kill or a power cut. A command
   that's cut short happens completely or not at all.
6. My answer counts for the question that I was shown, even if I send it twice.
7. A reference never points at a missing row, and a damaged file is reported instead of believed.
8. Two different rows are never shown as the same text in a question or among my examples.
9. A candidate with a count returns just the rows that its printed SQL does.
10. Wherever a search without counts finds a query, a search with them, on the same examples and
    limits, finds one that's no larger.
11. A skip isn't an answer. It never changes my examples or my candidates.
12. I don't get a skipped question back while there's another row that I could be asked about.
13. Replacing an undamaged table never changes which column my references point at.
14. An empty table that I fill by one `insert` gets the same candidates as if I'd imported those rows.
15. Stopping a `search` while it's searching leaves my session as it was.

## Other rules
- A column holds numbers if all its cells are decimals, dates if all are YYYY-MM-DD, and otherwise
  text. `007` is text. Only numbers and dates get range filters.
- Numbers are exact, and lose their trailing zeros: `3.50` is stored as `3.5`. `--text` prevents that.
- An empty cell is NULL. An empty cell in an example matches NULL. Blank lines in a CSV file are skipped.
- Cells are UTF-8. A file or an inserted row in another encoding is refused.
- A reference points at its table's one key column, takes that column's kind, and may be empty. If an
  `insert` decides a key's kind, the references to it change in the same moment, even in a table that
  an earlier build saved.
- While another table refers to an empty one, replacing that with rows whose keys are numbers is
  refused, because the reference is text. Inserting those rows works.
- The names of tables and columns ignore case.
- A value in an example is looked for in the columns that hold the wanted values of its cell, and only
  then in the rest. It's taken as typed if one of them holds it so. Otherwise it may differ in case,
  outer spaces or trailing zeros. One that's unknown or ambiguous is refused, even in a rejected row,
  where a typo would let the real row through. `insert` and `delete` don't guess at case or spaces.
- A row typed after `-r` or `reject` is rejected as it's read, and also in each spelling that could be
  offered. For each cell, every column that holds that cell of all the wanted rows is read by itself,
  by the rule above, and gives all the values that it could mean. Each row that these form is an
  example of its own, unless it's wanted. If `reject` takes back a wanted row, the columns are those
  of the rows that are still wanted.
- The rows that one typed row rejects are listed in text order, cell by cell, but one that was already
  rejected keeps its place. If they're more than 16, the command is refused as ambiguous. That counts
  those already rejected, and not those that stay wanted.
- A typed value can lose its trailing zeros but never gains any, so `-r 3.5` leaves the text `3.50` alone.
- A wanted row, the answer to a question and a row to `forget` are each one exact row.
- An example keeps the spelling that it's listed with, even if the wanted rows later come from another
  column. When the tables change, the examples are kept as they're listed, and the search is redone.
- A row in a question or among the examples is shown as a line of CSV, with the marks that README.md
  lists. A cell that holds a semicolon is in double quotes. A refusal that names an example shows it
  in the same way.
- `forget` first looks for the example that's listed as just what was typed, then for the one whose
  cells are those typed, and only then reads the row as `want` does. No other command reads codes.
- The queries that are searched are `SELECT DISTINCT` over inner joins along declared references, with
  filters joined by `AND`, and at most one count. There is no `OR`, `IN`, sum, average, grouping or
  arithmetic.
- A count tests a stored row of any table that the query uses, by how many stored rows point at it
  through one declared reference. That may be a table's reference to itself, or one that the query
  also joins along. Namesakes are counted apart, identical rows each count, an empty reference counts
  for nobody, and a row that nothing points at has the count 0.
- The counted rows may have filters, and may be joined to the rows that they refer to, and those
  onward, with filters there too. Inside the count, each reference is followed at most once, and the
  one that it counts by isn't joined along.
- A count's tests are `NOT EXISTS`, of size 1, and `= N` and `<= N` from 1 and `>= N` from 2, of size 2.
  The joins and filters inside add their usual sizes.
- Of queries of one size, those without a count come first, then `NOT EXISTS`, `=` and the bounds. Then
  fewer comparisons with ids come first, and then more usual comparisons, inside the count or not.
- In a query with a count, the count is written last and every column has its table's name. A table
  that's used again gets a number, and the outer uses are named first.
- Queries with a count have an allowance of their own, as large as the step limit. If either allowance
  runs out, the search goes on with the other, and ends by saying that it reached a limit. The ending
  names the first size at which either ran out.
- `--counts` is `yes` unless `start` is told otherwise, and is kept with the session until `search`
  changes it. A session that was saved before there were counts opens with `no`.
- When the answers have used up the simplest candidates, we search again and say so. A new search may
  add candidates, and may leave out one that still fits. A query that an answer ruled out never comes
  back while that answer stands.
- Rows are compared as sets, so order and duplicates don't count. No query outputs a column twice.
- Of queries with the same result, only the simplest is offered. Nor is one offered if it would fit
  without its count, or one of its filters or joins, inside the count or not. So with no rejected rows
  there are no filters.
- A bound is offered in its tightest and its loosest form, and questions close the gap. So is a count's
  N, written both times with `>=` or `<=`. One bound is loosened at a time, and only if the query with
  the tightest forms needs all its filters.
- Of the rows that split the candidates most evenly and aren't skipped, the question is a middle one of
  those between a bound's two forms. That goes by the bounded number, date or count, and a row with
  several values goes by the one that decides whether it's returned. The bound is the first, from the
  simplest candidate's on, with three or more such rows. Its other form needn't be on offer. With no
  such bound, the question is the middle row as the candidates list them.
- With over 50,000 such rows, or rows that each have very many joined ones, the middle is that of a
  sample, which is the same each time.
- Question numbers go on from one session to the next. An answer to an earlier session's question is
  refused. After a damaged or missing session, the numbers skip past the next multiple of 100.
- The question is chosen among the rows that aren't skipped. Once none of those splits the candidates,
  the skipped questions come back under their own numbers, the one skipped longest ago first. Skipping
  one again sends it to the back.
- A skipped question only comes back while its row splits the candidates (rule 2). Meanwhile it keeps
  its place, and can still be answered by its number.
- `skip N` is refused for any number that `yes N` is, in the same words, and if the question's row is
  an example. Any other question of the session can be skipped, even if it isn't the one on show.
- `want` or `reject` of a skipped row ends its skip, as an answer does. If that example is then
  forgotten, the row is asked about like any other.
- A row that was asked about under two numbers has one place in the line. It comes back under the
  number that it was last skipped by, and an answer to either number ends the skip.
- Skips are kept with the session, through `search` and changes to the tables. `start` begins with
  none, and so does a session that was saved before there were skips.
- A later answer or example about a row replaces an earlier one. The last wanted row can't be removed.
- A command that the program suggests repeats `--db`, unless the folder is the default one.
- A session with no candidates isn't an error, and exits with 0.
- If `run` has to search again, or has no candidates, it says on standard error how the search ended.
- Any command that opens the database removes the files that a killed one left in its folder, and any
  table's file that the catalog doesn't list. But while a listed table's file is missing, the other
  table files stay until that table is replaced or dropped.
- A database isn't begun in a folder that has someone else's file called `catalog` or `session`.
- A session file that has gone missing after a question was asked counts as damaged.
- One damaged table can be replaced by `import --replace`, and a damaged session by `start`. Two damaged
  tables aren't repaired in place. `show` still prints the rest, to be imported into a new folder.
