# Notes

## Rules that must always hold
1. Every query I'm offered returns all the rows I want, and none that's listed as rejected.
2. I'm only asked about a row that some remaining candidates return and others don't, so either
   answer rules one out, and I'm never asked what I've already said.
3. When the search stops at a limit I'm told so, and I'm never told that no query exists.
4. The simplest query that fits is shown first.
5. Once my answer or my table is acknowledged, it's still there after a kill or a power cut. A command
   that's cut short happens completely or not at all, and stopping a `search` while it's searching
   leaves my session as it was.
6. My answer counts for the question that I was shown, even if I send it twice.
7. A reference never points at a missing row, and a damaged file is reported instead of believed.
8. Two different rows are never shown as the same text in a question or among my examples.
9. A candidate with a count returns just the rows that its printed SQL does.
10. Wherever a search without counts finds a query, a search with them, on the same examples and
    limits, finds one that's no larger.
11. A skip isn't an answer. It never changes my examples or my candidates, and I don't get the question
    back while there's another row that I could be asked about.
12. Replacing an undamaged table never changes which column my references point at.
13. An empty table that I fill by one `insert` gets the same candidates as if I'd imported those rows.

## Other rules
These are the ones that neither SPEC.md nor README.md gives.

### Tables
- A column holds numbers if all its cells are decimals, dates if all are YYYY-MM-DD, and otherwise
  text. `007` is text.
- An empty cell is NULL, in a table or in an example. Blank lines in a CSV file are skipped.
- Cells are UTF-8. A file or an inserted row in another encoding is refused.
- The names of tables and columns ignore case.
- A reference points at its table's one key column, and may be empty. If an `insert` decides a key's
  kind, the references to it change in the same moment, even in a table that an earlier build saved.

### Examples
- **A typed value** is looked for in the columns that hold the wanted values of its cell, and only then
  in the rest. It's taken as typed if one of them holds it so. Otherwise it may differ in case, outer
  spaces or trailing zeros. One that's unknown or ambiguous is refused, even in a rejected row, where a
  typo would let the real row through. `insert` and `delete` don't guess at case or spaces.
- **Only a row typed after `-r` or `reject` stands for several.** It's rejected as it's read. Then each
  column that holds a cell of all the rows that stay wanted is read by itself, and gives all the values
  that the typed cell could mean. Each row that these form is an example of its own, unless it's wanted.
  They're listed in text order, cell by cell, but one that was already rejected keeps its place, and
  counts toward the limit of 16.
- `forget` first looks for the example that's listed as just what was typed, then for the one whose
  cells are those typed, and only then reads the row as `want` does. No other command reads codes such
  as `<U+0009>`. A refusal that names an example shows it as it's listed.
- A later answer or example about a row replaces an earlier one. The last wanted row can't be removed.

### Candidates
- A query is a `SELECT DISTINCT` over inner joins, with its filters joined by `AND`, and outputs no column
  twice. Results are compared as sets.
- Of queries with the same result, only the simplest is offered. Nor is one offered if it would fit
  without its count, or one of its filters or joins, inside the count or not. So with no rejected rows
  there are no filters.
- Of queries of one size, those without a count come first, then `NOT EXISTS`, `=` and the bounds. Then
  fewer comparisons with ids come first, and then more usual comparisons, inside the count or not.
- One bound is loosened at a time, and only if the query with the tightest forms needs all its filters.
  A count's N is a bound too, and is written both times with `>=` or `<=`.
- When the answers have used up the simplest candidates, we search again and say so. A query that an
  answer ruled out never comes back while that answer stands.

### Counts
- A count tests a stored row of any table that the query uses, by how many stored rows point at it
  through one declared reference. That may be a table's reference to itself, or one that the query
  also joins along. Namesakes are counted apart, identical rows each count, an empty reference counts
  for nobody, and a row that nothing points at has the count 0.
- The joins inside a count may go onward from the rows that are referred to, with filters there too. They
  follow each reference at most once, and not the one that it counts by.
- N is at least 1 in `= N` and `<= N`, and at least 2 in `>= N`.
- In a query with a count, the count is written last and every column has its table's name. A table
  that's used again gets a number, and the outer uses are named first.
- If the steps for the other queries run out, the search goes on with the counts. Whichever run out, it
  ends by saying that it reached a limit, and names the first size at which either did.
- `--counts` is `yes` in each new session, unless `start` is told otherwise.

### Questions
- Of the rows that split the candidates most evenly and aren't skipped, the question is a middle one of
  those between a bound's two forms. That goes by the bounded number, date or count, and a row with
  several values goes by the one that decides whether it's returned. The bound is the first, from the
  simplest candidate's on, with three or more such rows. Its other form needn't be on offer. With no
  such bound, the question is the middle row as the candidates list them. With over 50,000 such rows, or
  rows that each have very many joined ones, the middle is that of a sample, which is the same each time.
- **Skipped rows wait in a line,** with one place each, and a skip sends its row to the back. A row keeps
  its place while it doesn't split the candidates, through `search` and changes to the tables. It comes
  back under the number that it was last skipped by. It leaves the line when it becomes an example, by
  `want`, `reject` or an answer under any of its numbers, and `forget` doesn't put it back. `skip N` is
  refused for any number that `yes N` is, in the same words.
- After a damaged or missing session, the question numbers skip past the next multiple of 100.

### Messages and files
- A command that the program suggests repeats `--db`, unless the folder is the default one.
- A session with no candidates isn't an error, and exits with 0. If `run` has to search again, or has no
  candidates, it says on standard error how the search ended.
- Any command that opens the database removes the files that a killed one left. But while a listed
  table's file is missing, the unlisted ones stay until that table is replaced or dropped.
- A database isn't begun in a folder that has someone else's file called `catalog` or `session`.
- A session file that has gone missing after a question was asked counts as damaged.
