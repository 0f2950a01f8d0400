# qfe: a query from examples

qfe is for a student who knows which rows she wants from her tables, but would rather not type the SQL,
perhaps because she's on a phone. You give it a few rows that you want and a few that you don't. It finds
small queries that fit, shows the simplest, and asks about a row on which they disagree. The tables and
the session are kept in files, so you can stop at any moment and go on later.

## Try it

Build the program with `stet build -o qfe`, and import the demo's tables. `--key` names the column that
identifies a row, and `--ref` says that a column holds another table's keys.

    $ ./qfe import majors demo/majors.csv --key id
    Imported 3 rows into majors.
    $ ./qfe import students demo/students.csv --key id --ref major=majors --ref mentor=students
    Imported 10 rows into students.
    $ ./qfe import courses demo/courses.csv --key id
    Imported 4 rows into courses.
    $ ./qfe import enrollments demo/enrollments.csv --ref student=students --ref course=courses
    Imported 14 rows into enrollments.

Say that you're after the Computing students. Name some that you want with `-w`, and some that you
reject with `-r`. Here `...` stands for lines that are left out.

    $ ./qfe start -w ann -w bo -w hal -r cy -r dee -r eli
    Wanted: Ann; Bo; Hal
    Rejected: Cy; Dee; Eli

    9 candidates fit. The simplest 3:

    1. size 2, 4 rows
       SELECT DISTINCT students.name
       FROM students
       JOIN majors ON majors.id = students.major
       WHERE majors.name = 'Computing'
    ...
    Question 1: do you want this row?
       Gus
    Answer with `qfe yes 1` or `qfe no 1`.

Each answer rules some candidates out. `run` prints the first one's rows, and you can stop as soon as
those look right.

    $ ./qfe no 1
    Noted. That ruled out 5 candidates.
    ...
    $ ./qfe run
    Ann
    Bo
    Hal
    Jo

## Commands

| Command | What it does |
|-|-|
| `start -w ROW -r ROW` | Begins a session in place of the last one. Repeat `-w` and `-r` for more rows |
| `yes N`, `no N` | Answers question N |
| `skip N` | Puts question N off until after the others |
| `ask` | Asks one question after another. Type `y`, `n`, `s` to skip or `q` to quit |
| `want ROW`, `reject ROW`, `forget ROW` | Adds an example, or takes one back |
| `status [--all]`, `run [N]` | Shows the candidates and the question, or candidate N's rows |
| `search --max-size N --max-steps N --counts yes\|no` | Searches again with other limits. `start` takes them too |
| `import TABLE FILE` | Stores a CSV file. It takes `--key COLUMN`, `--ref COLUMN=TABLE`, `--text COLUMN` and `--replace` |
| `insert TABLE ROW...`, `delete TABLE COLUMN VALUE`, `drop TABLE` | Changes a table |
| `tables`, `show TABLE`, `find VALUE` | Lists the tables, prints one, or says which columns hold a value |

The database is the folder `qfe-data`, unless each command is given `--db FOLDER`. The exit code is 1
for a refused request, 2 for a wrong command line, and 3 for a file that failed or is damaged. A change
is kept even if its message can't be printed, so look before you repeat one that ended with that error.

## Examples and questions

A row of several cells is a line of CSV, as in `./qfe start -w ann,databases -r ann,statistics`.

Question numbers go on from one session to the next, so use the number that you were shown. If you don't
know whether you want the row, skip the question. It comes back under the same number once there's no
other row to ask about, if the candidates still disagree on it. You can answer it by that number at any
time.

If a small query happens to fit your examples, the questions can end before yours is reached. Correct
one of its rows with `want` or `reject`, and they go on.

A row that you reject by typing it is rejected in every spelling that could be offered. If your prices
are in one column as numbers and in another as text, `-r 3.50` lists both `3.5` and `3.50` as rejected,
and `forget` takes back one at a time. Zeros are dropped but never added, so `-r 3.5` leaves the text
`3.50` alone.

Questions and examples show what you couldn't otherwise see:
- A cell that begins or ends with a space is in double quotes, as `"Ann "`. So is one that holds a
  semicolon, as `"a; b"`, since that's what goes between examples.
- A control character, a line or paragraph separator, a direction mark, a no-break space or a
  zero-width space is shown by its code, as in `Ann<U+0009>`. A `<` of your own before `U+` is shown as
  `<U+003C>`.

`forget` takes an example just as it's listed, as in `./qfe forget 'Ann<U+0009>'`. The SQL, `run` and
`show` don't use these marks.

## Tables

A column holds numbers, dates or text, and only numbers and dates get bounds such as `mark >= 80`.
Numbers are exact, however long they are. A column given `--text` stays text, and a reference always has
its key's kind.

A column that has never held a value takes its kind from the first `insert` that gives it any, as `import`
would from those rows, and then keeps it. Until then, `tables` calls it text. Tables that earlier versions
saved keep their kinds.

While another table refers to a table, `import --replace` has to give it a key of the same name, ignoring
case. To change the key, first drop the tables that refer to it, or import them without that `--ref`.

## How it searches

The value index finds the columns that hold the wanted values. Declared references connect them, each
at most once in a query. Filters (`=`, `<>`, `<`, `<=`, `>`, `>=`, `IS NULL`, `IS NOT NULL`) come from
the values in the stored rows behind the examples.

A query may also have one **count**, which tests a row by how many rows refer to it: `NOT EXISTS`,
`= N`, `<= N` or `>= N`. The counted rows may have filters, and be joined to the rows that they refer
to. So it finds the students who take nothing, who take five or more courses, or who never failed:

    SELECT DISTINCT students.name
    FROM students
    WHERE NOT EXISTS (
      SELECT 1
      FROM enrollments
      WHERE enrollments.student = students.id
      AND enrollments.mark <= 45
    )

If you haven't learned subqueries yet, give `start` or `search` the option `--counts no`. It's kept
with the session.

A query's **size** counts 1 for each join and filter, but 2 for a comparison with an id number.
`NOT EXISTS` adds 1 and any other count 2, besides the joins and filters inside it. Sizes
are tried from 0 up. The search stops one size past the first that fits, or at a limit on its
candidates, its size or its steps, and it always says which. Queries with a count get as many steps
again, and if those run out the search goes on without them. Long cells in a result count as more steps,
so the step limit bounds memory as well as time.

A bound comes in its tightest and loosest forms, such as `mark >= 999` and `mark > 2`. A question splits
the candidates as evenly as it can, and then halves the rows between those forms by their marks. So 1,000
rows take about 10 questions, in whatever order they're stored.

You can call off a long `search` with Ctrl-C. The session keeps its old limits and `--counts` until the
search has finished. Answers and examples are saved before any search.

## Limits

**Searching**
- `OR`, `IN`, sums, averages, grouping and arithmetic aren't searched for.
- Unless you give other limits, a search tries sizes up to 5, and has 200,000,000 steps. It offers at
  most 20 candidates.
- A `start` that you stop keeps its limits, so the next command begins the same search again. `search`
  with lower limits gets you out.
- After a search that reached its step limit, `status` may ask another question than the command before
  it did. You can answer either.

**Examples**
- An example keeps the spelling that it's listed with when a table is imported again, or when the wanted
  rows move to another column. So a row that you rejected can come back in another spelling.
- A rejected row that could mean more than 16 rows is refused as ambiguous.
- A soft hyphen and U+FEFF aren't marked. Nor are other kinds of space than those above, or letters that
  merely resemble each other, such as a Latin and a Cyrillic `A`.

**Tables**
- A number loses its trailing zeros. Without `--text`, `1.10` is stored as `1.1`, and `delete` then takes
  both. So give `--text` for versions and codes.
- `import --replace` keeps no key or reference that isn't given again.
- While another table refers to an empty one, replacing that with numeric keys is refused, because the
  reference is text. Inserting the rows works.

**Running the printed SQL elsewhere**
- The SQL needs typed columns, which SQLite's own `.import` doesn't give. Create the tables first.
- SQLite rounds numbers to about 16 digits, so on very long ones it can get other rows. It refuses a value
  that holds about 500 line breaks or other control characters.

**The folder**
- **Back up and restore the folder as a whole.** A table's file that the catalog doesn't list is removed,
  so putting back just an old catalog can lose a table. An old session loses your later answers.
- `import --replace` repairs one damaged table, and `start` a damaged session. A damaged table's old key
  can't be read, so take care to give it the same one.
- A damaged catalog, or two damaged tables, can't be repaired in place. If the catalog is whole, `show`
  still prints the other tables, which you can import into a new folder.
- A suggested command misses a folder whose name isn't UTF-8. One in a refusal also misses a folder whose
  name has a direction mark.

**Time and memory**
- Each command reads all the tables into memory, and a change rewrites its table. With 400,000 rows an
  answer usually takes a few tenths of a second, and with 4 million about 2 seconds.
- On 4 million rows of five columns, `status` takes 1.3 GB and `insert` 3 GB. Examples in the wrong case
  are slower there, and the step limit doesn't bound that.

## What's proved and what's tested

The numbers are those of the rules in NOTES.md. A query's *result* is defined in `src/meaning.stet`,
apart from the code that runs queries.

**Proved:**
- **Results (1, 9).** Running a query gives every row of its result and no other, with or without a
  count. A count is of the stored rows that refer to the tested row and pass the joins and filters
  inside it. Every query that's offered returns all the wanted rows and none of the rejected ones, on
  the tables that the command read. A new session keeps every example that it's given.
- **Spellings.** A row that you reject by typing it stands for the row that it's read as, and for every
  other combination of its cells' spellings that you don't want. It stands for no others. Finding the
  spellings is only tested.
- **Questions (2).** Some candidate returns a question's row and another doesn't, and that row isn't
  already an example. There's a question whenever two candidates disagree.
- **Answers (2).** An answer rules out every candidate that disagrees with it. Unless the search is run
  again, all the others stay and none is added. On unchanged tables, an answer doesn't cause a new
  search while the first candidate and another still fit.
- **Skips (11).** A skip changes no example and no candidate. A skipped row only comes back when
  you've skipped every row that the candidates disagree on, and then under the number that you skipped
  it by. You can skip just those questions of this session whose rows aren't examples. A row stops being
  skipped when it becomes an example, and not through a search or an example of another row. A new
  session has no skips.
- **Limits (3).** A session keeps the reason that its last search stopped. It searches again if the
  tables or the limits change, or an example is taken back. With no candidates, the reason is always a
  limit. A search that runs out of steps, for counts or for other queries, is never said to have
  finished. One that does finish has looked for counts at each size too, if they're allowed and there's
  a reference and a rejected row. With `--counts no`, it never looks for them.
- **Order (4).** No candidate is smaller than one before it, and no two have the same result. That the
  search misses no smaller query is only tested.
- **Saving (5).** The session is saved, and synced, before the candidates are worked out from it,
  apart from the limits given to `search`. That command saves no session until it has finished searching.
  A change to the tables only removes a file once a catalog that doesn't list it has been saved.
- **Question numbers (6).** A question is saved before it's shown. It keeps its number, and a new
  session's numbers follow the last one's. An answer counts for the row that was asked under its number,
  and is refused if that was in an earlier session. Sending it twice changes nothing, and it removes no
  example of another row. The command `yes` is never taken for `no`, or `no` for `yes`. A row that's
  forgotten is no longer an example.
- **Tables (7).** Each table that's saved has an index that finds just what a scan would, so that joins
  and filters compare the stored cells. A table isn't written until the references have been checked.
  If they pass, each cell of a reference is empty or is the key of a row.
- **Replacing (12).** If another table refers to an undamaged table, `import` only replaces it with one
  whose key has the same name. That other replacements are accepted is only tested.

**Where the proofs stop:**
- They cover what a session does with what it's told, and little of the commands around it. It's only
  tested that each command, even `yes` or `no`, passes on what you typed. So is the printing: that you
  see the session's candidates in order, its question and why its search stopped, and that `run N`
  prints candidate N.
- They don't rule out a panic or a search that never ends.
- They assume that a file is read back as it was saved. A table's index isn't checked again when it's
  loaded.
- A change to the tables is noticed by a checksum of them. That this changes exactly when they do is
  only tested.
- They show that cells have a consistent order, but not that it's the right one for numbers and dates.
  They assume that a range filter's bound isn't NULL.
- A new search may leave out a candidate that agreed with every answer.

**Checked on every call:**
- A query is run on the whole database before it's offered, and is left out unless it fits. So rule 1
  doesn't depend on how the search proposes queries.
- A typed row that would reject more than 16 rows is refused.
- A query's joins form a tree over the right tables, as do those inside its count, and the count's
  reference points at the table that it tests. Otherwise running it panics.
- Keys and references are checked at each change, and references again when all the tables are read.
- A file's checksum is checked each time that it's read.

**Only tested:**
- SQLite gets the same rows from the printed SQL, within the limits above (9).
- No message says that no query exists (3), the number in "That ruled out" is right, and a suggested
  command reaches the same database.
- A typed row that would reject 16 rows or fewer isn't refused as too many.
- Two different rows are never shown as the same text (8), and `forget` takes an example as it's listed.
- The search finds a smallest fitting query when one is within its limits. It's compared with trying
  every query on small databases. Candidates of one size come in the right order, a candidate needs its
  count and all that's inside it, and a bound comes in its tightest and loosest forms.
- A search with counts finds a query that's no larger than one without them does (10).
- The default limits are enough for counts on 5,000 students with 15,000 enrollments.
- A query is found about as quickly wherever a name is among cells that many columns could give.
- `--counts` is kept with the session, and an older session opens with `no`.
- The step limit bounds a search's time and the size of its results.
- A question is the most even split of the rows that aren't skipped, and halves the rows between a
  bound's forms. Its answer is accepted, and the answers lead to the rows that a student means.
- The question that was skipped longest ago comes back first, and any other question gets a new number.
  Skips are kept from one command to the next, and an older session opens with none.
- Tables and sessions survive kills, power cuts, failing or full disks and commands run at the same
  time, which is simulated at each file operation. The built program is also killed at random.
- Ctrl-C or a kill ends a `search`, and `status` then prints what it did before.
- The next command removes the files that a killed one left, and no others.
- A change is kept when its message can't be printed.
- No question's number is used again after its session is lost.
- An empty table that's filled by one `insert` is as if those rows had been imported (13), and a column's
  kind is kept after that.
- `insert` and `delete` change just the rows that you name.
- The catalog lists the tables whose references were checked, keys are unique, and each kind of damage
  to a file is reported.
- The command line and CSV are read correctly, typed values are recognized, and numbers and dates are
  in the right order.

## Changing the program

Run `stet prove` for the claims, and `stet test --scripts` for the tests. Each module in `src/` begins by
saying what it's for, and has any tests of its own beside it. `src/scenes/` runs whole commands on a
simulated machine, with a file for each subject. The scripts in `test/` try the built program, and one
of them runs the example above.
