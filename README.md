# qfe: a query from examples

Give it a few rows that you want from your tables and a few that you don't. It finds small SQL
queries that fit, shows the simplest, and asks about a row on which they disagree. The tables and
the session are kept in files, so you can stop at any moment and go on later.

## Try it

    stet build -o qfe
    ./qfe import majors demo/majors.csv --key id
    ./qfe import students demo/students.csv --key id --ref major=majors --ref mentor=students
    ./qfe import courses demo/courses.csv --key id
    ./qfe import enrollments demo/enrollments.csv --ref student=students --ref course=courses
    ./qfe start -w ann -w bo -w hal -r cy -r dee -r eli

Among what that prints:

    9 candidates fit. The simplest 3:

    1. size 2, 4 rows
       SELECT DISTINCT students.name
       FROM students
       JOIN majors ON majors.id = students.major
       WHERE majors.name = 'Computing'

    Question 1: do you want this row?
       Gus

Answer with `./qfe no 1`, or run `./qfe ask` and type `y` or `n` to each question. `./qfe run` prints
the first candidate's rows. You can stop as soon as they look right.

A row of several cells is a line of CSV, as in `./qfe start -w ann,databases -r ann,statistics`.

| Command | What it does |
|-|-|
| `start -w ROW -r ROW` | Begins a session in place of the last one. Repeat `-w` and `-r` for more rows |
| `yes N`, `no N`, `ask` | Answers question N, or one question after another |
| `want ROW`, `reject ROW`, `forget ROW` | Adds an example, or takes one back |
| `status [--all]`, `run [N]` | Shows the candidates and the question, or candidate N's rows |
| `search --max-size N --max-steps N` | Searches again with other limits. `start` takes them too |
| `import TABLE FILE` | Stores a CSV file. It takes `--key COLUMN`, `--ref COLUMN=TABLE`, `--text COLUMN` and `--replace` |
| `insert TABLE ROW...`, `delete TABLE COLUMN VALUE`, `drop TABLE` | Changes a table |
| `tables`, `show TABLE`, `find VALUE` | Lists the tables, prints one, or says which columns hold a value |

The database is the folder `qfe-data`, unless each command is given `--db FOLDER`. The exit code is 1
for a refused request, 2 for a wrong command line, and 3 for a file that failed or is damaged.

## How it searches

The value index finds the columns that hold the wanted values. Declared references connect them, each
at most once in a query. Filters (`=`, `<>`, `<`, `<=`, `>`, `>=`, `IS NULL`, `IS NOT NULL`) come from
the values in the stored rows behind the examples.

A query's **size** counts 1 for each join and filter, but 2 for a comparison with an id number. Sizes
are tried from 0 up. The search stops one size past the first that fits, or at 20 candidates, or at
its size limit (5), or at its step limit (200,000,000). It always says which.

Each command reads all the tables into memory, and a change rewrites its table. With 400,000 rows an
answer usually takes a few tenths of a second. With 4 million it takes about 2 seconds and 600 MB.

## What's proved and what's tested

**Checked on every call.** A query is run on the whole database before it's offered, and is left out
unless its result has all the wanted rows and none of the rejected ones.

**Proved,** given each query's result and size:
- No candidate is kept without passing that check, and the smallest candidates come first.
- Some candidate returns a question's row and another doesn't, and that row isn't already an example.
  There's a question whenever two candidates disagree.
- Within a session, an answer is recorded for the row that was asked under its number, and it removes
  no example of another row.
- A search that finds nothing ends by naming one of its limits.

**Only tested:**
- Running a query, and the SQL and messages that are printed. Results are compared with nested loops
  on random databases, and the printed SQL is run by SQLite.
- That the search finds a smallest fitting query when one is within its limits. It's compared with
  trying every query on small databases.
- That answers rule out just the candidates that disagree, and lead to the rows that a student means.
- That tables and sessions survive kills, power cuts, failing disks and commands run at the same time,
  which is simulated at each file operation.
- The value index, keys and references, and noticing damaged files.
