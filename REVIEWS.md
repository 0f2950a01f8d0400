# Reviews

## 2027-01-09, at 635cf3d

One small bug. I found no wrong candidate, wrong question, panic or lost data, and nothing wrong with
skips.

### What I tried
- About 5,000 random databases of 1 to 4 tables, with NULLs, namesakes and references to a table's own
  rows. On each I played up to six sessions of answers and skips toward a known query, with or without
  a count, some under small step limits. SQLite judged the printed SQL and `run`, and a plain model
  judged each question and the order of skips. Short of the step limit, the first candidate was never
  larger than the known query.
- Odd CSV (a byte-order mark, bare CRs, a cut quote, NUL, blank lines), extreme numbers on the command
  line, and each of SQLite's keywords as a table's and a column's name.
- Each file cut short, a folder reached through a link, one database inside another, `show` piped into
  `import`, 82 commands at once, a kill during a search, and a session saved by the build before skips.
- 4 million rows, a shop of five tables and 850,000 rows, and a table of 301 columns.

### Bugs
1. **SQLite can't run the printed SQL if a filter's value has about 250 lines or more.** It takes 500
   control characters in one cell, so 250 lines that end in CR LF, or 500 that end in LF.

       python3 -c 'import csv; a, b = "x\r\n" * 250, "y\r\n" * 250
       csv.writer(open("t.csv", "w", newline="")).writerows(
           [("name", "terms"), ("Ann", a), ("Bo", a), ("Cy", b), ("Dee", b)])'
       qfe import t t.csv
       qfe start -w Ann -w Bo -r Cy -r Dee

   - Right: SQLite gets Ann and Bo from the first candidate. README.md says that it gets the same rows
     from the printed SQL, and excepts only very long numbers. With 249 lines it does.
   - Seen: the candidate ends `WHERE terms = 'x' || char(13) || '' || char(10) || 'x' …`, and SQLite
     3.40 refuses it with `Expression tree is too large (maximum depth 1000)`. `qfe run` is right.

### For the owner to decide
None of these breaks a rule as it's written, but each could hurt a user.
- **`import` changes versions and codes that look like numbers, and doesn't say so.** Without `--text`,
  the versions `1.1` and `1.10` are both stored as `1.1`, and `delete t version 1.10` deletes both rows.
- **`import --replace` drops a key or reference that isn't given again, and doesn't say so.** Replace the
  demo's students with just `--key id`, and the first candidate goes from the join on `'Computing'` to
  `major = 1`.
- **A damaged catalog locks her out of every table.** With one byte cut from it, `show` and
  `import --replace` both fail, though the tables' files are whole.
- **Putting back one old file isn't noticed.** With an old `catalog`, the next command, even `tables`,
  deletes a table that was imported since. With an old `session`, answers are lost and numbers are used
  again: question 2 was Fay, and then Jo.
- **Some rows still look the same.** `Ann` with a soft hyphen (U+00AD) inside, or with U+FEFF after it,
  looks just like `Ann`, so she seems to be asked about a row that she has already wanted. Nor is the
  narrow no-break space (U+202F) marked.
- **A row that she typed as rejected can come back in another spelling.** Let one column hold the numbers
  2, 9 and 3.5, and another the texts `2` and `3.50`. After `start -w 2 -w 9 -r 3.50` and `forget 9`,
  `run` prints `3.50`.
- **Examples in the wrong case are slow on a large table,** and the step limit doesn't bound that. On 4
  million Cyrillic names, `start` takes about 3 s with 10 or 60 examples typed as they're stored. In
  lower case it takes 18 s with 10, and 88 s with 60.
- **Memory can be over twice README.md's 600 MB for 4 million rows.** With five columns, three of them
  unique, `status` took 1.4 GB and `insert` 3.1 GB.
- **SQLite can get a rejected row from the printed SQL** if two numbers differ only past 16 digits, as
  `0.10000000000000000001` and `0.10000000000000000002` do.

## 2027-01-09, at 100c182

The same code as above, tried where that review didn't look. Two bugs cost her much time, and a third is
tiny. I found no wrong candidate, panic or lost data.

### What I tried
- About 4,000 random sessions in which the tables changed between answers, by `insert`, `delete` and
  `import --replace`, among `want`, `reject`, `forget`, `skip` and `search`. They had text and date keys,
  and rows of up to three cells. A model judged the tables, and SQLite judged each candidate and that it
  needs every filter, join and count. A fresh search checked the first candidate's size.
- How many questions it takes to reach a bound, with the same rows stored in different orders.
- The same examples with their cells in another order, on a survey whose columns hold the same values.
- 40,000 examples, 61 tables with 120 references, 3,000 columns, and cells of 96 KB.
- Odd folder names in suggested commands, a table that starts empty, and Ctrl-C during a long search.

### Bugs
1. **She's asked 400 questions where 10 would do, if the table is two sorted lists,** as when two classes
   are each ranked by mark.

       python3 -c 'print("name,mark")
       for first in 1, 2:
           for m in range(first, 1001, 2): print(f"S{m},{m}")' > t.csv
       qfe import t t.csv
       qfe start -w S1000 -w S999 -r S1 -r S2

   Then answer each question as for `mark >= 800`.
   - Right: about 10 questions, as with the same rows in one sorted list, or 15, as when they're
     shuffled. No rule gives a number, but the program is there to save her typing on a phone.
   - Seen: it asks about S4, S6, S8, S10 and so on, and reaches the right query after 400 answers. With
     random marks, two ranked classes of 30 took up to 29 questions and two of 200 up to 134. Unsorted,
     they took at most 10 and 14.

2. **A plain `SELECT` on 2,000 rows isn't found in over a minute, if the name is the last cell** and the
   others are values that many columns hold.

       python3 -c 'import random; random.seed(1)
       print("name", *(f"q{i}" for i in range(30)), sep=",")
       for i in range(2000):
           print(f"P{i}", *(random.choice(["yes", "no"]) for _ in range(30)), sep=",")' > t.csv
       qfe import t t.csv
       qfe start -w no,yes,no,yes,yes,no,P0 -w no,yes,no,no,yes,no,P1

   - Right: a query of size 0, such as `SELECT DISTINCT q24, q25, q26, q27, q28, q29, name FROM t`. With
     `P0` and `P1` as the first cells, it offers 20 candidates of size 0 in 0.1 s.
   - Seen: `No query has been found so far`, and the step limit at size 0. That's honest, but so it stays
     through the three larger limits that it suggests, and the third takes 75 s. The default limit can
     also be too small with just three answers before the name.

3. **A suggested command can miss the database, if the folder's name isn't UTF-8 or has a direction
   mark.** In bash, with any t.csv that holds `Ann`:

       qfe --db=$'caf\xe9' import t t.csv
       qfe --db=$'caf\xe9' start -w Ann

   - Right: the suggested `qfe --db=… run` prints the rows. README.md says that a suggested command
     reaches the same database.
   - Seen: it names another folder, and fails with `there are no tables yet`. With U+200F in the name, only
     the commands in refusals are wrong, as in `begin with: qfe --db='a\xe2\x80\x8fb' start`.

### For the owner to decide
- **A column that's imported with no values stays text, whatever is inserted.** Import just the header
  `name,mark`, and insert marks. No bound is ever offered: where `mark >= 80` fits, the only candidate was
  `name <> 'Cal' AND name <> 'Ed'`. Only `tables` shows why.
- **A rejected row can come back when its table is imported again.** After `start -w 1.5 -r 1.10`, mend
  the versions with `import --replace --text v`. The example stays `1.1`, which no table holds, and `run`
  prints `1.10` without a warning.
- **`import --replace` with another `--key` silently points references at other rows.** With majors
  `id,rank,name` of `1,2,Computing` and `2,1,Biology`, `--key rank` moves Ann from Computing to Biology.
- **Ctrl-C doesn't call off a long `search`.** Its limits are already saved, so even `status` begins it
  again. A `search` with a lower limit gets her out, but nothing tells her so.
- **With two damaged tables, neither can be dropped or replaced,** and `tables` fails too. So she can only
  `show` the whole tables whose names she remembers.
- **The printed SQL can give wrong rows after SQLite's own `.import`,** which makes every column text.
  `mark >= 80` then returns the rejected 9, and not the wanted 100. README.md doesn't say that the columns
  need types.
- **After a search that reached its step limit, `status` can show another question** than the answer just
  before it did, under a new number. I saw that twice, and either question can be answered.
