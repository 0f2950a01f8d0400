# Reviews

## 2027-01-09, at 635cf3d

One small bug. I found no wrong candidate, wrong question, panic or lost data, and nothing wrong with
skips.

### What I tried
- About 5,000 random databases of 1 to 4 tables, with NULLs, namesakes and references to a table's own
  rows. On each I played up to six sessions of answers and skips toward a known query, with or without
  a count, some under small step limits. SQLite judged the printed SQL and `run`, and a plain model
  judged each question and the order of skips. Short of the step limit, the first candidate was never
  larger than the known query.
- Odd CSV (a byte-order mark, bare CRs, a cut quote, NUL, blank lines), extreme numbers on the command
  line, and each of SQLite's keywords as a table's and a column's name.
- Each file cut short, a folder reached through a link, one database inside another, `show` piped into
  `import`, 82 commands at once, a kill during a search, and a session saved by the build before skips.
- 4 million rows, a shop of five tables and 850,000 rows, and a table of 301 columns.

### Bugs
1. **SQLite can't run the printed SQL if a filter's value has about 250 lines or more.** It takes 500
   control characters in one cell, so 250 lines that end in CR LF, or 500 that end in LF.

       python3 -c 'import csv; a, b = "x\r\n" * 250, "y\r\n" * 250
       csv.writer(open("t.csv", "w", newline="")).writerows(
           [("name", "terms"), ("Ann", a), ("Bo", a), ("Cy", b), ("Dee", b)])'
       qfe import t t.csv
       qfe start -w Ann -w Bo -r Cy -r Dee

   - Right: SQLite gets Ann and Bo from the first candidate. README.md says that it gets the same rows
     from the printed SQL, and excepts only very long numbers. With 249 lines it does.
   - Seen: the candidate ends `WHERE terms = 'x' || char(13) || '' || char(10) || 'x' …`, and SQLite
     3.40 refuses it with `Expression tree is too large (maximum depth 1000)`. `qfe run` is right.

### For the owner to decide
None of these breaks a rule as it's written, but each could hurt a user.
- **`import` changes versions and codes that look like numbers, and doesn't say so.** Without `--text`,
  the versions `1.1` and `1.10` are both stored as `1.1`, and `delete t version 1.10` deletes both rows.
- **`import --replace` drops a key or reference that isn't given again, and doesn't say so.** Replace the
  demo's students with just `--key id`, and the first candidate goes from the join on `'Computing'` to
  `major = 1`.
- **A damaged catalog locks her out of every table.** With one byte cut from it, `show` and
  `import --replace` both fail, though the tables' files are whole.
- **Putting back one old file isn't noticed.** With an old `catalog`, the next command, even `tables`,
  deletes a table that was imported since. With an old `session`, answers are lost and numbers are used
  again: question 2 was Fay, and then Jo.
- **Some rows still look the same.** `Ann` with a soft hyphen (U+00AD) inside, or with U+FEFF after it,
  looks just like `Ann`, so she seems to be asked about a row that she has already wanted. Nor is the
  narrow no-break space (U+202F) marked.
- **A row that she typed as rejected can come back in another spelling.** Let one column hold the numbers
  2, 9 and 3.5, and another the texts `2` and `3.50`. After `start -w 2 -w 9 -r 3.50` and `forget 9`,
  `run` prints `3.50`.
- **Examples in the wrong case are slow on a large table,** and the step limit doesn't bound that. On 4
  million Cyrillic names, `start` takes about 3 s with 10 or 60 examples typed as they're stored. In
  lower case it takes 18 s with 10, and 88 s with 60.
- **Memory can be over twice README.md's 600 MB for 4 million rows.** With five columns, three of them
  unique, `status` took 1.4 GB and `insert` 3.1 GB.
- **SQLite can get a rejected row from the printed SQL** if two numbers differ only past 16 digits, as
  `0.10000000000000000001` and `0.10000000000000000002` do.
