# qfe: a query from examples

Finds small SQL queries that return the rows you want and none of those you reject. SPEC.md has the
brief, and NOTES.md the rules.
