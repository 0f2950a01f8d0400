// How a column that has never held a value gets its kind, and passes it on to its references.
import server/scenarios { check_all_or_nothing, check_concurrent, run_command, write_file }
import ./setup { from_hex_lines, output_of, refused, with_files, with_table }

test "marks that are inserted into an empty table get a bound" with scenarios {
  with_table("marks", "name,mark\n", () => {
    _ = output_of("insert marks Ann,90 Bo,80 Cal,70 Di,100 Ed,9")
    expect output_of("start -w Ann -w Bo -w Di -r Cal -r Ed")
      .contains("1. size 1, 3 rows\n   SELECT DISTINCT name\n   FROM marks\n   WHERE mark >= 80\n")
  })
}

test "inserted marks are halved by their numbers" with scenarios {
  with_table("marks", "name,mark\n", () => {
    marks = List.filled_by(19, at => if at < 10 { 2 * at + 1 } else { 2 * at - 18 })
    expect output_of("insert marks " + marks.map(mark => "S{mark},{mark}").join(" "))
      == "Inserted 19 rows into marks.\n"
    expect output_of("start -w S19 -w S18 -r S1 -r S2") == """
      Wanted: S19; S18
      Rejected: S1; S2

      2 candidates fit:

      1. size 1, 2 rows
         SELECT DISTINCT name
         FROM marks
         WHERE mark >= 18

      2. size 1, 17 rows
         SELECT DISTINCT name
         FROM marks
         WHERE mark > 2

      Searched up to size 2. Larger queries may fit too.

      Question 1: do you want this row?
         S10
      Answer with `qfe yes 1` or `qfe no 1`.

      """
  })
}

// Keys, and the cells of other columns, by what they look like.
table Cells | first: Str   | second: Str {
  numbers   | "10"         | "9.50"
  alike     | "1"          | "1.0"
  dates     | "2027-01-09" | "2026-12-31"
  codes     | "7"          | "007"
  sparse    | ""           | "3"
  blank     | ""           | ""
}

// `t` may refer to itself. `u` takes its key from `t`, and `v` refers to `u`.
fn import_three(db: Str, file: Str, options: Str) -> Bool {
  if run_command("--db {db} import t {file} --key id {options}").exit_code != 0 { return false }
  write_file("just_ids.csv", "id\n")
  _ = output_of("--db {db} import u just_ids.csv --key id --ref id=t")
  _ = output_of("--db {db} import v just_ids.csv --ref id=u")
  true
}

const import_options: List<Text> = [
  "",
  "--text id",
  "--text a",
  "--ref b=t",
  "--ref b=t --text b",
  "--ref id=t --ref b=t",
]

test "an empty table that's filled by one insert is as if those rows had been imported" (
  id: Cells,
  a: Cells,
  has_boss: Bool,
) with scenarios {
  options = import_options[each(0..import_options.size)]
  rows = ["{id.first},{a.first},{if has_boss { id.second } else { "" }}", "{id.second},{a.second},"]

  with_files(() => {
    write_file("header.csv", "id,a,b\n")
    write_file("rows.csv", "id,a,b\n{rows.join("\n")}\n")
    expect import_three("inserted", "header.csv", options)
    before = output_of("--db inserted tables")
    expect before.count(": text") == 5

    outcome = run_command("--db inserted insert t {rows.join(" ")}")
    if not import_three("imported", "rows.csv", options) {
      expect outcome.exit_code == 1 and output_of("--db inserted tables") == before
      return
    }

    for command in [
      "tables",
      "show t",
      "start -w {id.first} -r {id.second}",
      "insert u {id.second}",
      "insert v {id.second}",
      "insert t 5,5,",
      "insert t 6,x,",
      "tables",
    ] {
      (inserted, imported) =
        (run_command("--db inserted {command}"), run_command("--db imported {command}"))
      expect (inserted.exit_code, inserted.stderr) == (imported.exit_code, imported.stderr)
      expect inserted.stdout == imported.stdout.replace("=imported", "=inserted")
    }
  })
}

test "a column's kind is decided by its first values, and then kept" with scenarios {
  with_table("t", "name,mark,day\nAnn,,\n", () => {
    for command in ["insert t Bo,,", "delete t name Ann", "insert t Cy,3.50,"] {
      expect output_of("tables").ends_with("  mark: text\n  day: text\n")
      _ = output_of(command)
    }

    expect output_of("show t") == "name,mark,day\nBo,,\nCy,3.5,\n"
    expect run_command("insert t Di,x,soon") == refused("mark holds numbers, and x isn't one")

    for command in ["delete t name Bo", "delete t name Cy"] { _ = output_of(command) }
    expect run_command("insert t Di,x,") == refused("mark holds numbers, and x isn't one")
    _ = output_of("insert t 1,2,2027-01-09")
    expect output_of("tables") == "t (1 row)\n  name: text\n  mark: number\n  day: date\n"
  })
}

fn with_references_to_an_empty_table(scene: fn()) {
  with_files(() => {
    write_file("t.csv", "id\n")
    write_file("u.csv", "name,t\nAnn,\n")
    _ = output_of("import t t.csv --key id")
    _ = output_of("import u u.csv --ref t=t")
    scene()
  })
}

test "an empty table that another refers to gets numeric keys by insert, and not by --replace"
    with scenarios {
  with_references_to_an_empty_table(() => {
    write_file("t.csv", "id\n1\n")
    expect run_command("import t t.csv --key id --replace")
      == refused("u.t is text, but the key of t is number")
    expect output_of("insert t 1") == "Inserted 1 row into t.\n"
  })
}

test "a key and the references to it get their kind together or not at all" with scenarios {
  with_references_to_an_empty_table(() => check_all_or_nothing("insert t 1", reads: ["tables"]))
}

test "two first inserts at once act as if one ran after the other" with scenarios {
  other = each("insert t x", "insert u Bo,1.0")
  with_references_to_an_empty_table(() => {
    check_concurrent("insert t 1", other, reads: ["tables", "show u"])
  })
}

// What importing the header `name,mark` as marks saved before an insert could decide a kind.
const earlier_catalog = """
  7166653192353a3093475305427ec1110005e528bd810cb9b6be0c87007a10e2c1633ff282729fabed00a102df30a9fd
  456d61726b7358467461626c652d64323939383834313839343236316532373464633765666235613732386135616266
  366638303866376336636264666135636634356232366333393962336537
  """

const earlier_table = """
  71666531d2998841894261e274dc7efb5a728a5abf6f808f7c6cbdfa5cf45b26c399b3e784df308f90599479a0456d61
  726b73a2064817df30503bc56b7c787cb440446e616d65c0d8f340614042000040446d61726bc0d8f340614042000060
  e0
  """

test "an empty table that an earlier build saved keeps its kinds" with scenarios {
  with_files(() => {
    write_file("qfe-data/catalog", from_hex_lines(earlier_catalog))
    write_file("qfe-data/table-{earlier_table[8..72]}", from_hex_lines(earlier_table))
    _ = output_of("insert marks Ann,90")
    expect output_of("tables") == "marks (1 row)\n  name: text\n  mark: text\n"
  })
}
