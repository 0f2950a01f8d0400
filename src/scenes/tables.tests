// Importing, listing and changing tables, and the changes that are refused.
import system
import server/scenarios { CommandResult, run_command, write_file }
import /src/school
import ./setup { output_of, refused, stored_paths, with_files, with_students }

test "an imported table is listed and shown by later runs" with scenarios {
  with_files(() => {
    expect run_command("tables")
      == refused("there are no tables yet, so start with: qfe import TABLE FILE")
    expect output_of("import majors majors.csv --key id") == "Imported 3 rows into majors.\n"
    expect output_of("show Majors") == school.majors_csv
    expect output_of("tables")
      == "majors (3 rows)\n  id: number, key\n  name: text\n  building: text\n"
    expect run_command("show minors") == refused("there's no table called minors")
    expect run_command("--db elsewhere show majors").exit_code == 1
    expect run_command("import a absent.csv")
      == CommandResult { exit_code: 3, stderr: "qfe: \"absent.csv\": no such file or folder\n" }
  })
}

test "a table is only replaced on request, and never from under a reference" with scenarios {
  with_students(() => {
    write_file("fewer.csv", "id\n1\n2\n")
    expect run_command("import majors fewer.csv --key id")
      == refused("there's already a table called majors. To replace it, add --replace")
    expect run_command("import majors fewer.csv --key id --replace")
      == refused("students.major refers to 3, which majors wouldn't have")
    expect output_of("show majors") == school.majors_csv
  })
}

test "replacing the majors doesn't move a student to another one" with scenarios {
  with_files(() => {
    write_file("majors.csv", "id,rank,name\n1,2,Computing\n2,1,Biology\n")
    write_file("students.csv", "name,major\nAnn,1\nBo,2\n")
    expect output_of("import majors majors.csv --key id") == "Imported 2 rows into majors.\n"
    expect output_of("import students students.csv --ref major=majors")
      == "Imported 2 rows into students.\n"

    expect run_command("import majors majors.csv --replace --key rank")
      == refused("students.major refers to majors.id, so that has to stay the key")
    expect output_of("start -w Ann,Computing").contains("ON majors.id = students.major")
  })
}

table Layout | header: Str | key: Str {
  first      | "a,b,c"     | "a"
  moved      | "b,c,a"     | "a"
  capitals   | "A,B,C"     | "A"
  second     | "a,b,c"     | "B"
  swapped    | "b,a,c"     | "b"
  renamed    | "d,b,c"     | "d"
}

type Referrer = nobody | itself | another

test "a replacement is refused just if it would point another table at another column" (
  earlier: Layout,
  later: Layout,
  referrer: Referrer,
  is_damaged: Bool,
) with scenarios {
  with_files(() => {
    // Every column holds 1 and 2, so the values can't show which of them a reference means.
    write_file("earlier.csv", "{earlier.header}\n1,2,1\n2,1,2\n")
    write_file("later.csv", "{later.header}\n2,2,1\n1,1,2\n")
    write_file("u.csv", "x,y\n1,2\n")
    own = if referrer is :itself { "--ref c=t" } else { "" }
    _ = output_of("import t earlier.csv --key {earlier.key} {own}")
    file = stored_paths().first_where(path => path.contains("table-")) else panic("it was saved")
    _ = output_of("import u u.csv {if referrer is :another { "--ref y=t" } else { "" }}")
    if is_damaged { write_file(file, "") }

    before = stored_paths()
    outcome = run_command("import T later.csv --replace --key {later.key} {own}")
    if referrer is :another and not is_damaged and not later.key.equals_no_case_ascii(earlier.key) {
      expect outcome.exit_code == 1 and outcome.stderr.contains("u.y")
      expect stored_paths() == before
    } else {
      expect outcome == CommandResult { stdout: "Imported 2 rows into T.\n" }
    }
  })
}

test "inserts and deletes keep the index up to date" with scenarios {
  with_students(() => {
    expect output_of(`insert majors '4,"Art, Fine",Turing Hall' 5.0,Law,`)
      == "Inserted 2 rows into majors.\n"
    expect output_of("show majors").ends_with("4,\"Art, Fine\",Turing Hall\n5,Law,\n")
    expect output_of("find 'turing hall'") == "majors.building: 2 rows\n"
    expect output_of("find 5") == "majors.id: 1 row\nstudents.id: 1 row\n"

    expect output_of("delete majors id 5.00") == "Deleted 1 row from majors.\n"
    expect output_of("delete majors id 5") == "Deleted 0 rows from majors.\n"
    expect run_command("find Law") == refused(`no table holds the value "Law"`)
  })
}

test "a change that would break a key, a kind or a reference changes nothing" with scenarios {
  with_students(() => {
    expect run_command("insert majors 4,Art") == refused("a row of majors has 3 cells")
    expect run_command("insert majors 4,Art,x 1,Law,x")
      == refused("two rows have 1 as their key id")
    expect run_command("insert majors x,Art,x") == refused("id holds numbers, and x isn't one")
    expect run_command("insert students 11,Kim,1,3,9,")
      == refused("students.major refers to 9, which majors wouldn't have")
    expect run_command("delete students name Ann")
      == refused("students.mentor refers to 1, which students wouldn't have")
    expect run_command("import majors majors.csv --replace")
      == refused("majors has no key to refer to")
    expect run_command("drop majors")
      == refused("students.major refers to majors, so that table has to stay")

    expect output_of("show majors") == school.majors_csv
    expect output_of("show students") == school.students_csv
    expect output_of("drop students") == "Dropped students.\n"
    expect output_of("drop majors") == "Dropped majors.\n"
  })
}

test "a row that isn't UTF-8 is refused by insert, as it is by import" with scenarios {
  with_students(() => {
    latin_1 = concat(["4,Caf", [0xe9], ",Loft"])
    write_file("latin.csv", concat(["id,name,building\n", latin_1]))
    expect run_command("import majors latin.csv --key id --replace").exit_code == 3

    expect run_command("insert majors 5,Art,Loft {system.decode_file_name(latin_1)}")
      == refused("a row has to be UTF-8 text")
    expect output_of("show majors") == school.majors_csv
  })
}
