// Kills, power cuts, failing disks and commands that run at the same time.
import server/scenarios {
  check_all_or_nothing, check_concurrent, run_command, set_disk_fault, write_file,
}
import /src/school
import ./setup { TableCommand, output_of, stored_paths, with_files, with_session, with_students }

test "the first import happens completely or not at all" with scenarios {
  with_files(() => check_all_or_nothing("import majors majors.csv", reads: ["tables"]))
}

const table_reads: List<Text> = ["tables", "show students"]

test "a change to the tables happens completely or not at all" with scenarios {
  command = each(TableCommand.all)
  with_students(() => check_all_or_nothing(command.arguments, reads: table_reads))
}

test "two table commands at once act as if one ran after the other" with scenarios {
  (first, second) = (each(TableCommand.all), each(TableCommand.all))
  with_students(() => check_concurrent(first.arguments, second.arguments, reads: table_reads))
}

// The names in the database's folder, with each table's file as just "table".
fn stored_names() -> List<Text> {
  names = stored_paths().map(path => "{path.trim_prefix("qfe-data/")}")
  names.map(name => if name.starts_with("table-") { "table" } else { "{name}" }).sorted()
}

test "the next command removes what an interrupted change left behind" with scenarios {
  command = each("insert students 11,Kim,1,3,2,1", "delete students name Jo", "start -w bo -r cy")
  with_session(() => {
    _ = simulate(() => run_command(command))
    _ = output_of("tables")
    expect stored_names() == ["catalog", "session", "table", "table"]
  })
}

test "the tables can still be read after a change has filled the disk" with scenarios {
  with_students(() => {
    write_file("qfe-data/table-{"0".repeat(64)}", "saved just before the disk was full")
    set_disk_fault(:full)
    shown = run_command("show majors")
    expect (shown.exit_code, shown.stdout) == (0, school.majors_csv)

    set_disk_fault(:ok)
    _ = output_of("tables")
    expect stored_names() == ["catalog", "table", "table"]
  })
}

test "another program's unfinished file is left alone" with scenarios {
  with_students(() => {
    write_file("qfe-data/.table-notes.3ca2c49553a457d7.saving~", "")
    write_file("qfe-data/.session.backup", "")
    _ = output_of("delete students name Jo")
    expect stored_names().count(name => name.starts_with(".")) == 2
  })
}

table SessionCommand | arguments: Str {
  answer             | "yes 1"
  skip               | "skip 1"
  example            | "reject hal"
  restart            | "start -w bo -r ann"
  change_table       | "insert students 11,Kim,1,3,2,"
  look               | "status"
}

test "a change to the session happens completely or not at all" with scenarios {
  command = each(SessionCommand.all)
  with_session(() => check_all_or_nothing(command.arguments, reads: ["status --all"]))
}

test "an answer and another command at once act as if one ran after the other" with scenarios {
  (other, answers_first) = (each(SessionCommand.all).arguments, each(true, false))
  (first, second) = if answers_first { ("no 1", other) } else { (other, "no 1") }
  with_session(() => check_concurrent(first, second, reads: ["status --all"]))
}

test "a search that's cut short leaves none for the next command to do" with scenarios {
  with_session(() => {
    before = output_of("status")
    outcome = simulate(() => run_command("search --max-size 1 --counts no"))
    expect run_command("run").stderr == ""

    after = output_of("status")
    if outcome.stdout.is_empty() and after == before { return }
    expect after.contains("its size limit of 1.") and after.starts_with(outcome.stdout)
  })
}
