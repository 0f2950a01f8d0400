// Files that are damaged, out of date or someone else's.
import server/scenarios { CommandResult, read_file_bytes, remove_file, run_command, write_file }
import ./setup {
  AnyCommand, TableCommand, output_of, refused, stored_paths, with_files, with_session,
  with_students,
}

test "a damaged catalog is reported" (position: u16, cuts: Bool) with scenarios {
  with_students(() => {
    var contents = read_file_bytes("qfe-data/catalog") else panic("it was saved")
    at = Int(position) % contents.size
    if cuts { contents.truncate(at) } else { contents[at] ^= 1 }
    write_file("qfe-data/catalog", contents)

    expect run_command("tables")
      == CommandResult { exit_code: 3, stderr: "qfe: the file catalog is damaged or missing\n" }
  })
}

type Damage = flipped(position: u16) | cut(position: u16) | extended | removed | swapped(other: u8)

test "damage to any file is reported, and nothing is changed" (file: u8, damage: Damage)
    with scenarios {
  with_session(() => {
    paths = stored_paths()
    path = paths[Int(file) % paths.size]
    intact = read_file_bytes(path) else panic("it was listed")
    before = output_of("status")

    var contents = copy intact
    match damage {
      :flipped(position) => contents[Int(position) % intact.size] ^= 1
      :cut(position) => contents.truncate(Int(position) % intact.size)
      :extended => contents.push(0)
      :removed => {}
      :swapped(other) => {
        others = paths.filter(each => each != path)
        contents = read_file_bytes(others[Int(other) % others.size]) else panic("it was listed")
      }
    }

    if damage is :removed { remove_file(path) } else { write_file(path, contents) }
    for command in ["status", "yes 1", "run"] {
      outcome = run_command(command)
      expect (outcome.exit_code, outcome.stdout) == (3, "")
      expect outcome.stderr.starts_with("qfe: the file {path.trim_prefix("qfe-data/")}")
    }

    write_file(path, intact)
    expect output_of("status") == before
  })
}

test "a damaged session is reported, and a new one can replace it" with scenarios {
  with_session(() => {
    write_file("qfe-data/session", "qfe1")
    expect run_command("status")
      == CommandResult { exit_code: 3, stderr: "qfe: the file session is damaged or missing\n" }
    expect output_of("start -w ann") == output_of("status")
  })
}

test "a table survives being looked at through an outdated catalog" with scenarios {
  with_students(() => {
    outdated = read_file_bytes("qfe-data/catalog") else panic("it was saved")
    _ = output_of("insert majors 4,Art,Loft")
    current = read_file_bytes("qfe-data/catalog") else panic("it was saved")

    write_file("qfe-data/catalog", outdated)
    expect run_command("tables").exit_code == 3
    write_file("qfe-data/catalog", current)
    expect output_of("show majors").ends_with("4,Art,Loft\n")
  })
}

test "a run that reports damage has removed nothing" (
  changes: List<TableCommand>,
  file: u8,
  is_renamed: Bool,
) with scenarios {
  with_students(() => {
    outdated = read_file_bytes("qfe-data/catalog") else panic("it was saved")
    for change in changes { _ = run_command(change.arguments) }

    if is_renamed {
      paths = stored_paths()
      path = paths[Int(file) % paths.size]
      write_file("qfe-data/table-{"0".repeat(64)}", read_file_bytes(path) else panic("it's listed"))
      remove_file(path)
    } else {
      write_file("qfe-data/catalog", outdated)
    }

    before = stored_paths()
    if run_command("tables").exit_code == 3 { expect stored_paths() == before }
  })
}

test "her own file called session isn't overwritten" with scenarios {
  with_files(() => {
    write_file("qfe-data/session", "my notes")
    expect run_command("import majors majors.csv")
      == refused("the folder has a file called session that isn't ours, so choose another folder")
    expect run_command("start -w history").exit_code == 1
    expect read_file_bytes("qfe-data/session") == "my notes".bytes
  })
}

test "a file that was in the folder before the database is never changed" with scenarios {
  var names = List<Text>()
  with_session(() => names = stored_paths())
  (path, contents) = (names[each(0..names.size)], each("", "my notes", "qfe1 notes"))

  with_files(() => {
    write_file(path, contents)
    _ = run_command("import majors majors.csv --key id")
    for command in AnyCommand.all { _ = run_command(command.arguments) }
    for command in TableCommand.all { _ = run_command(command.arguments) }
    expect read_file_bytes(path) == contents.bytes
  })
}
