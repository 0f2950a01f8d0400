// qfe: a query from examples. This module reads the command line and reports failures.
import cli
import io
import system
import ./refusal { Refusal }
import ./store { Damaged }
import ./table_commands
import ./tables { Declarations }

// Finds small queries that return the rows you want.
data Options {
  db: cli.File?,  // the database's folder (default: qfe-data)
  command: Command,
}

type Command =
  | import_csv(table: Text, file: cli.File, Import)  // store a CSV file as a table
  | tables                                           // list the tables and their columns
  | show(table: Text)                                // print a table as CSV

data Import {
  key: Text?,                      // the column that identifies a row
  references: List<(Text, Text)>,  // this column holds keys of that table
  text_columns: List<Text>,        // keep this column as text, even if it looks like numbers
  replace: Bool,                   // replace the table if it exists
}

Options is cli.Cli { db as "--db FOLDER", command as "COMMAND" }
Command is cli.Cli { import_csv as "import" }

Import is cli.Cli {
  key as "--key COLUMN"
  references as "--ref COLUMN=TABLE"
  text_columns as "--text COLUMN"
}

const exit_refused: u8 = 1
const exit_file_failed: u8 = 3

fn run(folder: Path, command: Command) -> Text {
  match command {
    :import_csv(name, file, given) => {
      declared = Declarations {
        key: given.key,
        references: given.references,
        text_columns: given.text_columns,
      }

      table_commands.import_table(folder, name, file.path(), declared, given.replace)
    }
    :tables => table_commands.list_tables(folder)
    :show(name) => table_commands.show_table(folder, name)
  }
}

fn report(exit_code: u8, message: Str) -> u8 {
  io.report(exit_code, "qfe: {system.unquoted_line(message)}")
}

fn main() -> u8 {
  options = cli.read<Options>("qfe") catch e { return cli.report(e) }
  folder: Path = options.db?.path() else "qfe-data"

  io.write_stdout(run(folder, options.command)) catch failure {
    return match failure {
      Refusal(refused) => report(exit_refused, refused.message)
      Damaged(damaged) => report(exit_file_failed, "the file {damaged.file} is damaged or missing")
      io.Error(e) => report(exit_file_failed, "{e}")
    }
  }

  0
}
