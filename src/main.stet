// qfe: a query from examples. This module reads the command line and reports failures.
import cli
import io
import system
import ./refusal { Refusal }
import ./store { Damaged }
import ./table_commands
import ./tables { Declarations }

// Finds small queries that return the rows you want.
data Options {
  db: cli.File?,  // the database's folder (default: qfe-data)
  command: Command,
}

type Command =
  | import_csv(table: Text, file: cli.File, Import)  // store a CSV file as a table
  | insert(table: Text, rows: Rows)                  // add rows, each a line of CSV
  // remove the rows with this value in this column
  | delete(table: Text, column: Text, value: Text)
  | drop(table: Text)  // remove a table
  | find(value: Text)  // list the columns that hold a value
  | tables             // list the tables and their columns
  | show(table: Text)  // print a table as CSV

type Rows = List<Text> where it.size > 0

data Import {
  key: Text?,                      // the column that identifies a row
  references: List<(Text, Text)>,  // this column holds keys of that table
  text_columns: List<Text>,        // keep this column as text, even if it looks like numbers
  replace: Bool,                   // replace the table if it exists
}

Options is cli.Cli { db as "--db FOLDER", command as "COMMAND" }
Command is cli.Cli { import_csv as "import" }

Import is cli.Cli {
  key as "--key COLUMN"
  references as "--ref COLUMN=TABLE"
  text_columns as "--text COLUMN"
}

const exit_refused: u8 = 1
const exit_file_failed: u8 = 3

fn run(folder: Path, command: Command) -> Text {
  match command {
    :import_csv(name, file, given) => {
      declared = Declarations {
        key: given.key,
        references: given.references,
        text_columns: given.text_columns,
      }

      table_commands.import_table(folder, name, file.path(), declared, given.replace)
    }
    :insert(name, rows) => table_commands.insert_rows(folder, name, rows)
    :delete(name, column, value) => table_commands.delete_rows(folder, name, column, value)
    :drop(name) => table_commands.drop_table(folder, name)
    :find(value) => table_commands.find_value(folder, value)
    :tables => table_commands.list_tables(folder)
    :show(name) => table_commands.show_table(folder, name)
  }
}

fn report(exit_code: u8, message: Str) -> u8 {
  io.report(exit_code, "qfe: {system.unquoted_line(message)}")
}

fn main() -> u8 {
  options = cli.read<Options>("qfe") catch e { return cli.report(e) }
  folder: Path = options.db?.path() else "qfe-data"

  io.write_stdout(run(folder, options.command)) catch failure {
    return match failure {
      Refusal(refused) => report(exit_refused, refused.message)
      Damaged(damaged) => report(exit_file_failed, "the file {damaged.file} is damaged or missing")
      io.Error(e) => report(exit_file_failed, "{e}")
    }
  }

  0
}
