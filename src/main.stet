// qfe: a query from examples. This module reads the command line and reports failures.
import cli
import io
import system
import ./dialogue
import ./hints { default_folder }
import ./pool { fits }
import ./refusal { Refusal }
import ./report { describe_ending, describe_question }
import ./search { Limits }
import ./session { Session }
import ./session_commands
import ./sql { sql_lines }
import ./store { Damaged, Store }
import ./table_commands
import ./tables { Declarations }

// Any query that's written out fits the examples, on the tables that this run read.
claim before sql_lines(db, query) {
  last Store.read_database returned stored
    and identical(stored, db)
    and last Session.advance returned standing
    and fits(db, query, standing.pool.examples)
}

// A question's number is never given to another row. Whatever session is saved either keeps the
// questions of the one that was read, or numbers its own after them.
claim before Store.save_session(_, saved) {
  (last Store.read_session returned some(earlier) and saved.continues(earlier))
    or (last Store.last_question_number returned number and saved.numbers_before == number)
}

// Whatever she has said is saved before the candidates are worked out from it, apart from the
// limits that she gives to `search`.
claim before Session.advance(session, _, _) {
  (last Store.save_session(_, saved) returned _ and saved == session)
    or (last Store.read_session returned some(saved)
      and (saved == session or (Session.set_limits called and session.has_just_new_limits(saved))))
}

// A question is only put into words once it's in the saved session, under its number.
claim before describe_question(question) {
  (last Store.save_session(_, saved) returned _ and saved.asked(question.number) == question.row)
    or (last Store.read_session returned some(saved)
      and saved.asked(question.number) == question.row)
}

// Finds small queries that return the rows you want.
data Options {
  db: cli.File?,  // the database's folder (default: qfe-data)
  command: Command,
}

type Command =
  | start(Start)  // begin a new session from example rows
  | yes(question: Int)  // say that you want the row in this question
  | no(question: Int)  // say that you don't
  | skip(question: Int)  // put this question off until after the others
  | ask  // answer one question after another
  | want(row: Text)  // add a row that you want
  | reject(row: Text)  // add a row that you don't
  | forget(row: Text)  // take back an example or an answer
  | search(Search)  // search again, with other limits
  | status(Status)  // show the candidates and the question
  | run(candidate: Int?)  // print a candidate's rows (default: the first's)
  | import_csv(table: Text, file: cli.File, Import)  // store a CSV file as a table
  | insert(table: Text, rows: Rows)  // add rows, each a line of CSV
  // remove the rows with this value in this column
  | delete(table: Text, column: Text, value: Text)
  | drop(table: Text)  // remove a table
  | find(value: Text)  // list the columns that hold a value
  | tables             // list the tables and their columns
  | show(table: Text)  // print a table as CSV

type Rows = List<Text> where it.size > 0

data Start {
  wanted: List<Text>,    // a row that you want, with commas between its cells
  rejected: List<Text>,  // a row that you don't
  max_size: Size?,       // the most joins and filters in a query (default: 5)
  max_steps: Size?,      // the most work for one search (default: 200000000)
  counts: YesOrNo?,      // also try queries that count the rows that refer to a row (default: yes)
}

data Search {
  max_size: Size?,   // the most joins and filters in a query
  max_steps: Size?,  // the most work for one search
  counts: YesOrNo?,  // also try queries that count the rows that refer to a row
}

type YesOrNo = yes | no

data Status {
  all: Bool,  // show every candidate
}

data Import {
  key: Text?,                      // the column that identifies a row
  references: List<(Text, Text)>,  // this column holds keys of that table
  text_columns: List<Text>,        // keep this column as text, even if it looks like numbers
  replace: Bool,                   // replace the table if it exists
}

Options is cli.Cli { db as "--db FOLDER", command as "COMMAND" }
Command is cli.Cli { import_csv as "import" }

Start is cli.Cli {
  wanted as "-w --want ROW"
  rejected as "-r --reject ROW"
  counts as "--counts yes|no"
}

Search is cli.Cli { counts as "--counts yes|no" }

Import is cli.Cli {
  key as "--key COLUMN"
  references as "--ref COLUMN=TABLE"
  text_columns as "--text COLUMN"
}

const exit_refused: u8 = 1
const exit_file_failed: u8 = 3

fn run(folder: Path, command: Command) -> Text {
  // A yes is never taken for a no, nor for the answer to another question.
  claim before Session.answer(_, number, is_wanted) {
    command is :ask or command == if is_wanted { :yes(number) } else { :no(number) }
  }

  // Nor is any question skipped but the one that she names.
  claim before Session.skip(_, number) { command is :ask or command == :skip(number) }

  // The command `search` saves no session until it has finished searching, so that stopping it
  // changes nothing. Once it has succeeded, it has saved one. No other command changes the limits.
  claim before Store.save_session(_, _) { command is not :search(_) or Session.advance returned _ }
  claim if succeeds and command is :search(_) { Store.save_session returned _ }
  claim if command is not :search(_) { Session.set_limits never called }

  // Whichever command runs a search also describes how it ended.
  claim if succeeds {
    after Session.advance returned standing {
      if standing.has_searched {
        any describe_ending(ending, _, _) returned _ { ending == standing.ending }
      }
    }
  }

  match command {
    :start(given) => {
      limits = Limits {}.with_changes(given.max_size, given.max_steps, given.counts != :no)
      session_commands.start(folder, given.wanted, given.rejected, limits)
    }
    :yes(question) => session_commands.reply_to(folder, question, :answer(is_wanted: true))
    :no(question) => session_commands.reply_to(folder, question, :answer(is_wanted: false))
    :skip(question) => session_commands.reply_to(folder, question, :skip)
    :ask => {
      dialogue.ask(folder)
      ""
    }
    :want(row) => session_commands.want(folder, row)
    :reject(row) => session_commands.reject(folder, row)
    :forget(row) => session_commands.forget(folder, row)
    :search(given) => {
      allows_counts = given.counts.map(choice => choice is :yes)
      session_commands.search_with(folder, given.max_size, given.max_steps, allows_counts)
    }
    :status(given) => session_commands.status(folder, given.all)
    :run(candidate) => session_commands.run_candidate(folder, candidate else 1)
    :import_csv(name, file, given) => {
      declared = Declarations {
        key: given.key,
        references: given.references,
        text_columns: given.text_columns,
      }

      table_commands.import_table(folder, name, file.path(), declared, given.replace)
    }
    :insert(name, rows) => table_commands.insert_rows(folder, name, rows)
    :delete(name, column, value) => table_commands.delete_rows(folder, name, column, value)
    :drop(name) => table_commands.drop_table(folder, name)
    :find(value) => table_commands.find_value(folder, value)
    :tables => table_commands.list_tables(folder)
    :show(name) => table_commands.show_table(folder, name)
  }
}

fn report(exit_code: u8, message: Str) -> u8 {
  io.report(exit_code, "qfe: {system.unquoted_line(message)}")
}

fn main() -> u8 {
  options = cli.read<Options>("qfe") catch e { return cli.report(e) }
  folder: Path = options.db?.path() else default_folder

  io.write_stdout(run(folder, options.command)) catch failure {
    return match failure {
      Refusal(refused) => report(exit_refused, refused.message)
      Damaged(damaged) => report(exit_file_failed, "the file {damaged.file} is damaged or missing")
      io.Error(e) => report(exit_file_failed, "{e}")
    }
  }

  0
}
