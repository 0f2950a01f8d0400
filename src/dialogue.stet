// Asks one question after another, so that an answer is a single letter.
import io
import system
import ./hints { invocation }
import ./report { describe_ending }
import ./session { Session }
import ./session_commands { Reply }

// The database isn't locked while she thinks, and each reply is saved before the next question.
pub fn ask(folder: Path) {
  // Each turn that runs a search also describes how it ended.
  claim if succeeds {
    after Session.advance returned standing {
      if standing.has_searched {
        any describe_ending(ending, _, _) returned _ { ending == standing.ending }
      }
    }
  }

  var turn = session_commands.first_turn(folder)
  loop {
    io.write_stdout(turn.text)
    question = turn.question else return
    reply =
      read_reply() else return io.write_stdout("\nSaved. To go on: {invocation(folder)} ask\n")

    turn = session_commands.next_turn(folder, question, reply)
  }
}

// Returns none if she quits, or the input ends.
fn read_reply() -> Reply? {
  loop {
    io.write_stdout("y, n, s to skip or q to quit: ")
    line = try io.read_stdin_line(system.no_limit)

    match line.utf8_lossy().trim().lower_ascii()[..] {
      "y" | "yes" => return :answer(is_wanted: true)
      "n" | "no" => return :answer(is_wanted: false)
      "s" | "skip" => return :skip
      "q" | "quit" => return none
      else => {}
    }
  }
}
