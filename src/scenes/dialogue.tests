// The command `ask`. Skipping a question in it is in skips.tests.
import server/scenarios { becomes_true, run_command, start_command }
import ./setup { output_of, prompt, with_session }

test "a dialogue takes letters until nothing is left to ask, or she quits" with scenarios {
  with_session(() => {
    quit = run_command("ask", input: "maybe\nN\nq\ny\n")
    expect quit.stdout.contains("   Jo\n{prompt}{prompt}\nNoted.")
    expect quit.stdout.ends_with("Saved. To go on: qfe ask\n") and quit.exit_code == 0
    expect output_of("status").starts_with("Wanted: Ann; Gus\nRejected: Cy; Eli; Jo\n")

    expect run_command("ask", input: "n\n".repeat(10)).stdout.contains("nothing left to ask")
  })
}

test "a dialogue that's killed goes on at the same question" with scenarios {
  with_session(() => {
    process = start_command("ask")
    process.type_text("n\n")
    expect becomes_true(1m, () => process.stdout().count("to quit: ") == 2)
    process.signal(:kill)

    resumed = run_command("ask").stdout.trim_suffix("\nSaved. To go on: qfe ask\n")
    expect resumed.contains("Question 2:") and process.stdout().ends_with(resumed)
  })
}

test "a waiting dialogue holds nobody up, and doesn't answer for another session" with scenarios {
  with_session(() => {
    process = start_command("ask")
    expect becomes_true(1m, () => process.stdout().ends_with("to quit: "))
    other = output_of("start -w ann,3 -r bo,1")

    process.type_text(each("y\n", "s\n"))
    expect process.wait_for_exit(1m) == 1
    expect output_of("status") == other
  })
}
