// These tests run the real main on a simulated machine.
import server/scenarios { CommandResult, run_command, start_command }

fn with_tool(scene: fn()) {
  scenarios.run(main, autostart: false, files: [("board", "2 2\n3 5\n")], scene)
}

fn refusal(message: Str) -> CommandResult {
  CommandResult { exit_code: 2, stderr: "hustler: {message}\n" }
}

test "a board comes from a file or from standard input, with any line endings" with scenarios {
  with_tool(() => {
    expect run_command("board") == CommandResult { stdout: "The position is worth 12.\n" }
    expect run_command("", input: "2 2\r\n3 5") == run_command("board")
  })
}

test "a board that can't be read gets no answer" with scenarios {
  with_tool(() => {
    expect run_command("missing") == refusal("\"missing\": no such file or folder")
    expect run_command("", input: "# mine\n1 1\n\n2\n")
      == refusal("line 4: expected a row and a column, such as 3 5")
    expect run_command("", input: "1 4294967296\n")
      == refusal("line 1: a row or a column has to be a whole number from 0 to 4294967295")
    expect run_command("", input: "1 1\n1 1\n") == refusal("line 2: that mat is already listed")
  })
}

test "an answer that can't be written is reported" with scenarios {
  with_tool(() => {
    process = start_command("board")
    process.close_output()
    expect process.wait_for_exit(1m) == 3
  })
}
