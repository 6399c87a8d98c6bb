// These tests run the real main on a simulated machine.
import sim
import tasks
import server/scenarios { CommandResult, run_command, start_command, write_file }
import ./samples

fn with_tool(scene: fn()) {
  scenarios.run(main, autostart: false, files: [("board", "4 4\n1 2\n3 4\n4 0\n12 1\n")], scene)
}

fn refusal(message: Str) -> CommandResult {
  CommandResult { exit_code: 2, stderr: "hustler: {message}\n" }
}

test "a winning move names four mats, and which way each one goes" with scenarios {
  stdout = """
    The position is worth 4.
    Bet them the next round, look unsure, and turn these four:
      row 4, column 4: turn it face down
      row 4, column 3: turn it face up
      row 3, column 4: turn it face down
      row 3, column 3: turn it face up
    That leaves them a position worth 0. Try not to smile.

    """
  with_tool(() => { expect run_command("board") == CommandResult { stdout } })
}

test "a board can come from standard input, with any line endings" with scenarios {
  with_tool(() => {
    expect run_command("", input: "4 4\r\n1 2\n3 4\r\n4 0\n12 1") == run_command("board")
  })
}

test "a position worth zero is lost, and no move is offered" with scenarios {
  stdout = """
    The position is worth 0.
    It's lost against good play. Be generous, and offer to let them go first.

    """
  with_tool(() => {
    expect run_command("", input: "2 2\n1 3\n") == CommandResult { stdout }
  })
}

test "the game is over when only mats in row 0 or column 0 are face up" with scenarios {
  input = each("", "0 0\n0 9\n9 0\n")
  stdout = "The position is worth 0.\nIt's lost, with no move left to make. Your round.\n"
  with_tool(() => {
    expect run_command("", input: input) == CommandResult { stdout }
  })
}

test "a search that reaches its limit says so, and doesn't call the position lost" with scenarios {
  stdout = """
    The position is worth 4.
    The search reached its limit of 3 tries, so there's no move to offer.
    You can still win, from the mat at row 4, column 4. Stall them, and raise --limit.

    """
  with_tool(() => {
    expect run_command("board --limit 3") == CommandResult { exit_code: 1, stdout }
    expect run_command("board --limit 4") == run_command("board")
  })
}

test "a limit has to be a whole number, and at least 1" with scenarios {
  limit = each("0", "-1", "many")
  with_tool(() => {
    outcome = run_command("board --limit={limit}")
    expect outcome.exit_code == 2 and outcome.stdout == "" and outcome.stderr.contains("--limit")
  })
}

test "a board that can't be read gets no answer" with scenarios {
  with_tool(() => {
    expect run_command("missing") == refusal("\"missing\": no such file or folder")
    expect run_command("", input: "# mine\n1 1\n\n2\n")
      == refusal("line 4: expected a row and a column, such as 3 5")
    expect run_command("", input: "1 4294967296\n")
      == refusal("line 1: a row or a column has to be a whole number from 0 to 4294967295")
    expect run_command("", input: "1 1\n1 1\n") == refusal("line 2: that mat is already listed")
  })
}

test "a comment doesn't swallow the lines after it when they end with CR alone" with scenarios {
  with_tool(() => {
    expect run_command("", input: "# my board\r4 4\r1 2\r")
      == refusal("line 1: a line has to end with LF or CR LF, and not with CR alone")
  })
}

test "an answer that can't be written is reported" with scenarios {
  with_tool(() => {
    process = start_command("board")
    process.close_output()
    expect process.wait_for_exit(1m) == 3
  })
}

// A file this large is surveyed, whereas a pipe is always read line by line.
fn large_board(last_lines: Str) -> Text {
  text = "4 4\n# {"x".repeat(min_survey_bytes)}\n{samples.scattered_lines(1000)}{last_lines}"
  write_file("large", text)
  text
}

test "a large file gets the same answer as a pipe" with scenarios {
  options = each("", "--limit 1")
  with_tool(() => {
    text = large_board("3 4\r\n\n4 3")
    expect run_command("large {options}") == run_command(options, input: text)
    expect run_command("large").exit_code == 0
  })
}

test "a large file's first mistake is the one that's named" with scenarios {
  with_tool(() => {
    _ = large_board("4 4\n5\n")
    expect run_command("large") == refusal("line 1003: that mat is already listed")
    _ = large_board("5\n4 4\n")
    expect run_command("large") == refusal("line 1003: expected a row and a column, such as 3 5")
    _ = large_board("5 5\n4 4")
    expect run_command("large") == refusal("line 1004: that mat is already listed")
  })
}

const changed_message = "\"board\": it has changed since it was read"

// Runs the command, and rewrites its file in place just before this one of its file operations.
// Returns none if it ends sooner.
fn run_during_rewrite(before: Str, after: Str, operation: Int) -> CommandResult? {
  write_file("board", before)
  (outcome, rewrite) = sim.pause_at_file_operation(
    operation,
    1m,
    () => run_command("board"),
    _ => {
      _ = tasks.sleep(1s)  // So that the file gets a later time.
      write_file("board", after)
    },
  )

  if rewrite is none { none } else { outcome }
}

test "a file that's rewritten halfway through isn't answered as a mix of two boards"
    with scenarios {
  comment = "# {"x".repeat(5000)}"
  second_read = 5
  with_tool(() => {
    expect run_during_rewrite("1 1\n{comment}\n1 2\n", "1 4\n{comment}\n1 8\n", second_read)
      == refusal(changed_message)
  })
}

test "a file of any size is refused if it changes in any way once it's being read" with scenarios {
  comment = "# {"x".repeat(each(5000, min_survey_bytes))}"
  before = "1 1\n{comment}\n{each("1 2\n", "1")}"
  after = each("1 4\n{comment}\n1 8\n", "1 4\n{comment}\n1 1\n", "{before}7 7\n", "1 1\n", "")
  with_tool(() => {
    // The first two operations open the file and see how large it is.
    for operation in 1..=2 {
      expect run_during_rewrite(before, after, operation) == run_command("", input: after)
    }

    var operation = 3
    while run_during_rewrite(before, after, operation) is some(outcome) {
      expect outcome == refusal(changed_message)
      operation += 1
    }

    expect operation > 5
  })
}
