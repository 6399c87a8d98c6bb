// These tests run the real main on a simulated machine.
import sim
import tasks
import server/scenarios { CommandResult, run_command, start_command, write_file }
import ./input { min_survey_bytes }
import ./samples

const opening = "4 4\n1 2\n3 4\n12 1\n"

fn with_tool(scene: fn()) {
  scenarios.run(main, autostart: false, files: [("board", "4 4\n1 2\n3 4\n4 0\n12 1\n")], scene)
}

fn run_game(board: Str, moves: Str, options: Str = "") -> CommandResult {
  write_file("board", board)
  write_file("game", moves)
  run_command("--game game board {options}")
}

fn refusal(message: Str) -> CommandResult {
  CommandResult { exit_code: 2, stderr: "hustler: {message}\n" }
}

// ---- The answer for a board ----

test "a winning move names four mats, and which way each one goes" with scenarios {
  stdout = """
    The position is worth 4.
    Bet them the next round, look unsure, and turn these four:
      row 4, column 4: turn it face down
      row 4, column 3: turn it face up
      row 3, column 4: turn it face down
      row 3, column 3: turn it face up
    That leaves them a position worth 0. Try not to smile.

    """
  with_tool(() => { expect run_command("board") == CommandResult { stdout } })
}

test "a board can come from standard input, with any line endings" with scenarios {
  with_tool(() => {
    expect run_command("", input: "4 4\r\n1 2\n3 4\r\n4 0\n12 1") == run_command("board")
  })
}

test "a mat may be at the far wall, however the board is laid out" with scenarios {
  input = "\u{feff}# the far wall\r\n4294967295\t04294967295\r\n\r\n0 7 # on the edge\r\n65536 3"
  stdout = """
    The position is worth 2628556708.
    Bet them the next round, look unsure, and turn these four:
      row 4294967295, column 4294967295: turn it face down
      row 4294967295, column 6688512: turn it face up
      row 0, column 4294967295: turn it face up
      row 0, column 6688512: turn it face up
    That leaves them a position worth 0. Try not to smile.

    """
  with_tool(() => {
    expect run_command("", input: input) == CommandResult { stdout }
  })
}

test "a position worth zero is lost, and no move is offered" with scenarios {
  stdout = """
    The position is worth 0.
    It's lost against good play. Be generous, and offer to let them go first.

    """
  with_tool(() => {
    expect run_command("", input: "2 2\n1 3\n") == CommandResult { stdout }
  })
}

test "the game is over when only mats in row 0 or column 0 are face up" with scenarios {
  input = each("# all face down\n", "\n", "\u{feff}", "0 0\n0 9\n9 0\n")
  stdout = "The position is worth 0.\nIt's lost, with no move left to make. Your round.\n"
  with_tool(() => {
    expect run_command("", input: input) == CommandResult { stdout }
  })
}

test "a search that reaches its limit says so, and doesn't call the position lost" with scenarios {
  stdout = """
    The position is worth 4.
    The search reached its limit of 3 tries, so there's no move to offer.
    You can still win, from the mat at row 4, column 4. Stall them, and raise --limit.

    """
  with_tool(() => {
    expect run_command("board --limit 3") == CommandResult { exit_code: 1, stdout }
    expect run_command("board --limit 4") == run_command("board")

    write_file("board", opening)
    expect run_command("--limit 3 board") == CommandResult { exit_code: 1, stdout }
  })
}

test "an answer that can't be written is reported" with scenarios {
  with_tool(() => {
    process = start_command("board")
    process.close_output()
    expect process.wait_for_exit(1m) == 3
  })
}

// ---- Options ----

test "a limit has to be a whole number, and at least 1" with scenarios {
  limit = each("0", "-1", "many")
  with_tool(() => {
    outcome = run_command("board --limit={limit}")
    expect outcome.exit_code == 2 and outcome.stdout == "" and outcome.stderr.contains("--limit")
  })
}

test "the last --limit is the one that counts" with scenarios {
  with_tool(() => {
    plain = run_game(opening, "")
    expect plain.exit_code == 0
    expect run_command("--limit 1 --game game --limit 100 board") == plain
    expect run_command("--limit 100 --game game --limit 1 board").exit_code == 1
  })
}

test "a second --game is refused before anything is read, however it's written" with scenarios {
  (first, second) = (each("--game early", "--game=early"), each("--game late", "--game=early"))
  board = each("board", "missing", "")
  with_tool(() => {
    write_file("early", "me 4 4 3 3\n")
    write_file("late", "them 1 3 4 2\n")
    for command in ["{first} {second} {board}", "{first} {board} --limit 9 {second}"] {
      expect run_command(command, input: "")
        == refusal("--game: can only be given once (see --help)")
    }
  })
}

test "the help doesn't offer a second --game" with scenarios {
  with_tool(() => {
    help = run_command("--help")
    expect help.exit_code == 0 and help.stderr == ""
    expect help.stdout.lines().has("  --game RECORD  follow the moves in this file")
  })
}

// ---- Following a game ----

test "a record with no moves only adds the line for the record" with scenarios {
  (board, options, last_line) = each(
    (opening, "", "For the record: me 4 4 3 3\n"),
    (opening, "--limit 3", ""),
    ("2 2\n1 3\n", "", ""),
    ("0 9\n", "", ""),
  )
  with_tool(() => {
    plain = run_command(options, input: board)
    expect run_game(board, "# nothing yet\n", options)
      == CommandResult { ..plain, stdout: plain.stdout + last_line }
  })
}

test "on my turn, the move that's offered is also given as a line for the record" with scenarios {
  stdout = """
    The position is worth 5.
    Bet them the next round, look unsure, and turn these four:
      row 12, column 1: turn it face down
      row 12, column 0: turn it face up
      row 9, column 1: turn it face up
      row 9, column 0: turn it face up
    That leaves them a position worth 0. Try not to smile.
    For the record: me 12 1 9 0

    """
  with_tool(() => {
    expect run_game(opening, "me 4 4 3 3\nthem 1 3 4 2\n") == CommandResult { stdout }
  })
}

test "missed wins come first, in order" with scenarios {
  stdout = """
    Line 1: you missed a win.
    Line 2: they missed a win.
    The position is worth 14.
    Bet them the next round, look unsure, and turn these four:
      row 3, column 4: turn it face down
      row 3, column 3: turn it face up
      row 0, column 4: turn it face up
      row 0, column 3: turn it face up
    That leaves them a position worth 0. Try not to smile.
    For the record: me 3 4 0 3

    """
  with_tool(() => {
    expect run_game("2 4\n2 2\n3 5\n4 4\n", "me 2 4 1 2\nthem 3 5 2 4\n")
      == CommandResult { stdout }
  })
}

test "a corner that's still face up after some moves is to be turned face down" with scenarios {
  stdout = """
    Line 1: you missed a win.
    Line 2: they missed a win.
    The position is worth 1.
    Bet them the next round, look unsure, and turn these four:
      row 2, column 2: turn it face down
      row 2, column 1: turn it face up
      row 0, column 2: turn it face up
      row 0, column 1: turn it face down
    That leaves them a position worth 0. Try not to smile.
    For the record: me 2 2 0 1

    """
  with_tool(() => {
    expect run_game("1 1\n3 4\n1 4\n2 2\n", "me 1 1 0 0\nthem 3 4 1 1\n")
      == CommandResult { stdout }
  })
}

test "once a move has been made, I can't offer to let them go first" with scenarios {
  stdout = """
    Line 1: you missed a win.
    The position is worth 0.
    It's lost against good play. Make any move, and hope that they slip.

    """
  with_tool(() => {
    expect run_game("3 3\n1 1\n2 1\n", "me 3 3 1 2\nthem 2 1 1 0\n") == CommandResult { stdout }
  })
}

test "on their turn, I'm told whether they can win, are lost or can't move" with scenarios {
  with_tool(() => {
    write_file("game", "# Friday\r\n\r\nme\t4 4  3 03 # as advised\r\n")
    expect run_command("--game game", input: opening) == CommandResult {
      stdout: "The position is worth 0.\nIt's their turn, and they're lost. Look worried.\n",
    }

    expect run_game("2 2\n", "them 2 2 1 0\nme 0 0 1 2\n") == CommandResult {
      stdout: "Line 1: they missed a win.\nThe position is worth 0.\nThey have no move left. Their round.\n",
    }

    expect run_game("2 2\n1 3\n", "me 1 3 0 0\n", "--limit 1") == CommandResult {
      stdout: "The position is worth 3.\nIt's their turn, and they can win. Keep them talking.\n",
    }
  })
}

test "on their turn, my missed win is listed, and the limit plays no part" with scenarios {
  stdout = """
    Line 1: you missed a win.
    The position is worth 2.
    It's their turn, and they can win. Keep them talking.

    """
  with_tool(() => {
    expect run_game(opening, "me 4 4 0 0\n", "--limit 1") == CommandResult { stdout }
  })
}

test "after some moves, I may still reach the limit or have no move left" with scenarios {
  with_tool(() => {
    limited = run_command("--limit 3", input: opening)
    expect limited.exit_code == 1
    expect run_game("{opening}1 4\n", "them 1 4 0 0\n", "--limit 3") == limited
    expect run_game("1 1\n", "them 1 1 0 0\n") == run_command("", input: "\n")
  })
}

test "a foul is all that's printed" with scenarios {
  with_tool(() => {
    expect run_game(opening, "# Friday\nme 4 4 3 3\n\nthem 1 4 3 1\nme 2 2 2 1\n")
      == CommandResult {
        exit_code: 4,
        stdout: "Foul on line 4, by them: row 3, column 4 was face down.\n",
      }

    expect run_game("2 2\n", "me 2 2 1 0\nthem 1 2 0 1\nme 1 1 1 0\n")
      == CommandResult { exit_code: 4, stdout: "Foul on line 3, by you: that's no rectangle.\n" }
  })
}

test "a blank line is a table with no mat face up, so a move on it is a foul" with scenarios {
  stdout = "Foul on line 1, by them: row 12, column 1 was face down.\n"
  with_tool(() => {
    expect run_game("\n", "them 12 1 0 0\n") == CommandResult { exit_code: 4, stdout }
  })
}

// ---- Taking moves back ----

test "once every move is taken back, I get the answer for a record with no moves" with scenarios {
  advice = """
    The position is worth 4.
    Bet them the next round, look unsure, and turn these four:
      row 4, column 4: turn it face down
      row 4, column 3: turn it face up
      row 3, column 4: turn it face down
      row 3, column 3: turn it face up
    That leaves them a position worth 0. Try not to smile.
    For the record: me 4 4 3 3

    """
  loss = """
    The position is worth 0.
    It's lost against good play. Be generous, and offer to let them go first.

    """
  with_tool(() => {
    expect run_game(opening, "me 4 4 3 3\nundo\n") == CommandResult { stdout: advice }
    expect run_game("2 2\n3 1\n", "them 2 2 1 1\nme 3 1 0 0\nundo\nundo\nme 2 2 0 0\nundo\n")
      == CommandResult { stdout: loss }
  })
}

test "the side whose move is taken back moves again" with scenarios {
  stdout = """
    The position is worth 9.
    Bet them the next round, look unsure, and turn these four:
      row 4, column 3: turn it face down
      row 4, column 1: turn it face up
      row 3, column 3: turn it face down
      row 3, column 1: turn it face up
    That leaves them a position worth 0. Try not to smile.
    For the record: me 4 3 3 1

    """
  with_tool(() => {
    expect run_game(opening, "me 4 4 3 3\nthem 1 3 4 2\nundo\n") == CommandResult {
      stdout: "The position is worth 0.\nIt's their turn, and they're lost. Look worried.\n",
    }

    write_file(
      "game",
      "me 4 4 3 3\r\nthem 1 3 4 2\r\n\r\n\tundo # they thought better of it\r\nthem 12 1 5 0\r\n",
    )
    expect run_command("--game game", input: opening) == CommandResult { stdout }
  })
}

test "a move that's taken back isn't a missed win, and its mats keep their places" with scenarios {
  stdout = """
    Line 1: you missed a win.
    Line 4: they missed a win.
    The position is worth 9.
    Bet them the next round, look unsure, and turn these four:
      row 3, column 5: turn it face down
      row 3, column 2: turn it face up
      row 1, column 5: turn it face up
      row 1, column 2: turn it face down
    That leaves them a position worth 0. Try not to smile.
    For the record: me 3 5 1 2

    """
  with_tool(() => {
    expect run_game("2 4\n2 2\n3 5\n4 4\n", "me 2 4 1 2\nthem 3 5 2 4\nundo\nthem 4 4 0 0\n")
      == CommandResult { stdout }
  })
}

test "an undo doesn't hide a foul, or leave a mat face up for one" with scenarios {
  with_tool(() => {
    expect run_game(opening, "them 9 9 0 0\nundo\nthem 4 4 3 3\n") == CommandResult {
      exit_code: 4,
      stdout: "Foul on line 1, by them: row 9, column 9 was face down.\n",
    }

    expect run_game(opening, "me 4 4 4 3\nundo\n")
      == CommandResult { exit_code: 4, stdout: "Foul on line 1, by you: that's no rectangle.\n" }
    expect run_game(opening, "me 4 4 3 3\nundo\nthem 3 3 0 0\n") == CommandResult {
      exit_code: 4,
      stdout: "Foul on line 3, by them: row 3, column 3 was face down.\n",
    }

    expect run_game(opening, "them 9 9 0 0\nundo\nundo\n")
      == refusal("record line 3: there's no move to take back")
  })
}

// ---- Boards and records that are refused ----

test "a board that can't be read gets no answer" with scenarios {
  with_tool(() => {
    expect run_command("missing") == refusal("\"missing\": no such file or folder")
    expect run_command("", input: "# mine\n1 1\n\n2\n")
      == refusal("line 4: expected a row and a column, such as 3 5")
    expect run_command("", input: "1 4294967296\n")
      == refusal("line 1: a row or a column has to be a whole number from 0 to 4294967295")
    expect run_command("", input: "1 1\n1 1\n") == refusal("line 2: that mat is already listed")
    expect run_command("", input: "3 5\n5 3\n03  5\n3\n")
      == refusal("line 3: that mat is already listed")
  })
}

test "a board with no bytes is refused, whatever the record" with scenarios {
  moves = each("", "them 12 1 0 0\n", "undo\n")
  empty = refusal("the board is empty (if no mat is face up, give it a blank line)")
  with_tool(() => {
    expect run_game("", moves) == empty
    for command in ["", "board", "--game game", "--game missing board"] {
      expect run_command(command, input: "") == empty
    }
  })
}

test "a comment doesn't swallow the lines after it when they end with CR alone" with scenarios {
  with_tool(() => {
    expect run_command("", input: "# my board\r4 4\r1 2\r")
      == refusal("line 1: a line has to end with LF or CR LF, and not with CR alone")
    expect run_game(opening, "# Friday\rme 4 4 3 3\r")
      == refusal("record line 1: a line has to end with LF or CR LF, and not with CR alone")
  })
}

test "a bad undo is refused, and so is a move out of turn after a good one" with scenarios {
  with_tool(() => {
    expect run_game(opening, "them 4 4 3 3\nundo\nundo\n")
      == refusal("record line 3: there's no move to take back")
    expect run_game(opening, "them 4 4 3 3\nundo that\n")
      == refusal("record line 2: undo has to be the only word on its line")
    expect run_game(opening, "me 4 4 3 3\nthem 1 3 4 2\nundo\nme 12 1 0 0\n")
      == refusal("record line 4: that's a second move running by the same side")
    expect run_game("4 4\nundo\n", "")
      == refusal("line 2: expected a row and a column, such as 3 5")
  })
}

test "a bad board is reported before a bad record, and both before a foul" with scenarios {
  moves = "me 4 4 4 3\nthem 3 4 0 0\n# I forgot to write mine down\nthem 1 2 0 0\n"
  with_tool(() => {
    expect run_game(opening, moves)
      == refusal("record line 4: that's a second move running by the same side")
    expect run_game(opening, "me 4 4 4 3\n4 4\n")
      == refusal("record line 2: expected me or them and two opposite corners, such as me 4 4 3 3")
    expect run_command("--game missing board") == refusal("\"missing\": no such file or folder")

    bad_board = refusal("line 2: that mat is already listed")
    expect run_game("1 1\n1 1\n", moves) == bad_board
    expect run_command("--game missing board") == bad_board
    expect run_game("4 4\n1 4294967296\n", "undo\n")
      == refusal("line 2: a row or a column has to be a whole number from 0 to 4294967295")
  })
}

// ---- Large files ----

// A file this large is surveyed, whereas a pipe is always read line by line.
fn large_board(last_lines: Str) -> Text {
  text = "4 4\n# {"x".repeat(min_survey_bytes)}\n{samples.scattered_lines(1000)}{last_lines}"
  write_file("large", text)
  text
}

test "a large file gets the same answer as a pipe" with scenarios {
  options = each("", "--limit 1")
  with_tool(() => {
    text = large_board("3 4\r\n\n4 3")
    expect run_command("large {options}") == run_command(options, input: text)
    expect run_command("large").exit_code == 0
  })
}

test "a large file's first mistake is the one that's named" with scenarios {
  with_tool(() => {
    _ = large_board("4 4\n5\n")
    expect run_command("large") == refusal("line 1003: that mat is already listed")
    _ = large_board("5\n4 4\n")
    expect run_command("large") == refusal("line 1003: expected a row and a column, such as 3 5")
    _ = large_board("5 5\n4 4")
    expect run_command("large") == refusal("line 1004: that mat is already listed")
  })
}

test "a game on a large file is followed as it is on a pipe, and neither file is written"
    with scenarios {
  moves = "them 4 4 3 3\nme 3 4 1 1\n{each("", "them 3 3 0 0", "them 4 3 0 0")}"
  with_tool(() => {
    text = large_board("4 3\n")
    write_file("game", moves)
    expect run_command("--game game large") == run_command("--game game", input: text)
    expect scenarios.read_file("large") == text and scenarios.read_file("game") == moves
  })
}

// ---- Files that change while they're read ----

const changed_message = "\"board\": it has changed since it was read"

// Runs the command, and rewrites one file in place just before this one of its file operations.
// Returns none if it ends sooner.
fn run_during_rewrite(
  before: Str,
  after: Str,
  operation: Int,
  file: Str = "board",
  command: Str = "board",
) -> CommandResult? {
  write_file(file, before)
  (outcome, rewrite) = sim.pause_at_file_operation(
    operation,
    1m,
    () => run_command(command),
    _ => {
      _ = tasks.sleep(1s)  // So that the file gets a later time.
      write_file(file, after)
    },
  )

  if rewrite is none { none } else { outcome }
}

test "a file that's rewritten halfway through isn't answered as a mix of two boards"
    with scenarios {
  comment = "# {"x".repeat(5000)}"
  second_read = 5
  with_tool(() => {
    expect run_during_rewrite("1 1\n{comment}\n1 2\n", "1 4\n{comment}\n1 8\n", second_read)
      == refusal(changed_message)
  })
}

test "a file of any size is refused if it changes in any way once it's being read" with scenarios {
  comment = "# {"x".repeat(each(5000, min_survey_bytes))}"
  before = "1 1\n{comment}\n{each("1 2\n", "1")}"
  after = each("1 4\n{comment}\n1 8\n", "1 4\n{comment}\n1 1\n", "{before}7 7\n", "1 1\n", "")
  with_tool(() => {
    // The first two operations open the file and see how large it is.
    for operation in 1..=2 {
      expect run_during_rewrite(before, after, operation) == run_command("", input: after)
    }

    var operation = 3
    while run_during_rewrite(before, after, operation) is some(outcome) {
      expect outcome == refusal(changed_message)
      operation += 1
    }

    expect operation > 5
  })
}

test "a record that changes while it's read is refused, and never mixed" with scenarios {
  before = "me 4 4 3 3\n# {"x".repeat(5000)}\n{each("them 1 2 0 0\n", "them 1")}"
  after = each("{before} 2 0 0\n", "them 9 9 0 0\n", before.replace("3 3", "2 2"))
  with_tool(() => {
    (old_outcome, new_outcome) = (run_game(opening, before), run_game(opening, after))
    var outcomes = List<CommandResult>()
    while run_during_rewrite(before, after, outcomes.size + 1, "game", "--game game board")
        is some(outcome) {
      outcomes.push(outcome)
    }

    // It's rewritten before it's read, while it's read, and then too late to matter.
    outcomes.dedup()
    expect outcomes
      == [new_outcome, refusal("\"game\": it has changed since it was read"), old_outcome]
  })
}

test "a board that changes during a game is refused, ahead of a bad record or a foul"
    with scenarios {
  before = "4 4\n# {"x".repeat(each(5000, min_survey_bytes))}\n1 2\n"
  (after, moves) = (before.replace("4 4", "5 5"), each("them 4 4 3 3", "them 5 5 3 3", "them"))
  with_tool(() => {
    write_file("game", moves)

    // The first two operations open the board and see how large it is.
    var operation = 3
    while run_during_rewrite(before, after, operation, command: "--game game board")
        is some(outcome) {
      expect outcome == refusal(changed_message)
      operation += 1
    }

    expect operation > 5
  })
}
