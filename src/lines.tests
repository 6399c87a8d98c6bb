import system { FakeDisk }
import ./disk { put_board }
import ./samples
import ./syntax { Problem }

with Fs, Disk, FileInfo, FileControl = FakeDisk.new()
with Stdin = system.FakeStdin.new("")

type Outcome = read(List<board.Mat>) | refused(BadLine) | empty

fn by_std_lines() -> Outcome {
  var board = Board {}, line_number = 0
  io.reader("board").each_line(line => {
    line_number += 1
    board.add_line(line)
  }) catch Problem(problem) {
    return :refused(BadLine { document: :board, line_number, problem })
  }

  if io.read("board").is_empty() { :empty } else { :read(board.face_up.keys()) }
}

fn outcome_of(text: [u8]) -> Outcome {
  put_board(text)
  board = read_board(io.reader("board")) catch e {
    return match e {
      BadLine(bad) => :refused(bad)
      EmptyBoard(_) => :empty
      io.Error(error) => fail error
    }
  }

  :read(board.face_up.keys())
}

fn expect_same_as_std(text: [u8]) {
  outcome = outcome_of(text)
  expect by_std_lines() == outcome
}

test "lines end and are numbered as they are by std" {
  mark = each("", "\u{feff}", "\u{feff}\u{feff}", "\n\u{feff}")
  text = each("", "\n", "1 2", "1 2\r", "1 2\r\n\n3\n", "1\r2\n\r\n1 2", "1 2\r3 4\n")
  expect_same_as_std("{mark}{text}")
}

test "however its lines end, a board is read in full or refused" {
  first = each("", "# mine", "1 2", " 1 2 # mine ", "1")
  second = each("", "# mine", "3 4", " 3 4 # mine ", "3")
  (ending, last_ending) = (each("\n", "\r\n", "\r\r\n", "\n\r", "\r"), each("", "\n", "\r\n", "\r"))
  outcome = outcome_of("{first}{ending}{second}{last_ending}")
  if ending != "\r" {
    expect outcome == outcome_of("{first}\n{second}")
  } else if first == "" or second == "" {
    expect outcome == outcome_of("{first}{second}\n")
  } else {
    expect outcome is :refused(BadLine { document: :board, line_number: 1, .. })
  }
}

test "a line may be longer than the reader's buffer" {
  expect_same_as_std("1 2\n{"0".repeat(200_000)}3 4\n{each("5 6", "3 4")}")
}

test "generated boards are read as they are by std" (size: u8) {
  expect_same_as_std(samples.any_board(4 * Int(size)))
}

// The claims only cover runs in which `io.holds` is true, so see that an ordinary run is one. Stet
// lists this as untested, since `holds` also has parts for kinds of read that aren't made here.
fn read_holding(take input: io.Reader, contents: [u8]) -> Board {
  tested claim io.holds(input.name, contents)

  read_board(input)
}

test "the reader's reads all agree with the file's contents" {
  text = samples.scattered_lines(300)
  put_board(text)
  expect read_holding(io.reader("board"), text).face_up.size == 300
}
