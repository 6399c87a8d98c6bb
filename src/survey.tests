import system { FakeDisk }
import ./board { Board }
import ./disk { open_board }
import ./samples { fair_key }
import ./syntax { Problem }

with Fs, Disk, FileInfo, FileControl = FakeDisk.new()

// With this key, every mat has the same hash.
const blind_key = Key { first: 0, second: 0 }

fn plain_board(file: io.File) -> Board? {
  var board = Board {}
  file.each_line(line => board.add_line(line)) catch Problem(_) { return none }
  board
}

fn expect_same_as_plain(text: [u8], key: Key, block_size: BlockSize) {
  file = open_board(text)
  if text.is_empty() {
    expect Survey.of(file, key, block_size) fails Declined.empty
    return
  }

  board = plain_board(file) else {
    expect Survey.of(file, key, block_size) fails Declined(:bad_line | :repeated)
    return
  }

  survey = Survey.of(file, key, block_size)
  expect survey.summary() == board.summary()
  mats = board.face_up.keys()
  for mat in mats.first_items(3) + mats.last_items(3) {
    for near in [
      mat,
      Mat { ..mat, column: mat.column ^ 1 },
      Mat { row: mat.column, column: mat.row },
    ] {
      expect survey.has(near) == board.face_up.has(near)
    }
  }

  asked = Set.of(mats.map(mat => Mat { ..mat, column: mat.column | 1 }))
  expect survey.among(asked) == asked.intersection(board.face_up)
}

test "a survey agrees with a board that's read line by line" (size: u8, block_size: u8) {
  expect_same_as_plain(samples.any_board(size), fair_key, 8 * Int(block_size) + 30)
}

test "its answers don't depend on the key" (picks: List<(u8, u8)>, key: Key) {
  text = picks.first_items(20).map(((row, column)) => "{row % 16} {column % 16}").join("\n")
  for some_key in [key, blind_key] { expect_same_as_plain(text, some_key, 16) }
}

test "a repeat is found wherever the two lines are" {
  key = each(fair_key, blind_key)
  lines = samples.scattered_lines(12).lines().map(line => "{line}\n")
  for from, line in lines {
    for to in from + 1..=lines.size {
      file = open_board("{lines[..to].join("")}0{line}{lines[to..].join("")}")
      expect Survey.of(file, key, 50) fails Declined.repeated
    }
  }
}

test "the suitable mat, or the only one that can move, may be the last" {
  edge = List.filled_by(100, i => "0 {i}\n").join("")
  expect_same_as_plain("{edge}{each("", "5 5", "2 2\n1 3")}", fair_key, 32)
}

test "the first suitable mat is found in any block, ahead of those in the next" {
  edge = List.filled_by(each(0..40), i => "0 {i}\n").join("")
  expect_same_as_plain("{edge}1 5\n1 6\n1 4\n", fair_key, 4)
}

test "a board that fills several segments is surveyed" {
  expect_same_as_plain(samples.scattered_lines(120_000), fair_key, default_block_size)
}

test "a board that's all one mat is declined without being indexed" {
  expect Survey.of(open_board("1 1\n".repeat(1000)), fair_key) fails Declined.crowded
}

test "a file that's edited while a match is settled is declined" {
  file = open_board("4 4\n1 2\n")
  before_edit = file.stat()
  io.open_to_write("board").write_at(8, "7 7\n")

  // The survey's first look at the file is from before the edit, and its second from after.
  Disk.stat_file.answer_next(:ok(before_edit))
  expect Survey.of(file, blind_key) fails Declined.unsteady
}

test "a file that's edited after the survey gets no summary" {
  file = open_board("4 4\n1 2\n")
  survey = Survey.of(file, fair_key)
  io.open_to_write("board").write_at(0, each("4 4\n1 2\n7 7\n", "4 x\n1 2\n", "1 1\n1 2\n"))
  expect survey.summary() fails Changed {}
}

test "mats aren't looked up in a file that has grown or gone bad since the survey" {
  file = open_board("4 4\n1 2\n")
  survey = Survey.of(file, fair_key)
  io.open_to_write("board").write_at(0, each("4 4\n1 2\n7 7\n", "4 x\n1 2\n"))
  expect survey.among(Set.of([Mat { row: 4, column: 4 }])) fails Changed {}
}

test "cores that take jobs in any order, on a disk that may fail, never give a wrong answer" {
  text = samples.scattered_lines(40)
  file = open_board(text)
  expected = (plain_board(file) else panic("the board is good")).summary()
  simulate(() => {
    summary = Survey.of(file, fair_key, 40).summary() catch io.Error(_) { return }
    expect summary == expected
  })
}

// The claims only cover runs in which `io.holds` is true, so see that an ordinary run is one. Stet
// lists this as untested, since `holds` also has parts for kinds of read that aren't made here.
fn survey_holding(file: io.File, contents: [u8]) -> Bool {
  tested claim io.holds(file.name, contents)

  survey = Survey.of(file, fair_key, 16)
  survey.summary().suitable is some(mat) and survey.has(mat)
}

test "a survey's reads all agree with the file's contents" {
  text = samples.scattered_lines(10)
  expect survey_holding(open_board(text), text)
}

// With a short hash, a small board has as many mats that share one as a board of billions has.
fn key_with_bits(bits: Int) -> Key { Key { ..fair_key, second: fair_key.second <<% (64 - bits) } }

test "however many mats share a hash, the file is only read a few times over" {
  (text, block_size) = (samples.scattered_lines(30_000), 128)
  file = open_board(text)
  _ = Survey.of(file, key_with_bits(each(14, 17, 20, 40)), block_size)
  block_count = text.size / block_size
  expect block_count <= Disk.read_at_yielding.calls.size < 4 * block_count
}

test "a repeat is found among any number of chance matches" {
  text = samples.scattered_lines(30_000)
  file = open_board("{text}{text.lines()[each(0, 12_345, 29_999)]}")
  expect Survey.of(file, key_with_bits(each(14, 17)), 1024) fails Declined.repeated
}

test "a board that's listed twice over is declined without being read again" {
  (text, block_size) = (samples.scattered_lines(30_000).repeat(2), 128)
  expect Survey.of(open_board(text), fair_key, block_size) fails Declined.repeated
  expect Disk.read_at_yielding.calls.size < text.size / block_size + 100
}
