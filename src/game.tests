import io
import sim
import system { FakeDisk }
import ./board { Board, Mat }
import ./plain
import ./samples { fair_key }
import ./search { Move }
import ./survey { Survey }

with Fs, Disk, FileInfo, FileControl = FakeDisk.new()

fn plain_worth(mats: [Mat]) -> u32 {
  var total: u32 = 0
  for mat in mats { total ^= plain.product(mat.row, mat.column) }
  total
}

// Edits the list of mats move by move, as a player would on paper.
fn edit_by_hand(edit mats: List<Mat>, move: Move) {
  for row in [move.far.row, move.near.row] {
    for column in [move.far.column, move.near.column] {
      mat = Mat { row, column }
      if mats.has(mat) { mats.retain(other => other != mat) } else { mats.push(mat) }
    }
  }
}

fn follow_by_hand(start: [Mat], entries: [Entry], limit: Limit) -> Report {
  var mats = copy start, missed_wins = List<Entry>()
  for entry in entries {
    (far, near) = (entry.move.far, entry.move.near)
    if far.row == near.row or far.column == near.column or not mats.has(far) { return :foul(entry) }

    before = plain_worth(mats)
    edit_by_hand(edit mats, entry.move)
    if before != 0 and plain_worth(mats) != 0 { missed_wins.push(entry) }
  }

  board = Board { face_up: Set.of(mats) }
  if entries.last() is some(Entry { side: :me, .. }) {
    :their_turn(missed_wins, board.summary())
  } else {
    :my_turn(missed_wins, Answer.for_board(board, limit), entries.size > 0)
  }
}

// The grid is small, so that moves often share corners.
fn any_mat() -> Mat { Mat { row: u32(Sim.below(8)), column: u32(Sim.below(8)) } }

// Nearly all of its moves are legal.
fn any_game(start: [Mat]) -> List<Entry> {
  var mats = copy start, entries = List<Entry>()
  first = Sim.below(2)
  for i in 0..Sim.below(30) {
    movable = mats.filter(mat => mat.row > 0 and mat.column > 0)
    is_wild = Sim.below(30) == 1
    if movable.is_empty() and not is_wild { break }

    far = if is_wild { any_mat() } else { movable[Sim.below(movable.size)] }
    row = Sim.below(Int(far.row) + Int(is_wild))
    column = Sim.below(Int(far.column) + Int(is_wild))
    move = Move { far, near: Mat { row: u32(row), column: u32(column) } }
    entries.push(Entry { line_number: i + 1, side: record.Side.all[(first + i) % 2], move })
    edit_by_hand(edit mats, move)
  }

  entries
}

test "a game is reported as if the board were edited by hand, however it's read" (tries: u8) {
  mats = Set.of(List.filled_by(Sim.below(40), _ => any_mat()))
  (entries, limit) = (any_game(mats.keys()), Int(tries % 8) + 1)
  expected = follow_by_hand(mats.keys(), entries, limit)
  expect follow(:listed(Board { face_up: mats }), entries, limit) == expected

  Fs.files["board"] = mats.map(mat => "{mat.row} {mat.column}\n").join("").into_bytes()
  file = io.open("board")
  expect follow(:surveyed(Survey.of(file, fair_key, 16)), entries, limit) == expected
}

test "cores that look up mats at once, on a disk that may fail, never call a false foul" {
  start = List.filled_by(30, i => Mat { row: u32(i + 1), column: 9 })
  entries = record.parse("me 30 9 1 2\nthem 15 9 0 0\nme 30 2 2 1\nthem 2 9 1 1")
  Fs.files["board"] = start.map(mat => "{mat.row} {mat.column}\n").join("").into_bytes()
  file = io.open("board")
  survey = Survey.of(file, fair_key, 16)
  expected = follow_by_hand(start, entries, 100)
  expect expected is :my_turn(_, _, _)
  simulate(() => {
    report = follow(:surveyed(survey), entries, 100) catch io.Error(_) { return }
    expect report == expected
  })
}
