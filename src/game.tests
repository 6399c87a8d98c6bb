import io
import sim
import system { FakeDisk }
import ./board { Board, Mat }
import ./disk { open_board }
import ./plain
import ./record { Side }
import ./rules { Move }
import ./samples { fair_key }
import ./survey { Survey }

with Fs, Disk, FileInfo, FileControl = FakeDisk.new()

// Edits the list of mats move by move, as a player would on paper.
fn edit_by_hand(edit mats: List<Mat>, move: Move) {
  for row in [move.far.row, move.near.row] {
    for column in [move.far.column, move.near.column] {
      mat = Mat { row, column }
      if mats.has(mat) { mats.retain(other => other != mat) } else { mats.push(mat) }
    }
  }
}

// All that's on the paper after some moves. Taking one back returns to the page before it.
type Page { mats: List<Mat>, missed_wins: List<RecordedMove> = [], last_side: Side? = none }

fn follow_by_hand(start: [Mat], steps: [Step], limit: Limit) -> Report {
  var page = Page { mats: copy start }, earlier_pages = List<Page>()
  for step in steps {
    :move(recorded) = step else {
      page = earlier_pages.pop() else panic("there's a move to take back")
      continue
    }

    (far, near) = (recorded.move.far, recorded.move.near)
    if far.row == near.row or far.column == near.column or not page.mats.has(far) {
      return :foul(recorded)
    }

    earlier_pages.push(page)
    before = plain.worth(page.mats)
    edit_by_hand(edit page.mats, recorded.move)
    if before != 0 and plain.worth(page.mats) != 0 { page.missed_wins.push(recorded) }
    page.last_side = recorded.side
  }

  board = Board { face_up: Set.of(page.mats) }
  if page.last_side == :me {
    :their_turn(page.missed_wins, board.summary())
  } else {
    :my_turn(page.missed_wins, Answer.for_board(board, limit), page.last_side is not none)
  }
}

// The grid is small, so that moves often share corners.
fn any_mat() -> Mat { Mat { row: u32(Sim.below(8)), column: u32(Sim.below(8)) } }

// Nearly all of its moves are legal. It has no undos, a few or many.
fn any_game(start: [Mat]) -> List<Step> {
  var mats = copy start, steps = List<Step>(), earlier_mats = List<List<Mat>>(), first = 0
  undos_in_four = Sim.below(3)
  for i in 0..Sim.below(30) {
    if Sim.below(4) < undos_in_four and earlier_mats.pop() is some(earlier) {
      mats = earlier
      steps.push(:undo)
      continue
    }

    if earlier_mats.is_empty() { first = Sim.below(2) }
    movable = mats.filter(mat => mat.row > 0 and mat.column > 0)
    is_wild = Sim.below(30) == 1
    if movable.is_empty() and not is_wild { break }

    far = if is_wild { any_mat() } else { movable[Sim.below(movable.size)] }
    row = Sim.below(Int(far.row) + Int(is_wild))
    column = Sim.below(Int(far.column) + Int(is_wild))
    move = Move { far, near: Mat { row: u32(row), column: u32(column) } }
    side = Side.all[(first + earlier_mats.size) % 2]
    steps.push(:move(RecordedMove { line_number: i + 1, side, move }))
    earlier_mats.push(mats)
    edit_by_hand(edit mats, move)
  }

  steps
}

test "a game is reported as if the board were edited by hand, however it's read" (tries: u8) {
  mats = Set.of(List.filled_by(Sim.below(40), _ => any_mat()))
  (steps, limit) = (any_game(mats.keys()), Int(tries % 8) + 1)
  expected = follow_by_hand(mats.keys(), steps, limit)
  expect follow(:listed(Board { face_up: mats }), steps, limit) == expected

  file = open_board(samples.text_listing(mats.keys()))
  expect follow(:surveyed(Survey.of(file, fair_key, 16)), steps, limit) == expected
}

test "cores that look up mats at once, on a disk that may fail, never call a false foul" {
  start = List.filled_by(30, i => Mat { row: u32(i + 1), column: 9 })
  steps = record.parse("me 30 9 1 2\nthem 15 9 0 0\nme 30 2 2 1\nthem 2 9 1 1")
  file = open_board(start.map(mat => "{mat.row} {mat.column}\n").join(""))
  survey = Survey.of(file, fair_key, 16)
  expected = follow_by_hand(start, steps, 100)
  expect expected is :my_turn(_, _, _)
  simulate(() => {
    report = follow(:surveyed(survey), steps, 100) catch io.Error(_) { return }
    expect report == expected
  })
}
