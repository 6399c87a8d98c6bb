import ./board { Board }
import ./plain { scatter }

fn board_with(mats: [(u32, u32)]) -> Board {
  Board { face_up: Set.of(mats.map(((row, column)) => Mat { row, column })) }
}

// Turns the mats one by one, as a player would, and returns the ones that end up face up.
fn play_by_hand(board: Board, move: Move) -> Set<Mat> {
  expect board.face_up.has(move.far)
  expect move.near.row < move.far.row and move.near.column < move.far.column

  var mats = board.face_up
  for row in [move.near.row, move.far.row] {
    for column in [move.near.column, move.far.column] {
      mat = Mat { row, column }
      if mats.has(mat) { _ = mats.swap_remove(mat) } else { mats.add(mat) }
    }
  }

  mats
}

fn expect_sound_advice(board: Board) {
  summary = board.summary()
  verdict = advise(summary, default_limit)
  expect summary.worth == plain.worth(board.face_up.keys())
  if summary.worth == 0 {
    expect verdict == :lost
  } else {
    :play(move) = verdict else panic("no move was offered")
    expect plain.worth(play_by_hand(board, move).keys()) == 0
  }
}

// A position on a 4 by 4 grid is a number, with a bit for each mat.
const side = 4

fn bit(row: Int, column: Int) -> Int { 1 << (side * row + column) }

// Solves the game from its rules alone, with no nimbers. A move clears the highest of the bits that
// it changes, so it always leads to a position that's already solved.
fn solve_small_game() -> List<Bool> {
  var is_won = List.filled(1 << (side * side), false)
  for position in 0..is_won.size {
    for row in 0..side {
      for column in 0..side {
        if position & bit(row, column) == 0 { continue }
        for a in 0..row {
          for b in 0..column {
            after = position ^ bit(row, column) ^ bit(row, b) ^ bit(a, column) ^ bit(a, b)
            if not is_won[after] { is_won[position] = true }
          }
        }
      }
    }
  }

  is_won
}

test "the advice agrees with perfect play in every position on a 4 by 4 grid" {
  is_won = solve_small_game()
  for position in 0..is_won.size {
    var board = Board {}
    for at in 0..side * side {
      if (position >> at) & 1 == 1 {
        board.face_up.add(Mat { row: u32(at / side), column: u32(at % side) })
      }
    }

    match advise(board.summary(), default_limit) {
      :lost => expect not is_won[position]
      :play(move) => {
        var after = 0
        for mat in play_by_hand(board, move) { after |= bit(mat.row, mat.column) }
        expect not is_won[after]
      }
      :limit_reached(_) => panic("three tries are enough here")
    }
  }
}

test "a move is legal and leaves zero, on any board" (mats: Set<Mat>) {
  expect_sound_advice(Board { face_up: mats })
}

type Shift = Int where 0 <= it < 32

test "a move is legal and leaves zero, at every scale" (seeds: List<(u32, Shift, u32, Shift)>) {
  expect_sound_advice(board_with(seeds.map(((a, i, b, j)) => (scatter(a) >> i, scatter(b) >> j))))
}

test "a move is found from mats at the edges of each size of word" {
  edges: List<u32> = [1, 255, 256, 65_535, 65_536, 65_537, 1 << 25, 1 << 31, u32.max_value()]
  for row in edges {
    for column in edges {
      for other in edges { expect_sound_advice(board_with([(row, column), (other, 3)])) }
    }
  }
}

test "the default limit is enough for a mat whose first 2^23 rows all fail" {
  board = board_with([(8_389_192, 8_392_163), (1, 542_548_804)])
  expect advise(board.summary(), 1 << 23) is :limit_reached(_)
  expect_sound_advice(board)
}

test "a mat beside either edge takes one try, however far out it is" {
  mats = each([(u32(4_000_000_000), u32(1)), (1, 77)], [(1, 4_000_000_000), (77, 1)])
  expect advise(board_with(mats).summary(), 1) is :play(_)
}

test "the limit counts the rows that are tried" {
  // The only winning move from 4 4 has its near corner in the fourth row.
  summary = board_with([(4, 4), (1, 2)]).summary()
  far = Mat { row: 4, column: 4 }
  expect summary.worth == 4 and advise(summary, 3) == :limit_reached(far)
  expect advise(summary, 4) == :play(Move { far, near: Mat { row: 3, column: 3 } })
}

test "a low limit can hide a move, but changes nothing else" (mats: Set<Mat>, tries: u8) {
  summary = Board { face_up: mats }.summary()
  full = advise(summary, default_limit)
  limited = advise(summary, Int(tries) + 1)
  if limited is :limit_reached(far) {
    :play(move) = full else panic("the search gave up on a position with no move")
    expect far == move.far
  } else {
    expect limited == full
  }
}
