// Finds a move that leaves a position worth zero.
//
// Multiplication distributes over XOR, so a rectangle's four corners are together worth
// `(far.row ^ near.row) * (far.column ^ near.column)`. A move wins if that's the position's worth.
part proofs/search

import ./board { Board, Mat, worth_of }
import ./nimber

// Two opposite corners of a rectangle. The far one is the farthest from the origin.
pub data Move { far: Mat, near: Mat }

pub fn Move.corners(self) -> [Mat; 4] {
  [
    @far,
    Mat { row: @far.row, column: @near.column },
    Mat { row: @near.row, column: @far.column },
    @near,
  ]
}

fn Move.worth(self) -> u32 {
  [a, b, c, d] = @corners()
  a.worth() ^ b.worth() ^ c.worth() ^ d.worth()
}

pub type Verdict =
  | play(Move)
  | lost
  | limit_reached(far: Mat)  // There's a winning move from this mat, but it wasn't found.

pub data Advice { worth: u32, verdict: Verdict }

// The most rows that the search may try.
pub type Limit = Int where it >= 1

// This should always be enough. The search tries a mat's smaller coordinate, so it can only run out
// if both are above 2^25. Then Weil's bound on Kloosterman sums says that the first 2^25 rows and
// columns hold at least 2^50 / 2^32 - 2 * 2^16 near corners that win.
pub const default_limit = 1 << 25

pub fn advise(board: Board, limit: Limit) -> Advice {
  claim terminates
  claim result.worth == worth_of(board.face_up.keys())
  claim (result.verdict is :lost) == (worth_of(board.face_up.keys()) == 0)
  claim if result.verdict is :play(move) { is_legal(board, move) }
  claim if result.verdict is :play(move) { worth_of(after(board.face_up.keys(), move)) == 0 }

  // It never gives up on a mat that it could have searched in full.
  claim if result.verdict is :limit_reached(mat) {
    board.face_up.has(mat) and mat.row > limit and mat.column > limit
  }

  worth = board.worth()
  if worth == 0 { return Advice { worth, verdict: :lost } }

  far = suitable_mat(board, worth)
  near = find_near_corner(far, worth, limit)
    else return Advice { worth, verdict: :limit_reached(far) }

  // The field's laws are only tested, so add up the corners before anyone bets on them.
  move = Move { far, near }
  if move.worth() != worth { panic("the move that was found doesn't leave zero") }

  proof move_changes_worth(board.face_up.keys(), move)
  Advice { worth, verdict: :play(move) }
}

spec fn is_legal(board: Board, move: Move) -> Bool {
  board.face_up.has(move.far)
    and move.near.row < move.far.row
    and move.near.column < move.far.column
}

// The mats that are face up once the move is made.
spec fn after(face_up: [Mat], move: Move) -> [Mat] {
  far_row_turned =
    turn(turn(face_up, move.far.row, move.far.column), move.far.row, move.near.column)
  turn(turn(far_row_turned, move.near.row, move.far.column), move.near.row, move.near.column)
}

spec fn turn(face_up: [Mat], row: u32, column: u32) -> [Mat] {
  mat = Mat { row, column }
  if face_up.find_where(other => other == mat) is some(at) {
    face_up.without(at)
  } else {
    face_up + [mat]
  }
}

// A move can trade a mat's worth for any smaller number, by the definition of the nim product. So
// as in Nim, a mat will do if cancelling the position's worth would make its own smaller.
fn suitable_mat(board: Board, worth: u32) -> Mat {
  claim board.face_up.has(result)

  for mat in board.face_up {
    if mat.worth() ^ worth < mat.worth() { return mat }
  }

  panic("the top bit of the position's worth has to come from some mat")
}

// A try succeeds about `far.column` times in 2^32. So if the column is the smaller coordinate,
// solving the mirror image takes fewer tries, and has fewer to choose from.
fn find_near_corner(far: Mat, worth: u32, limit: Limit) -> Mat? {
  if far.row <= far.column { return try_rows(far, worth, limit) }
  try_rows(mirrored(far), worth, limit).map(mirrored)
}

fn mirrored(mat: Mat) -> Mat { Mat { row: mat.column, column: mat.row } }

// Returns none if it reaches the limit.
fn try_rows(far: Mat, worth: u32, limit: Limit) -> Mat? {
  claim if result is some(near) { near.row < far.row and near.column < far.column }
  claim if result is none { far.row > limit }

  for row in 0..far.row {
    if row >= limit { return none }
    column = far.column ^ nimber.divide(worth, far.row ^ row)
    if column < far.column { return Mat { row, column } }
  }

  panic("a suitable mat always has a winning move")
}
