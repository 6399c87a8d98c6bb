// Finds a move that leaves a position worth zero.
//
// Multiplication distributes over XOR, so a rectangle's four corners are together worth
// `(far.row ^ near.row) * (far.column ^ near.column)`. A move wins if that's the position's worth.
part proofs/search

import ./board { Mat, Summary, worth_of }
import ./nimber

// Two opposite corners of a rectangle. The far one is the farthest from the origin.
pub data Move { far: Mat, near: Mat }

pub fn Move.corners(self) -> [Mat; 4] {
  [
    @far,
    Mat { row: @far.row, column: @near.column },
    Mat { row: @near.row, column: @far.column },
    @near,
  ]
}

fn Move.worth(self) -> u32 {
  claim result == corners_worth(self)

  [a, b, c, d] = @corners()
  a.worth() ^ b.worth() ^ c.worth() ^ d.worth()
}

spec fn corners_worth(move: Move) -> u32 {
  (far, near) = (move.far, move.near)
  nimber.product(far.row, far.column)
    ^ nimber.product(far.row, near.column)
    ^ nimber.product(near.row, far.column)
    ^ nimber.product(near.row, near.column)
}

pub type Verdict =
  | play(Move)
  | lost
  | limit_reached(far: Mat)  // There's a winning move from this mat, but it wasn't found.

// The most rows that the search may try.
pub type Limit = Int where it >= 1

// This should always be enough. The search tries a mat's smaller coordinate, so it can only run out
// if both are above 2^25. Then Weil's bound on Kloosterman sums says that the first 2^25 rows and
// columns hold at least 2^50 / 2^32 - 2 * 2^16 near corners that win.
pub const default_limit = 1 << 25

pub fn advise(summary: Summary, limit: Limit) -> Verdict {
  claim terminates
  claim (result is :lost) == (summary.worth == 0)
  claim if result is :play(move) { wins_from(move, summary) }

  // It never gives up on a mat that it could have searched in full.
  claim if result is :limit_reached(mat) {
    summary.suitable == mat and mat.row > limit and mat.column > limit
  }

  worth = summary.worth
  if worth == 0 { return :lost }

  far = summary.suitable else panic("the top bit of the position's worth has to come from some mat")
  near = find_near_corner(far, worth, limit) else return :limit_reached(far)

  // The field's laws are only tested, so add up the corners before anyone bets on them.
  move = Move { far, near }
  if move.worth() != worth { panic("the move that was found doesn't leave zero") }

  :play(move)
}

spec fn wins_from(move: Move, summary: Summary) -> Bool {
  summary.suitable == move.far
    and move.near.row < move.far.row
    and move.near.column < move.far.column
    and corners_worth(move) == summary.worth
}

// A move that `advise` offers is legal and leaves zero, in any position that its summary describes.
pub proof fn advised_move_wins(face_up: [Mat], summary: Summary, move: Move) {
  require face_up.size < 1 << 32, summary.describes(face_up), wins_from(move, summary)
  claim is_legal(face_up, move)
  claim worth_of(after(face_up, move)) == 0

  move_changes_worth(face_up, move)
}

spec fn is_legal(face_up: [Mat], move: Move) -> Bool {
  face_up.has(move.far) and move.near.row < move.far.row and move.near.column < move.far.column
}

// The mats that are face up once the move is made.
spec fn after(face_up: [Mat], move: Move) -> [Mat] {
  far_row_turned =
    turn(turn(face_up, move.far.row, move.far.column), move.far.row, move.near.column)
  turn(turn(far_row_turned, move.near.row, move.far.column), move.near.row, move.near.column)
}

spec fn turn(face_up: [Mat], row: u32, column: u32) -> [Mat] {
  mat = Mat { row, column }
  if face_up.find_where(other => other == mat) is some(at) {
    face_up.without(at)
  } else {
    face_up + [mat]
  }
}

// A try succeeds about `far.column` times in 2^32. So if the column is the smaller coordinate,
// solving the mirror image takes fewer tries, and has fewer to choose from.
fn find_near_corner(far: Mat, worth: u32, limit: Limit) -> Mat? {
  if far.row <= far.column { return try_rows(far, worth, limit) }
  try_rows(mirrored(far), worth, limit).map(mirrored)
}

fn mirrored(mat: Mat) -> Mat { Mat { row: mat.column, column: mat.row } }

// Returns none if it reaches the limit.
fn try_rows(far: Mat, worth: u32, limit: Limit) -> Mat? {
  claim if result is some(near) { near.row < far.row and near.column < far.column }
  claim if result is none { far.row > limit }

  for row in 0..far.row {
    if row >= limit { return none }
    column = far.column ^ nimber.divide(worth, far.row ^ row)
    if column < far.column { return Mat { row, column } }
  }

  panic("a suitable mat always has a winning move")
}
