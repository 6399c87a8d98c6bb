// Finds a move that leaves a position worth zero.
//
// Multiplication distributes over XOR, so a rectangle's four corners are together worth
// `(far.row ^ near.row) * (far.column ^ near.column)`. A move wins if that's the position's worth.
part proofs/search

import ./board { Mat, Summary, suits, worth_of }
import ./nimber
import ./proofs/xor
import ./rules { Move, after, is_legal }

pub type Verdict =
  | play(Move)
  | lost
  | limit_reached(far: Mat)  // There's a winning move from this mat, but it wasn't found.

// The mats that it says to turn.
pub fn Verdict.corners(self) -> List<Mat> {
  if self is :play(move) { copy move.corners()[..] } else { [] }
}

// The most rows that the search may try.
pub type Limit = Int where it >= 1

// This should always be enough. The search tries a mat's smaller coordinate, so it can only run out
// if both are above 2^25. Then Weil's bound on Kloosterman sums says that the first 2^25 rows and
// columns hold at least 2^50 / 2^32 - 2 * 2^16 near corners that win.
pub const default_limit = 1 << 25

pub fn advise(summary: Summary, limit: Limit) -> Verdict {
  claim never panics
  claim terminates
  claim result.follows_from(summary, limit)

  far = summary.suitable else return :lost
  near = find_near_corner(far, summary.worth, limit) else return :limit_reached(far)
  :play(Move { far, near })
}

// What a verdict has to say of a position.
pub spec fn Verdict.is_right(self, face_up: [Mat], limit: Limit) -> Bool {
  match self {
    :play(move) => wins(face_up, move)
    :lost => worth_of(face_up) == 0 and every move: Move { not wins(face_up, move) }

    // It only gives up on a mat whose winning moves all lie beyond the limit.
    :limit_reached(far) => worth_of(face_up) != 0
      and far.row > limit
      and far.column > limit
      and (any near: Mat { wins(face_up, Move { far, near }) })
      and every near: Mat {
        if wins(face_up, Move { far, near }) { tries_to_reach(far, near) > limit }
      }
  }
}

// Tries count up from 0, along the far corner's smaller coordinate.
spec fn tries_to_reach(far: Mat, near: Mat) -> Int {
  1 + Int(if far.row <= far.column { near.row } else { near.column })
}

pub spec fn wins(face_up: [Mat], move: Move) -> Bool {
  opaque
  is_legal(face_up, move) and worth_of(after(face_up, move)) == 0
}

// A try succeeds about `far.column` times in 2^32. So if the column is the smaller coordinate,
// solving the mirror image takes fewer tries, and has fewer to choose from.
fn find_near_corner(far: Mat, worth: u32, limit: Limit) -> Mat? {
  proved require suits(far, worth)
  claim if result is some(near) {
    cancels(far, near, worth)
  } else {
    is_out_of_reach(far, worth, limit)
  }

  if far.row <= far.column { return try_rows(far, worth, limit) }
  proof nimber.product_commutes(far.row, far.column)
  prove every other: Mat {
    cancels(far, other, worth) == cancels(mirrored(far), mirrored(other), worth)
  }

  near = try try_rows(mirrored(far), worth, limit)
  mirrored(near)
}

fn mirrored(mat: Mat) -> Mat { Mat { row: mat.column, column: mat.row } }

// Returns none if it reaches the limit.
fn try_rows(far: Mat, worth: u32, limit: Limit) -> Mat? {
  proved require suits(far, worth)
  claim if result is some(near) { cancels(far, near, worth) } else { far.row > limit }
  claim every near: Mat {
    if result is none and cancels(far, near, worth) { near.row >= limit }
  }

  // If no earlier row works, this one does.
  spec winner = winning_corner(far, worth)
  for row in 0..far.row {
    invariant row <= winner.row

    // No row that's been tried has a winning move.
    invariant every near: Mat {
      if cancels(far, near, worth) { row <= near.row }
    }

    if row >= limit { return none }
    change = nimber.divide(worth, far.row ^ row)
    column = far.column ^ change
    proof {
      xor.cancels(far.column, change)
      prove every near: Mat {
        if near.row == row and cancels(far, near, worth) { near.column == column }
      } by {
        nimber.product_commutes(far.row ^ row, far.column ^ near.column)
        xor.cancels(far.column, near.column)
      }
    }

    if column < far.column { return Mat { row, column } }
  }

  panic("a suitable mat always has a winning move")
}
