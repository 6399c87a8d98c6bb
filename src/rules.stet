// The rules of the game: what a move is, when it's legal, and what it does to the table.
part proofs/rules

import ./board { Mat, worth_of }
import ./nimber

// Two opposite corners of a rectangle. The far one is the farthest from the origin.
pub data Move { far: Mat, near: Mat }

pub fn Move.is_rectangle(self) -> Bool { @near.row < @far.row and @near.column < @far.column }

pub fn Move.corners(self) -> [Mat; 4] {
  [
    @far,
    Mat { row: @far.row, column: @near.column },
    Mat { row: @near.row, column: @far.column },
    @near,
  ]
}

// What the four corners are worth together.
pub fn Move.worth_change(self) -> u32 {
  nimber.multiply(@far.row ^ @near.row, @far.column ^ @near.column)
}

pub spec fn is_legal(face_up: [Mat], move: Move) -> Bool {
  face_up.has(move.far) and move.near.row < move.far.row and move.near.column < move.far.column
}

// The mats that are face up once the move is made.
pub spec fn after(face_up: [Mat], move: Move) -> [Mat] {
  far_row_turned =
    turn(turn(face_up, move.far.row, move.far.column), move.far.row, move.near.column)
  turn(turn(far_row_turned, move.near.row, move.far.column), move.near.row, move.near.column)
}

pub spec fn turn(face_up: [Mat], row: u32, column: u32) -> [Mat] {
  mat = Mat { row, column }
  if face_up.find_where(other => other == mat) is some(at) {
    face_up.without(at)
  } else {
    face_up + [mat]
  }
}
