// A move changes the position's worth by just what its four corners are worth together.
part of rules

pub proof fn move_changes_worth(face_up: [Mat], move: Move) {
  spec change = nimber.product(move.far.row ^ move.near.row, move.far.column ^ move.near.column)
  claim worth_of(after(face_up, move)) == worth_of(face_up) ^ change

  (far, near) = (move.far, move.near)
  one = turn(face_up, far.row, far.column)
  two = turn(one, far.row, near.column)
  three = turn(two, near.row, far.column)
  turn_changes_worth(face_up, far.row, far.column)
  turn_changes_worth(one, far.row, near.column)
  turn_changes_worth(two, near.row, far.column)
  turn_changes_worth(three, near.row, near.column)

  nimber.option_changes_product(far.row, far.column, near.row, near.column)
  (a, b) = (nimber.product(far.row, far.column), nimber.product(far.row, near.column))
  (c, d) = (nimber.product(near.row, far.column), nimber.product(near.row, near.column))
  prove worth_of(face_up) ^ a ^ b ^ c ^ d == worth_of(face_up) ^ (a ^ (c ^ b ^ d)) by bits
}

// Turning a mat over XORs its worth into the position's, whichever way up it was.
proof fn turn_changes_worth(face_up: [Mat], row: u32, column: u32) {
  claim worth_of(turn(face_up, row, column)) == worth_of(face_up) ^ nimber.product(row, column)

  mat = Mat { row, column }
  if face_up.find_where(other => other == mat) is some(at) {
    board.removal_changes_worth(face_up, at, mat)
  }
}
