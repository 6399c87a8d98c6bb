// Turning a mat over XORs its worth into the position's, whichever way up it was.
part of search

proof fn move_changes_worth(face_up: [Mat], move: Move) {
  require face_up.size < 1 << 32  // No Set holds more.
  claim worth_of(after(face_up, move)) == worth_of(face_up) ^ corners_worth(move)

  (far, near) = (move.far, move.near)
  one = turn(face_up, far.row, far.column)
  two = turn(one, far.row, near.column)
  three = turn(two, near.row, far.column)
  turn_changes_worth(face_up, far.row, far.column)
  turn_changes_worth(one, far.row, near.column)
  turn_changes_worth(two, near.row, far.column)
  turn_changes_worth(three, near.row, near.column)
}

proof fn turn_changes_worth(face_up: [Mat], row: u32, column: u32) {
  claim worth_of(turn(face_up, row, column)) == worth_of(face_up) ^ nimber.product(row, column)

  mat = Mat { row, column }
  if face_up.find_where(other => other == mat) is some(at) {
    removal_changes_worth(face_up, at, mat)
  }
}

proof fn removal_changes_worth(mats: [Mat], at: Int, mat: Mat) {
  require 0 <= at < mats.size, mats[at] == mat
  claim worth_of(mats.without(at)) == worth_of(mats) ^ nimber.product(mat.row, mat.column)

  last = mats.size - 1
  if at < last {
    removal_changes_worth(mats[..last], at, mat)
    prove mats.without(at)[..last - 1] == mats[..last].without(at)
    prove mats.without(at)[last - 1] == mats[last]
    (rest, removed) = (worth_of(mats[..last]), nimber.product(mat.row, mat.column))
    latest = nimber.product(mats[last].row, mats[last].column)
    prove worth_of(mats) == rest ^ latest
    prove worth_of(mats.without(at)) == rest ^ removed ^ latest
    prove rest ^ removed ^ latest == rest ^ latest ^ removed by bits
  } else {
    prove mats.without(at) == mats[..last]
  }
}
