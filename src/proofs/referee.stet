// The few mats that the referee keeps stay in step with the whole table.
part of referee

proof fn move_flips_corners(mats: [Mat], move: Move) {
  require has_no_repeat(mats), move.is_rectangle()
  claim has_no_repeat(after(mats, move))
  claim every mat: Mat {
    after(mats, move).has(mat) == (mats.has(mat) != corners_of(move).has(mat))
  }

  (far, near) = (move.far, move.near)
  one = turn(mats, far.row, far.column)
  two = turn(one, far.row, near.column)
  three = turn(two, near.row, far.column)
  edits.turn_flips_one(mats, far)
  edits.turn_flips_one(one, Mat { ..far, column: near.column })
  edits.turn_flips_one(two, Mat { ..far, row: near.row })
  edits.turn_flips_one(three, near)
}

proof fn moves_are_turns(start: [Mat], entries: [Entry]) {
  decreases entries.size
  claim table_after(start, entries) == turn_all(start, corners_in(entries))

  if entries.last() is some(last) {
    earlier = entries[..entries.size - 1]
    moves_are_turns(start, earlier)
    edits.turns_join(start, corners_in(earlier), corners_of(last.move))
    move_is_turns(table_after(start, earlier), last.move)
  }
}

proof fn move_is_turns(mats: [Mat], move: Move) {
  claim after(mats, move) == turn_all(mats, corners_of(move))
}
