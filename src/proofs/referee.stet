// The few mats that the referee keeps stay in step with the whole table.
part of referee

spec fn has_replayed(start: [Mat], steps: [Step], count: Int, face_up: Set<Mat>) -> Bool {
  opaque
  0 <= count <= steps.size
    and has_no_repeat(start)
    and are_legal(start, steps, count)
    and is_view_of(table_after(start, standing_in(steps[..count])), steps, face_up)
}

spec fn flips_corners(was_up: Set<Mat>, face_up: Set<Mat>, move: Move) -> Bool {
  every mat: Mat {
    face_up.has(mat) == (was_up.has(mat) != corners_of(move).has(mat))
  }
}

proof fn view_shows_foul(
  start: [Mat],
  steps: [Step],
  at: Int,
  recorded: RecordedMove,
  face_up: Set<Mat>,
) {
  require 0 <= at < steps.size,
    steps[at] == :move(recorded),
    has_replayed(start, steps, at, face_up)
  claim was_legal(start, steps, at)
    == (recorded.move.is_rectangle() and face_up.has(recorded.move.far))
  claim was_legal(start, steps, at) or is_first_foul(start, steps, recorded)

  corner_is_needed(steps, recorded, recorded.move.far)
}

proof fn view_follows_move(
  start: [Mat],
  steps: [Step],
  at: Int,
  recorded: RecordedMove,
  was_up: Set<Mat>,
  face_up: Set<Mat>,
) {
  require 0 <= at < steps.size, steps[at] == :move(recorded), has_replayed(start, steps, at, was_up)
  require recorded.move.is_rectangle(), was_up.has(recorded.move.far)
  require flips_corners(was_up, face_up, recorded.move)
  claim has_replayed(start, steps, at + 1, face_up)

  standing = standing_in(steps[..at])
  table = table_after(start, standing)
  view_shows_foul(start, steps, at, recorded, was_up)
  move_flips_corners(table, recorded.move)
}

proof fn view_follows_undo(
  start: [Mat],
  steps: [Step],
  at: Int,
  recorded: RecordedMove,
  was_up: Set<Mat>,
  face_up: Set<Mat>,
) {
  require 0 <= at < steps.size, steps[at] == :undo, has_replayed(start, steps, at, was_up)
  require standing_in(steps[..at]).last() == recorded, recorded.move.is_rectangle()
  require flips_corners(was_up, face_up, recorded.move)
  claim has_replayed(start, steps, at + 1, face_up)

  standing = standing_in(steps[..at])
  earlier = standing[..standing.size - 1]
  table = table_after(start, earlier)
  table_has_no_repeat(start, earlier)
  move_flips_corners(table, recorded.move)
}

proof fn view_covers_standing(start: [Mat], steps: [Step], face_up: Set<Mat>) {
  spec standing = standing_in(steps)

  require has_replayed(start, steps, steps.size, face_up)
  require every recorded in standing { steps.has(:move(recorded)) }

  claim every mat in corners_in(standing) {
    face_up.has(mat) == table_after(start, standing).has(mat)
  }

  prove every mat in corners_in(standing) { corners_in(moves_in(steps)).has(mat) }
}

proof fn corner_is_needed(steps: [Step], recorded: RecordedMove, mat: Mat) {
  require steps.has(:move(recorded)), corners_of(recorded.move).has(mat)
  claim corners_in(moves_in(steps)).has(mat)
}

proof fn table_has_no_repeat(start: [Mat], moves: [RecordedMove]) {
  require has_no_repeat(start)
  decreases moves.size
  claim has_no_repeat(table_after(start, moves))

  if moves.last() is some(last) {
    earlier = moves[..moves.size - 1]
    table_has_no_repeat(start, earlier)
    move_flips_corners(table_after(start, earlier), last.move)
  }
}

proof fn move_flips_corners(mats: [Mat], move: Move) {
  require has_no_repeat(mats)
  claim has_no_repeat(after(mats, move))
  claim every mat: Mat {
    if move.is_rectangle() {
      after(mats, move).has(mat) == (mats.has(mat) != corners_of(move).has(mat))
    }
  }

  (far, near) = (move.far, move.near)
  one = turn(mats, far.row, far.column)
  two = turn(one, far.row, near.column)
  three = turn(two, near.row, far.column)
  edits.turn_flips_one(mats, far)
  edits.turn_flips_one(one, Mat { ..far, column: near.column })
  edits.turn_flips_one(two, Mat { ..far, row: near.row })
  edits.turn_flips_one(three, near)
}

proof fn moves_are_turns(start: [Mat], moves: [RecordedMove]) {
  decreases moves.size
  claim table_after(start, moves) == turn_all(start, corners_in(moves))

  if moves.last() is some(last) {
    earlier = moves[..moves.size - 1]
    moves_are_turns(start, earlier)
    edits.turns_join(start, corners_in(earlier), corners_of(last.move))
    move_is_turns(table_after(start, earlier), last.move)
  }
}

proof fn move_is_turns(mats: [Mat], move: Move) {
  claim after(mats, move) == turn_all(mats, corners_of(move))
}
