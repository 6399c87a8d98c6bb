// Joins what the search knows, which is only a summary, to the whole position.
part of search

pub spec fn Verdict.follows_from(self, summary: Summary, limit: Limit) -> Bool {
  match self {
    :play(move) => summary.suitable == move.far and cancels(move.far, move.near, summary.worth)
    :lost => summary.worth == 0
    :limit_reached(far) => summary.suitable == far and is_out_of_reach(far, summary.worth, limit)
  }
}

spec fn is_out_of_reach(far: Mat, worth: u32, limit: Limit) -> Bool {
  min(far.row, far.column) > limit and every near: Mat {
    if cancels(far, near, worth) { tries_to_reach(far, near) > limit }
  }
}

pub proof fn verdict_is_right(verdict: Verdict, summary: Summary, face_up: [Mat], limit: Limit) {
  require summary.describes(face_up), verdict.follows_from(summary, limit)
  claim verdict.is_right(face_up, limit)

  if verdict is :play(move) { wins_if_it_cancels(face_up, move) }
  if verdict is :limit_reached(far) {
    wins_if_it_cancels(face_up, Move { far, near: winning_corner(far, summary.worth) })
  }

  if verdict is :lost {
    prove every move: Move { not wins(face_up, move) } by {
      wins_if_it_cancels(face_up, move)
      zero_is_never_cancelled(move.far, move.near)
    }
  }
}

pub proof fn summary_gives_chances(summary: Summary, face_up: [Mat]) {
  require summary.describes(face_up)
  claim (summary.worth != 0) == any move: Move { wins(face_up, move) }
  claim summary.can_move == any move: Move { is_legal(face_up, move) }

  if summary.worth == 0 {
    verdict_is_right(:lost, summary, face_up, 1)
  } else if summary.suitable is some(far) {
    wins_if_it_cancels(face_up, Move { far, near: winning_corner(far, summary.worth) })
  }

  if face_up.find_where(mat => mat.row > 0 and mat.column > 0) is some(at) {
    prove is_legal(face_up, Move { far: face_up[at], near: Mat { row: 0, column: 0 } })
  }
}

// Whether these are a rectangle's far and near corners, and its four mats have this worth together.
spec fn cancels(far: Mat, near: Mat, worth: u32) -> Bool {
  near.row < far.row
    and near.column < far.column
    and nimber.product(far.row ^ near.row, far.column ^ near.column) == worth
}

spec fn winning_corner(far: Mat, worth: u32) -> Mat {
  opaque

  require suits(far, worth)
  claim cancels(far, result, worth)

  own = nimber.product(far.row, far.column)
  (row, column) = nimber.option_for(far.row, far.column, own ^ worth)
  proof {
    nimber.smaller_number_is_option(far.row, far.column, own ^ worth)
    nimber.option_changes_product(far.row, far.column, row, column)
    xor.cancels(own, worth)
  }

  Mat { row, column }
}

proof fn zero_is_never_cancelled(far: Mat, near: Mat) {
  claim not cancels(far, near, 0)

  if near.row < far.row and near.column < far.column {
    nimber.product_is_no_option(far.row, far.column, near.row, near.column)
    nimber.option_changes_product(far.row, far.column, near.row, near.column)
    xor.cancels(
      nimber.product(far.row, far.column),
      nimber.option(far.row, far.column, near.row, near.column),
    )
  }
}

proof fn wins_if_it_cancels(face_up: [Mat], move: Move) {
  claim wins(face_up, move)
    == (face_up.has(move.far) and cancels(move.far, move.near, worth_of(face_up)))

  rules.move_changes_worth(face_up, move)
  xor.cancels(
    worth_of(face_up),
    nimber.product(move.far.row ^ move.near.row, move.far.column ^ move.near.column),
  )
}
