// Puts the search's advice into words.
import ./board { Mat, Summary }
import ./search { Limit, Move, Verdict }

pub fn describe<E>(
  summary: Summary,
  verdict: Verdict,
  limit: Limit,
  is_face_up: fn(Mat) -> Bool fails E,
) -> Text {
  patter = match verdict {
    :play(move) => describe_move(move, is_face_up)
    :lost => describe_loss(summary)
    :limit_reached(far) => describe_limit(far, limit)
  }

  "The position is worth {summary.worth}.\n{patter}"
}

fn describe_move<E>(move: Move, is_face_up: fn(Mat) -> Bool fails E) -> Text {
  var text = "Bet them the next round, look unsure, and turn these four:\n"
  for mat in move.corners() {
    side = if is_face_up(mat) { "down" } else { "up" }
    text.add("  {place(mat)}: turn it face {side}\n")
  }

  text + "That leaves them a position worth 0. Try not to smile.\n"
}

fn describe_loss(summary: Summary) -> Str {
  if summary.can_move {
    "It's lost against good play. Be generous, and offer to let them go first.\n"
  } else {
    "It's lost, with no move left to make. Your round.\n"
  }
}

fn describe_limit(far: Mat, limit: Limit) -> Text {
  "The search reached its limit of {limit.with_noun("try", "tries")}, so there's no move to offer.\n"
    + "You can still win, from the mat at {place(far)}. Stall them, and raise --limit.\n"
}

fn place(mat: Mat) -> Text { "row {mat.row}, column {mat.column}" }
