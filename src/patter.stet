// Puts the search's advice into words.
import ./board { Board, Mat }
import ./search { Advice, Limit, Move }

pub fn describe(board: Board, advice: Advice, limit: Limit) -> Text {
  patter = match advice.verdict {
    :play(move) => describe_move(board, move)
    :lost => describe_loss(board)
    :limit_reached(far) => describe_limit(far, limit)
  }

  "The position is worth {advice.worth}.\n{patter}"
}

fn describe_move(board: Board, move: Move) -> Text {
  var text = "Bet them the next round, look unsure, and turn these four:\n"
  for mat in move.corners() {
    side = if board.face_up.has(mat) { "down" } else { "up" }
    text.add("  {place(mat)}: turn it face {side}\n")
  }

  text + "That leaves them a position worth 0. Try not to smile.\n"
}

fn describe_loss(board: Board) -> Str {
  if board.face_up.any(mat => mat.row > 0 and mat.column > 0) {
    "It's lost against good play. Be generous, and offer to let them go first.\n"
  } else {
    "It's lost, with no move left to make. Your round.\n"
  }
}

fn describe_limit(far: Mat, limit: Limit) -> Text {
  "The search reached its limit of {limit.with_noun("try", "tries")}, so there's no move to offer.\n"
    + "You can still win, from the mat at {place(far)}. Stall them, and raise --limit.\n"
}

fn place(mat: Mat) -> Text { "row {mat.row}, column {mat.column}" }
