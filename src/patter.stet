// Puts an answer into words.
import ./answer { Answer }
import ./board { Mat }
import ./search { Limit, Move }

const move_opening = "Bet them the next round, look unsure, and turn these four:\n"
const move_closing = "That leaves them a position worth 0. Try not to smile.\n"
const loss = "It's lost against good play. Be generous, and offer to let them go first.\n"
const game_over = "It's lost, with no move left to make. Your round.\n"

// Whether a text has this answer's numbers, and each in its place.
pub spec fn says(text: [u8], answer: Answer, limit: Limit) -> Bool {
  opaque
  text
    == "The position is worth {answer.summary.worth}.\n".bytes + match answer.verdict {
      :play(move) => move_words(move, answer.face_up_corners)
      :lost => if answer.summary.can_move { loss.bytes } else { game_over.bytes }
      :limit_reached(far) => limit_words(far, limit)
    }
}

spec fn move_words(move: Move, face_up: [Mat]) -> [u8] {
  (far, near) = (move.far, move.near)
  move_opening.bytes
    + turn_words(far.row, far.column, face_up)
    + turn_words(far.row, near.column, face_up)
    + turn_words(near.row, far.column, face_up)
    + turn_words(near.row, near.column, face_up)
    + move_closing.bytes
}

spec fn turn_words(row: u32, column: u32, face_up: [Mat]) -> [u8] {
  opaque
  "  row {row}, column {column}: turn it face ".bytes
    + if face_up.has(Mat { row, column }) { "down\n".bytes } else { "up\n".bytes }
}

spec fn limit_words(far: Mat, limit: Limit) -> [u8] {
  opaque
  "The search reached its limit of ".bytes
    + decimal_with_commas(limit)
    + (if limit == 1 { " try".bytes } else { " tries".bytes })
    + ", so there's no move to offer.\n".bytes
    + "You can still win, from the mat at row {far.row}, column {far.column}. ".bytes
    + "Stall them, and raise --limit.\n".bytes
}

pub fn describe(answer: Answer, limit: Limit) -> Text {
  claim says(result, answer, limit)

  patter: Text = match answer.verdict {
    :play(move) => describe_move(move, answer.face_up_corners)
    :lost => if answer.summary.can_move { loss } else { game_over }
    :limit_reached(far) => describe_limit(far, limit)
  }

  "The position is worth {answer.summary.worth}.\n{patter}"
}

fn describe_move(move: Move, face_up: [Mat]) -> Text {
  claim result == move_words(move, face_up)

  [a, b, c, d] = move.corners()
  "{move_opening}{turn(a, face_up)}{turn(b, face_up)}{turn(c, face_up)}{turn(d, face_up)}{move_closing}"
}

fn turn(mat: Mat, face_up: [Mat]) -> Text {
  claim result == turn_words(mat.row, mat.column, face_up)

  side = if face_up.has(mat) { "down" } else { "up" }
  "  {place(mat)}: turn it face {side}\n"
}

fn describe_limit(far: Mat, limit: Limit) -> Text {
  claim result == limit_words(far, limit)

  "The search reached its limit of {limit.with_noun("try", "tries")}, so there's no move to offer.\n"
    + "You can still win, from the mat at {place(far)}. Stall them, and raise --limit.\n"
}

fn place(mat: Mat) -> Text { "row {mat.row}, column {mat.column}" }
