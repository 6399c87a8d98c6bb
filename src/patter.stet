// Puts a report into words.
import ./answer { Answer }
import ./board { Mat, Summary }
import ./game { Report }
import ./record { RecordedMove }
import ./rules { Move }
import ./search { Limit }

const move_opening = "Bet them the next round, look unsure, and turn these four:\n"
const move_closing = "That leaves them a position worth 0. Try not to smile.\n"
const loss = "It's lost against good play. Be generous, and offer to let them go first.\n"
const late_loss = "It's lost against good play. Make any move, and hope that they slip.\n"
const game_over = "It's lost, with no move left to make. Your round.\n"
const their_win = "It's their turn, and they can win. Keep them talking.\n"
const their_loss = "It's their turn, and they're lost. Look worried.\n"
const their_game_over = "They have no move left. Their round.\n"

// Whether a text has this report's numbers, and each in its place.
pub spec fn says(text: [u8], report: Report, limit: Limit) -> Bool {
  opaque
  text == match report {
    :no_record(answer) => answer_words(answer, limit, false)
    :foul(recorded) => foul_words(recorded)
    :their_turn(missed_wins, summary) => missed_words(missed_wins) + their_turn_words(summary)
    :my_turn(missed_wins, answer, has_begun) =>
      missed_words(missed_wins) + answer_words(answer, limit, has_begun) + record_words(answer)
  }
}

spec fn answer_words(answer: Answer, limit: Limit, has_begun: Bool) -> [u8] {
  opaque
  "The position is worth {answer.summary.worth}.\n".bytes + match answer.verdict {
    :play(move) => move_words(move, answer.face_up_corners)
    :lost if not answer.summary.can_move => game_over.bytes
    :lost => if has_begun { late_loss.bytes } else { loss.bytes }
    :limit_reached(far) => limit_words(far, limit)
  }
}

spec fn move_words(move: Move, face_up: [Mat]) -> [u8] {
  (far, near) = (move.far, move.near)
  move_opening.bytes
    + corner_words(far.row, far.column, face_up)
    + corner_words(far.row, near.column, face_up)
    + corner_words(near.row, far.column, face_up)
    + corner_words(near.row, near.column, face_up)
    + move_closing.bytes
}

spec fn corner_words(row: u32, column: u32, face_up: [Mat]) -> [u8] {
  opaque
  "  row {row}, column {column}: turn it face ".bytes
    + if face_up.has(Mat { row, column }) { "down\n".bytes } else { "up\n".bytes }
}

spec fn limit_words(far: Mat, limit: Limit) -> [u8] {
  opaque
  "The search reached its limit of ".bytes
    + decimal_with_commas(limit)
    + (if limit == 1 { " try".bytes } else { " tries".bytes })
    + ", so there's no move to offer.\n".bytes
    + "You can still win, from the mat at row {far.row}, column {far.column}. ".bytes
    + "Stall them, and raise --limit.\n".bytes
}

spec fn foul_words(recorded: RecordedMove) -> [u8] {
  opaque
  (far, near) = (recorded.move.far, recorded.move.near)
  "Foul on line {recorded.line_number}, by ".bytes
    + (if recorded.side == :them { "them: ".bytes } else { "you: ".bytes })
    + if near.row < far.row and near.column < far.column {
      "row {far.row}, column {far.column} was face down.\n".bytes
    } else {
      "that's no rectangle.\n".bytes
    }
}

spec fn missed_words(missed_wins: [RecordedMove]) -> [u8] {
  missed_wins.flat_map(recorded => missed_line(recorded))
}

spec fn missed_line(recorded: RecordedMove) -> [u8] {
  opaque
  "Line {recorded.line_number}: ".bytes
    + if recorded.side == :them {
      "they missed a win.\n".bytes
    } else {
      "you missed a win.\n".bytes
    }
}

spec fn their_turn_words(summary: Summary) -> [u8] {
  opaque
  "The position is worth {summary.worth}.\n".bytes
    + if summary.worth != 0 {
      their_win.bytes
    } else if summary.can_move {
      their_loss.bytes
    } else {
      their_game_over.bytes
    }
}

spec fn record_words(answer: Answer) -> [u8] {
  opaque
  :play(Move { far, near }) = answer.verdict else return []
  "For the record: me {far.row} {far.column} {near.row} {near.column}\n".bytes
}

pub fn describe(report: Report, limit: Limit) -> Text {
  claim says(result, report, limit)

  match report {
    :no_record(answer) => describe_answer(answer, limit, false)
    :foul(recorded) => describe_foul(recorded)
    :their_turn(missed_wins, summary) => describe_missed(missed_wins) + describe_their_turn(summary)
    :my_turn(missed_wins, answer, has_begun) => describe_missed(missed_wins)
      + describe_answer(answer, limit, has_begun)
      + for_the_record(answer)
  }
}

fn describe_answer(answer: Answer, limit: Limit, has_begun: Bool) -> Text {
  claim result == answer_words(answer, limit, has_begun)

  patter: Text = match answer.verdict {
    :play(move) => describe_move(move, answer.face_up_corners)
    :lost if not answer.summary.can_move => game_over
    :lost => if has_begun { late_loss } else { loss }
    :limit_reached(far) => describe_limit(far, limit)
  }

  with_worth(answer.summary, patter)
}

fn with_worth(summary: Summary, patter: Str) -> Text {
  "The position is worth {summary.worth}.\n{patter}"
}

fn describe_move(move: Move, face_up: [Mat]) -> Text {
  claim result == move_words(move, face_up)

  [a, b, c, d] = move.corners()
  "{move_opening}{describe_corner(a, face_up)}{describe_corner(b, face_up)}"
    + "{describe_corner(c, face_up)}{describe_corner(d, face_up)}{move_closing}"
}

fn describe_corner(mat: Mat, face_up: [Mat]) -> Text {
  claim result == corner_words(mat.row, mat.column, face_up)

  side = if face_up.has(mat) { "down" } else { "up" }
  "  {place(mat)}: turn it face {side}\n"
}

fn describe_limit(far: Mat, limit: Limit) -> Text {
  claim result == limit_words(far, limit)

  "The search reached its limit of {limit.with_noun("try", "tries")}, so there's no move to offer.\n"
    + "You can still win, from the mat at {place(far)}. Stall them, and raise --limit.\n"
}

fn describe_foul(recorded: RecordedMove) -> Text {
  claim result == foul_words(recorded)

  culprit = if recorded.side == :me { "you" } else { "them" }
  opening = "Foul on line {recorded.line_number}, by {culprit}"
  if not recorded.move.is_rectangle() { return "{opening}: that's no rectangle.\n" }
  "{opening}: {place(recorded.move.far)} was face down.\n"
}

fn describe_missed(missed_wins: [RecordedMove]) -> Text {
  claim result == missed_words(missed_wins)

  var text = ""
  for recorded in missed_wins { text.add(describe_miss(recorded)) }
  text
}

fn describe_miss(recorded: RecordedMove) -> Text {
  claim result == missed_line(recorded)

  culprit = if recorded.side == :me { "you" } else { "they" }
  "Line {recorded.line_number}: {culprit} missed a win.\n"
}

fn describe_their_turn(summary: Summary) -> Text {
  claim result == their_turn_words(summary)

  if summary.worth != 0 { return with_worth(summary, their_win) }
  with_worth(summary, if summary.can_move { their_loss } else { their_game_over })
}

fn for_the_record(answer: Answer) -> Text {
  claim result == record_words(answer)

  :play(Move { far, near }) = answer.verdict else return ""
  "For the record: me {far.row} {far.column} {near.row} {near.column}\n"
}

fn place(mat: Mat) -> Text { "row {mat.row}, column {mat.column}" }
