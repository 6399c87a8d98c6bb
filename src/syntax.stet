// What a board's lines and a record's have in common: endings, comments, numbers and mistakes.
import ./listing { coordinate }

// A message calls a bad line by this label and its number.
pub table Document | line_label: LogLine {
  board            | "line"
  record           | "record line"
}

pub data BadLine { document: Document, line_number: Int, problem: Problem }

pub table Problem | message: LogLine {
  not_a_mat       | "expected a row and a column, such as 3 5"
  bad_coordinate  | "a row or a column has to be a whole number from 0 to 4294967295"
  bad_ending      | "a line has to end with LF or CR LF, and not with CR alone"
  repeated        | "that mat is already listed"
  not_a_move      | "expected me or them and two opposite corners, such as me 4 4 3 3"
  out_of_turn     | "that's a second move running by the same side"
  undo_not_alone  | "undo has to be the only word on its line"
  nothing_to_undo | "there's no move to take back"
}

// Returns the part of a line before any comment, which begins with a #. It fails if a CR has text
// on both sides, since its writer may have meant that as two lines.
pub inline fn content_of(line: [u8]) -> [u8] {
  if line.trim().has('\r') { fail Problem.bad_ending }

  line[..line.find_or_end('#')]
}

pub fn parse_coordinate(word: [u8]) -> u32 {
  claim if coordinate(word) is some(number) { succeeds and result == number } else { fails }

  number = word.parse_digits(10) else fail Problem.bad_coordinate
  u32.of(number) else fail Problem.bad_coordinate
}
