// The moves of a game so far, and the text that they're read from.
import ./board { Mat, Problem, parse_coordinate }
import ./listing { byte_order_mark }
import ./search { Move }

pub type Side = me | them

// A move as it was written down, which may not be a legal one.
pub data Entry { line_number: Int, side: Side, move: Move }

pub data BadEntry { line_number: Int, problem: Problem }

// Fails with the first bad line.
pub fn parse(contents: [u8]) -> List<Entry> {
  text = contents.strip_prefix(byte_order_mark) else contents
  var entries = List<Entry>(), line_number = 0
  for line in text.split('\n') {
    line_number += 1
    parsed = parse_line(line, line_number) catch problem { fail BadEntry { line_number, problem } }
    entry = parsed else continue
    if entries.last()?.side == entry.side { fail BadEntry { line_number, problem: :out_of_turn } }
    entries.push(entry)
  }

  entries
}

// Reads one line of a record: a side and two opposite corners, or nothing. A # begins a comment.
fn parse_line(line: [u8], line_number: Int) -> Entry? {
  if line.trim().has('\r') { fail Problem.bad_ending }

  words = line[..line.find_or_end('#')].words().list()
  if words.is_empty() { return none }
  [name, row, column, other_row, other_column] = words else fail Problem.not_a_move

  side = parse_side(name)
  one = Mat { row: parse_coordinate(row), column: parse_coordinate(column) }
  other = Mat { row: parse_coordinate(other_row), column: parse_coordinate(other_column) }
  Entry { line_number, side, move: move_between(one, other) }
}

fn parse_side(word: [u8]) -> Side {
  if word == "me" { :me } else if word == "them" { :them } else { fail Problem.not_a_move }
}

// The corners may be the ends of either diagonal, in either order.
fn move_between(one: Mat, other: Mat) -> Move {
  Move {
    far: Mat { row: max(one.row, other.row), column: max(one.column, other.column) },
    near: Mat { row: min(one.row, other.row), column: min(one.column, other.column) },
  }
}
