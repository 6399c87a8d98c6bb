// The moves of a game so far, and the text that they're read from.
part proofs/record

import ./board { Mat }
import ./listing { byte_order_mark, coordinate, without_mark, words_on }
import ./rules { Move }
import ./syntax { BadLine, Problem, content_of, parse_coordinate }

pub type Side = me | them

// A move as it was written down, which may not be a legal one.
pub data RecordedMove { line_number: Int, side: Side, move: Move }

// An undo takes back the latest move that still stands.
pub type Step = move(RecordedMove) | undo

pub spec fn lines_of(contents: [u8]) -> List<List<u8>> { without_mark(contents).parts('\n') }

// Every line is good, the sides take turns, and each undo has a move to take back.
pub spec fn is_record(lines: [List<u8>]) -> Bool {
  line = lines.last() else return true
  earlier = lines[..lines.size - 1]
  is_record(earlier) and is_good_line(line) and every step in steps_on(line, lines.size) {
    may_follow(step, standing_in(steps_in(earlier)))
  }
}

spec fn may_follow(step: Step, standing: [RecordedMove]) -> Bool {
  match step {
    :move(recorded) => standing.size == 0 or standing[standing.size - 1].side != recorded.side
    :undo => standing.size > 0
  }
}

pub spec fn is_first_bad_line(lines: [List<u8>], line_number: Int) -> Bool {
  1 <= line_number <= lines.size
    and is_record(lines[..line_number - 1])
    and not is_record(lines[..line_number])
}

// The steps that a record lists, in order.
pub spec fn steps_in(lines: [List<u8>]) -> [Step] {
  line = lines.last() else return []
  steps_in(lines[..lines.size - 1]) + steps_on(line, lines.size)
}

// The moves that haven't been taken back, in order.
pub spec fn standing_in(steps: [Step]) -> [RecordedMove] {
  step = steps.last() else return []
  earlier = standing_in(steps[..steps.size - 1])
  match step {
    :move(recorded) => earlier + [recorded]
    :undo => if earlier.size == 0 { [] } else { earlier[..earlier.size - 1] }
  }
}

// A good line has a move, an undo or nothing, and as on a board, no CR with text on both sides.
spec fn is_good_line(line: [u8]) -> Bool {
  not line.trim().has('\r')
    and (words_on(line).size == 0 or is_undo(line) or move_on(line) is not none)
}

spec fn is_undo(line: [u8]) -> Bool {
  words = words_on(line)
  words.size == 1 and words[0] == "undo".bytes
}

spec fn steps_on(line: [u8], line_number: Int) -> List<Step> {
  if is_undo(line) { return [Step.undo] }

  // The range is only there because a proof's numbers have no limit.
  if move_on(line) is some((side, move)) and 0 <= line_number <= Int.max_value() {
    [Step.move(RecordedMove { line_number, side, move })]
  } else {
    []
  }
}

spec fn move_on(line: [u8]) -> (Side, Move)? {
  opaque
  words = words_on(line)
  if words.size != 5 or (words[0] != "me".bytes and words[0] != "them".bytes) { return none }

  (a, b) = (try coordinate(words[1]), try coordinate(words[2]))
  (c, d) = (try coordinate(words[3]), try coordinate(words[4]))
  (near_row, far_row) = if a < c { (a, c) } else { (c, a) }
  (near_column, far_column) = if b < d { (b, d) } else { (d, b) }
  far = Mat { row: far_row, column: far_column }
  near = Mat { row: near_row, column: near_column }
  (if words[0] == "me".bytes { Side.me } else { Side.them }, Move { far, near })
}

pub fn parse(contents: [u8]) -> List<Step> {
  spec lines = lines_of(contents)
  claim succeeds == is_record(lines)
  claim if succeeds { result == steps_in(lines) }
  claim if fails BadLine { document, line_number, .. } {
    document == :record and is_first_bad_line(lines, line_number)
  }

  text = contents.strip_prefix(byte_order_mark) else contents
  var steps = List<Step>(), standing_sides = List<Side>(), line_number = 0
  for line in text.split('\n') {
    invariant 0 <= line_number <= lines.size, _rest.remaining() == lines[line_number..]
    invariant is_record(lines[..line_number]), steps == steps_in(lines[..line_number])
    invariant standing_sides == standing_in(steps).map(recorded => recorded.side)

    line_number += 1
    proof bad_start_is_bad(lines, line_number)
    parsed = parse_line(line, line_number) catch problem { fail bad_line(line_number, problem) }
    step = parsed else continue
    match step {
      :move(RecordedMove { side, .. }) => {
        if standing_sides.last() == side { fail bad_line(line_number, :out_of_turn) }
        standing_sides.push(side)
      }
      :undo => {
        if standing_sides.pop() is none { fail bad_line(line_number, :nothing_to_undo) }
      }
    }

    steps.push(step)
  }

  steps
}

fn bad_line(line_number: Int, problem: Problem) -> BadLine {
  BadLine { document: :record, line_number, problem }
}

// Reads one line of a record: a side and two opposite corners, an undo, or nothing.
fn parse_line(line: [u8], line_number: Int) -> Step? {
  proved require line_number >= 1
  claim succeeds == is_good_line(line)
  claim if succeeds {
    steps_on(line, line_number) == if result is some(step) { [step] } else { [] }
  }

  words = content_of(line).words().list()
  if words.is_empty() { return none }
  if words[0] == "undo" {
    if words.size > 1 { fail Problem.undo_not_alone }
    return :undo
  }

  [name, row, column, other_row, other_column] = words else fail Problem.not_a_move

  side = parse_side(name)
  one = Mat { row: parse_coordinate(row), column: parse_coordinate(column) }
  other = Mat { row: parse_coordinate(other_row), column: parse_coordinate(other_column) }
  :move(RecordedMove { line_number, side, move: move_between(one, other) })
}

fn parse_side(word: [u8]) -> Side {
  if word == "me" { :me } else if word == "them" { :them } else { fail Problem.not_a_move }
}

// The corners may be the ends of either diagonal, in either order.
fn move_between(one: Mat, other: Mat) -> Move {
  Move {
    far: Mat { row: max(one.row, other.row), column: max(one.column, other.column) },
    near: Mat { row: min(one.row, other.row), column: min(one.column, other.column) },
  }
}
