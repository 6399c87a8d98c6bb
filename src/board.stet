// The position on the table, and the text that it's read from.
part proofs/board

import ./listing { is_good_line, mats_on, words_on }
import ./nimber
import ./proofs/xor
import ./syntax { Problem, content_of, parse_coordinate }

// Rows and columns count from 0, at the origin.
pub data Mat { row: u32, column: u32 }

pub inline fn Mat.worth(self) -> u32 { nimber.multiply(@row, @column) }

// Vector code takes mats as a flat list of coordinates, with each row followed by its column.
pub spec fn paired(coordinates: [u32]) -> [Mat] {
  opaque

  claim result.size == coordinates.size / 2
  claim every i, mat in result {
    mat.row == coordinates[2 * i] and mat.column == coordinates[2 * i + 1]
  }

  range_list(0, coordinates.size / 2)
    .map(i => Mat { row: coordinates[2 * i], column: coordinates[2 * i + 1] })
}

pub fn mats_of(coordinates: [u32]) -> List<Mat> {
  claim result == paired(coordinates)

  List.filled_by(coordinates.size / 2, i => {
    Mat { row: coordinates[2 * i], column: coordinates[2 * i + 1] }
  })
}

pub fn Mat.can_be_far_corner(self) -> Bool { @row > 0 and @column > 0 }

// A move can trade a mat's worth for any smaller number, by the definition of the nim product. So
// as in Nim, a mat will do if cancelling the position's worth would make its own smaller.
pub fn Mat.is_suitable(self, position_worth: u32) -> Bool {
  claim result == suits(self, position_worth)

  @worth() ^ position_worth < @worth()
}

pub spec fn suits(mat: Mat, position_worth: u32) -> Bool {
  worth = nimber.product(mat.row, mat.column)
  worth ^ position_worth < worth
}

// Every other mat is face down.
pub data Board { face_up: Set<Mat> = Set() }

pub fn Board.worth(self) -> u32 {
  claim result == worth_of(@face_up.keys())

  var total: u32 = 0
  for mat in @face_up { total ^= mat.worth() }
  total
}

// A position is worth the XOR of the nim products of its face-up mats' coordinates.
pub spec fn worth_of(mats: [Mat]) -> u32 {
  last = mats.last() else return 0
  worth_of(mats[..mats.size - 1]) ^ nimber.product(last.row, last.column)
}

// All that the advice on a position depends on, however many mats it has.
pub type Summary {
  pub readonly worth: u32,
  pub readonly suitable: Mat?,
  pub readonly can_move: Bool,
}
  // Only a position worth zero has no suitable mat.
  claim if @suitable is some(mat) { suits(mat, @worth) } else { @worth == 0 }

pub fn Summary.new(worth: u32, suitable: Mat?, can_move: Bool) -> Summary {
  proved require if suitable is some(mat) { suits(mat, worth) } else { worth == 0 }
  claim result.worth == worth, result.suitable == suitable, result.can_move == can_move

  Summary { worth, suitable, can_move }
}

pub spec fn Summary.describes(self, face_up: [Mat]) -> Bool {
  @worth == worth_of(face_up)
    and (if @suitable is some(mat) { is_first_suitable(face_up, mat, @worth) } else { true })
    and @can_move == any mat in face_up { mat.row > 0 and mat.column > 0 }
}

pub spec fn is_first_suitable(face_up: [Mat], mat: Mat, worth: u32) -> Bool {
  face_up.find_where(other => suits(other, worth)) is some(at) and face_up[at] == mat
}

pub fn Board.summary(self) -> Summary {
  claim never panics
  claim result.describes(@face_up.keys())

  worth = @worth()
  suitable = if worth == 0 { none } else { some(@first_suitable(worth)) }
  Summary(worth, suitable, @face_up.any(mat => mat.can_be_far_corner()))
}

fn Board.first_suitable(self, worth: u32) -> Mat {
  proved require worth == worth_of(@face_up.keys()), worth != 0
  claim is_first_suitable(@face_up.keys(), result, worth)

  for mat in @face_up {
    if mat.is_suitable(worth) { return mat }
  }

  proof some_mat_suits(@face_up.keys(), worth)
  panic("the top bit of the position's worth has to come from some mat")
}

pub fn Board.add_line(edit self, line: [u8]) {
  spec before = old @face_up.keys()
  claim succeeds == (is_good_line(line) and every mat in mats_on(line) { not before.has(mat) })
  claim if succeeds { @face_up.keys() == before + mats_on(line) }

  mat = parse_line(line) else return
  if not @face_up.add(mat) { fail Problem.repeated }
}

// Reads one line of a board: a face-up mat's row and column, or nothing.
pub fn parse_line(line: [u8]) -> Mat? {
  claim succeeds == is_good_line(line)
  claim if succeeds {
    mats_on(line) == if result is some(mat) { [mat] } else { [] }
  }

  var words = content_of(line).words()
  row = try words.next()
  column = words.next() else fail Problem.not_a_mat
  if words.next() is not none { fail Problem.not_a_mat }

  Mat { row: parse_coordinate(row), column: parse_coordinate(column) }
}
