// What a board's text means. Both ways of reading one are proved to agree with this.
part proofs/listing

import ./board { Mat }

pub const byte_order_mark: [u8; 3] = [0xef, 0xbb, 0xbf]

// Something arrived, every line is good, and no mat is listed twice.
pub spec fn is_board(contents: [u8]) -> Bool {
  contents.size > 0 and is_good_text(without_mark(contents)) and has_no_repeat(face_up_in(contents))
}

// The mats that a board lists, in order.
pub spec fn face_up_in(contents: [u8]) -> [Mat] { mats_in(without_mark(contents)) }

pub spec fn without_mark(contents: [u8]) -> [u8] {
  has_mark =
    contents.size >= 3 and contents[0] == 0xef and contents[1] == 0xbb and contents[2] == 0xbf
  if has_mark { contents[3..] } else { contents }
}

pub spec fn has_no_repeat(mats: [Mat]) -> Bool {
  every j in 0..mats.size {
    every i in 0..j { mats[i] != mats[j] }
  }
}

pub spec fn is_good_text(text: [u8]) -> Bool {
  opaque
  every line in text.parts('\n') { is_good_line(line) }
}

pub spec fn mats_in(text: [u8]) -> [Mat] {
  opaque
  text.parts('\n').flat_map(line => mats_on(line))
}

// A good line has a row and a column, or nothing. It has no CR with text on both sides, since its
// writer may have meant that as two lines.
pub spec fn is_good_line(line: [u8]) -> Bool {
  opaque
  not line.trim().has('\r') and (words_on(line).size == 0 or mats_on(line).size == 1)
}

pub spec fn mats_on(line: [u8]) -> List<Mat> {
  opaque
  words = words_on(line)
  if words.size == 2
      and coordinate(words[0]) is some(row)
      and coordinate(words[1]) is some(column) {
    [Mat { row, column }]
  } else {
    []
  }
}

// A # begins a comment.
pub spec fn words_on(line: [u8]) -> List<List<u8>> { line[..line.find_or_end('#')].word_list() }

pub spec fn coordinate(word: [u8]) -> u32? {
  if word.parse_digits(10) is some(number) and number < 1 << 32 { some(u32(number)) } else { none }
}
