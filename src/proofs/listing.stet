// A text can be cut after any LF, and its pieces read one by one.
part of listing

pub proof fn one_line(line: [u8]) {
  require not line.has('\n')
  claim is_good_text(line) == is_good_line(line), mats_in(line) == mats_on(line)
}

pub proof fn empty_text(text: [u8]) {
  require text.size == 0
  claim is_good_text(text), mats_in(text).size == 0
}

// Whether a text has the same mats and mistakes as two pieces have together.
pub spec fn reads_as_both(text: [u8], first: [u8], second: [u8]) -> Bool {
  is_good_text(text) == (is_good_text(first) and is_good_text(second))
    and mats_in(text) == mats_in(first) + mats_in(second)
}

pub proof fn splits_around(text: [u8], at: Int) {
  require 0 <= at < text.size, text[at] == '\n'
  claim reads_as_both(text, text[..at], text[at + 1..])

  (first, second) = (text[..at], text[at + 1..])
  prove text == first + ['\n'] + second
  flat_map_join(first.parts('\n'), second.parts('\n'), line => mats_on(line))
}

// Whether this place is between two lines, or at either end.
pub spec fn is_cut(text: [u8], at: Int) -> Bool {
  0 <= at <= text.size and (at == 0 or at == text.size or text[at - 1] == '\n')
}

pub proof fn splits_at(text: [u8], at: Int) {
  require is_cut(text, at)
  claim reads_as_both(text, text[..at], text[at..])

  empty_text(text[at..at])
  if 0 < at < text.size {
    splits_around(text, at - 1)
    splits_around(text[..at], at - 1)
  }
}

// Reading the line that ends here gets as far as the next one.
pub proof fn line_with_ending(text: [u8], size: Int) {
  require 0 <= size <= text.size <= size + 1, size == text.size or text[size] == '\n'
  require not text[..size].has('\n')
  claim is_good_text(text) == is_good_line(text[..size]), mats_in(text) == mats_on(text[..size])

  one_line(text[..size])
  if size < text.size { splits_around(text, size) }
}

// A part of a file, less the byte-order mark if it has the file's.
pub spec fn piece(contents: [u8], from: Int, to: Int) -> [u8] {
  opaque

  require 0 <= from <= to <= contents.size

  if from == 0 { without_mark(contents[..to]) } else { contents[from..to] }
}

pub proof fn pieces_join(contents: [u8], from: Int, middle: Int, to: Int) {
  require 0 <= from <= middle <= to <= contents.size, is_cut(contents, middle)
  claim reads_as_both(
    piece(contents, from, to),
    piece(contents, from, middle),
    piece(contents, middle, to),
  )

  (whole, first, second) =
    (piece(contents, from, to), piece(contents, from, middle), piece(contents, middle, to))
  splits_at(whole, first.size)
}

pub proof fn whole_piece(contents: [u8]) {
  claim piece(contents, 0, contents.size) == without_mark(contents)
  claim is_good_text(piece(contents, 0, 0)), mats_in(piece(contents, 0, 0)).size == 0
}

pub proof fn slices_join(text: [u8], from: Int, middle: Int, to: Int) {
  require 0 <= from <= middle <= to <= text.size,
    middle == from or middle == to or text[middle - 1] == '\n'
  claim reads_as_both(text[from..to], text[from..middle], text[middle..to])

  splits_at(text[from..to], middle - from)
}

// What a reader needs to know of the piece that it has come to.
pub proof fn next_piece(text: [u8], from: Int, to: Int) {
  require is_cut(text, from), is_cut(text, to), from <= to
  claim reads_as_both(text[..to], text[..from], text[from..to])
  claim if is_good_text(text) { is_good_text(text[..to]) }

  slices_join(text, 0, from, to)
  splits_at(text, to)
}

pub proof fn blank_lines(text: [u8]) {
  require every byte in text { byte == '\n' }
  decreases text.size
  claim is_good_text(text), mats_in(text).size == 0

  if text.size > 0 { blank_lines(text[1..]) }
}

// So a board's mats fit in a List, as claims that begin `every start: List<Mat>` need them to.
pub proof fn has_few_mats(text: [u8]) {
  decreases text.size
  claim mats_in(text).size <= text.size

  if text.find('\n') is some(at) {
    splits_around(text, at)
    has_few_mats(text[..at])
    has_few_mats(text[at + 1..])
  }
}
