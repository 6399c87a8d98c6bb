part of lines

// Whether this is one line with its LF, or all that is left if that has none.
spec fn is_line(contents: [u8], from: Int, to: Int) -> Bool {
  0 <= from <= to <= contents.size
    and (to == contents.size or (from < to and contents[to - 1] == '\n'))
    and every i in from..to - 1 { contents[i] != '\n' }
}

spec fn has_read(board: Board, contents: [u8], to: Int) -> Bool {
  is_cut(contents, to)
    and is_good_text(piece(contents, 0, to))
    and board.face_up.keys() == mats_in(piece(contents, 0, to))
}

// What the reader needs to know of the line that it has come to.
spec fn adds_line(contents: [u8], from: Int, to: Int, line: [u8]) -> Bool {
  0 <= from <= to <= contents.size
    and is_good_text(piece(contents, 0, to))
      == (is_good_text(piece(contents, 0, from)) and listing.is_good_line(line))
    and mats_in(piece(contents, 0, to)) == mats_in(piece(contents, 0, from)) + listing.mats_on(line)
    and if is_board(contents) {
      is_good_text(piece(contents, 0, to)) and has_no_repeat(mats_in(piece(contents, 0, to)))
    }
}

proof fn next_line(contents: [u8], from: Int, to: Int, line: [u8]) {
  require is_cut(contents, from), is_line(contents, from, to), from < to

  spec end = if contents[to - 1] == '\n' { to - 1 } else { to }

  require line == piece(contents, from, end)

  claim adds_line(contents, from, to, line)

  listing.line_with_ending(piece(contents, from, to), line.size)
  listing.pieces_join(contents, 0, to, contents.size)
}
