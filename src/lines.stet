// Reads a board line by line.
part proofs/lines

import io
import system
import ./board { Board }
import ./listing {
  byte_order_mark, face_up_in, has_no_repeat, is_board, is_cut, is_good_text, mats_in, piece,
}
import ./syntax { BadLine }

// There were no bytes at all, as when the program that should have written them failed.
pub type EmptyBoard {}

// This doesn't use `each_line`, since a proof can't tie that to what the input holds.
pub fn read_board(take input: io.Reader) -> Board {
  proved require input.position() == 0, input.end == system.no_limit
  claim if fails BadLine { document, .. } { document == :board }
  claim every contents: List<u8> {
    if io.holds(input.name, contents) {
      if succeeds {
        is_board(contents) and result.face_up.keys() == face_up_in(contents)
      } else {
        fails io.Error or not is_board(contents)
      }
    }
  }

  spec name = input.name
  var board = Board {}, line_number = 0
  prove every contents: List<u8> {
    has_read(board, contents, 0)
      and piece(contents, 0, contents.size) == listing.without_mark(contents)
  } by {
    listing.whole_piece(contents)
  }

  loop {
    invariant input.name == name and input.end == system.no_limit
    invariant every contents: List<u8> {
      if io.holds(name, contents) { has_read(board, contents, input.position()) }
    }

    spec from = input.position()
    size = buffer_line(edit input)
    if size == 0 {
      if input.position() == 0 { fail EmptyBoard {} }
      return board
    }

    line_number += 1
    line = without_ending(input.buffered()[..size], input.position() == 0)
    prove every contents: List<u8> {
      if io.holds(name, contents) { adds_line(contents, from, from + size, line) }
    } by {
      next_line(contents, from, from + size, line)
    }

    board.add_line(line) catch problem { fail BadLine { document: :board, line_number, problem } }
    input.skip(size)
  }
}

// Returns the size of the next line with its LF, or 0 at the end of the input.
inline fn buffer_line(edit input: io.Reader) -> Size {
  proved require input.end == system.no_limit
  spec from = old input.position()
  claim input.name == old input.name, input.end == old input.end, input.position() == from
  claim if succeeds { result <= input.buffered().size }
  claim every contents: List<u8> {
    if succeeds and io.holds(input.name, contents) and from <= contents.size {
      is_line(contents, from, from + result)
        and input.buffered()[..result] == contents[from..from + result]
    }
  }

  var searched: Size = 0
  while input.fill(searched + 1) > searched {
    invariant input.name == old input.name, input.end == old input.end, input.position() == from
    invariant searched <= input.buffered().size
    invariant every i in 0..searched { input.buffered()[i] != '\n' }

    if input.buffered()[searched..].find('\n') is some(at) { return searched + at + 1 }
    searched = input.buffered().size
  }

  searched
}

inline fn without_ending(line: [u8], is_first: Bool) -> [u8] {
  text = if line.last() == '\n' { line[..line.size - 1] } else { line }
  if is_first { text.strip_prefix(byte_order_mark) else text } else { text }
}
