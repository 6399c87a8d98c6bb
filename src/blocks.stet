// Reads a board's file in blocks that don't depend on each other.
//
// A line belongs to the block that has the LF before it, and the first line to block 0. So a
// block's last line usually ends in the next block.
part proofs/blocks

import io
import ./board { Mat, paired }
import ./listing { byte_order_mark, is_cut, is_good_text, piece }
import ./scanner { Scanner }

pub type BlockSize = Int where 1 <= it <= 1 << 30

// The size is the one that the file had when it was opened. Anything that's added later is ignored.
pub data Layout { file_size: Size, block_size: BlockSize }

pub fn Layout.block_count(self) -> Size { @file_size.ceil_div(@block_size) }

// Whether the file had these contents when it was opened, and every read since has agreed.
pub spec fn Layout.fits(self, file: io.File, contents: [u8]) -> Bool {
  contents.size == @file_size and io.holds(file.name, contents)
}

inline fn Layout.start_of(self, block: Int) -> Size {
  if block.checked_mul(@block_size) is some(start) and 0 <= start < @file_size { return start }
  panic("only the file's own blocks are asked for")
}

// This is enough for the rest of any ordinary line.
const overhang = 64

// Holds the buffers, so that they can be used again.
pub type BlockReader { buffer: List<u8> = [], scanner: Scanner = Scanner.new() }

pub fn BlockReader.new() -> BlockReader { BlockReader {} }

pub spec fn BlockReader.mats(self) -> [Mat] { @scanner.mats() }

// The row and the column of each mat in the block that was last read.
pub fn BlockReader.coordinates(self) -> [u32] {
  claim paired(result) == @mats()

  @scanner.coordinates()
}

// Fails with a `syntax.Problem` if one of the block's lines is bad.
pub fn BlockReader.read(edit self, file: io.File, layout: Layout, block: Int) {
  claim if succeeds { 0 <= block < layout.block_count() }
  claim every contents: List<u8> {
    text = layout.text_of(contents, block)
    if succeeds and layout.fits(file, contents) {
      is_good_text(text) and @mats() == listing.mats_in(text)
    }
  }

  (from, to) = load_lines(file, layout, block, edit @buffer)
  lines = @buffer[from..to]
  text = if block == 0 { lines.strip_prefix(byte_order_mark) else lines } else { lines }
  prove every contents: List<u8> {
    if layout.fits(file, contents) { text == layout.text_of(contents, block) }
  }

  @scanner.scan(text)
}

// Returns the part of the buffer that has the block's lines.
fn load_lines(file: io.File, layout: Layout, block: Int, edit buffer: List<u8>) -> (Size, Size) {
  claim if succeeds { result.0 <= result.1 <= buffer.size }
  claim if succeeds { 0 <= block * layout.block_size < layout.file_size }
  claim every contents: List<u8> {
    if succeeds and layout.fits(file, contents) {
      buffer[result.0..result.1] == layout.bytes_of(contents, block)
    }
  }

  start = layout.start_of(block)
  rest = layout.file_size - start
  own = min(layout.block_size, rest)
  var size = min(own + overhang, rest)
  load(file, start, 0, size, edit buffer)

  // A later block with no LF is inside a line, which an earlier block has.
  first_end = buffer[..own].find('\n')
  if block > 0 and first_end is none { return (0, 0) }

  from = if block > 0 and first_end is some(at) { at + 1 } else { 0 }

  // The lines start at this block's cut, and the loop reads on until it finds the next one's.
  prove every contents: List<u8> {
    if layout.fits(file, contents) { layout.cut(contents, block) == start + from }
  }

  loop {
    invariant own <= size <= rest, size <= buffer.size
    invariant every contents: List<u8> {
      if layout.fits(file, contents) { is_loaded(buffer, size, contents, start) }
    }

    last_end = buffer[own..size].find('\n')
    if last_end is not none or size == rest {
      to = if last_end is some(at) { own + at + 1 } else { size }
      prove every contents: List<u8> {
        if layout.fits(file, contents) { buffer[from..to] == layout.bytes_of(contents, block) }
      } by {
        if own < rest { cut_is_found(contents, start, buffer, size, own, to) }
      }

      return (from, to)
    }

    larger = min(2 * size, rest)
    load(file, start, size, larger, edit buffer)
    size = larger
  }
}

// Fills one part of a buffer, whose first byte is the file's at `start`.
inline fn load(file: io.File, start: Size, from: Size, to: Size, edit buffer: List<u8>) {
  claim every contents: List<u8> {
    if succeeds and io.holds(file.name, contents) and is_loaded(old buffer, from, contents, start) {
      is_loaded(buffer, to, contents, start)
    }
  }

  if buffer.size < to { buffer.grow_to(to, 0) }

  // An `io.Reader` fails in the same way if its file gets shorter.
  if file.read_at(start + from, edit buffer[from..to]) < to - from { fail file.error(:busy) }
}
