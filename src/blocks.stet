// Reads a board's file in blocks that don't depend on each other.
//
// A line belongs to the block that has the LF before it, and the first line to block 0. So a
// block's last line usually ends in the next block.
import io
import ./listing { byte_order_mark }
import ./scanner { Scanner }

pub type BlockSize = Int where 1 <= it <= 1 << 30

// The size is the one that the file had when it was opened. Anything that's added later is ignored.
pub data Layout { file_size: Size, block_size: BlockSize }

pub fn Layout.block_count(self) -> Size { @file_size.ceil_div(@block_size) }

inline fn Layout.start_of(self, block: Int) -> Size {
  if block.checked_mul(@block_size) is some(start) and 0 <= start < @file_size { return start }
  panic("only the file's own blocks are asked for")
}

// This is enough for the rest of any ordinary line.
const overhang = 64

// Holds the buffers, so that they can be used again.
pub type BlockReader { buffer: List<u8> = [], scanner: Scanner = Scanner.new() }

pub fn BlockReader.new() -> BlockReader { BlockReader {} }

// The row and the column of each mat in the block that was last read.
pub fn BlockReader.coordinates(self) -> [u32] { @scanner.coordinates() }

// Fails with a `board.Problem` if one of the block's lines is bad.
pub fn BlockReader.read(edit self, file: io.File, layout: Layout, block: Int) {
  (from, to) = load_lines(file, layout, block, edit @buffer)
  lines = @buffer[from..to]
  @scanner.scan(if block == 0 { lines.strip_prefix(byte_order_mark) else lines } else { lines })
}

// Returns the part of the buffer that has the block's lines.
fn load_lines(file: io.File, layout: Layout, block: Int, edit buffer: List<u8>) -> (Size, Size) {
  claim if succeeds { result.0 <= result.1 <= buffer.size }

  start = layout.start_of(block)
  rest = layout.file_size - start
  own = min(layout.block_size, rest)
  var size = min(own + overhang, rest)
  load(file, start, 0, size, edit buffer)

  from = if block == 0 { 0 } else { 1 + (buffer[..own].find('\n') else return (0, 0)) }
  loop {
    if buffer[own..size].find('\n') is some(at) { return (from, own + at + 1) }
    if size == rest { return (from, size) }
    larger = min(2 * size, rest)
    load(file, start, size, larger, edit buffer)
    size = larger
  }
}

// Fills one part of a buffer, whose first byte is the file's at `start`.
inline fn load(file: io.File, start: Size, from: Size, to: Size, edit buffer: List<u8>) {
  if buffer.size < to { buffer.grow_to(to, 0) }

  // An `io.Reader` fails in the same way if its file gets shorter.
  if file.read_at(start + from, edit buffer[from..to]) < to - from { fail file.error(:busy) }
}
