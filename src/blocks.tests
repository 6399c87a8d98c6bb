import system { FakeDisk }
import ./board { Mat }
import ./disk { open_board }
import ./samples
import ./syntax { Problem }

with Fs, Disk, FileInfo, FileControl = FakeDisk.new()

type Outcome = listed(List<Mat>) | refused(Problem)

fn read_by_lines(file: io.File) -> Outcome {
  var mats = List<Mat>()
  file.each_line(line => {
    if board.parse_line(line) is some(mat) { mats.push(mat) }
  }) catch Problem(problem) {
    return :refused(problem)
  }

  :listed(mats)
}

fn read_by_blocks(file: io.File, layout: Layout) -> Outcome {
  var reader = BlockReader.new(), mats = List<Mat>()
  for block in 0..layout.block_count() {
    reader.read(file, layout, block) catch Problem(problem) { return :refused(problem) }
    mats.extend(board.mats_of(reader.coordinates()))
  }

  :listed(mats)
}

fn expect_same_as_by_lines(text: [u8], block_size: BlockSize) {
  file = open_board(text)
  expect read_by_blocks(file, Layout { file_size: text.size, block_size }) == read_by_lines(file)
}

test "each line is read once, wherever the blocks are cut" {
  long_lines = "1 2\n{"0".repeat(300)}3 4 #{"x".repeat(300)}\n5 6 #{"x".repeat(200)}"
  text = each("", "\n", "1 2", "1 2\n", "\n\n1 2\r\n\n34 5\n\n", "1 2\n3\n", long_lines)
  for block_size in 1..=text.size + 1 { expect_same_as_by_lines(text, block_size) }
}

test "a byte-order mark is skipped, but only at the start of the file" {
  text =
    each("\u{feff}", "\u{feff}1 2\n3 4", "1 2\n\u{feff}3 4", "\u{feff}\u{feff}1 2", "\u{feff}\n1 2")
  for block_size in 1..=text.size + 1 { expect_same_as_by_lines(text, block_size) }
}

test "generated boards are read as they would be line by line" (size: u8, block_size: u8) {
  text = samples.any_board(size)
  expect_same_as_by_lines(text, 20 * Int(block_size) + 7)
}

test "a file that has grown is read up to its old size" {
  expect read_by_blocks(open_board("1 2\n3 45\n"), Layout { file_size: 7, block_size: 4 })
    == :listed([Mat { row: 1, column: 2 }, Mat { row: 3, column: 4 }])
}

test "a file that has shrunk is refused" {
  expect read_by_blocks(open_board("1 2\n3 4"), Layout {
    file_size: 8,
    block_size: 4,
  }) fails io.Error { reason: :busy, .. }
}
