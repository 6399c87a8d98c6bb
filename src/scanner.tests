import sim
import ./samples
import ./syntax { Problem }

type Outcome = listed(List<u32>) | refused(Problem)

fn plain_scan(text: [u8]) -> Outcome {
  var coordinates = List<u32>()
  for line in text.split('\n') {
    mat = (board.parse_line(line) catch problem { return :refused(problem) }) else continue
    coordinates.extend([mat.row, mat.column])
  }

  :listed(coordinates)
}

fn expect_same_as_plain(edit scanner: Scanner, text: [u8]) {
  scanner.scan(text) catch problem {
    expect plain_scan(text) == :refused(problem)
    return
  }

  expect plain_scan(text) == :listed(copy scanner.coordinates())
}

// Puts enough lines around these that the vector code sees them.
fn surrounded(lines: [u8]) -> List<u8> {
  concat(["1111111111 2222222222\n", lines, "\n", "3333333333 4444444\n".repeat(5)])
}

fn is_simple(lines: Str) -> Bool {
  var scanner = Scanner.new()
  scanner.add_simple_lines("{"9".repeat(margin_before - 1)}\n{lines}{"9".repeat(margin_after)}")
}

test "the vector code takes numbers of every length" {
  for row_digits in 1..=10 {
    for column_digits in 1..=10 {
      line = "{"4294967295".first_bytes(row_digits)} {"1234567890".first_bytes(column_digits)}\n"
      expect is_simple(line) and is_simple(line.repeat(max_span / line.size))
    }
  }
}

test "the vector code passes other lines on" {
  line = each("\n", "1\n", "1 2 3\n", "1  2\n", "1\t2\n", "1 2\r\n", "1 2#\n", "4294967296 1\n")
  expect not is_simple(line) and not is_simple("1 2\n{line}{line}3 4\n")
}

test "numbers near the limits are read as one line alone would be" {
  var scanner = Scanner.new()
  for word in samples.edge_words {
    expect_same_as_plain(edit scanner, surrounded("{word} 7"))
    expect_same_as_plain(edit scanner, surrounded("7 {word}"))
  }
}

test "any byte anywhere in a line is read as one line alone would be" {
  var scanner = Scanner.new()
  line = each("4294967295 123456789", "5 6")
  for at in 0..line.size {
    for byte in 0..256 {
      var changed = copy line.bytes
      changed[at] = u8(byte)
      expect_same_as_plain(edit scanner, surrounded(changed))
    }
  }
}

test "a text can end anywhere" {
  var scanner = Scanner.new()
  text = samples.scattered_lines(200).into_bytes()
  for size in 0..300 { expect_same_as_plain(edit scanner, text[..size]) }
  for size in max_span..max_span + 130 { expect_same_as_plain(edit scanner, text[..size]) }
}

test "a span can be all separators, all short lines or part of one long line" {
  var scanner = Scanner.new()
  lines = each("\n", " ", "1 2\n", "0").repeat(2 * max_span + 1)
  expect_same_as_plain(edit scanner, surrounded("{lines}1 2"))
}

test "generated boards are read as they would be line by line" (size: u8) {
  var scanner = Scanner.new()
  expect_same_as_plain(edit scanner, samples.any_board(3 * Int(size)))
  expect_same_as_plain(edit scanner, samples.any_board(Sim.below(50)))
}

test "any bytes are read as they would be line by line" (bytes: List<u8>) {
  var scanner = Scanner.new()
  expect_same_as_plain(edit scanner, surrounded(bytes))
}
