// Boards for the tests to read.
import sim
import ./board { Board, Mat }
import ./fingerprints { Key }
import ./plain { scatter }

pub const fair_key = Key { first: 0x9e37_79b9_7f4a_7c15, second: 0xd6e8_feb8_6659_fd93 }

pub fn coordinates_of(mats: [Mat]) -> List<u32> { mats.flat_map(mat => [mat.row, mat.column]) }

// The comment keeps it from being empty, if there are no mats.
pub fn text_listing(mats: [Mat]) -> Text {
  "{mats.map(mat => "{mat.row} {mat.column}\n").join("")}# end"
}

pub fn parse_board(text: Str) -> Board {
  var board = Board {}
  for line in text.lines() { board.add_line(line) }
  board
}

// Returns simple lines, for that many different mats.
pub fn scattered_lines(count: Int) -> Text {
  var text = ""
  for i in 0..count {
    text.add("{scatter(u32(2 * i + 1))} {scatter(u32(2 * i + 2))}\n")
  }

  text
}

pub const edge_words: List<Text> = [
  "0", "999", "1000", "9999999", "10000000", "2147483647", "2147483648", "4289999999", "4290000000",
  "4294967295", "4294967296", "4299999999", "4300000000", "6442450944", "8589934592", "9999999999",
  "04294967295", "10000000000", "000000000001", "100000000001", "1000000000000001",
  "00000000000000000000007", "18446744073709551617",
]

// Most lines are simple. Some boards have a few lines of other kinds, and some have a mistake.
pub fn any_board(line_count: Int) -> Text {
  odd_line_gap = sim.one_of([3, 100, 1_000_000])
  bad_line = if Sim.below(4) == 0 { Sim.below(line_count + 1) } else { -1 }
  var text = ""
  for i in 0..line_count {
    (row, column) = (any_coordinate(), any_coordinate())
    if i == bad_line {
      text.add(sim.one_of(["{row}", "{row} {column} 1", "{row} 4294967296", "-{row} {column}"]))
    } else if Sim.below(odd_line_gap) == 1 {
      text.add(odd_line(row, column))
    } else {
      text.add("{row} {column}")
    }

    if i + 1 < line_count or Sim.below(2) == 0 { text.add("\n") }
  }

  text
}

fn any_coordinate() -> u32 {
  scatter(u32(Sim.below(1 << 32))) >> sim.one_of([0, 0, Sim.below(32)])
}

fn odd_line(row: u32, column: u32) -> Text {
  sim.one_of([
    "",
    "# {row} {column}",
    "{row} {column}\r",
    " {row}\t{column} ",
    "{row} {column}#{"x".repeat(Sim.below(300))}",
    "{"0".repeat(Sim.below(80))}{row} {column}",
  ])
}
