const square = Move { far: Mat { row: 4, column: 4 }, near: Mat { row: 3, column: 3 } }

fn expect_refusal(text: Str, line_number: Int, problem: Problem) {
  expect parse(text) fails BadLine { document: :record, line_number: line_number, problem: problem }
}

test "a move is a side, and the ends of either diagonal in either order" {
  corners = each("4 4 3 3", "3 3 4 4", "3 4 4 3", "4 3 3 4")
  side = each(Side.all)
  expect parse("{side.name} {corners}")
    == [:move(RecordedMove { line_number: 1, side, move: square })]
}

test "rows come before columns, and go up to 32 bits" {
  move = Move { far: Mat { row: 7, column: 4_294_967_295 }, near: Mat { row: 0, column: 2 } }
  expect parse("me 0 4294967295 7 2") == [:move(RecordedMove { line_number: 1, side: :me, move })]
}

test "the text is laid out as a board's is, and every line counts" {
  text = "\u{feff}# Friday\r\n\r\n me\t4 4  3 03 # as advised\r\n \nthem 4 4 3 3#{each("", "\n")}"
  expect parse(text) == [
    :move(RecordedMove { line_number: 3, side: :me, move: square }),
    :move(RecordedMove { line_number: 5, side: :them, move: square }),
  ]
}

test "a record may have no moves" {
  expect parse(each("", "\n", "\u{feff}", "# me 4 4 3 3")).is_empty()
}

test "a line that isn't a move is refused" {
  line = each("me", "4 4 3 3", "me 4 4 3", "me 4 4 3 3 2", "you 4 4 3 3", "Me 4 4 3 3", "me4 4 3 3")
  expect_refusal("# Friday\n{line}\nnor this", 2, :not_a_move)
}

test "a byte-order mark is only skipped at the start" {
  expect_refusal("\n\u{feff}me 4 4 3 3", 2, :not_a_move)
}

test "a coordinate that isn't a 32-bit number is refused" {
  var numbers: List<Text> = ["4", "4", "3", "3"]
  numbers[each(0..4)] = each("-1", "+1", "1.0", "é", "4294967296")
  expect_refusal("me {numbers.join(" ")}", 1, :bad_coordinate)
}

test "a comment doesn't swallow the moves after it when they end with CR alone" {
  expect_refusal("# Friday\rme 4 4 3 3\r", 1, :bad_ending)
}

test "a second move running by one side is refused" {
  (first, second) = each(("me", "them"), ("them", "me"))
  expect_refusal(
    "{first} 4 4 3 3\n{second} 3 3 2 2\n# missed one\n{second} 2 2 1 1\nnonsense",
    4,
    :out_of_turn,
  )
}

test "an undo is laid out like any other line" {
  undo = each("undo", " \tundo ", "undo# sorry", "undo # me 4 4 3 3", "undo\r")
  expect parse("me 4 4 3 3\n{undo}\nme 4 4 3 3") == [
    :move(RecordedMove { line_number: 1, side: :me, move: square }),
    :undo,
    :move(RecordedMove { line_number: 3, side: :me, move: square }),
  ]
}

test "an undo is one word, in lower case" {
  (line, expected) = each(
    ("undo 2", Problem.undo_not_alone),
    ("undo undo", Problem.undo_not_alone),
    ("undo 4 4 3 3", Problem.undo_not_alone),
    ("Undo", Problem.not_a_move),
    ("undone", Problem.not_a_move),
    ("me undo", Problem.not_a_move),
    ("undo\rundo", Problem.bad_ending),
  )
  expect_refusal("me 4 4 3 3\n{line}", 2, expected)
}

test "an undo needs a move that stands" {
  before = each("\n\n\n", "# me 4 4 3 3\n\n\n", "me 4 4 3 3\nundo\n\n")
  expect_refusal("{before}undo\nme 4 4 3 3", 4, :nothing_to_undo)
}

test "only moves that stand count towards a second move running" {
  (first, second) = each(("me", "them"), ("them", "me"))
  one_stands = "{first} 4 4 3 3\n{second} 3 3 2 2\nundo\n"
  expect parse("{one_stands}{second} 2 2 1 1").size == 4
  expect_refusal("{one_stands}{first} 2 2 1 1\nundo", 4, :out_of_turn)

  expect parse("{one_stands}undo\n{each(first, second)} 2 2 1 1").size == 5
}
