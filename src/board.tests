import ./plain
import ./samples { parse_board }

test "a line is a row and then a column" {
  expect parse_board("3 5\n0 4294967295").face_up.keys()
    == [Mat { row: 3, column: 5 }, Mat { row: 0, column: 4_294_967_295 }]
}

test "spaces, blank lines and comments are skipped" {
  expect parse_board("# a board\n\n \t3\t 5  # by the ashtray, 7 7\n  \n1 2#")
    == parse_board("3 5\n1 2")
}

test "a line with too few or too many words is refused" {
  expect parse_board(each("3", "3 5 7", "3,5", "3 # 5")) fails :not_a_mat
}

test "a coordinate that isn't a 32-bit number is refused" {
  word = each("-1", "+1", "1.0", "0x1", "1,000", "é", "4294967296", "18446744073709551617")
  expect parse_board("{word} 1") fails :bad_coordinate
  expect parse_board("1 {word}") fails :bad_coordinate
}

test "a mat that's listed twice is refused, however it's spelled" {
  expect parse_board("3 5\n5 3\n03  5") fails :repeated
}

test "a table with no mat face up is worth zero, and so is a mat in row 0 or column 0" {
  expect parse_board(each("", "0 0", "0 7", "7 0")).worth() == 0
}

test "a board is worth the XOR of the products that it lists" (mats: Set<Mat>) {
  var text = "", expected: u32 = 0
  for mat in mats {
    text.add("{mat.row} {mat.column}\n")
    expected ^= plain.product(mat.row, mat.column)
  }

  expect parse_board(text).face_up == mats
  expect parse_board(text).worth() == expected
}

test "a summary names the first mat whose worth has the top bit of the position's" {
  expect parse_board("1 1\n1 5\n6 1\n1 4").summary()
    == Summary { worth: 6, suitable: Mat { row: 1, column: 5 }, can_move: true }
  expect parse_board("2 2\n1 3").summary() == Summary { worth: 0, suitable: none, can_move: true }
  expect parse_board("0 2\n1 0").summary() == Summary { worth: 0, suitable: none, can_move: false }
}
