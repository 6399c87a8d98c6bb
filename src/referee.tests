import ./samples { parse_board }

fn ruling_on(start: Str, moves: Str) -> Ruling {
  board = parse_board(start)
  replay(record.parse(moves), board.face_up, board.worth())
}

fn foul_line(start: Str, moves: Str) -> Int? {
  if ruling_on(start, moves) is :foul(recorded) { recorded.line_number } else { none }
}

test "corners that share a row or a column are a foul, even from a face-up mat" {
  expect foul_line("4 4", "me 4 4 {each("4 3", "3 4", "4 4")}") == 1
}

test "only the far corner has to be face up, and only when the move is made" {
  expect foul_line("4 4", "me 4 4 3 3\nthem 3 4 0 0") is none
  expect foul_line("3 3\n3 4\n4 3", "me 4 4 3 3") == 1
  expect foul_line("4 4", "me 4 4 3 3\nthem 4 4 0 0") == 2
  expect foul_line("4 4", "me 3 4 0 0\nthem 4 4 3 3") == 1
}

test "the first foul is the one that's called" {
  expect foul_line("4 4", "me 4 4 3 3\nthem 9 9 0 0\nme 1 1 1 1") == 2
}

test "a win is missed by a move that neither starts from zero nor leaves it" {
  // The worths are 7, 4, 0 and 2.
  moves = "them 1 6 0 5\nme 1 5 0 1\nthem 1 3 0 1"
  :fair(missed_wins, _, _) = ruling_on("1 6\n1 3\n2 1", moves) else panic("the moves are legal")
  expect missed_wins.map(recorded => recorded.line_number) == [1]
}

test "a mat that's turned down and up again goes to the end of the list" {
  start = "1 1\n9 9\n2 2\n0 1\n3 3"
  :fair(_, edits, _) =
    ruling_on(start, "me 2 2 1 1\nthem 3 3 1 1") else panic("the moves are legal")
  board = edits.applied_to(parse_board(start))
  expect board.face_up.keys() == parse_board("9 9\n0 1\n2 1\n1 2\n3 1\n1 3\n1 1").face_up.keys()
  expect board.worth() == parse_board(start).worth() ^ edits.worth_change
}
