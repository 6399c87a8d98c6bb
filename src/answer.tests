import system { FakeDisk }
import ./disk { open_board, put_board }
import ./samples { fair_key }

with Fs, Disk, FileInfo, FileControl = FakeDisk.new()

// A survey that declined every file would meet its claims, so this doesn't let it decline.
fn survey_answer(text: [u8], limit: Limit) -> Answer {
  Answer.for_survey(Survey.of(open_board(text), fair_key, 8), limit)
}

fn expect_same_both_ways(mats: Set<Mat>, limit: Limit) {
  text = samples.text_listing(mats.keys())
  expect survey_answer(text, limit) == Answer.for_board(Board { face_up: mats }, limit)
}

test "each corner is face up just if it's listed" {
  far = Mat { row: 1, column: 1 }
  var mats = Set.of([far])
  for mat in [Mat { row: 1, column: 0 }, Mat { row: 0, column: 1 }, Mat { row: 0, column: 0 }] {
    if each(true, false) { mats.add(mat) }
  }

  expect Answer.for_board(Board { face_up: mats }, 1).face_up_corners == mats.keys()
  expect_same_both_ways(mats, 1)
}

// The grid is small, so that corners are often face up and positions are often lost.
test "a survey gets the same answer as a board" (picks: List<(u8, u8)>, tries: u8) {
  expect_same_both_ways(Set.of(small_mats(picks)), Int(tries % 6) + 1)
}

fn small_mats(picks: [(u8, u8)]) -> List<Mat> {
  picks.map(((row, column)) => Mat { row: row % 6, column: column % 6 })
}

test "a survey with edits gets the same answer as a board that's edited" (
  picks: List<(u8, u8)>,
  turns: List<(u8, u8)>,
  tries: u8,
) {
  (start, turned, limit) = (Set.of(small_mats(picks)), small_mats(turns), Int(tries % 6) + 1)
  var board = Board { face_up: start }, worth_change: u32 = 0
  for mat in turned {
    if board.face_up.has(mat) {
      board.face_up.retain(other => other != mat)
    } else {
      board.face_up.add(mat)
    }

    worth_change ^= mat.worth()
  }

  file = open_board(samples.text_listing(start.keys()))
  edits = Edits.of(turned, board.face_up, worth_change)
  expect Answer.for_survey(Survey.of(file, fair_key, 8), limit, edits)
    == Answer.for_board(board, limit)
}

test "a far corner that the survey didn't find face up isn't offered" {
  file = open_board("4 4\n1 2\n3 4\n12 1\n")
  survey = Survey.of(file, fair_key)
  put_board("5 5\n1 2\n3 4\n12 1\n")  // The file's size and times stay as they were.
  expect Answer.for_survey(survey, 100) fails Changed {}
}
