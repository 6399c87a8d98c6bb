import io
import system { FakeDisk }
import ./samples { fair_key }

with Fs, Disk, FileInfo, FileControl = FakeDisk.new()

// A survey that declined every file would meet its claims, so this doesn't let it decline.
fn survey_answer(text: [u8], limit: Limit) -> Answer {
  Fs.files["board"] = copy text
  Answer.for_survey(Survey.of(io.open("board"), fair_key, 8), limit)
}

fn expect_same_both_ways(mats: Set<Mat>, limit: Limit) {
  text = mats.map(mat => "{mat.row} {mat.column}\n").join("")
  expect survey_answer(text, limit) == Answer.for_board(Board { face_up: mats }, limit)
}

test "each corner is face up just if it's listed" {
  far = Mat { row: 1, column: 1 }
  var mats = Set.of([far])
  for mat in [Mat { row: 1, column: 0 }, Mat { row: 0, column: 1 }, Mat { row: 0, column: 0 }] {
    if each(true, false) { mats.add(mat) }
  }

  expect Answer.for_board(Board { face_up: mats }, 1).face_up_corners == mats.keys()
  expect_same_both_ways(mats, 1)
}

// The grid is small, so that corners are often face up and positions are often lost.
test "a survey gets the same answer as a board" (picks: List<(u8, u8)>, tries: u8) {
  mats = Set.of(picks.map(((row, column)) => Mat { row: row % 6, column: column % 6 }))
  expect_same_both_ways(mats, Int(tries % 6) + 1)
}
