// The position that a board lists, whichever way it was read.
import ./answer { Answer }
import ./board { Board, Mat, Summary, worth_of }
import ./edits { Edits }
import ./listing { face_up_in }
import ./search { Limit }
import ./survey { Survey }

pub type Start = listed(Board) | surveyed(Survey)

pub spec fn Start.is_of(self, contents: [u8]) -> Bool {
  match self {
    :listed(board) => board.face_up.keys() == face_up_in(contents)
    :surveyed(survey) => survey.is_still_of(contents)
  }
}

pub fn Start.worth(self) -> u32 {
  claim every contents: List<u8> {
    if @is_of(contents) { result == worth_of(face_up_in(contents)) }
  }

  match self {
    :listed(board) => board.worth()
    :surveyed(survey) => survey.worth
  }
}

// Returns those of these mats that are face up.
pub fn Start.among(self, mats: Set<Mat>) -> Set<Mat> {
  claim every contents: List<u8> {
    if succeeds and @is_of(contents) {
      every mat in mats { result.has(mat) == face_up_in(contents).has(mat) }
    }
  }

  match self {
    :listed(board) => mats.filter(mat => board.face_up.has(mat))
    :surveyed(survey) => survey.among(mats)
  }
}

pub fn Start.summary(take self, edits: Edits) -> Summary {
  claim every contents: List<u8> {
    if succeeds and (old self).is_of(contents) and edits.fit(face_up_in(contents)) {
      result.describes(edits.after(face_up_in(contents)))
    }
  }

  match take self {
    :listed(board) => edits.applied_to(board).summary()
    :surveyed(survey) => survey.summary(edits)
  }
}

pub fn Start.answer(take self, limit: Limit, edits: Edits = Edits {}) -> Answer {
  claim every contents: List<u8> {
    if succeeds and (old self).is_of(contents) and edits.fit(face_up_in(contents)) {
      result.is_right(edits.after(face_up_in(contents)), limit)
    }
  }

  match take self {
    :listed(board) => Answer.for_board(edits.applied_to(board), limit)
    :surveyed(survey) => Answer.for_survey(survey, limit, edits)
  }
}
