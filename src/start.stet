// The position that a board lists, whichever way it was read.
import ./answer { Answer }
import ./board { Board }
import ./edits { Edits }
import ./listing { face_up_in }
import ./search { Limit }
import ./survey { Survey }

pub type Start = listed(Board) | surveyed(Survey)

pub spec fn Start.is_of(self, contents: [u8]) -> Bool {
  match self {
    :listed(board) => board.face_up.keys() == face_up_in(contents)
    :surveyed(survey) => survey.is_still_of(contents)
  }
}

pub fn Start.answer(take self, limit: Limit, edits: Edits = Edits {}) -> Answer {
  match take self {
    :listed(board) => Answer.for_board(edits.applied_to(board), limit)
    :surveyed(survey) => Answer.for_survey(survey, limit, edits)
  }
}
