// All that the player is told of a position, whichever way its board was read.
import ./board { Board, Mat, Summary }
import ./edits { Edits }
import ./listing { face_up_in }
import ./rules { Move }
import ./search { Limit, Verdict }
import ./survey { Survey }
import ./survey/source { Changed }

pub type Answer {
  pub readonly summary: Summary,
  pub readonly verdict: Verdict,
  pub readonly face_up_corners: List<Mat>,  // Those of the move's four mats that start face up.
}
  // Unlike `is_right`, this holds even if the board's file changed while it was read.
  claim if @verdict is :play(move) { @face_up_corners.has(move.far) }

pub spec fn Answer.is_right(self, face_up: [Mat], limit: Limit) -> Bool {
  @summary.describes(face_up)
    and @verdict.is_right(face_up, limit)
    and @depends_only_on(face_up, limit)
    and if @verdict is :play(move) {
      @summary.suitable == move.far and agree_at_corners(@face_up_corners, face_up, move)
    }
}

// Several moves may win, but the same list of mats always gets the same one.
spec fn Answer.depends_only_on(self, face_up: [Mat], limit: Limit) -> Bool {
  @verdict == search.advise(@summary, limit)
    and @face_up_corners == @verdict.corners().filter(mat => face_up.has(mat))
}

// This names the corners itself, so that a mistake in `Verdict.corners` can't hide one.
spec fn agree_at_corners(these: [Mat], those: [Mat], move: Move) -> Bool {
  every mat: Mat {
    if (mat.row == move.far.row or mat.row == move.near.row)
        and (mat.column == move.far.column or mat.column == move.near.column) {
      these.has(mat) == those.has(mat)
    }
  }
}

pub fn Answer.for_board(board: Board, limit: Limit) -> Answer {
  claim result.is_right(board.face_up.keys(), limit)

  summary = board.summary()
  verdict = search.advise(summary, limit)
  proof search.verdict_is_right(verdict, summary, board.face_up.keys(), limit)
  Answer {
    summary,
    verdict,
    face_up_corners: verdict.corners().filter(mat => board.face_up.has(mat)),
  }
}

pub fn Answer.for_survey(survey: Survey, limit: Limit, edits: Edits = Edits {}) -> Answer {
  claim every contents: List<u8> {
    if succeeds and survey.is_still_of(contents) and edits.fit(face_up_in(contents)) {
      result.is_right(edits.after(face_up_in(contents)), limit)
    }
  }

  summary = survey.summary(edits)
  verdict = search.advise(summary, limit)
  prove every contents: List<u8> {
    if survey.is_still_of(contents) and edits.fit(face_up_in(contents)) {
      verdict.is_right(edits.after(face_up_in(contents)), limit)
    }
  } by {
    search.verdict_is_right(verdict, summary, edits.after(face_up_in(contents)), limit)
  }

  corners = verdict.corners()
  var face_up_corners = List<Mat>()
  for i, corner in corners {
    invariant every contents: List<u8> {
      if survey.is_still_of(contents) and edits.fit(face_up_in(contents)) {
        face_up_corners == corners[..i].filter(mat => edits.after(face_up_in(contents)).has(mat))
      }
    }

    is_face_up = edits.added.has(corner) or (not edits.struck.has(corner) and survey.has(corner))
    if is_face_up { face_up_corners.push(corner) }
  }

  // The far corner was read from the file just now. If the survey doesn't have it, the file has
  // changed, even if its times haven't. No other check would see that, and the move may be illegal.
  if verdict is :play(move) and not face_up_corners.has(move.far) { fail Changed {} }

  Answer { summary, verdict, face_up_corners }
}
