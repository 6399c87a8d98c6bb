// All that the player is told of a game, from its starting position and its record.
import ./answer { Answer }
import ./board { Mat, Summary }
import ./listing { face_up_in, is_board }
import ./record { RecordedMove, Step, standing_in }
import ./referee { are_legal, is_first_foul, missed_wins_in, table_after }
import ./rules { Move, is_legal }
import ./search { Limit, wins }
import ./start { Start }

pub type Report =
  | no_record(Answer)
  | foul(RecordedMove)
  | their_turn(missed_wins: List<RecordedMove>, summary: Summary)
  | my_turn(missed_wins: List<RecordedMove>, answer: Answer, has_begun: Bool)

// What a report has to say of a game.
pub spec fn Report.is_right(self, start: [Mat], steps: [Step], limit: Limit) -> Bool {
  standing = standing_in(steps)
  table = table_after(start, standing)
  is_their_turn = standing.size > 0 and standing[standing.size - 1].side == :me
  match self {
    :no_record(_) => false
    :foul(recorded) => is_first_foul(start, steps, recorded)
    :their_turn(missed_wins, summary) => are_legal(start, steps, steps.size)
      and missed_wins == missed_wins_in(start, standing)
      and is_their_turn
      and summary.describes(table)
    :my_turn(missed_wins, answer, has_begun) => are_legal(start, steps, steps.size)
      and missed_wins == missed_wins_in(start, standing)
      and not is_their_turn
      and answer.is_right(table, limit)
      and has_begun == (standing.size > 0)
  }
}

// I'm never told that they're lost or can't move when they can, or the other way round.
pub proof fn their_chances_are_true(report: Report, start: [Mat], steps: [Step], limit: Limit) {
  require report.is_right(start, steps, limit)

  spec table = table_after(start, standing_in(steps))
  claim if report is :their_turn(_, summary) {
    (summary.worth != 0) == (any move: Move { wins(table, move) })
      and summary.can_move == (any move: Move { is_legal(table, move) })
  }

  if report is :their_turn(_, summary) { search.summary_gives_chances(summary, table) }
}

// If I make the move that I'm offered and write it down, it's neither a foul nor a missed win.
pub proof fn advice_is_safe(
  report: Report,
  start: [Mat],
  steps: [Step],
  limit: Limit,
  next: RecordedMove,
) {
  require report.is_right(start, steps, limit)
  require report is :my_turn(_, answer, _) and answer.verdict == :play(next.move)

  spec longer = steps + [Step.move(next)]
  claim every recorded: RecordedMove { not is_first_foul(start, longer, recorded) }
  claim missed_wins_in(start, standing_in(longer)) == missed_wins_in(start, standing_in(steps))

  prove longer[..steps.size] == steps
  prove every at in 0..steps.size { referee.was_legal(start, longer, at) } by {
    prove referee.was_legal(start, steps, at)
  }
}

pub fn follow(take start: Start, steps: [Step], limit: Limit) -> Report {
  claim every contents: List<u8> {
    if succeeds and is_board(contents) and (old start).is_of(contents) {
      result.is_right(face_up_in(contents), steps, limit)
    }
  }

  first_up = start.among(Set.of(referee.mats_needed(steps)))
  first_worth = start.worth()
  ruling = referee.replay(steps, first_up, first_worth)
  prove every contents: List<u8> {
    if is_board(contents) and start.is_of(contents) { ruling.is_right(face_up_in(contents), steps) }
  } by {
    listing.has_few_mats(listing.without_mark(contents))
  }

  match ruling {
    :foul(recorded) => :foul(recorded)
    :fair(missed_wins, edits, last_side) => if last_side == :me {
      :their_turn(missed_wins, start.summary(edits))
    } else {
      :my_turn(missed_wins, start.answer(limit, edits), last_side is not none)
    }
  }
}
