// Plays through a game's record. It only needs the worth, and the mats that the moves turn.
part proofs/referee

import ./board { Mat, worth_of }
import ./edits { Edits, turn_all }
import ./listing { has_no_repeat }
import ./nimber
import ./proofs/xor
import ./record { RecordedMove, Side, Step, standing_in }
import ./rules { Move, after, is_legal, turn }

pub type Ruling =
  // The first illegal move. It ends the game, so it's too late to take it back.
  | foul(RecordedMove)
  // Of the moves that stand.
  | fair(missed_wins: List<RecordedMove>, edits: Edits, last_side: Side?)

// The face-up mats after these moves, listed as if the board had been edited for each.
pub spec fn table_after(start: [Mat], moves: [RecordedMove]) -> [Mat] {
  last = moves.last() else return start
  after(table_after(start, moves[..moves.size - 1]), last.move)
}

pub spec fn was_legal(start: [Mat], steps: [Step], at: Int) -> Bool {
  opaque
  0 <= at < steps.size
    and if steps[at] is :move(recorded) {
      is_legal(table_after(start, standing_in(steps[..at])), recorded.move)
    }
}

pub spec fn are_legal(start: [Mat], steps: [Step], count: Int) -> Bool {
  every at in 0..count { was_legal(start, steps, at) }
}

pub spec fn is_first_foul(start: [Mat], steps: [Step], foul: RecordedMove) -> Bool {
  any at, step in steps {
    step == :move(foul) and are_legal(start, steps, at) and not was_legal(start, steps, at)
  }
}

// The moves before and after which the worth wasn't zero.
pub spec fn missed_wins_in(start: [Mat], moves: [RecordedMove]) -> [RecordedMove] {
  last = moves.last() else return []
  earlier = moves[..moves.size - 1]
  is_missed =
    worth_of(table_after(start, earlier)) != 0 and worth_of(table_after(start, moves)) != 0
  missed_wins_in(start, earlier) + if is_missed { [last] } else { [] }
}

pub spec fn Ruling.is_right(self, start: [Mat], steps: [Step]) -> Bool {
  standing = standing_in(steps)
  match self {
    :foul(recorded) => is_first_foul(start, steps, recorded)
    :fair(missed_wins, edits, last_side) => are_legal(start, steps, steps.size)
      and missed_wins == missed_wins_in(start, standing)
      and edits.fit(start)
      and edits.after(start) == table_after(start, standing)
      and last_side == standing.last()?.side
  }
}

// Whether a position has these face-up mats, among those that the steps turn.
pub spec fn is_view_of(mats: [Mat], steps: [Step], face_up: Set<Mat>) -> Bool {
  opaque
  has_no_repeat(mats)
    and every mat in corners_in(moves_in(steps)) { face_up.has(mat) == mats.has(mat) }
}

pub spec fn moves_in(steps: [Step]) -> [RecordedMove] {
  steps.filter_map(step => if step is :move(recorded) { some(recorded) } else { none })
}

pub spec fn corners_in(moves: [RecordedMove]) -> [Mat] {
  moves.flat_map(recorded => corners_of(recorded.move))
}

spec fn corners_of(move: Move) -> List<Mat> {
  (far, near) = (move.far, move.near)
  [far, Mat { ..far, column: near.column }, Mat { ..far, row: near.row }, near]
}

// The mats of every move, even one that's taken back, since it may have been a foul.
pub fn mats_needed(steps: [Step]) -> List<Mat> {
  claim result == corners_in(moves_in(steps))

  turned_by(steps.filter_map(step => if step is :move(recorded) { some(recorded) } else { none }))
}

fn turned_by(moves: [RecordedMove]) -> List<Mat> {
  claim result == corners_in(moves)

  moves.flat_map(recorded => copy recorded.move.corners()[..])
}

// `first_up` has to have each of the `mats_needed`, if it starts face up.
pub fn replay(steps: [Step], first_up: Set<Mat>, first_worth: u32) -> Ruling {
  claim every start: List<Mat> {
    if is_view_of(start, steps, first_up) and first_worth == worth_of(start) {
      result.is_right(start, steps)
    }
  }

  var face_up = copy first_up, standing = List<RecordedMove>()
  for at, step in steps {
    invariant standing == standing_in(steps[..at])
    invariant every recorded in standing {
      recorded.move.is_rectangle() and steps.has(:move(recorded))
    }

    invariant every start: List<Mat> {
      if is_view_of(start, steps, first_up) { has_replayed(start, steps, at, face_up) }
    }

    spec was_up = face_up
    match step {
      :move(recorded) => {
        is_fair = recorded.move.is_rectangle() and face_up.has(recorded.move.far)
        prove every start: List<Mat> {
          if is_view_of(start, steps, first_up) { is_fair or is_first_foul(start, steps, recorded) }
        } by {
          view_shows_foul(start, steps, at, recorded, face_up)
        }

        if not is_fair { return :foul(recorded) }

        standing.push(recorded)
        turn_corners(edit face_up, recorded.move)
        prove every start: List<Mat> {
          if is_view_of(start, steps, first_up) { has_replayed(start, steps, at + 1, face_up) }
        } by {
          view_follows_move(start, steps, at, recorded, was_up, face_up)
        }
      }
      :undo => {
        // Turning the same four mats again puts them back.
        recorded = standing.pop() else panic("a record only takes back a move that stands")
        turn_corners(edit face_up, recorded.move)
        prove every start: List<Mat> {
          if is_view_of(start, steps, first_up) { has_replayed(start, steps, at + 1, face_up) }
        } by {
          view_follows_undo(start, steps, at, recorded, was_up, face_up)
        }
      }
    }
  }

  // The moves that were taken back play no part from here on, so they can't cost a mat its place.
  (missed_wins, worth) = follow_worth(standing, first_worth)
  made = Edits.of(turned_by(standing), face_up, first_worth ^ worth)
  prove every start: List<Mat> {
    if is_view_of(start, steps, first_up) and first_worth == worth_of(start) {
      Ruling.fair(missed_wins, made, standing.last()?.side).is_right(start, steps)
    }
  } by {
    view_covers_standing(start, steps, face_up)
    moves_are_turns(start, standing)
    xor.cancels(first_worth, worth)
  }

  :fair(missed_wins, made, standing.last()?.side)
}

fn turn_corners(edit face_up: Set<Mat>, move: Move) {
  proved require move.is_rectangle()
  claim flips_corners(old face_up, face_up, move)

  for mat in move.corners() {
    if not face_up.swap_remove(mat) { face_up.add(mat) }
  }
}

// Returns the missed wins among these moves, and the worth after them.
fn follow_worth(moves: [RecordedMove], first_worth: u32) -> (List<RecordedMove>, u32) {
  claim every start: List<Mat> {
    if first_worth == worth_of(start) {
      result.0 == missed_wins_in(start, moves) and result.1 == worth_of(table_after(start, moves))
    }
  }

  var worth = first_worth, missed_wins = List<RecordedMove>()
  for at, recorded in moves {
    invariant every start: List<Mat> {
      if first_worth == worth_of(start) {
        missed_wins == missed_wins_in(start, moves[..at])
          and worth == worth_of(table_after(start, moves[..at]))
      }
    }

    prove every start: List<Mat> {
      worth_of(table_after(start, moves[..at + 1]))
        == worth_of(table_after(start, moves[..at])) ^ recorded.move.worth_change()
    } by {
      rules.move_changes_worth(table_after(start, moves[..at]), recorded.move)
    }

    worth_before = worth
    worth ^= recorded.move.worth_change()
    if worth_before != 0 and worth != 0 { missed_wins.push(recorded) }
  }

  (missed_wins, worth)
}
