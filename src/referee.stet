// Plays through a game's record. It only needs the worth, and the mats that the moves turn.
part proofs/referee

import ./board { Mat, worth_of }
import ./edits { Edits, turn_all }
import ./listing { has_no_repeat }
import ./nimber
import ./proofs/xor
import ./record { Entry, Side, Step, standing_in }
import ./rules { Move, after, is_legal, turn }

pub type Ruling =
  | foul(Entry)  // The first illegal move. It ends the game, so it's too late to take it back.
  | fair(missed_wins: List<Entry>, edits: Edits, last_side: Side?)  // Of the moves that stand.

// The face-up mats after these moves, listed as if the board had been edited for each.
pub spec fn table_after(start: [Mat], entries: [Entry]) -> [Mat] {
  last = entries.last() else return start
  after(table_after(start, entries[..entries.size - 1]), last.move)
}

pub spec fn was_legal(start: [Mat], steps: [Step], at: Int) -> Bool {
  opaque
  0 <= at < steps.size
    and if steps[at] is :move(entry) {
      is_legal(table_after(start, standing_in(steps[..at])), entry.move)
    }
}

pub spec fn are_legal(start: [Mat], steps: [Step], count: Int) -> Bool {
  every at in 0..count { was_legal(start, steps, at) }
}

pub spec fn is_first_foul(start: [Mat], steps: [Step], foul: Entry) -> Bool {
  any at, step in steps {
    step == :move(foul) and are_legal(start, steps, at) and not was_legal(start, steps, at)
  }
}

// The moves before and after which the worth wasn't zero.
pub spec fn missed_wins_in(start: [Mat], entries: [Entry]) -> [Entry] {
  last = entries.last() else return []
  earlier = entries[..entries.size - 1]
  is_missed =
    worth_of(table_after(start, earlier)) != 0 and worth_of(table_after(start, entries)) != 0
  missed_wins_in(start, earlier) + if is_missed { [last] } else { [] }
}

pub spec fn Ruling.is_right(self, start: [Mat], steps: [Step]) -> Bool {
  standing = standing_in(steps)
  match self {
    :foul(entry) => is_first_foul(start, steps, entry)
    :fair(missed_wins, edits, last_side) => are_legal(start, steps, steps.size)
      and missed_wins == missed_wins_in(start, standing)
      and edits.fit(start)
      and edits.after(start) == table_after(start, standing)
      and last_side == standing.last()?.side
  }
}

// Whether a position has these face-up mats, among those that the steps turn.
pub spec fn is_view_of(mats: [Mat], steps: [Step], face_up: Set<Mat>) -> Bool {
  opaque
  has_no_repeat(mats)
    and every mat in corners_in(moves_in(steps)) { face_up.has(mat) == mats.has(mat) }
}

pub spec fn moves_in(steps: [Step]) -> [Entry] {
  steps.filter_map(step => if step is :move(entry) { some(entry) } else { none })
}

pub spec fn corners_in(entries: [Entry]) -> [Mat] {
  entries.flat_map(entry => corners_of(entry.move))
}

spec fn corners_of(move: Move) -> List<Mat> {
  (far, near) = (move.far, move.near)
  [far, Mat { ..far, column: near.column }, Mat { ..far, row: near.row }, near]
}

// The mats of every move, even one that's taken back, since it may have been a foul.
pub fn mats_needed(steps: [Step]) -> List<Mat> {
  claim result == corners_in(moves_in(steps))

  turned_by(steps.filter_map(step => if step is :move(entry) { some(entry) } else { none }))
}

fn turned_by(entries: [Entry]) -> List<Mat> {
  claim result == corners_in(entries)

  entries.flat_map(entry => copy entry.move.corners()[..])
}

// `first_up` has to have each of the `mats_needed`, if it starts face up.
pub fn replay(steps: [Step], first_up: Set<Mat>, first_worth: u32) -> Ruling {
  claim every start: List<Mat> {
    if is_view_of(start, steps, first_up) and first_worth == worth_of(start) {
      result.is_right(start, steps)
    }
  }

  var face_up = copy first_up, standing = List<Entry>()
  for at, step in steps {
    invariant standing == standing_in(steps[..at])
    invariant every entry in standing { entry.move.is_rectangle() and steps.has(:move(entry)) }
    invariant every start: List<Mat> {
      if is_view_of(start, steps, first_up) { has_replayed(start, steps, at, face_up) }
    }

    spec was_up = face_up
    match step {
      :move(entry) => {
        is_fair = entry.move.is_rectangle() and face_up.has(entry.move.far)
        prove every start: List<Mat> {
          if is_view_of(start, steps, first_up) { is_fair or is_first_foul(start, steps, entry) }
        } by {
          view_shows_foul(start, steps, at, entry, face_up)
        }

        if not is_fair { return :foul(entry) }

        standing.push(entry)
        turn_corners(edit face_up, entry.move)
        prove every start: List<Mat> {
          if is_view_of(start, steps, first_up) { has_replayed(start, steps, at + 1, face_up) }
        } by {
          view_follows_move(start, steps, at, entry, was_up, face_up)
        }
      }
      :undo => {
        // Turning the same four mats again puts them back.
        entry = standing.pop() else panic("a record only takes back a move that stands")
        turn_corners(edit face_up, entry.move)
        prove every start: List<Mat> {
          if is_view_of(start, steps, first_up) { has_replayed(start, steps, at + 1, face_up) }
        } by {
          view_follows_undo(start, steps, at, entry, was_up, face_up)
        }
      }
    }
  }

  // The moves that were taken back play no part from here on, so they can't cost a mat its place.
  (missed_wins, worth) = follow_worth(standing, first_worth)
  made = Edits.of(turned_by(standing), face_up, first_worth ^ worth)
  prove every start: List<Mat> {
    if is_view_of(start, steps, first_up) and first_worth == worth_of(start) {
      Ruling.fair(missed_wins, made, standing.last()?.side).is_right(start, steps)
    }
  } by {
    view_covers_standing(start, steps, face_up)
    moves_are_turns(start, standing)
    xor.cancels(first_worth, worth)
  }

  :fair(missed_wins, made, standing.last()?.side)
}

fn turn_corners(edit face_up: Set<Mat>, move: Move) {
  proved require move.is_rectangle()
  claim flips_corners(old face_up, face_up, move)

  for mat in move.corners() {
    if not face_up.swap_remove(mat) { face_up.add(mat) }
  }
}

// Returns the missed wins among these moves, and the worth after them.
fn follow_worth(entries: [Entry], first_worth: u32) -> (List<Entry>, u32) {
  claim every start: List<Mat> {
    if first_worth == worth_of(start) {
      result.0 == missed_wins_in(start, entries)
        and result.1 == worth_of(table_after(start, entries))
    }
  }

  var worth = first_worth, missed_wins = List<Entry>()
  for at, entry in entries {
    invariant every start: List<Mat> {
      if first_worth == worth_of(start) {
        missed_wins == missed_wins_in(start, entries[..at])
          and worth == worth_of(table_after(start, entries[..at]))
      }
    }

    prove every start: List<Mat> {
      worth_of(table_after(start, entries[..at + 1]))
        == worth_of(table_after(start, entries[..at])) ^ entry.move.worth_change()
    } by {
      rules.move_changes_worth(table_after(start, entries[..at]), entry.move)
    }

    worth_before = worth
    worth ^= entry.move.worth_change()
    if worth_before != 0 and worth != 0 { missed_wins.push(entry) }
  }

  (missed_wins, worth)
}
