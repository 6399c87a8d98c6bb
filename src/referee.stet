// Plays through a game's record. It only needs the worth, and the mats that the moves turn.
part proofs/referee

import ./board { Mat, worth_of }
import ./edits { Edits, turn_all }
import ./listing { has_no_repeat }
import ./nimber
import ./proofs/xor
import ./record { Entry }
import ./search { Move, after, is_legal, turn }

pub type Ruling =
  | foul(Entry)  // The first illegal move.
  | fair(missed_wins: List<Entry>, edits: Edits)

// The face-up mats after these moves, listed as if the board had been edited for each.
pub spec fn table_after(start: [Mat], entries: [Entry]) -> [Mat] {
  last = entries.last() else return start
  after(table_after(start, entries[..entries.size - 1]), last.move)
}

pub spec fn was_legal(start: [Mat], entries: [Entry], at: Int) -> Bool {
  opaque
  0 <= at < entries.size and is_legal(table_after(start, entries[..at]), entries[at].move)
}

pub spec fn are_legal(start: [Mat], entries: [Entry], count: Int) -> Bool {
  every at in 0..count { was_legal(start, entries, at) }
}

pub spec fn is_first_foul(start: [Mat], entries: [Entry], foul: Entry) -> Bool {
  any at, entry in entries {
    entry == foul and are_legal(start, entries, at) and not was_legal(start, entries, at)
  }
}

// The moves before and after which the worth wasn't zero.
pub spec fn missed_wins_in(start: [Mat], entries: [Entry]) -> [Entry] {
  last = entries.last() else return []
  earlier = entries[..entries.size - 1]
  is_missed =
    worth_of(table_after(start, earlier)) != 0 and worth_of(table_after(start, entries)) != 0
  missed_wins_in(start, earlier) + if is_missed { [last] } else { [] }
}

pub spec fn Ruling.is_right(self, start: [Mat], entries: [Entry]) -> Bool {
  match self {
    :foul(entry) => is_first_foul(start, entries, entry)
    :fair(missed_wins, edits) => are_legal(start, entries, entries.size)
      and missed_wins == missed_wins_in(start, entries)
      and edits.fit(start)
      and edits.after(start) == table_after(start, entries)
  }
}

// Whether a position has this worth, and these face-up mats among those that the moves turn.
pub spec fn is_view_of(mats: [Mat], entries: [Entry], face_up: Set<Mat>, worth: u32) -> Bool {
  opaque
  has_no_repeat(mats)
    and worth == worth_of(mats)
    and every mat in corners_in(entries) { face_up.has(mat) == mats.has(mat) }
}

pub spec fn corners_in(entries: [Entry]) -> [Mat] {
  entries.flat_map(entry => corners_of(entry.move))
}

spec fn corners_of(move: Move) -> List<Mat> {
  (far, near) = (move.far, move.near)
  [far, Mat { ..far, column: near.column }, Mat { ..far, row: near.row }, near]
}

pub fn turned_by(entries: [Entry]) -> List<Mat> {
  claim result == corners_in(entries)

  entries.flat_map(entry => copy entry.move.corners()[..])
}

// `first_up` has to have each mat that the moves turn, if it starts face up.
pub fn replay(entries: [Entry], first_up: Set<Mat>, first_worth: u32) -> Ruling {
  claim every start: List<Mat> {
    if is_view_of(start, entries, first_up, first_worth) { result.is_right(start, entries) }
  }

  var face_up = copy first_up, worth = first_worth, missed_wins = List<Entry>()
  for at, entry in entries {
    invariant every start: List<Mat> {
      if is_view_of(start, entries, first_up, first_worth) {
        has_replayed(start, entries, at, face_up, worth, missed_wins)
      }
    }

    move = entry.move
    is_fair = move.is_rectangle() and face_up.has(move.far)
    prove every start: List<Mat> {
      if is_view_of(start, entries, first_up, first_worth) {
        is_fair or is_first_foul(start, entries, entry)
      }
    } by {
      view_shows_foul(start, entries, at, face_up, worth, missed_wins)
    }

    if not is_fair { return :foul(entry) }

    spec (was_up, was_missed) = (face_up, missed_wins)
    worth_before = worth
    for mat in move.corners() {
      if not face_up.swap_remove(mat) { face_up.add(mat) }
    }

    worth ^= move.worth_change()
    if worth_before != 0 and worth != 0 { missed_wins.push(entry) }

    prove every mat: Mat {
      face_up.has(mat) == (was_up.has(mat) != corners_of(move).has(mat))
    }

    prove every start: List<Mat> {
      if is_view_of(start, entries, first_up, first_worth) {
        has_replayed(start, entries, at + 1, face_up, worth, missed_wins)
      }
    } by {
      view_follows_move(start, entries, at, was_up, worth_before, was_missed, face_up)
    }
  }

  made = Edits.of(turned_by(entries), face_up, first_worth ^ worth)
  prove every start: List<Mat> {
    if is_view_of(start, entries, first_up, first_worth) {
      Ruling.fair(missed_wins, made).is_right(start, entries)
    }
  } by {
    moves_are_turns(start, entries)
    xor.cancels(first_worth, worth)
  }

  :fair(missed_wins, made)
}
