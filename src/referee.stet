// Plays through a game's record. It only needs the worth, and the mats that the moves turn.
import ./board { Mat }
import ./edits { Edits }
import ./record { Entry }

pub type Ruling =
  | foul(Entry)  // The first illegal move.
  | fair(missed_wins: List<Entry>, edits: Edits)

pub fn turned_by(entries: [Entry]) -> List<Mat> {
  entries.flat_map(entry => copy entry.move.corners()[..])
}

// `first_up` has to have each mat that the moves turn, if it starts face up.
pub fn replay(entries: [Entry], take first_up: Set<Mat>, first_worth: u32) -> Ruling {
  var face_up = first_up, worth = first_worth, missed_wins = List<Entry>()
  for entry in entries {
    move = entry.move
    if not move.is_rectangle() or not face_up.has(move.far) { return :foul(entry) }

    could_win = worth != 0
    for mat in move.corners() {
      if not face_up.swap_remove(mat) { face_up.add(mat) }
      worth ^= mat.worth()
    }

    if could_win and worth != 0 { missed_wins.push(entry) }
  }

  :fair(missed_wins, Edits.of(turned_by(entries), face_up, first_worth ^ worth))
}
