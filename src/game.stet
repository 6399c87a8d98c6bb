// All that the player is told of a game, from its starting position and its record.
import ./answer { Answer }
import ./board { Summary }
import ./record { Entry }
import ./referee
import ./search { Limit }
import ./start { Start }

pub type Report =
  | no_record(Answer)
  | foul(Entry)
  | their_turn(missed_wins: List<Entry>, summary: Summary)
  | my_turn(missed_wins: List<Entry>, answer: Answer, has_begun: Bool)

pub fn follow(take start: Start, entries: [Entry], limit: Limit) -> Report {
  first_up = start.among(Set.of(referee.turned_by(entries)))
  match referee.replay(entries, first_up, start.worth()) {
    :foul(entry) => :foul(entry)
    :fair(missed_wins, edits) => if entries.last()?.side == :me {
      :their_turn(missed_wins, start.summary(edits))
    } else {
      :my_turn(missed_wins, start.answer(limit, edits), not entries.is_empty())
    }
  }
}
