// What an undo promises. It's stated by counting steps, so that a mistake in `standing_in` can't
// hide one in the referee.
import ./board { Mat }
import ./game { Report }
import ./record { RecordedMove, Step, standing_in }
import ./referee { was_legal }
import ./search { Limit }

// Whether these steps take back all of their own moves, and no earlier one.
pub spec fn cancel_out(steps: [Step]) -> Bool { never_go_behind(steps) and moves_ahead(steps) == 0 }

spec fn never_go_behind(steps: [Step]) -> Bool {
  every count in 0..=steps.size { moves_ahead(steps[..count]) >= 0 }
}

spec fn moves_ahead(steps: [Step]) -> Int {
  steps.count(step => step is :move(_)) - steps.count(step => step is :undo)
}

// A move and its undo cancel out, along with any moves that were taken back between them.
pub proof fn cancels_its_move(recorded: RecordedMove, between: [Step]) {
  require cancel_out(between)

  spec steps = [Step.move(recorded)] + between + [Step.undo]
  claim cancel_out(steps)

  prove every count in 1..steps.size {
    steps[..count] == [Step.move(recorded)] + between[..count - 1]
  }
}

// Unless a foul is called, I'm told after an undo just what I was told before its move.
pub proof fn restores_report(
  start: [Mat],
  steps: [Step],
  later: [Step],
  limit: Limit,
  report: Report,
  later_report: Report,
) {
  require cancel_out(later)
  require report.is_right(start, steps, limit), later_report.is_right(start, steps + later, limit)
  require later_report is not :foul(_)
  claim later_report == report

  keeps_earlier_moves(steps, later)
  prove standing_in(steps + later) == standing_in(steps)

  // No foul is called in the longer game, so there was none in the shorter one.
  prove every at in 0..steps.size { was_legal(start, steps, at) } by {
    prove was_legal(start, steps + later, at)
    prove (steps + later)[..at] == steps[..at]
  }

  prove report is not :foul(_)
}

proof fn keeps_earlier_moves(steps: [Step], later: [Step]) {
  require never_go_behind(later)
  decreases later.size

  spec (before, after) = (standing_in(steps), standing_in(steps + later))
  claim after.size == before.size + moves_ahead(later), after.size >= before.size
  claim after[..before.size] == before

  if later.last() is some(last) {
    earlier = later[..later.size - 1]
    keeps_earlier_moves(steps, earlier)
    prove (steps + later)[..steps.size + earlier.size] == steps + earlier
  }
}
