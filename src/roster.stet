// Checks that a sheet says who is at each stand, and what they're shearing.
import ./board { Step }
import ./sheet { Mistake }

// A shearer has taken one stand, and the sheet has yet to take them off another. This is the state
// between the two lines of a swap.
data Move { line: Int, from: Int, to: Int }

type Roster {
  stands: Map<Text, Int> = Map(),  // The stand that each shearer took last, until they leave it.
  moves: Map<Text, Move> = Map(),
  mistakes: List<Mistake> = [],
}

// Returns the mistakes in the order of their lines.
pub fn mistakes(steps: [Step]) -> List<Mistake> {
  var roster = Roster {}
  for step in steps {
    if step.before.shearer is some(shearer) { roster.follow_holder(shearer, step) }
    if step.after.shearer is some(shearer) and step.before.shearer != shearer {
      roster.arrive(shearer, step)
    }
  }

  (roster.mistakes + roster.moves.map(unfinished)).sorted_by(mistake => mistake.line)
}

// Takes note of a line about a stand that the shearer holds.
fn Roster.follow_holder(edit self, shearer: Str, step: Step) {
  stand = step.record.stand
  is_leaving = step.after.shearer != shearer
  if is_leaving and @stands.get(shearer) == stand { _ = @stands.swap_remove(shearer) }

  move = @moves.get(shearer) else return
  if stand != move.from and stand != move.to { return }
  if not (is_leaving and stand == move.from) { @mistakes.push(unfinished(shearer, move)) }
  _ = @moves.swap_remove(shearer)
}

fn Roster.arrive(edit self, shearer: Str, step: Step) {
  stand = step.record.stand
  if step.after.class is none {
    reason =
      "{shearer} takes stand {stand}, which has no class yet: add one, as in \", class ewes\""
    @mistakes.push(Mistake { line: step.line, reason })
  }

  if @stands.get(shearer) is some(from) {
    if @moves.get(shearer) is some(earlier) { @mistakes.push(unfinished(shearer, earlier)) }
    @moves[shearer] = Move { line: step.line, from, to: stand }
  }

  @stands[shearer] = stand
}

fn unfinished(shearer: Str, move: Move) -> Mistake {
  reason = "{shearer} takes stand {move.to} but is left on stand {move.from} too: "
    + "the next line about either stand must hand over or vacate stand {move.from}"
  Mistake { line: move.line, reason }
}
