// Follows which stand each shearer holds, to find the moves that leave somebody on two.
import ./board { Step }
import ./rules
import ./sheet { Entry }
import ./text_file { Mistake }

// A shearer has taken one stand, and the sheet has yet to take them off another. This is the state
// between the two lines of a swap.
data Move { line: Int, from: Int, to: Int }

type Roster {
  stands: Map<Text, Int> = Map(),  // The stand that each shearer took last, until they leave it.
  moves: Map<Text, Move> = Map(),
  mistakes: List<Mistake> = [],
}

// What the roster says is so after the first `at` entries. Each of its mistakes is real, and so is
// the one that a move will be if it isn't finished.
spec fn Roster.is_true(self, entries: [Entry], at: Int) -> Bool {
  0 <= at <= entries.size
    and (every mistake in @mistakes { rules.is_unfinished_move_line(entries, mistake.line) })
    and (every shearer, stand in @stands { rules.shearer_on(entries[..at], stand) == shearer })
    and (every shearer, move in @moves {
      move.from != move.to
        and @stands.get(shearer) == move.to
        and rules.shearer_on(entries[..at], move.from) == shearer
        and (will_finish(entries, at, shearer, move)
          or rules.is_unfinished_move_line(entries, move.line))
    })
}

// Until it finds a mistake, the roster knows of every stand that anybody holds.
spec fn Roster.knows_every_holder(self, entries: [Entry], at: Int) -> Bool {
  0 <= at <= entries.size and every stand: Int {
    if @mistakes.is_empty() and rules.shearer_on(entries[..at], stand) is some(shearer) {
      @stands.get(shearer) == stand or @moves.get(shearer)?.from == stand
    }
  }
}

// The roster has no mistakes, and none of its moves will turn into one.
spec fn Roster.is_clear(self, entries: [Entry], at: Int) -> Bool {
  @mistakes.is_empty() and every shearer, move in @moves { will_finish(entries, at, shearer, move) }
}

spec fn will_finish(entries: [Entry], at: Int, shearer: Text, move: Move) -> Bool {
  rules.is_move_finished(entries, at, shearer, move.from, move.to)
}

pub fn unfinished_moves(steps: [Step], entries: ProofOnly<[Entry]>) -> List<Mistake> {
  proved require board.is_replay(steps, entries)
  claim result.is_empty()
    == every at in 0..entries.size { not rules.is_unfinished_move(entries, at) }
  claim every mistake in result { rules.is_unfinished_move_line(entries, mistake.line) }

  var roster = Roster {}
  for at, step in steps {
    invariant roster.is_true(entries, at) and roster.knows_every_holder(entries, at)
    invariant if roster.is_clear(entries, at) {
      every earlier in 0..at { not rules.is_unfinished_move(entries, earlier) }
    }

    roster.follow(step, entries, proof_only(at))
  }

  roster.mistakes + roster.moves.map(unfinished)
}

fn Roster.follow(edit self, step: Step, entries: ProofOnly<[Entry]>, at: ProofOnly<Int>) {
  proved require board.is_step_at(step, entries, at)
  proved require @is_true(entries, at) and @knows_every_holder(entries, at)
  claim @is_true(entries, at + 1)
  claim @knows_every_holder(entries, at + 1)
  claim if @is_clear(entries, at + 1) { (old self).is_clear(entries, at) }
  claim if @is_clear(entries, at + 1) { not rules.is_unfinished_move(entries, at) }

  if step.opens_run { @start_run() }
  if step.before.shearer is some(shearer) { @follow_holder(shearer, step) }
  if step.after.shearer is some(shearer) and step.before.shearer != shearer {
    @arrive(shearer, step)
  }
}

// It's now too late to finish any move that's open.
fn Roster.start_run(edit self) {
  @mistakes.append(@moves.map(unfinished))
  @moves = Map()
}

// Takes note of a line about a stand that the shearer holds.
fn Roster.follow_holder(edit self, shearer: Str, step: Step) {
  stand = step.record.stand
  is_leaving = step.after.shearer != shearer
  if is_leaving and @stands.get(shearer) == stand { _ = @stands.swap_remove(shearer) }

  move = @moves.get(shearer) else return
  if stand != move.from and stand != move.to { return }
  if not (is_leaving and stand == move.from) { @mistakes.push(unfinished(shearer, move)) }
  _ = @moves.swap_remove(shearer)
}

fn Roster.arrive(edit self, shearer: Str, step: Step) {
  stand = step.record.stand
  if @stands.get(shearer) is some(from) {
    if @moves.get(shearer) is some(earlier) { @mistakes.push(unfinished(shearer, earlier)) }
    @moves[shearer] = Move { line: step.line, from, to: stand }
  }

  @stands[shearer] = stand
}

fn unfinished(shearer: Str, move: Move) -> Mistake {
  reason = "{shearer} takes stand {move.to} but is left on stand {move.from} too: "
    + "the next line about either stand must hand over or vacate stand {move.from} "
    + "before the next run starts"
  Mistake { line: move.line, reason }
}

// While a shearer has two stands, a line about one of them takes them off it, no run starts, and
// the sheet doesn't end. Until that line they're credited at both.
pub proof fn nobody_is_left_on_two_stands(
  entries: [Entry],
  at: Int,
  shearer: Text,
  one: Int,
  other: Int,
) {
  require rules.has_no_mistake(entries) and holds_both(entries, at, shearer, one, other)
  claim at < entries.size and not entries[at].opens_run
  claim if entries.get(at)?.record.stand == one {
    rules.shearer_on(entries[..at + 1], one) != shearer
  }

  two_stands_are_a_move(entries, at, shearer, one, other)
}

pub proof fn runs_start_with_one_stand_each(entries: [Entry], at: Int) {
  require rules.has_no_mistake(entries) and 0 <= at <= entries.size
  require at == entries.size or entries[at].opens_run
  claim rules.has_one_stand_each(entries[..at])

  prove every one: Int {
    every other: Int {
      if one != other and rules.shearer_on(entries[..at], one) is some(shearer) {
        rules.shearer_on(entries[..at], other) != shearer
      }
    }
  } by {
    if rules.shearer_on(entries[..at], one) is some(shearer)
        and holds_both(entries, at, shearer, one, other) {
      nobody_is_left_on_two_stands(entries, at, shearer, one, other)
    }
  }
}

spec fn holds_both(entries: [Entry], at: Int, shearer: Text, one: Int, other: Int) -> Bool {
  0 <= at <= entries.size
    and one != other
    and rules.shearer_on(entries[..at], one) == shearer
    and rules.shearer_on(entries[..at], other) == shearer
}

proof fn two_stands_are_a_move(entries: [Entry], at: Int, shearer: Text, one: Int, other: Int) {
  require rules.has_no_mistake(entries) and holds_both(entries, at, shearer, one, other)
  claim rules.is_move_finished(entries, at, shearer, one, other)
    or rules.is_move_finished(entries, at, shearer, other, one)
  decreases at

  if holds_both(entries, at - 1, shearer, one, other) {
    two_stands_are_a_move(entries, at - 1, shearer, one, other)
  }
}
