// Finds the mistakes that refuse a sheet whose lines can all be understood.
import ./board { Step }
import ./roster
import ./rules
import ./sheet { Entry }
import ./text_file { Mistake }

// Returns the mistakes in the order of their lines. On one line, a missing class comes first.
pub fn find(steps: [Step], entries: [Entry]) -> List<Mistake> {
  proved require board.is_replay(steps, entries)
  claim result.is_empty() == rules.has_no_mistake(entries)
  claim every mistake in result { rules.is_mistaken_line(entries, mistake.line) }

  found = step_mistakes(steps, proof_only(entries))
    + roster.unfinished_moves(steps, proof_only(entries))
    + lone_lines(entries)
  found.sorted_by(mistake => mistake.line)
}

// Finds the missing classes and the doubled resets, in one pass since a sheet may be long.
fn step_mistakes(steps: [Step], entries: ProofOnly<[Entry]>) -> List<Mistake> {
  proved require board.is_replay(steps, entries)
  claim every mistake in result {
    any at, entry in entries {
      entry.line == mistake.line
        and (rules.is_missing_class(entries, at) or rules.is_doubled_reset(entries, at))
    }
  }

  claim every at, entry in entries {
    if rules.is_missing_class(entries, at) or rules.is_doubled_reset(entries, at) {
      any mistake in result { mistake.line == entry.line }
    }
  }

  // The position of each stand's last step in the current run.
  var latest = Map<Int, Int>(), mistakes = List<Mistake>()
  for at, step in steps {
    invariant every stand: Int { latest.get(stand) == rules.last_in_run(entries[..at], stand) }

    if missing_class(step) is some(mistake) { mistakes.push(mistake) }

    if step.opens_run { latest = Map() }
    if latest.get(step.record.stand) is some(previous) and repeats_reset(step, steps[previous]) {
      mistakes.push(doubled_reset(step, steps[previous]))
    }

    latest[step.record.stand] = at
  }

  mistakes
}

fn missing_class(step: Step) -> Mistake? {
  shearer = try step.after.shearer
  if step.after.class is not none or step.before.shearer == shearer { return none }

  reason = "{shearer} takes stand {step.record.stand}, which has no class yet: "
    + "add one, as in \", class ewes\""
  Mistake { line: step.line, reason }
}

fn repeats_reset(step: Step, previous: Step) -> Bool {
  (some(reading), some(to)) = (step.record.reading, step.record.reset_to) else return false
  reading > to
    and previous.record.reading == reading
    and previous.record.reset_to == to
    and step.after.shearer == step.before.shearer
    and step.after.class == step.before.class
}

fn doubled_reset(step: Step, previous: Step) -> Mistake {
  reason = "stand {step.record.stand} repeats the reading and reset of line {previous.line}, "
    + "so its sheep would be counted twice: remove one, or show a real repeat by a plain reading "
    + "between the two"
  Mistake { line: step.line, reason }
}

fn lone_lines(entries: [Entry]) -> List<Mistake> {
  claim every mistake in result {
    any at, entry in entries {
      entry.line == mistake.line and rules.is_lone_line(entries, at)
    }
  }

  claim every at, entry in entries {
    if rules.is_lone_line(entries, at) {
      any mistake in result { mistake.line == entry.line }
    }
  }

  several = stands_with_several_lines(entries)
  var mistakes = List<Mistake>()
  for entry in entries {
    stand = entry.record.stand
    if entry.record.holder is :shearer(_) or several.has(stand) { continue }

    reason = "stand {stand} has no other line, and this one names no shearer: "
      + "check the stand's number, or say who holds it"
    mistakes.push(Mistake { line: entry.line, reason })
  }

  mistakes
}

fn stands_with_several_lines(entries: [Entry]) -> Set<Int> {
  claim every at, entry in entries {
    result.has(entry.record.stand) != rules.is_only_line(entries, at)
  }

  var seen = Set<Int>(), several = Set<Int>()
  for done, entry in entries {
    invariant every stand: Int {
      seen.has(stand) == any at in 0..done { entries[at].record.stand == stand }
    }

    invariant every stand: Int {
      several.has(stand) == any at in 0..done {
        entries[at].record.stand == stand
          and any other in 0..at { entries[other].record.stand == stand }
      }
    }

    if not seen.add(entry.record.stand) { _ = several.add(entry.record.stand) }
  }

  several
}

// No sheep go uncredited for want of a class.
pub proof fn held_stand_has_class(entries: [Entry], at: Int, stand: Int) {
  require rules.has_no_mistake(entries) and 0 <= at <= entries.size
  require rules.shearer_on(entries[..at], stand) is not none
  claim rules.class_on(entries[..at], stand) is not none
  decreases at

  if rules.shearer_on(entries[..at - 1], stand) is not none {
    held_stand_has_class(entries, at - 1, stand)
  }
}
