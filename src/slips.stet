// Finds the lines that are taken for slips of the pen, since they'd give a wrong total in silence.
import ./board { Step }
import ./rules
import ./sheet { Entry, Mistake }

pub fn doubled_resets(steps: [Step], entries: ProofOnly<[Entry]>) -> List<Mistake> {
  proved require board.is_replay(steps, entries)
  claim every mistake in result {
    any at, entry in entries {
      entry.line == mistake.line and rules.is_doubled_reset(entries, at)
    }
  }

  claim every at, entry in entries {
    if rules.is_doubled_reset(entries, at) {
      any mistake in result { mistake.line == entry.line }
    }
  }

  // The position of each stand's last step in the current run.
  var latest = Map<Int, Int>(), mistakes = List<Mistake>()
  for at, step in steps {
    invariant every stand: Int { latest.get(stand) == rules.last_in_run(entries[..at], stand) }

    if step.opens_run { latest = Map() }
    if latest.get(step.record.stand) is some(previous) and repeats_reset(step, steps[previous]) {
      mistakes.push(doubled_reset(step, steps[previous]))
    }

    latest[step.record.stand] = at
  }

  mistakes
}

fn repeats_reset(step: Step, previous: Step) -> Bool {
  (some(reading), some(to)) = (step.record.reading, step.record.reset_to) else return false
  reading > to
    and previous.record.reading == reading
    and previous.record.reset_to == to
    and step.after.shearer == step.before.shearer
    and step.after.class == step.before.class
}

fn doubled_reset(step: Step, previous: Step) -> Mistake {
  reason = "stand {step.record.stand} repeats the reading and reset of line {previous.line}, "
    + "so its sheep would be counted twice: remove one, or show a real repeat by a plain reading "
    + "between the two"
  Mistake { line: step.line, reason }
}
