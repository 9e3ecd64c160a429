// Finds the lines that leave a count in doubt, and the totals that each one affects.
import ./board { Account, Figure, Stand, Step }
import ./rules
import ./sheet { Entry }

pub type Change = handover | class | reset

pub type Fault =
  | unread(Change)  // A change was made with no reading.
  | drop(from: Figure, to: Figure)
  | rise_while_vacant(from: Figure, to: Figure)
  | no_closing_reading

pub data Problem { line: Int, stand: Int, fault: Fault, affected: List<Account> }

pub spec fn points_to(found: [Problem], entries: [Entry], at: Int) -> Bool {
  0 <= at < entries.size and any problem in found { problem.line == entries[at].line }
}

pub spec fn affects(found: [Problem], account: Account) -> Bool {
  any problem in found { problem.affected.has(account) }
}

// A reported drop or unread change is really there, on the line that's given.
pub spec fn is_real(problem: Problem, entries: [Entry]) -> Bool {
  match problem.fault {
    :drop(_, _) => any at, entry in entries {
      entry.line == problem.line and rules.is_drop(entries, at)
    }
    :unread(_) => any at, entry in entries {
      entry.line == problem.line and rules.is_unread_change(entries, at)
    }
    :rise_while_vacant(_, _) | :no_closing_reading => true
  }
}

// Returns the problems in the order of their lines.
pub fn find(steps: [Step], last_run_line: Int, entries: ProofOnly<[Entry]>) -> List<Problem> {
  proved require board.is_replay(steps, entries)
  claim every problem in result { is_real(problem, entries) }
  claim every at in 0..steps.size {
    if rules.is_drop(entries, at) or rules.is_unread_change(entries, at) {
      points_to(result, entries, at)
    }
  }

  claim every at in 0..steps.size {
    every account: Account {
      if rules.puts_in_doubt(entries, at, account) { affects(result, account) }
    }
  }

  reliance = Reliance.of(steps)
  found = steps.filter_map(step => unread_problem(step) else counter_problem(step, reliance))
  unclosed = final_stands(steps)
    .filter_map((number, stand) => { closing_problem(number, stand, last_run_line) })

  (found + unclosed).sorted_by(problem => problem.line)
}

// The sheep on either side of an unread change can't be told apart, unless a reset gives those
// after it a fresh start.
fn unread_problem(step: Step) -> Problem? {
  change = try unread_change(step)
  var affected = List<Account>()
  if step.before.account() is some(account) { affected.push(account) }
  if step.record.reset_to is none and step.after.account() is some(account) {
    affected.push(account)
  }

  Problem { line: step.line, stand: step.record.stand, fault: :unread(change), affected }
}

fn unread_change(step: Step) -> Change? {
  if step.record.reading is not none { return none }

  is_handover = step.before.shearer != step.after.shearer
  is_reset = step.record.reset_to is not none

  // A vacant stand has no count to close, so only a newcomer needs a figure to start from.
  if step.before.shearer is none {
    return if is_handover and not is_reset { :handover } else { none }
  }

  if is_handover { return :handover }
  if step.before.class != step.after.class { return :class }
  if is_reset { :reset } else { none }
}

// When two figures disagree, either may be the wrong one, so whatever relies on them is affected.
fn counter_problem(step: Step, reliance: Reliance) -> Problem? {
  last = try step.before.counter
  reading = try step.reading
  fault: Fault = if reading.value < last.value {
    :drop(last, reading)
  } else if reading.value > last.value and not step.before.was_held {
    :rise_while_vacant(last, reading)
  } else {
    return none
  }

  affected = reliance.accounts(last) + reliance.accounts(reading)
  Problem { line: step.line, stand: step.record.stand, fault, affected }
}

// A stand that's still held when the sheet ends has to have been read since its last change, and in
// the last run. Otherwise its total would be short, with nothing to show for it.
fn closing_problem(number: Int, stand: Stand, last_run_line: Int) -> Problem? {
  account = try stand.account()
  opened_line = max(stand.changed_line, last_run_line)
  if stand.read_line > opened_line { return none }

  Problem { line: opened_line, stand: number, fault: :no_closing_reading, affected: [account] }
}

fn final_stands(steps: [Step]) -> Map<Int, Stand> {
  Map.of(steps, step => (step.record.stand, step.after))
}

// The accounts whose totals are worked out from each figure.
type Reliance { by_figure: Map<Figure, List<Account>> = Map() }

spec fn Reliance.covers(self, step: Step) -> Bool {
  account = step.before.account() else return true
  figure = step.before.counter else return true
  @accounts(figure).has(account)
}

fn Reliance.of(steps: [Step]) -> Reliance {
  claim every step in steps { result.covers(step) }

  var reliance = Reliance {}
  for at, step in steps {
    invariant every earlier in steps[..at] { reliance.covers(earlier) }

    account = step.before.account() else continue
    if step.before.counter is some(figure) { reliance.add(figure, account) }
    if step.reading is some(figure) { reliance.add(figure, account) }
  }

  reliance
}

fn Reliance.add(edit self, figure: Figure, account: Account) {
  edit accounts = @by_figure.get_or_insert(figure, [])
  if accounts.last() != account { accounts.push(account) }
}

fn Reliance.accounts(self, figure: Figure) -> List<Account> { @by_figure.get(figure) else [] }
