// Finds the lines that leave a count in doubt, and the totals that each one affects.
import ./board { Account, Figure, Stand, Step }
import ./rules
import ./sheet { Entry, Sheet }

pub type Change = handover | class | reset

pub type Fault =
  | unread(Change)  // A change was made with no reading.
  | drop(from: Figure, to: Figure)
  | rise_while_vacant(from: Figure, to: Figure)
  | no_closing_reading

pub data Problem { line: Int, stand: Int, fault: Fault, affected: List<Account> }

// The problem gives the entry's line and stand, says what's wrong there, and names just the totals
// that it puts in doubt.
pub spec fn describes(problem: Problem, entries: [Entry], at: Int) -> Bool {
  opaque
  0 <= at < entries.size
    and problem.line == entries[at].line
    and problem.stand == entries[at].record.stand
    and is_fault_at(problem.fault, entries, at)
    and every account: Account {
      problem.affected.has(account) == rules.puts_in_doubt(entries, at, account)
    }
}

spec fn is_fault_at(fault: Fault, entries: [Entry], at: Int) -> Bool {
  if not (0 <= at < entries.size) { return false }
  stand = entries[at].record.stand
  last = rules.figure_on(entries[..at], stand)
  reading = rules.figure_read(last, entries[at])
  change: Change = if rules.shearer_on(entries[..at], stand)
      != rules.shearer_on(entries[..at + 1], stand) {
    :handover
  } else if rules.class_on(entries[..at], stand) != rules.class_on(entries[..at + 1], stand) {
    :class
  } else {
    :reset
  }

  match fault {
    :unread(named) => rules.is_unread_change(entries, at) and named == change
    :drop(from, to) => rules.is_drop(entries, at) and last == from and reading == to
    :rise_while_vacant(from, to) =>
      rules.is_vacant_rise(entries, at) and last == from and reading == to
    :no_closing_reading => false
  }
}

pub spec fn points_to(found: [Problem], entries: [Entry], at: Int) -> Bool {
  any problem in found { describes(problem, entries, at) }
}

pub spec fn affects(found: [Problem], account: Account) -> Bool {
  any problem in found { problem.affected.has(account) }
}

// The problem says that its stand lacks a closing reading, as it does, and names just the total
// that was running there.
pub spec fn describes_unclosed(problem: Problem, written: Sheet) -> Bool {
  opaque
  problem.fault is :no_closing_reading
    and rules.is_unclosed(written, problem.stand)
    and problem.line == rules.opened_line(written, problem.stand)
    and every account: Account {
      problem.affected.has(account) == rules.is_working(written.entries, problem.stand, account)
    }
}

pub spec fn points_to_unclosed(found: [Problem], written: Sheet, stand: Int) -> Bool {
  any problem in found {
    problem.stand == stand and describes_unclosed(problem, written)
  }
}

// A reported problem is really there, just as it's described.
pub spec fn is_real(problem: Problem, written: Sheet) -> Bool {
  describes_unclosed(problem, written)
    or any at in 0..written.entries.size { describes(problem, written.entries, at) }
}

pub proof fn names_only_its_own_stand(problem: Problem, written: Sheet, account: Account) {
  require is_real(problem, written) and problem.affected.has(account)
  claim rules.has_worked(written.entries, problem.stand, account)

  prove every at in 0..written.entries.size {
    if describes(problem, written.entries, at) {
      rules.has_worked(written.entries, problem.stand, account)
    }
  } by {
    rules.doubt_stays_on_its_stand(written.entries, at, account)
  }
}

// Returns the problems in the order of their lines.
pub fn find(steps: [Step], written: Sheet) -> List<Problem> {
  proved require board.is_replay(steps, written.entries)
  claim every problem in result { is_real(problem, written) }
  claim every at in 0..written.entries.size {
    if rules.is_faulty(written.entries, at) { points_to(result, written.entries, at) }
  }

  claim every stand: Int {
    if rules.is_unclosed(written, stand) { points_to_unclosed(result, written, stand) }
  }

  found = step_problems(steps, proof_only(written.entries)) + closing_problems(steps, written)
  found.sorted_by(problem => problem.line)
}

fn step_problems(steps: [Step], entries: ProofOnly<[Entry]>) -> List<Problem> {
  proved require board.is_replay(steps, entries)
  claim every problem in result {
    any at in 0..entries.size { describes(problem, entries, at) }
  }

  claim every at in 0..entries.size {
    if rules.is_faulty(entries, at) { points_to(result, entries, at) }
  }

  reliance = Reliance.of(steps, entries)
  var found = List<Problem>()
  for at, step in steps {
    if step_problem(step, reliance, entries, proof_only(at)) is some(problem) {
      found.push(problem)
    }
  }

  found
}

fn step_problem(
  step: Step,
  reliance: Reliance,
  entries: ProofOnly<[Entry]>,
  at: ProofOnly<Int>,
) -> Problem? {
  proved require board.is_step_at(step, entries, at) and reliance.is_right_for(entries)
  claim (result is not none) == rules.is_faulty(entries, at)
  claim if result is some(problem) { describes(problem, entries, at) }

  unread_problem(step) else counter_problem(step, reliance)
}

// The sheep on either side of an unread change can't be told apart, unless a reset gives those
// after it a fresh start.
fn unread_problem(step: Step) -> Problem? {
  change = try unread_change(step)
  var affected = List<Account>()
  if step.before.account() is some(account) { affected.push(account) }
  if step.record.reset_to is none and step.after.account() is some(account) {
    affected.push(account)
  }

  Problem { line: step.line, stand: step.record.stand, fault: :unread(change), affected }
}

fn unread_change(step: Step) -> Change? {
  if step.record.reading is not none { return none }

  is_handover = step.before.shearer != step.after.shearer
  is_reset = step.record.reset_to is not none

  // A vacant stand has no count to close, so only a newcomer needs a figure to start from.
  if step.before.shearer is none {
    return if is_handover and not is_reset { :handover } else { none }
  }

  if is_handover { return :handover }
  if step.before.class != step.after.class { return :class }
  if is_reset { :reset } else { none }
}

// When two figures disagree, either may be the wrong one, so whatever relies on them is affected.
fn counter_problem(step: Step, reliance: Reliance) -> Problem? {
  last = try step.before.counter
  reading = try step.reading
  fault: Fault = if reading.value < last.value {
    :drop(last, reading)
  } else if reading.value > last.value and not step.before.was_held {
    :rise_while_vacant(last, reading)
  } else {
    return none
  }

  affected = reliance.accounts(last) + reliance.accounts(reading)
  Problem { line: step.line, stand: step.record.stand, fault, affected }
}

fn closing_problems(steps: [Step], written: Sheet) -> List<Problem> {
  proved require board.is_replay(steps, written.entries)
  claim every problem in result { describes_unclosed(problem, written) }
  claim every stand: Int {
    if rules.is_unclosed(written, stand) { points_to_unclosed(result, written, stand) }
  }

  final_stands(steps, proof_only(written.entries))
    .filter_map((number, stand) => closing_problem(number, stand, written))
}

// A stand that's still held when the sheet ends has to have been read since its last change, and in
// the last run. Otherwise its total would be short, with nothing to show for it.
fn closing_problem(number: Int, stand: Stand, written: Sheet) -> Problem? {
  proved require board.is_left_by(stand, written.entries, number)
  claim (result is not none) == rules.is_unclosed(written, number)
  claim if result is some(problem) {
    problem.stand == number and describes_unclosed(problem, written)
  }

  account = try stand.account()
  opened_line = max(stand.changed_line, written.last_run_line)
  proof board.last_reading_is_latest(written.entries, number, opened_line)
  if stand.read_line > opened_line { return none }

  Problem { line: opened_line, stand: number, fault: :no_closing_reading, affected: [account] }
}

fn final_stands(steps: [Step], entries: ProofOnly<[Entry]>) -> Map<Int, Stand> {
  proved require board.is_replay(steps, entries)
  claim every number: Int {
    board.is_left_by(result.get(number) else Stand {}, entries, number)
  }

  var stands = Map<Int, Stand>()
  for at, step in steps {
    invariant every number: Int {
      board.is_left_by(stands.get(number) else Stand {}, entries[..at], number)
    }

    stands[step.record.stand] = step.after
  }

  stands
}

// The accounts whose totals are worked out from each figure.
type Reliance { by_figure: Map<Figure, List<Account>> = Map() }

spec fn uses_figure(step: Step, account: Account, figure: Figure) -> Bool {
  step.before.shearer == account.shearer
    and step.before.class == account.class
    and (step.before.counter == figure or step.reading == figure)
}

spec fn Reliance.lists(self, figure: Figure, account: Account) -> Bool {
  @by_figure.get(figure) is some(accounts) and accounts.has(account)
}

spec fn Reliance.is_right_for(self, entries: [Entry]) -> Bool {
  every figure: Figure {
    every account: Account {
      @lists(figure, account) == rules.relies_on(entries, account, figure)
    }
  }
}

fn Reliance.of(steps: [Step], entries: ProofOnly<[Entry]>) -> Reliance {
  proved require board.is_replay(steps, entries)
  claim result.is_right_for(entries)

  var reliance = Reliance {}
  for at, step in steps {
    invariant every figure: Figure {
      every each: Account {
        reliance.lists(figure, each) == any i in 0..at { uses_figure(steps[i], each, figure) }
      }
    }

    account = step.before.account() else continue
    if step.before.counter is some(figure) { reliance.add(figure, account) }
    if step.reading is some(figure) { reliance.add(figure, account) }
  }

  reliance
}

fn Reliance.add(edit self, figure: Figure, account: Account) {
  edit accounts = @by_figure.get_or_insert(figure, [])
  if accounts.last() != account { accounts.push(account) }
}

fn Reliance.accounts(self, figure: Figure) -> List<Account> { @by_figure.get(figure) else [] }
