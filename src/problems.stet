// Finds the lines that leave a count in doubt, and the totals that each one affects.
import ./board { Account, Step }

pub type Change = handover | class | reset

pub type Fault =
  | unread(Change)  // A change was made with no reading.

pub data Problem { line: Int, stand: Int, fault: Fault, affected: List<Account> }

// Returns the problems in the order of their lines.
pub fn find(steps: [Step]) -> List<Problem> { steps.filter_map(step => unread_problem(step)) }

// The sheep on either side of an unread change can't be told apart, unless a reset gives those
// after it a fresh start.
fn unread_problem(step: Step) -> Problem? {
  change = try unread_change(step)
  var affected = List<Account>()
  if step.before.account() is some(account) { affected.push(account) }
  if step.record.reset_to is none and step.after.account() is some(account) {
    affected.push(account)
  }

  Problem { line: step.line, stand: step.record.stand, fault: :unread(change), affected }
}

fn unread_change(step: Step) -> Change? {
  if step.record.reading is not none { return none }

  is_handover = step.before.shearer != step.after.shearer
  is_reset = step.record.reset_to is not none

  // A vacant stand has no count to close, so only a newcomer needs a figure to start from.
  if step.before.shearer is none {
    return if is_handover and not is_reset { :handover } else { none }
  }

  if is_handover { return :handover }
  if step.before.class != step.after.class { return :class }
  if is_reset { :reset } else { none }
}
