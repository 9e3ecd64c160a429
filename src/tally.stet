// Credits each rise in a counter to an account.
import ./board { Account, Step }

// Totals are wider than readings, since resets let them grow past any one reading.
pub fn count_heads(steps: [Step]) -> Map<Account, i128> {
  var heads = Map<Account, i128>()
  for step in steps {
    account = step.before.account() else continue
    heads.get_or_insert(account, 0) += rise(step)
  }

  heads
}

// Returns how far the step's reading is above the counter's last figure.
fn rise(step: Step) -> Int {
  (some(last), some(reading)) = (step.before.counter, step.record.reading) else return 0
  if reading > last { reading - last } else { 0 }
}
