// What a sheet means, for the claims to refer to. These look back through the entries each time,
// and share no code with the tally.
import ./board { Account }
import ./sheet { Entry }

// Who holds the stand once these entries have happened.
pub spec fn shearer_on(entries: [Entry], stand: Int) -> Text? {
  last = entries.last() else return none
  if last.record.stand == stand and last.record.holder is :shearer(name) { return name }
  if last.record.stand == stand and last.record.holder is :vacant { return none }
  shearer_on(entries[..entries.size - 1], stand)
}

pub spec fn class_on(entries: [Entry], stand: Int) -> Text? {
  last = entries.last() else return none
  if last.record.stand == stand and last.record.class is some(name) { return name }
  class_on(entries[..entries.size - 1], stand)
}

// What the stand's counter was last read at or reset to.
pub spec fn counter_on(entries: [Entry], stand: Int) -> Int? {
  last = entries.last() else return none
  if last.record.stand == stand and last.record.reset_to is some(value) { return value }
  if last.record.stand == stand and last.record.reading is some(value) { return value }
  counter_on(entries[..entries.size - 1], stand)
}

pub spec fn is_working(entries: [Entry], stand: Int, account: Account) -> Bool {
  shearer_on(entries, stand) == account.shearer and class_on(entries, stand) == account.class
}

// How far the entry finds its counter to have moved since the earlier ones. A drop is negative.
pub spec fn movement(earlier: [Entry], entry: Entry) -> Int {
  reading = entry.record.reading else return 0
  counter = counter_on(earlier, entry.record.stand) else return 0
  reading - counter
}

// The sum of the rises that came while the account's shearer and class were on the stand.
pub spec fn earned(entries: [Entry], account: Account) -> Int {
  last = entries.last() else return 0
  earlier = entries[..entries.size - 1]
  is_theirs = is_working(earlier, last.record.stand, account)
  earned(earlier, account) + if is_theirs { max(movement(earlier, last), 0) } else { 0 }
}

// The sum of the rises at stands that had a shearer and a class, whoever and whichever they were.
pub spec fn shorn(entries: [Entry]) -> Int {
  last = entries.last() else return 0
  earlier = entries[..entries.size - 1]
  stand = last.record.stand
  is_worked = shearer_on(earlier, stand) is not none and class_on(earlier, stand) is not none
  shorn(earlier) + if is_worked { max(movement(earlier, last), 0) } else { 0 }
}
