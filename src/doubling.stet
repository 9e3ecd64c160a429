// Proves that writing a line twice in a row never turns a total into another number.
import ./board { Account }
import ./rules
import ./sheet { Entry, Sheet }
import ./tally

// The records are the same, except that the one at `at` is followed by a copy, in the same run.
spec fn is_doubled(plain: [Entry], doubled: [Entry], at: Int) -> Bool {
  0 <= at < plain.size
    and doubled.size == plain.size + 1
    and (every each in 0..=at { doubled[each].record == plain[each].record })
    and (every each in at..plain.size { doubled[each + 1].record == plain[each].record })
    and not doubled[at + 1].opens_run
}

// The copy may get the total withheld, or the sheet refused.
pub proof fn copy_changes_no_total(plain: Sheet, doubled: Sheet, at: Int, account: Account) {
  require is_doubled(plain.entries, doubled.entries, at)
  claim if tally.settle(plain) returns before and tally.settle(doubled) returns after {
    match (before.totals.get(account), after.totals.get(account)) {
      (some(:heads(was)), some(:heads(now))) => now == was
      else => true
    }
  }

  if not rules.is_mistaken(doubled.entries, at + 1) {
    earns_the_same(plain.entries, doubled.entries, at, plain.entries.size, account)
  }
}

// How many of the doubled sheet's entries go with the first `size` of the plain one's.
spec fn with_copy(size: Int, at: Int) -> Int {
  if size > at { size + 1 } else { size }
}

proof fn earns_the_same(plain: [Entry], doubled: [Entry], at: Int, size: Int, account: Account) {
  require is_doubled(plain, doubled, at) and 0 <= size <= plain.size
  require not rules.is_doubled_reset(doubled, at + 1)
  claim rules.earned(doubled[..with_copy(size, at)], account)
    == rules.earned(plain[..size], account)
  decreases size

  if size > 0 {
    earns_the_same(plain, doubled, at, size - 1, account)
    stand_is_the_same(plain, doubled, at, size - 1, plain[size - 1].record.stand)
  }
}

proof fn stand_is_the_same(plain: [Entry], doubled: [Entry], at: Int, size: Int, stand: Int) {
  require is_doubled(plain, doubled, at) and 0 <= size <= plain.size
  claim rules.shearer_on(doubled[..with_copy(size, at)], stand)
    == rules.shearer_on(plain[..size], stand)
  claim rules.class_on(doubled[..with_copy(size, at)], stand)
    == rules.class_on(plain[..size], stand)
  claim rules.counter_on(doubled[..with_copy(size, at)], stand)
    == rules.counter_on(plain[..size], stand)
  decreases size

  if size > 0 { stand_is_the_same(plain, doubled, at, size - 1, stand) }
}
