// Proves that writing a line twice in a row never turns a total into another number.
import ./board { Account }
import ./rules
import ./sheet { Entry, Sheet }
import ./tally

// The records are the same, except that the one at `at` is followed by a copy, in the same run.
spec fn is_doubled(plain: [Entry], doubled: [Entry], at: Int) -> Bool {
  0 <= at < plain.size
    and doubled.size == plain.size + 1
    and (every each in 0..=at { doubled[each].record == plain[each].record })
    and (every each in at..plain.size { doubled[each + 1].record == plain[each].record })
    and not doubled[at + 1].opens_run
}

// The copy may get the total withheld, or the sheet refused.
pub proof fn copy_changes_no_total(plain: Sheet, doubled: Sheet, at: Int, account: Account) {
  require is_doubled(plain.entries, doubled.entries, at)
  claim if tally.settle(plain) returns before and tally.settle(doubled) returns after {
    match (before.totals.get(account), after.totals.get(account)) {
      (some(:heads(was)), some(:heads(now))) => now == was
      else => true
    }
  }
}
