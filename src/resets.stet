// Proves that a recorded reset neither loses sheep nor invents them, by comparing two sheets of one
// day: one where a counter is left to climb, and one where it's reset.
import ./board { Account }
import ./rules
import ./sheet { Entry, Sheet }
import ./tally

// The entry at `at` reads its counter, which is then set from that figure to another.
data Reset { at: Int, stand: Int, from: Int, to: Int }

// How much higher the reset leaves a counter after these entries. That lasts until the next reset.
spec fn offset(entries: [Entry], stand: Int, reset: Reset) -> Int {
  last = entries.last() else return 0
  if entries.size - 1 == reset.at and stand == reset.stand { return reset.to - reset.from }
  if last.record.stand == stand and last.record.reset_to is not none { return 0 }
  offset(entries[..entries.size - 1], stand, reset)
}

spec fn is_offset_by(figure: Int?, moved: Int?, amount: Int) -> Bool {
  match figure {
    some(value) => moved is some(other) and other == value + amount
    none => moved is none
  }
}

// The entries differ only in the reset, and in a reading that's counted on from it.
spec fn has_reset_at(plain: [Entry], changed: [Entry], reset: Reset, at: Int) -> Bool {
  if not (0 <= at < plain.size and at < changed.size) { return false }
  was = plain[at].record
  now = changed[at].record
  is_reset_right = if at == reset.at {
    was.stand == reset.stand
      and was.reading == reset.from
      and was.reset_to is none
      and now.reset_to == reset.to
  } else {
    now.reset_to == was.reset_to
  }

  changed[at].line == plain[at].line
    and now.stand == was.stand
    and now.holder == was.holder
    and now.class == was.class
    and is_offset_by(was.reading, now.reading, offset(plain[..at], was.stand, reset))
    and is_reset_right
}

spec fn has_reset(plain: [Entry], changed: [Entry], reset: Reset) -> Bool {
  changed.size == plain.size
    and every at in 0..plain.size { has_reset_at(plain, changed, reset, at) }
}

// The reset can be on any line that has a reading, and to any figure, and any lines can follow it.
pub proof fn reset_changes_no_total(plain: Sheet, changed: Sheet, reset: Reset, account: Account) {
  require has_reset(plain.entries, changed.entries, reset)
  claim rules.earned(changed.entries, account) == rules.earned(plain.entries, account)
  claim if tally.settle(plain) returns before and tally.settle(changed) returns after {
    match (before.totals.get(account), after.totals.get(account)) {
      (some(:heads(was)), some(:heads(now))) => now == was
      else => true
    }
  }

  earns_the_same(plain.entries, changed.entries, reset, plain.entries.size, account)
}

// So a reset can't give a sound sheet a problem, or make a flawed one pass as sound.
pub proof fn reset_makes_and_hides_no_problem(plain: Sheet, changed: Sheet, reset: Reset) {
  require has_reset(plain.entries, changed.entries, reset)
  require changed.last_run_line == plain.last_run_line
  claim rules.is_sound(changed) == rules.is_sound(plain)

  prove every at in 0..plain.entries.size {
    rules.is_faulty(changed.entries, at) == rules.is_faulty(plain.entries, at)
  } by {
    is_as_faulty(plain.entries, changed.entries, reset, at)
  }

  prove every stand: Int {
    rules.is_unclosed(changed, stand) == rules.is_unclosed(plain, stand)
  } by {
    stand_is_the_same(plain.entries, changed.entries, reset, plain.entries.size, stand)
  }
}

proof fn is_as_faulty(plain: [Entry], changed: [Entry], reset: Reset, at: Int) {
  require has_reset(plain, changed, reset) and 0 <= at < plain.size
  claim rules.is_faulty(changed, at) == rules.is_faulty(plain, at)

  stand_is_the_same(plain, changed, reset, at, plain[at].record.stand)
}

proof fn earns_the_same(
  plain: [Entry],
  changed: [Entry],
  reset: Reset,
  size: Int,
  account: Account,
) {
  require has_reset(plain, changed, reset) and 0 <= size <= plain.size
  claim rules.earned(changed[..size], account) == rules.earned(plain[..size], account)
  decreases size

  if size > 0 {
    earns_the_same(plain, changed, reset, size - 1, account)
    stand_is_the_same(plain, changed, reset, size - 1, plain[size - 1].record.stand)
  }
}

// All that differs about a stand is its counter, by the offset.
proof fn stand_is_the_same(plain: [Entry], changed: [Entry], reset: Reset, size: Int, stand: Int) {
  require has_reset(plain, changed, reset) and 0 <= size <= plain.size
  claim rules.shearer_on(changed[..size], stand) == rules.shearer_on(plain[..size], stand)
  claim rules.class_on(changed[..size], stand) == rules.class_on(plain[..size], stand)
  claim rules.was_held(changed[..size], stand) == rules.was_held(plain[..size], stand)
  claim rules.changed_line(changed[..size], stand) == rules.changed_line(plain[..size], stand)
  claim is_offset_by(
    rules.counter_on(plain[..size], stand),
    rules.counter_on(changed[..size], stand),
    offset(plain[..size], stand, reset),
  )
  decreases size

  if size > 0 { stand_is_the_same(plain, changed, reset, size - 1, stand) }
}
