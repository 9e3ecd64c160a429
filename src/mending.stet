// Proves that mending the reported figures won't change the count behind a total that was given.
// The mended sheet may still withhold that total, if a new figure makes a new drop.
import ./board { Account, Figure }
import ./rules
import ./sheet { Entry, Sheet }
import ./tally

// The figure is one of the two in a drop or a vacant rise.
spec fn is_disputed(entries: [Entry], figure: Figure?) -> Bool {
  figure is some(written) and any at in 0..entries.size {
    (rules.is_drop(entries, at) or rules.is_vacant_rise(entries, at))
      and rules.spans(entries, at, written)
  }
}

// The entry is as it was, except that a missing reading may be filled in, and a disputed figure may
// be rewritten or have a reset noted after it. The new figures can be any at all.
spec fn is_mended_at(entries: [Entry], mended: [Entry], at: Int) -> Bool {
  if not (0 <= at < entries.size and at < mended.size) { return false }
  was = entries[at].record
  now = mended[at].record
  reading = rules.figure_read(rules.figure_on(entries[..at], was.stand), entries[at])
  left_at = rules.figure_on(entries[..at + 1], was.stand)
  now.stand == was.stand
    and now.holder == was.holder
    and now.class == was.class
    and (now.reading == was.reading
      or rules.is_unread_change(entries, at)
      or is_disputed(entries, reading))
    and (now.reset_to == was.reset_to or is_disputed(entries, left_at))
}

spec fn is_mended(entries: [Entry], mended: [Entry]) -> Bool {
  mended.size == entries.size and every at in 0..entries.size { is_mended_at(entries, mended, at) }
}

pub proof fn given_total_outlasts_mending(written: Sheet, mended: [Entry], account: Account) {
  require is_mended(written.entries, mended)
  claim if tally.settle(written) returns settled {
    if settled.totals.get(account) is some(:heads(heads)) { heads == rules.earned(mended, account) }
  }

  if is_undoubted(written.entries, account) {
    earns_the_same(written.entries, mended, mended.size, account)
  }
}

spec fn is_undoubted(entries: [Entry], account: Account) -> Bool {
  every at in 0..entries.size { not rules.puts_in_doubt(entries, at, account) }
}

proof fn earns_the_same(entries: [Entry], mended: [Entry], size: Int, account: Account) {
  require is_mended(entries, mended)
    and is_undoubted(entries, account)
    and 0 <= size <= entries.size
  claim rules.earned(entries[..size], account) == rules.earned(mended[..size], account)
  decreases size

  if size > 0 {
    at = size - 1
    stand = entries[at].record.stand
    earns_the_same(entries, mended, at, account)
    stand_is_the_same(entries, mended, at, stand, account)
    if rules.is_working(entries[..at], stand, account) {
      last = rules.figure_on(entries[..at], stand)

      // The rise is between two figures. The one that it's from can't have been mended.
      counts_from_no_disputed_figure(entries, at, last, account)

      // Nor can the one that it's up to.
      counts_from_no_disputed_figure(entries, at, rules.figure_read(last, entries[at]), account)
    }
  }
}

proof fn counts_from_no_disputed_figure(
  entries: [Entry],
  at: Int,
  figure: Figure?,
  account: Account,
) {
  require is_undoubted(entries, account) and 0 <= at < entries.size
  require rules.is_working(entries[..at], entries[at].record.stand, account)
  require if figure is some(written) { rules.spans(entries, at, written) }
  claim not is_disputed(entries, figure)
}

// While the account works a stand, its counter is the same on both sheets, unless it's disputed.
proof fn stand_is_the_same(
  entries: [Entry],
  mended: [Entry],
  size: Int,
  stand: Int,
  account: Account,
) {
  require is_mended(entries, mended)
    and is_undoubted(entries, account)
    and 0 <= size <= entries.size
  claim rules.shearer_on(entries[..size], stand) == rules.shearer_on(mended[..size], stand)
  claim rules.class_on(entries[..size], stand) == rules.class_on(mended[..size], stand)
  claim if rules.is_working(entries[..size], stand, account) {
    rules.counter_on(entries[..size], stand) == rules.counter_on(mended[..size], stand)
      or is_disputed(entries, rules.figure_on(entries[..size], stand))
  }

  decreases size

  if size > 0 { stand_is_the_same(entries, mended, size - 1, stand, account) }
}
