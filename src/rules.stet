// What a sheet means, for the claims to refer to. These look back through the entries each time,
// and share no code with the tally.
import ./board { Account, Figure }
import ./sheet { Entry, Sheet }

// Who holds the stand once these entries have happened.
pub spec fn shearer_on(entries: [Entry], stand: Int) -> Text? {
  last = entries.last() else return none
  if last.record.stand == stand and last.record.holder is :shearer(name) { return name }
  if last.record.stand == stand and last.record.holder is :vacant { return none }
  shearer_on(entries[..entries.size - 1], stand)
}

pub spec fn class_on(entries: [Entry], stand: Int) -> Text? {
  last = entries.last() else return none
  if last.record.stand == stand and last.record.class is some(name) { return name }
  class_on(entries[..entries.size - 1], stand)
}

// What the stand's counter was last read at or reset to.
pub spec fn counter_on(entries: [Entry], stand: Int) -> Int? {
  last = entries.last() else return none
  if last.record.stand == stand and last.record.reset_to is some(value) { return value }
  if last.record.stand == stand and last.record.reading is some(value) { return value }
  counter_on(entries[..entries.size - 1], stand)
}

// The same figure, with the line that it was first written on.
pub spec fn figure_on(entries: [Entry], stand: Int) -> Figure? {
  claim result?.value == counter_on(entries, stand)

  last = entries.last() else return none
  earlier = figure_on(entries[..entries.size - 1], stand)
  if last.record.stand != stand { return earlier }
  if last.record.reset_to is some(value) {
    return Figure { value, line: last.line, is_from_reset: true }
  }

  figure_read(earlier, last) else earlier
}

// The figure that the entry reads. A reading that repeats the counter's last figure is that figure.
pub spec fn figure_read(last: Figure?, entry: Entry) -> Figure? {
  value = entry.record.reading else return none
  if last?.value == value { last } else { Figure { value, line: entry.line, is_from_reset: false } }
}

// The entry finds its counter last known at this figure, or reads it at this figure.
pub spec fn spans(entries: [Entry], at: Int, figure: Figure) -> Bool {
  if not (0 <= at < entries.size) { return false }
  last = figure_on(entries[..at], entries[at].record.stand)
  last == figure or figure_read(last, entries[at]) == figure
}

// Some of the account's sheep are counted from this figure, or up to it.
pub spec fn relies_on(entries: [Entry], account: Account, figure: Figure) -> Bool {
  any at, entry in entries {
    is_working(entries[..at], entry.record.stand, account) and spans(entries, at, figure)
  }
}

// Somebody has held the stand at some time since its counter was last read or reset.
pub spec fn was_held(entries: [Entry], stand: Int) -> Bool {
  last = entries.last() else return false
  if shearer_on(entries, stand) is not none { return true }
  has_figure = last.record.reading is not none or last.record.reset_to is not none
  if last.record.stand == stand and has_figure { return false }
  was_held(entries[..entries.size - 1], stand)
}

pub spec fn is_working(entries: [Entry], stand: Int, account: Account) -> Bool {
  shearer_on(entries, stand) == account.shearer and class_on(entries, stand) == account.class
}

// How far the entry finds its counter to have moved since the earlier ones. A drop is negative.
pub spec fn movement(earlier: [Entry], entry: Entry) -> Int {
  reading = entry.record.reading else return 0
  counter = counter_on(earlier, entry.record.stand) else return 0
  reading - counter
}

// The sum of the rises that came while the account's shearer and class were on the stand.
pub spec fn earned(entries: [Entry], account: Account) -> Int {
  last = entries.last() else return 0
  earlier = entries[..entries.size - 1]
  is_theirs = is_working(earlier, last.record.stand, account)
  earned(earlier, account) + if is_theirs { max(movement(earlier, last), 0) } else { 0 }
}

// The sum of the rises at stands that had a shearer and a class, whoever and whichever they were.
pub spec fn shorn(entries: [Entry]) -> Int {
  last = entries.last() else return 0
  earlier = entries[..entries.size - 1]
  stand = last.record.stand
  is_worked = shearer_on(earlier, stand) is not none and class_on(earlier, stand) is not none
  shorn(earlier) + if is_worked { max(movement(earlier, last), 0) } else { 0 }
}

pub spec fn is_drop(entries: [Entry], at: Int) -> Bool {
  0 <= at < entries.size and movement(entries[..at], entries[at]) < 0
}

pub spec fn is_vacant_rise(entries: [Entry], at: Int) -> Bool {
  0 <= at < entries.size
    and movement(entries[..at], entries[at]) > 0
    and not was_held(entries[..at], entries[at].record.stand)
}

// The entry has no reading, though it ends a count, or starts one other than from a reset.
pub spec fn is_unread_change(entries: [Entry], at: Int) -> Bool {
  if not (0 <= at < entries.size) { return false }
  record = entries[at].record
  outgoing = shearer_on(entries[..at], record.stand)
  incoming = shearer_on(entries[..at + 1], record.stand)
  is_new_class = class_on(entries[..at], record.stand) != class_on(entries[..at + 1], record.stand)
  is_reset = record.reset_to is not none
  ends_count = outgoing is not none and (incoming != outgoing or is_new_class or is_reset)
  starts_count = incoming is not none and incoming != outgoing and not is_reset
  record.reading is none and (ends_count or starts_count)
}

// The account is counted from or up to one of the two figures that the entry compares.
pub spec fn relies_on_either(entries: [Entry], at: Int, account: Account) -> Bool {
  if not (0 <= at < entries.size) { return false }
  last = figure_on(entries[..at], entries[at].record.stand) else return false
  reading = figure_read(last, entries[at]) else return false
  relies_on(entries, account, last) or relies_on(entries, account, reading)
}

pub spec fn is_faulty(entries: [Entry], at: Int) -> Bool {
  is_drop(entries, at) or is_vacant_rise(entries, at) or is_unread_change(entries, at)
}

// The entry is faulty, and the account's total can't be trusted because of it.
pub spec fn puts_in_doubt(entries: [Entry], at: Int, account: Account) -> Bool {
  if is_drop(entries, at) or is_vacant_rise(entries, at) {
    return relies_on_either(entries, at, account)
  }

  if not is_unread_change(entries, at) { return false }
  record = entries[at].record
  is_outgoing = is_working(entries[..at], record.stand, account)
  is_incoming = is_working(entries[..at + 1], record.stand, account) and record.reset_to is none
  is_outgoing or is_incoming
}

// Whoever else a drop puts in doubt, it includes the total that was running.
pub proof fn drop_doubts_running_total(entries: [Entry], at: Int, account: Account) {
  require is_drop(entries, at) and is_working(entries[..at], entries[at].record.stand, account)
  claim puts_in_doubt(entries, at, account)
}

// The line of the stand's last change of shearer or class, or 0 if it has had none.
pub spec fn changed_line(entries: [Entry], stand: Int) -> Int {
  last = entries.last() else return 0
  earlier = entries[..entries.size - 1]
  is_change = shearer_on(earlier, stand) != shearer_on(entries, stand)
    or class_on(earlier, stand) != class_on(entries, stand)
  if is_change { last.line } else { changed_line(earlier, stand) }
}

// A held stand needs a reading after this line: its last change, or the start of the last run.
pub spec fn opened_line(written: Sheet, stand: Int) -> Int {
  max(changed_line(written.entries, stand), written.last_run_line)
}

pub spec fn is_read_after(entries: [Entry], stand: Int, line: Int) -> Bool {
  any entry in entries {
    entry.record.stand == stand and entry.record.reading is not none and entry.line > line
  }
}

// The sheet ends with the stand being worked, and no reading to close its count.
pub spec fn is_unclosed(written: Sheet, stand: Int) -> Bool {
  shearer_on(written.entries, stand) is not none
    and class_on(written.entries, stand) is not none
    and not is_read_after(written.entries, stand, opened_line(written, stand))
}

pub spec fn is_sound(written: Sheet) -> Bool {
  (every at in 0..written.entries.size { not is_faulty(written.entries, at) })
    and (every stand: Int { not is_unclosed(written, stand) })
}

pub spec fn is_in_doubt(written: Sheet, account: Account) -> Bool {
  (any at in 0..written.entries.size { puts_in_doubt(written.entries, at, account) })
    or (any stand: Int {
      is_unclosed(written, stand) and is_working(written.entries, stand, account)
    })
}

// The account's shearer held the stand under its class at some time.
pub spec fn has_worked(entries: [Entry], stand: Int, account: Account) -> Bool {
  any at in 0..=entries.size { is_working(entries[..at], stand, account) }
}

// Some entry is about a stand that the account was working at the time.
pub spec fn is_counted(entries: [Entry], account: Account) -> Bool {
  any at, entry in entries { is_working(entries[..at], entry.record.stand, account) }
}

// If no later entry is about the stand, it lacks a closing reading.
pub proof fn work_is_counted_or_doubted(written: Sheet, stand: Int, account: Account) {
  require has_worked(written.entries, stand, account)
  claim is_counted(written.entries, account) or is_in_doubt(written, account)

  if not is_counted(written.entries, account) {
    uncounted_work_stays_open(written.entries, written.entries.size, stand, account)
  }
}

proof fn uncounted_work_stays_open(entries: [Entry], size: Int, stand: Int, account: Account) {
  require sheet.is_numbered_in_order(entries) and 0 <= size <= entries.size
  require not is_counted(entries, account)
  require any at in 0..=size { is_working(entries[..at], stand, account) }
  claim is_working(entries[..size], stand, account)
  claim not is_read_after(entries[..size], stand, changed_line(entries[..size], stand))
  decreases size

  if any at in 0..size { is_working(entries[..at], stand, account) } {
    uncounted_work_stays_open(entries, size - 1, stand, account)
  }
}

// A stand's figure comes from one of its own lines, so no other stand can share it.
proof fn figure_is_own(entries: [Entry], stand: Int) {
  claim if figure_on(entries, stand) is some(figure) {
    any entry in entries { entry.record.stand == stand and entry.line == figure.line }
  }
}

proof fn shared_figure_is_one_stand(entries: [Entry], a: Int, b: Int, figure: Figure) {
  require sheet.is_numbered_in_order(entries)
    and spans(entries, a, figure)
    and spans(entries, b, figure)
  claim entries[a].record.stand == entries[b].record.stand

  // The figure's line belongs to the first stand.
  figure_is_own(entries[..a], entries[a].record.stand)

  // It belongs to the second too, and no two entries share a line.
  figure_is_own(entries[..b], entries[b].record.stand)
}

pub proof fn doubt_stays_on_its_stand(entries: [Entry], at: Int, account: Account) {
  require sheet.is_numbered_in_order(entries) and puts_in_doubt(entries, at, account)
  claim has_worked(entries, entries[at].record.stand, account)

  prove every other in 0..entries.size {
    every figure: Figure {
      if spans(entries, at, figure) and spans(entries, other, figure) {
        entries[other].record.stand == entries[at].record.stand
      }
    }
  } by {
    shared_figure_is_one_stand(entries, at, other, figure)
  }
}

// The entry gives its stand to this shearer, who didn't have it before.
pub spec fn takes(entries: [Entry], at: Int, shearer: Text) -> Bool {
  0 <= at < entries.size
    and shearer_on(entries[..at], entries[at].record.stand) != shearer
    and shearer_on(entries[..at + 1], entries[at].record.stand) == shearer
}

// Reading on from `at`, the next entry about either stand takes the shearer off the first, and
// comes before they take a third and before a run starts.
pub spec fn is_move_finished(entries: [Entry], at: Int, shearer: Text, from: Int, to: Int) -> Bool {
  decreases entries.size - at

  if not (0 <= at < entries.size) or entries[at].opens_run { return false }
  stand = entries[at].record.stand
  if stand == from { return shearer_on(entries[..at + 1], from) != shearer }
  if stand == to or takes(entries, at, shearer) { return false }
  is_move_finished(entries, at + 1, shearer, from, to)
}

// A shearer takes a stand that has no class.
pub spec fn is_missing_class(entries: [Entry], at: Int) -> Bool {
  if not (0 <= at < entries.size) { return false }
  stand = entries[at].record.stand
  shearer = shearer_on(entries[..at + 1], stand) else return false
  takes(entries, at, shearer) and class_on(entries[..at + 1], stand) is none
}

// A shearer takes a stand, and is left on another too.
pub spec fn is_unfinished_move(entries: [Entry], at: Int) -> Bool {
  if not (0 <= at < entries.size) { return false }
  stand = entries[at].record.stand
  shearer = shearer_on(entries[..at + 1], stand) else return false
  takes(entries, at, shearer) and any from: Int {
    shearer_on(entries[..at], from) == shearer
      and not is_move_finished(entries, at + 1, shearer, from, stand)
  }
}

pub spec fn is_unfinished_move_line(entries: [Entry], line: Int) -> Bool {
  any at, entry in entries { entry.line == line and is_unfinished_move(entries, at) }
}

// The position of the last entry about the stand, unless a later entry opens a run.
pub spec fn last_in_run(entries: [Entry], stand: Int) -> Int? {
  claim if result is some(at) { 0 <= at < entries.size }

  last = entries.last() else return none
  if last.record.stand == stand { return entries.size - 1 }
  if last.opens_run { none } else { last_in_run(entries[..entries.size - 1], stand) }
}

// The entry reads above the figure that it resets to and changes neither shearer nor class, and its
// stand's previous entry has the same reading and reset, in the same run.
pub spec fn is_doubled_reset(entries: [Entry], at: Int) -> Bool {
  if not (0 <= at < entries.size) or entries[at].opens_run { return false }
  record = entries[at].record
  reading = record.reading else return false
  reset_to = record.reset_to else return false
  previous = last_in_run(entries[..at], record.stand) else return false
  reading > reset_to
    and shearer_on(entries[..at + 1], record.stand) == shearer_on(entries[..at], record.stand)
    and class_on(entries[..at + 1], record.stand) == class_on(entries[..at], record.stand)
    and entries[previous].record.reading == reading
    and entries[previous].record.reset_to == reset_to
}

// No other entry is about this one's stand.
pub spec fn is_only_line(entries: [Entry], at: Int) -> Bool {
  0 <= at < entries.size and every other, entry in entries {
    other == at or entry.record.stand != entries[at].record.stand
  }
}

pub spec fn is_lone_line(entries: [Entry], at: Int) -> Bool {
  is_only_line(entries, at) and entries[at].record.holder is not :shearer(_)
}

// A stand's only entry, if it names a shearer, starts a count that no reading closes.
pub proof fn only_line_is_noticed(written: Sheet, at: Int) {
  require is_only_line(written.entries, at)
  claim is_mistaken(written.entries, at) or is_unclosed(written, written.entries[at].record.stand)
}

// The entry has one of the mistakes that FORMAT.md lists, by the same names.
pub spec fn is_mistaken(entries: [Entry], at: Int) -> Bool {
  is_missing_class(entries, at)
    or is_unfinished_move(entries, at)
    or is_doubled_reset(entries, at)
    or is_lone_line(entries, at)
}

pub spec fn is_mistaken_line(entries: [Entry], line: Int) -> Bool {
  any at, entry in entries { entry.line == line and is_mistaken(entries, at) }
}

pub spec fn has_no_mistake(entries: [Entry]) -> Bool {
  every at in 0..entries.size { not is_mistaken(entries, at) }
}

// Nobody holds more than one stand once these entries have happened.
pub spec fn has_one_stand_each(entries: [Entry]) -> Bool {
  every one: Int {
    every other: Int {
      if one != other and shearer_on(entries, one) is some(shearer) {
        shearer_on(entries, other) != shearer
      }
    }
  }
}
