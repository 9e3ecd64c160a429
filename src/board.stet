// Follows the board, which is the row of stands, through a sheet's entries.
import ./line { Reading, Record }
import ./rules
import ./sheet { Entry }

// What a total is kept for.
pub data Account { shearer: Text, class: Text }

// A number that a counter showed, and where it was first written. A reading that repeats the last
// figure may have been copied from it, so it's the same figure, and is doubted along with it.
pub data Figure { value: Reading, line: Int, is_from_reset: Bool }

pub data Stand {
  shearer: Text? = none,
  class: Text? = none,
  counter: Figure? = none,  // What the counter was last known to show.
  was_held: Bool = false,   // Whether anybody has held the stand since then.
  read_line: Int = 0,       // The line of the last reading.
  changed_line: Int = 0,    // The line of the last change of shearer or class.
}

// One entry, with the state of its stand on either side of it.
pub data Step {
  line: Int,
  record: Record,
  opens_run: Bool,
  reading: Figure?,
  before: Stand,
  after: Stand,
}

// Returns the account that the stand's sheep go to.
pub fn Stand.account(self) -> Account? { Account { shearer: try @shearer, class: try @class } }

fn Stand.figure_read(self, entry: Entry) -> Figure? {
  value = try entry.record.reading
  if @counter is some(last) and last.value == value { return last }
  Figure { value, line: entry.line, is_from_reset: false }
}

fn Stand.after(self, entry: Entry) -> Stand {
  record = entry.record
  shearer: Text? = match record.holder {
    :unchanged => @shearer
    :vacant => none
    :shearer(name) => name
  }

  class = record.class else @class
  reset = record.reset_to.map(value => Figure { value, line: entry.line, is_from_reset: true })
  has_new_figure = record.reading is not none or reset is not none
  Stand {
    shearer,
    class,
    counter: reset else @figure_read(entry) else @counter,
    was_held: shearer is not none or (@was_held and not has_new_figure),
    read_line: if record.reading is none { @read_line } else { entry.line },
    changed_line: if shearer == @shearer and class == @class { @changed_line } else { entry.line },
  }
}

// The line of the stand's last reading, or 0 if it has had none.
pub spec fn read_line(entries: [Entry], number: Int) -> Int {
  last = entries.last() else return 0
  if last.record.stand == number and last.record.reading is not none { return last.line }
  read_line(entries[..entries.size - 1], number)
}

// Since the lines are in order, the last reading is the only one that needs to be kept.
pub proof fn last_reading_is_latest(entries: [Entry], number: Int, line: Int) {
  require sheet.is_numbered_in_order(entries) and line >= 0
  claim (read_line(entries, number) > line) == rules.is_read_after(entries, number, line)
}

// The stand is as these entries leave it.
pub spec fn is_left_by(stand: Stand, entries: [Entry], number: Int) -> Bool {
  stand.shearer == rules.shearer_on(entries, number)
    and stand.class == rules.class_on(entries, number)
    and stand.counter == rules.figure_on(entries, number)
    and stand.was_held == rules.was_held(entries, number)
    and stand.read_line == read_line(entries, number)
    and stand.changed_line == rules.changed_line(entries, number)
}

pub spec fn is_step_at(step: Step, entries: [Entry], at: Int) -> Bool {
  0 <= at < entries.size
    and step.line == entries[at].line
    and step.record == entries[at].record
    and step.opens_run == entries[at].opens_run
    and step.reading == rules.figure_read(step.before.counter, entries[at])
    and is_left_by(step.before, entries[..at], step.record.stand)
    and is_left_by(step.after, entries[..at + 1], step.record.stand)
}

pub spec fn is_replay(steps: [Step], entries: [Entry]) -> Bool {
  steps.size == entries.size and every at, step in steps { is_step_at(step, entries, at) }
}

pub fn replay(entries: [Entry]) -> List<Step> {
  claim is_replay(result, entries)

  var stands = Map<Int, Stand>(), steps = List<Step>()
  for at, entry in entries {
    invariant steps.size == at and every i, step in steps { is_step_at(step, entries, i) }
    invariant every number: Int {
      is_left_by(stands.get(number) else Stand {}, entries[..at], number)
    }

    before = stands.get(entry.record.stand) else Stand {}
    reading = before.figure_read(entry)
    after = before.after(entry)
    steps.push(Step {
      line: entry.line,
      record: entry.record,
      opens_run: entry.opens_run,
      reading,
      before,
      after,
    })

    stands[entry.record.stand] = after
  }

  steps
}
