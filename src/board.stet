// Follows the board, which is the row of stands, through a sheet's entries.
import ./line { Reading, Record }
import ./sheet { Entry }

// What a total is kept for.
pub data Account { shearer: Text, class: Text }

// A number that a counter showed, and where it was first written. A reading that repeats the last
// figure may have been copied from it, so it's the same figure, and is doubted along with it.
pub data Figure { value: Reading, line: Int, is_from_reset: Bool }

pub data Stand {
  shearer: Text? = none,
  class: Text? = none,
  counter: Figure? = none,  // What the counter was last known to show.
  was_held: Bool = false,   // Whether anybody has held the stand since then.
  read_line: Int = 0,       // The line of the last reading.
  changed_line: Int = 0,    // The line of the last change of shearer or class.
}

// One entry, with the state of its stand on either side of it.
pub data Step { line: Int, record: Record, reading: Figure?, before: Stand, after: Stand }

// Returns the account that the stand's sheep go to.
pub fn Stand.account(self) -> Account? { Account { shearer: try @shearer, class: try @class } }

fn Stand.figure_read(self, entry: Entry) -> Figure? {
  value = try entry.record.reading
  if @counter is some(last) and last.value == value { return last }
  Figure { value, line: entry.line, is_from_reset: false }
}

fn Stand.after(self, entry: Entry) -> Stand {
  record = entry.record
  shearer: Text? = match record.holder {
    :unchanged => @shearer
    :vacant => none
    :shearer(name) => name
  }

  class = record.class else @class
  reset = record.reset_to.map(value => Figure { value, line: entry.line, is_from_reset: true })
  has_new_figure = record.reading is not none or reset is not none
  Stand {
    shearer,
    class,
    counter: reset else @figure_read(entry) else @counter,
    was_held: shearer is not none or (@was_held and not has_new_figure),
    read_line: if record.reading is none { @read_line } else { entry.line },
    changed_line: if shearer == @shearer and class == @class { @changed_line } else { entry.line },
  }
}

pub fn replay(entries: [Entry]) -> List<Step> {
  var stands = Map<Int, Stand>(), steps = List<Step>()
  for entry in entries {
    before = stands.get(entry.record.stand) else Stand {}
    reading = before.figure_read(entry)
    after = before.after(entry)
    steps.push(Step { line: entry.line, record: entry.record, reading, before, after })
    stands[entry.record.stand] = after
  }

  steps
}
