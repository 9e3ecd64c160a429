// Follows the board, which is the row of stands, through a sheet's entries.
import ./line { Reading, Record }
import ./sheet { Entry }

// What a total is kept for.
pub data Account { shearer: Text, class: Text }

pub data Stand {
  shearer: Text? = none,
  class: Text? = none,
  counter: Reading? = none,  // What the counter was last known to show.
}

// One entry, with the state of its stand on either side of it.
pub data Step { line: Int, record: Record, before: Stand, after: Stand }

// Returns the account that the stand's sheep go to.
pub fn Stand.account(self) -> Account? { Account { shearer: try @shearer, class: try @class } }

fn Stand.after(self, entry: Entry) -> Stand {
  record = entry.record
  shearer: Text? = match record.holder {
    :unchanged => @shearer
    :vacant => none
    :shearer(name) => name
  }

  Stand {
    shearer,
    class: record.class else @class,
    counter: record.reset_to else record.reading else @counter,
  }
}

pub fn replay(entries: [Entry]) -> List<Step> {
  var stands = Map<Int, Stand>(), steps = List<Step>()
  for entry in entries {
    before = stands.get(entry.record.stand) else Stand {}
    after = before.after(entry)
    steps.push(Step { line: entry.line, record: entry.record, before, after })
    stands[entry.record.stand] = after
  }

  steps
}
