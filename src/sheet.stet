// Reads a whole tally sheet into numbered records.
import ./line { Record }
import ./names { Aliases, Spellings }
import ./text_file { Mistake, Refused }

pub data Entry {
  line: Int,
  record: Record,
  opens_run: Bool,  // Whether it's the first entry after a line that starts a run.
}

pub type Sheet {
  pub readonly entries: List<Entry> = [],
  pub readonly last_run_line: Int = 0,  // This is 0 if the sheet marks no runs.
}
  // The tally tells figures apart by their lines, and compares lines to see which came first.
  claim is_numbered_in_order(@entries) and @last_run_line >= 0

pub spec fn is_numbered_in_order(entries: [Entry]) -> Bool {
  every at, entry in entries {
    entry.line > 0 and every before in 0..at { entries[before].line < entry.line }
  }
}

// The records are the same, apart from how a name is spelled, or which of a shearer's is used.
spec fn says_the_same(kept: Record, written: Record, aliases: Aliases) -> Bool {
  is_same_holder = match (kept.holder, written.holder) {
    (:shearer(one), :shearer(other)) => aliases.shearer_key(one) == aliases.shearer_key(other)
    else => kept.holder == written.holder
  }

  is_same_class = match (kept.class, written.class) {
    (some(one), some(other)) => names.key(one) == names.key(other)
    else => kept.class == written.class
  }

  kept.stand == written.stand
    and kept.reading == written.reading
    and kept.reset_to == written.reset_to
    and is_same_holder
    and is_same_class
}

// Where the records have the same shearer or class, they spell it the same way.
spec fn are_spelled_alike(first: Record, second: Record, aliases: Aliases) -> Bool {
  (if first.holder is :shearer(one) and second.holder is :shearer(other) {
    aliases.shearer_key(one) != aliases.shearer_key(other) or one == other
  })
    and (if first.class is some(one) and second.class is some(other) {
      names.key(one) != names.key(other) or one == other
    })
}

// The line of the last entry, or 0 if there's none.
spec fn last_line(entries: [Entry]) -> Int { entries.last()?.line else 0 }

spec fn is_run(text: [u8]) -> Bool { line.parse(text) returns :run }

spec fn has_run(texts: [[u8]], from: Int, to: Int) -> Bool {
  any index, text in texts { from <= index < to and is_run(text) }
}

// Each shearer is left with the first name that the sheet uses for them, so that the rules about
// stands and handovers see one person.
pub fn parse(bytes: [u8], aliases: Aliases = Aliases {}) -> Sheet {
  parse_lines(text_file.lines(bytes), aliases)
}

// Fails with every line that can't be understood.
fn parse_lines(texts: [[u8]], aliases: Aliases) -> Sheet {
  // No line is skipped: each is understood, and each record is kept under its line's number.
  claim succeeds == every text in texts { line.parse(text) succeeds }
  claim if succeeds {
    every index, text in texts {
      if line.parse(text) returns :record(written) {
        any entry in result.entries {
          entry.line == index + 1 and says_the_same(entry.record, written, aliases)
        }
      }
    }
  }

  // A refusal points to each line that can't be understood, and to no other.
  claim if fails Refused(refused) {
    (every index, text in texts {
      line.parse(text) succeeds or any mistake in refused.mistakes { mistake.line == index + 1 }
    })
      and (every mistake in refused.mistakes {
        1 <= mistake.line <= texts.size and line.parse(texts[mistake.line - 1]) fails
      })
  }

  // No record is made up.
  claim if succeeds {
    every entry in result.entries {
      1 <= entry.line <= texts.size and line.parse(texts[entry.line - 1]) returns :record(_)
    }
  }

  // Each name is left with one spelling, so that no total is split between two.
  claim if succeeds {
    every first in result.entries {
      every second in result.entries { are_spelled_alike(first.record, second.record, aliases) }
    }
  }

  // The last run is the last line that starts one.
  claim if succeeds {
    last = result.last_run_line
    last <= texts.size
      and (last == 0 or is_run(texts[last - 1]))
      and every index in last..texts.size { not is_run(texts[index]) }
  }

  // An entry opens a run just if a line starts one between it and the entry before, if any.
  claim if succeeds {
    every at, entry in result.entries {
      entry.opens_run == has_run(texts, last_line(result.entries[..at]), entry.line)
    }
  }

  var entries = List<Entry>(), last_run_line = 0, mistakes = List<Mistake>()
  var shearers = Spellings(), classes = Spellings()
  for index, text in texts {
    invariant every at in 0..index {
      if line.parse(texts[at]) returns :record(written) {
        any entry in entries {
          entry.line == at + 1 and says_the_same(entry.record, written, aliases)
        }
      }
    }

    invariant shearers.are_by_shearer(aliases) and classes.are_by_key()
    invariant every entry in entries {
      (if entry.record.holder is :shearer(name) {
        shearers.find(aliases.shearer_key(name)) == name
      }) and (if entry.record.class is some(name) { classes.find(names.key(name)) == name })
    }

    invariant last_line(entries) <= index and 0 <= last_run_line <= index
    invariant last_run_line == 0 or is_run(texts[last_run_line - 1])
    invariant every at in last_run_line..index { not is_run(texts[at]) }
    invariant every at, entry in entries {
      entry.opens_run == has_run(texts, last_line(entries[..at]), entry.line)
    }

    parsed = line.parse(text) catch e {
      mistakes.push(Mistake { line: index + 1, reason: e.reason })
      continue
    }

    match take parsed {
      :blank => {}
      :run => last_run_line = index + 1
      :record(written) => {
        var record = written
        if record.holder is :shearer(name) {
          record.holder = :shearer(shearers.first(aliases.shearer_key(name), name))
        }

        if record.class is some(name) { record.class = classes.first(names.key(name), name) }
        opens_run = last_run_line > (entries.last()?.line else 0)
        entries.push(Entry { line: index + 1, record, opens_run })
      }
    }
  }

  prove if not mistakes.is_empty() { line.parse(texts[mistakes[0].line - 1]) fails }
  if not mistakes.is_empty() { fail Refused { mistakes } }
  Sheet { entries, last_run_line }
}
