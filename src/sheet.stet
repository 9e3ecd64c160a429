// Reads a whole tally sheet into numbered records.
import unicode
import ./line { Record }

pub data Entry { line: Int, record: Record }

pub data Sheet {
  entries: List<Entry> = [],
  last_run_line: Int = 0,  // This is 0 if the sheet marks no runs.
}

// A mistake in the way a sheet is written. It could affect anybody, so such a sheet has no totals.
pub data Mistake { line: Int, reason: Text }
pub data Refused { mistakes: List<Mistake> }

// The first spelling of each name, so that "Ana" and "ANA" are one shearer.
type Spellings { by_key: Map<Text, Text> = Map() }

fn Spellings.first(edit self, name: Str) -> Text {
  @by_key.get_or_insert(unicode.name_key(name), name)
}

// Fails with every line that can't be understood.
pub fn parse(bytes: [u8]) -> Sheet {
  var sheet = Sheet {}, mistakes = List<Mistake>()
  var shearers = Spellings {}, classes = Spellings {}
  for index, text in lines(bytes) {
    parsed = line.parse(text) catch e {
      mistakes.push(Mistake { line: index + 1, reason: e.reason })
      continue
    }

    match parsed {
      :blank => {}
      :run => sheet.last_run_line = index + 1
      :record(written) => {
        var record = written
        if written.holder is :shearer(name) { record.holder = :shearer(shearers.first(name)) }
        if written.class is some(name) { record.class = classes.first(name) }
        sheet.entries.push(Entry { line: index + 1, record })
      }
    }
  }

  if not mistakes.is_empty() { fail Refused { mistakes } }
  sheet
}

// Splits at LF or CR LF, and drops the byte-order mark that some editors begin a file with.
fn lines(bytes: [u8]) -> List<[u8]> {
  text = bytes.strip_prefix("\u{feff}") else bytes
  text.split('\n').map(each => each.strip_suffix("\r") else each)
}
