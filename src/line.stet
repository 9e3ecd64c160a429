// Parses one line of a tally sheet, by the grammar in FORMAT.md.
import ./names
import ./text_file { Unreadable, content_of, lower_words, unreadable }

pub type Reading = Int where it >= 0

// Who holds the stand after a record.
pub type Holder = unchanged | vacant | shearer(Text)

// What one line says about a stand. The reading is taken before the changes.
pub data Record {
  stand: Int,
  reading: Reading? = none,
  holder: Holder = :unchanged,
  class: Text? = none,
  reset_to: Reading? = none,
}

pub type Line = blank | run | record(Record)

pub fn parse(bytes: [u8]) -> Line {
  content = content_of(bytes)
  (heading, parts) = content.cut(':')
  match (lower_words(heading)[..], parts) {
    ([], none) => :blank
    (["run", number], none) => {
      _ = parse_number(number)
      :run
    }
    (["stand", number], some(listed)) => :record(parse_record(parse_number(number), listed))
    else => fail unreadable(`expected a line like "run 1" or "stand 1: reads 40"`)
  }
}

fn parse_record(stand: Int, parts: Str) -> Record {
  var record = Record { stand }
  for position, part in parts.split(',').list() {
    match lower_words(part)[..] {
      ["reads", number] => {
        if position > 0 {
          fail unreadable("a line has one reading, which comes before any change")
        }

        record.reading = parse_number(number)
      }
      ["shearer", _, ..] => record.set_holder(:shearer(names.parse(part)))
      ["vacant"] => record.set_holder(:vacant)
      ["class", _, ..] => record.set_class(names.parse(part))
      ["reset"] => record.set_reset(0)
      ["reset", "to", number] => record.set_reset(parse_number(number))
      else => fail unknown_part(part)
    }
  }

  record
}

fn Record.set_holder(edit self, take holder: Holder) {
  if @holder is not :unchanged { fail unreadable("the line says twice who holds the stand") }
  @holder = holder
}

fn Record.set_class(edit self, take class: Text) {
  if @class is not none { fail unreadable("the line has two classes") }
  @class = class
}

fn Record.set_reset(edit self, to: Reading) {
  if @reset_to is not none { fail unreadable("the line has two resets") }
  @reset_to = to
}

fn unknown_part(part: Str) -> Unreadable {
  found = if part.is_blank() { "nothing" } else { "\"{part.trim()}\"" }
  unreadable(
    "expected reads N, shearer NAME, vacant, class NAME or reset [to N], but found {found}"
  )
}

fn parse_number(word: Str) -> Reading {
  if not word.bytes.all(byte => byte.is_digit()) {
    fail unreadable("expected a number in plain digits, but found \"{word}\"")
  }

  word.parse_digits(10) else fail unreadable("the number {word} is too large")
}
