// A sheet has to mean what it looks like, so these compare one with a copy that looks the same.
import unicode
import server/scenarios { run_command }
import ./printout

// Returns the characters that Unicode lists as invisible, in their ranges. Those that change the
// direction of text do show, and are refused as control characters.
fn invisible_ranges() -> List<List<Char>> {
  bounds = unicode.property_ranges("Default_Ignorable_Code_Point") else panic("no such property")
  var ranges = List<List<Char>>()
  for at in 0..bounds.size by 2 {
    var chars = List<Char>()
    for code in bounds[at]..=bounds[at + 1] {
      char = Char.of(u32(code)) else panic("not a character")
      if not char.is_unsafe_to_print() { chars.push(char) }
    }

    if not chars.is_empty() { ranges.push(chars) }
  }

  ranges
}

const invisible: List<List<Char>> = invisible_ranges()

const day: Str = embed "../examples/day.txt"

// These leave the day sound, give it a drop, leave Ana on two stands, forget a comma, and leave out
// a name.
const last_lines: List<Text> = [
  "stand 1: reads 90, shearer Te Rangi, class ram lambs\nstand 1: reads 95",
  "stand 2: reads 14",
  "stand 1: reads 90, shearer Ana",
  "stand 1: reads 90, shearer Cy class ewes",
  "stand 1: reads 90, shearer ",
]

data Insertion { place: u16, range: u8, char: u16 }

test "invisible characters change nothing that's printed" (insertions: List<Insertion>)
    with scenarios {
  plain = day + each(last_lines)
  var chars = plain.char_list()
  for insertion in insertions {
    range = invisible[Int(insertion.range) % invisible.size]
    chars.insert(Int(insertion.place) % (chars.size + 1), range[Int(insertion.char) % range.size])
  }

  padded = chars.map(char => "{char}").join("")
  printout.with_tool(() => {
    expect run_command("", input: padded) == run_command("", input: plain)
  })
}

test "nor does one at any place in the last line" with scenarios {
  last = each(last_lines)
  printout.with_tool(() => {
    plain = run_command("", input: day + last)
    for at in 0..=last.size {
      char = invisible[at % invisible.size][0]
      expect run_command("", input: "{day}{last[..at]}{char}{last[at..]}") == plain
    }
  })
}
