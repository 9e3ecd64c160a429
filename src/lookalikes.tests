// A sheet has to mean what it looks like, so these compare one with a copy that looks the same.
import sim
import unicode
import server/scenarios { run_command }
import ./tool { example_day, with_tool }

// Returns the characters that Unicode lists as invisible, in their ranges. Those that change the
// direction of text do show, and are refused as control characters.
fn invisible_ranges() -> List<List<Char>> {
  bounds = unicode.property_ranges("Default_Ignorable_Code_Point") else panic("no such property")
  var ranges = List<List<Char>>()
  for at in 0..bounds.size by 2 {
    var chars = List<Char>()
    for code in bounds[at]..=bounds[at + 1] {
      char = Char.of(u32(code)) else panic("not a character")
      if not char.is_unsafe_to_print() { chars.push(char) }
    }

    if not chars.is_empty() { ranges.push(chars) }
  }

  ranges
}

const invisible: List<List<Char>> = invisible_ranges()

// These leave the day sound, give it a drop, leave Ana on two stands, forget a comma, and leave out
// a name.
const last_lines: List<Text> = [
  "stand 1: reads 90, shearer Te Rangi, class ram lambs\nstand 1: reads 95",
  "stand 2: reads 14",
  "stand 1: reads 90, shearer Ana",
  "stand 1: reads 90, shearer Cy class ewes",
  "stand 1: reads 90, shearer ",
]

data Insertion { place: u16, range: u8, char: u16 }

test "invisible characters change nothing that's printed" (insertions: List<Insertion>)
    with scenarios {
  plain = example_day + each(last_lines)
  var chars = plain.char_list()
  for insertion in insertions {
    range = invisible[Int(insertion.range) % invisible.size]
    chars.insert(Int(insertion.place) % (chars.size + 1), range[Int(insertion.char) % range.size])
  }

  padded = chars.map(char => "{char}").join("")
  with_tool(() => {
    expect run_command("", input: padded) == run_command("", input: plain)
  })
}

test "nor does one at any place in the last line" with scenarios {
  last = each(last_lines)
  with_tool(() => {
    plain = run_command("", input: example_day + last)
    for at in 0..=last.size {
      char = invisible[at % invisible.size][0]
      expect run_command("", input: "{example_day}{last[..at]}{char}{last[at..]}") == plain
    }
  })
}

const apostrophes: Str = "'\u{2018}\u{2019}\u{2bb}\u{2bc}`\u{b4}"
const hyphens: Str = "-\u{2010}\u{2011}\u{2012}\u{2013}\u{2014}\u{2015}\u{2212}"

// Types each apostrophe and hyphen in the way that `pick` chooses, out of so many. 0 is the plain
// one.
fn retyped(text: Str, pick: fn(Int) -> Int) -> Text {
  var typed = ""
  for char in text.chars {
    var ways: List<Char> = [char]
    for kind in [apostrophes, hyphens] {
      if kind.char_list().has(char) { ways = kind.char_list() }
    }

    typed.push_char(ways[pick(ways.size)])
  }

  typed
}

test "how apostrophes and hyphens are typed changes no total and no message" with scenarios {
  plain = (example_day + each(last_lines))
    .replace("Ana", "'Ana-Mele O'Neil")
    .replace("Ben", "Ana-Mele ONeil")
    .replace("ewes", "2-tooths")
  typed = retyped(plain, ways => Sim.below(ways))
  with_tool(() => {
    expected = run_command("", input: plain)
    ran = run_command("", input: typed)
    expect retyped(ran.stdout, _ => 0) == expected.stdout
    expect retyped(ran.stderr, _ => 0) == expected.stderr
    expect ran.exit_code == expected.exit_code
  })
}
