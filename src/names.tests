import sim
import unicode
import server/scenarios { CommandResult, run_command, write_file }
import ./helpers { verdict }
import ./line { Record }
import ./sheet
import ./tool { example_day, run_pay, with_tool }

// What a name may be.

test "a forgotten comma can't hide a change in a name" {
  expect verdict(line.parse, "stand 1: reads 4, shearer Ben;Class lambs")
    == `the name "Ben;Class lambs" has the word "Class" in it: is a comma missing?`
  expect verdict(line.parse, "stand 1: class lambs reset").ends_with("is a comma missing?")
  expect verdict(line.parse, "stand 1: class : ewes") == `the name ": ewes" has a colon in it`
  expect verdict(line.parse, "stand 1: shearer Standish") == "accepted"
}

test "an invisible character isn't a name, and doesn't hide a forgotten comma" {
  part = each("shearer \u{200b}", "shearer Ben cla\u{ad}ss lambs")
  expect verdict(line.parse, "stand 1: reads 4, {part}") != "accepted"
}

test "a keyword in a name refuses the sheet" with scenarios {
  input = """
    stand 1: reset, shearer Ana, class ewes
    stand 1: reads 20, shearer Ben class lambs
    stand 1: reads 45

    """
  with_tool(() => {
    ran = run_command("", input: input)
    expect (ran.exit_code, ran.stdout) == (2, "")
    expect ran.stderr.contains("is a comma missing?")
  })
}

// Which spellings are one name, and which of them is kept.

test "a name keeps its first spelling" {
  written = sheet.parse("stand 1: shearer Zoë, class Ewes\nstand 2: shearer ZOE\u{308}, class ewes")
  expect written.entries[1].record == Record { stand: 2, holder: :shearer("Zoë"), class: "Ewes" }
}

test "a shearer keeps the first of their names that the sheet uses, and a class is never renamed" {
  aliases = Aliases { owners: Map.of_pairs([(key("Annie"), key("Ana")), (key("Nan"), key("Ana"))]) }
  text = """
    stand 1: shearer ANNIE, class Ana
    stand 1: shearer Ben, class Annie
    stand 1: shearer Ana, class Nan
    stand 1: shearer Nan
    """
  records = sheet.parse(text, aliases).entries.map(entry => entry.record)
  expect records.map(record => record.holder)
    == [:shearer("ANNIE"), :shearer("Ben"), :shearer("ANNIE"), :shearer("ANNIE")]
  expect records.filter_map(record => record.class) == ["Ana", "Annie", "Nan"]
}

test "names that differ by more than capitals stay apart, as do a shearer's and a class's" {
  other = each("Zoe", "Zoë B", "Zo")
  written =
    sheet.parse("stand 1: shearer Zoë, class Lamb\nstand 2: shearer {other}\nstand 3: shearer LAMB")
  expect written.entries.map(entry => entry.record.holder)
    == [:shearer("Zoë"), :shearer(other), :shearer("LAMB")]
}

test "an apostrophe, a hyphen, a space and none of them make four names" {
  spellings: List<Text> = ["O'Neil", "O-Neil", "O Neil", "ONeil"]
  written = sheet.parse(spellings.map(name => "stand 1: shearer {name}").join("\n"))
  for at, name in spellings { expect written.entries[at].record.holder == :shearer(name) }
}

test "Weiß and Weiss are two shearers, whose capitals are WEIẞ and WEISS" with scenarios {
  input = """
    stand 1: reset, shearer Weiß, class ewes
    stand 1: reads 30, shearer Weiss
    stand 1: reads 50, shearer WEIẞ
    stand 1: reads 54, shearer WEISS
    stand 1: reads 55
    """
  stdout = """
    Shearer  Class  Head    Rate     Pay
    Weiss    ewes     21  200.00   42.00
    Weiss    all:     21           42.00
    Weiß     ewes     34  200.00   68.00
    Weiß     all:     34           68.00
    all:     ewes     55          110.00
    all:     all:     55          110.00

    """
  with_tool(() => {
    write_file("rates.txt", "class ewes: 200\nshearer Weiß\nshearer Weiss\n")
    expect run_pay("", input) == CommandResult { stdout }
    expect run_command("", input: input).stdout
      == "Shearer  Class  Head\nWeiss    ewes     21\nWeiß     ewes     34\n"
  })
}

// Ways of typing part of a name, each with the small letters that it stands for. Their codes are in
// the order that FORMAT.md gives, with ß and the accented letters after z.
const typings: List<(Text, Text)> = [
  ("f", "f"),
  ("I", "i"),
  ("ﬁ", "fi"),
  ("s", "s"),
  ("S", "s"),
  ("ſ", "s"),
  ("t", "t"),
  ("ﬆ", "st"),
  ("Z", "z"),
  ("ß", "ß"),
  ("ẞ", "ß"),
  ("ś", "ś"),
  ("S\u{301}", "ś"),
  ("s s", "s s"),
  ("ß ß", "ß ß"),
  ("ß s", "ß s"),
  ("’", "'"),
]

test "names match just if they have the same letters, and sort by them" {
  var spelled = List<(Text, Text)>()
  for first in typings {
    for second in typings + [("", "")] {
      for third in typings + [("", "")] {
        spelled.push((first.0 + second.0 + third.0, first.1 + second.1 + third.1))
      }
    }
  }

  spelled.sort_by(each => each.1[..])
  for at in 1..spelled.size {
    (one, other) = (spelled[at - 1], spelled[at])
    if one.1 == other.1 {
      expect key(one.0) == key(other.0)
    } else {
      expect key(one.0) < key(other.0)
    }
  }
}

test "Stanďa is one shearer, with the accent joined or separate" with scenarios {
  input = """
    stand 1: reset, shearer Stan\u{10f}a, class ewes
    stand 1: reads 3, shearer Ben
    stand 1: reads 10, shearer Stand\u{30c}a
    stand 1: reads 14
    """
  with_tool(() => {
    expect run_command("", input: input) == CommandResult {
      stdout: "Shearer  Class  Head\nBen      ewes      7\nStan\u{10f}a   ewes      7\n",
    }

    name = each("Stan\u{10f}a", "Stand\u{30c}a")
    write_file("rates.txt", "class ewes: 200\nshearer Ben\nshearer {name}, class ewes: 300\n")
    expect run_pay("", input).stdout.contains("\n{name}   ewes      7  300.00  21.00\n")
  })
}

// Returns none if the name is refused.
fn parsed_key(name: Str) -> Key? {
  parsed = parse("shearer {name}") catch _ { return none }
  key(parsed)
}

// Puts each character that can be taken apart beside a keyword, and in place of its outer letters.
test "a name is accepted and matched alike, whether its accents are joined or separate" {
  word = each("stand", "reads", "shearer", "vacant", "class", "reset")
  for code in 0x80..0x30000 {
    char = Char.of(u32(code)) else continue
    if unicode.nfd("{char}") == "{char}" { continue }

    for joined in [
      "{char}{word}",
      "{word}{char}",
      "{char}{word[1..]}",
      "{word[..word.size - 1]}{char}a",
      "{char}\u{301}",
    ] {
      expect parsed_key(unicode.nfd(joined)) == parsed_key(joined)
    }
  }
}

test "a sheet that's typed in many ways has one row for each name, with É after Z" with scenarios {
  lines = [
    "\u{feff}RUN 1",
    "stand 1:\treads 007, shearer Émile, class 2-tooths",
    "stand 2: reset to 5, shearer Zed, class 2\u{2013}Tooths",
    "stand 1: reads 47, shearer Ze\u{200b}d",
    "stand 2: reads 35, shearer ÉMILE",
    "stand 01: reads 59",
    "stand 2: reads 44",
  ]
  stdout = "Shearer  Class     Head\nZed      2-tooths    42\nÉmile    2-tooths    49\n"
  with_tool(() => {
    expect run_command("", input: lines.join("\r\n")) == CommandResult { stdout }
  })
}

// A sheet has to mean what it looks like, so these compare names and sheets that look the same.

test "an invisible character doesn't make a second shearer" with scenarios {
  input = """
    stand 1: reads 0, shearer Ana, class ewes
    stand 1: reads 20, vacant
    stand 2: reads 50, shearer Ana\u{200b}, class ewes
    stand 2: reads 40
    """
  with_tool(() => {
    expect run_command("", input: input).stdout
      == "Shearer  Class      Head\nAna      ewes   withheld  see line 4\n"
  })
}

test "a curly apostrophe doesn't make a second shearer" with scenarios {
  input = """
    stand 1: reads 0, shearer O'Neil, class ewes
    stand 1: reads 20, vacant
    stand 2: reads 50, shearer O’Neil, class ewes
    stand 2: reads 40
    """
  with_tool(() => {
    expect run_command("", input: input).stdout
      == "Shearer  Class      Head\nO'Neil   ewes   withheld  see line 4\n"
  })
}

// Returns the characters that Unicode lists as invisible, in their ranges. Those that change the
// direction of text do show, and are refused as control characters.
fn invisible_ranges() -> List<List<Char>> {
  bounds = unicode.property_ranges("Default_Ignorable_Code_Point") else panic("no such property")
  var ranges = List<List<Char>>()
  for at in 0..bounds.size by 2 {
    var chars = List<Char>()
    for code in bounds[at]..=bounds[at + 1] {
      char = Char.of(u32(code)) else panic("not a character")
      if not char.is_unsafe_to_print() { chars.push(char) }
    }

    if not chars.is_empty() { ranges.push(chars) }
  }

  ranges
}

const invisible: List<List<Char>> = invisible_ranges()

// These leave the day sound, give it a drop, leave Ana on two stands, forget a comma, and leave out
// a name.
const last_lines: List<Text> = [
  "stand 1: reads 90, shearer Te Rangi, class ram lambs\nstand 1: reads 95",
  "stand 2: reads 14",
  "stand 1: reads 90, shearer Ana",
  "stand 1: reads 90, shearer Cy class ewes",
  "stand 1: reads 90, shearer ",
]

data Insertion { place: u16, range: u8, char: u16 }

test "invisible characters change nothing that's printed" (insertions: List<Insertion>)
    with scenarios {
  plain = example_day + each(last_lines)
  var chars = plain.char_list()
  for insertion in insertions {
    range = invisible[Int(insertion.range) % invisible.size]
    chars.insert(Int(insertion.place) % (chars.size + 1), range[Int(insertion.char) % range.size])
  }

  padded = chars.map(char => "{char}").join("")
  with_tool(() => {
    expect run_command("", input: padded) == run_command("", input: plain)
  })
}

test "nor does one at any place in the last line" with scenarios {
  last = each(last_lines)
  with_tool(() => {
    plain = run_command("", input: example_day + last)
    for at in 0..=last.size {
      char = invisible[at % invisible.size][0]
      expect run_command("", input: "{example_day}{last[..at]}{char}{last[at..]}") == plain
    }
  })
}

const apostrophes: Str = "'\u{2018}\u{2019}\u{2bb}\u{2bc}`\u{b4}"
const hyphens: Str = "-\u{2010}\u{2011}\u{2012}\u{2013}\u{2014}\u{2015}\u{2212}"

// Types each apostrophe and hyphen in the way that `pick` chooses, out of so many. 0 is the plain
// one.
fn retyped(text: Str, pick: fn(Int) -> Int) -> Text {
  var typed = ""
  for char in text.chars {
    var ways: List<Char> = [char]
    for kind in [apostrophes, hyphens] {
      if kind.char_list().has(char) { ways = kind.char_list() }
    }

    typed.push_char(ways[pick(ways.size)])
  }

  typed
}

test "how apostrophes and hyphens are typed changes no total and no message" with scenarios {
  plain = (example_day + each(last_lines))
    .replace("Ana", "'Ana-Mele O'Neil")
    .replace("Ben", "Ana-Mele ONeil")
    .replace("ewes", "2-tooths")
  typed = retyped(plain, ways => Sim.below(ways))
  with_tool(() => {
    expected = run_command("", input: plain)
    ran = run_command("", input: typed)
    expect retyped(ran.stdout, _ => 0) == expected.stdout
    expect retyped(ran.stderr, _ => 0) == expected.stderr
    expect ran.exit_code == expected.exit_code
  })
}
