import unicode
import server/scenarios { CommandResult, run_command, write_file }
import ./tool { run_pay, with_tool }

test "Weiß and Weiss are two shearers, whose capitals are WEIẞ and WEISS" with scenarios {
  input = """
    stand 1: reset, shearer Weiß, class ewes
    stand 1: reads 30, shearer Weiss
    stand 1: reads 50, shearer WEIẞ
    stand 1: reads 54, shearer WEISS
    stand 1: reads 55
    """
  stdout = """
    Shearer  Class  Head    Rate     Pay
    Weiss    ewes     21  200.00   42.00
    Weiss    all:     21           42.00
    Weiß     ewes     34  200.00   68.00
    Weiß     all:     34           68.00
    all:     ewes     55          110.00
    all:     all:     55          110.00

    """
  with_tool(() => {
    write_file("rates.txt", "class ewes: 200\nshearer Weiß\nshearer Weiss\n")
    expect run_pay("", input) == CommandResult { stdout }
    expect run_command("", input: input).stdout
      == "Shearer  Class  Head\nWeiss    ewes     21\nWeiß     ewes     34\n"
  })
}

// Ways of typing part of a name, each with the small letters that it stands for. Their codes are in
// the order that FORMAT.md gives, with ß and the accented letters after z.
const typings: List<(Text, Text)> = [
  ("f", "f"),
  ("I", "i"),
  ("ﬁ", "fi"),
  ("s", "s"),
  ("S", "s"),
  ("ſ", "s"),
  ("t", "t"),
  ("ﬆ", "st"),
  ("Z", "z"),
  ("ß", "ß"),
  ("ẞ", "ß"),
  ("ś", "ś"),
  ("S\u{301}", "ś"),
  ("s s", "s s"),
  ("ß ß", "ß ß"),
  ("ß s", "ß s"),
  ("’", "'"),
]

test "names match just if they have the same letters, and sort by them" {
  var spelled = List<(Text, Text)>()
  for first in typings {
    for second in typings + [("", "")] {
      for third in typings + [("", "")] {
        spelled.push((first.0 + second.0 + third.0, first.1 + second.1 + third.1))
      }
    }
  }

  spelled.sort_by(each => each.1[..])
  for at in 1..spelled.size {
    (one, other) = (spelled[at - 1], spelled[at])
    if one.1 == other.1 {
      expect key(one.0) == key(other.0)
    } else {
      expect key(one.0) < key(other.0)
    }
  }
}

test "Stanďa is one shearer, with the accent joined or separate" with scenarios {
  input = """
    stand 1: reset, shearer Stan\u{10f}a, class ewes
    stand 1: reads 3, shearer Ben
    stand 1: reads 10, shearer Stand\u{30c}a
    stand 1: reads 14
    """
  with_tool(() => {
    expect run_command("", input: input) == CommandResult {
      stdout: "Shearer  Class  Head\nBen      ewes      7\nStan\u{10f}a   ewes      7\n",
    }

    name = each("Stan\u{10f}a", "Stand\u{30c}a")
    write_file("rates.txt", "class ewes: 200\nshearer Ben\nshearer {name}, class ewes: 300\n")
    expect run_pay("", input).stdout.contains("\n{name}   ewes      7  300.00  21.00\n")
  })
}

// Returns none if the name is refused.
fn parsed_key(name: Str) -> Text? {
  parsed = parse("shearer {name}") catch _ { return none }
  key(parsed)
}

// Puts each character that can be taken apart beside a keyword, and in place of its outer letters.
test "a name is accepted and matched alike, whether its accents are joined or separate" {
  word = each("stand", "reads", "shearer", "vacant", "class", "reset")
  for code in 0x80..0x30000 {
    char = Char.of(u32(code)) else continue
    if unicode.nfd("{char}") == "{char}" { continue }

    for joined in [
      "{char}{word}",
      "{word}{char}",
      "{char}{word[1..]}",
      "{word[..word.size - 1]}{char}a",
      "{char}\u{301}",
    ] {
      expect parsed_key(unicode.nfd(joined)) == parsed_key(joined)
    }
  }
}

test "a sheet that's typed in many ways has one row for each name, with É after Z" with scenarios {
  lines = [
    "\u{feff}RUN 1",
    "stand 1:\treads 007, shearer Émile, class 2-tooths",
    "stand 2: reset to 5, shearer Zed, class 2\u{2013}Tooths",
    "stand 1: reads 47, shearer Ze\u{200b}d",
    "stand 2: reads 35, shearer ÉMILE",
    "stand 01: reads 59",
    "stand 2: reads 44",
  ]
  stdout = "Shearer  Class     Head\nZed      2-tooths    42\nÉmile    2-tooths    49\n"
  with_tool(() => {
    expect run_command("", input: lines.join("\r\n")) == CommandResult { stdout }
  })
}

test "a keyword in a name refuses the sheet" with scenarios {
  input = """
    stand 1: reset, shearer Ana, class ewes
    stand 1: reads 20, shearer Ben class lambs
    stand 1: reads 45

    """
  with_tool(() => {
    ran = run_command("", input: input)
    expect (ran.exit_code, ran.stdout) == (2, "")
    expect ran.stderr.contains("is a comma missing?")
  })
}
