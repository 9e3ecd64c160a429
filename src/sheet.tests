import ./tool { example_day }

test "every line counts toward the line numbers" {
  ending = each("\n", "\r\n")
  text = ["run 1", "# Monday", "stand 1: reads 4", "", "run 2", "stand 2: reads 9"].join(ending)
  expect parse(each("", "\u{feff}") + text + each("", ending.bytes)) == Sheet {
    entries: [
      Entry { line: 3, record: Record { stand: 1, reading: 4 }, opens_run: true },
      Entry { line: 6, record: Record { stand: 2, reading: 9 }, opens_run: true },
    ],
    last_run_line: 5,
  }
}

test "an empty sheet has no entries" { expect parse("") == Sheet {} }

test "a name keeps its first spelling" {
  sheet = parse("stand 1: shearer Zoë, class Ewes\nstand 2: shearer ZOE\u{308}, class ewes")
  expect sheet.entries[1].record == Record { stand: 2, holder: :shearer("Zoë"), class: "Ewes" }
}

test "a shearer keeps the first of their names that the sheet uses, and a class is never renamed" {
  aliases = Aliases { owners: Map.of_pairs([("annie", "ana"), ("nan", "ana")]) }
  text = """
    stand 1: shearer ANNIE, class Ana
    stand 1: shearer Ben, class Annie
    stand 1: shearer Ana, class Nan
    stand 1: shearer Nan
    """
  records = parse(text, aliases).entries.map(entry => entry.record)
  expect records.map(record => record.holder)
    == [:shearer("ANNIE"), :shearer("Ben"), :shearer("ANNIE"), :shearer("ANNIE")]
  expect records.filter_map(record => record.class) == ["Ana", "Annie", "Nan"]
}

test "names that differ by more than capitals stay apart, as do a shearer's and a class's" {
  other = each("Zoe", "Zoë B", "Zo")
  sheet = parse("stand 1: shearer Zoë, class Lamb\nstand 2: shearer {other}\nstand 3: shearer LAMB")
  expect sheet.entries.map(entry => entry.record.holder)
    == [:shearer("Zoë"), :shearer(other), :shearer("LAMB")]
}

test "an apostrophe, a hyphen, a space and none of them make four names" {
  names: List<Text> = ["O'Neil", "O-Neil", "O Neil", "ONeil"]
  sheet = parse(names.map(name => "stand 1: shearer {name}").join("\n"))
  for at, name in names { expect sheet.entries[at].record.holder == :shearer(name) }
}

test "every unreadable line is reported" {
  _ = parse("what\nstand 1: reads 4\nstand 1: reads four\n") catch e {
    expect e.mistakes.map(mistake => mistake.line) == [1, 3]
    return
  }

  panic("the sheet was accepted")
}

test "in a damaged sheet, each line is kept, reported, or says nothing about a stand" (
  position: u16,
  new_byte: u8,
) {
  var damaged = copy example_day.bytes
  damaged[Int(position) % example_day.size] = new_byte
  sheet = parse(damaged) catch refused {
    expect not refused.mistakes.is_empty()
    return
  }

  for index, text in damaged.split('\n').list() {
    content = text.cut('#').0.trim().lower_ascii()
    is_kept = sheet.entries.any(entry => entry.line == index + 1)
    expect is_kept != (content.is_empty() or content.starts_with("run"))
  }
}
