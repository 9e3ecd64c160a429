import ./tool { example_day }

test "every line counts toward the line numbers" {
  ending = each("\n", "\r\n")
  text = ["run 1", "# Monday", "stand 1: reads 4", "", "run 2", "stand 2: reads 9"].join(ending)
  expect parse(each("", "\u{feff}") + text + each("", ending.bytes)) == Sheet {
    entries: [
      Entry { line: 3, record: Record { stand: 1, reading: 4 }, opens_run: true },
      Entry { line: 6, record: Record { stand: 2, reading: 9 }, opens_run: true },
    ],
    last_run_line: 5,
  }
}

test "an empty sheet has no entries" { expect parse("") == Sheet {} }

test "every unreadable line is reported" {
  _ = parse("what\nstand 1: reads 4\nstand 1: reads four\n") catch e {
    expect e.mistakes.map(mistake => mistake.line) == [1, 3]
    return
  }

  panic("the sheet was accepted")
}

test "in a damaged sheet, each line is kept, reported, or says nothing about a stand" (
  position: u16,
  new_byte: u8,
) {
  var damaged = copy example_day.bytes
  damaged[Int(position) % example_day.size] = new_byte
  sheet = parse(damaged) catch refused {
    expect not refused.mistakes.is_empty()
    return
  }

  for index, text in damaged.split('\n').list() {
    content = text.cut('#').0.trim().lower_ascii()
    is_kept = sheet.entries.any(entry => entry.line == index + 1)
    expect is_kept != (content.is_empty() or content.starts_with("run"))
  }
}
