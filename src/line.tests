import sim
import ./helpers { verdict }

test "blank lines, comments and runs" {
  expect parse(each("", " \t", "# stand 1: reads 5")) == :blank
  expect parse(each("run 1", " RUN  2 # 9:30")) == :run
}

test "each part of a record" {
  expect parse("stand 1: reads 40") == :record(Record { stand: 1, reading: 40 })
  expect parse("stand 2: shearer Ana") == :record(Record { stand: 2, holder: :shearer("Ana") })
  expect parse("stand 3: vacant") == :record(Record { stand: 3, holder: :vacant })
  expect parse("stand 4: class ewes") == :record(Record { stand: 4, class: "ewes" })
  expect parse("stand 5: reset") == :record(Record { stand: 5, reset_to: 0 })
  expect parse("stand 6: reset to 7") == :record(Record { stand: 6, reset_to: 7 })
}

test "capitals, spacing and the order of the changes make no difference" {
  expect parse("Stand\t01 :READS 007 ,Reset To 2,class  ram lambs , Shearer Te\u{a0}Whāiti# 8:05")
    == :record(Record {
      stand: 1,
      reading: 7,
      holder: :shearer("Te Whāiti"),
      class: "ram lambs",
      reset_to: 2,
    })
}

test "any reading reads back" (reading: Reading, reset_to: Reading) {
  expect parse("stand 1: reads {reading}, reset to {reset_to}")
    == :record(Record { stand: 1, reading, reset_to })
}

type StandNumber = Int where it >= 0

test "any mix of parts reads back, with the changes in any order" (
  stand: StandNumber,
  reading: Reading?,
  reset_to: Reading?,
) {
  holder = each(Holder.unchanged, :vacant, :shearer("Mary-Jo O'Neil 2"))
  class: Text? = if each(true, false) { "2-tooth Ewes" } else { none }
  var changes = List<Text>()
  if holder is :vacant { changes.push("vacant") }
  if holder is :shearer(name) { changes.push("shearer {name}") }
  if class is some(name) { changes.push("class {name}") }
  if reset_to is some(to) { changes.push("reset to {to}") }
  for at in 1..changes.size { changes.swap(at, Sim.below(at + 1)) }
  if reading is some(figure) { changes.insert(0, "reads {figure}") }
  if changes.is_empty() { return }

  expect parse("stand {stand}: {changes.join(", ")}")
    == :record(Record { stand, reading, holder, class, reset_to })
}

test "a number is plain digits" {
  word = each("-1", "+1", "1.5", "4o", "1_000", "٣")
  expect verdict(parse, "stand 1: reads {word}")
    == "expected a number in plain digits, but found \"{word}\""
  expect verdict(parse, "run {word}") == "expected a number in plain digits, but found \"{word}\""
  expect verdict(parse, "stand 1: reads 9223372036854775807") == "accepted"
  expect verdict(parse, "stand 1: reads 9223372036854775808")
    == "the number 9223372036854775808 is too large"
}

test "a line is a run or a record" {
  line = each("ewes", "run", "run 1: class ewes", "stand 1 reads 4", "stand: reads 4", ": reads 4")
  expect verdict(parse, line) == `expected a line like "run 1" or "stand 1: reads 40"`
}

test "a part that isn't in the grammar is refused" {
  part = each("200", "reads", "reads 4 reset", "shearer", "class", "reset 5", "vacant now")
  expect verdict(parse, "stand 1: reads 1,{part}").ends_with("but found \"{part}\"")
  expect verdict(parse, each("stand 1:", "stand 1: reads 4,")).ends_with("but found nothing")
}

test "a record that could mean two things is refused" {
  expect verdict(parse, each("stand 1: reset, reads 4", "stand 1: reads 4, reads 5"))
    == "a line has one reading, which comes before any change"
  expect verdict(parse, "stand 1: shearer Ana, vacant") == "the line says twice who holds the stand"
  expect verdict(parse, "stand 1: class ewes, class rams") == "the line has two classes"
  expect verdict(parse, "stand 1: reset, reset to 2") == "the line has two resets"
}

test "a line is plain text" {
  expect verdict(parse, [0xff]) == "the line isn't UTF-8 text"
  expect verdict(parse, each("# day 1\rstand 1: reads 4", "stand 1: shearer \u{1b}[2J"))
    == "the line has a control character in it"
}
