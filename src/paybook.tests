// Writes out generated jobs, and checks the real command against pay that's worked out the slow
// way.
import big { Integer }
import sim
import server/scenarios { run_command, write_file }
import ./tool { with_tool }

type Shearer = ana | ben | cy
type Class = ewes | lambs | rams
type Alias = annie | blue | rams  // One is also the name of a class.
type Weekday = mon | tue | wed
type Cents = Int where 0 <= it <= 9_999_999
type Heads = Int where it >= 0
type Luck = Int where 0 <= it <= 5

// One spell at a stand. The unluckiest lose their closing reading.
data Stint { day: Weekday, shearer: Shearer, class: Class, heads: Heads, luck: Luck }
type Stints = List<Stint> where it.size <= 16

data Book {
  stints: Stints,
  class_rates: [Cents; 3],
  own_rates: Map<(Shearer, Class), Cents>,
  aliases: Map<Alias, Shearer>,
}

fn Stint.is_unread(self) -> Bool { @luck == 3 }

fn decimal(cents: Integer) -> Text {
  digits = "{cents}".pad_start(3, '0')
  "{digits[..digits.size - 2]}.{digits[digits.size - 2..]}"
}

fn Book.names_of(self, shearer: Shearer) -> List<Text> {
  var names: List<Text> = ["{shearer}"]
  for alias, owner in @aliases {
    if owner == shearer { names.push("{alias}") }
  }

  names
}

fn Book.rates_text(self) -> Text {
  var lines = @aliases.map((alias, shearer) => "shearer {shearer}, also {alias}")
  for shearer in Shearer.all {
    if @names_of(shearer).size == 1 or Sim.below(2) == 0 { lines.push("shearer {shearer}") }
  }

  for class in Class.all {
    lines.push("class {class}: {decimal(Integer.from_int(@class_rates[Int(class)]))}")
  }

  for (shearer, class), rate in @own_rates {
    lines.push("shearer {shearer}, class {class}: {decimal(Integer.from_int(rate))}")
  }

  for at in 1..lines.size { lines.swap(at, Sim.below(at + 1)) }
  lines.join("\n")
}

fn Book.sheet_text(self, day: Weekday) -> Text {
  var text = "# {day}\n"
  for stint in @stints.filter(each => each.day == day) {
    name = sim.one_of(@names_of(stint.shearer))
    opening = "stand 1: reset, shearer {name}, class {stint.class}\n"
    text.add(if Sim.below(2) == 0 { opening } else { opening.upper_ascii() })
    text.add("stand 1: ")
    if not stint.is_unread() { text.add("reads {stint.heads}, ") }
    text.add("vacant\n")
  }

  text
}

data Entry { shearer: Shearer, class: Class, heads: Integer, rate: Cents, see: List<Weekday> }

fn Entry.cents(self) -> Integer {
  @heads.mul_int(@rate).div_rounded(Integer.from_int(100), :half_up) else panic("100 isn't 0")
}

fn Book.entry(self, shearer: Shearer, class: Class, days: [Weekday]) -> Entry? {
  stints = @stints.filter(each => each.shearer == shearer and each.class == class)
  if stints.is_empty() { return none }

  var heads = Integer.from_int(0)
  for stint in stints { heads = heads.add_int(stint.heads) }
  rate = @own_rates.get((shearer, class)) else @class_rates[Int(class)]
  see = days.filter(day => stints.any(each => each.day == day and each.is_unread()))
  Entry { shearer, class, heads, rate, see }
}

// A line of the table, with single spaces.
fn line_for(label: Str, entries: [Entry], rate: Str = "") -> Text {
  if entries.any(each => not each.see.is_empty()) { return "{label} withheld{rate} withheld" }

  var heads = Integer.from_int(0), cents = Integer.from_int(0)
  for entry in entries {
    heads = heads.add(entry.heads)
    cents = cents.add(entry.cents())
  }

  "{label} {heads}{rate} {decimal(cents)}"
}

fn Book.table_lines(self, days: [Weekday]) -> List<Text> {
  var lines: List<Text> = ["Shearer Class Head Rate Pay"], entries = List<Entry>()
  for shearer in Shearer.all {
    own = Class.all.filter_map(class => @entry(shearer, class, days))
    for entry in own {
      rate = decimal(Integer.from_int(entry.rate))
      var line = line_for("{shearer} {entry.class}", [entry], " {rate}")
      if not entry.see.is_empty() { line.add(" see {entry.see.map(day => day.name).join(", ")}") }
      lines.push(line)
    }

    if not own.is_empty() { lines.push(line_for("{shearer} all:", own)) }
    entries.append(own)
  }

  for class in Class.all {
    shorn = entries.filter(each => each.class == class)
    if not shorn.is_empty() { lines.push(line_for("all: {class}", shorn)) }
  }

  lines + [line_for("all: all:", entries)]
}

fn single_spaced(table: Str) -> List<Text> {
  table.lines().map(line => line.words().list().join(" "))
}

test "the pay table agrees with a plain pay book, whatever the sheets' order" (book: Book)
    with scenarios {
  var days: List<Weekday> = [:mon, :tue, :wed]
  for at in 1..days.size { days.swap(at, Sim.below(at + 1)) }

  with_tool(() => {
    write_file("rates", book.rates_text())
    for day in days { write_file("{day}", book.sheet_text(day)) }

    ran = run_command("--pay rates {days.map(day => day.name).join(" ")}")
    expect single_spaced(ran.stdout) == book.table_lines(days)

    unread = book.stints.count(stint => stint.is_unread())
    expect ran.stderr.lines().size == unread
    expect ran.exit_code == if unread == 0 { 0 } else { 1 }
  })
}

type Place = Int where 0 <= it <= 3

// Drops a letter from the class on each line of the rates that has one, in turn.
test "a misspelled class in the rates never changes anybody's pay" (book: Book, place: Place)
    with scenarios {
  with_tool(() => {
    for day in Weekday.all { write_file("{day}", book.sheet_text(day)) }
    lines = book.rates_text().lines().map(line => "{line}")
    for at, line in lines {
      (before, some(price)) = line.cut_text("class ") else continue
      var slipped = copy lines
      slipped[at] = "{before}class {price[..place]}{price[place + 1..]}"
      write_file("rates", slipped.join("\n"))

      ran = run_command("--pay rates mon tue wed")
      if ran.exit_code == 2 {
        expect ran.stdout == ""
      } else {
        expect single_spaced(ran.stdout) == book.table_lines(Weekday.all)
      }
    }
  })
}
