// Runs the real command on a sheet, and reads back what it prints, as a boss would.
import server/scenarios { run_command }
import ./board { Account }
import ./tally { Total }

// "line 4: stand 1 changes hands with no reading on this line; withheld: Ana (ewes), Ben (ewes)"
pub data Message { line: Int, stand: Int, what: Text, withheld: List<Account> }

pub data Report { totals: Map<Account, Total>, messages: List<Message> }
pub type Printout = report(Report) | refusal(List<Text>)

// Also checks that the exit code, the table and the messages agree with each other.
pub fn of(text: Str) -> Printout {
  ran = run_command("", input: text)
  errors = ran.stderr.lines()
  if ran.exit_code == 2 {
    expect ran.stdout == ""
    expect errors.last() == "tally: no totals can be given until the sheet is mended"
    expect errors.size > 1
    return :refusal(errors[..errors.size - 1].map(error => "{error}"))
  }

  report = Report { totals: read_table(ran.stdout), messages: errors.map(read_message) }
  expect ran.exit_code == if errors.is_empty() { 0 } else { 1 }
  expect report.messages.map(message => message.line).is_sorted()
  expect report.messages.all(message => message.withheld.all(each => report.totals.has(each)))
  for account, total in report.totals {
    var lines = report.messages.filter(each => each.withheld.has(account)).map(each => each.line)
    lines.dedup()
    expect if lines.is_empty() { total is :heads(_) } else { total == :withheld(lines) }
  }

  :report(report)
}

// The names have to be single words.
fn read_table(text: Str) -> Map<Account, Total> {
  expect text.ends_with("\n")
  rows = text.lines().map(row => row.words().list())
  expect rows[0] == ["Shearer", "Class", "Head"]

  var totals = Map<Account, Total>()
  for row in rows[1..] {
    totals[Account { shearer: row[0], class: row[1] }] = read_total(row[2..])
  }

  expect totals.size == rows.size - 1
  expect_in_order(totals.keys())
  totals
}

fn read_total(words: [Str]) -> Total {
  if words is [heads] { return :heads(number(heads)) }

  lines = words[3..].map(word => number(word.trim_suffix(",")))
  expect words[..3] == ["withheld", "see", if lines.size == 1 { "line" } else { "lines" }]
  :withheld(lines)
}

fn read_message(text: Str) -> Message {
  (problem, names) = text.cut_text("; withheld: ")
  words = problem.words().list()
  expect words[0] == "line" and words[2] == "stand"

  var withheld = List<Account>()
  if names is some(listed) {
    for name in listed.split_text(", ") {
      (shearer, some(class)) = name.cut_text(" (") else panic("a total is named without its class")
      withheld.push(Account { shearer, class: class.trim_suffix(")") })
    }
  }

  expect_in_order(withheld)
  line = number(words[1].trim_suffix(":"))
  Message { line, stand: number(words[3]), what: words[4..].join(" "), withheld }
}

fn expect_in_order(accounts: [Account]) {
  keys = accounts.map(each => (each.shearer.lower_ascii(), each.class.lower_ascii()))
  expect every i in 1..keys.size { keys[i - 1] < keys[i] }
}

fn number(word: Str) -> Int { word.to_int() else panic("a number was expected") }
