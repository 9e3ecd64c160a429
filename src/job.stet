// Reads a job's rates and sheets from their files, and prints its pay.
import cli
import io
import ./console { exit_refused }
import ./day { Credit, Day }
import ./pay
import ./pay_table
import ./prices { Prices }
import ./rates { Rates }
import ./rates_file
import ./report
import ./sheet

// Returns the exit code.
pub fn print_pay(file_of_rates: cli.File, files: [cli.FileOrDash]) -> u8 {
  // What's paid is each sheet's credits, once, and only if no sheet refuses the job.
  claim read_days.calls.size <= 1
  claim before read_days(given, _) { given == files }
  claim before pay.work_out(credits) {
    last read_days returned some(days) and credits == days.flat_map(each => each.credits)
  }

  claim before io.write_stdout(table) {
    last pay.work_out returned payroll and table == pay_table.format(payroll).bytes
  }

  // Nobody is paid while an own rate is for a class that has no class rate and isn't worked.
  claim before pay.work_out(credits) {
    last read_rates returned some(given)
      and every line: Int { not given.prices.is_stray(line, classes_of(credits)) }
  }

  // A job is refused just if its rates or one of its sheets are, or there's such an own rate.
  claim (result == 2)
    == (read_rates returned none or read_days returned none or Prices.stray_rates returned [_, ..])
  claim if result == 2 { io.write_stdout never called }

  // Otherwise 0 and 1 mean that the table was written, and 0 that no sheet has a problem.
  claim if io.write_stdout returned _ {
    is_sound = every read_days(_, _) returned found {
      found is some(days) and days.all(each => each.problems.is_empty())
    }

    result == if is_sound { 0 } else { 1 }
  } else {
    result == 2 or result == 3
  }

  agreed = read_rates(file_of_rates) else return refuse_job("rates")
  days = read_days(files, agreed) else return refuse_job("sheets")
  credits = days.flat_map(each => each.credits)
  strays = agreed.prices.stray_rates(classes_of(credits))
  if not strays.is_empty() {
    console.print_mistakes(file_of_rates.text(), strays)
    return refuse_job("rates")
  }

  has_problems = days.any(each => not each.problems.is_empty())
  console.write_table(pay_table.format(pay.work_out(credits)), has_problems)
}

fn classes_of(credits: [Credit]) -> List<Text> { credits.map(credit => credit.terms.account.class) }

// Returns none, once it has said why, if the rates can't be used.
fn read_rates(file: cli.File) -> Rates? {
  bytes = try console.read_bytes(file.path())
  rates_file.parse(bytes) catch refused {
    console.print_mistakes(file.text(), refused.mistakes)
    return none
  }
}

// The names of a job's sheets so far, and the first of them to have each content.
data Seen { names: Set<Text> = Set(), by_bytes: Map<List<u8>, Text> = Map() }

// Returns none if any sheet refuses the job, but reads and reports on all of them first.
fn read_days(files: [cli.FileOrDash], agreed: Rates) -> List<Day>? {
  claim read_day.calls.size == max(files.size, 1)
  claim (result is none) == (read_day returned none)
  claim if result is some(days) { days == days_read() }

  // With no files, the one sheet is standard input.
  sheet_count = max(files.size, 1)
  var days = List<Day>(), seen = Seen {}
  for at in 0..sheet_count {
    if read_day(files.get(at), agreed, edit seen) is some(settled) { days.push(settled) }
  }

  if days.size == sheet_count { days } else { none }
}

spec fn days_read() -> [Day] { read_day.calls.filter_map(call => call.result else none) }

// Returns none, once it has said why, if the sheet refuses the job.
fn read_day(file: cli.FileOrDash?, agreed: Rates, edit seen: Seen) -> Day? {
  // This comes before reading, since standard input can only be read once.
  name = file?.text() else "-"
  if not seen.names.add(name) {
    print_repeat(name, name, "name")
    return none
  }

  bytes = try console.read_bytes(file?.path())
  original: Text = seen.by_bytes.get_or_insert(bytes, name)
  if original == name { return settle_day(name, bytes, agreed) }

  // The copy may be the one that's kept, so it's checked too.
  print_repeat(original, name, "bytes")
  _ = settle_day(name, bytes, agreed)
  none
}

// Reports the sheet's problems, or else reports its mistakes and returns none.
fn settle_day(name: Str, bytes: [u8], agreed: Rates) -> Day? {
  // The sheet is settled with each shearer's names taken as one, as the rates give them.
  claim before sheet.parse(parsed, aliases) { parsed == bytes and aliases == agreed.crew.aliases }
  claim before day.settle(_, written, _) { last sheet.parse returned parsed and written == parsed }

  // The boss is told of every problem, with its sheet's name.
  claim if result is some(settled) {
    every problem in settled.problems {
      console.print_about(name, report.problem_message(problem)) called
    }
  }

  settled = day.settle(name, sheet.parse(bytes, agreed.crew.aliases), agreed) catch refused {
    console.print_mistakes(name, refused.mistakes)
    return none
  }

  console.print_problems(name, settled.problems)
  settled
}

fn refuse_job(at_fault: Str) -> u8 {
  claim result == 2

  io.print_error("tally: no pay can be worked out until the {at_fault} are mended")
  exit_refused
}

fn print_repeat(first: Str, second: Str, what: Str) {
  io.print_error("tally: {first} and {second} have the same {what}, so a day would be paid twice")
}
