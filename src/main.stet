// tally [SHEET]
// tally --pay RATES [SHEET...]
//
// Prints the totals or the pay on standard output, and what's wrong on standard error.
import cli
import io
import ./console { exit_refused }
import ./job { print_pay }
import ./report
import ./sheet
import ./tally

// Reads a shearing tally sheet, and prints each shearer's totals by class. A sheet has lines like
// "run 1" and "stand 1: reads 40, shearer Ana, class ewes", as FORMAT.md describes. Exits with 1 if
// a problem leaves a count in doubt, and with 2 if the sheet can't be read.
//
// With --pay, it reads each of a job's sheets, and prints the pay. RATES has lines like
// "class ewes: 245.50", "shearer Ana" and "shearer Ben, class ewes: 260", per hundred head.
// "shearer Ana, also Annie" says that a sheet may call Ana by that name too.
data Options {
  files: List<cli.FileOrDash>,  // a sheet, or standard input if there's none; several need --pay
  rates: cli.File?,             // work out the pay for a whole job, with this crew and these rates
}

Options is cli.Cli { files as "SHEET", rates as "--pay RATES" }

fn main() -> u8 {
  // A sound command line is acted on, and that alone decides the exit code and what's written.
  claim cli.read failed _ or print_totals called or print_pay called or cli.invalid called
  claim before cli.invalid(_, _) {
    last cli.read<Options> returned given and given.rates is none and given.files.size > 1
  }

  claim every print_totals(_) returned code { result == code }
  claim every print_pay(_, _) returned code { result == code }
  claim never uses io.write_stdout except [print_totals, print_pay]

  options = cli.read<Options>("tally", reject_repeats: true) catch e { return cli.report(e) }
  if options.rates is some(rates_file) { return print_pay(rates_file, options.files) }
  if options.files.size > 1 {
    return cli.report(cli.invalid("tally", "too many arguments for [SHEET]: expected at most 1"))
  }

  print_totals(options.files.first())
}

fn print_totals(file: cli.FileOrDash?) -> u8 {
  // What's settled is the sheet that was read, whole, with nobody renamed.
  claim before sheet.parse(parsed, aliases) {
    last io.Reader.read_all returned bytes and parsed == bytes and aliases.owners.is_empty()
  }

  claim before tally.settle(written) { last sheet.parse returned parsed and written == parsed }

  // The only table that's written is that of the settled totals, so a refused sheet has none.
  claim before io.write_stdout(table) {
    last tally.settle returned settled and table == report.totals_table(settled.totals).bytes
  }

  // Once a sheet is settled, 0 and 1 mean that the table was written, and 0 that it has no
  // problems.
  claim every tally.settle(_) returned settled {
    if io.write_stdout returned _ {
      result == if settled.problems.is_empty() { 0 } else { 1 }
    } else {
      result == 3
    }
  }

  claim if tally.settle failed _ or sheet.parse failed _ { result == 2 }
  claim if io.reader_or_stdin failed _ or io.Reader.read_all failed _ { result == 2 }

  // No sheet is passed over, unless one of the steps before settling it fails.
  claim tally.settle called
    or io.reader_or_stdin failed _
    or io.Reader.read_all failed _
    or sheet.parse failed _

  // The boss is told of every problem, even if the table then can't be written.
  claim after tally.settle(_) returned settled {
    every problem in settled.problems { io.print_error(report.problem_message(problem)) called }
  }

  bytes = console.read_bytes(file?.path()) else return exit_refused
  settled = tally.settle(sheet.parse(bytes)) catch refused {
    console.print_mistakes(none, refused.mistakes)
    return io.report(exit_refused, "tally: no totals can be given until the sheet is mended")
  }

  console.print_problems(none, settled.problems)
  console.write_table(
    report.totals_table(settled.totals),
    has_problems: not settled.problems.is_empty(),
  )
}
