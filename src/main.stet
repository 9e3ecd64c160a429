// tally [SHEET]
//
// Prints the totals on standard output, and what's wrong with the sheet on standard error.
import cli
import io
import ./report
import ./sheet
import ./tally

const exit_problems = 1
const exit_refused = 2
const exit_output_lost = 3

// Reads a shearing tally sheet, and prints each shearer's totals by class. A sheet has lines like
// "run 1" and "stand 1: reads 40, shearer Ana, class ewes", as FORMAT.md describes. Exits with 1 if
// a problem leaves a count in doubt, and with 2 if the sheet can't be read.
data Options {
  file: cli.FileOrDash?,  // the tally sheet, or standard input if there's none
}

Options is cli.Cli { file as "SHEET" }

fn main() -> u8 {
  // A sound command line is acted on, and that alone decides the exit code and what's written.
  claim cli.read failed _ or print_totals called
  claim every print_totals(_) returned code { result == code }
  claim never uses io.write_stdout except [print_totals]

  options = cli.read<Options>("tally") catch e { return cli.report(e) }
  print_totals(options.file)
}

fn print_totals(file: cli.FileOrDash?) -> u8 {
  // What's settled is the sheet that was read, whole.
  claim before sheet.parse(parsed) { last io.Reader.read_all returned bytes and parsed == bytes }
  claim before tally.settle(written) { last sheet.parse returned parsed and written == parsed }

  // The only table that's written is that of the settled totals, so a refused sheet has none.
  claim before io.write_stdout(table) {
    last tally.settle returned settled and table == report.totals_table(settled.totals).bytes
  }

  // Once a sheet is settled, 0 and 1 mean that the table was written, and 0 that it has no
  // problems.
  claim every tally.settle(_) returned settled {
    if io.write_stdout returned _ {
      result == if settled.problems.is_empty() { 0 } else { 1 }
    } else {
      result == 3
    }
  }

  claim if tally.settle failed _ or sheet.parse failed _ { result == 2 }
  claim if io.reader_or_stdin failed _ or io.Reader.read_all failed _ { result == 2 }

  // No sheet is passed over, unless one of the steps before settling it fails.
  claim tally.settle called
    or io.reader_or_stdin failed _
    or io.Reader.read_all failed _
    or sheet.parse failed _

  // The boss is told of every problem, even if the table then can't be written.
  claim after tally.settle(_) returned settled {
    every problem in settled.problems { io.print_error(report.problem_message(problem)) called }
  }

  bytes = (io.reader_or_stdin(file?.path()).read_all()) catch e {
    return io.report(exit_refused, "tally: {e}")
  }

  settled = tally.settle(sheet.parse(bytes)) catch refused {
    for mistake in refused.mistakes { io.print_error("line {mistake.line}: {mistake.reason}") }
    return io.report(exit_refused, "tally: no totals can be given until the sheet is mended")
  }

  for at, problem in settled.problems {
    invariant every earlier in settled.problems[..at] {
      io.print_error(report.problem_message(earlier)) called
    }

    io.print_error(report.problem_message(problem))
  }

  io.write_stdout(report.totals_table(settled.totals)) catch e {
    return io.report(exit_output_lost, "tally: the report is incomplete: {e}")
  }

  if settled.problems.is_empty() { 0 } else { exit_problems }
}
