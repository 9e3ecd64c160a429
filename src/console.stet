// Reads a file, prints its messages and writes a table, in the same way for the totals and the pay.
import io
import ./problems { Problem }
import ./report
import ./text_file { Mistake }

const exit_problems = 1
pub const exit_refused = 2
const exit_output_lost = 3

// With no path, it reads standard input. Returns none, once it has said why, if it can't.
pub fn read_bytes(path: Path?) -> List<u8>? {
  (io.reader_or_stdin(path).read_all()) catch e {
    Log.line("tally: {e}")
    return none
  }
}

pub fn print_mistakes(file: Str?, mistakes: [Mistake]) {
  for mistake in mistakes { print_about(file, report.mistake_message(mistake)) }
}

pub fn print_problems(file: Str?, found: [Problem]) {
  claim every problem in found { print_about(file, report.problem_message(problem)) called }
  claim if file is none {
    every problem in found { io.print_error(report.problem_message(problem)) called }
  }

  for problem in found { print_about(file, report.problem_message(problem)) }
}

// A job has several files, so its messages begin with a name. Those of a single sheet don't.
fn print_about(file: Str?, message: Str) {
  if file is some(name) { io.print_error("{name}: {message}") } else { io.print_error(message) }
}

// Returns the exit code.
pub fn write_table(table: Str, has_problems: Bool) -> u8 {
  claim result == if not io.write_stdout returned _ { 3 } else if has_problems { 1 } else { 0 }

  io.write_stdout(table) catch e {
    return io.report(exit_output_lost, "tally: the report is incomplete: {e}")
  }

  if has_problems { exit_problems } else { 0 }
}
