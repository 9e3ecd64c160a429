// Runs the real command on sheets with a slip of the pen that has to refuse them.
import server/scenarios { CommandResult, run_command }
import ./job { pay, with_job }

const day: Str = embed "../examples/day.txt"

// Returns the lines that the sheet is refused at, which have to be the same with `--pay`.
fn refused_lines(text: Str) -> List<Int> {
  var lines = List<Int>()
  with_job(() => {
    lines = lines_in(run_command("", input: text), "line ")
    expect lines_in(pay("", text), "-: line ") == lines
  })

  lines
}

fn lines_in(ran: CommandResult, prefix: Str) -> List<Int> {
  if ran.exit_code != 2 { return [] }
  expect ran.stdout == ""
  ran.stderr.lines().filter_map(error => (try error.strip_prefix(prefix)).cut(':').0.to_int())
}

test "a reset that's written twice refuses the sheet" with scenarios {
  reset = "stand 1: reads 190, reset, class lambs\n"
  expect refused_lines(day.replace(reset, reset + reset)) == [11]

  reworded = "STAND 1: reads 190, class Lambs, reset to 0  # after smoko\n"
  expect refused_lines(day.replace("class rams\n", "class rams\n{reworded}")) == [12]
}
