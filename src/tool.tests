// Runs the real command on a simulated machine, for the other files' tests.
import server/scenarios { CommandResult, run_command }
import ./main

pub const example_day: Str = embed "../examples/day.txt"
const example_next_day: Str = embed "../examples/next-day.txt"
const example_rates: Str = embed "../examples/rates.txt"

pub const monday = """
  run 1
  stand 1: reads 120, shearer Ana, class ewes
  stand 2: reset, shearer Ben, class ewes
  stand 1: reads 163, shearer Ben
  stand 2: reads 48, shearer Ana
  stand 1: reads 190
  stand 2: reads 72

  """

// The machine starts with these files, which a test may write over.
pub fn with_tool(scene: fn()) {
  files = [
    ("day.txt", example_day.bytes),
    ("rates.txt", example_rates.bytes),
    ("mon.txt", monday.bytes),
    ("tue.txt", example_next_day.bytes),
  ]
  scenarios.run(main.main, autostart: false, files: files, scene)
}

pub fn run_pay(sheets: Str, input: Str = "") -> CommandResult {
  run_command("--pay rates.txt {sheets}", input: input)
}

// What a job prints when its rates or its sheets refuse it.
pub fn refused_job(at_fault: Str, messages: [Str]) -> CommandResult {
  last = "tally: no pay can be worked out until the {at_fault} are mended"
  CommandResult { exit_code: 2, stderr: "{messages.join("\n")}\n{last}\n" }
}
