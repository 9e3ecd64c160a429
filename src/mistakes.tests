import server/scenarios { CommandResult, run_command }
import ./tool { example_day, refused_job, run_pay, with_tool }

// Unfinished moves and missing classes. moves.tests has more about moves and runs.

// Returns the lines of the mistakes, where lines 1 to 3 put Ana, Ben and Cy on stands 1 to 3.
fn mistaken_lines(later: [Str]) -> List<Int> {
  text = """
    stand 1: reads 0, shearer Ana, class ewes
    stand 2: reads 0, shearer Ben, class ewes
    stand 3: reads 0, shearer Cy, class ewes
    {later.join("\n")}
    """
  entries = sheet.parse(text).entries
  find(board.replay(entries), entries).map(mistake => mistake.line)
}

test "three shearers can rotate, with the lines in any order" {
  var lines = ["stand 1: shearer Ben", "stand 2: shearer Cy", "stand 3: shearer Ana"]
  lines.swap(0, each(0..3))
  lines.swap(1, each(1..3))
  expect mistaken_lines(lines).is_empty()
}

test "other stands' lines can come between the halves of a move" {
  expect mistaken_lines(["stand 1: shearer Ben", "stand 3: reads 5", "stand 2: vacant"]).is_empty()
}

test "half of a swap is a mistake, whatever follows it" {
  next = each("", "stand 1: reads 9", "stand 2: reads 9", "stand 1: vacant")
  expect mistaken_lines(["stand 1: shearer Ben", next]) == [4]
}

test "leaving the old stand later doesn't mend it" {
  expect mistaken_lines(["stand 1: shearer Ben", "stand 1: reads 9", "stand 2: vacant"]) == [4]
}

test "a third stand doesn't hide the first" {
  expect mistaken_lines(["stand 1: shearer Ben", "stand 3: shearer Ben", "stand 1: vacant"]) == [4]
}

test "a move that's open when a run starts is one mistake, whatever else is wrong with it" {
  before = each("", "stand 1: reads 9", "stand 2: reads 9", "stand 3: reads 9")
  after = each("", "run 3", "stand 1: reads 9", "stand 1: vacant", "stand 3: reads 9\nrun 3")
  last = each("", "stand 2: vacant")
  expect mistaken_lines(["stand 1: shearer Ben", before, "run 2", after, last]) == [4]
}

test "each move that's open when a run starts has its own mistake" {
  expect mistaken_lines([
    "stand 4: shearer Ben, class ewes",
    "stand 5: shearer Ana, class ewes",
    "run 2",
    "stand 1: vacant",
    "stand 2: vacant",
  ]) == [4, 5]
}

test "a stand's missing class is a mistake apart from the move to it" {
  expect mistaken_lines(["stand 4: shearer Ben", each("", "run 2\nstand 2: vacant")]) == [4, 4]
}

test "a stand needs a class by the time that it's taken" {
  expect mistaken_lines(["stand 4: shearer Dee", "stand 4: class ewes"]) == [4]
  expect mistaken_lines(["stand 4: class ewes", "stand 4: shearer Dee"]).is_empty()
}

// Doubled resets and lone lines, through the real command.

// Returns the lines that the sheet is refused at, which have to be the same with `--pay`.
fn refused_lines(text: Str) -> List<Int> {
  var lines = List<Int>()
  with_tool(() => {
    lines = lines_in(run_command("", input: text), "line ")
    expect lines_in(run_pay("", text), "-: line ") == lines
  })

  lines
}

fn lines_in(ran: CommandResult, prefix: Str) -> List<Int> {
  if ran.exit_code != 2 { return [] }
  expect ran.stdout == ""
  ran.stderr.lines().filter_map(error => (try error.strip_prefix(prefix)).cut(':').0.to_int())
}

test "a reset that's written twice refuses the sheet" with scenarios {
  reset = "stand 1: reads 190, reset, class lambs\n"
  expect refused_lines(example_day.replace(reset, reset + reset)) == [11]

  reworded = "STAND 1: reads 190, class Lambs, reset to 0  # after smoko\n"
  expect refused_lines(example_day.replace("class rams\n", "class rams\n{reworded}")) == [12]
}

test "the message says how to show a real repeat" with scenarios {
  input = "stand 3: reset, shearer Ana, class ewes\n" + "stand 3: reads 40, reset\n".repeat(2)
  message = "line 3: stand 3 repeats the reading and reset of line 2, so its sheep would be "
    + "counted twice: remove one, or show a real repeat by a plain reading between the two"
  with_tool(() => {
    expect run_command("", input: input).stderr.lines()[0] == message
  })
}

test "a repeat is real after a run's line or a reading, or with a change" with scenarios {
  input = """
    run 1
    stand 1: reads 0, reset, shearer Ana, class ewes
    stand 1: reads 0, reset
    stand 2: reads 7, class ewes
    stand 1: reads 40, reset
    run 2
    stand 1: reads 40, reset
    stand 1: reads 0
    stand 1: reads 40, reset
    stand 1: reads 40, reset, class lambs
    stand 1: reads 40, reset, shearer Ben
    stand 1: reads 12
    stand 2: reads 7
    """
  stdout = """
    Shearer  Class  Head
    Ana      ewes    160
    Ana      lambs    40
    Ben      lambs    12

    """
  with_tool(() => {
    expect run_command("", input: input) == CommandResult { stdout }
  })
}

test "each copy is reported, along with the other mistakes" with scenarios {
  reset = "stand 1: reads 88, reset to 5"
  (lines, refused): (List<Text>, List<Int>) = each(
    ([reset, reset, "stand 2: shearer Ben", reset], [16, 17, 18]),
    ([reset, "{reset}, shearer BEN, class lambs"], [16]),
    (["{reset}, vacant", "{reset}, vacant"], [16]),
    ([reset, "run 3", "stand 2: reads 140", reset], []),
    ([reset, "stand 1: class lambs", reset], []),
    ([reset, "stand 1: reads 88, reset to 6"], []),
    ([reset, "stand 1: reads 89, reset to 5"], []),
    (["stand 1: reads 88, reset to 90", "stand 1: reads 88, reset to 90"], []),
  )
  expect refused_lines(example_day + lines.join("\n")) == refused
}

test "a stand's only line refuses the sheet, if it names no shearer" with scenarios {
  expect refused_lines(example_day.replace("stand 2: reads 83", "stand 22: reads 83")) == [12]
  expect refused_lines("stand 1: reads 150\nstand 2: reads 210{each("", ", vacant")}") == [1, 2]
}

test "the message gives the stand, and its sheet's name in a job" with scenarios {
  reason = "has no other line, and this one names no shearer: "
    + "check the stand's number, or say who holds it"
  with_tool(() => {
    expect run_pay("mon.txt -", "stand 1: reads 150\nstand 22: reads 210, vacant")
      == refused_job("sheets", ["-: line 1: stand 1 {reason}", "-: line 2: stand 22 {reason}"])
  })
}

test "a lone line is reported with the other mistakes, and a spare stand isn't" with scenarios {
  reset = "stand 1: reads 88, reset"
  (lines, refused): (List<Text>, List<Int>) = each(
    (
      ["stand 3: reset", reset, reset, "stand 2: shearer Ben", "stand 4: class ewes"],
      [15, 17, 18, 19],
    ),
    (["stand 3: vacant"], [15]),
    (["stand 3: reads 0, shearer Cy"], [15]),
    (["stand 3: reads 0, shearer Cy, class ewes"], []),
    (["stand 3: reads 7", "run 3", "stand 03: vacant"], []),
  )
  expect refused_lines(example_day + lines.join("\n")) == refused
}
