// Runs the real command on sheets where a move is made near the start of a run.
import server/scenarios { CommandResult, run_command }
import ./printout
import ./tool { with_tool }

fn expect_left_on_two(input: Str, line: Int, shearer: Str, from: Int, to: Int) {
  error = "line {line}: {shearer} takes stand {to} but is left on stand {from} too: the next line "
    + "about either stand must hand over or vacate stand {from} before the next run starts"
  with_tool(() => { expect printout.of(input) == :refusal([error]) })
}

fn expect_table(input: Str, stdout: Str) {
  with_tool(() => {
    expect run_command("", input: input) == CommandResult { stdout }
  })
}

test "half of a swap doesn't pass for a move that takes whole runs" with scenarios {
  input = """
    run 1
    stand 1: reads 0, shearer Ana, class ewes
    stand 2: reads 0, shearer Ben, class ewes
    stand 1: reads 20, shearer Ben
    run 2
    run 3
    stand 2: reads 150, vacant
    stand 1: reads 160, vacant
    """
  expect_left_on_two(input, line: 4, shearer: "Ben", from: 2, to: 1)
}

test "a run can't start between the halves of a swap" with scenarios {
  input = """
    run 1
    stand 1: reads 0, shearer Ana, class ewes
    stand 2: reads 0, shearer Ben, class ewes
    stand 2: reads 45
    stand 1: reads 40, shearer Ben
    run 2
    stand 2: reads 45, shearer Ana
    stand 1: reads 84
    stand 2: reads 86
    """
  expect_left_on_two(input, line: 5, shearer: "Ben", from: 2, to: 1)
}

test "in a rotation, only the move that a run cuts short is reported" with scenarios {
  input = """
    run 1
    stand 1: reads 0, shearer Ana, class ewes
    stand 2: reads 0, shearer Ben, class ewes
    stand 3: reads 0, shearer Cy, class ewes
    stand 1: reads 30, shearer Ben
    stand 2: reads 35, shearer Cy
    run 2
    stand 3: reads 28, shearer Ana
    stand 1: reads 66
    stand 2: reads 62
    stand 3: reads 59
    """
  expect_left_on_two(input, line: 6, shearer: "Cy", from: 3, to: 2)
}

test "the sheet's first run counts, even if no counter has moved" with scenarios {
  input = """
    stand 1: reads 0, shearer Ana, class ewes
    stand 2: reads 0, shearer Ana, class ewes
    run 1
    stand 1: reads 0, vacant
    stand 2: reads 41
    """
  expect_left_on_two(input, line: 2, shearer: "Ana", from: 1, to: 2)
}

test "a swap can end one run or begin another" with scenarios {
  input = """
    run 1
    stand 1: reads 0, shearer Ana, class ewes
    stand 2: reads 0, shearer Ben, class ewes
    stand 1: reads 40, shearer Ben
    stand 2: reads 45, shearer Ana
    run 2
    stand 1: reads 84
    stand 2: reads 86
    run 3
    stand 2: reads 86, shearer Ben
    stand 1: reads 84, shearer Ana
    stand 1: reads 120
    stand 2: reads 130
    """
  stdout = """
    Shearer  Class  Head
    Ana      ewes    117
    Ben      ewes    133

    """
  expect_table(input, stdout)
}

test "a comment about a run doesn't start one" with scenarios {
  input = """
    run 1
    stand 1: reads 0, shearer Ana, class ewes
    stand 2: reads 0, shearer Ben, class ewes
    stand 3: reads 0, shearer Cy, class ewes
    stand 1: reads 20, shearer Ben
    # run 2 starts at 9:30
    stand 3: reads 19
    stand 2: reads 22, vacant
    run 2
    stand 1: reads 70
    stand 3: reads 64
    """
  stdout = """
    Shearer  Class  Head
    Ana      ewes     20
    Ben      ewes     72
    Cy       ewes     64

    """
  expect_table(input, stdout)
}

type Stand = Int where 1 <= it <= 3
type Shearer = ana | ben
type Line = run(u8) | comment | reading(Stand) | handover(Stand, Shearer?)

// Every record has a class and a reading, so that only a move can get the sheet refused.
fn line_text(line: Line, reading: Int) -> Text {
  match line {
    :run(number) => "run {number}"
    :comment => "# run 2 is next"
    :reading(stand) => "stand {stand}: reads {reading}, class ewes"
    :handover(stand, none) => "stand {stand}: reads {reading}, class ewes, vacant"
    :handover(stand, some(who)) => "stand {stand}: reads {reading}, class ewes, shearer {who.name}"
  }
}

// Ends by vacating each stand, so that a move which is still open may be finished. That mustn't be
// the spare stand's only line.
fn sheet_text(lines: [Line]) -> Text {
  var whole: List<Line> = [:reading(3)]
  whole.extend(lines)
  for stand in 1..=3 { whole.push(:handover(stand, none)) }
  List.filled_by(whole.size, at => line_text(whole[at], at)).join("\n")
}

fn has_two_stands_at_a_run(lines: [Line]) -> Bool {
  var holders = Map<Int, Shearer?>()
  for line in lines {
    if line is :handover(stand, who) { holders[stand] = who }
    if line is :run(_) and Shearer.all.any(who => holders.count((_, each) => each == who) > 1) {
      return true
    }
  }

  false
}

// Tries a run's line at each place in turn, and compares the sheet with one that has no runs.
test "runs refuse a sheet if somebody holds two stands at one, and otherwise change nothing" (
  drawn: List<Line>,
  number: u8,
) with scenarios {
  var lines: List<Line> = [:handover(1, :ana), :handover(2, :ben)]
  lines.extend(drawn.first_items(10))
  with_tool(
    () => for at in 0..=lines.size {
      var with_run = copy lines
      with_run.insert(at, :run(number))
      input = sheet_text(with_run)
      if has_two_stands_at_a_run(with_run) {
        :refusal(errors) = printout.of(input) else panic("the sheet was accepted")
        expect errors.all(error => error.ends_with("before the next run starts"))
        expect Set.of(errors.map(error => "{error.cut(':').0}")).size == errors.size
      } else {
        runless = with_run.map(line => if line is :run(_) { Line.comment } else { line })
        expect run_command("", input: input) == run_command("", input: sheet_text(runless))
      }
    }
  )
}
