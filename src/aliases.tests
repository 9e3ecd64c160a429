// Runs the real `tally --pay` on jobs where a shearer goes by another name.
import server/scenarios { CommandResult, write_file }
import ./tool { refused_job, run_pay, with_tool }

const ana_rates = "class ewes: 200\nshearer Ana, also Annie\nshearer Ben\n"

fn expect_pay(rates: Str, sheet: Str, expected: CommandResult) {
  with_tool(() => {
    write_file("rates.txt", rates)
    expect run_pay("", sheet) == expected
  })
}

test "sheep under another name go in the shearer's row, which is rounded once" with scenarios {
  stdout = """
    Shearer  Class  Head    Rate     Pay
    Ana      ewes     98  245.50  240.59
    Ana      all:     98          240.59
    all:     ewes     98          240.59
    all:     all:     98          240.59

    """
  with_tool(() => {
    write_file("rates.txt", "class ewes: 245.50\nshearer Ana, also Annie\n")
    write_file("mon.txt", "run 1\nstand 1: reads 0, shearer Ana, class ewes\nstand 1: reads 67\n")
    write_file("tue.txt", "run 1\nstand 1: reads 0, shearer Annie, class ewes\nstand 1: reads 31\n")
    expect run_pay("mon.txt tue.txt") == CommandResult { stdout }
  })
}

test "one sheet may use several names, each paid at the shearer's own rates" with scenarios {
  rates = """
    SHEARER Ben ,  ALSO  Big Ben  # on Mondays
    class ewes: 245.50
    class lambs: 210
    shearer ben, class ewes: 260
    shearer BEN, also O'B
    shearer Ben, also big ben
    shearer Ana

    """
  sheet = """
    run 1
    stand 1: reads 0, shearer big BEN, class ewes
    stand 1: reads 40, shearer Ana
    stand 1: reads 50
    run 2
    stand 1: reads 50, shearer O’B
    stand 1: reads 75, class lambs
    stand 1: reads 105

    """
  stdout = """
    Shearer  Class  Head    Rate     Pay
    Ana      ewes     10  245.50   24.55
    Ana      all:     10           24.55
    Ben      ewes     65  260.00  169.00
    Ben      lambs    30  210.00   63.00
    Ben      all:     95          232.00
    all:     ewes     75          193.55
    all:     lambs    30           63.00
    all:     all:    105          256.55

    """
  expect_pay(rates, sheet, CommandResult { stdout })
}

test "a total that's withheld under another name withholds the shearer's row" with scenarios {
  tuesday = """
    run 1
    stand 1: reads 60, shearer Annie, class ewes
    stand 2: reads 0, shearer Ben, class ewes
    stand 1: reads 16
    stand 2: reads 45

    """
  stdout = """
    Shearer  Class      Head    Rate       Pay
    Ana      ewes   withheld  200.00  withheld  see tue.txt
    Ana      all:   withheld          withheld
    Ben      ewes         45  200.00     90.00
    Ben      all:         45             90.00
    all:     ewes   withheld          withheld
    all:     all:   withheld          withheld

    """
  stderr = """
    tue.txt: line 4: stand 1 drops from 60 (line 2) to 16 with no reset noted; withheld: Annie (ewes)

    """
  with_tool(() => {
    write_file("rates.txt", ana_rates)
    write_file("mon.txt", "run 1\nstand 1: reads 0, shearer Ana, class ewes\nstand 1: reads 50\n")
    write_file("tue.txt", tuesday)
    expect run_pay("mon.txt tue.txt") == CommandResult { exit_code: 1, stdout, stderr }
  })
}

test "a class is never renamed, and a name may have the word also" with scenarios {
  rates = """
    class Merino: 300
    shearer Cy, also Merino
    shearer Di Also, also Also Ran
    shearer Ana, also Annie

    """
  sheet = """
    run 1
    stand 1: reads 0, shearer Merino, class merino
    stand 2: reads 0, shearer also ran, class merino
    stand 1: reads 20
    stand 2: reads 9

    """
  stdout = """
    Shearer  Class   Head    Rate    Pay
    Cy       Merino    20  300.00  60.00
    Cy       all:      20          60.00
    Di Also  Merino     9  300.00  27.00
    Di Also  all:       9          27.00
    all:     Merino    29          87.00
    all:     all:      29          87.00

    """
  expect_pay(rates, sheet, CommandResult { stdout })
}

test "a name that's neither in the crew nor given by also refuses the job" with scenarios {
  sheet = "run 1\nstand 1: reads 0, shearer Anna, class ewes\nstand 1: reads 50\n"
  message = "-: line 2: Anna holds a stand but isn't in the crew"
  expect_pay(ana_rates, sheet, refused_job("sheets", [message]))
}

test "a shearer can't be left on two stands under two names" with scenarios {
  sheet = """
    stand 1: reads 0, shearer Ana, class ewes
    stand 2: reads 0, shearer Annie, class ewes
    run 1
    stand 1: reads 50
    stand 2: reads 40

    """
  message = "-: line 2: Ana takes stand 2 but is left on stand 1 too: the next line about either "
    + "stand must hand over or vacate stand 1 before the next run starts"
  expect_pay(ana_rates, sheet, refused_job("sheets", [message]))
}

test "nor can they work two stands to the end of the sheet" with scenarios {
  sheet = """
    run 1
    stand 1: reads 0, shearer Ana, class ewes
    stand 2: reads 0, shearer Annie, class ewes
    stand 1: reads 50
    stand 2: reads 40

    """
  message = "-: line 3: Ana takes stand 2 but is left on stand 1 too: the next line about either "
    + "stand must hand over or vacate stand 1 before the next run starts"
  expect_pay("class ewes: 200\nshearer Ana, also Annie\n", sheet, refused_job("sheets", [message]))
}

test "a rise at a vacant stand holds up no pay for another, under either name" with scenarios {
  sheet = """
    stand 1: reset, shearer Annie, class ewes
    stand 2: reads 4, class wethers
    stand 1: shearer Ana
    stand 1: reads 67
    stand 2: reads 6

    """
  stdout = """
    Shearer  Class  Head    Rate     Pay
    Ana      ewes     67  245.50  164.49
    Ana      all:     67          164.49
    all:     ewes     67          164.49
    all:     all:     67          164.49

    """
  stderr = "mon.txt: line 5: stand 2 rises from 4 (line 2) to 6 while vacant\n"
  with_tool(() => {
    write_file("rates.txt", "class ewes: 245.50\nshearer Ana, also Annie\n")
    write_file("mon.txt", sheet)
    expect run_pay("mon.txt") == CommandResult { exit_code: 1, stdout, stderr }
  })
}

test "a change of name isn't a handover, so it needs no reading on its line or after it"
    with scenarios {
  sheet = """
    stand 1: reads 0, shearer Ana, class ewes
    stand 1: shearer Annie
    stand 1: reads 50, shearer Ana

    """
  stdout = """
    Shearer  Class  Head    Rate     Pay
    Ana      ewes     50  200.00  100.00
    Ana      all:     50          100.00
    all:     ewes     50          100.00
    all:     all:     50          100.00

    """
  expect_pay(ana_rates, sheet, CommandResult { stdout })
}

test "a change of name doesn't make a doubled reset a real repeat" with scenarios {
  sheet = """
    stand 1: reset, shearer Ana, class ewes
    stand 1: reads 50, reset
    stand 1: reads 50, reset, shearer Annie
    """
  with_tool(() => {
    write_file("rates.txt", ana_rates)
    expect run_pay("", sheet).stderr.starts_with("-: line 3: stand 1 repeats the reading and reset")
  })
}

test "a sheet that withholds a row under two names is named once" with scenarios {
  sheet = """
    stand 1: reads 0, shearer Annie, class ewes
    stand 1: vacant
    stand 2: reads 0, shearer Ana, class ewes

    """
  stdout = """
    Shearer  Class      Head    Rate       Pay
    Ana      ewes   withheld  200.00  withheld  see -
    Ana      all:   withheld          withheld
    all:     ewes   withheld          withheld
    all:     all:   withheld          withheld

    """
  stderr = """
    -: line 2: stand 1 changes hands with no reading on this line; withheld: Annie (ewes)
    -: line 3: stand 2 is held but has no reading after this line; withheld: Annie (ewes)

    """
  expect_pay(ana_rates, sheet, CommandResult { exit_code: 1, stdout, stderr })
}

test "a missing rate is reported once, whichever names the shearer goes by" with scenarios {
  sheet = "stand 1: reads 0, shearer Annie, class rams\nstand 1: reads 4, shearer Ana\n"
  expect_pay(ana_rates, sheet, refused_job("sheets", ["-: line 1: Annie has no rate for rams"]))
}

test "a name that's taken, or two on one line, refuses the job" with scenarios {
  (lines, message) = each(
    (
      "shearer Ana, also Annie\nshearer Annie, class ewes: 250",
      "line 2: Annie is in the crew, so can't be another name for Ana",
    ),
    (
      "shearer Ana, also Blue\nshearer Ben, also BLUE",
      "line 3: BLUE is already another name for Ana, on line 2",
    ),
    ("shearer Ana, also Annie, also Nan", "line 2: expected a line like"),
  )
  with_tool(() => {
    write_file("rates.txt", "class ewes: 200\n{lines}\n")
    write_file("mon.txt", "run 1\nstand 1: reads 0, shearer Ana, class ewes\nstand 1: reads 50\n")
    ran = run_pay("mon.txt")
    expect (ran.exit_code, ran.stdout, ran.stderr.lines().size) == (2, "", 2)
    expect ran.stderr.starts_with("rates.txt: {message}")
  })
}

type Name = ana | annie | nan | ben | blue
type Stand = Int where 1 <= it <= 2
type Reading = rising | dropped | missing
type Line = run | record(Stand, Reading, Name?)

fn line_text(line: Line, at: Int) -> Text {
  :record(stand, reading, holder) = line else return "run {at}"
  figure: Text = match reading {
    :rising => "reads {at}, "
    :dropped => "reads 0, "
    :missing => ""
  }

  change: Text = if holder is some(name) { "shearer {name}" } else { "vacant" }
  "stand {stand}: {figure}class ewes, {change}"
}

test "any sheet is paid, withheld or refused as if it had been altered to the crew's names" (
  drawn: List<Line>,
) with scenarios {
  with_tool(() => {
    write_file("rates.txt", "{ana_rates}shearer Ana, also Nan\nshearer Ben, also Blue")

    // So that no drawn line is its stand's only one.
    var sheet = "stand 1: vacant\nstand 2: vacant\n"
    for at, line in drawn.first_items(10) {
      sheet.add("{line_text(line, at)}\n")
      ran = run_pay("", sheet)
      altered =
        run_pay("", sheet.replace("annie", "ana").replace("nan", "ana").replace("blue", "ben"))
      expect (ran.exit_code, ran.stdout) == (altered.exit_code, altered.stdout)
      expect ran.stderr.lines().size == altered.stderr.lines().size
    }
  })
}
