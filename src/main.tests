// These tests run the real main on a simulated machine.
import server/scenarios { CommandResult, run_command, write_file }
import ./tool { example_day, with_tool }

const day_report = """
  Shearer  Class  Head
  Ana      ewes     66
  Ana      lambs    57
  Ana      rams     12
  Ben      ewes     75
  Ben      lambs    88

  """

test "a sound sheet, from a file or standard input" with scenarios {
  with_tool(() => {
    expect run_command("day.txt") == CommandResult { stdout: day_report }
    expect run_command("", input: example_day) == CommandResult { stdout: day_report }
    expect run_command("-", input: example_day) == CommandResult { stdout: day_report }
    expect run_command("", input: "") == CommandResult { stdout: "Shearer  Class  Head\n" }
  })
}

test "each kind of problem is pointed to, and the other totals are printed" with scenarios {
  input = """
    stand 1: reset to 50, shearer Ana, class ewes
    stand 1: reads 40
    stand 1: class rams
    stand 1: reset
    stand 2: reads 0, shearer Dee, class ewes
    stand 2: shearer ben
    stand 2: reads 30, shearer Cy
    stand 2: reads 42
    stand 3: reads 7
    stand 3: reads 9
    """
  stdout = """
    Shearer  Class      Head
    Ana      ewes   withheld  see lines 2, 3
    Ana      rams   withheld  see lines 2, 3, 4
    ben      ewes   withheld  see line 6
    Cy       ewes         12
    Dee      ewes   withheld  see line 6

    """
  stderr = """
    line 2: stand 1 drops from 50 (reset on line 1) to 40 with no reset noted; withheld: Ana (ewes), Ana (rams)
    line 3: stand 1 changes class with no reading on this line; withheld: Ana (ewes), Ana (rams)
    line 3: stand 1 is held but has no reading after this line; withheld: Ana (rams)
    line 4: stand 1 is reset with no reading on this line; withheld: Ana (rams)
    line 6: stand 2 changes hands with no reading on this line; withheld: ben (ewes), Dee (ewes)
    line 10: stand 3 rises from 7 (line 9) to 9 while vacant

    """
  with_tool(() => {
    expect run_command("", input: input) == CommandResult { exit_code: 1, stdout, stderr }
  })
}

test "a total that several problems withhold gives each one's line" with scenarios {
  input = """
    run 1
    stand 1: reads 100, shearer Ana, class ewes
    stand 2: reset, shearer Cy, class lambs
    stand 1: reads 190, shearer Ben
    stand 1: reads 175
    stand 2: reads 44, class rams
    stand 2: reset
    stand 1: class lambs
    stand 1: reads 210
    stand 2: reads 6

    """
  stdout = """
    Shearer  Class      Head
    Ana      ewes   withheld  see line 5
    Ben      ewes   withheld  see lines 5, 8
    Ben      lambs  withheld  see lines 5, 8
    Cy       lambs        44
    Cy       rams   withheld  see line 7

    """
  with_tool(() => {
    write_file("day.txt", input)
    ran = run_command("day.txt")
    expect (ran.exit_code, ran.stdout) == (1, stdout)
    expect ran.stderr.contains("line 5: stand 1 drops from 190 (line 4) to 175")
  })
}

test "a vacant rise across runs, and a stand that's unread in the last run" with scenarios {
  input = """
    run 1
    stand 1: reads 0, shearer Ana, class ewes
    stand 2: reads 0, shearer Dee, class ewes
    stand 1: reads 20, shearer Ben
    stand 1: reads 30, vacant
    stand 2: reads 33
    run 2
    stand 1: reads 35, shearer Cy
    stand 1: reads 50

    """
  stdout = """
    Shearer  Class      Head
    Ana      ewes         20
    Ben      ewes   withheld  see line 8
    Cy       ewes   withheld  see line 8
    Dee      ewes   withheld  see line 7

    """
  with_tool(() => {
    ran = run_command("-", input: input)
    expect (ran.exit_code, ran.stdout) == (1, stdout)
    expect ran.stderr.contains("line 7: stand 2 is held but has no reading")
  })
}

test "a copy of a stand's last handover is its closing reading" with scenarios {
  input = "stand 1: reset, shearer Ana, class ewes\n" + "stand 1: reads 20, shearer Ben\n".repeat(2)
  stdout = "Shearer  Class  Head\nAna      ewes     20\nBen      ewes      0\n"
  with_tool(() => {
    expect run_command("", input: input) == CommandResult { stdout }
  })
}

test "a sheet with a mistake has no totals" with scenarios {
  refusal = "tally: no totals can be given until the sheet is mended\n"
  with_tool(() => {
    expect run_command("", input: "{example_day}stand 1: reads 9o") == CommandResult {
      exit_code: 2,
      stderr: "line 15: expected a number in plain digits, but found \"9o\"\n{refusal}",
    }

    expect run_command("", input: "{example_day}stand 1: reads 88, shearer Ana") == CommandResult {
      exit_code: 2,
      stderr: "line 15: Ana takes stand 1 but is left on stand 2 too: "
        + "the next line about either stand must hand over or vacate stand 2 "
        + "before the next run starts\n{refusal}",
    }
  })
}

test "a second sheet is refused, and not ignored" with scenarios {
  with_tool(() => {
    write_file("mon.txt", "stand 1: reset, shearer Ana, class ewes\nstand 1: reads 20\n")
    write_file("tue.txt", "stand 1: reset, shearer Ana, class ewes\nstand 1: reads 30\n")
    ran = run_command(each("day.txt day.txt", "mon.txt tue.txt"))
    expect (ran.exit_code, ran.stdout) == (2, "")
    expect ran.stderr.contains("too many arguments")
  })
}

test "a missing file, and help" with scenarios {
  with_tool(() => {
    expect run_command("x")
      == CommandResult { exit_code: 2, stderr: "tally: \"x\": no such file or folder\n" }
    expect run_command("--help").stdout.contains("usage: tally")
    expect run_command("--help").stdout.contains("shearer Ana, also Annie")
  })
}
