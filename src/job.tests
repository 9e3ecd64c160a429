// These tests run the real `tally --pay` on a simulated machine.
import server/scenarios { CommandResult, run_command, write_file }
import ./tool { monday, refused_job, run_pay, with_tool }

test "a job's days are added up and paid, in either order" with scenarios {
  stdout = """
    Shearer  Class  Head    Rate     Pay
    Ana      ewes     98  245.50  240.59
    Ana      rams     12  491.00   58.92
    Ana      all:    110          299.51
    Ben      ewes     75  260.00  195.00
    Ben      lambs    88  210.50  185.24
    Ben      all:    163          380.24
    all:     ewes    173          435.59
    all:     lambs    88          185.24
    all:     rams     12           58.92
    all:     all:    273          679.75

    """
  with_tool(() => {
    expect run_pay("tue.txt mon.txt") == CommandResult { stdout }
    expect run_pay("mon.txt tue.txt") == CommandResult { stdout }
  })
}

test "names match across files, and each row is rounded once" with scenarios {
  own_rates = """
    shearer O'Neil, class rams: 0
    class ewes: 245.5
    class lambs: 210.50
    SHEARER O’NEIL
    class hoggets: 230.49

    """
  first = """
    stand 1: reads 0, shearer o’neil, class ewes
    stand 1: reads 1, vacant
    stand 2: reads 0, shearer O'Neil, class lambs
    stand 2: reads 1, vacant

    """
  second = """
    stand 1: reads 0, shearer O’Neil, class ewes
    stand 1: reads 1, vacant
    stand 2: reads 0, shearer O’Neil, class rams
    stand 2: reads 3, vacant

    """
  third = """
    stand 1: reads 0, shearer O'Neil, class ewes
    stand 1: reads 1, vacant
    stand 2: reads 0, shearer O'Neil, class hoggets
    stand 2: reads 1, vacant

    """
  stdout = """
    Shearer  Class    Head    Rate    Pay
    O'Neil   ewes        3  245.50   7.37
    O'Neil   hoggets     1  230.49   2.30
    O'Neil   lambs       1  210.50   2.11
    O'Neil   rams        3    0.00   0.00
    O'Neil   all:        8          11.78
    all:     ewes        3           7.37
    all:     hoggets     1           2.30
    all:     lambs       1           2.11
    all:     rams        3           0.00
    all:     all:        8          11.78

    """
  with_tool(() => {
    write_file("rates.txt", own_rates)
    write_file("mon.txt", first)
    write_file("wed.txt", third)
    expect run_pay("mon.txt - wed.txt", second) == CommandResult { stdout }
  })
}

test "problems are reported sheet by sheet, and a withheld row names its sheets" with scenarios {
  wednesday = """
    stand 1: reads 50, shearer Ana, class ewes
    stand 1: reads 40
    stand 2: reads 0, shearer Cy, class lambs
    stand 2: reads 100, vacant

    """
  stdout = """
    Shearer  Class      Head    Rate       Pay
    Ana      ewes   withheld  245.50  withheld  see wed.txt, mon.txt
    Ana      rams         12  491.00     58.92
    Ana      all:   withheld          withheld
    Ben      ewes   withheld  260.00  withheld  see mon.txt
    Ben      lambs        88  210.50    185.24
    Ben      all:   withheld          withheld
    Cy       lambs       100  210.50    210.50
    Cy       all:        100            210.50
    all:     ewes   withheld          withheld
    all:     lambs       188            395.74
    all:     rams         12             58.92
    all:     all:   withheld          withheld

    """
  stderr = """
    wed.txt: line 2: stand 1 drops from 50 (line 1) to 40 with no reset noted; withheld: Ana (ewes)
    mon.txt: line 4: stand 1 changes hands with no reading on this line; withheld: Ana (ewes), Ben (ewes)

    """
  with_tool(() => {
    write_file("wed.txt", wednesday)
    write_file("mon.txt", monday.replace("reads 163, ", ""))
    expect run_pay("wed.txt tue.txt mon.txt") == CommandResult { exit_code: 1, stdout, stderr }
  })
}

test "a job on which nobody shore has just its sum, even with a rise at a vacant stand"
    with scenarios {
  wet = "# rained off\nrun 1\nstand 1: reads 4, class wethers\n"
  stdout = "Shearer  Class  Head  Rate   Pay\nall:     all:      0        0.00\n"
  stderr = "-: line 4: stand 1 rises from 4 (line 3) to 6 while vacant\n"
  with_tool(() => {
    write_file("wet.txt", wet)
    ran = run_pay("wet.txt")
    expect (ran.exit_code, ran.stdout) == (2, "")
    expect ran.stderr.starts_with("wet.txt: line 3: stand 1 has no other line")
    expect run_pay("", "{wet}stand 1: reads 4") == CommandResult { stdout }
    expect run_pay("", "{wet}stand 1: reads 6") == CommandResult { exit_code: 1, stdout, stderr }
  })
}

test "a shearer who isn't in the crew refuses the job" with scenarios {
  slipped = """
    run 1
    stand 1: reads 0, shearer Ben, class ewes
    stand 1: reads 40, vacant
    stand 2: reads 0, shearer Anna, class ewes
    stand 2: reads 0, vacant

    """
  with_tool(() => {
    write_file("tue.txt", slipped)
    expect run_pay("mon.txt tue.txt")
      == refused_job("sheets", ["tue.txt: line 4: Anna holds a stand but isn't in the crew"])
  })
}

test "a class with only somebody else's rate refuses the job" with scenarios {
  input = """
    stand 1: reads 0, shearer Ana, class ewes
    stand 1: reads 30, class rams
    stand 1: reads 34

    """
  with_tool(() => {
    write_file("rates.txt", "class ewes: 245.50\nshearer Ana\nshearer Ben, class rams: 500\n")
    expect run_pay("", input) == refused_job("sheets", ["-: line 2: Ana has no rate for rams"])
  })
}

test "a slip in the class of a shearer's own rate refuses the job" with scenarios {
  with_tool(() => {
    write_file("rates.txt", "class ewes: 245.50\nshearer Ben, class ewe: 260\n")
    ran = run_pay("", "stand 1: reset, shearer Ben, class ewes\nstand 1: reads 100\n")
    expect (ran.exit_code, ran.stdout) == (2, "")
    expect ran.stderr.starts_with("rates.txt: line 2: ")
  })
}

test "an own rate may go unused, if its class has a rate or is worked on any sheet" with scenarios {
  own_rates = """
    class ewes: 245.50
    class lambs: 210
    shearer Ben, class lambs: 220
    shearer Ben, class rams: 500
    shearer Cy, class rams: 480

    """
  stdout = """
    Shearer  Class  Head    Rate     Pay
    Ben      ewes    100  245.50  245.50
    Ben      all:    100          245.50
    Cy       rams      5  480.00   24.00
    Cy       all:      5           24.00
    all:     ewes    100          245.50
    all:     rams      5           24.00
    all:     all:    105          269.50

    """
  with_tool(() => {
    write_file("rates.txt", own_rates)
    write_file("mon.txt", "stand 1: reset, shearer Ben, class ewes\nstand 1: reads 100\n")
    write_file("wet.txt", "# rained off\nrun 1\n")
    write_file("wed.txt", "stand 1: reset, shearer Cy, class rams\nstand 1: reads 5\n")
    expect run_pay("mon.txt wet.txt wed.txt") == CommandResult { stdout }

    // It's enough to hold the stand, with a total that's 0 or withheld.
    opening = "stand 1: reset, shearer Cy, class RAMS\n"
    expect run_pay("- mon.txt", "{opening}stand 1: reads 0").exit_code == 0
    expect run_pay("- mon.txt", opening).exit_code == 1
  })
}

test "each stray own rate is reported after the sheets' problems, if nothing else refuses the job"
    with scenarios {
  own_rates = """
    shearer Ana, class ewe: 250
    class ewes: 245.50
    shearer Cy, class rams: 480
    shearer Ben, class EWE: 260

    """
  spare = "stand 3: reads 0, class rams\nstand 3: reads 2"
  reason = "has no class rate, and nobody holds a stand under it: is it misspelled?"
  with_tool(() => {
    write_file("rates.txt", own_rates + each("", "shearer Ana, also Annie"))
    expect run_pay("mon.txt -", spare) == refused_job("rates", [
      "-: line 2: stand 3 rises from 0 (line 1) to 2 while vacant",
      "rates.txt: line 1: class ewe {reason}",
      "rates.txt: line 3: class rams {reason}",
      "rates.txt: line 4: class EWE {reason}",
    ])

    for sheets in ["mon.txt missing.txt", "mon.txt mon.txt", "mon.txt tue.txt", "mon.txt -"] {
      ran = run_pay(sheets, "nonsense")
      expect ran.exit_code == 2 and not ran.stderr.contains("rates.txt")
    }
  })
}

test "what's wrong with the rates is reported first" with scenarios {
  with_tool(() => {
    write_file("rates.txt", "class ewes: 245.50\nshearer Ana\nshearer Ben\nclass EWES: 245.50\n")
    expected = refused_job("rates", ["rates.txt: line 4: class EWES already has a rate, on line 1"])
    expect run_pay("mon.txt") == expected
    expect run_pay("missing.txt -", "nonsense") == expected
    expect run_command("--pay x missing.txt")
      == refused_job("rates", [`tally: "x": no such file or folder`])
  })
}

test "every sheet at fault is reported, and no class carries over" with scenarios {
  with_tool(() => {
    write_file("day 3.txt", "stand 1: reads 190, shearer Ana")
    expect run_pay("x mon.txt './day 3.txt' -", "\nstand 1: reads 9o") == refused_job("sheets", [
      `tally: "x": no such file or folder`,
      `./day 3.txt: line 1: Ana takes stand 1, which has no class yet: add one, as in ", class ewes"`,
      `-: line 2: expected a number in plain digits, but found "9o"`,
    ])
  })
}

test "two sheets with the same bytes refuse the job, even empty ones" with scenarios {
  twice = "have the same bytes, so a day would be paid twice"
  with_tool(() => {
    write_file("copy.txt", monday)
    write_file("empty.txt", "")
    expect run_pay("mon.txt tue.txt copy.txt")
      == refused_job("sheets", ["tally: mon.txt and copy.txt {twice}"])
    expect run_pay("empty.txt -") == refused_job("sheets", ["tally: empty.txt and - {twice}"])
    expect run_pay("- mon.txt ./mon.txt", monday)
      == refused_job("sheets", ["tally: - and mon.txt {twice}", "tally: - and ./mon.txt {twice}"])
    expect run_pay("mon.txt -", "{monday}# Wednesday went just the same.").exit_code == 0
  })
}

test "two sheets with the same name refuse the job" with scenarios {
  name = each("mon.txt", "-")
  message = "tally: {name} and {name} have the same name, so a day would be paid twice"
  with_tool(() => {
    expect run_pay("{name} tue.txt {name}", monday) == refused_job("sheets", [message])
  })
}

test "a copy is still checked, and a refused job's other sheets report their problems"
    with scenarios {
  slipped = "stand 1: reads 0, shearer Anna, class ewes"
  with_tool(() => {
    write_file("mon.txt", slipped)
    write_file("tue.txt", slipped)
    expect run_pay("mon.txt tue.txt -", slipped.replace("Anna", "Ana")) == refused_job("sheets", [
      "mon.txt: line 1: Anna holds a stand but isn't in the crew",
      "tally: mon.txt and tue.txt have the same bytes, so a day would be paid twice",
      "tue.txt: line 1: Anna holds a stand but isn't in the crew",
      "-: line 1: stand 1 is held but has no reading after this line; withheld: Ana (ewes)",
    ])
  })
}

test "--pay takes one file" with scenarios {
  with_tool(() => {
    for arguments in ["--pay", "--pay - mon.txt", "--pay rates.txt --pay rates.txt mon.txt"] {
      ran = run_command(arguments)
      expect (ran.exit_code, ran.stdout) == (2, "")
    }
  })
}
