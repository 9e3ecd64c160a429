// Credits each rise in a counter to an account, and withholds the totals that are in doubt.
import ./board { Account, Step }
import ./mistakes
import ./problems { Problem }
import ./roster
import ./rules
import ./sheet { Entry, Sheet }
import ./text_file { Refused }

// A withheld total has the lines of its problems and no number, so a report can't show one.
pub type Total = heads(i128) | withheld(List<Int>)

pub data Tally { totals: Map<Account, Total>, problems: List<Problem> }

spec fn is_withheld(totals: Map<Account, Total>, account: Account) -> Bool {
  totals.get(account) is some(:withheld(_))
}

spec fn are_lines_of(lines: [Int], found: [Problem], account: Account) -> Bool {
  every line: Int {
    lines.has(line)
      == any problem in found { problem.line == line and problem.affected.has(account) }
  }
}

// The claims come in four groups: refusals, totals, problems and withholding. The numbered rules
// are those of NOTES.md. Rule 2 is proved from these claims in resets.stet, and rule 8 in
// doubling.stet.
pub fn settle(written: Sheet) -> Tally {
  // Refusals. A sheet is refused just if it has one of the mistakes that FORMAT.md lists.
  claim succeeds == rules.has_no_mistake(written.entries)

  // A refusal points to at least one line, and only to lines that have such a mistake.
  claim if fails Refused(refused) {
    not refused.mistakes.is_empty() and every mistake in refused.mistakes {
      rules.is_mistaken_line(written.entries, mistake.line)
    }
  }

  // Nobody holds two stands when a run starts, which is before an entry that opens it, or else
  // after the last entry (rule 6).
  claim if succeeds {
    every at in 0..=written.entries.size {
      if at == written.entries.size or written.entries[at].opens_run {
        rules.has_one_stand_each(written.entries[..at])
      }
    }
  }

  // Totals. Each is the sum of its own rises, and an account that has no total had none (rule 1).
  claim if succeeds {
    every account: Account {
      match result.totals.get(account) {
        some(:heads(heads)) => heads == rules.earned(written.entries, account)
        some(:withheld(_)) => true
        none => rules.earned(written.entries, account) == 0
      }
    }
  }

  // A shearer has a total, even of 0, for just the classes that they held a stand under (rule 1).
  claim if succeeds {
    every account: Account {
      result.totals.has(account)
        == any stand: Int { rules.has_worked(written.entries, stand, account) }
    }
  }

  // Problems. Each drop, rise at a vacant stand and change that lacks a reading is reported with
  // its line (rule 3).
  claim if succeeds {
    every at in 0..written.entries.size {
      if rules.is_faulty(written.entries, at) {
        problems.points_to(result.problems, written.entries, at)
      }
    }
  }

  // So is each stand that lacks a closing reading.
  claim if succeeds {
    every stand: Int {
      if rules.is_unclosed(written, stand) {
        problems.points_to_unclosed(result.problems, written, stand)
      }
    }
  }

  // No problem is reported where there's none, or names a total that it doesn't put in doubt.
  claim if succeeds {
    every problem in result.problems { problems.is_real(problem, written) }
  }

  // So a sound sheet has no problems, and any other has one. The exit code relies on this.
  claim if succeeds { result.problems.is_empty() == rules.is_sound(written) }

  // It takes two lines to count a sheep, so a stand with only one can't pass in silence (rule 5).
  claim if succeeds and result.problems.is_empty() {
    every at in 0..written.entries.size { not rules.is_only_line(written.entries, at) }
  }

  // Withholding. A total is withheld if the sheet leaves it in doubt, and never otherwise (rule 4).
  claim if succeeds {
    every account: Account {
      is_withheld(result.totals, account) == rules.is_in_doubt(written, account)
    }
  }

  // Nobody's total waits on a stand where they never shore that class (rule 4).
  claim if succeeds {
    every problem in result.problems {
      every account in problem.affected {
        rules.has_worked(written.entries, problem.stand, account)
      }
    }
  }

  // The table agrees with the messages: a total is withheld just if a reported problem names it,
  // and it gives just those problems' lines (rules 3 and 4).
  claim if succeeds {
    every account: Account {
      match result.totals.get(account) {
        some(:withheld(lines)) => {
          problems.affects(result.problems, account)
            and are_lines_of(lines, result.problems, account)
        }
        else => not problems.affects(result.problems, account)
      }
    }
  }

  steps = board.replay(written.entries)
  refusing = mistakes.find(steps, written.entries)
  if not refusing.is_empty() { fail Refused { mistakes: refusing } }

  prove every at in 0..=written.entries.size {
    if at == written.entries.size or written.entries[at].opens_run {
      rules.has_one_stand_each(written.entries[..at])
    }
  } by {
    roster.runs_start_with_one_stand_each(written.entries, at)
  }

  found = problems.find(steps, written)
  prove every problem in found {
    every account in problem.affected { rules.has_worked(written.entries, problem.stand, account) }
  } by {
    problems.names_only_its_own_stand(problem, written, account)
  }

  prove every account: Account {
    every stand: Int {
      if rules.has_worked(written.entries, stand, account) {
        rules.is_counted(written.entries, account) or rules.is_in_doubt(written, account)
      }
    }
  } by {
    rules.work_is_counted_or_doubted(written, stand, account)
  }

  prove every at in 0..written.entries.size {
    if rules.is_only_line(written.entries, at) {
      rules.is_unclosed(written, written.entries[at].record.stand)
    }
  } by {
    rules.only_line_is_noticed(written, at)
  }

  counted = count_heads(steps, proof_only(written.entries))
  Tally { totals: withhold(counted, problem_lines(found)), problems: found }
}

fn withhold(counted: Map<Account, i128>, doubted: Map<Account, List<Int>>) -> Map<Account, Total> {
  claim every account: Account {
    match result.get(account) {
      some(:heads(heads)) => not doubted.has(account) and counted.get(account) == heads
      some(:withheld(lines)) => doubted.get(account) == lines
      none => not doubted.has(account) and not counted.has(account)
    }
  }

  var totals = Map<Account, Total>()
  for account, heads in counted { totals[account] = :heads(heads) }
  for account, lines in doubted { totals[account] = :withheld(lines) }
  totals
}

// Returns the lines of the problems that affect each account.
fn problem_lines(found: [Problem]) -> Map<Account, List<Int>> {
  claim every account: Account { result.has(account) == problems.affects(found, account) }
  claim every account: Account { are_lines_of(result.get(account) else [], found, account) }

  var by_account = Map<Account, List<Int>>()
  for at, problem in found {
    invariant every each: Account {
      are_lines_of(by_account.get(each) else [], found[..at], each)
    }

    spec earlier = by_account
    for position, account in problem.affected {
      invariant every each: Account {
        every line: Int {
          (by_account.get(each) else []).has(line)
            == ((earlier.get(each) else []).has(line)
              or (line == problem.line and problem.affected[..position].has(each)))
        }
      }

      edit lines = by_account.get_or_insert(account, [])
      if lines.last() != problem.line { lines.push(problem.line) }
    }
  }

  by_account
}

// Totals are wider than readings, since resets let them grow past any one reading.
fn count_heads(steps: [Step], entries: ProofOnly<[Entry]>) -> Map<Account, i128> {
  proved require board.is_replay(steps, entries)
  claim every account: Account {
    (result.get(account) else 0) == rules.earned(entries, account)
  }

  claim result.values().sum() == rules.shorn(entries)
  claim every account: Account { result.has(account) == rules.is_counted(entries, account) }

  var heads = Map<Account, i128>()
  for at, step in steps {
    // Each account has what the entries so far have earned it.
    invariant every each: Account {
      (heads.get(each) else 0) == rules.earned(entries[..at], each)
    }

    invariant heads.values().sum() == rules.shorn(entries[..at])

    account = step.before.account() else continue
    heads.get_or_insert(account, 0) += rise(step)
  }

  heads
}

// Returns how far the step's reading is above the counter's last figure.
fn rise(step: Step) -> Int {
  (some(last), some(reading)) = (step.before.counter, step.reading) else return 0
  if reading.value > last.value { reading.value - last.value } else { 0 }
}
