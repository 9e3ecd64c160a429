// Checks the tally against the simulated shed of shed_model.tests, on faithful sheets and on those
// with the slips of shed_slips.tests.
import server/scenarios
import ./board { Account }
import ./printout { Report }
import ./shed_model { Note, Spell, Written, notes_on, sheet_text, work_day }
import ./shed_slips { Slip, Slips, slipped, with_slips }
import ./sheet
import ./tally
import ./text_file { Refused }
import ./tool { with_tool }

fn settle(written: [Written]) -> tally.Tally { tally.settle(sheet.parse(sheet_text(written))) }

fn is_about(error: Str, line: Int) -> Bool { error.starts_with("line {line}: stand ") }

// Returns none if the sheet is refused, as it has to be for just its mistaken lines.
fn report_of(written: [Written]) -> Report? {
  lines = shed_slips.mistaken_lines(written)
  match printout.of(sheet_text(written)) {
    :report(report) => {
      expect lines.is_empty()
      report
    }
    :refusal(errors) => {
      expect errors.size == lines.size and every at, line in lines { is_about(errors[at], line) }
      none
    }
  }
}

test "a faithful sheet gives every shearer exactly the sheep that they shore" (
  spells: List<Spell>,
) {
  shed = work_day(spells)
  settled = settle(shed.written)
  expect settled.problems.is_empty()
  expect settled.totals == shed.true_totals()
}

test "the command prints those counts, and nothing else" (spells: List<Spell>) with scenarios {
  shed = work_day(spells)
  with_tool(() => {
    expect printout.of(sheet_text(shed.written))
      == :report(Report { totals: shed.true_totals(), messages: [] })
  })
}

// Tries the slip on each line in turn. A wrong figure that still climbs can't be noticed, and nor
// can the loss of a stand's last line, which leaves a faithful sheet of a shorter day. Any other
// missing reading either is noticed or does no harm.
test "after a slip is noticed, each total is right or withheld" (spells: List<Spell>, slip: Slip) {
  shed = work_day(spells.first_items(12))
  for at, written in shed.written {
    :note(note) = written else continue
    var flawed = copy shed.written
    flawed[at] = :note(slipped(note, slip))
    if not shed_slips.mistaken_lines(flawed).is_empty() {
      expect settle(flawed) fails Refused { .. }
      continue
    }

    settled = settle(flawed)
    is_last_of_stand = at >= shed.written.size - 3
    may_go_unnoticed = slip is not :no_reading or is_last_of_stand
    if may_go_unnoticed and settled.problems.is_empty() { continue }

    for (account, _) in shed.worked {
      total = settled.totals[account]
      if total is :withheld(_) {
        expect shed.worked.has((account, note.stand))
      } else {
        expect total == :heads(shed.shorn.get(account) else 0)
      }
    }
  }
}

test "the command prints what was settled, and each message is true of its line" (
  spells: List<Spell>,
  slips: List<(u8, Slip)>,
) with scenarios {
  flawed = with_slips(work_day(spells).written, slips)
  with_tool(() => {
    report = report_of(flawed) else return
    settled = settle(flawed)
    expect report.totals == settled.totals
    expect report.messages.size == settled.problems.size
    for at, message in report.messages {
      problem = settled.problems[at]
      expect (message.line, message.stand) == (problem.line, problem.stand)
      expect Set.of(message.withheld) == Set.of(problem.affected)
      if problem.fault is :no_closing_reading {
        expect message.what == "is held but has no reading after this line"
      } else {
        expect message.what == shed_slips.fault_words(flawed, message)
      }
    }
  })
}

test "with several slips, each printed total is right, unless a slip on it can't be seen" (
  spells: List<Spell>,
  slips: Slips,
) with scenarios {
  shed = work_day(spells)
  flawed = with_slips(shed.written, slips)
  var victims = List<Account?>(), slipped_stands = List<Int>()
  for at, written in shed.written {
    :note(note) = written else continue
    if flawed[at] == written { continue }
    victims.append(shed_slips.unseen_victims(note, flawed, at))
    slipped_stands.push(note.stand)
  }

  with_tool(() => {
    report = report_of(flawed) else return
    true_totals = shed.true_totals()
    expect Set.of(report.totals.keys()) == Set.of(true_totals.keys())
    for account, total in report.totals {
      if total is :withheld(_) {
        expect slipped_stands.any(stand => shed.worked.has((account, stand)))
      } else if not victims.has(account) {
        expect total == true_totals[account]
      }
    }
  })
}

// Loses each handover in turn. The sheet can't always show that, but it does for half of a move,
// and for sheep at a stand that seems vacant. Nobody else's total can go wrong.
test "a handover's lost line is caught where it can be, and wrongs no third shearer" (
  spells: List<Spell>,
) with scenarios {
  shed = work_day(spells.first_items(8))
  true_totals = shed.true_totals()
  with_tool(
    () => for at, written in shed.written {
      :note(lost) = written else continue
      if not shed_slips.is_handover(lost) { continue }

      var flawed = copy shed.written
      flawed[at] = :blank
      required_error = shed_slips.half_move_error(flawed, at, lost)
      mistaken = shed_slips.mistaken_lines(flawed)
      match printout.of(sheet_text(flawed)) {
        :refusal(errors) => {
          for error in errors.filter(each => not mistaken.any(line => is_about(each, line))) {
            leaver = lost.outgoing?.shearer else panic("nobody was left on a stand")
            expect error.contains(": {leaver} takes stand")
          }

          if required_error is some(error) { expect errors.has(error) }
        }
        :report(report) => {
          expect required_error is none and mistaken.is_empty()
          is_unexplained = lost.outgoing is none
            and notes_on(flawed[at..], [lost.stand])[0].reading != lost.reading
          if is_unexplained {
            expect report.messages.any(
              each => each.stand == lost.stand and each.what.ends_with("while vacant")
            )
          }

          for account, true_total in true_totals {
            if [lost.outgoing?.shearer, lost.incoming?.shearer].has(account.shearer) { continue }
            if report.totals[account] is :withheld(_) {
              expect shed.worked.has((account, lost.stand))
            } else {
              expect report.totals[account] == true_total
            }
          }
        }
      }
    }
  )
}

test "writing any line twice never turns a printed total into another number" (
  spells: List<Spell>,
  slips: Slips,
) with scenarios {
  written = with_slips(work_day(spells.first_items(8)).written, slips)
  with_tool(() => {
    plain = report_of(written) else return
    for at, line in written {
      var doubled = copy written
      doubled.insert(at, line)
      :report(report) = printout.of(sheet_text(doubled)) else continue
      expect Set.of(report.totals.keys()) == Set.of(plain.totals.keys())
      for account, total in plain.totals {
        if total is :heads(was) and report.totals[account] is :heads(now) { expect now == was }
      }
    }
  })
}

test "a line that's put on a stand which isn't in the shed is pointed to" (spells: List<Spell>)
    with scenarios {
  shed = work_day(spells.first_items(8))
  with_tool(
    () => for at, written in shed.written {
      :note(note) = written else continue
      var flawed = copy shed.written
      flawed[at] = :note(Note { ..note, stand: 22 })
      :refusal(errors) = printout.of(sheet_text(flawed)) else panic("the sheet was accepted")
      expect errors.any(each => each.starts_with("line {at + 1}: ") and each.contains("stand 22"))
    }
  )
}
