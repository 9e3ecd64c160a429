// A model of a shed. It counts each sheep as it's shorn, without looking at a counter, and writes
// the sheet that its boss would. The tally has to get the same counts back from that sheet.
import server/scenarios
import ./board { Account }
import ./printout { Message, Report }
import ./sheet
import ./tally
import ./tool { with_tool }

type StandNumber = Int where 0 <= it <= 2
type Few = Int where 0 <= it <= 9
type Shearer = ana | ben | cy | dee
type Class = ewes | lambs

type Event =
  | new_run
  | look(StandNumber)
  | arrive(StandNumber, Shearer)  // A shearer who has a stand already swaps with this one's holder.
  | leave(StandNumber)
  | change_class(StandNumber, Class)
  | zero(StandNumber, Few)

// Each stand's shearer finishes some sheep, and then something is written down.
data Spell { sheep: [Few; 3], event: Event }

data Station { shearer: Shearer?, class: Class, counter: Int }

// The accounts aren't on the sheet. They're who really had the stand before and after the line.
data Note {
  stand: Int,
  reading: Int?,
  change: Text?,
  reset_to: Int?,
  outgoing: Account?,
  incoming: Account?,
}

type Written = blank | heading | note(Note)

type Shed {
  stations: List<Station>,
  shorn: Map<Account, Int> = Map(),
  worked: Set<(Account, Int)> = Set(),  // Each account, with each stand that it was ever open on.
  written: List<Written> = [],
}

fn work_day(spells: [Spell]) -> Shed {
  var shed = Shed {
    stations: List.filled_by(3, at => Station { shearer: none, class: :ewes, counter: 20 * at }),
  }

  for stand in 0..3 { shed.note(stand, "class ewes") }
  shed.seat(0, :ana)
  shed.seat(1, :ben)
  for spell in spells {
    shed.shear(spell.sheep)
    shed.happen(spell.event)
  }

  shed.shear([1, 2, 3])
  for stand in 0..3 { shed.note(stand, none) }
  shed
}

fn Shed.shear(edit self, sheep: [Few; 3]) {
  for stand in 0..3 {
    account = @account(stand) else continue
    for _ in 0..sheep[stand] {
      @stations[stand].counter += 1
      @shorn.increment(account)
    }
  }
}

fn Shed.happen(edit self, event: Event) {
  match event {
    :new_run => @written.push(:heading)
    :look(stand) => @note(stand, none)
    :arrive(stand, shearer) => {
      displaced = @stations[stand].shearer
      from = @stations.find_where(station => station.shearer == shearer)
      @seat(stand, shearer)
      if from is some(other) and other != stand { @seat(other, displaced) }
    }
    :leave(stand) => @seat(stand, none)
    :change_class(stand, class) => {
      @stations[stand].class = class
      @note(stand, "class {class.name}")
    }
    :zero(stand, to) => {
      @note(stand, none, to)

      // The boss shows a real repeat by a plain reading between the two.
      if is_doubled_reset(@written, @written.size - 1) {
        _ = @written.pop()
        @note(stand, none)
        @note(stand, none, to)
      }

      @stations[stand].counter = to
    }
  }
}

fn Shed.seat(edit self, stand: Int, shearer: Shearer?) {
  @stations[stand].shearer = shearer
  @note(stand, if shearer is some(who) { "shearer {who.name}" } else { "vacant" })
}

fn Shed.note(edit self, stand: Int, take change: Text?, reset_to: Int? = none) {
  reading = @stations[stand].counter
  outgoing = notes_on(@written, [stand]).last()?.incoming
  incoming = @account(stand)
  @written.push(:note(Note { stand, reading, change, reset_to, outgoing, incoming }))
  if incoming is some(account) { _ = @worked.add((account, stand)) }
}

fn notes_on(written: [Written], stands: [Int]) -> List<Note> {
  written.filter_map(each => if each is :note(note) and stands.has(note.stand) {
    note
  } else {
    none
  })
}

fn Shed.account(self, stand: Int) -> Account? {
  station = @stations[stand]
  Account { shearer: (try station.shearer).name, class: station.class.name }
}

fn line_text(written: Written) -> Text {
  if written is :blank { return "" }
  :note(note) = written else return "run 1"
  var parts = List<Text>()
  if note.reading is some(reading) { parts.push("reads {reading}") }
  if note.change is some(change) { parts.push(change) }
  if note.reset_to is some(to) { parts.push("reset to {to}") }
  if parts.is_empty() { "" } else { "stand {note.stand}: {parts.join(", ")}" }
}

fn sheet_text(written: [Written]) -> Text { written.map(line_text).join("\n") }

fn settle(written: [Written]) -> tally.Tally { tally.settle(sheet.parse(sheet_text(written))) }

// Here a line with a reset never has another change.
fn is_doubled_reset(written: [Written], at: Int) -> Bool {
  :note(note) = written[at] else return false
  (some(reading), some(to)) = (note.reading, note.reset_to) else return false
  run = written[written[..at].find_last_where(each => each is :heading) else 0..at]
  previous = notes_on(run, [note.stand]).last()
  reading > to and previous?.reading == reading and previous?.reset_to == to
}

fn is_stray(written: [Written], at: Int) -> Bool {
  :note(note) = written[at] else return false
  notes_on(written, [note.stand]) == [note] and not line_text(written[at]).contains("shearer")
}

// Returns the lines that refuse the sheet, apart from those of a move.
fn mistaken_lines(written: [Written]) -> List<Int> {
  kept = written.map(each => if line_text(each) == "" { Written.blank } else { each })
  List
    .filled_by(kept.size, at => at + 1)
    .filter(line => is_doubled_reset(kept, line - 1) or is_stray(kept, line - 1))
}

fn is_about(error: Str, line: Int) -> Bool { error.starts_with("line {line}: stand ") }

// Returns none if the sheet is refused, as it has to be for just its mistaken lines.
fn report_of(written: [Written]) -> Report? {
  lines = mistaken_lines(written)
  match printout.of(sheet_text(written)) {
    :report(report) => {
      expect lines.is_empty()
      report
    }
    :refusal(errors) => {
      expect errors.size == lines.size and every at, line in lines { is_about(errors[at], line) }
      none
    }
  }
}

fn Shed.true_totals(self) -> Map<Account, tally.Total> {
  Map.of(@worked.keys(), ((account, _)) => (account, tally.Total.heads(@shorn.get(account) else 0)))
}

test "a faithful sheet gives every shearer exactly the sheep that they shore" (
  spells: List<Spell>,
) {
  shed = work_day(spells)
  settled = settle(shed.written)
  expect settled.problems.is_empty()
  expect settled.totals == shed.true_totals()
}

test "the command prints those counts, and nothing else" (spells: List<Spell>) with scenarios {
  shed = work_day(spells)
  with_tool(() => {
    expect printout.of(sheet_text(shed.written))
      == :report(Report { totals: shed.true_totals(), messages: [] })
  })
}

type Slip = no_reading | no_reset | misread(Few)

fn slipped(note: Note, slip: Slip) -> Note {
  match slip {
    :no_reading => Note { ..note, reading: none }
    :no_reset => Note { ..note, reset_to: none }
    :misread(few) => Note { ..note, reading: 7 * few }
  }
}

// Tries the slip on each line in turn. A wrong figure that still climbs can't be noticed, and nor
// can the loss of a stand's last line, which leaves a faithful sheet of a shorter day. Any other
// missing reading either is noticed or does no harm.
test "after a slip is noticed, each total is right or withheld" (spells: List<Spell>, slip: Slip) {
  shed = work_day(spells.first_items(12))
  for at, written in shed.written {
    :note(note) = written else continue
    var flawed = copy shed.written
    flawed[at] = :note(slipped(note, slip))
    if not mistaken_lines(flawed).is_empty() {
      expect settle(flawed) fails sheet.Refused { .. }
      continue
    }

    settled = settle(flawed)
    is_last_of_stand = at >= shed.written.size - 3
    may_go_unnoticed = slip is not :no_reading or is_last_of_stand
    if may_go_unnoticed and settled.problems.is_empty() { continue }

    for (account, _) in shed.worked {
      total = settled.totals[account]
      if total is :withheld(_) {
        expect shed.worked.has((account, note.stand))
      } else {
        expect total == :heads(shed.shorn.get(account) else 0)
      }
    }
  }
}

// Makes each slip on one of the lines that it could happen on, which its number picks.
fn with_slips(written: [Written], slips: [(u8, Slip)]) -> List<Written> {
  var flawed = copy written
  for (pick, slip) in slips {
    var choices = List<(Int, Note)>()
    for at, each in flawed {
      if each is :note(note) and slipped(note, slip) != note {
        choices.push((at, slipped(note, slip)))
      }
    }

    if choices.is_empty() { continue }
    (at, note) = choices[Int(pick) % choices.size]
    flawed[at] = :note(note)
  }

  flawed
}

// Returns the stand's last figure on these lines, with how a message says where it's from.
fn last_figure(written: [Written], stand: Int) -> (Int, Text)? {
  var figure: (Int, Text)? = none
  for at, each in written {
    :note(note) = each else continue
    if note.stand != stand { continue }
    if note.reading is some(reading) and figure?.0 != reading {
      figure = (reading, "line {at + 1}")
    }

    if note.reset_to is some(to) { figure = (to, "reset on line {at + 1}") }
  }

  figure
}

// Words the fault from the sheet alone, for a message that points to a line about its stand.
fn fault_words(written: [Written], message: Message) -> Text {
  :note(note) = written[message.line - 1] else panic("the message points to a heading")
  expect note.stand == message.stand
  if note.reading is some(reading) {
    (last, source) = last_figure(written[..message.line - 1], note.stand) else panic("no figure")
    if reading < last {
      return "drops from {last} ({source}) to {reading} with no reset noted"
    }

    return "rises from {last} ({source}) to {reading} while vacant"
  }

  change = match note.change {
    some(text) => if text.starts_with("class") { "changes class" } else { "changes hands" }
    none => "is reset"
  }

  "{change} with no reading on this line"
}

test "the command prints what was settled, and each message is true of its line" (
  spells: List<Spell>,
  slips: List<(u8, Slip)>,
) with scenarios {
  flawed = with_slips(work_day(spells).written, slips)
  with_tool(() => {
    report = report_of(flawed) else return
    settled = settle(flawed)
    expect report.totals == settled.totals
    expect report.messages.size == settled.problems.size
    for at, message in report.messages {
      problem = settled.problems[at]
      expect (message.line, message.stand) == (problem.line, problem.stand)
      expect Set.of(message.withheld) == Set.of(problem.affected)
      if problem.fault is :no_closing_reading {
        expect message.what == "is held but has no reading after this line"
      } else {
        expect message.what == fault_words(flawed, message)
      }
    }
  })
}

// The counter's next figure is a reading below this one.
fn drops_next(later: [Note], figure: Int?) -> Bool {
  next = later.first_where(note => note.reading is not none or note.reset_to is not none)
  (some(from), some(to)) = (figure, next?.reading) else return false
  to < from
}

// Returns the accounts that a slip on this line may have made wrong, with nothing on the sheet to
// show for it. That takes a wrong figure or a lost reset with no drop beside it, or the loss of a
// stand's last reading.
fn unseen_victims(faithful: Note, flawed: [Written], at: Int) -> List<Account?> {
  :note(note) = flawed[at] else panic("a slip made a heading")
  later = notes_on(flawed[at + 1..], [note.stand])
  last = last_figure(flawed[..at], note.stand)?.0
  var victims = List<Account?>()
  if note.reading is none and later.is_empty() { victims.push(note.outgoing) }
  if note.reset_to != faithful.reset_to and not drops_next(later, note.reading else last) {
    victims.push(note.incoming)
  }

  if note.reading is some(reading) and reading != faithful.reading {
    is_drop = last is some(figure) and reading < figure
    is_counted_from = note.reset_to is none
    if not is_drop and not (is_counted_from and drops_next(later, reading)) {
      victims.push(note.outgoing)
      if is_counted_from { victims.push(note.incoming) }
    }
  }

  victims
}

type Slips = List<(u8, Slip)> where it.size <= 6

test "with several slips, each printed total is right, unless a slip on it can't be seen" (
  spells: List<Spell>,
  slips: Slips,
) with scenarios {
  shed = work_day(spells)
  flawed = with_slips(shed.written, slips)
  var victims = List<Account?>(), slipped_stands = List<Int>()
  for at, written in shed.written {
    :note(note) = written else continue
    if flawed[at] == written { continue }
    victims.append(unseen_victims(note, flawed, at))
    slipped_stands.push(note.stand)
  }

  with_tool(() => {
    report = report_of(flawed) else return
    true_totals = shed.true_totals()
    expect Set.of(report.totals.keys()) == Set.of(true_totals.keys())
    for account, total in report.totals {
      if total is :withheld(_) {
        expect slipped_stands.any(stand => shed.worked.has((account, stand)))
      } else if not victims.has(account) {
        expect total == true_totals[account]
      }
    }
  })
}

fn is_handover(note: Note) -> Bool { note.outgoing?.shearer != note.incoming?.shearer }

// The note says that somebody else has the stand, or that nobody does.
fn replaces(note: Note, shearer: Text) -> Bool {
  note.change is some(change) and not change.starts_with("class") and change != "shearer {shearer}"
}

// If the lost line was half of a move, returns the error for the shearer whom it leaves on two
// stands. There's none if the next line about either is in the same run, and happens to take them
// off the old one, since that's just how a move is written.
fn half_move_error(flawed: [Written], at: Int, lost: Note) -> Text? {
  shearer = try lost.outgoing?.shearer
  for beside in [at - 1, at + 1] {
    some(:note(half)) = flawed.get(beside) else continue
    if half.stand == lost.stand or not is_handover(half) or half.incoming?.shearer != shearer {
      continue
    }

    later = flawed[beside + 1..]
    rest_of_run = later[..later.find(:heading) else later.size]
    next = notes_on(rest_of_run, [lost.stand, half.stand]).first()
    if next is some(note) and note.stand == lost.stand and replaces(note, shearer) { return none }
    return "line {beside + 1}: {shearer} takes stand {half.stand} but is left on stand {lost.stand} too: "
      + "the next line about either stand must hand over or vacate stand {lost.stand} "
      + "before the next run starts"
  }

  none
}

// Loses each handover in turn. The sheet can't always show that, but it does for half of a move,
// and for sheep at a stand that seems vacant. Nobody else's total can go wrong.
test "a handover's lost line is caught where it can be, and wrongs no third shearer" (
  spells: List<Spell>,
) with scenarios {
  shed = work_day(spells.first_items(8))
  true_totals = shed.true_totals()
  with_tool(
    () => for at, written in shed.written {
      :note(lost) = written else continue
      if not is_handover(lost) { continue }

      var flawed = copy shed.written
      flawed[at] = :blank
      required_error = half_move_error(flawed, at, lost)
      mistaken = mistaken_lines(flawed)
      match printout.of(sheet_text(flawed)) {
        :refusal(errors) => {
          for error in errors.filter(each => not mistaken.any(line => is_about(each, line))) {
            leaver = lost.outgoing?.shearer else panic("nobody was left on a stand")
            expect error.contains(": {leaver} takes stand")
          }

          if required_error is some(error) { expect errors.has(error) }
        }
        :report(report) => {
          expect required_error is none and mistaken.is_empty()
          is_unexplained = lost.outgoing is none
            and notes_on(flawed[at..], [lost.stand])[0].reading != lost.reading
          if is_unexplained {
            expect report.messages.any(
              each => each.stand == lost.stand and each.what.ends_with("while vacant")
            )
          }

          for account, true_total in true_totals {
            if [lost.outgoing?.shearer, lost.incoming?.shearer].has(account.shearer) { continue }
            if report.totals[account] is :withheld(_) {
              expect shed.worked.has((account, lost.stand))
            } else {
              expect report.totals[account] == true_total
            }
          }
        }
      }
    }
  )
}

test "writing any line twice never turns a printed total into another number" (
  spells: List<Spell>,
  slips: Slips,
) with scenarios {
  written = with_slips(work_day(spells.first_items(8)).written, slips)
  with_tool(() => {
    plain = report_of(written) else return
    for at, line in written {
      var doubled = copy written
      doubled.insert(at, line)
      :report(report) = printout.of(sheet_text(doubled)) else continue
      expect Set.of(report.totals.keys()) == Set.of(plain.totals.keys())
      for account, total in plain.totals {
        if total is :heads(was) and report.totals[account] is :heads(now) { expect now == was }
      }
    }
  })
}

test "a line that's put on a stand which isn't in the shed is pointed to" (spells: List<Spell>)
    with scenarios {
  shed = work_day(spells.first_items(8))
  with_tool(
    () => for at, written in shed.written {
      :note(note) = written else continue
      var flawed = copy shed.written
      flawed[at] = :note(Note { ..note, stand: 22 })
      :refusal(errors) = printout.of(sheet_text(flawed)) else panic("the sheet was accepted")
      expect errors.any(each => each.starts_with("line {at + 1}: ") and each.contains("stand 22"))
    }
  )
}
