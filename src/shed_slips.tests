// Makes slips in a simulated shed's sheet, and works out from the sheet alone what the command has
// to say about them.
import ./board { Account }
import ./printout { Message }
import ./shed_model { Few, Note, Written, is_doubled_reset, line_text, notes_on }

pub type Slip = no_reading | no_reset | misread(Few)
pub type Slips = List<(u8, Slip)> where it.size <= 6

pub fn slipped(note: Note, slip: Slip) -> Note {
  match slip {
    :no_reading => Note { ..note, reading: none }
    :no_reset => Note { ..note, reset_to: none }
    :misread(few) => Note { ..note, reading: 7 * few }
  }
}

// Makes each slip on one of the lines that it could happen on, which its number picks.
pub fn with_slips(written: [Written], slips: [(u8, Slip)]) -> List<Written> {
  var flawed = copy written
  for (pick, slip) in slips {
    var choices = List<(Int, Note)>()
    for at, each in flawed {
      if each is :note(note) and slipped(note, slip) != note {
        choices.push((at, slipped(note, slip)))
      }
    }

    if choices.is_empty() { continue }
    (at, note) = choices[Int(pick) % choices.size]
    flawed[at] = :note(note)
  }

  flawed
}

fn is_lone_line(written: [Written], at: Int) -> Bool {
  :note(note) = written[at] else return false
  notes_on(written, [note.stand]) == [note] and not line_text(written[at]).contains("shearer")
}

// Returns the lines that refuse the sheet, apart from those of a move.
pub fn mistaken_lines(written: [Written]) -> List<Int> {
  kept = written.map(each => if line_text(each) == "" { Written.blank } else { each })
  List
    .filled_by(kept.size, at => at + 1)
    .filter(line => is_doubled_reset(kept, line - 1) or is_lone_line(kept, line - 1))
}

// Returns the stand's last figure on these lines, with how a message says where it's from.
fn last_figure(written: [Written], stand: Int) -> (Int, Text)? {
  var figure: (Int, Text)? = none
  for at, each in written {
    :note(note) = each else continue
    if note.stand != stand { continue }
    if note.reading is some(reading) and figure?.0 != reading {
      figure = (reading, "line {at + 1}")
    }

    if note.reset_to is some(to) { figure = (to, "reset on line {at + 1}") }
  }

  figure
}

// Words the fault from the sheet alone, for a message that points to a line about its stand.
pub fn fault_words(written: [Written], message: Message) -> Text {
  :note(note) = written[message.line - 1] else panic("the message points to a heading")
  expect note.stand == message.stand
  if note.reading is some(reading) {
    (last, source) = last_figure(written[..message.line - 1], note.stand) else panic("no figure")
    if reading < last {
      return "drops from {last} ({source}) to {reading} with no reset noted"
    }

    return "rises from {last} ({source}) to {reading} while vacant"
  }

  change = match note.change {
    some(text) => if text.starts_with("class") { "changes class" } else { "changes hands" }
    none => "is reset"
  }

  "{change} with no reading on this line"
}

// The counter's next figure is a reading below this one.
fn drops_next(later: [Note], figure: Int?) -> Bool {
  next = later.first_where(note => note.reading is not none or note.reset_to is not none)
  (some(from), some(to)) = (figure, next?.reading) else return false
  to < from
}

// Returns the accounts that a slip on this line may have made wrong, with nothing on the sheet to
// show for it. That takes a wrong figure or a lost reset with no drop beside it, or the loss of a
// stand's last reading.
pub fn unseen_victims(faithful: Note, flawed: [Written], at: Int) -> List<Account?> {
  :note(note) = flawed[at] else panic("a slip made a heading")
  later = notes_on(flawed[at + 1..], [note.stand])
  last = last_figure(flawed[..at], note.stand)?.0
  var victims = List<Account?>()
  if note.reading is none and later.is_empty() { victims.push(note.outgoing) }
  if note.reset_to != faithful.reset_to and not drops_next(later, note.reading else last) {
    victims.push(note.incoming)
  }

  if note.reading is some(reading) and reading != faithful.reading {
    is_drop = last is some(figure) and reading < figure
    is_counted_from = note.reset_to is none
    if not is_drop and not (is_counted_from and drops_next(later, reading)) {
      victims.push(note.outgoing)
      if is_counted_from { victims.push(note.incoming) }
    }
  }

  victims
}

pub fn is_handover(note: Note) -> Bool { note.outgoing?.shearer != note.incoming?.shearer }

// The note says that somebody else has the stand, or that nobody does.
fn replaces(note: Note, shearer: Text) -> Bool {
  note.change is some(change) and not change.starts_with("class") and change != "shearer {shearer}"
}

// If the lost line was half of a move, returns the error for the shearer whom it leaves on two
// stands. There's none if the next line about either is in the same run, and happens to take them
// off the old one, since that's just how a move is written.
pub fn half_move_error(flawed: [Written], at: Int, lost: Note) -> Text? {
  shearer = try lost.outgoing?.shearer
  for beside in [at - 1, at + 1] {
    some(:note(half)) = flawed.get(beside) else continue
    if half.stand == lost.stand or not is_handover(half) or half.incoming?.shearer != shearer {
      continue
    }

    later = flawed[beside + 1..]
    rest_of_run = later[..later.find(:heading) else later.size]
    next = notes_on(rest_of_run, [lost.stand, half.stand]).first()
    if next is some(note) and note.stand == lost.stand and replaces(note, shearer) { return none }
    return "line {beside + 1}: {shearer} takes stand {half.stand} but is left on stand {lost.stand} too: "
      + "the next line about either stand must hand over or vacate stand {lost.stand} "
      + "before the next run starts"
  }

  none
}
