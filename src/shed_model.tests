// A model of a shed. It counts each sheep as it's shorn, without looking at a counter, and writes
// the sheet that its boss would. The tally has to get the same counts back from that sheet.
import ./board { Account }
import ./tally

pub type StandNumber = Int where 0 <= it <= 2
pub type Few = Int where 0 <= it <= 9
pub type Shearer = ana | ben | cy | dee
pub type Class = ewes | lambs

pub type Event =
  | new_run
  | look(StandNumber)
  | arrive(StandNumber, Shearer)  // A shearer who has a stand already swaps with this one's holder.
  | leave(StandNumber)
  | change_class(StandNumber, Class)
  | zero(StandNumber, Few)

// Each stand's shearer finishes some sheep, and then something is written down.
pub data Spell { sheep: [Few; 3], event: Event }

data Station { shearer: Shearer?, class: Class, counter: Int }

// The accounts aren't on the sheet. They're who really had the stand before and after the line.
pub data Note {
  stand: Int,
  reading: Int?,
  change: Text?,
  reset_to: Int?,
  outgoing: Account?,
  incoming: Account?,
}

pub type Written = blank | heading | note(Note)

pub type Shed {
  stations: List<Station>,
  pub readonly shorn: Map<Account, Int> = Map(),
  // Each account, with each stand that it was ever open on.
  pub readonly worked: Set<(Account, Int)> = Set(),
  pub readonly written: List<Written> = [],
}

pub fn work_day(spells: [Spell]) -> Shed {
  var shed = Shed {
    stations: List.filled_by(3, at => Station { shearer: none, class: :ewes, counter: 20 * at }),
  }

  for stand in 0..3 { shed.note(stand, "class ewes") }
  shed.seat(0, :ana)
  shed.seat(1, :ben)
  for spell in spells {
    shed.shear(spell.sheep)
    shed.happen(spell.event)
  }

  shed.shear([1, 2, 3])
  for stand in 0..3 { shed.note(stand, none) }
  shed
}

fn Shed.shear(edit self, sheep: [Few; 3]) {
  for stand in 0..3 {
    account = @account(stand) else continue
    for _ in 0..sheep[stand] {
      @stations[stand].counter += 1
      @shorn.increment(account)
    }
  }
}

fn Shed.happen(edit self, event: Event) {
  match event {
    :new_run => @written.push(:heading)
    :look(stand) => @note(stand, none)
    :arrive(stand, shearer) => {
      displaced = @stations[stand].shearer
      from = @stations.find_where(station => station.shearer == shearer)
      @seat(stand, shearer)
      if from is some(other) and other != stand { @seat(other, displaced) }
    }
    :leave(stand) => @seat(stand, none)
    :change_class(stand, class) => {
      @stations[stand].class = class
      @note(stand, "class {class.name}")
    }
    :zero(stand, to) => {
      @note(stand, none, to)

      // The boss shows a real repeat by a plain reading between the two.
      if is_doubled_reset(@written, @written.size - 1) {
        _ = @written.pop()
        @note(stand, none)
        @note(stand, none, to)
      }

      @stations[stand].counter = to
    }
  }
}

fn Shed.seat(edit self, stand: Int, shearer: Shearer?) {
  @stations[stand].shearer = shearer
  @note(stand, if shearer is some(who) { "shearer {who.name}" } else { "vacant" })
}

fn Shed.note(edit self, stand: Int, take change: Text?, reset_to: Int? = none) {
  reading = @stations[stand].counter
  outgoing = notes_on(@written, [stand]).last()?.incoming
  incoming = @account(stand)
  @written.push(:note(Note { stand, reading, change, reset_to, outgoing, incoming }))
  if incoming is some(account) { _ = @worked.add((account, stand)) }
}

pub fn notes_on(written: [Written], stands: [Int]) -> List<Note> {
  written.filter_map(each => if each is :note(note) and stands.has(note.stand) {
    note
  } else {
    none
  })
}

fn Shed.account(self, stand: Int) -> Account? {
  station = @stations[stand]
  Account { shearer: (try station.shearer).name, class: station.class.name }
}

pub fn Shed.true_totals(self) -> Map<Account, tally.Total> {
  Map.of(@worked.keys(), ((account, _)) => (account, tally.Total.heads(@shorn.get(account) else 0)))
}

pub fn line_text(written: Written) -> Text {
  if written is :blank { return "" }
  :note(note) = written else return "run 1"
  var parts = List<Text>()
  if note.reading is some(reading) { parts.push("reads {reading}") }
  if note.change is some(change) { parts.push(change) }
  if note.reset_to is some(to) { parts.push("reset to {to}") }
  if parts.is_empty() { "" } else { "stand {note.stand}: {parts.join(", ")}" }
}

pub fn sheet_text(written: [Written]) -> Text { written.map(line_text).join("\n") }

// Here a line with a reset never has another change.
pub fn is_doubled_reset(written: [Written], at: Int) -> Bool {
  :note(note) = written[at] else return false
  (some(reading), some(to)) = (note.reading, note.reset_to) else return false
  run = written[written[..at].find_last_where(each => each is :heading) else 0..at]
  previous = notes_on(run, [note.stand]).last()
  reading > to and previous?.reading == reading and previous?.reset_to == to
}
