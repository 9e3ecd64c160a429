// A model of a shed. It counts each sheep as it's shorn, without looking at a counter, and writes
// the sheet that its boss would. The tally has to get the same counts back from that sheet.
import ./board { Account }
import ./sheet
import ./tally

type StandNumber = Int where 0 <= it <= 2
type Few = Int where 0 <= it <= 9
type Shearer = ana | ben | cy | dee
type Class = ewes | lambs

type Event =
  | new_run
  | look(StandNumber)
  | arrive(StandNumber, Shearer)  // A shearer who has a stand already swaps with this one's holder.
  | leave(StandNumber)
  | change_class(StandNumber, Class)
  | zero(StandNumber, Few)

// Each stand's shearer finishes some sheep, and then something is written down.
data Spell { sheep: [Few; 3], event: Event }

data Station { shearer: Shearer?, class: Class, counter: Int }
data Note { stand: Int, reading: Int?, change: Text?, reset_to: Int? }
type Written = heading | note(Note)

type Shed {
  stations: List<Station>,
  shorn: Map<Account, Int> = Map(),
  worked: Set<(Account, Int)> = Set(),  // Each account, with each stand that it was ever open on.
  written: List<Written> = [],
}

fn work_day(spells: [Spell]) -> Shed {
  var shed = Shed {
    stations: List.filled_by(3, at => Station { shearer: none, class: :ewes, counter: 20 * at }),
  }

  for stand in 0..3 { shed.note(stand, "class ewes") }
  shed.seat(0, :ana)
  shed.seat(1, :ben)
  for spell in spells {
    shed.shear(spell.sheep)
    shed.happen(spell.event)
  }

  shed.shear([1, 2, 3])
  for stand in 0..3 { shed.note(stand, none) }
  shed
}

fn Shed.shear(edit self, sheep: [Few; 3]) {
  for stand in 0..3 {
    account = @account(stand) else continue
    for _ in 0..sheep[stand] {
      @stations[stand].counter += 1
      @shorn.increment(account)
    }
  }
}

fn Shed.happen(edit self, event: Event) {
  match event {
    :new_run => @written.push(:heading)
    :look(stand) => @note(stand, none)
    :arrive(stand, shearer) => {
      displaced = @stations[stand].shearer
      from = @stations.find_where(station => station.shearer == shearer)
      @seat(stand, shearer)
      if from is some(other) and other != stand { @seat(other, displaced) }
    }
    :leave(stand) => @seat(stand, none)
    :change_class(stand, class) => {
      @stations[stand].class = class
      @note(stand, "class {class.name}")
    }
    :zero(stand, to) => {
      @note(stand, none, to)
      @stations[stand].counter = to
    }
  }
}

fn Shed.seat(edit self, stand: Int, shearer: Shearer?) {
  @stations[stand].shearer = shearer
  @note(stand, if shearer is some(who) { "shearer {who.name}" } else { "vacant" })
}

fn Shed.note(edit self, stand: Int, take change: Text?, reset_to: Int? = none) {
  @written.push(:note(Note { stand, reading: @stations[stand].counter, change, reset_to }))
  if @account(stand) is some(account) { _ = @worked.add((account, stand)) }
}

fn Shed.account(self, stand: Int) -> Account? {
  station = @stations[stand]
  Account { shearer: (try station.shearer).name, class: station.class.name }
}

fn line_text(written: Written) -> Text {
  :note(note) = written else return "run 1"
  var parts = List<Text>()
  if note.reading is some(reading) { parts.push("reads {reading}") }
  if note.change is some(change) { parts.push(change) }
  if note.reset_to is some(to) { parts.push("reset to {to}") }
  if parts.is_empty() { "" } else { "stand {note.stand}: {parts.join(", ")}" }
}

fn settle(written: [Written]) -> tally.Tally {
  tally.settle(sheet.parse(written.map(line_text).join("\n")))
}

test "a faithful sheet gives every shearer exactly the sheep that they shore" (
  spells: List<Spell>,
) {
  shed = work_day(spells)
  settled = settle(shed.written)
  expect settled.problems.is_empty()
  expect settled.totals == Map.of(shed.worked.keys(), ((account, _)) => {
    (account, tally.Total.heads(shed.shorn.get(account) else 0))
  })
}

type Slip = no_reading | no_reset | misread(Few)

// Tries the slip on each line in turn. A wrong figure that still climbs can't be noticed, and nor
// can the loss of a stand's last line, which leaves a faithful sheet of a shorter day. Any other
// missing reading either is noticed or does no harm.
test "after a slip is noticed, each total is right or withheld" (spells: List<Spell>, slip: Slip) {
  shed = work_day(spells.first_items(12))
  for at, written in shed.written {
    :note(note) = written else continue
    var flawed = copy shed.written
    flawed[at] = :note(match slip {
      :no_reading => Note { ..note, reading: none }
      :no_reset => Note { ..note, reset_to: none }
      :misread(few) => Note { ..note, reading: 7 * few }
    })

    settled = settle(flawed)
    is_last_of_stand = at >= shed.written.size - 3
    may_go_unnoticed = slip is not :no_reading or is_last_of_stand
    if may_go_unnoticed and settled.problems.is_empty() { continue }

    for (account, _) in shed.worked {
      total = settled.totals[account]
      if total is :withheld(_) {
        expect shed.worked.has((account, note.stand))
      } else {
        expect total == :heads(shed.shorn.get(account) else 0)
      }
    }
  }
}
