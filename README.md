# tally

Reads a sheep shearing tally sheet, and turns its counter readings into each shearer's totals by
class, through resets and changes of stand. [FORMAT.md](FORMAT.md) specifies the sheet, and
[examples/day.txt](examples/day.txt) is a short one.

    $ stet build -o tmp/tally
    $ tmp/tally examples/day.txt
    Shearer  Class  Head
    Ana      ewes     66
    Ana      lambs    57
    Ana      rams     12
    Ben      ewes     75
    Ben      lambs    88

With no file, or `-`, it reads standard input. Here the reading is left off a handover:

    $ sed '4s/reads 163, //' examples/day.txt | tmp/tally
    line 4: stand 1 changes hands with no reading on this line; withheld: Ana (ewes), Ben (ewes)
    Shearer  Class      Head
    Ana      ewes   withheld  see line 4
    Ana      lambs        57
    Ana      rams         12
    Ben      ewes   withheld  see line 4
    Ben      lambs        88

The table goes to standard output, and problems go to standard error.

| Exit code | Meaning |
|-|-|
| 0 | Every total is given. |
| 1 | The sheet has problems, and the totals that they affect are withheld. |
| 2 | The sheet can't be read or has a mistake in how it's written, or the command line is wrong. No totals are given. |
| 3 | The table couldn't be written. |

Some slips leave a sheet that could be the true record of another day, so the command can't notice
them:

- A wrong figure that still climbs, or an unrecorded reset if the counter has passed its old figure
  by the next reading.
- The loss of a stand's last reading, if it was already read in that run since its last change.
- The loss of a handover's whole line, unless that leaves a shearer on two stands or a rise at a
  vacant one. The sheep then go to the shearer before.
- The loss of half of a swap, if the next line about either stand is in the same run, and hands over
  or vacates the one whose line was lost. Within one run, the sheet can't tell that from a move, so
  the mover is credited at both stands until that line.
- The loss of a change of class. The sheep then count under the class before.
- A misspelled name, which is another shearer or class, with rows of its own.

## What's proved

The proofs come in three stretches, and each holds for every input. src/rules.stet defines their
terms, such as a drop or a total that's in doubt, and has to be read against FORMAT.md by eye.

**From lines to records** (src/sheet.stet). These take the parser of a single line as given, and
also which spellings are one name (`key` in src/names.stet).

- A sheet is refused if any line can't be understood, and the refusal lists just those lines.
  Otherwise every record is kept, in order, with its line's number, stand, figures, shearer and
  class, and no other line becomes one.
- Each shearer and each class is left with one spelling.
- A record is marked as opening a run just if it's the first after a `run` line.

**From records to totals** (`settle` in src/tally.stet, unless another file is named).

- The records are refused if a shearer takes a stand that has no class or is left on two stands,
  and never otherwise. A refusal gives at least one line, and only lines where that happens.
- On a sheet that's accepted, nobody holds two stands when a run starts, or when the sheet ends.
- On such a sheet, every held stand has a class, and while a shearer has two stands, a line about
  either takes them off it (src/roster.stet).
- A total that's given is exactly the sum of the rises that came while that shearer held a stand
  under that class. There's a total, which may be 0 or withheld, for each class that a shearer held
  a stand under, and no other.
- A rise after a reset counts from the figure that the counter was reset to. Take any line that has
  a reading, add a reset to it, and move that counter's later readings to match, up to its next
  reset. Nobody's count changes, and the sheet has a problem afterward only if it had one before
  (src/resets.stet). Where it has a drop or a vacant rise, a reset can change what's withheld.
- Every drop, rise at a vacant stand, change that needs a reading and lacks one, and missing closing
  reading is reported, with its line, its stand and any figures. Nothing else is.
- Each problem names just the totals that FORMAT.md says it withholds. For a drop or a vacant rise,
  that includes the shearers before and after who rely on either figure.
- A total is withheld if a problem names it, and never otherwise, and it has those problems' lines.
  So a sheet with no problems has nothing withheld, and a problem never holds up a total that wasn't
  worked on its stand.
- A total that's given can't become another number when the reported figures are mended: by giving
  a change the reading that it lacks, by rewriting either figure of a drop or a vacant rise, or by
  noting a reset on such a figure's line (src/mending.stet). That doesn't cover adding a line, or
  changing a shearer or a class. And a mend can uncover another drop, which withholds that total,
  and whose own mend can change it.

**From the input to the exit code** (src/main.stet). These take the table's layout and the messages'
wording as given.

- What's settled is all that was read. Input that can't be read exits with 2.
- Each problem's message is sent to standard error.
- The table that's written is made from the settled totals. A refused sheet exits with 2. Any other
  exits with 3 if its table can't be written, or else with 1 if it has a problem and 0 if not.

## What's only tested

- Opening the right file, splitting it into lines, parsing each one, and which spellings are one
  name. src/lookalikes.tests tries invisible characters, and each kind of apostrophe and hyphen.
- That a refused sheet's mistakes are printed, the wording and order of all messages, and the
  table's rows.
- That one move gets one message, and that a `run` line refuses nothing unless somebody holds two
  stands at it. src/moves.tests tries one at each place in generated sheets.
- That the rules themselves give each shearer the sheep that they really shore.

src/shed.tests simulates a shed, counts its sheep one by one, and checks the tally against those
counts. It runs the real command, and reads back the table, the messages and the exit code, for a
faithful sheet, one with several slips, and one that has lost a handover's line. It excuses a wrong
total only for the slips above that can't be noticed.

Arithmetic and indexes are checked at run time. It isn't proved that the command never panics.
