# tally

Reads a sheep shearing tally sheet, and turns its counter readings into each shearer's totals by
class, through resets and changes of stand. [FORMAT.md](FORMAT.md) specifies the sheet, and
[examples/day.txt](examples/day.txt) is a short one.

    $ stet build -o tmp/tally
    $ tmp/tally examples/day.txt
    Shearer  Class  Head
    Ana      ewes     66
    Ana      lambs    57
    Ana      rams     12
    Ben      ewes     75
    Ben      lambs    88

With no file, or `-`, it reads standard input. Here the reading is left off a handover:

    $ sed '4s/reads 163, //' examples/day.txt | tmp/tally
    line 4: stand 1 changes hands with no reading on this line; withheld: Ana (ewes), Ben (ewes)
    Shearer  Class      Head
    Ana      ewes   withheld  see line 4
    Ana      lambs        57
    Ana      rams         12
    Ben      ewes   withheld  see line 4
    Ben      lambs        88

The table goes to standard output, and problems go to standard error.

| Exit code | Meaning |
|-|-|
| 0 | Every total is given. |
| 1 | The sheet has problems, and the totals that they affect are withheld. |
| 2 | The sheet can't be read or has a mistake in how it's written, or the command line is wrong. No totals are given. |
| 3 | The table couldn't be written. |

A wrong figure that still climbs looks like any other, as does an unrecorded reset if the counter
has passed its old figure by the next reading. The command can't notice those.

## What's proved

These hold from the parsed records to the totals, for every sheet that isn't refused. The claims
are on `settle` in src/tally.stet, in the terms that src/rules.stet defines.

- A total that's given is exactly the sum of the rises that came while that shearer held a stand
  under that class. Nobody who has such a rise is left out.
- A rise after a reset counts from the figure that the counter was reset to. Adding a reset to a
  line that has a reading changes nobody's count at the next reading.
- Every drop is reported with its line, and so is every handover, change of class or reset that
  needs a reading and lacks one. Neither kind of problem is reported where there's none.
- The total that was running at such a line is withheld. So is the one that an unread change
  starts, unless it starts from a reset.
- A total is withheld only if a reported problem names it.

## What's only tested

- Parsing, which sheets are refused, and the printed table and messages.
- That a drop also withholds the totals before and after it that rely on its figures, and that no
  problem names a total that it can't have touched.
- Reporting a rise at a vacant stand, and a missing closing reading.

src/shed.tests simulates a shed, counts its sheep one by one, and checks the tally against those
counts, both on a faithful sheet and with a slip on each line in turn. Arithmetic is checked for
overflow at run time.
