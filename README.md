# tally

Reads a sheep shearing tally sheet, and turns its counter readings into each shearer's totals by
class, through resets and changes of stand. With `--pay`, it works out the pay for a whole job.
[FORMAT.md](FORMAT.md) specifies the sheet, and [examples/day.txt](examples/day.txt) is a short one.

    $ stet build -o tmp/tally
    $ tmp/tally examples/day.txt
    Shearer  Class  Head
    Ana      ewes     66
    Ana      lambs    57
    Ana      rams     12
    Ben      ewes     75
    Ben      lambs    88

With no file, or `-`, it reads standard input. Here the reading is left off a handover:

    $ sed '4s/reads 163, //' examples/day.txt | tmp/tally
    line 4: stand 1 changes hands with no reading on this line; withheld: Ana (ewes), Ben (ewes)
    Shearer  Class      Head
    Ana      ewes   withheld  see line 4
    Ana      lambs        57
    Ana      rams         12
    Ben      ewes   withheld  see line 4
    Ben      lambs        88

The table goes to standard output, and problems go to standard error.

| Exit code | Meaning |
|-|-|
| 0 | Every total is given. |
| 1 | The sheet has problems, and the totals that they affect are withheld. |
| 2 | The sheet can't be read or has a mistake in how it's written, or the command line is wrong. No totals are given. |
| 3 | The table couldn't be written. |

Some slips leave a sheet that could be the true record of another day, so the command can't notice
them:

- A wrong figure that still climbs, or an unrecorded reset if the counter has passed its old figure
  by the next reading.
- The loss of a stand's last reading, if it was already read in that run since its last change.
- The loss of a handover's whole line, unless that leaves a shearer on two stands or a rise at a
  vacant one. The sheep then go to the shearer before.
- The loss of half of a swap, if the next line about either stand is in the same run, and hands over
  or vacates the one whose line was lost. Within one run, the sheet can't tell that from a move, so
  the mover is credited at both stands until that line.
- The loss of a change of class. The sheep then count under the class before.
- A misspelled name, which is another shearer or class, with rows of its own. `--pay` does notice
  it, unless the rates have that name too.
- An old figure that's copied into the next run after a reset. `reads 40, reset`, `run 2`, `reads 40`
  counts those 40 sheep twice. A doubled reset is only refused within one run, with no other line
  about its stand between.
- A copy of a stand's last handover. It counts as the closing reading, so the newcomer gets 0.
- A line that's put on another stand that's in use, or on a mistyped stand that has another line. A
  lone line is only refused if it's its stand's only one.
- With `--pay`, an own rate that's put under the wrong shearer, or under another real class. It's only
  refused if its class has no class rate, and nobody worked it.

Such slips can leave a wrong number beside withheld ones too. If a line on the wrong stand makes a drop
at one stand, the other's totals may still be given, and be wrong. So on a sheet with a problem, a
total that's given isn't always safe to pay.

## The pay for a job

`tally --pay RATES [SHEET...]` adds up a job's sheets, and pays them by a file that lists the crew and
the rates per hundred head, such as [examples/rates.txt](examples/rates.txt).
[FORMAT.md](FORMAT.md#the-rates) specifies it. With no sheet, or `-`, standard input is read, and is
called `-`.

    $ tmp/tally --pay examples/rates.txt examples/day.txt examples/next-day.txt
    Shearer  Class  Head    Rate      Pay
    Ana      ewes     97  245.50   238.14
    Ana      lambs    57  210.50   119.99
    Ana      rams     24  491.00   117.84
    Ana      all:    178           475.97
    Ben      ewes     75  260.00   195.00
    Ben      lambs   176  210.50   370.48
    Ben      all:    251           565.48
    all:     ewes    172           433.14
    all:     lambs   233           490.47
    all:     rams     24           117.84
    all:     all:    429          1041.45

- There's a row for each shearer and class that has one on any sheet, with names as RATES first
  spells them. Head is the sum over the sheets.
- A line like `shearer Ana, also Annie` in RATES gives a shearer another name. Sheep shorn under it
  go in Ana's rows, at her rates, and the table shows only `Ana`. She's one person when a sheet is
  checked too, so she can't be left on one stand as Ana and another as Annie. Without `--pay`, they're
  two shearers.
- Pay is Head × Rate ÷ 100, worked out exactly and rounded once to the cent, with half a cent going
  up. The sums, for each shearer, each class and the whole job, add their rows' rounded Pay.
- If any sheet withholds a total, its row has `withheld` for Head and Pay, and ends with those
  sheets, as in `see mon.txt, wed.txt`. Every sum that includes the row is withheld too.
- Problems are reported sheet by sheet, and a message about a line begins with its file's name, as in
  `mon.txt: line 4:`.
- A file that can't be read, a refused sheet or any of [a job's mistakes](FORMAT.md#a-job) refuses
  the whole job, with no table and exit code 2. All the mistakes in RATES are reported first, and no
  sheet is read until it's sound. Then every sheet at fault is reported.
  Last comes any own rate for a class that has no class rate and that
  nobody worked. The other exit codes are as above.

A second copy of a day is only noticed if it has the same name or exactly the same bytes. One with
another comment, or other line endings, is paid as another day.

## What's proved

Each step below is proved by itself, for every input. They all rely on three jobs that are
[only tested](#whats-only-tested): understanding a single line of a sheet or of the rates, deciding
which spellings are one name, and putting the right names and figures into the printed tables and
messages. src/rules.stet defines a sheet's terms, such as a drop or a total that's in doubt, and has
to be read against FORMAT.md by eye.

**From lines to records** (src/sheet.stet). A record is what one `stand` line says.

- A sheet is refused if any line can't be understood, and the refusal lists just those lines.
  Otherwise every record is kept, in order, with its line's number, stand, figures, shearer and
  class, and no other line becomes one.
- All the spellings of a name count as one shearer, or one class. With `--pay`, so do all the names
  that the rates give a shearer.
- A record is marked as opening a run just if it's the first after a `run` line.

**From records to totals** (`settle` in src/tally.stet, unless another file is named).

- The records are refused if a shearer takes a stand that has no class or is left on two stands, if
  a reset is written twice, or if a stand's only record names no shearer, and never otherwise. A
  refusal gives at least one line, and only lines where that happens.
- A sheet with a stand that has only one record is either refused or has a problem reported.
- On a sheet that's accepted, nobody holds two stands when a run starts, or when the sheet ends.
- On such a sheet, every held stand has a class, and while a shearer has two stands, a line about
  either takes them off it (src/roster.stet).
- A total that's given is exactly the sum of the rises that came while that shearer held a stand
  under that class. There's a total, which may be 0 or withheld, for each class that a shearer held
  a stand under, and no other.
- A rise after a reset counts from the figure that the counter was reset to. A reset that's recorded
  with a reading gives everybody the same count as if the counter had kept climbing, and gives a
  sound sheet no problem (src/resets.stet). On a sheet with a drop or a vacant rise, it can change
  what's withheld. And one that repeats its stand's previous line refuses the sheet.
- A record that's written twice in a row never turns a total that's given into another number
  (src/doubling.stet). It may get the total withheld, or the sheet refused.
- Every drop, rise at a vacant stand, change that needs a reading and lacks one, and missing closing
  reading is reported, with its line, its stand and any figures. Nothing else is.
- Each problem names just the totals that FORMAT.md says it withholds. For a drop or a vacant rise,
  that includes the shearers before and after who rely on either figure.
- A total is withheld if a problem names it, and never otherwise, and it has those problems' lines.
  So a sheet with no problems has nothing withheld, and a problem never holds up a total that wasn't
  worked on its stand.
- A total that's given can't become another number when the reported figures are mended: by giving
  a change the reading that it lacks, by rewriting either figure of a drop or a vacant rise, or by
  noting a reset on such a figure's line (src/mending.stet). That doesn't cover adding a line, or
  changing a shearer or a class. And a mend can uncover another drop, which withholds that total,
  and whose own mend can change it.

**From the input to the exit code,** without `--pay` (`print_totals` in src/main.stet).

- What's settled is all that was read. Input that can't be read exits with 2.
- Each problem's message is sent to standard error.
- The table that's written is made from the settled totals. A refused sheet exits with 2. Any other
  exits with 3 if its table can't be written, or else with 1 if it has a problem and 0 if not.

**From totals to pay.** Handing a job's files through these steps, and passing on each one's totals
or its refusal, is only tested.

- Rates that are accepted have no line that can't be understood, and no second rate. They give a
  shearer in the crew their own rate for a class, or else the class's, and give no other
  (src/rates.stet).
- A line with `also` is a mistake just if its other name is in the crew, or was given to a different
  shearer earlier. In rates that are accepted, a name stands for one shearer at most, and a total under
  it goes to that shearer alone, at their rate. Rates with no such line rename nobody.
- A sheet's records are accepted just if they pass the checks above, and everybody who holds a stand
  is in the crew and has a rate. Each total is then passed on once, with that rate (src/day.stet).
  The checks take a shearer's names as one person, so they can refuse a sheet that passes without
  `--pay`.
- Totals share a row just if they have the same shearer and class. A row's head count is their sum,
  and its pay is the nearest cent, with half going up. The totals' order changes neither
  (src/pay.stet).
- A row is withheld just if one of its totals is, and it names just those totals' sheets, in order.
  Each sum is exactly that of its rows, and is withheld just if one of them is.
- An own rate is found to be stray just if its class has no class rate, and no total on any sheet.
- The table that's written is made from each accepted sheet's totals, once. If the rates or any sheet
  is refused, or an own rate is stray, nothing is written and the job exits with 2. Otherwise it exits
  with 3 if the table isn't written, or else with 1 if a sheet has a problem and 0 if not (`print_pay`
  in src/main.stet).

## What's only tested

- Opening the right file, splitting it into lines, parsing each one, and which spellings are one
  name. src/names.tests tries invisible characters, and each kind of apostrophe and hyphen.
  It also tries `ß`, ligatures, and every accent both joined and separate.
- That rates with no mistake are accepted.
- That the mistakes in a refused sheet or in the rates are printed, the wording and order of all
  messages, and the rows of both tables, including how names are spelled and money is written.
- That `--pay` chooses the command, that each of a job's files is read whole and handed through the
  steps above, and that two sheets with the same name or bytes are refused.
- That a refusal gives every line with a mistake, and each of them once.
- That one move gets one message, and that a `run` line refuses nothing unless somebody holds two
  stands at it. src/moves.tests tries one at each place in generated sheets.
- That the rules themselves give each shearer the sheep that they really shore.

src/shed.tests simulates a shed, counts its sheep one by one, and checks the tally against those
counts. It runs the real command, and reads back the table, the messages and the exit code, for a
faithful sheet, one with several slips, and one that has lost a handover's line. It excuses a wrong
total only for the slips above that can't be noticed. It also writes each line twice, in turn, and puts
each on a stand that isn't in the shed.

src/paybook.tests runs `--pay` on generated jobs, with their sheets in any order, and compares the
table with one that's worked out the slow way in integers of any size, with other names and without.
It also misspells each class in the rates, which has to refuse the job or leave the table as it was.
src/aliases.tests checks that a sheet with other names gets the same table and exit code as one
that's altered to the crew's names.

Arithmetic and indexes are checked at run time. It isn't proved that the command never panics.
