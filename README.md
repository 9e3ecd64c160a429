# tally

Sheep shearers are paid by the head, at a different rate for each class, such as ewes or lambs. Each
works at a stand, whose counter climbs as sheep are finished. The crew's boss writes down the counters'
readings on a tally sheet, along with resets, changes of class and who took which stand.

This command turns a day's sheet into each shearer's totals, and a whole job's sheets into pay. Where a
sheet leaves a count in doubt, it points to the line and withholds that total.
[FORMAT.md](FORMAT.md) says how to write the sheets and the rates.

## A day's totals

Build the command, and give it a sheet, such as [examples/day.txt](examples/day.txt):

    $ stet build -o tmp/tally
    $ tmp/tally examples/day.txt
    Shearer  Class  Head
    Ana      ewes     66
    Ana      lambs    57
    Ana      rams     12
    Ben      ewes     75
    Ben      lambs    88

There's a row for each class that a shearer held a stand under, even if they shore none.

With no file, or `-`, it reads standard input. Here the reading is left off a handover, so nobody can
tell where Ana's ewes end and Ben's begin:

    $ sed '4s/reads 163, //' examples/day.txt | tmp/tally
    line 4: stand 1 changes hands with no reading on this line; withheld: Ana (ewes), Ben (ewes)
    Shearer  Class      Head
    Ana      ewes   withheld  see line 4
    Ana      lambs        57
    Ana      rams         12
    Ben      ewes   withheld  see line 4
    Ben      lambs        88

That's a *problem*, which withholds only the totals that it affects. A *mistake*, such as a line that
can't be understood, refuses the whole sheet. The table goes to standard output, and the messages go to
standard error.

| Exit code | Meaning |
|-|-|
| 0 | Every total is given. |
| 1 | The sheet has problems, and the totals that they affect are withheld. |
| 2 | The sheet can't be read or has a mistake, or the command line is wrong. No totals are given. |
| 3 | The table couldn't be written. |

## A job's pay

List the crew and the rates per hundred head in a file, such as
[examples/rates.txt](examples/rates.txt). Then run `tally --pay RATES [SHEET...]` with all of the job's
sheets. With no sheet, or `-`, it reads standard input, and calls it `-`.

    $ tmp/tally --pay examples/rates.txt examples/day.txt examples/next-day.txt
    Shearer  Class  Head    Rate      Pay
    Ana      ewes     97  245.50   238.14
    Ana      lambs    57  210.50   119.99
    Ana      rams     24  491.00   117.84
    Ana      all:    178           475.97
    Ben      ewes     75  260.00   195.00
    Ben      lambs   176  210.50   370.48
    Ben      all:    251           565.48
    all:     ewes    172           433.14
    all:     lambs   233           490.47
    all:     rams     24           117.84
    all:     all:    429          1041.45

- There's a row for each shearer and class that has one on any sheet, with names as RATES first
  spells them. Head is the sum over the sheets.
- Pay is Head × Rate ÷ 100, worked out exactly and rounded once to the cent, with half a cent going
  up. The sums, for each shearer, each class and the whole job, add their rows' rounded Pay.
- A line like `shearer Ana, also Annie` in RATES gives a shearer another name. Sheep shorn under it
  go in Ana's rows, at her rates, and the table shows only `Ana`. She's one person when a sheet is
  checked too, so she can't be left on one stand as Ana and another as Annie. Without `--pay`, they're
  two shearers, so a sheet can pass one way and not the other.
- If any sheet withholds a total, its row has `withheld` for Head and Pay, and ends with those
  sheets, as in `see mon.txt, wed.txt`. Every sum that includes the row is withheld too.
- Problems are reported sheet by sheet, and a message about a line begins with its file's name, as in
  `mon.txt: line 4:`.
- A file that can't be read, a refused sheet or any of [a job's mistakes](FORMAT.md#a-job) refuses
  the whole job, with no table and exit code 2. The other exit codes are as above.
- All the mistakes in RATES are reported first, and no sheet is read until it has none. Then every
  sheet at fault is reported. Last comes any own rate for a class that has no class rate and that
  nobody worked.

## Limits

### Slips that it can't notice

Some slips leave a sheet that could be the true record of another day, so they give a wrong total with
no warning. They can leave a wrong number beside withheld ones too, so on a sheet with a problem, a
total that's given isn't always safe to pay.

Something is written wrongly:

- A wrong figure passes if it still climbs. So does an unrecorded reset, if the counter has passed its
  old figure by the next reading.
- A misspelled name is another shearer or class, with rows of its own. `--pay` does notice it, unless
  the rates have that name too.
- A line can be put on another stand that's in use, or on a mistyped stand that has another line. It's
  only refused if it's that stand's only line. If it makes a drop at one stand, the other's totals may
  still be given, and be wrong.
- A handover that's written in late can leave the shearer before with a wrong number.
- An own rate can be put under the wrong shearer, or under another real class. It's only refused if
  its class has no class rate, and nobody worked it.

Something is lost:

- A sheet or RATES that's cut short can pass. A rate that's cut from 245.50 to 24 is paid at 24.00.
- A stand's last reading can be lost, if the stand was already read in that run since its last change.
- If a handover's whole line is lost, the sheep go to the shearer before. That's only noticed if it
  leaves a shearer on two stands, or a rise at a vacant one.
- Losing half of a swap looks like a move, if the next line about either stand is in the same run, and
  hands over or vacates the one whose line was lost. The mover is credited at both until that line.
- If a change of class is lost, the sheep count under the class before.

Something is written twice:

- An old figure can be copied into the next run after a reset, so `reads 40, reset`, `run 2`,
  `reads 40` counts those 40 sheep twice. A doubled reset is only refused within one run, with no other
  line about its stand between.
- A copy of a stand's last handover counts as the closing reading, so the newcomer gets 0 where their
  total would have been withheld.
- A day that's pasted twice into one sheet can be paid twice.
- A second file of one day is only noticed if it has the same name or exactly the same bytes. One with
  another comment, or other line endings, is paid as another day.

### Names

- `Sam #1` and `Sam #2` are one shearer, since `#` starts a comment.
- No name can have a keyword in it, as `Jo Shearer` and `first-class ewes` do. The keywords are
  `stand`, `reads`, `shearer`, `vacant`, `class` and `reset`.
- Accented letters sort after `z`, so Émile's rows come after Zed's.

## What's proved

`stet prove` shows that these hold for every input. Each step is proved by itself, and they all rely on
the jobs that are [only tested](#whats-only-tested).

- **No line is skipped.** If any lines can't be understood, the sheet is refused at just those.
  Otherwise all that it says about its stands and runs is kept, in order, with one spelling for each
  name.
- **A sheet is refused just if it has one of FORMAT.md's mistakes,** and only at lines that have one.
  On any other, nobody holds two stands when a run starts or the sheet ends, and a stand with only one
  line never passes without a problem.
- **A total that's given is exactly the sum of the rises** that came while that shearer held a stand
  under that class.
- **Every problem is reported with its line, and nothing else is.** A total is withheld just if a
  problem puts it in doubt, and never because of a stand where it wasn't worked.
- **A reset that's recorded with a reading changes nobody's count,** and gives a sound sheet no
  problem. It can change what's withheld on a sheet with a drop or a rise at a vacant stand, and a
  doubled one refuses the sheet.
- **A line that's written twice in a row never turns a given total into another number.** It may get
  the total withheld, or the sheet refused.
- **Mending the reported figures never turns a given total into another number.** That doesn't cover
  adding a line, or changing a shearer or a class. A mend can also uncover another drop, which withholds
  that total, and whose own mend can change it.
- **Each total is paid once, to its own shearer, at the right rate.** In rates that are accepted, every
  line is understood, no rate is given twice, and a name stands for one shearer at most. Nobody is paid
  if a sheet has a shearer who isn't in the crew or has no rate, or if an own rate is stray.
- **Each row's pay is the nearest cent, and each sum is exactly that of its rows,** whatever the
  sheets' order. A row or a sum is withheld just if it includes a withheld total.
- **The table is made from those results,** and none is written for a sheet or a job that's refused.
  The exit code says which it was, whether there were problems, and whether the table was written.

## What's only tested

`stet test --scripts` tries these on examples, on generated inputs and on very large files. It also
simulates a shed, counts its sheep one by one, and checks the command against those counts, with slips
and without. The pay for generated jobs is checked against a table that's worked out the slow way.

- The right file is opened and split into lines, and each line is understood as FORMAT.md says.
- The right spellings are taken for one name, whatever their accents, punctuation and invisible
  characters.
- The tables and messages have the right names, figures, wording and order.
- A refusal prints every line that has a mistake, and each mistake once. An unfinished move gets one
  message, and a `run` line refuses nothing unless somebody holds two stands at it.
- Rates with no mistake are accepted.
- `--pay` chooses the pay, each of a job's files is read whole and handed through the proved steps, and
  two sheets with the same name or bytes are refused.
- The rules themselves give each shearer the sheep that they really shore. The proofs take their terms,
  such as a drop or a total that's in doubt, from src/rules.stet and src/rate_rules.stet, which have to
  be read against FORMAT.md by eye.

Arithmetic and indexes are checked as the command runs. It isn't proved that it never crashes.
