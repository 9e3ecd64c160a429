# Notes

## Rules that must always hold
1. Every sheep is credited once, to the shearer who held the stand, under the class being shorn there
   at the time, even through a swap partway through a run. In a job it's paid once, at that shearer's
   rate for that class, and each sum is exactly that of its rows, whatever the sheets' order.
2. A recorded reset neither loses sheep nor invents them.
3. When a reading drops with no reset noted, or a handover lacks a reading, I'm told which line.
4. I'm never shown a number for a total that a problem puts in doubt, nor a head count or an amount
   that includes one. Nothing else is withheld, so a problem on one stand doesn't hold up totals that
   it can't have touched. A mistake isn't such a problem: it refuses the whole sheet.
5. No line of my sheet is silently skipped.
6. On a sheet that's accepted, nobody holds two stands when a run starts.
7. A name stands for one shearer at most, and the sheep shorn under it are paid to that shearer alone.
8. Writing a sheet's line twice in a row never turns a total that's given into another number.
9. A name is accepted and matched alike, whether its accents are joined or separate.

## Other rules
These are the ones that SPEC.md, README.md and FORMAT.md don't give.

### A sheet
- A run's number is only a label.
- A name is printed as it was first spelled, less any invisible characters. Rows are in order of
  shearer and then class, ignoring capitals.
- An accent that Unicode's composed form (NFC) leaves separate isn't a letter, so it ends a word when
  a name is searched for `stand` and the other keywords.
- A sheet with no shearers prints the table's heading alone, and exits with 0.
- Lines that don't follow the grammar are reported first. Other mistakes show once those are mended.
- Every message about a shearer who's left on two stands gives the whole rule, including "before
  the next run starts", whichever part of it was broken.
- An unfinished move to a stand that has no class gets one message for the move and another for the
  class.
- Naming the shearer or class that a stand already has isn't a change, so it doesn't make a doubled
  reset a real repeat. A doubled reset refuses the sheet at a vacant stand too.

### The rates
- RATES has to be a file, so `--pay -` is refused. So is a second `--pay`.
- A line with `also` that's a mistake still puts its shearer in the crew, and still counts as giving
  the name. So if Blue is given to Ana, to Ben and to Ana again, the last two lines are both reported.
  A line that can't be understood counts for nothing.
- A line with both of the mistakes about another name is reported as giving a name that's in the crew.
- An own rate whose class has no class rate is accepted even if that class's only total is 0 or
  withheld. When one is refused, the message spells the class as the rate's line does.

### A job
- A refused job still reports its other sheets' problems. Each sheet reports its mistakes if it has
  any, and otherwise its problems.
- Somebody who isn't in the crew gets no further message for a class with no rate.
- A message about a sheet spells names as that sheet does, though the pay table follows RATES. If
  the sheet uses several of a shearer's names, its messages all use the first.
- A sheet whose name is repeated is read only once. A copy under another name is reported with the
  first sheet that has those bytes, and is still checked. Two empty sheets count as copies.
- A rise at a vacant stand makes the job exit with 1, even if nothing is withheld.
