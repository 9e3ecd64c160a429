# Notes

## Open questions
- **May a doubled line release a total that was withheld?** Rule 12 is taken to be about totals that
  have a number. If a stand ends on `reads 20, shearer Ben`, Ben's total is withheld for want of a
  closing reading. Written twice, the copy is that reading, and he's given 0. None of the rules that
  refuse a sheet covers this, so it's left as it is.

## Rules that must always hold
1. Every sheep is credited once, to the shearer who held the stand, under the class being shorn
   there at the time. That holds through swaps partway through a run.
2. A recorded reset neither loses sheep nor invents them.
3. When a reading drops with no reset noted, or a handover lacks a reading, I'm told which line.
4. I'm never shown a number for a total that such a line puts in doubt.
5. A problem on one stand doesn't hold up totals that it can't have touched, and a sheet with no
   problems has nothing withheld. A mistake isn't such a problem: it refuses the whole sheet.
6. No line of my sheet is silently skipped.
7. On a sheet that's accepted, nobody holds two stands when a run starts.
8. Every sheep on a job's sheets is paid once, at its shearer's rate for its class, and each sum is
   exactly that of its rows, whatever the sheets' order.
9. I'm never shown a head count or an amount that includes a withheld total, and nothing else is
   withheld.
10. A name stands for one shearer at most, and the sheep shorn under it are paid to that shearer
    alone.
11. Rates with no `also` line rename nobody, and what refuses a job does so with or without one.
12. Writing a sheet's line twice in a row never turns a total into another number.
13. A name is accepted and matched alike, whether its accents are joined or separate.

## Other rules
- FORMAT.md has the rules of the sheet: its grammar, what refuses it, and what each problem withholds.
  It also has those of the rates and of a job, and README.md says how pay is worked out.
- The order of the lines says when things happened. A run's number is only a label, and a time of
  day can go in a comment.
- A name is printed as it was first spelled, less any invisible characters. Rows are in order of
  shearer and then class, ignoring capitals.
- An accent that Unicode's composed form (NFC) leaves separate isn't a letter, so it ends a word when
  a name is searched for `stand` and the other keywords.
- A shearer who held a stand under a class and shore nothing has a row with 0.
- A sheet with no shearers prints the table's heading alone, and exits with 0.
- Lines that don't follow the grammar are reported first. Other mistakes show once those are mended.
- Every message about a shearer who's left on two stands gives the whole rule, including "before
  the next run starts", whichever part of it was broken.
- Naming the shearer or class that a stand already has isn't a change, so it doesn't make a doubled
  reset a real repeat. A doubled reset refuses the sheet at a vacant stand too.
- RATES has to be a file, so `--pay -` is refused. So is a second `--pay`.
- All the mistakes that RATES has by itself are reported together, and no sheet is read until it has
  none.
- An own rate whose class has no class rate is accepted once anybody holds a stand under that class,
  even with a total that's 0 or withheld. The class of a vacant stand doesn't count. The message
  spells the class as the rate's line does.
- A message about a sheet spells names as that sheet does, though the pay table follows RATES. If
  the sheet uses several of a shearer's names, its messages all use the first.
- A line with `also` that's a mistake still puts its shearer in the crew, and still counts as giving
  the name. So if Blue is given to Ana, to Ben and to Ana again, the last two lines are both reported.
  A line that can't be understood counts for nothing.
- A line with both of the mistakes about another name is reported as giving a name that's in the crew.
- A sheet whose name is repeated is read only once. A copy under another name is reported with the
  first sheet that has those bytes, and is still checked. Two empty sheets count as copies.
- A rise at a vacant stand is paid to nobody. The job exits with 1, even if nothing is withheld.

The owner has settled these:
- A dropped reading withholds every total that was worked out from either figure, even that of the
  shearer before or after.
- A change of class or a reset needs a reading while somebody holds the stand.
- A handover needs a reading even if the counter turns out not to have moved.
- A rise at a vacant stand is nobody's, and withholds the totals just before and after. It doesn't
  withhold totals that were only worked at other stands.
- A line that can't be understood refuses the whole sheet, and so does a shearer left on two stands.
- A line about either stand in the middle of a swap refuses the whole sheet, even a lone reading.
- Names that differ by an accent or a letter are different names, and aren't queried.
- A stand's missing class keeps its own message. So an unfinished move to such a stand gets one
  message for the move and another for the class.
- A refused job still reports its other sheets' problems. Each sheet reports its mistakes if it has
  any, and otherwise its problems.
- Somebody who isn't in the crew gets one message on each sheet, and none for a class with no rate.
- With `--pay`, a shearer's names are one person when a sheet is checked too, and without it they're
  two. So a sheet can pass one way and not the other.
- The rules for a doubled reset, a stand's only line and a stray own rate are enough. The slips that
  they miss are in README.md.
