# Notes

## Open questions
SPEC.md leaves these open. Each has the answer that the program gives today.

- **Which totals does a dropped reading affect?** The sheet can't show whether a reset went
  unrecorded, the earlier figure is too high or the later one is too low. So every total that was
  worked out from either figure is withheld, even that of the shearer before or after.
- **Does a change of class or a reset need a reading too?** Yes, while somebody holds the stand.
  Without one the sheep can't be split or counted, so it's treated like a handover that lacks one.
- **Does a handover need a reading if the counter turns out not to have moved?** Yes. SPEC.md makes
  no exception.
- **Whose are the sheep when a counter rises at a vacant stand?** Nobody's, until the sheet is
  mended. The line is reported, and the totals just before and after are withheld. If a third
  shearer was there unrecorded, that shearer's total is printed without those sheep.
- **What does a line that can't be understood affect?** It could be about any stand or shearer, so
  no totals are printed. The same goes for a shearer who is left on two stands, since anybody might
  have had one of them.
- **Can sheep be shorn between the two lines of a move?** Yes, since the sheet has no times. So if
  half of a swap is lost, and the next line about either stand hands over or vacates the one whose
  line was lost, it reads as a move. Nothing is reported, and the mover is credited at both stands
  until that line, even if it's several runs later. The alternative is to refuse a move that has a
  `run` line between its halves, which would also refuse some true sheets.
- **Should a swap with another line in its middle cost everybody their totals?** It does, if that
  line is about either stand, since it leaves a shearer on two. That includes writing the second
  stand's reading on a line of its own. The alternative is to withhold only those stands' totals.
- **Should names that are nearly the same be queried?** They aren't. `Whāiti` and `Whaiti`, `Ana`
  and `Ana.`, or an `Ana` with a Cyrillic `А`, are two shearers, and one's total is given even if
  the other's is withheld. The alternative is for a sheet to list its crew, and refuse other names.

## Rules that must always hold
1. Every sheep is credited once, to the shearer who held the stand, under the class being shorn
   there at the time. That holds through swaps partway through a run.
2. A recorded reset neither loses sheep nor invents them.
3. When a reading drops with no reset noted, or a handover lacks a reading, I'm told which line.
4. I'm never shown a number for a total that such a line puts in doubt.
5. A problem on one stand doesn't hold up totals that it can't have touched, and a sheet with no
   problems has nothing withheld.
6. No line of my sheet is silently skipped.

## Other rules
- FORMAT.md has the rules of the sheet: its grammar, what refuses it, and what each problem withholds.
- The order of the lines says when things happened. A run's number is only a label, and a time of
  day can go in a comment.
- A name is printed as it was first spelled, less any invisible characters. Rows are in order of
  shearer and then class, ignoring capitals.
- A shearer who held a stand under a class and shore nothing has a row with 0.
- A sheet with no shearers prints the table's heading alone, and exits with 0.
- Lines that don't follow the grammar are reported first. Other mistakes show once those are mended.
