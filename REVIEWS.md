# Reviews

## 2027-01-06, at e227a59

I found two bugs, both with rare names, and none in the counting, the rounding or the `also` line.

### What I tried
- 6,000 random `--pay` jobs, with swaps, resets, slips, other names and odd spellings, against a
  separate model. Every table, exit code and problem's line agreed.
- The edges of readings and rates, mistakes in `also` lines, forgotten commas, and control characters.
- Files that were empty, cut short, repeated, linked or changed during a job. Also slow pipes, odd
  file names, a full disk, and the table piped back in.
- A million lines, 20,000 sheets, and 100,000 shearers, classes, other names or problems. Each took
  under 2 seconds, and the million lines took 650 MB.

### Bugs
1. **Weiss's sheep are paid to Weiß, with no warning.** RATES has `class ewes: 200`, `shearer Weiß`
   and `shearer Weiss`, and the sheet is:

       stand 1: reset, shearer Weiß, class ewes
       stand 1: reads 30, shearer Weiss
       stand 1: reads 50

   Weiß should get 60.00 and Weiss 40.00, since NOTES.md says that names that differ by a letter are
   different names. The program pays Weiß 100.00, has no row for Weiss, and exits with 0. They're
   merged without `--pay` too. `WEISS` is either name in capitals, so the owner may prefer the merge,
   but the rules don't allow for it now.

2. **A name is refused for a word that it doesn't have, if its accent is a separate character.**

       printf 'stand 1: reset, shearer Stand\xcc\x8ca, class ewes\nstand 1: reads 3\n' | tmp/main

   Stanďa should get 3 ewes, as happens when `ď` is one character, since the name is one word and
   isn't `stand`. The program says that the name `has the word "Stand" in it`, and exits with 2.

### For the owner to decide
These follow the rules as they're written, but each gives a wrong total or pay with exit code 0.
Line numbers are those of examples/day.txt.

The documents don't warn of these:
- **A slip in a shearer's own rate falls back to the class's.** With `class ewes: 245.50` and
  `shearer Ben, class ewe: 260`, Ben gets 245.50 for 100 ewes. Likewise Ana, if she's in the crew,
  doesn't get the rate in `shearer Ana also Annie, class ewes: 260`.
- **A file that's cut short can pass.** The first 7 lines give the first run alone, an empty sheet is
  a day with no sheep, and RATES that's cut at `class ewes: 24` pays 24.00.
- **A day that's pasted twice into one sheet can be paid twice.** Two copies of
  `stand 1: reset, shearer Ana, class ewes` and `stand 1: reads 40, vacant` give Ana 80.
- **`Sam #1` and `Sam #2` are one shearer,** in RATES and on a sheet, since `#` starts a comment.

README.md warns of these:
- **A copy of a day with other bytes is paid again.** One more blank line turns 721.18 into 1442.35.
  A sheet and a link to it are both paid too, if it's edited between the two reads.
- **Lost lines move sheep.** Without the swap on lines 4 and 5, Ben gets Ana's 12 rams. Without line
  11 they count as ewes. If half of a swap is lost and its stand is then vacated, the mover gets both
  stands' sheep.
- **A wrong figure that still climbs passes.** With 183 for 163 on line 4, Ana gets 20 of Ben's ewes.
  An unrecorded reset between readings of 20 and 50 loses 20 sheep.
- **A lost closing reading passes** if the stand was read at the start of that run, and the whole
  run's sheep at that stand are lost.

These two refuse a sheet, and say why:
- NOTES.md's open question: Ana on one stand and Annie on another passes alone, and is refused with
  `--pay`. That seems right, since they're one person.
- Nobody can have the surname Shearer, as FORMAT.md's rule for names implies.

## 2027-01-07, at 24bd261

I looked where the review above didn't, and found no new bug. Its two bugs are still there.

### What I tried
- About 6,000 single slips in examples/day.txt: a line doubled, lost, moved or joined to the next, a
  wrong stand number, and a character added, lost or changed. Those that matter are listed below.
- 3,000 random jobs with no `also` line, with `--pay` and without, against the program from before
  that ticket (cba23df). The tables, messages and exit codes were the same, and without `--pay`, each
  withheld row gave just the lines of the messages that named it.
- Every character of Unicode 14 in a name, in each case, and with its accent joined or separate. The
  only pair that splits is the Turkish one in FORMAT.md. Also UTF-16, bare CRs and random bytes.
- A terminal, a terminal that hangs up, closed and non-blocking streams, and signals while reading or
  writing. None gave part of a table as if it were whole. Also the arguments in the wrong order,
  `..` through a link, and 600 sheets with only 32 open files allowed.
- Shapes that could be slow: 100,000 totals on one figure, 100,000 problems on one total, 50,000
  moves open at once, and a 40 MB line. The slowest took 1.1 seconds.

### For the owner to decide
These follow the rules as they're written, but each gives a wrong total. They're in addition to those
above, with the worst first. Line numbers are those of examples/day.txt, which pays 721.18.

The documents don't warn of these, and the exit code is 0:
- **A mistyped stand number makes a line vanish.** With `stand 22` for `stand 2` on line 12, Ana's 57
  lambs are paid as rams, and the job comes to 881.06. Nothing queries a stand that has one line and
  is never held, though NOTES.md's rule 6 is there so that no line is lost in silence. `stand 1` on
  that line gives 881.06 too.
- **A reset's line that's written twice invents sheep.** With line 10 doubled, Ben gets 278 lambs for
  88, and the job comes to 1121.13. Copying the old figure to open the next run does the same:
  `reads 40, reset`, `run 2`, `reads 40`, `reads 75` gives 115 for 75.
- **A day with only closing readings pays nobody.** If the next day's sheet is just
  `stand 1: reads 150` and `stand 2: reads 210`, since nobody moved, the job still comes to 721.18.
  FORMAT.md says that nothing carries over, but not that such a sheet passes without a word.

These exit with 1, but show a wrong number beside the withheld ones:
- **A handover that's written in late leaves the shearer before overpaid.** Ana shore 33 here, and is
  given 60, which is counted up to 160, though the counter is later read at 133. Only Ben and Cy are
  withheld. README.md names this gap, as a mend that uncovers another drop.

      stand 1: reads 100, shearer Ana, class ewes
      stand 1: reads 160, shearer Cy
      stand 1: reads 170
      stand 1: reads 133, shearer Ben
      stand 1: reads 200

- **A line that's put on the other stand holds up only the stand that lost it.** With `stand 2` for
  `stand 1` on line 10, Ben's ewes are withheld, but Ana's pay is given as 782.54, for 340.94. So a
  figure on a sheet with a problem isn't always safe to pay.

Smaller things:
- A class can't be called `first-class ewes`, by FORMAT.md's rule for names. The sheet is refused.
- An accented letter sorts after `z`, so Māia's rows come after Mere's, and Émile's after Zed's.
