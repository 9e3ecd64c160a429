# Reviews

## 2027-01-06, at e227a59

I found two bugs, both with rare names, and none in the counting, the rounding or the `also` line.

### What I tried
- 6,000 random `--pay` jobs, with swaps, resets, slips, other names and odd spellings, against a
  separate model. Every table, exit code and problem's line agreed.
- The edges of readings and rates, mistakes in `also` lines, forgotten commas, and control characters.
- Files that were empty, cut short, repeated, linked or changed during a job. Also slow pipes, odd
  file names, a full disk, and the table piped back in.
- A million lines, 20,000 sheets, and 100,000 shearers, classes, other names or problems. Each took
  under 2 seconds, and the million lines took 650 MB.

### Bugs
1. **Weiss's sheep are paid to Weiß, with no warning.** RATES has `class ewes: 200`, `shearer Weiß`
   and `shearer Weiss`, and the sheet is:

       stand 1: reset, shearer Weiß, class ewes
       stand 1: reads 30, shearer Weiss
       stand 1: reads 50

   Weiß should get 60.00 and Weiss 40.00, since NOTES.md says that names that differ by a letter are
   different names. The program pays Weiß 100.00, has no row for Weiss, and exits with 0. They're
   merged without `--pay` too. `WEISS` is either name in capitals, so the owner may prefer the merge,
   but the rules don't allow for it now.

2. **A name is refused for a word that it doesn't have, if its accent is a separate character.**

       printf 'stand 1: reset, shearer Stand\xcc\x8ca, class ewes\nstand 1: reads 3\n' | tmp/main

   Stanďa should get 3 ewes, as happens when `ď` is one character, since the name is one word and
   isn't `stand`. The program says that the name `has the word "Stand" in it`, and exits with 2.

### For the owner to decide
These follow the rules as they're written, but each gives a wrong total or pay with exit code 0.
Line numbers are those of examples/day.txt.

The documents don't warn of these:
- **A slip in a shearer's own rate falls back to the class's.** With `class ewes: 245.50` and
  `shearer Ben, class ewe: 260`, Ben gets 245.50 for 100 ewes. Likewise Ana, if she's in the crew,
  doesn't get the rate in `shearer Ana also Annie, class ewes: 260`.
- **A file that's cut short can pass.** The first 7 lines give the first run alone, an empty sheet is
  a day with no sheep, and RATES that's cut at `class ewes: 24` pays 24.00.
- **A day that's pasted twice into one sheet can be paid twice.** Two copies of
  `stand 1: reset, shearer Ana, class ewes` and `stand 1: reads 40, vacant` give Ana 80.
- **`Sam #1` and `Sam #2` are one shearer,** in RATES and on a sheet, since `#` starts a comment.

README.md warns of these:
- **A copy of a day with other bytes is paid again.** One more blank line turns 721.18 into 1442.35.
  A sheet and a link to it are both paid too, if it's edited between the two reads.
- **Lost lines move sheep.** Without the swap on lines 4 and 5, Ben gets Ana's 12 rams. Without line
  11 they count as ewes. If half of a swap is lost and its stand is then vacated, the mover gets both
  stands' sheep.
- **A wrong figure that still climbs passes.** With 183 for 163 on line 4, Ana gets 20 of Ben's ewes.
  An unrecorded reset between readings of 20 and 50 loses 20 sheep.
- **A lost closing reading passes** if the stand was read at the start of that run, and the whole
  run's sheep at that stand are lost.

These two refuse a sheet, and say why:
- NOTES.md's open question: Ana on one stand and Annie on another passes alone, and is refused with
  `--pay`. That seems right, since they're one person.
- Nobody can have the surname Shearer, as FORMAT.md's rule for names implies.
