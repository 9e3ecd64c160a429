# The tally sheet

A sheet is a UTF-8 text file with one record on each line, in the order that things happened.

    run 1
    stand 1: reads 120, shearer Ana, class ewes
    stand 1: reads 141, shearer Ben    # 8:35. The 21 so far are Ana's.
    stand 1: reads 160, reset

## Grammar

    line    = [ run | record ] [ "#" comment ]
    run     = "run" NUMBER
    record  = "stand" NUMBER ":" ( reading { "," change } | change { "," change } )
    reading = "reads" NUMBER
    change  = "shearer" NAME | "vacant" | "class" NAME | "reset" [ "to" NUMBER ]

- Capitals and extra spaces or tabs make no difference, even in names. Lines end in LF or CR LF,
  and no other control character is allowed, nor a mark that changes the direction of text.
- Other characters that Unicode lists as invisible, such as zero-width spaces, joiners and soft
  hyphens, are dropped before a line is read.
- In a name, the apostrophes `` ' ‘ ’ ʻ ʼ ` ´ `` all count as one, and so do the hyphen, the dashes
  U+2010 to U+2015 and the minus sign. Any other difference, such as an accent, makes another name.
  The capital of `i` is taken to be `I`, so the Turkish `Işık` and `IŞIK` are two names.
- An accent may be joined to its letter or typed as a separate character. The name is accepted and
  matched alike either way.
- In any name, `ß` is a letter of its own, whose capital is `ẞ`, and it sorts after `z`. So `Weiß` and
  `Weiss` are two names, and `WEISS` is Weiss. A ligature such as `ﬁ` matches its letters.
- A NUMBER is made of the digits 0 to 9 alone, and is below 2^63.
- A NAME is one or more words, with no `,`, `:` or `#`. So that a forgotten comma can't hide a
  change, it can't contain the word `stand`, `reads`, `shearer`, `vacant`, `class` or `reset`.
- A record has at most one reading, one class, one reset, and one of `shearer` and `vacant`.

## Meaning

| Part | Says that |
|-|-|
| `run 2` | A run starts. Counters, shearers and classes carry over from the run before. |
| `reads 141` | The counter shows 141, **before** the changes on the same line. |
| `shearer Ben` | Ben holds the stand from here on. |
| `vacant` | Nobody holds the stand from here on. Every stand starts out vacant. |
| `class lambs` | Lambs are shorn at this stand from here on, whoever holds it. |
| `reset`, `reset to 5` | The counter is set to 0, or to 5. |

A swap is two handovers, in either order, each with its own stand's reading:

    stand 1: reads 163, shearer Ben
    stand 2: reads 48, shearer Ana

## Mistakes that refuse the whole sheet

These are reported with their lines, and no totals are printed.

- **An unreadable line.** A line doesn't follow the grammar.
- **A missing class.** A shearer takes a stand that has no class, from that line or an earlier one.
- **An unfinished move.** A shearer is left on two stands. When one takes a second stand, the next
  line about either of the two has to hand over or vacate the first, and has to come before they take
  a third and before the next `run` line. So nobody may hold two stands when a run starts. Any `run`
  line counts, whatever its number, even the sheet's first, and even if the counters haven't moved.
  Comments and other stands' lines may come between the halves of a move. A move is reported once, at
  the line where the second stand was taken.
- **A doubled reset.** A line reads above the figure that it resets to, changes neither shearer nor
  class, and has the same reading and the same reset as its stand's previous line, with no `run` line
  between. Each later line is reported. Show a real repeat by a plain reading between the two, such as
  `stand 1: reads 0`.
- **A lone line.** A line is its stand's only one and names no shearer, even if it says `vacant`. Its
  stand's number may be mistyped, or the sheet may not say who's there. A spare stand needs two lines,
  or none.

## Problems that withhold totals

A total is one shearer's count of one class, over all stands. Each problem is reported with its
line, and the totals that it doesn't affect are still printed.

| Problem | Withholds |
|-|-|
| A stand changes hands, or a held stand changes class or is reset, with no reading **on that line**. | The total that was running, and the one that starts. A total that starts from a reset is safe, so `reset, shearer Ana` is enough at a vacant stand. |
| A reading is below the counter's last figure. | Every total that was counted from or up to either figure, since either may be the wrong one. A reading that only repeats the last figure counts as that figure. |
| A counter rises while its stand is vacant. | The same as for a drop. The rise is credited to nobody. |
| The sheet ends with a stand held, and no reading after its last change of shearer or class, or none in the last run. | The total that was running. |

# The rates

`tally --pay` reads the crew and their rates from a file with four kinds of line, in any order.

| Line | Says that |
|-|-|
| `class ewes: 245.50` | Ewes are paid at 245.50 **per hundred head**. |
| `shearer Ana` | Ana is in the crew. A shearer may be listed twice. |
| `shearer Ben, class ewes: 260` | Ben is in the crew, and has his own rate for ewes, which wins over any class rate. |
| `shearer Ana, also Annie` | Ana is in the crew, and Annie is the same person. |

    line  = [ "shearer" NAME [ "," "also" NAME ] | [ "shearer" NAME "," ] price ] [ "#" comment ]
    price = "class" NAME ":" RATE

- A RATE is digits, perhaps with a point and one or two more, from 0 to 99999.99.
- Names, comments, blank lines, capitals, spaces and allowed characters are as on a sheet.
- A line with `also` gives one other name, and no rate. A shearer may have several such lines, and a
  line may be repeated. The word `also` is allowed within a name, so `shearer Ana also Annie`, with no
  comma, lists one shearer with a long name.
- Any other line is a mistake. So is a second rate for the same class, or for the same shearer and
  class, even an equal one.
- A line with `also` is a mistake if its other name is taken: it's itself in the crew, by that line or
  any other, or was given to a different shearer on an earlier line.

# A job

Each of a job's sheets is read alone, so no counter, shearer or class carries over to the next. Names
match across the sheets and the rates as they do within a sheet.

All of a shearer's names are one person, and a sheet may use several. So `shearer Annie` on Ana's stand
isn't a handover, and on another stand it's Ana's move. A class is never renamed.

These refuse the whole job:

- A file can't be read, a sheet is refused, or the rates have a mistake.
- A shearer holds a stand under a name that's neither in the crew nor given by `also`, or under a
  class that they have no rate for, even if the total is 0 or withheld. Each such shearer, or shearer
  and class, is reported at the sheet's first line where it happens.
- Two sheets have the same name or the same bytes, since a day would be paid twice.
- A shearer's own rate is **stray**: it's for a class that has no class rate, and that nobody holds
  a stand under on any of the sheets. Each such line of the rates is reported with its class, after
  the sheets' problems, but only when nothing else refuses the job.
