#!/bin/sh
# Runs sheets far longer than a season's through the built program, $PROGRAM.
set -eu
. "$(dirname "$0")/helpers.sh"

# Two shearers swap stands 50,000 times, with a reset each time, and Ana shears 3 to Ben's 2.
awk 'BEGIN {
  print "stand 0: reset, shearer Ana, class ewes"
  print "stand 1: reset, shearer Ben, class ewes"
  for (i = 0; i < 50000; i++) {
    print "stand " i % 2 ": reads 3, reset, shearer Ben"
    print "stand " (i + 1) % 2 ": reads 2, reset, shearer Ana"
  }
  print "stand 0: reads 0"
  print "stand 1: reads 0"
}' > swaps
"$PROGRAM" swaps > out
printf 'Shearer  Class    Head\nAna      ewes   150000\nBen      ewes   100000\n' | diff - out

# Every line is a drop, and a handover to somebody new.
awk 'BEGIN {
  for (i = 50000; i > 0; i--) print "stand 1: reads " i ", shearer S" i ", class ewes"
  print "stand 1: reads 0"
}' > drops
expect_exit 1 "$PROGRAM" drops
[ "$(grep -c withheld out)" = 50000 ]
[ "$(grep -c 'no reset noted' err)" = 50000 ]

# 50,000 shearers each take a second stand, and vacate the first in a later run of their own.
awk 'BEGIN {
  for (i = 0; i < 100000; i++) print "stand " i ": reads 0, shearer S" i % 50000 ", class ewes"
  for (i = 0; i < 50000; i++) print "run " i "\nstand " i ": reads 0, vacant"
}' > late
expect_refusal "$PROGRAM" late
[ "$(grep -c 'before the next run starts' err)" = 50000 ]

# One reset is written 100,000 times, between lines for as many stands that nobody works.
awk 'BEGIN {
  for (i = 1; i <= 100000; i++) {
    print "stand 0: reads 9, reset, shearer Ana, class ewes"
    print "stand " i ": reads 9"
  }
}' > copies
expect_refusal "$PROGRAM" copies
[ "$(grep -c 'repeats the reading and reset' err)" = 99999 ]
[ "$(grep -c 'has no other line' err)" = 100000 ]
