#!/bin/sh
# Runs jobs far larger than any real one through the built program, $PROGRAM.
set -eu
. "$(dirname "$0")/helpers.sh"

# 2,000 sheets each have the largest reading 50 times, at the highest rate.
echo 'shearer Ana, class ewes: 99999.99' > rates
awk 'BEGIN {
  for (day = 0; day < 2000; day++) {
    file = "day" day
    print "stand " day ": reset, shearer Ana, class ewes" > file
    for (i = 0; i < 50; i++) {
      print "stand " day ": reads 9223372036854775807, reset" > file
      print "stand " day ": reads 0" > file
    }
    close(file)
  }
}'
"$PROGRAM" --pay rates day* > out
[ "$(tail -n 1 out | tr -s ' ')" = 'all: all: 922337203685477580700000 922337111451757212152241930.00' ]

# 50,000 shearers each have a class and a rate of their own, and one sheet comes through a pipe.
awk 'BEGIN { for (i = 0; i < 50000; i++) print "shearer S" i ", class C" i ": 0.25" }' > crew
awk 'BEGIN {
  for (i = 0; i < 50000; i++) print "stand 1: reads " i ", shearer S" i ", class C" i
  print "stand 1: reads 50000"
}' > crowd
tr 'SC' 'sc' < crowd | "$PROGRAM" --pay crew crowd - > out
[ "$(grep -c '' out)" = 150002 ]
[ "$(tail -n 1 out | tr -s ' ')" = 'all: all: 100000 500.00' ]

# None of them is in the first job's crew.
expect_refusal "$PROGRAM" --pay rates crowd
[ "$(grep -c "^crowd: line .* isn't in the crew" err)" = 50000 ]

# Only one of their classes is worked here.
head -n 1 crowd | expect_refusal "$PROGRAM" --pay crew
[ "$(grep -c '^crew: line .* has no class rate' err)" = 49999 ]

# They're all other names for Ana. Her one row is rounded once.
awk 'BEGIN {
  print "class ewes: 0.25"
  for (i = 0; i < 50000; i++) print "shearer Ana, also S" i
}' > names
sed 's/class C.*/class ewes/' crowd | "$PROGRAM" --pay names > out
[ "$(grep -c '' out)" = 5 ]
[ "$(sed -n 2p out | tr -s ' ')" = 'Ana ewes 50000 0.25 125.00' ]

# A name is given to Ana 50,000 times, and then to Ben as often.
awk 'BEGIN { for (i = 0; i < 100000; i++) print "shearer " (i < 50000 ? "Ana" : "Ben") ", also Blue" }' > rivals
expect_refusal "$PROGRAM" --pay rivals day0
[ "$(grep -c '^rivals: line .* another name for Ana, on line 1$' err)" = 50000 ]

if [ -w /dev/full ]; then
  expect_exit 3 sh -c '"$PROGRAM" --pay rates day0 > /dev/full'
  expect_text err 'the report is incomplete'
fi
