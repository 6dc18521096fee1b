#!/bin/sh
# Runs the built program, $PROGRAM, on a schedule of a million aspirations, in an empty folder.
set -eu

awk 'BEGIN {
  print "reagent,volume_per_channel_nl,channels"
  for (i = 0; i < 1000000; i++) print "Reagent " i % 1000 ",40,8"
}' > schedule.csv
awk 'BEGIN { print "position,trough"; for (i = 0; i < 1000; i++) print "P" i ",Deep" }' > deck.csv
printf 'trough,capacity_nl,dead_volume_nl\nDeep,341000,5000\n' > troughs.csv

sheet_with_overage() {
  "$PROGRAM" schedule.csv --deck deck.csv --troughs troughs.csv --overage-nl "$1" --no-mail
}

# Each reagent needs 1,000 * 8 * (40 + 2) + 5,000 nL, which is just what its trough holds.
sheet_with_overage 2 > out
test "$(grep -c '^P[0-9].* 341,000 ' out)" = 1000

code=0
sheet_with_overage 3 > out 2> err || code=$?
test "$code" = 1
test ! -s out
test "$(grep -c "won't fit" err)" = 1000
