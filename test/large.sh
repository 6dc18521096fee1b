#!/bin/sh
# Runs the built program, $PROGRAM, on a schedule of a million aspirations, in an empty folder.
set -eu

awk 'BEGIN {
  print "reagent,volume_per_channel_nl,channels"
  for (i = 0; i < 1000000; i++) print "Reagent " i % 1000 ",40,8"
}' > schedule.csv
awk 'BEGIN { print "position,trough"; for (i = 0; i < 1000; i++) print "P" i ",Deep" }' > deck.csv
printf 'trough,capacity_nl,dead_volume_nl\nDeep,341000,5000\n' > troughs.csv

sheet_with_overage() {
  "$PROGRAM" schedule.csv --deck deck.csv --troughs troughs.csv --overage-nl "$1" --no-mail
}

# Each reagent needs 1,000 * 8 * (40 + 2) + 5,000 nL, which is just what its trough holds.
sheet_with_overage 2 > out
test "$(grep -c '^P[0-9].* 341,000 ' out)" = 1000

code=0
sheet_with_overage 3 > out 2> err || code=$?
test "$code" = 1
test ! -s out
test "$(grep -c "won't fit" err)" = 1000

# Every row now fixes its reagent, in the reverse of the order that the command would choose, and
# the deck says the same.
awk 'BEGIN {
  print "reagent,volume_per_channel_nl,channels,position"
  for (i = 0; i < 1000000; i++) print "Reagent " i % 1000 ",40,8,p" 999 - i % 1000
}' > schedule.csv
awk 'BEGIN {
  print "position,trough,reagent"
  for (i = 0; i < 1000; i++) print "P" i ",Deep,Reagent " 999 - i
}' > deck.csv

sheet_with_overage 2 > out
test "$(awk '/^P[0-9].* 341,000 / && substr($1, 2) + $3 == 999' out | wc -l)" = 1000
