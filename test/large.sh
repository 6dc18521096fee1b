#!/bin/sh
# Runs the built program, $PROGRAM, on a schedule of a million aspirations, in an empty folder.
set -eu

awk 'BEGIN {
  print "reagent,volume_per_channel_nl,channels"
  for (i = 0; i < 1000000; i++) print "Reagent " i % 1000 ",40,8"
}' > schedule.csv
awk 'BEGIN { print "position,trough"; for (i = 0; i < 1000; i++) print "P" i ",Deep" }' > deck.csv
printf 'trough,capacity_nl,dead_volume_nl\nDeep,341000,5000\n' > troughs.csv

sheet_with_overage() {
  "$PROGRAM" schedule.csv --deck deck.csv --troughs troughs.csv --overage-nl "$1" --no-mail
}

# Each reagent needs 1,000 * 8 * (40 + 2) + 5,000 nL, which is just what its trough holds.
sheet_with_overage 2 > out
test "$(grep -c '^P[0-9].* 341,000 ' out)" = 1000

code=0
sheet_with_overage 3 > out 2> err || code=$?
test "$code" = 1
test ! -s out
test "$(grep -c "won't fit" err)" = 1000

# Every row now fixes its reagent, in the reverse of the order that the command would choose, and
# the deck says the same.
awk 'BEGIN {
  print "reagent,volume_per_channel_nl,channels,position"
  for (i = 0; i < 1000000; i++) print "Reagent " i % 1000 ",40,8,p" 999 - i % 1000
}' > schedule.csv
awk 'BEGIN {
  print "position,trough,reagent"
  for (i = 0; i < 1000; i++) print "P" i ",Deep,Reagent " 999 - i
}' > deck.csv

sheet_with_overage 2 > out
test "$(awk '/^P[0-9].* 341,000 / && substr($1, 2) + $3 == 999' out | wc -l)" = 1000

sheet_with_list() {
  timeout "$1" "$PROGRAM" schedule.csv --deck deck.csv --troughs troughs.csv --overage-nl 3 \
    --reagents reagents.csv --no-mail
}

# The run's overage is too much for those troughs, but each reagent's own isn't.
awk 'BEGIN {
  print "reagent,overage_nl,troughs,stock_nl"
  for (i = 0; i < 1000; i++) print "Reagent " i ",2,Deep,341000"
}' > reagents.csv

sheet_with_list 60 > out
test "$(awk '/^P[0-9].* 341,000 .* 2$/ && substr($1, 2) + $3 == 999' out | wc -l)" = 1000

# With a list that's cut off after its headings, the sheet carries 1,001 warnings.
printf 'reagent,overage_nl,troughs,stock_nl' > reagents.csv

"$PROGRAM" schedule.csv --deck deck.csv --troughs troughs.csv --overage-nl 2 \
  --reagents reagents.csv --no-mail > out 2> err
test "$(wc -l < err)" = 1001
test "$(sed -n 's/^Warning: /deck-sheet: /p' out)" = "$(cat err)"

# With no overage, each needs 325,000 nL. That's rounded up, but for those with too little stock.
awk 'BEGIN {
  print "reagent,overage_nl,troughs,stock_nl"
  for (i = 0; i < 1000; i++) print "Reagent " i ",0,Deep," 340000 - i % 2
}' > reagents.csv

"$PROGRAM" schedule.csv --deck deck.csv --troughs troughs.csv --overage-nl 3 \
  --reagents reagents.csv --pour-step-nl 20000 --no-mail > out
test "$(awk '/^P[0-9]/ && $5 == ($3 % 2 ? "325,000" : "340,000")' out | wc -l)" = 1000

# A hundred reagents with limits, on a hundred positions, take under a second. Reagent i may go in
# the first 100 - i types, so each of the later ones has to move earlier ones. In the end it's at
# P(99 - i). With $1 = 1, every reagent has a type fewer, or the first alone, and one is left out.
write_hundred() {
  awk -v fewer="$1" 'BEGIN {
    print "reagent,volume_per_channel_nl,channels" > "schedule.csv"
    print "position,trough" > "deck.csv"
    print "trough,capacity_nl,dead_volume_nl" > "troughs.csv"
    print "reagent,overage_nl,troughs,stock_nl" > "reagents.csv"
    for (i = 0; i < 100; i++) {
      print "Reagent " i "," 1000 - i ",8" > "schedule.csv"
      print "P" i ",T" i > "deck.csv"
      print "T" i ",10000," int(i / 10) > "troughs.csv"
      types = "T0"
      for (t = 1; t < 100 - i - fewer; t++) types = types ";T" t
      print "Reagent " i ",," types ",9000" > "reagents.csv"
    }
  }'
}

write_hundred 0
sheet_with_list 1 > out
test "$(awk '/^P[0-9]/ && substr($1, 2) + $3 == 99' out | wc -l)" = 100

write_hundred 1
code=0
sheet_with_list 1 > out 2> err || code=$?
test "$code" = 1
test ! -s out
test "$(cut -d '"' -f 2 err)" = "Reagent 99"
