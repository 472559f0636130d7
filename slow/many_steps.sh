#!/bin/sh
# Runs the built program on scripts with huge counts of steps. It takes a minute or two, and 1.5 GB.
# Run it as `PROGRAM=tmp/main slow/many_steps.sh`.
set -eu

# Checks the last row of the totals.
expect_totals() {
  totals=$("$PROGRAM" | tail -n 1 | tr -s ' ')
  [ "$totals" = "$1" ] || { echo "expected $1, but got $totals"; exit 1; }
}

echo 'A node that takes more than 2^56 steps'
awk 'BEGIN {
  print "nodes a"
  for (i = 0; i < 16777217; i++) print "0 a work 4294967295"
}' | expect_totals 'a 72057598316118015 0 0 0'

echo 'A node that loses more than 2^63 steps'
awk 'BEGIN {
  print "nodes a"
  for (i = 0; i < 47000; i++) print "0 a work 4294967295"
  for (i = 0; i < 47000; i++) print "1 a crash 0"
}' | expect_totals 'a 201863462865000 0 47000 9487582754655000000'
