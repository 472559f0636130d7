#!/bin/sh
# Runs the built program, $PROGRAM, on large scripts of several shapes.
set -eu

# Checks that the last round committed, and that the nodes' steps add up to $1.
expect_steps() {
  grep outcome: out | tail -n 1 | grep -q committed
  total=$(awk '/^node / { in_table = 1; next } in_table { sum += $2 } END { print sum }' out)
  [ "$total" = "$1" ] || { echo "expected $1 steps, but got $total"; exit 1; }
}

echo 'A long run, with a million messages on a bad network'
awk 'BEGIN {
  print "nodes 0 1 2 3 4 5 6 7 8 9"
  for (t = 1; t <= 1000000; t++) {
    print t, t % 10, "send", (t + 1 + t % 7) % 10, "request"
    if (t % 503 == 0) print t, t % 10, "checkpoint"
    if (t % 5009 == 0) print t, t % 10, "crash 20"
  }
  print 2000000, 0, "checkpoint"
}' | "$PROGRAM" --loss 20 --repeats 20 > out
expect_steps 2000000

echo 'A proxy that 10,000 drivers talk to'
awk 'BEGIN {
  printf "nodes"
  for (i = 0; i <= 10000; i++) printf " %d", i
  print ""
  for (i = 1; i <= 10000; i++) print 0, i, "send 0 request\n0 0 send", i, "response"
  print "10 0 crash 1\n1000 1 checkpoint"
}' | "$PROGRAM" > out
expect_steps 40000

echo 'A chain of 1,000 nodes, whose rounds take far longer than a leader waits for one answer'
awk 'BEGIN {
  printf "nodes"
  for (i = 0; i < 1000; i++) printf " %d", i
  print ""
  for (i = 1; i < 1000; i++) print 0, i - 1, "send", i, "request"
  print "10 0 crash 1\n100000 999 checkpoint"
}' | "$PROGRAM" > out
expect_steps 1998
grep -q 'left alone:   none' out
