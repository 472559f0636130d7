#!/bin/sh
# A run takes time for what happens in it, and not for each idle neighbor at each tick. Each case
# takes about a second, and would take minutes if a node kept looking at all of its links.
set -eu

# A proxy answers 50,000 drivers in turn, four times each.
awk 'BEGIN {
  printf "nodes proxy"
  for (i = 0; i < 50000; i++) printf " %d", i
  print ""
  for (i = 0; i < 200000; i++) {
    print 5 * i, i % 50000, "send proxy request\n" 5 * i, "proxy send", i % 50000, "response"
  }
}' > script

# Adds the lines $1 to the script, and runs it with the options that follow.
expect_quick() {
  { cat script; printf "$1"; } > input
  shift
  timeout 30 "$PROGRAM" input "$@" > out || { echo "it failed, or took too long"; exit 1; }
  grep -q '^proxy  *400000 ' out
}

echo 'On a good network'
expect_quick ''

echo 'On a bad network'
expect_quick '' --loss 30 --repeats 30

echo 'While the proxy waits for a driver that is down'
expect_quick '0 7 crash 1000000\n'

echo 'After the proxy has taken a checkpoint and has crashed'
expect_quick '250000 proxy checkpoint\n260000 proxy crash 9\n'
