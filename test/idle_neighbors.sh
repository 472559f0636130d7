#!/bin/sh
# A run takes time for what happens in it, and not for each idle neighbor at each tick. Each case
# takes about a second, and would take minutes if a node kept looking at all of its links.
set -eu

# A proxy answers 50,000 drivers in turn, four times each.
awk 'BEGIN {
  printf "nodes proxy"
  for (i = 0; i < 50000; i++) printf " %d", i
  print ""
  for (i = 0; i < 200000; i++) {
    print 5 * i, i % 50000, "send proxy request\n" 5 * i, "proxy send", i % 50000, "response"
  }
}' > script

echo 'A proxy whose drivers take turns'
timeout 30 "$PROGRAM" script > out
grep -q '^proxy  *400000 ' out
