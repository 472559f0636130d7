#!/bin/sh
# Large ages and long faults cost no time. Each case takes about a second at most.
set -eu

# Writes a script for a proxy and 200 drivers, whose lines come from the awk statements $1.
write_script() {
  awk 'BEGIN {
    printf "nodes proxy"
    for (i = 0; i < 200; i++) printf " d%d", i
    print ""
    '"$1"'
  }' > script
}

# Checks that $1 attempts commit and $2 are discarded.
expect_quick() {
  timeout 10 "$PROGRAM" script --max-delay 1 > out || { echo "it failed, or took too long"; exit 1; }
  counts=$(awk '/committed at/ { c++ } /discarded at/ { d++ } END { print c + 0, d + 0 }' out)
  [ "$counts" = "$1 $2" ] || { echo "expected $1 $2, but got $counts"; exit 1; }
}

echo 'Every driver has the largest age'
write_script '
  for (i = 0; i < 200; i++) print "0 d" i, "autosave 4294967295\n0 d" i, "work 1"
  for (k = 1; k <= 100000; k++) print k, "d" k % 200, "send proxy r"
  print "4294967295 proxy work 1"'
expect_quick 200 0

# Try n is at tick 1 + 3 * (2^(n - 1) - 1), give or take the rounds. The 31st is after the fault.
for fault in crash disk-full; do
  echo "Every driver needs a proxy that has a long $fault"
  write_script '
    for (i = 0; i < 200; i++) print "0 d" i, "autosave 0\n0 proxy send d" i, "token"
    if ("'$fault'" == "crash") print "0 proxy checkpoint"
    print "0 proxy '$fault' 3000000000\n3000000000 proxy checkpoint\n4294967295 proxy work 1"'
  expect_quick $((200 + $(grep -c checkpoint script))) 6000
done

echo 'The proxy autosaves its work while all the drivers that it has sent to are down'
write_script '
  print "0 proxy autosave 100"
  for (i = 0; i < 200; i++) print "0 d" i, "crash 3600000"
  for (k = 0; k < 6400; k++) print "1 proxy send d" k % 200, "r"
  for (k = 1; k <= 14400; k++) print 250 * k, "proxy work 1"'
expect_quick 14400 0

# Their waits don't always double while they meet each other's rounds, but that soon stops.
echo 'Every driver needs a proxy, which needs a driver that has a long crash'
write_script '
  print "0 d0 send proxy balance\n5 d0 crash 4000000000\n4000000000 proxy work 1"
  for (i = 1; i < 200; i++) print "0 proxy send d" i, "page\n0 d" i, "autosave 10"'
timeout 20 "$PROGRAM" script --max-delay 1 | awk '
  /autosave/ { tries++; if ($2 + 0 > 1000000) late++ }
  /^node / { has_ended = 1 }
  END { print tries, "tries,", late, "late"; exit !(has_ended && tries < 200 * 400 && late <= 199 * 12) }'
