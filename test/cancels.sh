#!/bin/sh
# Canceling costs no time, however long the wait that it can't end. Each case takes under a second.
set -eu

# The proxy joins the ledger's round, and the ledger is down before it hears. The awk statements $1
# add lines for 200 drivers. The proxy cancels 14,400 times, and has to end with $2 steps.
expect_quick() {
  awk 'BEGIN {
    printf "nodes proxy ledger"
    for (i = 0; i < 200; i++) printf " d%d", i
    print "\n0 proxy send ledger open\n200 ledger checkpoint\n200 ledger crash 3600000"
    for (k = 1; k <= 14400; k++) print 250 * k, "proxy cancel"
    '"$1"'
  }' > script
  for options in '' '--max-delay 1'; do
    timeout 10 "$PROGRAM" script $options > out || { echo "it failed, or took too long"; exit 1; }
    grep -q "^proxy  *$2 " out
  done
}

echo 'The drivers wait for the proxy'
expect_quick 'for (k = 0; k < 6400; k++) print "220 d" k % 200, "send proxy r"' 6401

echo 'The proxy waits for the drivers too'
expect_quick '
  for (i = 0; i < 200; i++) print "0 d" i, "crash 3600000"
  for (k = 0; k < 6400; k++) print "1 proxy send d" k % 200, "r"' 6401
