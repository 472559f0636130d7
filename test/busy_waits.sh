#!/bin/sh
# A long crash costs no time, even while the script carries on. Each case takes well under a second,
# and would take a minute or more if every retry were simulated.
set -eu

# $1 drivers take turns to send to a proxy, every 250 ticks, for 3,600,000 ticks.
write_script() {
  awk -v drivers="$1" 'BEGIN {
    printf "nodes proxy ledger"
    for (i = 0; i < drivers; i++) printf " d%d", i
    print ""
    for (k = 1; k <= 14400; k++) print 250 * k, "d" k % drivers, "send proxy r"
  }' > script
}

# Adds the lines $1 to the script, and checks that the proxy takes $2 steps on each kind of network.
expect_quick() {
  { cat script; printf "$1"; } > input
  for options in '' '--max-delay 1' '--max-delay 20 --loss 30 --repeats 30'; do
    timeout 5 "$PROGRAM" input $options > out || { echo "it failed, or took too long"; exit 1; }
    grep -q "^proxy  *$2 " out
  done
}

for drivers in 20 5000; do
  write_script $drivers

  echo "$drivers drivers, while the proxy is down"
  expect_quick '0 proxy crash 3600000\n' 14400

  echo "$drivers drivers, while the proxy's rollback waits for the ledger"
  expect_quick '0 proxy send ledger open\n5 ledger crash 3600000\n6 proxy crash 1\n' 14401

  echo "$drivers drivers, while the proxy waits for the ledger's verdict"
  expect_quick '0 proxy send ledger open\n200 ledger checkpoint\n200 ledger crash 3600000\n' 14401
done
