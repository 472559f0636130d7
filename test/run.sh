#!/bin/sh
# Tests the output and exit codes of the built program, $PROGRAM. It runs in an empty folder.
set -eu

printf 'nodes driver bank\n0 driver send bank log in\n9 bank crash 5\n' > script
cat > expected <<'END'
tick 9: bank crashes
  rolled back:  bank
  left alone:   driver
  lost steps:   bank 1
  replayed:     driver -> bank: log in

node    steps  checkpoints  rollbacks  lost steps
driver      1            0          0           0
bank        1            0          1           1
END

"$PROGRAM" script | diff expected -
"$PROGRAM" < script | diff expected -

code=0
echo 'nodes a a' | "$PROGRAM" 2> err || code=$?
[ "$code" = 1 ]
grep -q 'named twice' err
