A leader's cancel ends its pause at once.

--- options
--max-delay 1

--- script
nodes driver proxy ledger
0 ledger send proxy balance
2 proxy send driver page
5 ledger checkpoint
0 driver autosave off
8 ledger crash 100
10 driver checkpoint
12 driver work 4
15 driver cancel

--- report
tick 5: ledger wants a checkpoint
  participants: ledger
  left alone:   driver, proxy
  outcome:      committed at tick 5

tick 8: ledger crashes
  rolled back:  ledger
  left alone:   driver, proxy
  lost steps:   ledger 0
  replayed:     none

tick 10: driver wants a checkpoint
  participants: driver, proxy
  left alone:   ledger
  outcome:      discarded at tick 15 (canceled by driver)

node    steps  checkpoints  rollbacks  lost steps  paused ticks
driver      5            0          0           0             5
proxy       2            0          0           0             5
ledger      1            1          1           0             0
