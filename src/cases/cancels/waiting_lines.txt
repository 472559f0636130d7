Lines that waited for a canceled round still take their turns.

--- options
--max-delay 1

--- script
nodes driver proxy ledger
0 ledger send proxy balance
2 proxy send driver page
5 ledger checkpoint
8 ledger crash 8
10 driver checkpoint
12 driver work 4
12 driver checkpoint
15 driver cancel

--- report
tick 5: ledger wants a checkpoint
  participants: ledger
  left alone:   driver, proxy
  outcome:      committed at tick 5

tick 8: ledger crashes
  rolled back:  ledger
  left alone:   driver, proxy
  lost steps:   ledger 0
  replayed:     none

tick 10: driver wants a checkpoint
  participants: driver, proxy
  left alone:   ledger
  outcome:      discarded at tick 15 (canceled by driver)

tick 15: driver wants a checkpoint
  participants: driver, proxy
  left alone:   ledger
  outcome:      committed at tick 18

node    steps  checkpoints  rollbacks  lost steps
driver      5            1          0           0
proxy       2            1          0           0
ledger      1            1          1           0
