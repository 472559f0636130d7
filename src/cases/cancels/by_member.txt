A member's cancel takes effect when it reaches the leader, and spares the next round.

--- options
--max-delay 1

--- script
nodes driver proxy ledger
0 ledger send proxy balance
2 proxy send driver page
5 ledger checkpoint
8 ledger crash 100
10 driver checkpoint
13 proxy work 3
15 proxy cancel
200 driver checkpoint

--- report
tick 5: ledger wants a checkpoint
  participants: ledger
  left alone:   driver, proxy
  outcome:      committed at tick 5

tick 8: ledger crashes
  rolled back:  ledger
  left alone:   driver, proxy
  lost steps:   ledger 0
  replayed:     none

tick 10: driver wants a checkpoint
  participants: driver, proxy
  left alone:   ledger
  outcome:      discarded at tick 16 (canceled by proxy)

tick 200: driver wants a checkpoint
  participants: driver, proxy
  left alone:   ledger
  outcome:      committed at tick 203

node    steps  checkpoints  rollbacks  lost steps
driver      1            1          0           0
proxy       5            1          0           0
ledger      1            1          1           0
