A member can crash again before it has heard the verdict and rolled back.

--- options
--max-delay 1

--- script
nodes ledger proxy
0 proxy send ledger debit
5 ledger checkpoint
6 proxy crash 3
9 proxy crash 2

--- report
tick 5: ledger wants a checkpoint
  participants: ledger, proxy
  left alone:   none
  outcome:      committed at tick 7

tick 6: proxy crashes, and crashes again before it can roll back

tick 9: proxy crashes
  rolled back:  proxy
  left alone:   ledger
  lost steps:   proxy 0
  replayed:     none

node    steps  checkpoints  rollbacks  lost steps
ledger      1            1          0           0
proxy       1            1          1           0
