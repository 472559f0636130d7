A neighbor that has restarted in its round answers a rollback that doesn't affect it.

--- options
--max-delay 1

--- script
nodes ledger proxy driver
0 driver autosave off
0 proxy send driver page
2 proxy checkpoint
3 proxy send ledger debit
10 ledger checkpoint
12 ledger crash 100000
12 proxy crash 4
30 driver crash 1
40 driver checkpoint

--- report
tick 2: proxy wants a checkpoint
  participants: proxy
  left alone:   ledger, driver
  outcome:      committed at tick 2

tick 10: ledger wants a checkpoint
  participants: ledger, proxy
  left alone:   driver
  outcome:      committed at tick 12

tick 12: ledger crashes
  rolled back:  ledger
  left alone:   proxy, driver
  lost steps:   ledger 0
  replayed:     none

tick 12: proxy crashes
  rolled back:  proxy
  left alone:   ledger, driver
  lost steps:   proxy 0
  replayed:     none

tick 30: driver crashes
  rolled back:  driver
  left alone:   ledger, proxy
  lost steps:   driver 1
  replayed:     proxy -> driver: page

tick 40: driver wants a checkpoint
  participants: driver
  left alone:   ledger, proxy
  outcome:      committed at tick 42

node    steps  checkpoints  rollbacks  lost steps  paused ticks
ledger      1            1          1           0             2
proxy       2            2          1           0         99999
driver      1            1          1           1             4
