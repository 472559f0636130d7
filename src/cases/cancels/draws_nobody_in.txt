A member that has canceled draws no more nodes in.

--- options
--max-delay 1

--- script
nodes driver proxy ledger
0 driver autosave off
0 ledger send proxy a
2 proxy send driver b
5 ledger disk-full 50
10 driver checkpoint
10 driver cancel
11 driver crash 100000
20 proxy cancel

--- report
tick 10: driver wants a checkpoint
  participants: driver, proxy
  left alone:   ledger
  outcome:      discarded at tick 10 (canceled by driver)

tick 11: driver crashes
  rolled back:  driver
  left alone:   proxy, ledger
  lost steps:   driver 1
  replayed:     proxy -> driver: b

node    steps  checkpoints  rollbacks  lost steps  paused ticks
driver      1            0          1           1             2
proxy       2            0          0           0        100001
ledger      1            0          0           0             0
