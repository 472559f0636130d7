A driver carries on while its proxy's rollback waits.

--- options
--max-delay 1

--- script
nodes proxy ledger d0
0 proxy send ledger open
5 ledger crash 3600000
6 proxy crash 1
250 d0 send proxy r
500 d0 send proxy r
3600050 proxy checkpoint

--- report
tick 5: ledger crashes
  rolled back:  ledger
  left alone:   proxy, d0
  lost steps:   ledger 1
  replayed:     none

tick 6: proxy crashes
  rolled back:  proxy
  left alone:   ledger, d0
  lost steps:   proxy 1
  replayed:     none

tick 3600050: proxy wants a checkpoint
  participants: proxy, d0
  left alone:   ledger
  outcome:      committed at tick 3600052

node    steps  checkpoints  rollbacks  lost steps
proxy       3            1          1           1
ledger      1            0          1           1
d0          2            1          0           0
