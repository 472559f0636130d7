A wait for a verdict or a rollback is a pause, apart from the time spent down.

--- options
--max-delay 1

--- script
nodes ledger proxy
0 ledger autosave off
0 proxy send ledger debit
5 ledger checkpoint
6 ledger crash 49
10 proxy crash 20

--- report
tick 5: ledger wants a checkpoint
  participants: ledger, proxy
  left alone:   none
  outcome:      discarded at tick 6 (its leader crashed)

tick 6: ledger crashes
  rolled back:  ledger
  left alone:   proxy
  lost steps:   ledger 1
  replayed:     proxy -> ledger: debit

tick 10: proxy crashes
  rolled back:  proxy, ledger
  left alone:   none
  lost steps:   proxy 1, ledger 1
  replayed:     none

node    steps  checkpoints  rollbacks  lost steps  paused ticks
ledger      1            0          2           2             7
proxy       1            0          1           1            34
