A stuck round that refuses an autosave again still doubles its wait.

--- options
--max-delay 1

--- script
nodes ledger proxy driver
0 driver autosave 3
0 proxy send ledger debit
0 proxy send driver page
2 ledger checkpoint
3 ledger crash 20
40 driver autosave off

--- report
tick 2: ledger wants a checkpoint
  participants: ledger, proxy
  left alone:   driver
  outcome:      discarded at tick 3 (its leader crashed)

tick 3: ledger crashes
  rolled back:  ledger
  left alone:   proxy, driver
  lost steps:   ledger 1
  replayed:     proxy -> ledger: debit

tick 4: driver wants a checkpoint (autosave)
  participants: driver
  left alone:   ledger, proxy
  outcome:      discarded at tick 6 (proxy is in another round)

tick 9: driver wants a checkpoint (autosave, try 2)
  participants: driver
  left alone:   ledger, proxy
  outcome:      discarded at tick 11 (proxy is in another round)

tick 17: driver wants a checkpoint (autosave, try 3)
  participants: driver
  left alone:   ledger, proxy
  outcome:      discarded at tick 19 (proxy is in another round)

tick 31: driver wants a checkpoint (autosave, try 4)
  participants: driver, proxy
  left alone:   ledger
  outcome:      committed at tick 33

node    steps  checkpoints  rollbacks  lost steps  paused ticks
ledger      1            0          1           1             3
proxy       2            1          0           0            25
driver      1            1          0           0             8
