Short rounds that get in an autosave's way don't make it hold off ever longer.

--- options
--max-delay 1

--- script
nodes proxy ledger driver
0 driver autosave 6
0 ledger send proxy balance
0 proxy send driver page
7 proxy checkpoint
10 ledger send proxy balance
10 proxy send driver page
12 proxy checkpoint
15 ledger send proxy balance
15 proxy send driver page
20 proxy checkpoint
25 proxy send driver page
32 driver crash 1

--- report
tick 7: proxy wants a checkpoint
  participants: proxy, ledger
  left alone:   driver
  outcome:      committed at tick 9

tick 7: driver wants a checkpoint (autosave)
  participants: driver
  left alone:   proxy, ledger
  outcome:      discarded at tick 9 (proxy is in another round)

tick 12: proxy wants a checkpoint
  participants: proxy, ledger
  left alone:   driver
  outcome:      committed at tick 14

tick 12: driver wants a checkpoint (autosave, try 2)
  participants: driver
  left alone:   proxy, ledger
  outcome:      discarded at tick 14 (proxy is in another round)

tick 20: proxy wants a checkpoint
  participants: proxy, ledger
  left alone:   driver
  outcome:      committed at tick 22

tick 20: driver wants a checkpoint (autosave, try 3)
  participants: driver
  left alone:   proxy, ledger
  outcome:      discarded at tick 22 (proxy is in another round)

tick 28: driver wants a checkpoint (autosave, try 4)
  participants: driver, proxy
  left alone:   ledger
  outcome:      committed at tick 30

tick 32: driver crashes
  rolled back:  driver
  left alone:   proxy, ledger
  lost steps:   driver 0
  replayed:     none

node    steps  checkpoints  rollbacks  lost steps  paused ticks
proxy       7            4          0           0             8
ledger      3            3          0           0             6
driver      4            1          1           0             8
