A late request for an undone message leaves its sender alone.

--- options
--seed 18

--- script
nodes proxy driver
0 driver autosave off
0 driver send proxy login
10 proxy checkpoint
10 proxy crash 0
10 driver crash 0
12 proxy crash 100000

--- report
tick 10: proxy wants a checkpoint
  participants: proxy
  left alone:   driver
  outcome:      discarded at tick 10 (its leader crashed)

tick 10: proxy crashes
  rolled back:  proxy
  left alone:   driver
  lost steps:   proxy 1
  replayed:     none

tick 10: driver crashes
  rolled back:  driver
  left alone:   proxy
  lost steps:   driver 1
  replayed:     none

tick 12: proxy crashes
  rolled back:  proxy
  left alone:   driver
  lost steps:   proxy 0
  replayed:     none

node    steps  checkpoints  rollbacks  lost steps  paused ticks
proxy       1            0          2           1             2
driver      1            0          1           1             2
