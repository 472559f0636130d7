A cancel that arrives after the commit leaves it standing.

--- options
--max-delay 1

--- script
nodes driver proxy
0 proxy send driver page
5 driver checkpoint
6 proxy cancel
20 proxy crash 1

--- report
tick 5: driver wants a checkpoint
  participants: driver, proxy
  left alone:   none
  outcome:      committed at tick 7

tick 20: proxy crashes
  rolled back:  proxy
  left alone:   driver
  lost steps:   proxy 0
  replayed:     none

node    steps  checkpoints  rollbacks  lost steps
driver      1            1          0           0
proxy       1            1          1           0
