A canceled round leaves the earlier checkpoint and its messages usable.

--- options
--max-delay 1

--- script
nodes driver proxy
0 driver work 7
1 driver checkpoint
2 proxy send driver page
5 driver work 2
10 driver checkpoint
10 driver cancel
30 driver crash 5

--- report
tick 1: driver wants a checkpoint
  participants: driver
  left alone:   proxy
  outcome:      committed at tick 1

tick 10: driver wants a checkpoint
  participants: driver, proxy
  left alone:   none
  outcome:      discarded at tick 10 (canceled by driver)

tick 30: driver crashes
  rolled back:  driver
  left alone:   proxy
  lost steps:   driver 3
  replayed:     proxy -> driver: page

node    steps  checkpoints  rollbacks  lost steps
driver     10            1          1           3
proxy       1            0          0           0
