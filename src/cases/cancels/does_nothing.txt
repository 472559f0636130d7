A cancel does nothing while its node is down, rolling back or in no round.

--- options
--max-delay 1

--- script
nodes driver proxy rates
0 proxy send driver page
10 driver cancel
10 driver checkpoint
10 proxy cancel
11 rates cancel
20 proxy send driver more
30 proxy crash 5
32 proxy cancel
36 proxy cancel
36 driver cancel

--- report
tick 10: driver wants a checkpoint
  participants: driver, proxy
  left alone:   rates
  outcome:      committed at tick 12

tick 30: proxy crashes
  rolled back:  proxy, driver
  left alone:   rates
  lost steps:   proxy 1, driver 1
  replayed:     none

node    steps  checkpoints  rollbacks  lost steps
driver      2            1          1           1
proxy       2            1          1           1
rates       0            0          0           0
