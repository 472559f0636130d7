An autosave draws in the nodes that it depends on, and the totals show the pauses.

--- options
--max-delay 1

--- script
nodes driver proxy rates
0 proxy autosave 10
0 rates autosave 10
5 driver send proxy pay
12 proxy work 4
30 proxy work 2
35 proxy crash 5

--- report
tick 16: proxy wants a checkpoint (autosave)
  participants: proxy, driver
  left alone:   rates
  outcome:      committed at tick 18

tick 35: proxy crashes
  rolled back:  proxy
  left alone:   driver, rates
  lost steps:   proxy 2
  replayed:     none

node    steps  checkpoints  rollbacks  lost steps  paused ticks
driver      1            1          0           0             2
proxy       7            1          1           2             2
rates       0            0          0           0             0
