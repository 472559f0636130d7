A neighbor that's down fails an attempt, though it had saved enough.

--- options
--max-delay 1

--- script
nodes driver rates
0 rates send driver today
5 rates checkpoint
10 rates crash 5000
30 driver checkpoint
5020 driver checkpoint

--- report
tick 5: rates wants a checkpoint
  participants: rates
  left alone:   driver
  outcome:      committed at tick 5

tick 10: rates crashes
  rolled back:  rates
  left alone:   driver
  lost steps:   rates 0
  replayed:     none

tick 30: driver wants a checkpoint
  participants: driver
  left alone:   rates
  outcome:      discarded at tick 57 (no answer from rates)

tick 5020: driver wants a checkpoint
  participants: driver
  left alone:   rates
  outcome:      committed at tick 5022

node    steps  checkpoints  rollbacks  lost steps
driver      1            1          0           0
rates       1            1          1           0
