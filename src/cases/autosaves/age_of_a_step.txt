An age counts from when the step was really taken, whenever it was set.

--- options
--max-delay 1

--- script
nodes a b
0 a work 3
0 b work 4
0 b autosave 30
20 a autosave 10
20 a work 1
25 b crash 10
28 b autosave 8
30 a work 2
40 a autosave off
43 a crash 1

--- report
tick 20: a wants a checkpoint (autosave)
  participants: a
  left alone:   b
  outcome:      committed at tick 20

tick 25: b crashes
  rolled back:  b
  left alone:   a
  lost steps:   b 4
  replayed:     none

tick 43: a crashes
  rolled back:  a
  left alone:   b
  lost steps:   a 2
  replayed:     none

tick 43: b wants a checkpoint (autosave)
  participants: b
  left alone:   a
  outcome:      committed at tick 43

node  steps  checkpoints  rollbacks  lost steps  paused ticks
a         6            1          1           2             0
b         4            1          1           4             0
