An autosave is tried again until the node that it needs is back.

--- options
--max-delay 1

--- script
nodes a b
0 a autosave 10
5 b send a x
10 b crash 50
100 a work 1

--- report
tick 10: b crashes
  rolled back:  b, a
  left alone:   none
  lost steps:   b 1, a 1
  replayed:     none

tick 16: a wants a checkpoint (autosave)
  participants: a
  left alone:   b
  outcome:      discarded at tick 43 (no answer from b)

tick 46: a wants a checkpoint (autosave, try 2)
  participants: a
  left alone:   b
  outcome:      discarded at tick 63 (b has undone messages that it was asked to save)

tick 77: a wants a checkpoint (autosave, try 3)
  participants: a, b
  left alone:   none
  outcome:      committed at tick 79

node  steps  checkpoints  rollbacks  lost steps  paused ticks
a         2            1          1           1            50
b         1            1          1           1             8
