An age can be 0, or the largest number.

--- options

--- script
nodes a b
0 a autosave 4294967295
0 a work 1
0 b autosave 0
9 b work 0
20 b disk-full 1
20 b work 2
4294967295 a work 1

--- report
tick 20: b wants a checkpoint (autosave)
  participants: none
  left alone:   a, b
  outcome:      discarded at tick 20 (b has a full disk)

tick 27: b wants a checkpoint (autosave, try 2)
  participants: b
  left alone:   a
  outcome:      committed at tick 27

tick 4294967295: a wants a checkpoint (autosave)
  participants: a
  left alone:   b
  outcome:      committed at tick 4294967295

node  steps  checkpoints  rollbacks  lost steps  paused ticks
a         2            1          0           0             0
b         2            1          0           0             0
