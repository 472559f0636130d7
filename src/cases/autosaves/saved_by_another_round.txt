A paused node starts no autosave if that round saved it.

--- options
--max-delay 1

--- script
nodes a b
0 a autosave 10
5 a send b x
13 b checkpoint
15 a work 3
40 b work 1

--- report
tick 13: b wants a checkpoint
  participants: b, a
  left alone:   none
  outcome:      committed at tick 15

tick 26: a wants a checkpoint (autosave)
  participants: a
  left alone:   b
  outcome:      committed at tick 26

node  steps  checkpoints  rollbacks  lost steps  paused ticks
a         4            2          0           0             2
b         2            1          0           0             2
