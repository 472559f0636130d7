Of two autosaves that meet, the later leader's is tried again.

--- options
--max-delay 1

--- script
nodes a b auth
0 b autosave 10
0 a autosave 10
5 auth send b token
5 auth send a token
40 auth work 1

--- report
tick 16: a wants a checkpoint (autosave)
  participants: a, auth
  left alone:   b
  outcome:      committed at tick 18

tick 16: b wants a checkpoint (autosave)
  participants: b
  left alone:   a, auth
  outcome:      discarded at tick 18 (auth is in another round)

tick 21: b wants a checkpoint (autosave, try 2)
  participants: b
  left alone:   a, auth
  outcome:      committed at tick 23

node  steps  checkpoints  rollbacks  lost steps  paused ticks
a         1            1          0           0             2
b         1            1          0           0             4
auth      3            1          0           0             2
