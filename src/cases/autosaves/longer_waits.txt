A failed autosave is tried again after longer and longer waits.

--- options
--max-delay 1

--- script
nodes a
0 a autosave 5
0 a work 7
1 a disk-full 20
10 a checkpoint
30 a work 1
33 a disk-full 3
50 a crash 1

--- report
tick 5: a wants a checkpoint (autosave)
  participants: none
  left alone:   a
  outcome:      discarded at tick 5 (a has a full disk)

tick 8: a wants a checkpoint (autosave, try 2)
  participants: none
  left alone:   a
  outcome:      discarded at tick 8 (a has a full disk)

tick 10: a wants a checkpoint
  participants: none
  left alone:   a
  outcome:      discarded at tick 10 (a has a full disk)

tick 14: a wants a checkpoint (autosave, try 3)
  participants: none
  left alone:   a
  outcome:      discarded at tick 14 (a has a full disk)

tick 26: a wants a checkpoint (autosave, try 4)
  participants: a
  left alone:   none
  outcome:      committed at tick 26

tick 35: a wants a checkpoint (autosave)
  participants: none
  left alone:   a
  outcome:      discarded at tick 35 (a has a full disk)

tick 38: a wants a checkpoint (autosave, try 2)
  participants: a
  left alone:   none
  outcome:      committed at tick 38

tick 50: a crashes
  rolled back:  a
  left alone:   none
  lost steps:   a 0
  replayed:     none

node  steps  checkpoints  rollbacks  lost steps  paused ticks
a         8            2          1           0             0
