A canceled autosave makes its leader hold off.

--- options
--max-delay 1

--- script
nodes driver proxy
0 driver autosave 9
0 proxy send driver page
11 driver cancel
14 driver cancel

--- report
tick 10: driver wants a checkpoint (autosave)
  participants: driver, proxy
  left alone:   none
  outcome:      discarded at tick 11 (canceled by driver)

tick 14: driver wants a checkpoint (autosave, try 2)
  participants: driver, proxy
  left alone:   none
  outcome:      committed at tick 16

node    steps  checkpoints  rollbacks  lost steps  paused ticks
driver      1            1          0           0             3
proxy       1            1          0           0             4
