A node gets its message soon after a long crash, on a slow network.

--- options
--max-delay 5

--- script
nodes a b
0 b crash 100000
1 a send b hello
100020 b crash 1

--- report
tick 0: b crashes
  rolled back:  b
  left alone:   a
  lost steps:   b 0
  replayed:     none

tick 100020: b crashes
  rolled back:  b
  left alone:   a
  lost steps:   b 1
  replayed:     a -> b: hello

node  steps  checkpoints  rollbacks  lost steps
a         1            0          0           0
b         1            0          2           1
