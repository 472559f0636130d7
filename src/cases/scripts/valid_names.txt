Names that only resemble those are valid, and so is any label or comment.

--- options
--max-delay 1

--- script
nodes None nonesuch café # none, really
0 None send nonesuch none, thanks
5 nonesuch crash 1

--- report
tick 5: nonesuch crashes
  rolled back:  nonesuch
  left alone:   None, café
  lost steps:   nonesuch 1
  replayed:     None -> nonesuch: none, thanks

node      steps  checkpoints  rollbacks  lost steps
None          1            0          0           0
nonesuch      1            0          1           1
café          0            0          0           0
