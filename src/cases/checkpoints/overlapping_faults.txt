Overlapping crashes and full disks last until the latest end, and a checkpoint waits for its node.

--- options
--max-delay 1

--- script
nodes ledger
0 ledger work 4
0 ledger disk-full 52
1 ledger crash 50
2 ledger crash 5
3 ledger checkpoint
10 ledger disk-full 5
52 ledger checkpoint

--- report
tick 1: ledger crashes
  rolled back:  ledger
  left alone:   none
  lost steps:   ledger 4
  replayed:     none

tick 51: ledger wants a checkpoint
  participants: none
  left alone:   ledger
  outcome:      discarded at tick 51 (ledger has a full disk)

tick 52: ledger wants a checkpoint
  participants: ledger
  left alone:   none
  outcome:      committed at tick 52

node    steps  checkpoints  rollbacks  lost steps
ledger      4            1          1           4
