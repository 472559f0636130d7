Drivers carry on while their proxy is down.

--- options
--max-delay 1

--- script
nodes proxy d0 d1
0 proxy crash 3600000
250 d1 send proxy r
500 d0 send proxy r
750 d0 send proxy r
1000 d1 checkpoint
3600010 proxy checkpoint

--- report
tick 0: proxy crashes
  rolled back:  proxy
  left alone:   d0, d1
  lost steps:   proxy 0
  replayed:     none

tick 1000: d1 wants a checkpoint
  participants: d1
  left alone:   proxy, d0
  outcome:      committed at tick 1000

tick 3600010: proxy wants a checkpoint
  participants: proxy, d0
  left alone:   d1
  outcome:      committed at tick 3600012

node   steps  checkpoints  rollbacks  lost steps
proxy      3            1          1           0
d0         2            1          0           0
d1         1            1          0           0
