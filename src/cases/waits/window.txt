At most 32 messages are on their way, so the proxy has only 32 to lose.

--- options
--max-delay 1

--- script
nodes driver proxy
0 driver send proxy row
0 driver send proxy row
0 driver send proxy row
0 driver send proxy row
0 driver send proxy row
0 driver send proxy row
0 driver send proxy row
0 driver send proxy row
0 driver send proxy row
0 driver send proxy row
0 driver send proxy row
0 driver send proxy row
0 driver send proxy row
0 driver send proxy row
0 driver send proxy row
0 driver send proxy row
0 driver send proxy row
0 driver send proxy row
0 driver send proxy row
0 driver send proxy row
0 driver send proxy row
0 driver send proxy row
0 driver send proxy row
0 driver send proxy row
0 driver send proxy row
0 driver send proxy row
0 driver send proxy row
0 driver send proxy row
0 driver send proxy row
0 driver send proxy row
0 driver send proxy row
0 driver send proxy row
0 driver send proxy row
0 driver send proxy row
1 driver crash 0

--- report
tick 1: driver crashes
  rolled back:  driver, proxy
  left alone:   none
  lost steps:   driver 34, proxy 32
  replayed:     none

node    steps  checkpoints  rollbacks  lost steps
driver     34            0          1          34
proxy      34            0          1          32
