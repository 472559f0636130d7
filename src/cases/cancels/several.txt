Of several cancels, the first that the leader learns of is named.

--- options
--max-delay 1

--- script
nodes driver proxy mailer ledger
0 ledger send proxy balance
2 proxy send driver page
3 mailer send driver receipt
5 ledger checkpoint
8 ledger crash 100
10 driver checkpoint
15 mailer cancel
15 proxy cancel
16 driver cancel

--- report
tick 5: ledger wants a checkpoint
  participants: ledger
  left alone:   driver, proxy, mailer
  outcome:      committed at tick 5

tick 8: ledger crashes
  rolled back:  ledger
  left alone:   driver, proxy, mailer
  lost steps:   ledger 0
  replayed:     none

tick 10: driver wants a checkpoint
  participants: driver, proxy, mailer
  left alone:   ledger
  outcome:      discarded at tick 16 (canceled by mailer)

node    steps  checkpoints  rollbacks  lost steps
driver      2            0          0           0
proxy       2            0          0           0
mailer      1            0          0           0
ledger      1            1          1           0
