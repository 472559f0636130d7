tick 15: ledger wants a checkpoint
  participants: ledger, proxy, driver
  left alone:   mailer, driver2, rates
  outcome:      committed at tick 20

tick 55: mailer wants a checkpoint
  participants: mailer, ledger
  left alone:   driver, proxy, driver2, rates
  outcome:      discarded at tick 62 (proxy has a full disk)

tick 80: proxy crashes
  rolled back:  proxy, ledger, mailer
  left alone:   driver, driver2, rates
  lost steps:   proxy 7, ledger 27, mailer 1
  replayed:     driver -> proxy: pay bill

tick 150: mailer wants a checkpoint
  participants: mailer, ledger, proxy, driver
  left alone:   driver2, rates
  outcome:      committed at tick 156

node     steps  checkpoints  rollbacks  lost steps
driver       2            2          0           0
proxy        9            2          1           7
ledger      68            2          1          27
mailer       1            1          1           1
driver2      1            0          0           0
rates      301            0          0           0
