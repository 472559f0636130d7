Of two rounds that refuse an autosave, only the one that it's discarded for counts.

--- options
--max-delay 1

--- script
nodes ledger mailer proxy auth driver
0 driver autosave 3
0 proxy send ledger debit
0 auth send mailer code
0 proxy send driver page
0 auth send driver token
2 ledger checkpoint
2 mailer checkpoint
3 ledger crash 8
3 mailer crash 30
60 driver autosave off

--- report
tick 2: ledger wants a checkpoint
  participants: ledger, proxy
  left alone:   mailer, auth, driver
  outcome:      discarded at tick 3 (its leader crashed)

tick 2: mailer wants a checkpoint
  participants: mailer, auth
  left alone:   ledger, proxy, driver
  outcome:      discarded at tick 3 (its leader crashed)

tick 3: ledger crashes
  rolled back:  ledger
  left alone:   mailer, proxy, auth, driver
  lost steps:   ledger 1
  replayed:     proxy -> ledger: debit

tick 3: mailer crashes
  rolled back:  mailer
  left alone:   ledger, proxy, auth, driver
  lost steps:   mailer 1
  replayed:     auth -> mailer: code

tick 4: driver wants a checkpoint (autosave)
  participants: driver
  left alone:   ledger, mailer, proxy, auth
  outcome:      discarded at tick 6 (proxy is in another round)

tick 9: driver wants a checkpoint (autosave, try 2)
  participants: driver
  left alone:   ledger, mailer, proxy, auth
  outcome:      discarded at tick 11 (proxy is in another round)

tick 17: driver wants a checkpoint (autosave, try 3)
  participants: driver, proxy
  left alone:   ledger, mailer, auth
  outcome:      discarded at tick 19 (auth is in another round)

tick 25: driver wants a checkpoint (autosave, try 4)
  participants: driver, proxy
  left alone:   ledger, mailer, auth
  outcome:      discarded at tick 27 (auth is in another round)

tick 39: driver wants a checkpoint (autosave, try 5)
  participants: driver, proxy, auth
  left alone:   ledger, mailer
  outcome:      committed at tick 41

node    steps  checkpoints  rollbacks  lost steps  paused ticks
ledger      1            0          1           1             3
mailer      1            0          1           1             3
proxy       2            1          0           0            17
auth        2            1          0           0            34
driver      2            1          0           0            10
