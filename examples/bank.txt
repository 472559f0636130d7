# Two browser tests run side by side. One pays a bill, and the other only reads rates.
nodes driver proxy ledger mailer driver2 rates

0   driver  send proxy log in
5   proxy   send ledger open session
5   driver2 send rates get rates
10  ledger  work 40
15  ledger  checkpoint

40  driver  send proxy pay bill
45  proxy   work 5
45  proxy   send ledger debit 120
50  ledger  work 25
50  ledger  send mailer receipt
50  rates   work 300

# The proxy's disk is full, so this attempt fails, and the one from tick 15 stays.
55  proxy   disk-full 20
55  mailer  checkpoint

80  proxy   crash 10
150 mailer  checkpoint
