nodes driver proxy ledger rates
0  driver send proxy log in
10 proxy  checkpoint
20 driver send proxy pay bill
25 proxy  work 5
25 proxy  send ledger debit 120
25 rates  work 300
40 proxy  crash 10
