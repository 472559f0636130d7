# Reviews

## 2027-01-08, at commit 3899dfe
One bug was found, a needless pause. Nothing lost or repeated a step or a message, panicked or hung.

### What was tried
- 60,000 random scripts of 2 to 9 nodes with every command, faults of up to 4 billion ticks, delays up
  to the largest, 80% loss and 99% repeats. Each ended with the steps that its script calls for, totals
  that match its paragraphs, and no round canceled by a node that hadn't asked. The 20,000 of them with
  nothing left to chance printed the same as a build that skips no retries.
- By hand: cancels against crashes and full disks, the largest numbers and options, CR LF, a byte-order
  mark, odd names and labels, a second `nodes` line, a link, a folder, pipes and a full output.
- About 50 large runs: a million messages, a hub with 20,000 nodes, all-to-all talk, rings, chains,
  99% loss, and 14,400 cancels while the leader is down. Only those in question 3 took over five seconds.

### Bug: a restarted neighbor holds up a rollback that doesn't affect it
With `--max-delay 1`:

    nodes ledger proxy driver
    0 driver autosave off
    0 proxy send driver page
    2 proxy checkpoint
    3 proxy send ledger debit
    10 ledger checkpoint
    11 ledger crash 100000
    15 proxy crash 1
    30 driver crash 1
    40 driver checkpoint

**Right answer:** the driver is paused for 4 ticks, and its checkpoint begins at tick 40 and commits at
42. NOTES.md says of a rollback that "a neighbor that it doesn't affect answers even from inside a
checkpoint round", and that a node is still in its round "even if it has crashed and restarted in
between". The proxy is up from tick 16, and has received nothing from the driver. The driver has never
talked to the ledger, and all that it got from the proxy was committed at tick 2.

**What it did:** the driver stays paused until the ledger is back. It has 99,984 paused ticks, and its
checkpoint begins at tick 100013, though the report lists the ledger and the proxy as left alone by its
crash. The default options do the same. Without the line `15 proxy crash 1`, the driver's numbers are
right.

### For the owner to decide
README.md or NOTES.md allows each of these, but they could hurt a user.

1. **Should a canceled round still draw nodes in?** With `--max-delay 1`, the driver cancels at tick 10
   and the proxy at 20. The proxy goes on asking the ledger, which joins once its disk has space, and is
   then paused for 99,956 ticks. The proxy's cancel doesn't free it either: it has 100,001.

       nodes driver proxy ledger
       0 driver autosave off
       0 ledger send proxy a
       2 proxy send driver b
       5 ledger disk-full 50
       10 driver checkpoint
       10 driver cancel
       11 driver crash 100000
       20 proxy cancel

2. **Should holding off have a limit?** Here the disk has space from tick 115000, but no autosave is
   tried after tick 114691. So the crash loses 1,000 steps that are 70,000 ticks old, with an age of 10.

       nodes a
       0 a autosave 10
       0 a work 1
       0 a disk-full 115000
       150000 a work 1000
       220000 a crash 1

3. **Are the slow waits acceptable?** Two of those in README.md multiply. Let 200 drivers each send the
   proxy a message and then be down for 3,600,000 ticks, while the proxy sends each 32 messages. With a
   proxy `checkpoint` line every 250 ticks, 14,400 in all, the run takes **about 150 seconds,** and with
   20 drivers 14. If the proxy instead hears only from a live node, that often, and has `autosave 100`,
   it takes 53. README.md's own cases took about what it says: 7 and 46 seconds for the proxy, and 2 and
   10 for chains of 4,000 and 8,000. Four runs shared the machine.
4. **Should a `#` cut a label short?** `send b order #12` and `send b order #13` are both replayed as
   `order`, with no warning.
5. **Should a name with an invisible character be refused?** With a zero-width space (U+200B) after it,
   `none` is accepted, and `a` can be named twice. They look just like `none` and `a` in the report.
6. **Should one crash's list name a node twice?** With `--max-delay 1`, the first crash here prints
   `rolled back:  a, b, c, a` and `lost steps:   a 1, b 2, c 2, a 2`. The totals are right.

       nodes a b c
       0 a send b x
       0 b send c y
       0 a crash 2
       2 c send a z
       2 a crash 2
       3 c checkpoint
