# Reviews

## 2027-01-08, at commit 3899dfe
One bug was found, a needless pause. Nothing lost or repeated a step or a message, panicked or hung.

### What was tried
- 60,000 random scripts of 2 to 9 nodes with every command, faults of up to 4 billion ticks, delays up
  to the largest, 80% loss and 99% repeats. Each ended with the steps that its script calls for, totals
  that match its paragraphs, and no round canceled by a node that hadn't asked. The 20,000 of them with
  nothing left to chance printed the same as a build that skips no retries.
- By hand: cancels against crashes and full disks, the largest numbers and options, CR LF, a byte-order
  mark, odd names and labels, a second `nodes` line, a link, a folder, pipes and a full output.
- About 50 large runs: a million messages, a hub with 20,000 nodes, all-to-all talk, rings, chains,
  99% loss, and 14,400 cancels while the leader is down. Only those in question 3 took over five seconds.

### Bug: a restarted neighbor holds up a rollback that doesn't affect it
With `--max-delay 1`:

    nodes ledger proxy driver
    0 driver autosave off
    0 proxy send driver page
    2 proxy checkpoint
    3 proxy send ledger debit
    10 ledger checkpoint
    11 ledger crash 100000
    15 proxy crash 1
    30 driver crash 1
    40 driver checkpoint

**Right answer:** the driver is paused for 4 ticks, and its checkpoint begins at tick 40 and commits at
42. NOTES.md says of a rollback that "a neighbor that it doesn't affect answers even from inside a
checkpoint round", and that a node is still in its round "even if it has crashed and restarted in
between". The proxy is up from tick 16, and has received nothing from the driver. The driver has never
talked to the ledger, and all that it got from the proxy was committed at tick 2.

**What it did:** the driver stays paused until the ledger is back. It has 99,984 paused ticks, and its
checkpoint begins at tick 100013, though the report lists the ledger and the proxy as left alone by its
crash. The default options do the same. Without the line `15 proxy crash 1`, the driver's numbers are
right.

### For the owner to decide
README.md or NOTES.md allows each of these, but they could hurt a user.

1. **Should a canceled round still draw nodes in?** With `--max-delay 1`, the driver cancels at tick 10
   and the proxy at 20. The proxy goes on asking the ledger, which joins once its disk has space, and is
   then paused for 99,956 ticks. The proxy's cancel doesn't free it either: it has 100,001.

       nodes driver proxy ledger
       0 driver autosave off
       0 ledger send proxy a
       2 proxy send driver b
       5 ledger disk-full 50
       10 driver checkpoint
       10 driver cancel
       11 driver crash 100000
       20 proxy cancel

2. **Should holding off have a limit?** Here the disk has space from tick 115000, but no autosave is
   tried after tick 114691. So the crash loses 1,000 steps that are 70,000 ticks old, with an age of 10.

       nodes a
       0 a autosave 10
       0 a work 1
       0 a disk-full 115000
       150000 a work 1000
       220000 a crash 1

3. **Are the slow waits acceptable?** Two of those in README.md multiply. Let 200 drivers each send the
   proxy a message and then be down for 3,600,000 ticks, while the proxy sends each 32 messages. With a
   proxy `checkpoint` line every 250 ticks, 14,400 in all, the run takes **about 150 seconds,** and with
   20 drivers 14. If the proxy instead hears only from a live node, that often, and has `autosave 100`,
   it takes 53. README.md's own cases took about what it says: 7 and 46 seconds for the proxy, and 2 and
   10 for chains of 4,000 and 8,000. Four runs shared the machine.
4. **Should a `#` cut a label short?** `send b order #12` and `send b order #13` are both replayed as
   `order`, with no warning.
5. **Should a name with an invisible character be refused?** With a zero-width space (U+200B) after it,
   `none` is accepted, and `a` can be named twice. They look just like `none` and `a` in the report.
6. **Should one crash's list name a node twice?** With `--max-delay 1`, the first crash here prints
   `rolled back:  a, b, c, a` and `lost steps:   a 1, b 2, c 2, a 2`. The totals are right.

       nodes a b c
       0 a send b x
       0 b send c y
       0 a crash 2
       2 c send a z
       2 a crash 2
       3 c checkpoint

## 2027-01-08, second review, at commit d80f7e8
No new bug was found. The code hasn't changed since the review above, and its bug is still there.

### What was tried
- 220,000 random scripts of 2 to 40 nodes, on a copy that also prints each event. A separate checker
  rebuilt the nodes' histories, and judged who saved and who rolled back, the order of messages, the
  replays, the totals, the paused ticks, and when each autosave began. It also asked of each long pause
  whether NOTES.md allows it. The bug above accounts for 167 scripts, and question 7 for 37. Nothing else
  failed.
- 5,000 scripts, each changed in ways that shouldn't matter: all ticks shifted, the lines reordered, an
  idle node that cancels, and an unrelated run in the same file. With their `cancel` lines removed, they
  print just what they did before that command was added. Another 4,000, of up to 40 nodes, print the
  same as a build that skips no retries.
- Every character from `!` up as a name. Each is refused, or prints as written in the lists and totals.
  Also NUL bytes, lone carriage returns, a script cut inside a character, negative seeds, closed input
  and output, the program piped into itself, and the cases in examples.jsonl and ticket.jsonl.
- 23 large runs, with nodes that crash again and again, autosaves behind a node that's down, and many
  leaders at once. Those in question 10 were slow, one other took 8 seconds, and the rest under 4.

### For the owner to decide
The documents don't clearly rule these out, but they could hurt a user. The numbers go on from above.

7. **Should a late request draw in a node that nobody depends on any more?** With `--seed 18`, both nodes
   have undone `login` by tick 10, and the round is discarded. The driver sends it anew at tick 12, and
   the proxy's old request arrives at 13. The driver saves, though nobody has heard anything that it now
   holds, and has 100,006 paused ticks. Rule 2 holds only if an undone message still counts as heard,
   which is how the tests read it. README.md does say that a request may come from a discarded round.

       nodes proxy driver
       0 driver autosave off
       0 driver send proxy login
       10 proxy checkpoint
       10 proxy crash 0
       10 driver crash 0
       12 proxy crash 100000

8. **Should "is in another round" make an autosave hold off for longer and longer?** Question 2 needs no
   fault at all. Take `nodes proxy ledger driver`, with `autosave 10` for the proxy and the driver. At
   ticks 0, 10, ... 390, have `ledger send proxy x` and `proxy send driver y`, and end with
   `400 driver crash 1`. With no options, the proxy refuses all six of the driver's autosaves, so the
   driver **loses all 40 of its steps.** With the driver first on the `nodes` line, it loses 2. That's an
   unlucky seed: only one other of the first 20 loses more than 7. But longer runs of this kind reached
   `try 10`, with 3,600 ticks between commits at an age of 6.
9. **Should messages queue without the documents saying so?** A node has at most 32 messages on their
   way to another, so they can be thousands of ticks late with no fault or loss. Let a driver send the
   proxy one message at each of ticks 0 to 14,399, with `--max-delay 50`. When the proxy crashes at tick
   14500, it has received 8,359 of them, and so the report says that it lost 8,359 steps, and not 14,400.
   None is lost in the end. NOTES.md has no such rule, and README.md mentions 32 only as a retry's cost.
10. **Are these costs acceptable?** Let 100 nodes each send all the others a message, and let one begin a
    checkpoint and then be down for 3,600,000 ticks. If the others crash briefly 999 times in all, the
    run takes 16 seconds in place of 0.1, and with 300 nodes it was stopped after a minute. README.md
    names that kind of wait. It doesn't say that memory grows with each send that's done again: a driver
    that sends 14,400 messages, never saves and crashes 700 times takes 13 seconds and **about 1 GB,**
    for a report of 84 kB.
11. **Should a lone carriage return be refused?** It doesn't end a line, so whatever follows it in a label
    or a comment is swallowed with no warning. `0 a send b x`, a carriage return and `5 b crash 1` run
    with no crash, and exit 0.
