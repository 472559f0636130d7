# Checkpoint Only Who Must

A long test run may spread over many programs, such as browser drivers, proxies and fake services, and
one crash shouldn't restart them all. This command simulates a way to avoid that. The programs, called
nodes, save their state in checkpoints. A node that wants one leads a round, which draws in only the
nodes whose messages it depends on, and they all commit or discard together. After a crash, only the
nodes that are affected roll back to their checkpoints.

You write a script of what the nodes do and what goes wrong. The command plays it on a simulated
network, and reports who had to save, who rolled back, and how much work was lost.

## A first run
This script is examples/payment.txt. Its first line names the nodes. Each other line gives a time in
ticks, a node, and what that node does.

```
nodes driver proxy ledger rates
0  driver send proxy log in
10 proxy  checkpoint
20 driver send proxy pay bill
25 proxy  work 5
25 proxy  send ledger debit 120
25 rates  work 300
40 proxy  crash 10
```

Build the program and run it, from the top of the project:

```
stet build
tmp/main examples/payment.txt
```

It prints this report:

```
tick 10: proxy wants a checkpoint
  participants: proxy, driver
  left alone:   ledger, rates
  outcome:      committed at tick 16

tick 40: proxy crashes
  rolled back:  proxy, ledger
  left alone:   driver, rates
  lost steps:   proxy 7, ledger 1
  replayed:     driver -> proxy: pay bill

node    steps  checkpoints  rollbacks  lost steps
driver      2            1          0           0
proxy       8            1          1           7
ledger      1            0          1           1
rates     300            0          0           0
```

The report has a paragraph for each checkpoint attempt and each crash, in the order that they began.
- At tick 10, the proxy had heard from the driver, so both had to save. They're the `participants`, and
  the other nodes were `left alone`. The `outcome` says when the round was committed, or else when and
  why it was discarded.
- At tick 40, the proxy crashed, and `rolled back` to that checkpoint. That undid its `debit 120`, so
  the ledger, which had received it, rolled back too, to the empty checkpoint that every node starts
  with.
- `lost steps` counts what each of them had done since its checkpoint. The proxy's 7 are one message
  received, five units of work and one message sent. A node does its lost work and sends again.
- The driver didn't roll back, so its `pay bill` still counts as sent. It was `replayed` from the
  driver's log, for the proxy to receive again.

The table at the end gives each node's totals: the steps that stand when the run ends, the committed
checkpoints that it took part in, its rollbacks, and the steps that those undid.

[examples/bank.txt](examples/bank.txt) is a longer script, and [examples/bank.out](examples/bank.out)
is its report.

## Options and the network
```
tmp/main examples/bank.txt --seed 7 --max-delay 5 --loss 20 --repeats 10
```

A packet takes from 1 to `--max-delay` ticks, which is 3 by default, so packets overtake each other.
`--loss` and `--repeats` are the percentages of packets that are lost and that arrive twice, from 0,
the default, to 99. `--seed` chooses what happens to each packet. The same script and options always
give the same run.

At most 32 messages are on their way from one node to another, and later ones queue behind them. So
**messages can be thousands of ticks late with no fault at all.** If a driver sends the proxy a message
at each of ticks 0 to 14,399, with `--max-delay 50`, the proxy has only 8,359 of them by tick 14,500. A
crash at that tick is reported as losing 8,359 steps. The rest of the messages arrive later.

The exit code is 1 for a mistake in the script, 2 for a wrong option or a file that can't be read, and
3 if the report can't be written.

## Scripts
A script is a file or standard input. It begins with `nodes NAME...`, and each other line is
`TICK NODE COMMAND`. A word that starts with `#` begins a comment. A name can't be `none`, or have a
comma or an unprintable character: a control character, a line or paragraph separator, or a mark that
changes the direction of text. Only a line feed ends a line. A carriage return is a mistake, even in a
comment, unless it comes just before a line feed or is the script's last character.

| Command | The node |
|-|-|
| `work UNITS` | takes that many steps |
| `send NODE LABEL` | sends a message. Sending it is a step, and so is receiving it |
| `checkpoint` | leads a round to commit a checkpoint |
| `cancel` | calls off the checkpoint round that it's in, as its leader or as a member |
| `autosave AGE` | from now on, leads a round whenever its oldest unsaved step is at least that many ticks old |
| `autosave off` | stops doing so, which is how it starts |
| `crash TICKS` | loses its memory, and is down for that long |
| `disk-full TICKS` | can't save a checkpoint for that long |

After a discarded autosave, a node holds off for 2 × `--max-delay` + 1 ticks before it tries again,
and each further discard doubles that wait. So a long fault gives few attempts, but **a node may hold
off for about as long again as the fault lasted.** A commit that includes the node ends that, so a
`checkpoint` line after the fault can cut it short. Meeting another round is no fault: once the wait is
at least `AGE`, that doubles it only if the same round has refused the node before.
[NOTES.md](NOTES.md) has the exact rules.

A `cancel` doesn't wait its turn. A leader discards its round at once, and gets back to work. A member
has to ask its leader and hear back, so **it stays paused while the leader is down,** and a round that
commits before its cancel arrives stays committed. Meanwhile it asks no more nodes to save. If the node
is down or in no checkpoint round, the line does nothing.

If the script has any `autosave` line, the totals gain a column, `paused ticks`: how long each node was
up but couldn't run, for any checkpoint round or rollback. To see what hand-placed checkpoints cost,
add `0 NODE autosave off`.

## How it works
The rounds follow Koo and Toueg's, and are made to survive lost packets and further crashes.
- src/node.stet has the rules that each node follows. It joins the checkpoint round
  (src/checkpoint.stet), the rollback round (src/rollback.stet) and the logged, ordered links that
  messages are replayed from (src/link.stet). A node's disk is the fields that a crash doesn't clear.
- src/cluster.stet holds the nodes and their packets. src/simulation.stet plays a script on them, with
  a clock (src/timeline.stet), a network (src/network.stet) and each node's lines (src/agenda.stet).
- src/naps.stet lets a node whose retries are in vain take a nap, during which they aren't simulated.
- src/autosave.stet tells when a node's next autosave is due, and src/alarms.stet begins it. The node
  is given the same input as for a `checkpoint` line, so autosaves follow the same rules as any round.
- Each file in src/cases/ is a script with its options and its report. `stet test` runs them all.

## What's proved
`stet prove` checks these for any number of nodes, any crashes and cancels, and any loss, delay or
repetition of packets. They're about what the nodes hold, and src/cluster.stet has the main claims. A
checkpoint counts as committed once its round's leader has decided so.

Of checkpoints, this is proved:
- The committed checkpoints never show a message as received that was not yet sent. What one has
  received from a node is the start of what that node's has sent to it: the same messages, in order.
- A running node stops only if it crashes, leads a round, learns that a message it received was undone,
  or gets a request to save messages that its checkpoint lacks. That request may come from a round
  that's already discarded or canceled, but it can't be marked as older than the node's last rollback
  on that link.
- A node saves only for such a request or for a round that it leads, and only if its disk has space.
  What it saves is its whole state at that moment.
- No refusal, timeout, cancel, crash, restart or full disk changes any node's committed checkpoint.
- When a round commits, the checkpoints of its leader and of the members that the leader has heard
  from all change at once, and no others do.
- A leader that has space, and has received nothing since its checkpoint, commits at once and alone.

Of rollbacks and messages, this is proved:
- A node loses steps only if it has crashed, or has received a message whose sending has been undone.
- A rollback restores the committed checkpoint. A node that has saved for a round doesn't roll back
  until it knows whether that round committed.
- When a node acts on the notice of a rollback, it answers at once, unless it has received a message
  that the rollback undoes, or has already rolled back for that notice. That holds even if it has
  restarted inside a round.
- A message that's in a node's committed checkpoint is in all its later ones. Any other message that
  was sent to it, and not undone, is still in its sender's log to be replayed.
- Whenever a node is running, what each other node has received from it is the start of what it has
  sent: nothing is repeated, skipped, reordered or left over from before a rollback.

Of cancels and autosaves, this is proved:
- A member sends a cancel only if it was told to while it was up. That cancel can discard only the
  round that the member was in then, and never a later one.
- No node sends a request for a round that it remembers canceling.
- Given a node's unsaved steps, its `AGE`, the end of its holding off and the last line's tick, the
  tick that's picked for its next autosave is the earliest that the rules allow, if there is one.

## What's only tested
The proofs don't show that a message ever arrives, that a round or a pause ever ends, or that the
program never stops with an internal error. Nor do they cover reading the script, the simulated clock
and network, the order of a node's waiting lines, or the report. All of that is only tested, by
`stet test --thorough --scripts`, and so is the rest of this section.

src/cluster.tests drives the nodes in random hostile orders, and judges them by their full histories:
- Every message arrives in the end, however many crashes there were.
- Every round ends and every node resumes, and a round with nothing in its way commits.
- A node saves only for a round with a member that has heard a message that the node has neither saved
  nor undone, however late or often a request arrives. A committed round has just the nodes that its
  leader depends on.
- A lone crash rolls back all the nodes that depend on it, each once. A node that's up acts on every
  notice of a rollback that reaches it.
- A round is said to be canceled only by a node that canceled while it was in that round. A member
  remembers its cancel until it crashes.
- The recorded participants, lost steps, replayed messages and totals are those of the histories.

src/report.tests compares the printed report of generated scripts with a plain model's, where each
round ends before the next begins. Where they overlap, it checks that the totals add up. It also checks
that a name is accepted just if it can be read back from the report.

src/simulation.tests, src/naps.tests and src/alarms.tests check these on whole runs:
- A neighbor that has restarted inside a round replays its messages at the same ticks as one that hadn't
  crashed. If it crashes again, it still finishes the replay.
- A leader's `cancel` line ends its round at that tick. If no packet is lost, a member's round is over
  within `--max-delay` ticks. A line that finds its node down or in no round changes no report, except
  by being the last line.
- Naps change no report, timer or packet, on a network with nothing left to chance.
- After a wait of any length, and at any delay, a node retries at the same ticks, and its first retry
  that can get through ends the wait.
- A run with autosaves prints what it would if someone looked at every node in every tick, placed
  `checkpoint` lines by the rules, and counted the paused ticks. That covers keeping track of unsaved
  steps and of holding off, and beginning each autosave on time. Such a run ends, and loses no message,
  however long its faults last.
- If only short rounds refuse a node's autosaves, however many, it tries again within twice its `AGE`,
  or after the first wait if that's longer. A round that's stuck for billions of ticks gives it about
  30 tries.

src/checkpoint.tests checks that a lost cancel is sent again, unless the member has crashed.

## What's checked at run time
Each rollback checks that a replay starts from a message that the log has, or from its end. The end of
each run checks that no node is left waiting.

## Speed
A million messages take about two seconds. While a node waits, directly or not, for one that's down, it
naps, even if the script carries on. So 14,400 sends from 20 drivers, to a proxy that's down or paused
for 3,600,000 ticks, take under a tenth of a second. So do 14,400 cancels by a member whose leader is
down.

An autosave costs no more than a `checkpoint` line, and waiting for one costs nothing, however large
the age or the holding off. The longest fault gives a node about 30 tries, and one more for each
other round that it meets: 200 drivers whose rounds all get stuck at one proxy make about 370 each, in
a second. A million messages among ten nodes that all have `autosave 0` take about five times as long
as with it off, and print 250 MB.

These runs are known to be slow. The times were measured on one machine, with the default options.
- Whenever a waiting node sends or hears something new, up to two whole retries are simulated, with up
  to 32 messages for each node that it waits for. A proxy that spreads 14,400 messages over 200 drivers
  that are all down takes about 13 seconds, and over 2,000 drivers about 90.
- When a node has a fault or takes a step in a round, one retry of each node that waits for it is
  simulated. If 20 drivers send 14,400 messages to a proxy that's down, and it has 14,400 `disk-full`
  lines, the run takes about four seconds.
- A checkpoint round's retries are all simulated until its leader decides. A rollback and a checkpoint
  along a chain of 4,000 nodes take about four seconds, and twice the nodes take four times as long.
- Checkpoints that fail while drivers are down multiply those costs. Let 200 drivers each send the
  proxy a message and then be down for 3,600,000 ticks, and let the proxy send each of them 32. If the
  proxy has a `checkpoint` line every 250 ticks, 14,400 in all, the run takes **nearly ten minutes.**
  With 20 drivers, it takes about 25 seconds.
- Crashes are costly in a large round that's stuck. Let 100 nodes each send all the others a message,
  and let one begin a checkpoint and then be down for 3,600,000 ticks. If the others crash briefly 999
  times in all, the run takes about 23 seconds in place of a tenth of one.
- Each send that's done again takes about 100 bytes until the run ends. A driver that sends 14,400
  messages, never saves and crashes 700 times takes about 13 seconds and **1 GB of memory,** for a
  report of 100 kB.

slow/many_steps.sh tries the largest counts of steps. It takes a minute or two, so run it by hand.
