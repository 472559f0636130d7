# Checkpoint Only Who Must

Simulates a long test run whose nodes commit checkpoints together. A checkpoint draws in only the
nodes that it depends on, and a crash rolls back only those affected. For each round, the command
prints the participants, the replayed messages and the lost steps.

    stet build
    tmp/main examples/bank.txt
    tmp/main examples/bank.txt --seed 7 --max-delay 5 --loss 20 --repeats 10

The first run prints [examples/bank.out](examples/bank.out), which includes:

    tick 80: proxy crashes
      rolled back:  proxy, ledger, mailer
      left alone:   driver, driver2, rates
      lost steps:   proxy 7, ledger 27, mailer 1
      replayed:     driver -> proxy: pay bill

A packet takes from 1 to `--max-delay` ticks, so packets overtake each other. `--loss` and
`--repeats` are percentages of packets. The same script and options always give the same run. The
exit code is 1 for a mistake in the script, 2 for a wrong option or a file that can't be read, and 3 if
the report can't be written.

## Scripts
A script is a file or standard input. It begins with `nodes NAME...`, and each other line is
`TICK NODE COMMAND`. A word that starts with `#` begins a comment. A name can't be `none`, or have a
comma or an unprintable character: a control character, a line or paragraph separator, or a mark that
changes the direction of text. Only a line feed ends a line. A carriage return is a mistake, even in a
comment, unless it comes just before a line feed or is the script's last character.

| Command | The node |
|-|-|
| `work UNITS` | takes that many steps |
| `send NODE LABEL` | sends a message. Sending it is a step, and so is receiving it |
| `checkpoint` | leads a round to commit a checkpoint |
| `cancel` | calls off the checkpoint round that it's in, as its leader or as a member |
| `autosave AGE` | from now on, leads one whenever its oldest unsaved step is at least that many ticks old |
| `autosave off` | stops doing so, which is how it starts |
| `crash TICKS` | loses its memory, and is down for that long |
| `disk-full TICKS` | can't save a checkpoint for that long |

After a discarded autosave, a node holds off for 2 × `--max-delay` + 1 ticks before it tries again,
and each further discard doubles that wait. So a long fault gives few attempts, but **a node may hold
off for about as long again as the fault lasted.** A commit that includes the node ends that, so a
`checkpoint` line after the fault can cut it short. Meeting another round is no fault: once the wait is
at least `AGE`, that doubles it only if the same round has refused the node before.
[NOTES.md](NOTES.md) has the exact rules.

A `cancel` doesn't wait its turn. A leader discards its round at once, and gets back to work. A member
has to ask its leader and hear back, so **it stays paused while the leader is down,** and a round that
commits before its cancel arrives stays committed. Meanwhile it asks no more nodes to save. If the node
is down or in no checkpoint round, the line does nothing.

If the script has any `autosave` line, the totals gain a column, `paused ticks`: how long each node was
up but couldn't run, for any checkpoint round or rollback. To see what hand-placed checkpoints cost,
add `0 NODE autosave off`.

## How it works
The rounds follow Koo and Toueg's, and are made to survive lost packets and further crashes.
- src/node.stet has the rules that each node follows. It joins the checkpoint round
  (src/checkpoint.stet), the rollback round (src/rollback.stet) and the logged, ordered links that
  messages are replayed from (src/link.stet).
- src/cluster.stet holds the nodes and their packets, and src/simulation.stet gives them a clock and
  a network. src/naps.stet tells when a node's retries can be skipped. A node's disk is simulated
  too: it's the fields that a crash doesn't clear.
- src/autosave.stet tells when a node's next autosave begins. The node is then given the same input as
  for a `checkpoint` line, so all that's proved of rounds holds for autosaves too.

## What's proved
These hold for any number of nodes, any crashes and cancels, and any loss, delay or repetition of
packets. A checkpoint counts as committed once its round's leader has decided so.
- The committed checkpoints never show a message as received that was not yet sent. What one has
  received from a node is the start of what that node's has sent to it: the same messages, in order.
- A running node stops only if it crashes, leads a round, learns that a message it received was undone,
  or gets a request to save messages that its checkpoint lacks. That request may come from a round
  that's already discarded or canceled, but it can't be marked as older than the node's last rollback
  on that link. That every request for an undone message is marked so is only tested.
- A node saves only for such a request or for a round that it leads, and only if its disk has space.
  What it saves is its whole state at that moment.
- A node loses steps only if it has crashed, or has received a message whose sending has been undone.
- No refusal, timeout, cancel, crash, restart or full disk changes any node's committed checkpoint.
- When a round commits, the checkpoints of its leader and of the members that the leader has heard
  from all change at once, and no others do. That these are just the nodes that the leader depends on
  is only tested.
- A leader that has space, and has received nothing since its checkpoint, commits at once and alone.
- A member sends a cancel only if it was told to while it was up. That cancel can discard only the
  round that the member was in then, and never a later one.
- No node sends a request for a round that it remembers canceling. That it remembers until it crashes
  is only tested.
- When a node acts on the notice of a rollback, it answers at once, unless it has received a message
  that the rollback undoes, or has already rolled back for that notice. That holds even if it has
  restarted inside a round. That it acts on every notice that reaches it while it's up is only tested.
- A message that's in a node's committed checkpoint is in all its later ones. Any other message that
  was sent to it, and not undone, is still in its sender's log to be replayed.
- A rollback restores the committed checkpoint. A node that has saved for a round doesn't roll back
  until it knows whether that round committed.
- Whenever a node is running, what each other node has received from it is the start of what it has
  sent: nothing is repeated, skipped, reordered or left over from before a rollback.

These proofs are about what the nodes hold (src/cluster.stet has the main claims), and not about the
script, the clock or the report. They don't show that a message ever arrives, that a round or a pause
ever ends, or that the program never stops with an internal error. Those are only tested.

For autosaves, one calculation is proved. Given a node's unsaved steps, its `AGE`, the end of its holding
off and the last line's tick, it picks the earliest tick that the rules allow, or none if there's none.
Keeping track of those four, and beginning the round at that tick, are only tested.

## What's only tested
src/cluster.tests drives the nodes in random hostile orders, and judges them by their full histories:
- Every message arrives in the end, however many crashes there were.
- Every round ends and every node resumes, and a round with nothing in its way commits.
- A node saves only for a round with a member that has heard a message that the node has neither saved
  nor undone, however late or often a request arrives. A committed round has just the nodes that its
  leader depends on. A lone crash rolls back all the nodes that depend on it, each once.
- A round is said to be canceled only by a node that canceled while it was in that round.
- The recorded participants, lost steps, replayed messages and totals are those of the histories.

src/report.tests compares the printed report of generated scripts with a plain model's, where each
round ends before the next begins. Where they overlap, it checks that the totals add up.

Reading the script, the simulated clock and network, and the order of a node's waiting lines are only
tested too. So are these:
- A name is accepted just if it can be read back from the report.
- A neighbor that has restarted inside a round replays its messages at the same ticks as one that hadn't
  crashed. If it crashes again, it still finishes the replay.
- Skipping retries changes no report, timer or packet, on a network with nothing left to chance.
- After a wait of any length, and at any delay, a node retries at the same ticks, and its first retry
  that can get through ends the wait.
- A run with autosaves prints what it would if someone looked at every node in every tick, placed
  `checkpoint` lines by the rules, and counted the paused ticks. It ends, and loses no message, however
  long its faults last.
- If only short rounds refuse a node's autosaves, however many, it tries again within twice its `AGE`,
  or after the first wait if that's longer. A round that's stuck for billions of ticks gives it about
  30 tries.
- A leader's `cancel` line ends its round at that tick. If no packet is lost, a member's round is over
  within `--max-delay` ticks, and a lost cancel is sent again unless the member has crashed. A line
  that finds its node down or in no round changes no report, except by being the last line.

## What's checked at run time
That a replay is asked to start from a message that the log has, or from its end, is checked at each
rollback. That no node is left waiting is checked at the end of each run.

## Speed
A million messages take a second or two. While a node waits, directly or not, for one that's down, its
retries are skipped, even if the script carries on. So 14,400 sends from 20 drivers, to a proxy that's
down or paused for 3,600,000 ticks, take under a tenth of a second.

An autosave costs no more than a `checkpoint` line, and waiting for one costs nothing, however large
the age or the holding off. The longest fault gives a node about 30 tries, and one more for each
other round that it meets: 200 drivers whose rounds all get stuck at one proxy make about 370 each, in
a second. A million messages among ten nodes that all have `autosave 0` take about five times as long
as with it off, and print 250 MB.

A member that cancels 14,400 times while its leader is down takes under a tenth of a second.

These waits can still be slow:
- Whenever a waiting node sends or hears something new, up to two whole retries are simulated, with up
  to 32 messages for each node that it waits for. A proxy that spreads 14,400 messages over 200 drivers
  that are all down takes about six seconds, and over 2,000 drivers about 45.
- When a node has a fault or takes a step in a round, one retry of each node that waits for it is
  simulated. Giving the first proxy above 14,400 `disk-full` lines makes its run take three seconds.
- A checkpoint round's retries are all simulated until its leader decides. A rollback and a checkpoint
  along a chain of 4,000 nodes take about two seconds, and twice the nodes take four times as long.

slow/many_steps.sh tries the largest counts of steps. It's too slow for the gate, so run it by hand.
