# Notes

## Rules that must always hold
Comments in src/ cite these by number.

1. The committed checkpoints never show a message as received that was not yet sent.
2. A node is made to save only if a member of the round has heard something from it that it has
   neither saved nor undone, however much it has sent since, and however late or often the request
   arrives. Any other node is left alone.
3. A node that didn't crash loses work only if it has heard something whose sending was undone.
4. A failed attempt leaves every earlier committed checkpoint usable: the members of a round all
   commit, or all discard.
5. Crashes neither lose nor repeat a message. When the run ends, each node has received just what the
   others have sent it, once and in order.
6. Every run ends. Nobody stays paused for good, once the crashed nodes are back and packets get
   through.
7. A node's name prints just as the script wrote it, and each list of nodes in the report can be read
   in only one way.
8. However long a wait was, the nodes pick up on time when it ends, and naps, which skip retries
   that are in vain, change no report on a network with nothing left to chance.
9. A node begins an autosave just when README.md and the rules below say: never with nothing old enough
   to save, and never a tick late. Its round keeps every rule here, and a fault of billions of ticks
   costs few autosaves.
10. A cancel calls off only the round that its node was in at that tick, and never a later one. By
    itself it costs no node a step or a message. From its cancel on, a member asks no node to save for
    that round, unless a crash makes it forget.
11. A neighbor that's up never holds up a rollback that doesn't affect it, even from inside a checkpoint
    round, and even if it has restarted there.

## Other rules that a user would notice

### Scripts
- A script's numbers go from 0 to 4,294,967,295. A node can't send to itself.
- Of several mistakes on the `nodes` line, the leftmost is reported. A repeated name is a mistake
  where it's repeated. On any other line, a bad byte or a lone carriage return is reported first.

### Time and order
- Lines may be in any order of ticks. Within a tick, the full disks and crashes that are over end
  first, then nodes retry, then packets arrive, then come the lines in the file's order, and last of
  all autosaves begin. Nodes retry and autosave in the order of the `nodes` line. Packets that took
  equally long arrive in the order that they were sent.
- Work and sends take no time, and `work 0` takes no step.
- A node that's down or in a round takes no steps. Its work, sends and checkpoints wait their turn,
  so a checkpoint saves the node's earlier lines and none of its later ones.
- `autosave` and `cancel` lines are no steps, and act at their own ticks. An `autosave` line moves no
  retry, and nor does a `cancel` line that does nothing.
- Nodes retry every 2 × `--max-delay` + 1 ticks. A node's first retry of a packet may come less than a
  period after it begins to wait.
- A crash of a node that's already down only keeps it down until the later of the two ends. In the same
  way, a disk stays full until the last of its overlapping `disk-full` lines ends.

### Checkpoint rounds
- A `checkpoint` line makes one attempt, even while its node holds off from autosaving.
- A node is in a round from when it saves for it until it knows the verdict, even if it has crashed and
  restarted in between. Until then it stays paused and restores nothing, even while its leader is down.
- A round's participants are the nodes that saved for it, even after it was discarded. A neighbor
  that's only asked counts as left alone: it answers without pausing, saving or rolling back.
- A leader discards its round at the ninth retry in a row with no new answer, and names the silent
  nodes in the order of the `nodes` line. Nodes don't announce their checkpoints, so a neighbor that's
  down can cause this even when it had saved all that was needed.
- A node that's asked to save while it's in another round refuses, if that round's leader is earlier
  on the `nodes` line than the asking round's. Otherwise the request waits.
- A full disk only stops a node from saving a new tentative checkpoint. One that it has already saved
  can still commit.

### Rollbacks and replays
- A rollback waits for the nodes that its members have talked to since their checkpoints, even while
  those are down, and for no others. Talk that an earlier rollback has finished undoing doesn't count.
- A send that's done again after a rollback is a new message. A `checkpoint` line isn't done again.
- When crashes overlap, a node may roll back more than once. Each rollback is listed under the crash
  that reached it.
- A message is listed as replayed only if a rollback undid its receipt and it was received again. One
  that's first received late, after a lost packet or a crash, isn't listed. A crash's replays are
  listed in the order that they were received again.
- A neighbor that has restarted inside a round is affected only if what it saved for that round has a
  message that the rollback undoes. Otherwise it answers, and replays all that it had sent. It also
  finishes a replay that it began before its crash. If its round is then discarded, its own rollback
  may undo some of those messages. Apart from replays, it sends each neighbor no more than the oldest
  32 messages that it still keeps for it, until it hears the verdict.

### Autosaves
- An `autosave` line replaces the earlier setting, even while the node is down or paused, and the
  setting survives crashes and rollbacks. It stops no round that has begun.
- A step is unsaved until it's in the node's committed checkpoint, whoever led that round. Its age
  counts from the tick at which it was really taken, even before the `autosave` line. An undone step no
  longer counts, and one that's done again or replayed is new.
- At the end of each tick, a node that has an old enough step, is running and isn't holding off leads a
  round, just as for a `checkpoint` line. No autosave begins after the latest tick of any line.
- Holding off counts from the tick at which an autosave is discarded, for any reason, even a cancel. A
  `checkpoint` line's failure doesn't count. The wait has no limit, and only a commit that includes the
  node, whoever leads it, ends it early and starts the count afresh.
- After a discard with `is in another round`, the wait stays as it was if that's at least the AGE that
  this autosave began with, unless the same round has refused the node since the count began. Only the
  round that an autosave was discarded for counts as having refused it.
- An autosave's heading ends `(autosave)`, or `(autosave, try 2)` after one counted discard, and so on,
  whether or not the wait doubled.
- A node's `paused ticks` include those after the last line. A pause from tick 16 to tick 18 counts 2.

### Cancels
- A cancel never calls off a rollback, and one that does nothing isn't remembered.
- A member sends its leader a packet at each `cancel` line, and at each retry in place of its answer,
  until it hears the verdict or crashes. The leader answers with the verdict at once, even if it had
  already decided. A request that the member sent before its cancel still counts.
- A canceled round's outcome ends `(canceled by NODE)`, for the first cancel that the leader learns of.
