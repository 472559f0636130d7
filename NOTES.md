# Notes

## Open questions about the spec
- If two rounds refuse the same autosave, has each of them "refused one of this node's autosaves"? For
  now only the one that it was discarded for has, which is the one whose member the report names.
- Are a few hundred autosaves a node still "few"? Drivers whose rounds all get stuck at one proxy keep
  meeting new rounds, so their waits seldom double at first. The total grows with the square of their
  number, and hardly with the fault's length.
- Should a restarted neighbor finish a replay that it began before its crash? For now it does, even one
  of more than 32 messages.

## Rules that must always hold
1. The committed checkpoints never show a message as received that was not yet sent.
2. A node is made to save only if a member of the round has heard something from it that it has
   neither saved nor undone. Any other node is left alone.
3. A node that didn't crash loses work only if it has heard something whose sending was undone.
4. A failed attempt leaves every earlier committed checkpoint usable: the members of a round all
   commit, or all discard.
5. Crashes neither lose nor repeat a message. When the run ends, each node has received just what the
   others have sent it, once and in order.
6. Nobody stays paused for good, once the crashed nodes are back and packets get through.
7. A node's name prints just as the script wrote it, and each list of nodes in the report can be read
   in only one way.
8. However long a wait was, the nodes pick up on time when it ends, and skipping ahead changes no
   report on a network with nothing left to chance.
9. A node begins an autosave just when the rules below say: never with nothing old enough to save, and
   never a tick late.
10. An autosave keeps every rule that any other checkpoint keeps. Every run ends, and a fault of billions
    of ticks costs few autosaves.
11. A cancel by itself costs no node a step or a message.
12. A cancel calls off only the round that its node was in at that tick, and never a later one.
13. A neighbor that's up never holds up a rollback that doesn't affect it, even if it has restarted
    inside a round.
14. From its cancel on, a member asks no node to save for that round, unless a crash makes it forget.
15. A message whose sending has been undone draws its sender into no round, however much that has sent
    since, and however late or often the request arrives.

## Other rules that a user would notice
- Every node starts with an empty committed checkpoint.
- A checkpoint is committed, for every member, once its leader has written its decision. A member
  that hasn't heard yet stays paused, and restores nothing until it has.
- A neighbor that's only asked counts as left alone: it answers without pausing, saving or rolling
  back. If it's down, the attempt may be discarded with "no answer", even when it had saved all that
  was needed. Nodes don't announce their checkpoints.
- A `checkpoint` line makes one attempt, even while its node holds off from autosaving.
- A node that's down or in a round takes no steps. Its work, sends and checkpoints wait their turn,
  so a checkpoint saves the node's earlier lines and none of its later ones. A cancel drops none of them.
- Work and sends take no time. After a rollback, a node does its lost ones again, and those sends are
  new messages. It doesn't repeat a `checkpoint` line.
- A message is listed as replayed only if a rollback undid its receipt and it was received again. One
  that's first received late, after a lost packet or a crash, isn't listed. A crash's replays are
  listed in the order that they were received again.
- A node that's asked to save while it's in another round refuses, if that round's leader is earlier
  on the `nodes` line than the asking round's. Otherwise the request waits.
- Nodes retry every 2 × `--max-delay` + 1 ticks. A leader discards its round at the ninth retry in a
  row with no new answer, and names the silent nodes in the order of the `nodes` line.
- A node's first retry of a packet may come less than a period after it begins to wait.
- A discarded round's participants are the nodes that saved for it, even after it was discarded.
- A member that hasn't heard the verdict waits for its leader, even while that's down. A rollback waits
  for the nodes that its members have talked to since their checkpoints, even while those are down, and
  for no others. Talk that an earlier rollback has finished undoing doesn't count, and a neighbor that
  it doesn't affect answers even from inside a checkpoint round.
- A neighbor that has restarted inside a round is affected only if what it saved for that round has a
  message that the rollback undoes. Otherwise it answers, and replays all that it had sent. If its round
  is then discarded, its own rollback may undo some of those. Apart from replays, it sends each
  neighbor no more than the oldest 32 messages that it still keeps for it, until it hears the verdict.
- When crashes overlap, a node may roll back more than once. Each rollback is listed under the crash
  that reached it.
- A crash of a node that's already down only keeps it down until the later of the two ends. In
  the same way, a disk stays full until the last of its overlapping `disk-full` lines ends.
- Lines may be in any order of ticks. Within a tick, the full disks and crashes that are over end
  first, then nodes retry, then packets arrive, then come the lines in the file's order, and last of
  all autosaves begin. Nodes retry and autosave in the order of the `nodes` line. Packets that took
  equally long arrive in the order that they were sent.
- A full disk only stops a node from saving a new tentative checkpoint. One that it has already saved
  can still commit.
- A script's numbers go from 0 to 4,294,967,295. A node can't send to itself.
- Of several mistakes on the `nodes` line, the leftmost is reported. A repeated name is a mistake
  where it's repeated. On any other line, a bad byte or a lone carriage return is reported first.
- An `autosave` line is a setting, and no step. It takes effect at its tick, even while the node is
  down or paused, replaces the earlier setting, and survives crashes and rollbacks. It stops no round
  that has begun, and moves no retry.
- A step is unsaved until it's in the node's committed checkpoint, whoever led that round. Its age
  counts from the tick at which it was really taken, even before the `autosave` line. An undone step no
  longer counts, and one that's done again or replayed is new. `work 0` takes no step.
- A node is due when its oldest unsaved step is at least AGE ticks old. At the end of each tick, a node
  that's due, running and not holding off leads a round, just as for a `checkpoint` line. No autosave
  begins after the latest tick of any line, `autosave` and `cancel` lines included.
- When an autosave is discarded at tick T, by a cancel or for any other reason, its leader holds off
  until tick T + 2 × `--max-delay` + 1. Each further discard doubles the last wait, without limit,
  apart from the case below. A `checkpoint` line's failure doesn't count. Only a commit that includes
  the node, whoever leads it, ends the holding off early and starts the count afresh.
- After a discard with `is in another round`, the node waits as long as last time, if that was at least
  the AGE that was set when this autosave began. The wait still doubles if that same round has refused
  one of the node's autosaves since the last commit that included the node. Try numbers count both kinds.
- An autosave's heading ends `(autosave)`, or `(autosave, try 2)` after one counted discard, and so on.
- A node's `paused ticks` are those for which it was up but couldn't run, for any checkpoint round or
  rollback, even after the last line. A pause from tick 16 to tick 18 counts 2.
- A `cancel` line is no step, and acts at its own tick. A node is in a checkpoint round from when it
  saves for it until it knows the verdict, even if it has crashed and restarted in between. If the node
  is down or in no such round, the line does nothing, isn't remembered and moves no retry. It never
  calls off a rollback.
- A leader that cancels discards its round at once. A member sends its leader a packet at each `cancel`
  line, and at each retry in place of its answer, until it hears the verdict or crashes. A request
  that it sent before its cancel still counts.
- A member that has canceled stays paused until it hears the verdict. If the leader decided before the
  cancel arrived, that decision stands, even a commit. Either way, the leader answers the cancel with
  the verdict at once. The other members hear of it as they do of any discard.
- A canceled round's outcome ends `(canceled by NODE)`, for the first cancel that the leader learns of.
