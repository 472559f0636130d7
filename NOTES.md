# Notes

## Open questions about the spec
- **When is a checkpoint "committed"?** Nodes can't all hear a decision at the same moment. Here it's
  committed for every member once the round's leader has written its decision. A member that hasn't
  heard yet stays paused, and restores nothing until it has.
- **Does "left alone" rule out even being asked?** Only the sender knows whether a message is in its
  checkpoint, and only the receiver knows whether one arrived. So a direct neighbor may be asked, and
  answers without pausing, saving or rolling back.
- **Is a failed attempt tried again?** Not here: it's reported, and the next one starts afresh.

## Rules that must always hold
1. The committed checkpoints never show a message as received that was not yet sent.
2. A node is made to save only if a member of the round has heard something from it that it hasn't
   saved. Any other node is left alone.
3. A node that didn't crash loses work only if it has heard something whose sending was undone.
4. A failed attempt leaves every earlier committed checkpoint usable: the members of a round all
   commit, or all discard.
5. Crashes neither lose nor repeat a message. When the run ends, each node has received just what the
   others have sent it, once and in order.
6. Nobody stays paused for good, once the crashed nodes are back and packets get through.
