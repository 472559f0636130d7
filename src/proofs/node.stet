part of node

// After a step, a node may go on to act on a notice that it held, or on what's in its inboxes.
proof fn responses_add_up(
  a: Node,
  b: Node,
  c: Node,
  from: NodeId,
  body: Body?,
  later_from: NodeId,
  later: Body?,
) {
  require a.responds(b, from, body) and b.responds(c, later_from, later)
  require identical(c.checkpoints, b.checkpoints)
  require later is none
    or (later is some(:rollback(:notice(notice))) and a.held_notices.get(later_from) == notice)
  claim a.responds(c, from, body)

  prove every peer: NodeId {
    ends.responds(a.end(peer), c.end(peer), if peer == from { body } else { none })
  } by {
    ends.responses_add_up(
      a.end(peer),
      b.end(peer),
      c.end(peer),
      if peer == from { body } else { none },
      if peer == later_from { later } else { none },
    )
  }
}
