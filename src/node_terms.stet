// For proofs only: the terms that the claims in src/node.stet use.
part of node

pub spec fn Node.link_to(self, peer: NodeId) -> Link { @links.get(peer) else Link() }

// Whether `state` counts all of a link's messages.
spec fn counts_all(state: State, peer: NodeId, link: Link) -> Bool {
  state.sent.of(peer) == link.said.size and state.received.of(peer) == link.heard.size
}

// The counts in the node's states name messages that its links remember.
spec fn Node.has_true_counts(self) -> Bool {
  (@mode is not :recovering(_)
      or (@checkpoints.tentative is none and identical(@live, @checkpoints.committed)))
    and every peer: NodeId {
      link = @link_to(peer)
      saved = @checkpoints.committed
      saved.sent.of(peer) <= link.said.size
        and saved.received.of(peer) <= link.heard.size
        and (@contacts.has(peer) or counts_all(saved, peer, link))
        and (@checkpoints.tentative is none or counts_all(steps.latest(@checkpoints), peer, link))
        and (@mode is :down | :restarted or counts_all(@live, peer, link))
    }
}

spec fn Node.is_frozen_for(self, peer: NodeId) -> Bool {
  @contacts.has(peer)
    and @checkpoints.tentative is none
    and @link_to(peer).said.size == @checkpoints.committed.sent.of(peer)
    and match @mode {
      :normal => false
      :down | :restarted => true
      :recovering(recovery) => recovery.unanswered.has(peer)
    }
}

pub spec fn Node.end(self, peer: NodeId) -> End {
  link = @link_to(peer)
  End {
    generation: link.generation,
    said: link.said,
    saved_said: @checkpoints.committed.sent.of(peer),
    forgotten: link.log_start,
    is_frozen: @is_frozen_for(peer),
    peer_generation: link.peer_generation,
    heard: link.heard,
    saved_heard: @checkpoints.committed.received.of(peer),
    latest_heard: steps.latest(@checkpoints).received.of(peer),
    inbox: link.inbox,
    held: @held_notices.get(peer),
  }
}

spec fn Node.has_true_notices(self) -> Bool {
  @mode is not :recovering(recovery) or every peer, notice in recovery.notices {
    notice.generation == @link_to(peer).generation
      and notice.sent == @checkpoints.committed.sent.of(peer)
      and notice.received == @checkpoints.committed.received.of(peer)
  }
}

spec fn Node.has_followed_parent(self) -> Bool {
  @mode is not :recovering(recovery)
    or recovery.parent is not some(parent)
    or parent.generation <= @link_to(parent.node).peer_generation
}

// A retry looks only at the awaited nodes, so a link that was left out would never send again.
spec fn Node.awaits_the_right_nodes(self) -> Bool {
  every peer: NodeId {
    @awaited.has(peer) == (@link_to(peer).acknowledged < @link_to(peer).said.size)
  }
}

spec fn Node.is_in_order(self) -> Bool {
  @has_true_counts()
    and @has_true_notices()
    and @has_followed_parent()
    and @awaits_the_right_nodes()
}

// What a step may do to each of the node's ends, if `body` came from `from`.
pub spec fn Node.responds(self, after: Node, from: NodeId, body: Body?) -> Bool {
  every peer: NodeId {
    ends.responds(@end(peer), after.end(peer), if peer == from { body } else { none })
  }
}

pub spec fn Node.sends(self, after: Node, to: NodeId, payload: Payload) -> Bool {
  ends.sends(@end(to), after.end(to), payload)
    and every peer: NodeId { peer == to or identical(after.end(peer), @end(peer)) }
}

// The node hasn't crashed, and neither `body` nor a notice that it holds undoes what it has heard.
pub spec fn Node.is_unaffected(self, from: NodeId, body: Body?) -> Bool {
  not @has_crashed()
    and not @end(from).is_undone_by(ends.notice_in(body))
    and every peer: NodeId { not @end(peer).is_undone_by(@end(peer).held) }
}

// The node saves a new tentative checkpoint only if it's called for and there's space, and what it
// saves is its whole current state.
spec fn Node.saves_only_if(self, after: Node, is_called_for: Bool) -> Bool {
  after.checkpoints.tentative is not some(held)
    or identical(@checkpoints.tentative, some(held))
    or (is_called_for and @has_space and identical(held.state, @live))
}

// From a crash until the rollback that follows it.
pub spec fn Node.has_crashed(self) -> Bool { @mode is :down | :restarted }

spec fn Node.has_same_ends(self, other: Node) -> Bool {
  every peer: NodeId { identical(@end(peer), other.end(peer)) }
}

pub spec fn Node.is_well_formed(self) -> Bool {
  steps.is_well_formed(@checkpoints)
    and @is_in_order()
    and (@mode is not :restarted or @checkpoints.tentative is not none)
}

spec fn Node.vouches(self, to: NodeId, body: Body) -> Bool {
  if body is :checkpoint(message, _) {
    steps.vouches(@checkpoints, to, message)
  } else {
    @end(to).vouches_for(body)
  }
}

pub spec fn Node.vouches_for(self, out: Output) -> Bool {
  every (to, body) in out.messages { @vouches(to, body) }
}

// `out` has gained an event for each message that `after` has heard from the peer since.
spec fn Node.reports_receipts(
  self,
  after: Node,
  peer: NodeId,
  earlier: Output,
  out: Output,
) -> Bool {
  known = @link_to(peer).heard
  heard = after.link_to(peer).heard
  known.is_prefix_of(heard)
    and out.events.size == earlier.events.size + heard.size - known.size
    and every at in earlier.events.size..out.events.size {
      out.events[at] is :received(from, payload)
        and from == peer
        and payload == heard[at - earlier.events.size + known.size]
    }
}

// The reply to a parent's notice isn't true until the node has followed that notice.
spec fn Node.nearly_vouches_for(self, out: Output, parent: Parent?) -> Bool {
  every (to, body) in out.messages {
    @vouches(to, body)
      or (body is :rollback(:reply(generation, _)) and parent == Parent { node: to, generation })
  }
}

pub spec fn Node.can_commit_alone(self) -> Bool {
  @has_space and steps.needs_nobody(@checkpoints, @live)
}
