part of cluster

proof fn step_keeps_rules(
  before: [Checkpoints],
  after: [Checkpoints],
  packets: Map<Ticket, Packet>,
  id: NodeId,
  from: NodeId,
  message: checkpoint.Message?,
) {
  require consistency.is_sound(before) and are_harmless(before, packets)
  require consistency.is_step(before, after, id, from, message)
  claim consistency.is_sound(after) and are_harmless(after, packets)

  consistency.step_keeps_sound(before, after, id, from, message)
  prove every _, packet in packets {
    if packet.body is :checkpoint(other, _) {
      consistency.is_harmless(after, packet.from, packet.to, other)
    }
  } by {
    if packet.body is :checkpoint(other, _) {
      consistency.step_keeps_harmless(
        before, after, id, from, message, packet.from, packet.to, other,
      )
    }
  }
}

// Whichever checkpoint counts as committed, the node's links remember all of its messages.
proof fn counts_fit(nodes: [Node], id: NodeId, peer: NodeId) {
  require id < nodes.size and nodes[id].is_well_formed()

  spec end = nodes[id].end(peer)
  spec saved = consistency.committed_of(checkpoints_of(nodes), id)
  claim end.is_well_formed()
  claim end.saved_said <= saved.sent.of(peer) <= end.said.size
  claim end.saved_heard <= saved.received.of(peer) <= end.latest_heard <= end.heard.size
}

proof fn step_keeps_messages(
  before: [Node],
  after: [Node],
  packets: Map<Ticket, Packet>,
  id: NodeId,
  from: NodeId,
  body: Body?,
) {
  require agreement.all_agree(before) and mislead_no_link(before, packets)
  require agreement.is_step(before, after, id, from, body)
  require consistency.is_consistent(checkpoints_of(after))
  require every node in after { node.is_well_formed() }
  claim agreement.all_agree(after) and mislead_no_link(after, packets)
  claim every sender in 0..after.size {
    every receiver in 0..after.size {
      saved_receipts(after, receiver, sender).is_prefix_of(saved_sends(after, sender, receiver))
    }
  }

  claim every sender in 0..after.size {
    every receiver in 0..after.size {
      after[sender].link_to(receiver).log_start <= saved_receipts(after, receiver, sender).size
    }
  } by {
    prove agreement.agree(after[sender].end(receiver), after[receiver].end(sender))
  }

  claim every sender in 0..after.size {
    every receiver in 0..after.size {
      if after[sender].is_running() {
        after[receiver].link_to(sender).heard.is_prefix_of(after[sender].link_to(receiver).said)
      }
    }
  } by {
    agreement.heard_was_said(after[sender].end(receiver), after[receiver].end(sender))
  }

  prove every sender in 0..after.size {
    every receiver in 0..after.size {
      after[sender].end(receiver).is_well_formed()
        and after[receiver].end(sender).saved_heard <= after[sender].end(receiver).said.size
    }
  } by {
    counts_fit(after, sender, receiver)
    counts_fit(after, receiver, sender)
  }

  agreement.step_keeps_agreement(before, after, id, from, body)
  prove every _, packet in packets {
    agreement.is_harmless_among(after, packet.from, packet.to, packet.body)
  } by {
    agreement.step_keeps_harmless(
      before, after, id, from, body, packet.from, packet.to, packet.body,
    )
  }

  prove every sender in 0..after.size {
    every receiver in 0..after.size {
      saved_receipts(after, receiver, sender).is_prefix_of(saved_sends(after, sender, receiver))
    }
  } by {
    counts_fit(after, sender, receiver)
    counts_fit(after, receiver, sender)
  }
}

proof fn step_keeps_saved(before: [Node], after: [Node], id: NodeId, from: NodeId, body: Body?) {
  require agreement.is_step(before, after, id, from, body)
  require every node in before { node.is_well_formed() }
  require every node in after { node.is_well_formed() }
  require every node in 0..before.size {
    earlier = consistency.committed_of(checkpoints_of(before), node)
    later = consistency.committed_of(checkpoints_of(after), node)
    identical(later, earlier)
      or identical(later, steps.latest(before[node].checkpoints))
      or (before[node].is_running() and identical(later, before[node].live))
  }

  claim keeps_saved_messages(before, after)

  prove every node in 0..before.size {
    every peer: NodeId {
      saved_sends(before, node, peer).is_prefix_of(saved_sends(after, node, peer))
        and saved_receipts(before, node, peer).is_prefix_of(saved_receipts(after, node, peer))
    }
  } by {
    counts_fit(before, node, peer)
    counts_fit(after, node, peer)
  }
}

// A notice that its receiver hasn't followed is from a frozen sender, so its count is still true.
proof fn only_the_undone_are_affected(nodes: [Node], id: NodeId, from: NodeId, body: Body?) {
  require id < nodes.size and agreement.all_agree(nodes) and holds_only_real_notices(nodes)
  require agreement.is_harmless_among(nodes, from, id, body)
  claim nodes[id].is_unaffected(from, body)
    or nodes[id].has_crashed()
    or any sender in 0..nodes.size {
      nodes[id].link_to(sender).heard.size > nodes[sender].link_to(id).said.size
    }

  prove every sender in 0..nodes.size {
    end = nodes[id].end(sender)
    if end.is_undone_by(end.held) or (sender == from and end.is_undone_by(ends.notice_in(body))) {
      nodes[id].link_to(sender).heard.size > nodes[sender].link_to(id).said.size
    }
  } by {
    prove agreement.agree(nodes[sender].end(id), nodes[id].end(sender))
  }
}
