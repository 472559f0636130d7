part of agreement

// Both ends may move at once, which covers a node that sends to itself.
proof fn ends_keep_agreeing(
  sender: End,
  receiver: End,
  next_sender: End,
  next_receiver: End,
  to_sender: Body?,
  to_receiver: Body?,
) {
  require agree(sender, receiver) and agree(receiver, sender) and next_sender.is_well_formed()
  require ends.moves(sender, next_sender, to_sender) and is_harmless(receiver, sender, to_sender)
  require ends.moves(receiver, next_receiver, to_receiver)
    and is_harmless(sender, receiver, to_receiver)
  require next_receiver.saved_heard <= next_sender.said.size
  claim agree(next_sender, next_receiver)
}

proof fn ends_keep_harmless(
  from: End,
  to: End,
  next_from: End,
  next_to: End,
  to_sender: Body?,
  to_receiver: Body?,
  body: Body,
) {
  require agree(from, to) and is_harmless(from, to, body)
  require ends.moves(from, next_from, to_sender) and ends.moves(to, next_to, to_receiver)
  claim is_harmless(next_from, next_to, body)
}

spec fn body_at(node: Int, peer: Int, id: NodeId, from: NodeId, body: Body?) -> Body? {
  if node == id and peer == from { body } else { none }
}

proof fn each_end_moves(
  before: [Node],
  after: [Node],
  id: NodeId,
  from: NodeId,
  body: Body?,
  node: NodeId,
  peer: NodeId,
) {
  require is_step(before, after, id, from, body) and node < before.size and peer < before.size
  claim ends.moves(
    before[node].end(peer),
    after[node].end(peer),
    body_at(node, peer, id, from, body),
  )
  claim is_harmless(
    before[peer].end(node),
    before[node].end(peer),
    body_at(node, peer, id, from, body),
  )
}

pub proof fn step_keeps_agreement(
  before: [Node],
  after: [Node],
  id: NodeId,
  from: NodeId,
  body: Body?,
) {
  require all_agree(before) and is_step(before, after, id, from, body)
  require every sender in 0..after.size {
    every receiver in 0..after.size {
      after[sender].end(receiver).is_well_formed()
        and after[receiver].end(sender).saved_heard <= after[sender].end(receiver).said.size
    }
  }

  claim all_agree(after)

  prove every sender in 0..after.size {
    every receiver in 0..after.size {
      agree(after[sender].end(receiver), after[receiver].end(sender))
    }
  } by {
    each_end_moves(before, after, id, from, body, sender, receiver)
    each_end_moves(before, after, id, from, body, receiver, sender)
    ends_keep_agreeing(
      before[sender].end(receiver),
      before[receiver].end(sender),
      after[sender].end(receiver),
      after[receiver].end(sender),
      body_at(sender, receiver, id, from, body),
      body_at(receiver, sender, id, from, body),
    )
  }
}

pub proof fn step_keeps_harmless(
  before: [Node],
  after: [Node],
  id: NodeId,
  from: NodeId,
  body: Body?,
  sender: NodeId,
  receiver: NodeId,
  other: Body,
) {
  require all_agree(before) and is_step(before, after, id, from, body)
  require is_harmless_among(before, sender, receiver, other)
  claim is_harmless_among(after, sender, receiver, other)

  if receiver < before.size {
    each_end_moves(before, after, id, from, body, sender, receiver)
    each_end_moves(before, after, id, from, body, receiver, sender)
    ends_keep_harmless(
      before[sender].end(receiver),
      before[receiver].end(sender),
      after[sender].end(receiver),
      after[receiver].end(sender),
      body_at(sender, receiver, id, from, body),
      body_at(receiver, sender, id, from, body),
      other,
    )
  }
}

pub proof fn heard_was_said(sender: End, receiver: End) {
  require agree(sender, receiver)
  claim sender.is_frozen or receiver.heard.is_prefix_of(sender.said)
}
