// For proofs only: why the messages that a node has received are the very ones that were sent to
// it, although a rollback reuses their numbers. A sender stays frozen until its receiver has
// followed its notice, and by then the receiver has dropped all that was undone.
import ./ends { End }
import ./node { Body, Node }
import ./state { NodeId }

part proofs/agreement

// A packet that's still in the network either tells the truth, or will be ignored.
pub spec fn is_harmless(from: End, to: End, body: Body?) -> Bool {
  match body {
    some(:link(message)) if message.sender_generation < to.peer_generation => true
    some(:rollback(:notice(notice))) if notice.generation <= to.peer_generation => true
    some(other) => from.vouches_for(other)
    none => true
  }
}

pub spec fn agree(sender: End, receiver: End) -> Bool {
  known = receiver.peer_generation
  (known == sender.generation or (known < sender.generation and sender.is_frozen))
    and sender.forgotten <= receiver.saved_heard
    and (every number, payload in receiver.heard { sender.explains(known, number, payload) })
    and (every number, payload in receiver.inbox { sender.explains(known, number, payload) })
    and (receiver.held is not some(notice)
      or is_harmless(sender, receiver, :rollback(:notice(notice))))
}

pub spec fn all_agree(nodes: [Node]) -> Bool {
  every sender in 0..nodes.size {
    every receiver in 0..nodes.size {
      agree(nodes[sender].end(receiver), nodes[receiver].end(sender))
    }
  }
}

pub spec fn is_harmless_among(nodes: [Node], from: NodeId, to: NodeId, body: Body?) -> Bool {
  from < nodes.size
    and (to >= nodes.size or is_harmless(nodes[from].end(to), nodes[to].end(from), body))
}

// Node `id` takes a step, perhaps in response to a packet from the network, and the others stay.
pub spec fn is_step(before: [Node], after: [Node], id: NodeId, from: NodeId, body: Body?) -> Bool {
  id < before.size == after.size
    and is_harmless_among(before, from, id, body)
    and (every other in 0..before.size { other == id or identical(after[other], before[other]) })
    and every peer: NodeId {
      ends.moves(before[id].end(peer), after[id].end(peer), if peer == from { body } else { none })
    }
}
