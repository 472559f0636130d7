// For proofs only: what is true of a whole cluster, and why each of a node's steps keeps it true.
import ./checkpoint { Checkpoints, Message }
import ./poll { Channel, Poll }
import ./state { NodeId, State }
import ./steps { commits_nothing, is_own_step, is_response, is_well_formed, latest, vouches }

part proofs/consistency

// A node's committed checkpoint. A tentative one counts from the moment that its round's leader
// commits it, whether or not the node has heard.
pub spec fn committed_of(all: [Checkpoints], id: Int) -> State {
  require 0 <= id < all.size

  c = all[id]
  is_approved = c.tentative is some(held)
    and held.round.leader < all.size
    and all[held.round.leader].approved.of(id) == held.round.number
  if is_approved { latest(c) } else { c.committed }
}

// No committed checkpoint has received more of a node's messages than that node's has sent to it.
pub spec fn is_consistent(all: [Checkpoints]) -> Bool {
  every sender in 0..all.size {
    every receiver in 0..all.size {
      committed_of(all, receiver).received.of(sender) <= committed_of(all, sender).sent.of(receiver)
    }
  }
}

pub spec fn has_same_checkpoints(before: [Checkpoints], after: [Checkpoints]) -> Bool {
  after.size == before.size
    and every id in 0..before.size { identical(committed_of(after, id), committed_of(before, id)) }
}

// The members of a leader's round all move to their tentative checkpoints, and nobody else moves.
pub spec fn commit_together(before: [Checkpoints], after: [Checkpoints], leader: NodeId) -> Bool {
  leader < before.size == after.size and every id in 0..before.size {
    is_member = after[leader].poll.members.has(id)
    identical(
      committed_of(after, id),
      if is_member { latest(before[id]) } else { committed_of(before, id) },
    )
  }
}

// One node's committed checkpoint becomes `saved`, and nobody else's moves.
pub spec fn commits_alone(
  before: [Checkpoints],
  after: [Checkpoints],
  leader: NodeId,
  saved: State,
) -> Bool {
  after.size == before.size and every id in 0..before.size {
    identical(committed_of(after, id), if id == leader { saved } else { committed_of(before, id) })
  }
}

// A message that's still in the network either tells the truth, or can no longer mislead anyone.
pub spec fn is_harmless(all: [Checkpoints], from: NodeId, to: NodeId, message: Message) -> Bool {
  from < all.size
    and (to >= all.size
      or message is :request(_, _) | :cancel(_)
      or (message is :offer(number, _) and all[to].has_decided(number))
      or vouches(all[from], to, message))
}

// The members still hold what they offered, and the poll has all their needs and no false count.
spec fn is_true_poll(all: [Checkpoints], leader: NodeId, number: Size, poll: Poll) -> Bool {
  poll.members.has(leader)
    and (every member in 0..all.size {
      if poll.members.has(member) {
        all[member].tentative is some(held)
          and held.round.leader == leader
          and held.round.number == number
      }
    })
    and every sender in 0..all.size {
      every receiver in 0..all.size {
        channel = Channel { sender, receiver }
        saved = if poll.members.has(sender) { latest(all[sender]) } else { all[sender].committed }
        poll.shown_on(channel) <= saved.sent.of(receiver)
          and (not poll.members.has(receiver)
            or latest(all[receiver]).received.of(sender)
              <= max(all[receiver].committed.received.of(sender), poll.needed_on(channel)))
      }
    }
}

spec fn are_well_formed(all: [Checkpoints]) -> Bool {
  (every id in 0..all.size { all[id].id == id and is_well_formed(all[id]) })
    and every leader in 0..all.size {
      every id in 0..all.size { all[leader].approved.of(id) <= all[id].joined.of(leader) }
    }
}

spec fn has_true_polls(all: [Checkpoints]) -> Bool {
  every leader in 0..all.size {
    if all[leader].is_leading {
      is_true_poll(all, leader, all[leader].last_led(), all[leader].poll)
    }
  }
}

pub spec fn is_sound(all: [Checkpoints]) -> Bool {
  are_well_formed(all) and has_true_polls(all) and is_consistent(all)
}

// Node `id` takes a step, perhaps in response to a message from the network, and the others stay.
pub spec fn is_step(
  before: [Checkpoints],
  after: [Checkpoints],
  id: NodeId,
  from: NodeId,
  message: Message?,
) -> Bool {
  id < before.size == after.size
    and (every other in 0..before.size { other == id or identical(after[other], before[other]) })
    and if message is some(heard) {
      is_harmless(before, from, id, heard) and is_response(before[id], after[id], from, heard)
    } else {
      is_own_step(before[id], after[id])
    }
}
