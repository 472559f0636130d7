// For proofs only: all the ways in which one node's checkpoints may change, and what its messages
// vouch for. src/checkpoint.stet proves that it keeps to these.
import ./checkpoint { Checkpoints, Message, Round }
import ./poll { Channel, Offer, Poll }
import ./state { Counts, NodeId, State }

pub spec fn covers(more: Counts, fewer: Counts) -> Bool {
  every node: NodeId { fewer.of(node) <= more.of(node) }
}

// The tentative checkpoint if there's one, and otherwise the committed one.
pub spec fn latest(c: Checkpoints) -> State {
  if c.tentative is some(held) { held.state } else { c.committed }
}

pub spec fn is_well_formed(c: Checkpoints) -> Bool {
  covers(latest(c).sent, c.committed.sent)
    and c.is_leading == (c.tentative is some(own) and own.round.leader == c.id)
    and (c.tentative is not some(held) or 1 <= held.round.number == c.joined.of(held.round.leader))
    and every node: NodeId { c.has_decided(c.approved.of(node)) }
}

pub spec fn is_true_offer(c: Checkpoints, offer: Offer) -> Bool {
  covers(latest(c).sent, offer.sent) and every sender: NodeId {
    latest(c).received.of(sender) <= max(c.committed.received.of(sender), offer.needs.of(sender))
  }
}

// Whether a message tells the truth about the node that sends it.
pub spec fn vouches(c: Checkpoints, to: NodeId, message: Message) -> Bool {
  match message {
    // Rule 10: from its cancel on, a member asks no node to save for that round.
    :request(round, received) =>
      c.is_in(round) and c.canceled != round and received == latest(c).received.of(to)
    :offer(number, offer) => c.is_in(Round { leader: to, number }) and is_true_offer(c, offer)
    :already_saved(_, asker, sent) => sent <= c.committed.sent.of(asker)
    :refusal(_, _) => true
    :cancel(number) => c.canceled == Round { leader: to, number }
    :verdict(number, :commit) => c.has_decided(number) and c.approved.of(to) >= number
    :verdict(number, :discard) => c.has_decided(number) and c.approved.of(to) != number
  }
}

pub spec fn vouches_for_all(c: Checkpoints, messages: [(NodeId, Message)]) -> Bool {
  every (to, message) in messages { vouches(c, to, message) }
}

// Below, `a` is a node before a step, and `b` is the same node after it.

// The step neither commits a round nor adopts a checkpoint.
pub spec fn commits_nothing(a: Checkpoints, b: Checkpoints) -> Bool {
  identical(b.committed, a.committed) and identical(b.approved, a.approved)
}

pub spec fn stays(a: Checkpoints, b: Checkpoints) -> Bool {
  commits_nothing(a, b)
    and identical(b.tentative, a.tentative)
    and identical(b.joined, a.joined)
    and identical(b.poll, a.poll)
}

// It saves for a round that it has never been in. If that's its own, it's the only member.
pub spec fn joins(a: Checkpoints, b: Checkpoints) -> Bool {
  a.tentative is none
    and commits_nothing(a, b)
    and b.tentative is some(held)
    and held.round.number > a.joined.of(held.round.leader)
    and covers(b.joined, a.joined)
    and (b.is_leading or b.last_led() == a.last_led())
    and (not b.is_leading or is_opening_poll(b))
}

pub spec fn is_opening_poll(c: Checkpoints) -> Bool {
  (every node: NodeId { c.poll.members.has(node) == (node == c.id) })
    and (every channel: Channel {
      c.poll.shown_on(channel)
        <= if channel.sender == c.id { latest(c).sent.of(channel.receiver) } else { 0 }
    })
    and every sender: NodeId {
      latest(c).received.of(sender) <= max(
        c.committed.received.of(sender),
        c.poll.needed_on(Channel { sender, receiver: c.id }),
      )
    }
}

// Its own round ends as soon as it begins, since it has no space, or needs nobody else.
pub spec fn acts_alone(a: Checkpoints, b: Checkpoints) -> Bool {
  a.tentative is none
    and b.tentative is none
    and identical(b.approved, a.approved)
    and covers(b.joined, a.joined)
    and covers(b.committed.sent, a.committed.sent)
    and every sender: NodeId {
      b.committed.received.of(sender) <= a.committed.received.of(sender)
        or (sender == a.id and b.committed.received.of(sender) <= b.committed.sent.of(sender))
    }
}

// Since its committed checkpoint, the node has received nothing, except what it sent to itself.
pub spec fn needs_nobody(c: Checkpoints, live: State) -> Bool {
  every sender: NodeId {
    live.received.of(sender) <= c.committed.received.of(sender)
      or (sender == c.id and live.received.of(sender) <= live.sent.of(sender))
  }
}

pub spec fn adopts(a: Checkpoints, b: Checkpoints, saved: State) -> Bool {
  b.tentative is none and identical(b.committed, saved) and identical(b.approved, a.approved)
}

pub spec fn obeys(a: Checkpoints, b: Checkpoints, from: NodeId, message: Message) -> Bool {
  message is :verdict(number, verdict)
    and a.is_in(Round { leader: from, number })
    and b.tentative is none
    and identical(b.committed, if verdict is :commit { latest(a) } else { a.committed })
    and identical(b.joined, a.joined)
    and identical(b.approved, a.approved)
}

pub spec fn gives_up(a: Checkpoints, b: Checkpoints) -> Bool {
  a.is_leading and b.tentative is none and commits_nothing(a, b) and identical(b.joined, a.joined)
}

// Its poll gains no more than the message says. Then it either waits on, or commits.
pub spec fn tallies(a: Checkpoints, b: Checkpoints, from: NodeId, message: Message) -> Bool {
  a.is_leading
    and identical(b.joined, a.joined)
    and match message {
      :offer(number, offer) => number == a.last_led() and a.poll.gains_member(b.poll, from, offer)
      :already_saved(_, asker, sent) =>
        a.poll.gains_count(b.poll, Channel { sender: from, receiver: asker }, sent)
      else => false
    }
    and ((commits_nothing(a, b) and identical(b.tentative, a.tentative)) or commits(a, b))
}

pub spec fn commits(a: Checkpoints, b: Checkpoints) -> Bool {
  b.poll.is_complete()
    and b.tentative is none
    and identical(b.committed, latest(a))
    and every node: NodeId {
      b.approved.of(node)
        == if b.poll.members.has(node) and node != a.id {
          a.last_led()
        } else {
          a.approved.of(node)
        }
    }
}

// It keeps the tentative checkpoint that it held, or else saves `live`. Only that can be committed.
pub spec fn saves_only(a: Checkpoints, b: Checkpoints, live: State, has_committed: Bool) -> Bool {
  saved = if a.tentative is some(held) { held.state } else { live }
  if has_committed {
    b.tentative is none and identical(b.committed, saved)
  } else {
    identical(b.committed, a.committed) and (b.tentative is none or identical(latest(b), saved))
  }
}

// A step that no message causes.
pub spec fn is_own_step(a: Checkpoints, b: Checkpoints) -> Bool {
  b.id == a.id
    and is_well_formed(b)
    and (stays(a, b) or joins(a, b) or acts_alone(a, b) or gives_up(a, b))
}

pub spec fn is_response(a: Checkpoints, b: Checkpoints, from: NodeId, message: Message) -> Bool {
  b.id == a.id
    and is_well_formed(b)
    and b.canceled == a.canceled
    and (stays(a, b)
      or (message is :request(_, received) and received > a.committed.sent.of(from) and joins(a, b))
      or (message is :refusal(_, _) and gives_up(a, b))
      or (message is :cancel(number) and number == a.last_led() and gives_up(a, b))
      or obeys(a, b, from, message)
      or tallies(a, b, from, message))
}
