// What a leader knows of a checkpoint round that it hasn't decided yet: who has joined, and which
// of the messages that they've received are still not known to be saved as sent.
import ./state { Counts, NodeId }

// A member's account of its tentative checkpoint.
pub data Offer {
  sent: Counts,
  needs: Counts,  // Its received counts, for the nodes that it has heard from since its last one.
}

// Whether all that it needs is what `member` sent to itself.
pub spec fn Offer.needs_only(self, member: NodeId) -> Bool {
  every sender: NodeId {
    @needs.of(sender) <= if sender == member { @sent.of(member) } else { 0 }
  }
}

pub data Channel { sender: NodeId, receiver: NodeId }

pub type Poll {
  pub readonly members: Set<NodeId> = Set(),
  // How many messages each sender's checkpoint will show as sent, if the round commits.
  shown: Map<Channel, Size> = Map(),
  // How many each member has received, where that's more.
  unmet: Map<Channel, Size> = Map(),
}

pub fn Poll.new() -> Poll { Poll {} }

pub fn Poll.is_complete(self) -> Bool { @unmet.is_empty() }

// The nodes that the round is still waiting for.
pub fn Poll.unanswered(self) -> List<NodeId> {
  Set.of(@unmet.keys().map(channel => channel.sender)).keys().sorted()
}

pub fn Poll.shown_on(self, channel: Channel) -> Size { @shown.get(channel) else 0 }

// No member has newly received more than this. In a complete poll, it's what is shown as sent.
pub spec fn Poll.needed_on(self, channel: Channel) -> Int {
  max(@shown_on(channel), @unmet.get(channel) else 0)
}

// Whether `after` shows no more than this poll and the count do, and has dropped no need.
pub spec fn Poll.gains_count(self, after: Poll, shown: Channel, count: Size) -> Bool {
  identical(after.members, @members) and every channel: Channel {
    after.shown_on(channel) <= max(@shown_on(channel), if channel == shown { count } else { 0 })
      and after.needed_on(channel) >= @needed_on(channel)
  }
}

// The same for an offer, whose needs are added if it's from a new member.
pub spec fn Poll.gains_member(self, after: Poll, member: NodeId, offer: Offer) -> Bool {
  (every node: NodeId {
    after.members.has(node) == (@members.has(node) or node == member)
  })
    and (every channel: Channel {
      after.shown_on(channel) <= @shown_on(channel)
        or (channel.sender == member and after.shown_on(channel) <= offer.sent.of(channel.receiver))
    })
    and (every channel: Channel {
      if @members.has(channel.receiver) {
        after.needed_on(channel) >= @needed_on(channel)
      } else if channel.receiver == member {
        after.needed_on(channel) >= offer.needs.of(channel.sender)
      }
    })
}

// Returns whether this is news, and not a repeat.
pub fn Poll.add_member(edit self, member: NodeId, offer: Offer) -> Bool {
  claim (old self).gains_member(self, member, offer)
  claim result == not (old @members).has(member)
  claim if (old self).is_complete() and offer.needs_only(member) { @is_complete() }

  if @members.has(member) { return false }
  @members.add(member)
  for receiver, count in offer.sent.by_node {
    invariant if (old self).is_complete() { @is_complete() }
    invariant _rest.has(member)
      or @shown_on(Channel { sender: member, receiver: member }) >= offer.sent.of(member)

    _ = @show(Channel { sender: member, receiver }, count)
  }

  for sender, count in offer.needs.by_node {
    invariant if (old self).is_complete() and offer.needs_only(member) { @is_complete() }
    invariant every channel: Channel {
      if channel.receiver != member {
        @needed_on(channel) >= (old self).needed_on(channel)
      } else if not _rest.has(channel.sender) {
        @needed_on(channel) >= offer.needs.of(channel.sender)
      }
    }

    channel = Channel { sender, receiver: member }
    if count > @shown_on(channel) { @unmet[channel] = count }
  }

  true
}

// Notes that this many messages are saved as sent. Returns whether this is news.
pub fn Poll.show(edit self, channel: Channel, count: Size) -> Bool {
  claim (old self).gains_count(self, channel, count)
  claim if (old self).is_complete() { @is_complete() }

  if count <= @shown_on(channel) { return false }
  @shown[channel] = count
  if @unmet.get(channel) is some(needed) and needed <= count { _ = @unmet.swap_remove(channel) }
  true
}
