// What a leader knows of a checkpoint round that it hasn't decided yet: who has joined, and which
// of the messages that they've received are still not known to be saved as sent.
import ./state { Counts, NodeId }

// A member's account of its tentative checkpoint.
pub data Offer {
  sent: Counts,
  needs: Counts,  // Its received counts, for the nodes that it has heard from since its last one.
}

pub data Channel { sender: NodeId, receiver: NodeId }

pub type Poll {
  pub readonly members: Set<NodeId> = Set(),
  // How many messages each sender's checkpoint will show as sent, if the round commits.
  shown: Map<Channel, Size> = Map(),
  // How many each member has received, where that's more.
  unmet: Map<Channel, Size> = Map(),
}

pub fn Poll.new() -> Poll { Poll {} }

pub fn Poll.is_complete(self) -> Bool { @unmet.is_empty() }

// The nodes that the round is still waiting for.
pub fn Poll.unanswered(self) -> List<NodeId> {
  Set.of(@unmet.keys().map(channel => channel.sender)).keys().sorted()
}

fn Poll.shown_on(self, channel: Channel) -> Size { @shown.get(channel) else 0 }

// Returns whether this is news, and not a repeat.
pub fn Poll.add_member(edit self, member: NodeId, offer: Offer) -> Bool {
  if @members.has(member) { return false }
  @members.add(member)
  for receiver, count in offer.sent.by_node {
    _ = @show(Channel { sender: member, receiver }, count)
  }

  for sender, count in offer.needs.by_node {
    channel = Channel { sender, receiver: member }
    if count > @shown_on(channel) { @unmet[channel] = count }
  }

  true
}

// Notes that this many messages are saved as sent. Returns whether this is news.
pub fn Poll.show(edit self, channel: Channel, count: Size) -> Bool {
  if count <= @shown_on(channel) { return false }
  @shown[channel] = count
  if @unmet.get(channel) is some(needed) and needed <= count { _ = @unmet.swap_remove(channel) }
  true
}
