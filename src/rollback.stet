// One node's part in the round that follows a crash.
//
// A node that has gone back to its checkpoint sends a notice to each node that it has talked to
// since. One that has received an undone message goes back too, and holds its reply until its own
// notices are answered. So when the crashed node has all its replies, the round has stopped
// spreading, and word to resume goes back along the same paths.
//
// Everyone waits for that word. A node that resumed sooner could hear from one that's about to roll
// back, and rollbacks could then chase each other around a cycle for ever.
import ./state { NodeId }

// Each node numbers its own crashes, from 1.
pub data Crash { node: NodeId, number: Size }

// What the sender's restored checkpoint shows of its link with the receiver.
pub data Notice { cause: Crash, generation: Size, sent: Size, received: Size }

// Replies and resumes name a notice by its generation.
pub type Message =
  | notice(Notice)
  | reply(generation: Size, is_paused: Bool)  // If paused, it rolled back and needs a resume.
  | resume(generation: Size)

// The notice that made a node roll back.
pub data Parent { node: NodeId, generation: Size }

// A node has one of these from when it rolls back until it resumes.
pub type Recovery {
  pub readonly parent: Parent?,  // The node that crashed has none.
  pub readonly notices: Map<NodeId, Notice>,
  pub readonly unanswered: Set<NodeId>,
  children: Set<NodeId> = Set(),
  is_released: Bool = false,
}

// Whether this is one of its notices, or the reply to its parent's.
pub spec fn Recovery.owes(self, to: NodeId, message: Message) -> Bool {
  match message {
    :notice(notice) => @notices.get(to) == notice
    :reply(generation, _) => @was_caused_by(to, generation)
    :resume(_) => false
  }
}

pub fn Recovery.new(parent: Parent?, notices: Map<NodeId, Notice>) -> Recovery {
  Recovery { parent, notices, unanswered: Set.of(notices.keys()) }
}

// What to send at first, and again at each retry.
pub fn Recovery.pending_messages(self) -> List<(NodeId, Message)> {
  claim every (to, message) in result { @owes(to, message) }

  if @unanswered.is_empty() and @parent is some(parent) {
    return [(parent.node, :reply(parent.generation, true))]
  }

  @unanswered.keys().map(peer => (peer, Message.notice(@notices[peer])))
}

pub fn Recovery.was_caused_by(self, node: NodeId, generation: Size) -> Bool {
  @parent == Parent { node, generation }
}

pub fn Recovery.has_sent(self, peer: NodeId, generation: Size) -> Bool {
  @notices.get(peer) is some(notice) and notice.generation == generation
}

// Whether it already knows that the peer has rolled back for this notice, and waits to resume.
pub fn Recovery.has_child(self, peer: NodeId, generation: Size) -> Bool {
  @has_sent(peer, generation) and @children.has(peer)
}

// Takes a reply to one of this recovery's notices, and returns what to send because of it.
pub fn Recovery.record_reply(edit self, peer: NodeId, is_paused: Bool) -> List<(NodeId, Message)> {
  claim every (to, message) in result { @owes(to, message) }
  claim @parent == old @parent and identical(@notices, old @notices)
  claim every other: NodeId {
    @unanswered.has(other) == (other != peer and (old @unanswered).has(other))
  }

  if is_paused { @children.add(peer) }
  if not @unanswered.has(peer) { return [] }
  _ = @unanswered.swap_remove(peer)
  if @unanswered.is_empty() { @pending_messages() } else { [] }
}

pub fn Recovery.record_resume(edit self, from: NodeId, generation: Size) {
  if @was_caused_by(from, generation) { @is_released = true }
}

pub fn Recovery.is_over(self) -> Bool {
  @unanswered.is_empty() and (@parent is none or @is_released)
}

// What to send once it's over.
pub fn Recovery.resumes(self) -> List<(NodeId, Message)> {
  @children.keys().map(child => (child, Message.resume(@notices[child].generation)))
}
