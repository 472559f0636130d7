// One node's end of its connection to another. It delivers messages once and in order, over a
// network that loses, repeats and reorders packets, and keeps what it sent until the peer has saved
// it in a checkpoint.

// The most messages that are on their way at once, so that a retry stays cheap when a peer is down.
const window = 32

// What a message says. The protocol never looks inside.
pub type Payload = Int

// A link's messages are numbered from 0.
pub type Content = data(number: Size, payload: Payload) | ack(received: Size, saved: Size)

// A rollback reuses message numbers, so each end counts its rollbacks in a generation. A packet has
// both generations as its sender knew them, and is dropped unless its receiver agrees.
pub data Message { sender_generation: Size, receiver_generation: Size, content: Content }

// The messages that the peer's last rollback needs sent again.
data Replay {
  end: Size,                           // The number after the last of them.
  is_from_before_crash: Bool = false,  // Whether this node has crashed since the replay began.
}

pub type Link {
  // These are on disk, though only the part of the log that a checkpoint shows as sent has to be.
  pub readonly generation: Size = 0,
  pub readonly peer_generation: Size = 0,
  log: Deque<Payload> = Deque(),
  pub readonly log_start: Size = 0,  // The number of the first message in the log.
  replay: Replay? = none,
  // These are lost in a crash.
  pub readonly acknowledged: Size = 0,
  transmitted: Size = 0,
  // Messages that came early, or while the node was paused.
  pub readonly inbox: Map<Size, Payload> = Map(),
  // For proofs only: every message that this end has sent or received, and hasn't undone.
  pub readonly said: ProofOnly<List<Payload>> = proof_only([]),
  pub readonly heard: ProofOnly<List<Payload>> = proof_only([]),
}
  claim @said.size == @log_start + @log.size
  claim every at in 0..@log.size { @log[at] == @said[@log_start + at] }

// Each message carries just what was sent under its number, in this generation.
pub spec fn Link.vouches_for(self, messages: [Message]) -> Bool {
  every message in messages {
    message.content is :data(number, payload)
      and message.sender_generation == @generation
      and number < @said.size
      and @said[number] == payload
  }
}

pub spec fn Link.sends_like(self, other: Link) -> Bool {
  @generation == other.generation and @said == other.said
}

pub spec fn Link.receives_like(self, other: Link) -> Bool {
  @peer_generation == other.peer_generation
    and @heard == other.heard
    and identical(@inbox, other.inbox)
}

pub spec fn Link.is_like(self, other: Link) -> Bool {
  @sends_like(other)
    and @receives_like(other)
    and @acknowledged == other.acknowledged
    and @log_start == other.log_start
}

pub spec fn Link.is_rolled_back(self, before: Link, sent: Size, received: Size) -> Bool {
  sent <= before.said.size
    and @said == before.said[..sent]
    and @heard == before.heard[..min(received, before.heard.size)]
    and @log_start == before.log_start
    and @generation == before.generation + 1
    and @peer_generation == before.peer_generation
    and identical(@inbox, before.inbox)
}

pub fn Link.new() -> Link { Link {} }

fn Link.sent(self) -> Size { @log_start + @log.size }

pub fn Link.is_waiting(self) -> Bool {
  claim result == (@acknowledged < @said.size)

  @acknowledged < @sent()
}

pub fn Link.send(edit self, payload: Payload) -> List<Message> {
  claim @said == old @said + [payload] and @generation == old @generation
  claim @log_start == old @log_start
  claim @receives_like(old self) and @vouches_for(result)

  @log.push_back(payload)
  @said = proof_only(@said + [payload])
  @transmit()
}

// Sends the unacknowledged messages again.
pub fn Link.retry(edit self) -> List<Message> {
  claim @is_like(old self) and @vouches_for(result)

  @transmitted = @acknowledged
  @transmit()
}

fn Link.transmit(edit self) -> List<Message> {
  claim @is_like(old self) and @vouches_for(result)

  var messages = List<Message>()
  while @transmitted < min(@sent(), @acknowledged + window) {
    messages.push(@stamp(:data(@transmitted, @log[@transmitted - @log_start])))
    @transmitted += 1
  }

  messages
}

// Whether the two ends disagree about their generations, so that the packet is dropped.
fn Link.drops(self, message: Message) -> Bool {
  message.sender_generation != @peer_generation or message.receiver_generation != @generation
}

// Whether a packet would be dropped, or has a message that this end has already.
pub fn Link.is_unmoved_by(self, message: Message, received: Size) -> Bool {
  @drops(message)
    or (message.content is :data(number, _) and (number < received or @inbox.has(number)))
}

// Whether a node that has restarted inside a round handles this packet. Until it hears the verdict,
// it can't tell which checkpoint to restore:
// - It takes no message, since it doesn't know how many it will count as received.
// - It needs no acknowledgment for its own sake. One would only move the window on, to messages
//   that a discard may undo, and a retry after the verdict will get another.
// - But a peer that has rolled back needs its whole replay now, which may be more than one window.
//   So every acknowledgment counts once a replay has begun since the crash. For one that the crash
//   broke into, they count as long as they show that the peer lacks some of it.
pub fn Link.heeds_after_restart(self, message: Message) -> Bool {
  replay = @replay else return false
  message.content is :ack(received, _)
    and (not replay.is_from_before_crash or received < replay.end)
}

// A crash keeps a replay only if that will need acknowledgments: it isn't over, and it reaches past
// the oldest window, which retries send anyway.
fn Link.replay_after_crash(self) -> Replay? {
  end = (try @replay).end
  if end <= max(@acknowledged, @log_start + window) { return none }
  Replay { end, is_from_before_crash: true }
}

// Handles a packet from the peer, and returns the replies. The node has `received` of the peer's
// messages, and `saved` of those are in its committed checkpoint.
pub fn Link.handle(edit self, message: Message, received: Size, saved: Size) -> List<Message> {
  claim @sends_like(old self) and (@vouches_for(result) or result == [@ack(received, saved)])
  claim @peer_generation == old @peer_generation and @heard == old @heard
  claim @log_start == old @log_start
    or (message.sender_generation == @peer_generation
      and message.content is :ack(_, peer_saved)
      and @log_start == peer_saved)
  claim every number, payload in @inbox {
    (old @inbox).get(number) == payload
      or (message.sender_generation == @peer_generation
        and message.content == :data(number, payload))
  }

  if @drops(message) { return [] }
  match message.content {
    :data(number, _) if number < received => [@ack(received, saved)]
    :data(number, payload) => {
      @inbox[number] = payload
      []
    }
    :ack(peer_received, peer_saved) => {
      @acknowledged = max(@acknowledged, peer_received)
      @transmitted = max(@transmitted, peer_received)
      @forget_before(peer_saved)
      @transmit()
    }
  }
}

// Removes and returns the message that follows the first `received`, if it has arrived.
pub fn Link.take_next(edit self, received: Size) -> Payload? {
  claim result == (old @inbox).get(received)
  claim @heard == if result is some(payload) { old @heard + [payload] } else { old @heard }
  claim every number, payload in @inbox { (old @inbox).get(number) == payload }
  claim @sends_like(old self) and @peer_generation == old @peer_generation

  payload = try @inbox.swap_remove(received)
  @heard = proof_only(@heard + [payload])
  payload
}

pub fn Link.ack(self, received: Size, saved: Size) -> Message { @stamp(:ack(received, saved)) }

fn Link.stamp(self, content: Content) -> Message {
  Message { sender_generation: @generation, receiver_generation: @peer_generation, content }
}

pub fn Link.crash(edit self) {
  @replay = @replay_after_crash()
  @acknowledged = @log_start
  @transmitted = @log_start
  @inbox.clear()
}

// This node has gone back to a checkpoint that had sent and received this many messages. The rest
// never were.
pub fn Link.roll_back(edit self, sent: Size, received: Size) {
  require @log_start <= sent <= @sent()
  claim @is_rolled_back(old self, sent, received)

  @generation += 1
  while @log.size > sent - @log_start { _ = @log.pop_back() }
  @said = proof_only(@said[..sent])
  @heard = proof_only(@heard[..min(received, @heard.size)])
  if edit @replay is some(replay) { replay.end = min(replay.end, sent) }
  @acknowledged = min(@acknowledged, sent)
  @transmitted = @acknowledged
}

// The peer has gone back to a checkpoint that had received `received` messages. Replays the rest.
pub fn Link.follow_peer(edit self, generation: Size, received: Size) -> List<Message> {
  require generation > @peer_generation and @log_start <= received <= @sent()
  claim @sends_like(old self) and @vouches_for(result)
  claim @peer_generation == generation and @heard == old @heard and @inbox.is_empty()
  claim @log_start == received

  @peer_generation = generation
  @inbox.clear()  // The peer sends again whichever of these it hasn't undone.
  @forget_before(received)
  @replay = Replay { end: @sent() }
  @acknowledged = received
  @retry()
}

// The peer never rolls back past its committed checkpoint, so it won't need these again.
fn Link.forget_before(edit self, saved: Size) {
  claim @sends_like(old self) and @receives_like(old self) and @acknowledged == old @acknowledged
  claim @log_start == max(old @log_start, saved)

  while @log_start < saved {
    _ = @log.pop_front() else panic("a peer saves only what was sent to it")
    @log_start += 1
  }
}
