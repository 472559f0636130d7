// One node's end of its connection to another. It delivers messages once and in order, over a
// network that loses, repeats and reorders packets, and keeps what it sent until the peer has saved
// it in a checkpoint.

// The most messages that are on their way at once, so that a retry stays cheap when a peer is down.
const window = 32

// What a message says. The protocol never looks inside.
pub type Payload = Int

// A link's messages are numbered from 0.
pub type Content = data(number: Size, payload: Payload) | ack(received: Size, saved: Size)

// A rollback reuses message numbers, so each end counts its rollbacks in a generation. A packet has
// both generations as its sender knew them, and is dropped unless its receiver agrees.
pub data Message { sender_generation: Size, receiver_generation: Size, content: Content }

pub type Link {
  // These are on disk, though only the part of the log that a checkpoint shows as sent has to be.
  pub readonly generation: Size = 0,
  pub readonly peer_generation: Size = 0,
  log: Deque<Payload> = Deque(),
  log_start: Size = 0,  // The number of the first message in the log.
  // These are lost in a crash.
  acknowledged: Size = 0,
  transmitted: Size = 0,
  inbox: Map<Size, Payload> = Map(),  // Messages that came early, or while the node was paused.
}

pub fn Link.new() -> Link { Link {} }

fn Link.sent(self) -> Size { @log_start + @log.size }

pub fn Link.is_waiting(self) -> Bool { @acknowledged < @sent() }

pub fn Link.send(edit self, payload: Payload) -> List<Message> {
  @log.push_back(payload)
  @transmit()
}

// Sends the unacknowledged messages again.
pub fn Link.retry(edit self) -> List<Message> {
  @transmitted = @acknowledged
  @transmit()
}

fn Link.transmit(edit self) -> List<Message> {
  var messages = List<Message>()
  while @transmitted < min(@sent(), @acknowledged + window) {
    messages.push(@stamp(:data(@transmitted, @log[@transmitted - @log_start])))
    @transmitted += 1
  }

  messages
}

// Handles a packet from the peer, and returns the replies. The node has `received` of the peer's
// messages, and `saved` of those are in its committed checkpoint.
pub fn Link.handle(edit self, message: Message, received: Size, saved: Size) -> List<Message> {
  if message.sender_generation != @peer_generation or message.receiver_generation != @generation {
    return []
  }

  match message.content {
    :data(number, _) if number < received => [@ack(received, saved)]
    :data(number, payload) => {
      @inbox[number] = payload
      []
    }
    :ack(peer_received, peer_saved) => {
      @acknowledged = max(@acknowledged, peer_received)
      @transmitted = max(@transmitted, peer_received)
      @forget_before(peer_saved)
      @transmit()
    }
  }
}

// Removes and returns the message that follows the first `received`, if it has arrived.
pub fn Link.take_next(edit self, received: Size) -> Payload? { @inbox.swap_remove(received) }

pub fn Link.ack(self, received: Size, saved: Size) -> Message { @stamp(:ack(received, saved)) }

fn Link.stamp(self, content: Content) -> Message {
  Message { sender_generation: @generation, receiver_generation: @peer_generation, content }
}

pub fn Link.crash(edit self) {
  @acknowledged = @log_start
  @transmitted = @log_start
  @inbox.clear()
}

// This node has gone back to a checkpoint that had sent `sent` messages, so the rest never were.
pub fn Link.roll_back(edit self, sent: Size) {
  require @log_start <= sent <= @sent()

  @generation += 1
  while @sent() > sent { _ = @log.pop_back() }
  @acknowledged = min(@acknowledged, sent)
  @transmitted = @acknowledged
}

// The peer has gone back to a checkpoint that had received `received` messages. Replays the rest.
pub fn Link.follow_peer(edit self, generation: Size, received: Size) -> List<Message> {
  require generation > @peer_generation and @log_start <= received <= @sent()

  @peer_generation = generation
  @inbox.clear()  // The peer sends again whichever of these it hasn't undone.
  @forget_before(received)
  @acknowledged = received
  @retry()
}

// The peer never rolls back past its committed checkpoint, so it won't need these again.
fn Link.forget_before(edit self, saved: Size) {
  while @log_start < saved {
    _ = @log.pop_front() else panic("a peer saves only what was sent to it")
    @log_start += 1
  }
}
