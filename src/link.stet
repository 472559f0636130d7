// One node's end of its connection to another. It delivers messages once and in order, over a
// network that loses, repeats and reorders packets, and keeps what it sent until the peer has saved
// it in a checkpoint.

// The most messages that are on their way at once, so that a retry stays cheap when a peer is down.
const window = 32

// What a message says. The protocol never looks inside.
pub type Payload = Int

// A link's messages are numbered from 0.
pub type Message = data(number: Size, payload: Payload) | ack(received: Size, saved: Size)

pub type Link {
  log: Deque<Payload> = Deque(),
  log_start: Size = 0,  // The number of the first message in the log.
  acknowledged: Size = 0,
  transmitted: Size = 0,
  inbox: Map<Size, Payload> = Map(),  // Messages that came early, or while the node was paused.
}

pub fn Link.new() -> Link { Link {} }

fn Link.sent(self) -> Size { @log_start + @log.size }

pub fn Link.is_waiting(self) -> Bool { @acknowledged < @sent() }

pub fn Link.send(edit self, payload: Payload) -> List<Message> {
  @log.push_back(payload)
  @transmit()
}

// Sends the unacknowledged messages again.
pub fn Link.retry(edit self) -> List<Message> {
  @transmitted = @acknowledged
  @transmit()
}

fn Link.transmit(edit self) -> List<Message> {
  var messages = List<Message>()
  while @transmitted < min(@sent(), @acknowledged + window) {
    messages.push(:data(@transmitted, @log[@transmitted - @log_start]))
    @transmitted += 1
  }

  messages
}

// Handles a packet from the peer, and returns the replies. The node has `received` of the peer's
// messages, and `saved` of those are in its committed checkpoint.
pub fn Link.handle(edit self, message: Message, received: Size, saved: Size) -> List<Message> {
  match message {
    :data(number, _) if number < received => [@ack(received, saved)]
    :data(number, payload) => {
      @inbox[number] = payload
      []
    }
    :ack(peer_received, peer_saved) => {
      @acknowledged = max(@acknowledged, peer_received)
      @transmitted = max(@transmitted, peer_received)
      @forget_before(peer_saved)
      @transmit()
    }
  }
}

// Removes and returns the message that follows the first `received`, if it has arrived.
pub fn Link.take_next(edit self, received: Size) -> Payload? { @inbox.swap_remove(received) }

pub fn Link.ack(self, received: Size, saved: Size) -> Message { :ack(received, saved) }

// The peer never rolls back past its committed checkpoint, so it won't need these again.
fn Link.forget_before(edit self, saved: Size) {
  while @log_start < saved {
    _ = @log.pop_front() else panic("a peer saves only what was sent to it")
    @log_start += 1
  }
}
