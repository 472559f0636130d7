// The rules that each node follows. A node sees only its own state and the inputs that it's given,
// and answers with packets to send. It has no clock, and no view of the others.
import ./checkpoint { Checkpoints }
import ./link { Link, Payload }
import ./state { NodeId, State }

pub type Body = link(link.Message) | checkpoint(checkpoint.Message)

pub data Packet { from: NodeId, to: NodeId, body: Body }

// All that can happen to a node, apart from a packet arriving. It must be running for the first
// three, which are its own doing.
pub type Input =
  | work(units: u32)
  | send(to: NodeId, payload: Payload)
  | begin_checkpoint
  | retry_timer
  | disk(has_space: Bool)

// What a node tells whoever watches the run. No other node sees these.
pub type Event = received(from: NodeId, payload: Payload) | checkpoint(checkpoint.Event)

pub data Output { packets: List<Packet> = [], events: List<Event> = [] }

pub type Node {
  pub readonly checkpoints: Checkpoints,
  pub readonly live: State = State {},
  links: Map<NodeId, Link> = Map(),
  has_space: Bool = true,
}

pub fn Node.new(id: NodeId) -> Node { Node { checkpoints: Checkpoints(id) } }

// A node pauses while it's in a round, so that its tentative checkpoint stays its current state.
pub fn Node.is_running(self) -> Bool { @checkpoints.tentative is none }

// Whether the node is waiting for an answer, and so needs its retry timer.
pub fn Node.is_waiting(self) -> Bool {
  not @is_running() or @links.any((_, link) => link.is_waiting())
}

pub fn Node.apply(edit self, input: Input) -> Output {
  require @is_running() or input is not :work(_) | :send(_, _) | :begin_checkpoint

  was_running = @is_running()
  var out = Output {}
  match input {
    :work(units) => @count_action(units)
    :send(to, payload) => @send(to, payload, edit out)
    :begin_checkpoint => @post_checkpoint(@checkpoints.begin(@live, @has_space), edit out)
    :retry_timer => @retry(edit out)
    :disk(has_space) => @has_space = has_space
  }

  if not was_running { @receive_all(edit out) }
  out
}

pub fn Node.handle(edit self, from: NodeId, body: Body) -> Output {
  was_running = @is_running()
  var out = Output {}
  match body {
    :link(message) => @handle_link(from, message, edit out)
    :checkpoint(message) =>
      @post_checkpoint(@checkpoints.handle(from, message, @live, @has_space), edit out)
  }

  if not was_running { @receive_all(edit out) }
  out
}

fn Node.link(edit self, peer: NodeId) -> edit Link { @links.get_or_insert(peer, Link()) }

fn Node.count_action(edit self, steps: u32) {
  @live.actions += 1
  @live.steps += steps
}

fn Node.send(edit self, to: NodeId, payload: Payload, edit out: Output) {
  @count_action(1)
  @live.sent.set(to, @live.sent.of(to) + 1)
  @post_link(to, @link(to).send(payload), edit out)
}

fn Node.retry(edit self, edit out: Output) {
  for peer in @links.keys() { @post_link(peer, @link(peer).retry(), edit out) }
  @post_checkpoint(@checkpoints.retry(), edit out)
}

// How many of a peer's messages are in the committed checkpoint.
fn Node.saved_from(self, peer: NodeId) -> Size { @checkpoints.committed.received.of(peer) }

fn Node.handle_link(edit self, from: NodeId, message: link.Message, edit out: Output) {
  received = @live.received.of(from)
  saved = @saved_from(from)
  @post_link(from, @link(from).handle(message, received, saved), edit out)
  @receive_from(from, edit out)
}

// Receives the messages that arrived during a pause, if that's over.
fn Node.receive_all(edit self, edit out: Output) {
  if not @is_running() { return }
  for peer in @links.keys() { @receive_from(peer, edit out) }
}

fn Node.receive_from(edit self, peer: NodeId, edit out: Output) {
  if not @is_running() { return }
  before = @live.received.of(peer)
  var received = before
  while @link(peer).take_next(received) is some(payload) {
    received += 1
    out.events.push(:received(peer, payload))
  }

  if received == before { return }
  @live.received.set(peer, received)
  @live.steps += received - before
  saved = @saved_from(peer)
  @post_link(peer, [@link(peer).ack(received, saved)], edit out)
}

fn Node.post_link(self, to: NodeId, messages: [link.Message], edit out: Output) {
  for message in messages {
    out.packets.push(Packet { from: @checkpoints.id, to, body: :link(message) })
  }
}

fn Node.post_checkpoint(self, output: checkpoint.Output, edit out: Output) {
  for (to, message) in output.messages {
    out.packets.push(Packet { from: @checkpoints.id, to, body: :checkpoint(message) })
  }

  for event in output.events { out.events.push(:checkpoint(event)) }
}
