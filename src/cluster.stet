// The nodes, and the packets on their way between them. Whoever drives a Cluster decides what
// happens next, and may deliver a packet late, many times or never, but can't make one up.
import ./node { Body, Event, Input, Node, Output }
import ./state { NodeId }

pub data Packet { from: NodeId, to: NodeId, body: Body }

// Names a packet that has been sent.
pub type Ticket = Size

// What one node did in response to an input or a packet.
pub data Reaction { node: NodeId, tickets: List<Ticket>, events: List<Event> }

pub type Cluster {
  pub readonly nodes: List<Node>,
  pub readonly packets: Map<Ticket, Packet> = Map(),
  next_ticket: Ticket = 0,
}

pub fn Cluster.new(size: Size) -> Cluster {
  Cluster { nodes: List.filled_by(size, id => Node(id)) }
}

pub fn Cluster.apply(edit self, id: NodeId, input: Input) -> Reaction {
  output = @nodes[id].apply(input)
  @post(id, output)
}

// The packet stays in the network until it's dropped.
pub fn Cluster.deliver(edit self, ticket: Ticket) -> Reaction {
  packet = @packets.get(ticket) else panic("a ticket isn't used after it's dropped")
  output = @nodes[packet.to].handle(packet.from, packet.body)
  @post(packet.to, output)
}

pub fn Cluster.drop_packet(edit self, ticket: Ticket) { _ = @packets.swap_remove(ticket) }

fn Cluster.post(edit self, id: NodeId, take output: Output) -> Reaction {
  var tickets = List<Ticket>()
  for (to, body) in take output.messages {
    @packets[@next_ticket] = Packet { from: id, to, body }
    tickets.push(@next_ticket)
    @next_ticket += 1
  }

  Reaction { node: id, tickets, events: output.events }
}
