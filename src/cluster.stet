// The nodes, and the packets on their way between them. Whoever drives a Cluster decides what
// happens next, and may deliver a packet late, many times or never, but can't make one up.
import ./agreement
import ./checkpoint { Checkpoints }
import ./consistency
import ./ends
import ./link { Payload }
import ./node { Body, Event, Input, Node, Output }
import ./state { NodeId }
import ./steps

part proofs/cluster

pub data Packet { from: NodeId, to: NodeId, body: Body }

// Names a packet that has been sent.
pub type Ticket = Size

// What one node did in response to an input or a packet.
pub data Reaction { node: NodeId, tickets: List<Ticket>, events: List<Event> }

pub type Cluster {
  pub readonly nodes: List<Node>,
  pub readonly packets: Map<Ticket, Packet> = Map(),
  next_ticket: Ticket = 0,
}
  // Rule 1: the committed checkpoints never show a message as received that was not yet sent.
  claim consistency.is_consistent(checkpoints_of(@nodes))
  // They're the very same messages, too, and not undone ones whose numbers were used again.
  claim every sender in 0..@nodes.size {
    every receiver in 0..@nodes.size {
      saved_receipts(@nodes, receiver, sender).is_prefix_of(saved_sends(@nodes, sender, receiver))
    }
  }

  // Rule 4: a committed checkpoint stays usable, since each message that it hasn't received is
  // still in its sender's log, to be replayed.
  claim every sender in 0..@nodes.size {
    every receiver in 0..@nodes.size {
      @nodes[sender].link_to(receiver).log_start <= saved_receipts(@nodes, receiver, sender).size
    }
  }

  // Rule 5: what a running node has sent is received once and in order, as far as it's received.
  claim every sender in 0..@nodes.size {
    every receiver in 0..@nodes.size {
      if @nodes[sender].is_running() {
        @nodes[receiver].link_to(sender).heard.is_prefix_of(@nodes[sender].link_to(receiver).said)
      }
    }
  }

  // These are what keep that true.
  claim consistency.is_sound(checkpoints_of(@nodes))
  claim every node in @nodes { node.is_well_formed() }
  claim are_harmless(checkpoints_of(@nodes), @packets)
  claim holds_only_real_notices(@nodes)
  claim agreement.all_agree(@nodes) and mislead_no_link(@nodes, @packets)

// The messages to `peer` that are in a node's committed checkpoint, in order.
spec fn saved_sends(nodes: [Node], id: NodeId, peer: NodeId) -> [Payload] {
  require id < nodes.size

  count = consistency.committed_of(checkpoints_of(nodes), id).sent.of(peer)
  nodes[id].link_to(peer).said.first_items(count)
}

// The same for the messages from `peer`.
spec fn saved_receipts(nodes: [Node], id: NodeId, peer: NodeId) -> [Payload] {
  require id < nodes.size

  count = consistency.committed_of(checkpoints_of(nodes), id).received.of(peer)
  nodes[id].link_to(peer).heard.first_items(count)
}

// Every message that was in a committed checkpoint is still in that node's committed checkpoint.
spec fn keeps_saved_messages(before: [Node], after: [Node]) -> Bool {
  after.size == before.size and every id in 0..before.size {
    every peer: NodeId {
      saved_sends(before, id, peer).is_prefix_of(saved_sends(after, id, peer))
        and saved_receipts(before, id, peer).is_prefix_of(saved_receipts(after, id, peer))
    }
  }
}

// Rule 3: a node loses no step, unless it has crashed, or has heard more from some node than that
// node has now sent to it.
spec fn loses_only_what_it_must(before: [Node], after: [Node], crashing: NodeId?) -> Bool {
  after.size == before.size and every id in 0..before.size {
    after[id].live.steps >= before[id].live.steps
      or crashing == id
      or before[id].has_crashed()
      or any sender in 0..before.size {
        before[id].link_to(sender).heard.size > before[sender].link_to(id).said.size
      }
  }
}

spec fn mislead_no_link(nodes: [Node], packets: Map<Ticket, Packet>) -> Bool {
  every _, packet in packets {
    agreement.is_harmless_among(nodes, packet.from, packet.to, packet.body)
  }
}

spec fn holds_only_real_notices(nodes: [Node]) -> Bool {
  every node in nodes {
    every peer: NodeId { peer < nodes.size or node.end(peer).held is none }
  }
}

spec fn checkpoints_of(nodes: [Node]) -> [Checkpoints] { nodes.map(node => node.checkpoints) }

spec fn are_harmless(all: [Checkpoints], packets: Map<Ticket, Packet>) -> Bool {
  every _, packet in packets {
    if packet.body is :checkpoint(message, _) {
      consistency.is_harmless(all, packet.from, packet.to, message)
    }
  }
}

pub fn Cluster.new(size: Size) -> Cluster {
  Cluster { nodes: List.filled_by(size, id => Node(id)) }
}

pub fn Cluster.apply(edit self, id: NodeId, input: Input) -> Reaction {
  // Rule 4: no crash, restart, timeout, cancel or full disk changes any node's committed
  // checkpoint. A round that needs only its leader commits as it begins, and changes only the
  // leader's.
  claim if input is :begin_checkpoint and (old @nodes)[id].can_commit_alone() {
    consistency.commits_alone(
      checkpoints_of(old @nodes),
      checkpoints_of(@nodes),
      id,
      (old @nodes)[id].live,
    )
  } else {
    consistency.has_same_checkpoints(checkpoints_of(old @nodes), checkpoints_of(@nodes))
  }

  claim keeps_saved_messages(old @nodes, @nodes)
  claim loses_only_what_it_must(old @nodes, @nodes, if input is :crash { id } else { none })

  spec before = checkpoints_of(@nodes)
  output = @nodes[id].apply(input)
  proof step_keeps_rules(before, checkpoints_of(@nodes), @packets, id, id, none)
  proof consistency.own_step_keeps_others(before, checkpoints_of(@nodes), id)
  proof step_keeps_messages(old @nodes, @nodes, @packets, id, id, none)
  proof step_keeps_saved(old @nodes, @nodes, id, id, none)
  proof only_the_undone_are_affected(old @nodes, id, id, none)

  @post(id, output)
}

// The packet stays in the network until it's dropped.
pub fn Cluster.deliver(edit self, ticket: Ticket) -> Reaction {
  // Rule 4: only a yes to a leader changes a committed checkpoint, and then it changes all of its
  // members' at once. A refusal, a cancel or a verdict changes none.
  claim consistency.has_same_checkpoints(checkpoints_of(old @nodes), checkpoints_of(@nodes))
    or ((old @packets).get(ticket) is some(answer)
      and answer.body is :checkpoint(:offer(_, _) | :already_saved(_, _, _), _)
      and consistency.commit_together(
        checkpoints_of(old @nodes),
        checkpoints_of(@nodes),
        answer.to,
      ))
  claim keeps_saved_messages(old @nodes, @nodes)
  claim loses_only_what_it_must(old @nodes, @nodes, none)

  packet = @packets.get(ticket) else panic("a ticket isn't used after it's dropped")
  spec before = checkpoints_of(@nodes)
  spec heard: checkpoint.Message? = if packet.body is :checkpoint(message, _) {
    message
  } else {
    none
  }

  output = @nodes[packet.to].handle(packet.from, packet.body)
  proof step_keeps_rules(before, checkpoints_of(@nodes), @packets, packet.to, packet.from, heard)
  proof step_keeps_messages(old @nodes, @nodes, @packets, packet.to, packet.from, packet.body)
  proof {
    if heard is some(message) {
      consistency.response_is_all_or_nothing(
        before,
        checkpoints_of(@nodes),
        packet.to,
        packet.from,
        message,
      )
    }
  }

  proof step_keeps_saved(old @nodes, @nodes, packet.to, packet.from, packet.body)
  proof only_the_undone_are_affected(old @nodes, packet.to, packet.from, packet.body)

  @post(packet.to, output)
}

pub fn Cluster.drop_packet(edit self, ticket: Ticket) { _ = @packets.swap_remove(ticket) }

fn Cluster.post(edit self, id: NodeId, output: Output) -> Reaction {
  proved require id < @nodes.size and @nodes[id].vouches_for(output)
  claim identical(@nodes, old @nodes)

  var tickets = List<Ticket>()
  for (to, body) in output.messages {
    @packets[@next_ticket] = Packet { from: id, to, body }
    tickets.push(@next_ticket)
    @next_ticket += 1
  }

  Reaction { node: id, tickets, events: output.events }
}
