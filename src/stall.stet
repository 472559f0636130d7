// Tells whether a cluster is stalled: its nodes will only repeat themselves, until a fault ends or
// one of them is given something new to do.
import ./cluster { Cluster, Packet, Reaction }

// It finds out on a copy, whose network loses nothing. A node that waits says what for at each
// retry, so if any gets further, it has an event to report or its next retry is different.
pub fn is_stalled(cluster: Cluster) -> Bool {
  // A leader repeats itself too, but only until it gives up.
  if cluster.nodes.any(node => node.checkpoints.is_leading) { return false }
  var trial = copy cluster
  first = retry_quietly(edit trial) else return false
  second = retry_quietly(edit trial) else return false
  first == second
}

// Has every node retry, and delivers all packets and the answers to them. Returns what the retries
// sent, or none if a node reports an event.
fn retry_quietly(edit cluster: Cluster) -> List<Packet>? {
  var retries = List<Packet>()
  for id in 0..cluster.nodes.size {
    reaction = cluster.apply(id, :retry_timer)
    if not reaction.events.is_empty() { return none }
    for ticket in reaction.tickets { retries.push(cluster.packets[ticket]) }
  }

  while not cluster.packets.is_empty() {
    for ticket in cluster.packets.keys() {
      if not cluster.deliver(ticket).events.is_empty() { return none }
      cluster.drop_packet(ticket)
    }
  }

  retries
}

// Whether a retry will change no node. If so, neither will the next, until something happens to the
// node that retried or to one that it sent to.
pub fn is_in_vain(cluster: Cluster, retry: Reaction) -> Bool {
  retry.events.is_empty()
    and retry.tickets.all(ticket => changes_nothing(cluster, cluster.packets[ticket]))
}

fn changes_nothing(cluster: Cluster, packet: Packet) -> Bool {
  // Until a leader has decided, it counts the answers to requests, and its own retries too.
  if packet.body is :checkpoint(:request(round, _)) {
    if not cluster.nodes[round.leader].checkpoints.has_decided(round.number) { return false }
  }

  cluster.nodes[packet.to].is_unmoved_by(packet.from, packet.body)
}

// Whether a packet may change how its receiver treats other nodes' retries. A link's packet bears
// only on its own link.
pub fn may_end_stalls(cluster: Cluster, packet: Packet) -> Bool {
  packet.body is not :link(_)
    and not cluster.nodes[packet.to].is_unmoved_by(packet.from, packet.body)
}
