// Tells whether a cluster is stalled: its nodes will only repeat themselves, until a fault ends or
// one of them is given something new to do.
import ./cluster { Cluster, Packet }

// It finds out on a copy, whose network loses nothing. A node that waits says what for at each
// retry, so if any gets further, it has an event to report or its next retry is different.
pub fn is_stalled(cluster: Cluster) -> Bool {
  // A leader repeats itself too, but only until it gives up.
  if cluster.nodes.any(node => node.checkpoints.is_leading) { return false }
  var trial = copy cluster
  first = retry_quietly(edit trial) else return false
  second = retry_quietly(edit trial) else return false
  first == second
}

// Has every node retry, and delivers all packets and the answers to them. Returns what the retries
// sent, or none if a node reports an event.
fn retry_quietly(edit cluster: Cluster) -> List<Packet>? {
  var retries = List<Packet>()
  for id in 0..cluster.nodes.size {
    reaction = cluster.apply(id, :retry_timer)
    if not reaction.events.is_empty() { return none }
    for ticket in reaction.tickets { retries.push(cluster.packets[ticket]) }
  }

  while not cluster.packets.is_empty() {
    for ticket in cluster.packets.keys() {
      if not cluster.deliver(ticket).events.is_empty() { return none }
      cluster.drop_packet(ticket)
    }
  }

  retries
}
