// Tells whether a node is stalled: its retries only repeat themselves, so they can be skipped.
import ./cluster { Cluster, Reaction, Ticket }

// Whether a retry, and the answers to it, will change no node. If so, neither will the next, until
// something happens to the node that retried or to one that it sent to.
pub fn is_in_vain(edit cluster: Cluster, retry: Reaction) -> Bool {
  // A leader repeats itself too, but it counts its retries, and the last one ends its round.
  if cluster.nodes[retry.node].checkpoints.is_leading or not retry.events.is_empty() {
    return false
  }

  retry.tickets.all(ticket => changes_nothing(edit cluster, ticket))
}

// A packet that won't change its receiver can be delivered early, just to see the answers.
fn changes_nothing(edit cluster: Cluster, ticket: Ticket) -> Bool {
  packet = cluster.packets[ticket]
  if not cluster.nodes[packet.to].is_unmoved_by(packet.from, packet.body) { return false }
  answers = cluster.deliver(ticket).tickets
  are_in_vain = answers.all(answer => changes_nothing(edit cluster, answer))
  for answer in answers { cluster.drop_packet(answer) }
  are_in_vain
}
