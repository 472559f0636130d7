import ./state { NodeId }

fn deliver_all(edit cluster: Cluster) {
  while cluster.packets.keys().first() is some(ticket) {
    _ = cluster.deliver(ticket)
    cluster.drop_packet(ticket)
  }
}

fn retries_in_vain(edit cluster: Cluster, id: NodeId) -> Bool {
  retry = cluster.apply(id, :retry_timer)
  is_in_vain(edit cluster, retry)
}

test "a sender whose packet was lost retries in vain only while its receiver is down" {
  var cluster = Cluster(2)
  _ = cluster.apply(1, :crash)
  _ = cluster.apply(0, :send(1, 70))
  deliver_all(edit cluster)
  expect retries_in_vain(edit cluster, 0)
  _ = cluster.apply(1, :restart)
  expect not retries_in_vain(edit cluster, 0)
}

test "none of a leader's retries is in vain, since it counts them" {
  var cluster = Cluster(2)
  _ = cluster.apply(1, :send(0, 70))
  deliver_all(edit cluster)
  _ = cluster.apply(1, :crash)
  _ = cluster.apply(0, :begin_checkpoint)
  while not cluster.nodes[0].is_running() { expect not retries_in_vain(edit cluster, 0) }
}
