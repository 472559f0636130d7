fn deliver_all(edit cluster: Cluster) {
  while cluster.packets.keys().first() is some(ticket) {
    _ = cluster.deliver(ticket)
    cluster.drop_packet(ticket)
  }
}

test "a sender whose packet was lost is stalled only while its receiver is down" {
  var cluster = Cluster(2)
  _ = cluster.apply(1, :crash)
  _ = cluster.apply(0, :send(1, 70))
  deliver_all(edit cluster)
  expect is_stalled(cluster)
  _ = cluster.apply(1, :restart)
  expect not is_stalled(cluster)
}

test "a late request that will draw a node in isn't a stall, though nobody retries" {
  var cluster = Cluster(2)
  _ = cluster.apply(1, :send(0, 70))
  deliver_all(edit cluster)
  _ = cluster.apply(0, :begin_checkpoint)
  while not cluster.nodes[0].is_running() { _ = cluster.apply(0, :retry_timer) }
  expect not is_stalled(cluster)
}
