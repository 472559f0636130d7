fn deliver_all(edit cluster: Cluster) {
  while cluster.packets.keys().first() is some(ticket) {
    _ = cluster.deliver(ticket)
    cluster.drop_packet(ticket)
  }
}

fn retries_in_vain(edit cluster: Cluster, id: NodeId) -> Bool {
  retry = cluster.apply(id, :retry_timer)
  is_in_vain(edit cluster, retry)
}

test "a sender whose packet was lost retries in vain only while its receiver is down" {
  var cluster = Cluster(2)
  _ = cluster.apply(1, :crash)
  _ = cluster.apply(0, :send(1, 70))
  deliver_all(edit cluster)
  expect retries_in_vain(edit cluster, 0)
  _ = cluster.apply(1, :restart)
  expect not retries_in_vain(edit cluster, 0)
}

test "none of a leader's retries is in vain, since it counts them" {
  var cluster = Cluster(2)
  _ = cluster.apply(1, :send(0, 70))
  deliver_all(edit cluster)
  _ = cluster.apply(1, :crash)
  _ = cluster.apply(0, :begin_checkpoint)
  while not cluster.nodes[0].is_running() { expect not retries_in_vain(edit cluster, 0) }
}

const short_period = 5

type Phase = Int where 1 <= it < short_period
type ArrivalStep = tick | tick_and_run_out | add(Phase) | remove(u8)

test "the first arrival is the one that a clock finds, going tick by tick" (
  steps: List<ArrivalStep>,
) {
  var arrivals = NapArrivals(short_period), added = List<Int>(), now = 0, first: Int? = none
  for step in steps {
    match step {
      :tick | :tick_and_run_out => {
        now += 1
        if step is :tick_and_run_out {
          arrivals.watch_from(now)
          first = none
        }

        if first is none and added.any(tick => (now - tick) % short_period == 0) { first = now }
      }
      :add(offset) => {
        added.push(now + offset)
        arrivals.add(now + offset)
      }
      :remove(at) => if not added.is_empty() { arrivals.remove(added.remove(at % added.size), now) }
    }

    expect first == if arrivals.first is some(tick) and tick <= now { tick } else { none }
  }
}
