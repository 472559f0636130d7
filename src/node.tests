import random
import ./cluster { Cluster, Ticket }
import ./simulation

test "work is counted exactly, however many steps came before" (earlier: Size, units: u32) {
  start = each(earlier, Size.largest())
  var node = Node(0)
  node.live.steps = start
  _ = node.apply(:work(units))
  expect node.live.steps == i128(start) + units
}

// A Link has no `==`, because of its fields for proofs.
fn expect_same(a: Node, b: Node) {
  expect a.checkpoints == b.checkpoints and a.live == b.live and a.mode == b.mode
  expect a.awaited == b.awaited and a.contacts == b.contacts and a.held_notices == b.held_notices
  expect a.links.keys() == b.links.keys()
  for peer, link in a.links {
    other = b.links[peer]
    expect link.generation == other.generation and link.peer_generation == other.peer_generation
    expect link.log_start == other.log_start and link.acknowledged == other.acknowledged
    expect link.inbox == other.inbox
  }
}

// Delivers these packets and the answers to them, which must leave every node as it is.
fn expect_no_effect(edit cluster: Cluster, tickets: [Ticket]) {
  for ticket in tickets {
    before = cluster.nodes[cluster.packets[ticket].to]
    reaction = cluster.deliver(ticket)
    expect reaction.events.is_empty()
    expect_same(cluster.nodes[reaction.node], before)
    expect_no_effect(edit cluster, reaction.tickets)
  }
}

fn take_random_step(edit cluster: Cluster, edit rng: random.Rng) {
  id = rng.below(4)
  is_running = cluster.nodes[id].is_running()
  match rng.below(30) {
    0..=3 if is_running => _ = cluster.apply(id, :send((id + 1 + rng.below(3)) % 4, 70))
    4 if is_running => _ = cluster.apply(id, :begin_checkpoint)
    5 => _ = cluster.apply(id, :retry_timer)
    6 => _ = cluster.apply(id, :disk(rng.below(3) > 0))
    7..=8 => _ = cluster.apply(id, if rng.below(4) == 0 { :crash } else { :restart })
    9 => _ = cluster.apply(id, :cancel_checkpoint)
    else => if rng.choice(cluster.packets.keys()) is some(ticket) {
      if rng.below(10) > 0 { _ = cluster.deliver(ticket) }
      cluster.drop_packet(ticket)
    }
  }
}

test "a retry that's said to be in vain changes no node" (seed: Int) {
  var cluster = Cluster(4), rng = random.new(seed)
  for _ in 0..500 {
    take_random_step(edit cluster, edit rng)
    var trial = copy cluster
    retry = trial.apply(rng.below(4), :retry_timer)
    if simulation.is_in_vain(edit trial, retry) { expect_no_effect(edit trial, retry.tickets) }
  }
}
