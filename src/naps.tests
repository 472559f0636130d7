// These also use the helpers in src/simulation.tests.
import ./cluster { Packet }
import ./generated {
  MildPercent, Orders, Pause, busy_orders, script_of, script_with_and_without_cancels,
  steady_network,
}
import ./network { Delay, Percent }
import ./record { Ending }
import ./report

// --- When a retry is in vain

fn deliver_all(edit cluster: Cluster) {
  while cluster.packets.keys().first() is some(ticket) {
    _ = cluster.deliver(ticket)
    cluster.drop_packet(ticket)
  }
}

fn retries_in_vain(edit cluster: Cluster, id: NodeId) -> Bool {
  retry = cluster.apply(id, :retry_timer)
  is_in_vain(edit cluster, retry)
}

test "a sender whose packet was lost retries in vain only while its receiver is down" {
  var cluster = Cluster(2)
  _ = cluster.apply(1, :crash)
  _ = cluster.apply(0, :send(1, 70))
  deliver_all(edit cluster)
  expect retries_in_vain(edit cluster, 0)
  _ = cluster.apply(1, :restart)
  expect not retries_in_vain(edit cluster, 0)
}

test "none of a leader's retries is in vain, since it counts them" {
  var cluster = Cluster(2)
  _ = cluster.apply(1, :send(0, 70))
  deliver_all(edit cluster)
  _ = cluster.apply(1, :crash)
  _ = cluster.apply(0, :begin_checkpoint)
  while not cluster.nodes[0].is_running() { expect not retries_in_vain(edit cluster, 0) }
}

// --- When the packets of naps arrive

const short_period = 5

type Phase = Int where 1 <= it < short_period
type ArrivalStep = tick | tick_and_run_out | add(Phase) | remove(u8)

test "the first arrival is the one that a clock finds, going tick by tick" (
  steps: List<ArrivalStep>,
) {
  var arrivals = NapArrivals(short_period), added = List<Int>(), now = 0, first: Int? = none
  for step in steps {
    match step {
      :tick | :tick_and_run_out => {
        now += 1
        if step is :tick_and_run_out {
          arrivals.watch_from(now)
          first = none
        }

        if first is none and added.any(tick => (now - tick) % short_period == 0) { first = now }
      }
      :add(offset) => {
        added.push(now + offset)
        arrivals.add(now + offset)
      }
      :remove(at) => if not added.is_empty() { arrivals.remove(added.remove(at % added.size), now) }
    }

    expect first == if arrivals.first is some(tick) and tick <= now { tick } else { none }
  }
}

// --- A run with naps, against one without

test "naps change nothing that's reported" (orders: Orders) {
  (delay, stretch) = each((1, 1), (1, 7), (2, 1), (5, 25), (1_000_000, 10_000_000))
  planned = script_of(orders, u32(stretch))
  napping = run(planned, steady_network(u32(delay)))
  plain = run(planned, steady_network(u32(delay)), may_nap: false)
  expect report.render(napping, planned.names) == report.render(plain, planned.names)
}

// All that's due to happen, in order, if every nap ends now.
fn outlook(take simulation: Simulation) -> List<(Instant, Packet?)> {
  for id in 0..simulation.naps.size { simulation.wake(id) }
  var due = List<(Instant, Packet?)>()
  while simulation.timeline.queue.peek() is some(next) {
    packet: Packet? = if next.happening is :arrival(ticket, _) {
      simulation.cluster.packets[ticket]
    } else {
      none
    }

    due.push((next.at, packet))
    _ = simulation.timeline.advance()
  }

  due
}

// A timer or a packet that's out of place seldom shows in a report, so this looks at all of them.
fn expect_naps_change_nothing(planned: Script, delay: Delay) {
  var napping = Simulation(4, steady_network(delay))
  var plain = Simulation(4, steady_network(delay), may_nap: false)
  for line in planned.lines {
    napping.follow(line)
    plain.follow(line)
    expect outlook(napping) == outlook(plain)
  }
}

// The runs are compared only at lines, so this adds `filler` as a line at each of the first ticks.
fn expect_naps_change_nothing_at_each_tick(lines: [Str], filler: Str, delay: Delay = 1) {
  fillers = List.filled_by(35, tick => "{tick} {filler}").join("\n")
  expect_naps_change_nothing(script_from(lines + [fillers]), delay)
}

test "naps leave every timer and packet where it would have been" (orders: Orders) {
  expect_naps_change_nothing(script_of(orders, each(1, 3)), each(1, 2, 5))
}

test "naps leave every timer and packet where it would have been, for a fixed range of seeds" {
  var rng = random.new(each(0..600))
  orders = busy_orders(edit rng)
  expect_naps_change_nothing(script_of(orders, u32(1 + rng.below(3))), u32(1 + rng.below(2)))
}

test "naps leave every timer and packet where it would have been, with autosaves" {
  var rng = random.new(each(0..400))
  planned = script_with_and_without_cancels(u32(1 + rng.below(3)), edit rng)
  expect_naps_change_nothing(planned, u32(1 + rng.below(2)))
}

// While its leader is down, b retries to c and gets answers that change nothing.
test "a nap ends when the answers to its retries change" {
  tick = each(6..18)
  lines: List<Text> = if each(true, false) {
    save = each("checkpoint", "autosave 0")
    ["0 c send b hi", "0 c checkpoint", "6 c send b more", "{tick} c {save}"]
  } else {
    List.filled(200, Text("4 b send c hi")) + ["{tick} b crash 0"]
  }

  start = ["0 b send a hi", "5 a checkpoint", "5 a crash 99"]
  expect_naps_change_nothing_at_each_tick(start + [lines.join("\n")], "d work 1")
}

// b naps while its leader is down, and d naps because b is paused.
test "naps leave every timer and packet where it would have been, when a waiting member cancels" {
  tick = each(10..20)
  start = ["0 b send a hi", "5 a checkpoint", "5 a crash {each(17, 99)}", "6 d send b hi"]
  cancels = ["{tick} b cancel", "{tick + each(0..8)} b cancel"]
  expect_naps_change_nothing_at_each_tick(start[..] + cancels, "c work 1", each(1, 2))
}

// d naps because a is paused.
test "a leader's cancel ends the naps of the nodes that wait for it" {
  lines = held_up + ["10 d send a hi", "{each(20..30)} a cancel"]
  expect_naps_change_nothing_at_each_tick(lines, "b work 0")
}

test "naps leave every timer and packet where it would have been, when a crash breaks into a replay" (
  saved: Count,
  unsaved: Count,
) {
  set_time_limit(120s)
  expect_naps_change_nothing(interrupted_replay(saved, unsaved), 1)
}

// --- Long waits

// No drawn fault ends during the bystander's lines, which come long after the others. So whoever is
// still waiting then is held up, directly or not, by a node that's down.
test "nodes that wait out a crash cost nothing while the script carries on" (
  orders: Orders,
  seed: Int,
  pause: Pause,
  loss: MildPercent,
  repeats: Percent,
) {
  lines = script_of(orders, 10_000_000).lines
  var simulation = Simulation(5, Network { seed, max_delay: pause + 1, loss, repeats })
  for line in lines { simulation.follow(line) }
  var tick = (lines.last()?.tick else 0) + 5_000_000
  simulation.run_until(tick)
  for _ in 0..5 {
    before = simulation.timeline.scheduled_count
    simulation.follow(Line { tick, node: 4, command: :act(:work(1)) })
    tick += 250
    simulation.run_until(tick)
    expect simulation.timeline.scheduled_count == before + 1  // That's the bystander's own timer.
  }
}

type Periods = Int where 0 <= it <= 100_000

// A script can't name a tick or a length beyond 32 bits, so the longest delays get fewer periods.
fn long_wait(network: Network, periods: Periods, extra: u32) -> Int {
  period = network.retry_period()
  min(periods * period + extra % period, u32.max_value())
}

fn first_multiple_from(tick: Int, period: Int) -> Int { max(tick, 0).round_up(period) }

// From tick 0, a's rollback waits for b. Its checkpoint begins as soon as it has b's answer.
test "however long a node has waited, its first retry that can get through ends the wait" (
  seed: Int,
  delay: Delay,
  periods: Periods,
  extra: u32,
) {
  max_delay = each(delay, 1, 2, 5, 1000)
  min_delay = each(1, max_delay)
  network = Network { seed, min_delay, max_delay, loss: 0, repeats: 0 }

  // The message finds b down, so b can answer without rolling back too.
  back = 1 + max(long_wait(network, each(periods, 5000), extra), max_delay)
  input = """
    nodes a b
    0 b crash 2
    0 a send b hi
    0 a crash 0
    0 a checkpoint
    1 b crash {back - 1}
    """

  resumed = run(script.parse(input), network).attempts.values()[0].tick

  period = 2 * Int(max_delay) + 1
  earliest = first_multiple_from(back - max_delay, period) + 2 * Int(min_delay)
  latest = first_multiple_from(back - min_delay, period) + 2 * Int(max_delay)
  expect back < resumed and earliest <= resumed <= latest
}

// From tick 0, a waits for b to acknowledge. The tick at which it gives up shows when it retries.
test "however long a node has waited, it retries at the same ticks" (
  seed: Int,
  delay: u16,
  periods: Periods,
  extra: u32,
) {
  max_delay: Delay = each(u32(delay) + 1, 1, 2, 5, 1_000_000)
  network = Network { seed, max_delay, loss: 0, repeats: each(0, 50) }
  asked = max_delay + long_wait(network, each(periods, 5000), extra) / 2
  input = "nodes a b\n0 b send a hi\n0 b crash 4294967295\n0 a send b hi\n{asked} a checkpoint"
  ending = run(script.parse(input), network).attempts.values()[0].ending

  period = 2 * Int(max_delay) + 1
  expect ending == Ending { tick: (asked / period + 9) * period, outcome: :timed_out([1]) }
}

test "the longest crash doesn't make a run hang" {
  record = play(["0 b crash 4294967295", "1 a send b hi", "1 a send b again"])
  expect record.nodes.map(node => node.steps) == [2, 2, 0, 0]
}

test "a member that restarts while its leader is down for the longest time doesn't make a run hang" {
  heard = ["0 b send a hi", "0 b send c hi", "5 a checkpoint", "5 a crash 4294967295"]

  // a loses the replayed message again, when b hears the verdict and undoes it.
  expect losses(play(heard + ["9 b crash 1"])) == [(0, 1), (1, 2), (0, 1), (2, 1)]
}
