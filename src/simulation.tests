// Tests of whole runs, by subject. Those of autosaves are in src/alarms.tests, and those of naps in
// src/naps.tests.
import ./checkpoint { Outcome, Round }
import ./generated {
  MildPercent, Orders, Pause, canceling_script, random_network, script_of, steady_network,
}
import ./network { Percent }
import ./record { Ending }
import ./report
import ./state { Steps }

// --- Helpers that several subjects share

// The nodes are a, b, c and d, which are 0 to 3.
fn script_from(lines: [Str]) -> Script { script.parse("nodes a b c d\n{lines.join("\n")}") }

// Every packet takes one tick.
fn play(lines: [Str]) -> Record { run(script_from(lines), steady_network(1)) }

fn endings(record: Record) -> List<(Int, Outcome)> {
  record.attempts.values().map(attempt => {
    ending = attempt.ending else panic("every round ends")
    (ending.tick, ending.outcome)
  })
}

fn outcomes(record: Record) -> List<Outcome> { endings(record).map(ending => ending.1) }

fn losses(record: Record) -> List<(NodeId, Steps)> {
  record.rollbacks.values().flat_map(crash => crash.losses.map(loss => (loss.node, loss.steps)))
}

fn replays(record: Record) -> List<Text> {
  record.rollbacks.values()
    .flat_map(crash => crash.replays.map(sent => record.messages[sent].label))
}

fn paused_ticks(record: Record) -> List<Int> { record.nodes.map(node => node.paused_ticks) }

fn expect_nothing_is_lost(planned: Script, network: Network) {
  record = run(planned, network)
  autosaves = record.attempts.count((_, attempt) => attempt.autosave_try is not none)
  expect outcomes(record).size - autosaves
    == planned.lines.count(line => line.command is :checkpoint)
  expect autosaves == 0 or planned.lines.any(line => line.command is :autosave(_))

  var steps = [0; 4], labels = Map<(NodeId, NodeId), List<Text>>()
  for line in planned.lines {
    if line.command is :act(:work(units)) { steps[line.node] += units }
    if line.command is :act(:send(to, label)) {
      steps[line.node] += 1
      steps[to] += 1
      labels.get_or_insert((line.node, to), []).push(label)
    }
  }

  var heard = Map<(NodeId, NodeId), List<Text>>()
  for id, progress in record.nodes {
    expect progress.steps == steps[id]
    for payload in progress.receipts {
      message = record.messages[payload]
      heard.get_or_insert((message.from, id), []).push(message.label)
    }
  }

  expect heard == labels
}

// --- Checkpoints and rollbacks

test "a crash undoes its receivers' steps, and its senders replay" {
  record = play(["0 a send b in", "5 b work 3", "5 b send c out", "5 d work 9", "20 b crash 5"])
  expect losses(record) == [(1, 5), (2, 1)] and replays(record) == ["in"]
  expect record.nodes.map(node => node.steps) == [1, 5, 1, 9]
}

test "a message that was on its way at the checkpoint is replayed from the restored log" {
  record = play(["0 a send b hi", "0 a checkpoint", "9 a crash 5", "9 b crash 5"])
  expect losses(record) == [(0, 0), (1, 1)] and replays(record) == ["hi"]
}

test "a crash after a failed attempt goes back to the checkpoint before it" {
  record = play([
    "0 a work 7",
    "0 a checkpoint",
    "1 b send a hi",
    "5 b disk-full 10",
    "5 a checkpoint",
    "20 a crash 1",
  ])

  expect outcomes(record) == [:committed, :refused(1, :no_space)] and losses(record) == [(0, 1)]
}

test "a member that crashes before the verdict restores the checkpoint that was committed" {
  record = play(["0 b send a hi", "5 a checkpoint", "6 b crash 50"])
  expect outcomes(record) == [:committed] and losses(record) == [(1, 0)]
}

test "a checkpoint can't keep a message whose sending a crash has undone" {
  quick = play(["0 b send a hi", "5 b crash 1", "5 a checkpoint"])
  slow = play(["0 b send a hi", "5 b crash 99", "5 a checkpoint"])
  expect outcomes(quick) == [:refused(1, :undone)] and outcomes(slow) == [:timed_out([1])]
  expect losses(quick) == [(1, 1), (0, 1)] and losses(slow) == losses(quick)
}

test "a stranger that's down holds up neither a checkpoint nor a rollback" {
  record = play(["0 d crash 999", "0 a send b hi", "5 a crash 1", "30 b checkpoint"])
  expect record.attempts.values()[0].ending is some(end) and end.tick == 32
}

test "after a checkpoint, a rollback doesn't wait for the nodes that were heard from before it" {
  record =
    play(["0 b send a hi", "5 a checkpoint", "20 b crash 999", "20 a crash 1", "30 a checkpoint"])
  expect record.attempts.values().map(attempt => attempt.tick) == [5, 30]
}

test "a rollback doesn't wait for the round that an unaffected neighbor is in" {
  stuck = ["0 b send a hi", "0 d send b hi", "5 d crash 999", "5 b checkpoint"]
  record = play(stuck + ["6 a crash 1", "7 a disk-full 99", "7 a checkpoint"])
  expect record.attempts.values().map(attempt => attempt.tick) == [5, 9]
}

// a leads from tick 5 to 6, and rolls back from 55 to 57. b saves at 6, and is down from 10 to 30.
// At 56 it replays its message, and then hears the verdict and undoes it. So a rolls back again
// from 57 to 61, and b ends its rollback at 60.
test "a wait for a verdict or a rollback is a pause, apart from the time spent down" {
  record = play(["0 b send a hi", "5 a checkpoint", "6 a crash 49", "10 b crash 20"])
  expect paused_ticks(record) == [1 + 2 + 4, 4 + 30, 0, 0]
}

test "a run ends as it would have with no crash and no lost packet, however long its faults last" (
  orders: Orders,
  seed: Int,
  pause: Pause,
  loss: MildPercent,
  repeats: Percent,
) {
  planned = script_of(orders, each(1, 10_000_000))
  expect_nothing_is_lost(planned, Network { seed, max_delay: pause + 1, loss, repeats })
}

// --- Faults, and the order of things within a tick

test "a node stays down until the last of its overlapping crashes is over" {
  record = play(["0 a crash 50", "1 a crash 5", "2 a checkpoint"])
  expect record.rollbacks.size == 1 and record.attempts.values()[0].tick == 50
}

test "a disk stays full until the last of its overlapping lines is over" {
  lines = each(["0 a disk-full 50", "1 a disk-full 5"], ["0 a disk-full 5", "1 a disk-full 49"])
  record = play(lines + ["49 a checkpoint", "50 a checkpoint"])
  expect outcomes(record) == [:refused(0, :no_space), :committed]
}

test "a checkpoint that waited for a restart finds the space that came back in the same tick" {
  faults = each(["0 a crash 5", "0 a disk-full 5"], ["0 a disk-full 5", "0 a crash 5"])
  expect outcomes(play(faults + ["1 a checkpoint"])) == [:committed]
}

test "a request that arrives in the tick that a disk has space again isn't refused" {
  expect outcomes(play(["0 b send a hi", "5 a checkpoint", "5 b disk-full 1"])) == [:committed]
}

test "a checkpoint that had to wait saves the lines before it, and not those after" {
  pause = each(["5 a crash 10"], ["0 b send a hi", "5 b crash 1", "5 a checkpoint"])
  waiting = ["5 a work 7", "5 a send c out", "5 a checkpoint", "5 a work 100"]
  record = play(pause + waiting + ["99 a crash 1"])
  expect losses(record).last() == (0, if pause.size == 1 { 100 } else { 101 })
}

test "retries in one tick go in the order of the `nodes` line, and ahead of new packets" {
  waiting = ["0 d crash 9", "0 c send d third", "0 b send d second"]
  expect replays(play(waiting + ["9 a send d new", "20 d crash 1"])) == ["second", "third", "new"]
}

test "after a crash of no length, a node's notice follows the packets of earlier lines" {
  expect losses(play(["0 b send a hi", "5 c send a hi", "5 b crash 0"])) == [(1, 1), (0, 2)]
}

type Faults = List<(Pause, Pause)> where it.size <= 3

// The request arrives at tick 11, before that tick's lines. If b answers it, the round ends at 12.
test "a packet meets a fault only after the tick that it begins, and before the tick that it ends" (
  faults: Faults,
) {
  (fault, setup) = each(("disk-full", "0 b work 1"), ("crash", "0 b checkpoint"))
  lines = faults.map(((start, length)) => "{6 + start} b {fault} {length}")
  request: List<Text> = ["10 a checkpoint"]
  ordered = each(request + lines, lines + request)
  record = play(["0 b send a hi", setup] + ordered.map(line => line[..]))
  is_met = faults.any(((start, length)) => 6 + start < 11 < 6 + start + length)
  ending = record.attempts[Round { leader: 0, number: 1 }].ending
  expect (ending == Ending { tick: 12, outcome: :committed }) != is_met
}

type LoneOrder = work(u8) | checkpoint | crash(Pause) | disk_full(Pause)

// What a node that talks to nobody does, tick by tick, according to NOTES.md.
data Loner {
  up_at: Int = 0,
  space_at: Int = 0,
  waiting: Deque<LoneOrder> = Deque(),
  unsaved_steps: Int = 0,
  attempts: List<(Int, Outcome)> = [],
  losses: List<(NodeId, Steps)> = [],
}

fn Loner.catch_up(edit self, tick: Int) {
  while tick >= @up_at and @waiting.pop_front() is some(order) {
    if order is :work(units) {
      @unsaved_steps += units
    } else if tick < @space_at {
      @attempts.push((tick, :refused(0, :no_space)))
    } else {
      @attempts.push((tick, :committed))
      @unsaved_steps = 0
    }
  }
}

test "a node on its own does its lines in order, as soon as it's up" (
  orders: List<(Pause, LoneOrder)>,
) {
  var lines = List<Text>(), model = Loner {}, tick = 0
  for (pause, order) in orders {
    for _ in 0..pause % 4 {
      tick += 1
      model.catch_up(tick)
    }

    match order {
      :work(units) => lines.push("{tick} a work {units}")
      :checkpoint => lines.push("{tick} a checkpoint")
      :crash(length) => {
        lines.push("{tick} a crash {length}")
        if tick >= model.up_at { model.losses.push((0, model.unsaved_steps)) }
        model.up_at = max(model.up_at, tick + length)
      }
      :disk_full(length) => {
        lines.push("{tick} a disk-full {length}")
        model.space_at = max(model.space_at, tick + length)
      }
    }

    if order is :work(_) | :checkpoint { model.waiting.push_back(order) }
    model.catch_up(tick)
  }

  model.catch_up(max(tick, model.up_at))
  record = play(lines)
  expect record.attempts.values().map(attempt => attempt.tick) == model.attempts.map(a => a.0)
  expect outcomes(record) == model.attempts.map(a => a.1) and losses(record) == model.losses
}

// --- The network

fn is_near_percent(part: Int, whole: Int, percent: Int) -> Bool {
  (100 * part - percent * whole).abs() <= 3 * whole
}

// The other tests of a bad network would all pass on a perfect one.
test "the network delays, loses and repeats packets as it's told to" {
  drivers = 5000
  var simulation = Simulation(drivers + 1, Network { seed: 1, max_delay: 7, loss: 30, repeats: 60 })
  for id in 1..=drivers { simulation.perform(id, :send(0, "hi")) }
  survivors = simulation.cluster.packets.size
  expect Set.of(simulation.timeline.queue.unordered().map(next => next.at.tick))
    == Set.of([1, 2, 3, 4, 5, 6, 7])

  var arrivals = Map<Ticket, Int>()
  while simulation.timeline.queue.peek() is some(next) {
    if next.happening is :arrival(ticket, _) and ticket < drivers { arrivals.increment(ticket) }
    simulation.advance()
  }

  expect arrivals.size == survivors and is_near_percent(drivers - survivors, drivers, 30)
  expect arrivals.all((_, times) => times <= 2)
  expect is_near_percent(arrivals.count((_, times) => times == 2), survivors, 60)
  expect simulation.cluster.packets.is_empty()
}

// --- Cancels

// a leads from tick 10, and b joins at 11. They wait for c until tick 37.
const held_up: [Str] = [
  "0 c send b hi", "0 b send a hi", "0 c checkpoint", "5 c crash 99", "10 a checkpoint",
]

test "a member's cancel is heard though it crashes, and it can cancel again once it's back" {
  lines = each(["15 b cancel", "15 b crash 5"], ["12 b crash 3", "15 b cancel"])
  expect endings(play(held_up + lines))[1] == (16, :canceled(1))
}

test "a cancel by a member that's down isn't remembered" {
  expect endings(play(held_up + ["12 b crash 5", "15 b cancel"]))[1] == (37, :timed_out([2]))
}

test "a member that cancels stays paused until its leader is back" {
  record = play(held_up + ["12 a crash 200", "15 b cancel"])
  expect endings(record)[1] == (12, :leader_crashed) and paused_ticks(record)[1] > 200
}

test "a leader's cancel spares the round that was waiting, which the next cancel can end" {
  waiting = held_up + ["12 a checkpoint", "15 a cancel"]
  expect endings(play(waiting))[1..] is [(15, :canceled(0)), (_, :timed_out(_))]
  expect endings(play(waiting + ["15 a cancel"]))[1..] == [(15, :canceled(0)), (15, :canceled(0))]
}

test "a cancel that arrives just after the last answer leaves the commit standing" {
  record = play(["0 b send a hi", "5 a checkpoint", "6 b cancel", "20 b crash 1"])
  expect endings(record) == [(7, :committed)] and losses(record) == [(1, 0)]
}

// Looks at each node just before its `cancel` line, and judges the run by the rules on cancels.
fn try_cancels(seed: Int) {
  var rng = random.new(seed)
  planned = canceling_script(u32(1 + rng.below(8)), edit rng)
  network = random_network(edit rng)
  last_tick = planned.lines.last()?.tick else 0
  var simulation = Simulation(4, network, last_tick: last_tick)
  var cancels = List<(Int, NodeId, Round)>(), needed = List<Line>()
  for line in planned.lines {
    simulation.run_until(line.tick)
    held = simulation.cluster.nodes[line.node].checkpoints.tentative
    if line.command is not :cancel {
      needed.push(line)
    } else if held is some(saved) and simulation.agendas[line.node].crashes_in_force == 0 {
      cancels.push((line.tick, line.node, saved.round))
      needed.push(line)
    }

    simulation.follow(line)
  }

  simulation.finish()
  record = simulation.record
  for (tick, id, round) in cancels {
    ending = record.attempts[round].ending else panic("every round ends")
    if id == round.leader { expect ending == Ending { tick, outcome: :canceled(id) } }
    if network.loss == 0 { expect ending.tick <= tick + network.max_delay }
  }

  // Rule 10.
  for round, attempt in record.attempts {
    some(Ending { tick: ended, outcome: :canceled(by) }) = attempt.ending else continue
    expect cancels.any(((tick, id, own)) => id == by and own == round and tick <= ended)
  }

  // The other `cancel` lines only count toward the last tick.
  var without = Simulation(4, network, last_tick: last_tick)
  for line in needed { without.follow(line) }
  without.finish()
  expect report.render(without.record, planned.names) == report.render(record, planned.names)
}

test "a cancel ends the round that its node is in, on time, and does nothing else" (seed: Int) {
  try_cancels(seed)
}

test "a cancel ends the round that its node is in, for a fixed range of seeds" {
  try_cancels(each(0..400))
}

// --- Replays by a neighbor that has restarted in its round

type Count = Int where 0 <= it <= 100

// b sends c these many messages before and after its own checkpoint, and hears one from c. From
// tick 100 it's stuck in the round of a, which is down until long after the last line.
fn stuck_sender(saved: Count, unsaved: Count, lines: Str) -> Script {
  before = "1 b send c hi\n".repeat(saved) + "1 b checkpoint\n"
  after = "1 b send c hi\n".repeat(unsaved) + "1 b send a hi\n"
  stuck = "1 c send b hi\n1 c checkpoint\n100 a checkpoint\n100 a crash 9999\n"
  script_from([before, after, stuck, lines])
}

// b crashes at each tick around its replay to c, and may have restarted once before.
fn interrupted_replay(saved: Count, unsaved: Count) -> Script {
  crashes = "200 c crash 1\n{each("", "150 b crash 1")}\n{each(199..210)} b crash 2"
  stuck_sender(each(saved, 33), each(unsaved, 0), crashes)
}

// c's steps, and whether it's running, at each tick from its crash at 200.
fn recovery_of_c(planned: Script, network: Network) -> List<(Steps, Bool)> {
  var simulation = Simulation(4, network), seen = List<(Steps, Bool)>()
  for tick in 0..400 {
    simulation.run_until(tick)
    for line in planned.lines.filter(line => line.tick == tick) { simulation.follow(line) }
    node = simulation.cluster.nodes[2]
    if tick >= 200 { seen.push((node.live.steps, node.is_running())) }
  }

  seen
}

test "a neighbor that has restarted in its round answers and replays as if it hadn't crashed" (
  saved: Count,
  unsaved: Count,
  pause: Pause,
) {
  network = steady_network(each(1, 2))
  crash = "200 c crash {pause}\n"
  expect recovery_of_c(stuck_sender(saved, unsaved, "{crash}150 b crash {pause}"), network)
    == recovery_of_c(stuck_sender(saved, unsaved, crash), network)
}

test "a neighbor that's stuck in its round finishes a replay, whenever it crashes" (
  saved: Count,
  unsaved: Count,
) {
  set_time_limit(120s)
  planned = interrupted_replay(saved, unsaved)
  messages = planned.lines.count(line => line.command is :act(:send(2, _)))
  expect recovery_of_c(planned, steady_network(1)).last() == (Steps(1 + messages), true)
}
