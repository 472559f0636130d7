// Tests of autosaves in whole runs. These also use the helpers in src/simulation.tests.
import ./generated { Pause, random_network, script_with_and_without_cancels, steady_network }
import ./node { Node }
import ./record { Ending }
import ./report

// When each attempt began, who led it, and which try of an autosave it was.
fn beginnings(record: Record) -> List<(Int, NodeId, Int?)> {
  record.attempts.values().map(attempt => (attempt.tick, attempt.leader, attempt.autosave_try))
}

// --- When an autosave begins

test "autosaves come last in a tick, in the order of the `nodes` line" {
  due = ["5 c autosave 0", "5 c work 1", "5 a autosave 0", "5 a work 1"]
  record = play(due + ["5 d checkpoint", each("5 a disk-full 0", "5 a crash 0")])
  expect beginnings(record) == [(5, 3, none), (5, 0, 1), (5, 2, 1)]
  expect outcomes(record).all(outcome => outcome is :committed)
}

test "an autosave can begin at the last line's tick and go on, but can't begin later" {
  heard = ["0 a autosave 10", "0 b send a hi"]
  expect outcomes(play(heard + ["10 d autosave off"])).is_empty()
  expect outcomes(play(heard + ["11 d autosave off"])) == [:committed]
}

test "a replayed message is a new step" {
  record = play(["0 a autosave 10", "0 b send a hi", "5 a crash 1", "99 d work 1"])
  expect beginnings(record) == [(18, 0, 1)]
}

// --- Holding off

test "an autosave that's turned off midway goes on, and its discard counts" {
  begun = ["0 a autosave 0", "0 b send a hi", "0 b disk-full 5"]
  record = play(begun + ["2 a autosave off", "4 a autosave 0", "99 d work 1"])
  expect beginnings(record) == [(1, 0, 1), (6, 0, 2)]
}

test "a leader that crashes in its autosave holds off" {
  record = play(["0 a autosave 0", "0 b send a hi", "1 a work 1", "2 a crash 0", "99 d work 1"])
  expect outcomes(record) == [:leader_crashed, :committed]
  expect beginnings(record) == [(1, 0, 1), (5, 0, 2)]
}

test "another leader's commit ends a member's holding off, and not a bystander's" {
  failing = ["0 a autosave 0", "0 a disk-full 10", "0 a send b hi", "16 a work 1", "99 d work 1"]
  expect beginnings(play(failing + ["12 b checkpoint"]))[3..] == [(12, 1, none), (16, 0, 1)]
  expect beginnings(play(failing + ["12 c checkpoint"]))[3..] == [(12, 2, none), (21, 0, 4)]
}

test "an autosave's wait goes by the age that it began with" {
  (first, later, wait) = each((3, 4, 3), (4, 3, 6))
  heard = ["0 b send a hi", "0 a send c hi", "5 a checkpoint", "5 c autosave {first}"]
  again = ["8 b send a hi", "8 a send c hi", "10 a checkpoint", "11 c autosave {later}"]
  record = play(heard[..] + again + ["99 d work 1"])
  expect beginnings(record).filter(began => began.1 == 2)
    == [(5, 2, 1), (10, 2, 2), (12 + wait, 2, 3)]
}

type SmallAge = u32 where it <= 40

// Nothing goes wrong here. But a keeps hearing from b, and c from a, and a begins a short round
// just before nearly every autosave of c's.
test "however many short rounds get in its way, a node tries again within twice its age" (
  age: SmallAge,
  pause: Pause,
  seed: Int,
) {
  network = steady_network(1 + pause % 3)
  var simulation = Simulation(3, network, last_tick: 1000), rng = random.new(seed)
  simulation.follow(Line { tick: 0, node: 2, command: :autosave(age) })
  for tick in u32(0)..=1000 {
    simulation.follow(Line { tick, node: 1, command: :act(:send(0, "hi")) })
    simulation.follow(Line { tick, node: 0, command: :act(:send(2, "hi")) })
    if simulation.next_autosave(2) == Int(tick) and rng.below(20) > 0 {
      simulation.follow(Line { tick, node: 0, command: :checkpoint })
    }
  }

  simulation.finish()
  tries = simulation.record.attempts.values().filter(attempt => attempt.leader == 2)
  expect tries.any(attempt => attempt.ending?.outcome is some(:refused(_, :busy(_))))
  for at, attempt in tries {
    some(Ending { tick, outcome: :refused(_, _) }) = attempt.ending else continue
    expect (tries.get(at + 1)?.tick else 1000) - tick <= max(2 * Int(age), network.retry_period())
  }
}

// c and d are stuck in the rounds of a and b. The network decides whose refusal e hears first.
test "stuck rounds cost few autosaves, even if they take turns to refuse" (
  age: SmallAge,
  seed: Int,
) {
  input = """
    nodes a b c d e
    0 c send a hi
    0 d send b hi
    0 c send e hi
    0 d send e hi
    10 a checkpoint
    10 a crash 4000000000
    10 b checkpoint
    10 b crash 4000000000
    20 e autosave {age}
    4000000000 e work 1
    """

  record = run(script.parse(input), Network { seed, max_delay: 3, loss: 0, repeats: 0 })
  expect 29 <= record.attempts.count((_, attempt) => attempt.leader == 4) <= 32
}

// --- Generated runs

// Someone who looks at one node at the end of every tick, and does by hand what README.md and
// NOTES.md say of autosaves and paused ticks.
data Minder {
  age: u32? = none,
  step_ticks: List<Int> = [],    // When each of the node's steps was taken, saved or not.
  round: Round? = none,          // The autosave whose ending it has yet to see.
  age_at_start: u32 = 0,         // The setting when that began.
  waits: List<(Int, Int)> = [],  // The tick of each counted discard, and the wait that followed.
  refusers: List<Round> = [],    // The other rounds that caused those discards.
  commits_seen: Int = 0,
  rollbacks_seen: Int = 0,
  paused_ticks: Int = 0,
}

fn Minder.look(edit self, simulation: Simulation, id: NodeId, tick: Int) {
  node = simulation.cluster.nodes[id]
  progress = simulation.record.nodes[id]
  if replace(edit @rollbacks_seen, progress.rollbacks) < progress.rollbacks {
    @step_ticks.truncate(Size(node.checkpoints.committed.steps))
  }

  while @step_ticks.size < node.live.steps { @step_ticks.push(tick) }
  if @round is some(round) and simulation.record.attempts[round].ending is some(ending) {
    if ending.outcome is not :committed { @hold_off(ending, simulation.network) }
    @round = none
  }

  if replace(edit @commits_seen, progress.checkpoints) < progress.checkpoints {
    @waits.clear()
    @refusers.clear()
  }
}

fn Minder.hold_off(edit self, ending: Ending, network: Network) {
  wait = match (@waits.last(), ending.outcome) {
    (none, _) => 2 * Int(network.max_delay) + 1
    (some((_, last)), :refused(_, :busy(other)))
      if last >= @age_at_start and not @refusers.has(other) => last
    (some((_, last)), _) => 2 * last
  }

  @waits.push((ending.tick, wait))
  if ending.outcome is :refused(_, :busy(other)) { @refusers.push(other) }
}

fn Minder.wants_checkpoint(self, node: Node, tick: Int) -> Bool {
  age = @age else return false
  node.is_running()
    and @step_ticks[Size(node.checkpoints.committed.steps)..].any(taken => tick - taken >= age)
    and @waits.all(((discarded, wait)) => tick >= discarded + wait)
}

// The simulation never hears of the `autosave` lines, and gets the minders' `checkpoint` lines.
fn run_by_hand(planned: Script, network: Network) -> Record {
  var simulation = Simulation(4, network, may_nap: false), minders = List.filled(4, Minder {})
  last_tick = planned.lines.map(line => line.tick).max() else 0
  var tick: u32 = 0
  while tick <= last_tick or simulation.timeline.queue.peek() is not none {
    simulation.run_until(tick)
    for line in planned.lines.filter(line => line.tick == tick) {
      if line.command is :autosave(age) {
        minders[line.node].age = age
        simulation.record.note_autosave_line()
      } else {
        simulation.follow(line)
        simulation.run_until(tick)
      }
    }

    for id, edit minder in minders {
      minder.look(simulation, id, tick)
      if tick <= last_tick and minder.wants_checkpoint(simulation.cluster.nodes[id], tick) {
        simulation.follow(Line { tick, node: id, command: :checkpoint })
        some(:attempt(round)) = simulation.record.entries.last() else panic("a round has begun")
        minder.round = round
        minder.age_at_start = minder.age else panic("it's due")
        simulation.record.note_autosave(round, minder.waits.size + 1)
      }

      is_up = simulation.agendas[id].crashes_in_force == 0
      if is_up and not simulation.cluster.nodes[id].is_running() { minder.paused_ticks += 1 }
    }

    tick += 1
  }

  expect paused_ticks(simulation.record) == minders.map(minder => minder.paused_ticks)
  simulation.record
}

fn try_autosaves(seed: Int) {
  var rng = random.new(seed)
  planned = script_with_and_without_cancels(u32(1 + rng.below(8)), edit rng)
  (network, may_nap) =
    each((random_network(edit rng), false), (steady_network(u32(1 + rng.below(2))), true))
  expect report.render(run(planned, network, may_nap), planned.names)
    == report.render(run_by_hand(planned, network), planned.names)
}

test "autosaves are the checkpoints that one would place by hand" (seed: Int) {
  try_autosaves(seed)
}

test "autosaves are the checkpoints that one would place by hand, for a fixed range of seeds" {
  try_autosaves(each(0..400))
}

test "a run with autosaves ends and loses nothing, however long its faults last" (seed: Int) {
  var rng = random.new(seed)
  planned = script_with_and_without_cancels(each(1, 10_000_000), edit rng)
  expect_nothing_is_lost(planned, random_network(edit rng))
}
