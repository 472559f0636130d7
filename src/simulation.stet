// Plays a script on a cluster, with a simulated clock and network. It goes on until every line has
// been done, and no node is waiting for anything. The same seed always gives the same run.
import random
import ./cluster { Cluster, Reaction, Ticket }
import ./instant { Instant }
import ./node { Input }
import ./record { Message, Record }
import ./script { Action, Line, Script }
import ./stall
import ./state { NodeId }

// The last retry periods of a stall aren't skipped, so that the packets that were put off, their
// repeats and the answers to them have all arrived before it ends.
const settling_periods = 4

pub type Delay = u32 where it >= 1

// A network that lost everything would never let a run end.
pub type Percent = Int where 0 <= it <= 99

pub data Network {
  seed: Int,
  max_delay: Delay,
  loss: Percent,
  repeats: Percent,
  min_delay: Delay = 1,  // Tests raise it, for long delays that leave nothing to chance.
} where min_delay <= max_delay

// Long enough for a round trip.
fn Network.retry_period(self) -> Int { 2 * Int(@max_delay) + 1 }

type Happening =
  | arrival(ticket: Ticket, will_repeat: Bool)
  | retry_timer(NodeId)
  | crash_over(NodeId)
  | disk_full_over(NodeId)

fn Happening.ends_fault(self) -> Bool { self is :crash_over(_) | :disk_full_over(_) }

data Scheduled { at: Instant, order: Int, happening: Happening }

fn is_sooner(a: Scheduled, b: Scheduled) -> Bool {
  if a.at == b.at { a.order < b.order } else { a.at.is_before(b.at) }
}

// What the script has asked of one node so far.
data Agenda {
  actions: List<Action> = [],
  // For each checkpoint that it has yet to begin, the number of actions that come first.
  checkpoints: Deque<Size> = Deque(),
  // Crashes may overlap, and so may the times when the disk is full.
  crashes_in_force: Int = 0,
  disk_fulls_in_force: Int = 0,
  has_timer: Bool = false,
}

type Simulation {
  network: Network,
  rng: random.Rng,
  cluster: Cluster,
  agendas: List<Agenda>,
  record: Record,
  now: Instant = Instant { tick: 0, stage: :line },
  queue: Heap<Scheduled> = Heap(),
  scheduled_count: Int = 0,
}

fn Simulation.new(size: Size, network: Network) -> Simulation {
  Simulation {
    network,
    rng: random.new(network.seed),
    cluster: Cluster(size),
    agendas: List.filled(size, Agenda {}),
    record: Record(size),
  }
}

// It looks for a stall only after at least `patience` happenings with no line between them.
pub fn run(script: Script, network: Network, patience: Size = 1000) -> Record {
  var simulation = Simulation(script.names.size, network)
  for line in script.lines {
    simulation.run_until(line.tick, patience)
    simulation.follow(line)
  }

  simulation.run_until(Int.max_value(), patience)
  simulation.record
}

fn Simulation.run_until(edit self, tick: Int, patience: Size) {
  var count = 0
  while @queue.peek() is some(next) and next.at.tick <= tick {
    @advance()
    count += 1

    // A look copies the nodes and their logs, so a large run looks less often.
    if count > patience + @agendas.size + @record.messages.size {
      @skip_stall(tick)
      count = 0
    }
  }
}

// A node may be down for billions of ticks. If the others only repeat themselves meanwhile, this
// puts their timers and packets off by whole retry periods, until just before that could change.
fn Simulation.skip_stall(edit self, next_line: Int) {
  fault_ends = @queue.unordered().filter(next => next.happening.ends_fault())
  first_end = fault_ends.map(next => next.at.tick).min() else return
  period = @network.retry_period()
  periods = (min(first_end, next_line) - @now.tick) / period - settling_periods
  if periods <= 0 or not stall.is_stalled(@cluster) { return }

  var scheduled = copy @queue.unordered()
  for edit next in scheduled {
    if not next.happening.ends_fault() { next.at.tick += periods * period }
  }

  @queue = Heap.of(scheduled, is_sooner)
}

fn Simulation.schedule(edit self, at: Instant, happening: Happening) {
  @queue.push(Scheduled { at, order: @scheduled_count, happening }, is_sooner)
  @scheduled_count += 1
}

fn Simulation.follow(edit self, line: Line) {
  @now = Instant { tick: line.tick, stage: :line }
  id = line.node
  match line.command {
    :act(action) => @agendas[id].actions.push(action)
    :checkpoint => @agendas[id].checkpoints.push_back(@agendas[id].actions.size)
    :crash(ticks) => {
      @agendas[id].crashes_in_force += 1
      @apply(id, :crash)
      @schedule(Instant { tick: @now.tick + ticks, stage: :crash_over }, :crash_over(id))
    }
    :disk_full(ticks) => {
      @agendas[id].disk_fulls_in_force += 1
      @apply(id, :disk(false))
      @schedule(Instant { tick: @now.tick + ticks, stage: :disk_full_over }, :disk_full_over(id))
    }
  }

  @attend_to(id)
}

// Moves the clock to the next thing that's scheduled, and makes it happen.
fn Simulation.advance(edit self) {
  next = @queue.pop(is_sooner) else panic("something is scheduled")

  // A fault of no length ends after its line, and the clock doesn't go back for it.
  if @now.is_before(next.at) { @now = next.at }
  match next.happening {
    :arrival(ticket, will_repeat) => {
      reaction = @cluster.deliver(ticket)
      if will_repeat { @schedule_arrival(ticket, false) } else { @cluster.drop_packet(ticket) }
      @absorb(reaction)
      @attend_to(reaction.node)
    }
    :retry_timer(id) => {
      @agendas[id].has_timer = false
      if not @cluster.nodes[id].is_waiting() { return }
      @apply(id, :retry_timer)
      @attend_to(id)
    }
    :crash_over(id) => {
      @agendas[id].crashes_in_force -= 1
      if @agendas[id].crashes_in_force == 0 { @apply(id, :restart) }
      @attend_to(id)
    }
    :disk_full_over(id) => {
      @agendas[id].disk_fulls_in_force -= 1
      if @agendas[id].disk_fulls_in_force == 0 { @apply(id, :disk(true)) }
    }
  }
}

// Has a running node do all that's due, from wherever its state says that it has got to.
fn Simulation.attend_to(edit self, id: NodeId) {
  while @cluster.nodes[id].is_running() {
    done = @cluster.nodes[id].live.actions
    edit agenda = @agendas[id]
    if agenda.checkpoints.first() is some(due) and due <= done {
      _ = agenda.checkpoints.pop_front()
      @apply(id, :begin_checkpoint)
    } else if done < agenda.actions.size {
      @perform(id, agenda.actions[done])
    } else {
      break
    }
  }

  if not @agendas[id].has_timer {
    @agendas[id].has_timer = true
    tick = @now.tick + @network.retry_period()
    @schedule(Instant { tick, stage: :retry_timer, node: id }, :retry_timer(id))
  }
}

fn Simulation.perform(edit self, id: NodeId, action: Action) {
  match action {
    :work(units) => {
      @record.note_work(id, units)
      @apply(id, :work(units))
    }
    :send(to, label) => @apply(id, :send(to, @record.note_send(Message { from: id, to, label })))
  }
}

fn Simulation.apply(edit self, id: NodeId, input: Input) { @absorb(@cluster.apply(id, input)) }

// Records what a node did, and decides the fate of the packets that it sent.
fn Simulation.absorb(edit self, reaction: Reaction) {
  for event in reaction.events { @record.note(@now.tick, reaction.node, event) }
  for ticket in reaction.tickets {
    if @rng.below(100) < @network.loss {
      @cluster.drop_packet(ticket)
    } else {
      @schedule_arrival(ticket, @rng.below(100) < @network.repeats)
    }
  }
}

fn Simulation.schedule_arrival(edit self, ticket: Ticket, will_repeat: Bool) {
  delay = @draw_delay()
  @schedule(@now.arrival(delay), :arrival(ticket, will_repeat))
}

fn Simulation.draw_delay(edit self) -> Int {
  @network.min_delay + @rng.below(@network.max_delay - @network.min_delay + 1)
}
