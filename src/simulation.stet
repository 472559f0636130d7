// Plays a script on a cluster, with a simulated clock and network. It goes on until every line has
// been done, and no node is waiting for anything. The same seed always gives the same run.
//
// This file follows the lines, runs the retry timers and carries the packets. Of its parts,
// src/alarms.stet begins the autosaves, and src/naps.stet skips the retries that are in vain.
import random
import ./agenda { Agenda }
import ./autosave { Autosave }
import ./checkpoint { Round }
import ./cluster { Cluster, Reaction, Ticket }
import ./instant { Instant }
import ./network { Network }
import ./node { Event, Input }
import ./record { Message, Record }
import ./script { Action, Line, Script }
import ./state { NodeId }
import ./timeline { Timeline }

part alarms, naps

type Happening =
  | arrival(ticket: Ticket, will_repeat: Bool)
  | retry_timer(NodeId)
  | crash_over(NodeId)
  | disk_full_over(NodeId)
  | autosave_alarm(NodeId)

type Simulation {
  network: Network,
  may_nap: Bool,
  rng: random.Rng,
  cluster: Cluster,
  agendas: List<Agenda>,
  alarms: List<Alarm>,
  is_timer_set: List<Bool>,  // A retry timer stays set during a nap, though it isn't scheduled.
  naps: List<Naps>,
  record: Record,
  timeline: Timeline<Happening> = Timeline(),
}

fn Simulation.new(
  size: Size,
  network: Network,
  may_nap: Bool = true,
  last_tick: u32 = u32.max_value(),
) -> Simulation {
  Simulation {
    network,
    may_nap,
    rng: random.new(network.seed),
    cluster: Cluster(size),
    agendas: List.filled(size, Agenda()),
    alarms: List.filled(size, Alarm { autosave: Autosave(network.retry_period(), last_tick) }),
    is_timer_set: List.filled(size, false),
    naps: List.filled(size, Naps { arrivals: NapArrivals(network.retry_period()) }),
    record: Record(size),
  }
}

pub fn run(script: Script, network: Network, may_nap: Bool = true) -> Record {
  last_tick = script.lines.last()?.tick else 0
  var simulation = Simulation(script.names.size, network, may_nap, last_tick)
  for line in script.lines { simulation.follow(line) }
  simulation.finish()
  simulation.record
}

fn Simulation.now(self) -> Instant { @timeline.now }

// Stops where this tick's lines come.
fn Simulation.run_until(edit self, tick: Int) {
  while @timeline.has_any_before_lines(tick) { @advance() }
}

fn Simulation.finish(edit self) {
  @run_until(Int.max_value())
  if @cluster.nodes.any(node => node.is_waiting()) { panic("every wait ends") }
}

// Runs until the line's tick, and does what it says.
fn Simulation.follow(edit self, line: Line) {
  @run_until(line.tick)
  @timeline.move_to_lines(line.tick)
  id = line.node
  match line.command {
    :act(action) => @agendas[id].add_action(action)
    :checkpoint => @agendas[id].add_checkpoint()
    :cancel => {
      if not @cluster.nodes[id].can_cancel() { return }  // It doesn't even start the retry timer.
      @apply(id, :cancel_checkpoint)
    }
    :autosave(age) => {
      @record.note_autosave_line()
      @alarms[id].autosave.set(age)
      @set_autosave_alarm(id)
      return  // Nothing has happened to the node itself, so its retry timer doesn't start.
    }
    :crash(ticks) => {
      @agendas[id].crashes_in_force += 1
      @apply(id, :crash)
      end = Instant { tick: Int(line.tick) + ticks, stage: :crash_over }
      @timeline.schedule(end, :crash_over(id))
    }
    :disk_full(ticks) => {
      @agendas[id].disk_fulls_in_force += 1
      @apply(id, :disk(false))
      end = Instant { tick: Int(line.tick) + ticks, stage: :disk_full_over }
      @timeline.schedule(end, :disk_full_over(id))
    }
  }

  @attend_to(id)
}

// Moves the clock to the next thing that's scheduled, and makes it happen.
fn Simulation.advance(edit self) {
  match @timeline.advance() {
    :arrival(ticket, will_repeat) => {
      @wake_for_packet(ticket)
      reaction = @cluster.deliver(ticket)
      if will_repeat { @schedule_arrival(ticket, false) } else { @cluster.drop_packet(ticket) }
      @absorb(reaction)
      @attend_to(reaction.node)
    }
    :retry_timer(id) => @retry(id)
    :crash_over(id) => {
      @agendas[id].crashes_in_force -= 1
      if @agendas[id].crashes_in_force == 0 { @apply(id, :restart) }
      @attend_to(id)
    }
    :disk_full_over(id) => {
      @agendas[id].disk_fulls_in_force -= 1
      if @agendas[id].disk_fulls_in_force == 0 { @apply(id, :disk(true)) }
    }
    :autosave_alarm(id) => @begin_autosave_if_due(id)
  }
}

// Has a running node do all that's due, from wherever its state says that it has got to.
fn Simulation.attend_to(edit self, id: NodeId) {
  while @cluster.nodes[id].is_running() {
    done = @cluster.nodes[id].live.actions
    edit agenda = @agendas[id]
    if agenda.take_checkpoint(done) {
      @apply(id, :begin_checkpoint)
    } else if done < agenda.actions.size {
      @perform(id, agenda.actions[done])
    } else {
      break
    }
  }

  @catch_up_timer(id)
  @start_timer(id, @now().tick)
  @set_autosave_alarm(id)
}

// Unless the timer is set already, it runs out at whole periods after this tick.
fn Simulation.start_timer(edit self, id: NodeId, tick: Int) {
  if @is_timer_set[id] { return }
  @is_timer_set[id] = true
  period = @network.retry_period()
  due = Instant { tick: tick + period, stage: :retry_timer, node: id }
  @timeline.schedule(due.next_after(@now(), period), :retry_timer(id))
}

fn Simulation.retry(edit self, id: NodeId) {
  if not @cluster.nodes[id].is_waiting() {
    @is_timer_set[id] = false
    @naps[id].arrivals.watch_from(@now().tick)
    return
  }

  reaction = @cluster.apply(id, :retry_timer)
  if @try_to_nap(reaction) { return }
  @wake_for_input(:retry_timer, reaction)
  @absorb(reaction)
  @timeline.schedule(@now().plus(@network.retry_period()), :retry_timer(id))
  @attend_to(id)
}

fn Simulation.perform(edit self, id: NodeId, action: Action) {
  if action is not :work(0) { @alarms[id].autosave.note_step(@now().tick) }
  match action {
    :work(units) => {
      @record.note_work(id, units)
      @apply(id, :work(units))
    }
    :send(to, label) => @apply(id, :send(to, @record.note_send(Message { from: id, to, label })))
  }
}

// This and wake_for_input are inline, so that a step of work pays for no other kind of input.
inline fn Simulation.apply(edit self, id: NodeId, input: Input) {
  reaction = @cluster.apply(id, input)
  @wake_for_input(input, reaction)
  @absorb(reaction)
}

// Records what a node did, and decides the fate of the packets that it sent.
fn Simulation.absorb(edit self, reaction: Reaction) {
  @record.note_paused(@now().tick, reaction.node, @cluster.nodes[reaction.node].is_paused())
  for event in reaction.events {
    @record.note(@now().tick, reaction.node, event)
    @update_autosaves(reaction.node, event)
    if event is :received(_, _) { @naps[reaction.node].is_busy = true }
  }

  for ticket in reaction.tickets {
    if @network.draw_loss(edit @rng) {
      @cluster.drop_packet(ticket)
    } else {
      @schedule_arrival(ticket, @network.draw_repeat(edit @rng))
    }
  }
}

fn Simulation.schedule_arrival(edit self, ticket: Ticket, will_repeat: Bool) {
  delay = @network.draw_delay(edit @rng)
  @timeline.schedule(@now().arrival(delay), :arrival(ticket, will_repeat))
}
