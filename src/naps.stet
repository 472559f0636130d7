// A node may be down for billions of ticks. So a node whose retries are in vain takes a nap: they
// aren't simulated until something happens that could make them count. The run then goes on as if
// it had made them all, and the network had treated each one like the first.
part of simulation

// One packet's way through the network.
data Flight { ticket: Ticket, to: NodeId, sent: Instant, arrival: Instant }

// What a nap repeats: its first retry.
data Nap {
  began: Instant,
  canceled: Round?,            // The last round that its node had canceled by then.
  peers: Set<NodeId> = Set(),  // The nodes that it went to.
  flights: List<Flight> = [],  // Its packets and the answers to them, apart from lost ones.
}

// The naps that bear on one node.
data Naps {
  own: Nap? = none,
  nappers: Set<NodeId> = Set(),  // The napping nodes whose retries go to this one.
  arrivals: NapArrivals,
  is_busy: Bool = false,  // Whether a new message has come or gone since its last retry.
}

// Begins a nap in place of this retry, if it can.
fn Simulation.try_to_nap(edit self, retry: Reaction) -> Bool {
  // A busy node would soon wake again, and a nap costs more than one retry.
  is_busy = replace(edit @naps[retry.node].is_busy, false)
  if not @may_nap or is_busy or not is_in_vain(edit @cluster, retry) { return false }
  @begin_nap(retry)
  true
}

// Whether a retry, and the answers to it, will change no node. If so, neither will the next, until
// something happens to the node that retried or to one that it sent to.
pub fn is_in_vain(edit cluster: Cluster, retry: Reaction) -> Bool {
  // A leader repeats itself too, but it counts its retries, and the last one ends its round.
  if cluster.nodes[retry.node].checkpoints.is_leading or not retry.events.is_empty() {
    return false
  }

  retry.tickets.all(ticket => changes_nothing(edit cluster, ticket))
}

// A packet that won't change its receiver can be delivered early, just to see the answers.
fn changes_nothing(edit cluster: Cluster, ticket: Ticket) -> Bool {
  packet = cluster.packets[ticket]
  if not cluster.nodes[packet.to].is_unmoved_by(packet.from, packet.body) { return false }
  answers = cluster.deliver(ticket).tickets
  are_in_vain = answers.all(answer => changes_nothing(edit cluster, answer))
  for answer in answers { cluster.drop_packet(answer) }
  are_in_vain
}

fn Simulation.begin_nap(edit self, retry: Reaction) {
  var nap = Nap { began: @now(), canceled: @cluster.nodes[retry.node].checkpoints.canceled }
  for ticket in retry.tickets {
    nap.peers.add(@cluster.packets[ticket].to)
    @plan_flight(ticket, nap.began, edit nap.flights)
  }

  for peer in nap.peers { @naps[peer].nappers.add(retry.node) }
  for flight in nap.flights { @naps[flight.to].arrivals.add(flight.arrival.tick) }
  @naps[retry.node].own = nap
}

// Decides the fate of a packet that changes nothing. It's delivered early, just to see its answers.
fn Simulation.plan_flight(edit self, ticket: Ticket, sent: Instant, edit flights: List<Flight>) {
  if @network.draw_loss(edit @rng) {
    @cluster.drop_packet(ticket)
    return
  }

  arrival = sent.arrival(@network.draw_delay(edit @rng))
  reaction = @cluster.deliver(ticket)
  flights.push(Flight { ticket, to: reaction.node, sent, arrival })
  for answer in reaction.tickets { @plan_flight(answer, arrival, edit flights) }
}

// Ends any nap. Whichever packets of its latest retry would still be on their way now arrive.
fn Simulation.wake(edit self, id: NodeId) {
  nap = @naps[id].own.take() else return
  period = @network.retry_period()
  next_retry = nap.began.next_after(@now(), period)
  @timeline.schedule(next_retry, :retry_timer(id))
  for peer in nap.peers { @naps[peer].nappers.swap_remove(id) }

  ticks_napped = next_retry.tick - period - nap.began.tick
  for flight in nap.flights {
    @catch_up_timer(flight.to)
    @naps[flight.to].arrivals.remove(flight.arrival.tick, @now().tick)
    arrival = flight.arrival.plus(ticks_napped)
    if @now().is_before(arrival) and not @now().is_before(flight.sent.plus(ticks_napped)) {
      @timeline.schedule(arrival, :arrival(flight.ticket, @network.draw_repeat(edit @rng)))
    } else {
      @cluster.drop_packet(flight.ticket)
    }
  }
}

fn Simulation.wake_nappers(edit self, id: NodeId) {
  for napper in @naps[id].nappers.keys() { @wake(napper) }
}

// Ends the naps that a node's input bears on, once the node has taken it. Its own nap ends if its
// retries may have changed, and its nappers' do if its answers may have. Waking a node draws on the
// network's chances, so even a needless wake would change what a seed prints.
inline fn Simulation.wake_for_input(edit self, input: Input, reaction: Reaction) {
  id = reaction.node
  node = @cluster.nodes[id]
  (changes_retries, changes_answers) = match input {
    :work(_) => (false, false)
    // A message that has to queue behind earlier ones isn't part of a retry yet.
    :send(_, _) => (not reaction.tickets.is_empty(), false)
    // An autosave that ends as it begins changes none of its leader's retries.
    :begin_checkpoint if @alarms[id].autosave.is_open() => (not node.is_running(), true)
    // A leader takes no nap, and changes its answers only if it gives up its round.
    :cancel_checkpoint | :retry_timer if not reaction.events.is_empty() => (false, true)
    :retry_timer => (false, false)
    // A member's cancel changes none of its answers, and only its first changes its retries.
    :cancel_checkpoint =>
      (@naps[id].own is some(nap) and nap.canceled != node.checkpoints.canceled, false)
    :begin_checkpoint | :disk(_) | :crash | :restart => (true, true)
  }

  if changes_retries { @wake(id) }
  if changes_answers { @wake_nappers(id) }
  if changes_retries and input is :send(_, _) { @naps[id].is_busy = true }
}

// Ends the naps that a packet bears on, before it's delivered.
fn Simulation.wake_for_packet(edit self, ticket: Ticket) {
  packet = @cluster.packets[ticket]
  if @naps[packet.to].own is none and @naps[packet.to].nappers.is_empty() { return }
  if @cluster.nodes[packet.to].is_unmoved_by(packet.from, packet.body) { return }
  @wake(packet.to)

  // A link's packet bears only on the two nodes that the link joins.
  if packet.body is :link(_) { @wake(packet.from) } else { @wake_nappers(packet.to) }
}

// If a packet of a nap would have started the timer, it would have done so again in each period
// since.
fn Simulation.catch_up_timer(edit self, id: NodeId) {
  if @naps[id].arrivals.first is some(tick) and tick <= @now().tick { @start_timer(id, tick) }
}

// The packets of naps, as their receiver would have met them. They change nothing in a node, but
// any packet starts its retry timer, even while it's down. So they decide the ticks at which it
// will retry, if it comes to wait for something.
type NapArrivals {
  period: Int,
  counts: Map<Int, Int> = Map(),  // How many arrive at each tick of a period.
  // The tick of the first that arrives after the timer last ran out, which may be in the past.
  first: Int? = none,
}

fn NapArrivals.new(period: Int) -> NapArrivals { NapArrivals { period } }

// A packet will arrive at this tick, which is less than a period away, and then once in each
// period.
fn NapArrivals.add(edit self, tick: Int) {
  @counts.increment(tick % @period)
  @first = min(@first else tick, tick)
}

// The packet that was added with this tick leaves its nap at the tick `now`.
fn NapArrivals.remove(edit self, tick: Int, now: Int) {
  phase = tick % @period
  @counts[phase] -= 1
  if @counts[phase] > 0 { return }
  _ = @counts.swap_remove(phase)
  if @first is some(first) and first > now and first % @period == phase { @watch_from(now + 1) }
}

// Forgets the arrivals before this tick.
fn NapArrivals.watch_from(edit self, tick: Int) {
  @first = @counts.map((phase, _) => tick + (phase - tick).floor_mod(@period)).min()
}
