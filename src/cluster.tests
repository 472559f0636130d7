// Drives a cluster in a hostile order, and judges it by the rules in NOTES.md. The judge keeps each
// node's whole history, with a different payload for every send, and never reads a message count.
import random
import ./checkpoint { Round }
import ./record { Loss, Message, Record }
import ./rollback { Crash }

type Step = sent(to: NodeId, payload: Int) | heard(from: NodeId, payload: Int)

// A node's history, and how much of it each of its checkpoints holds.
data History { steps: List<Step> = [], committed: Size = 0 }

fn sent_to(steps: [Step], receiver: NodeId) -> List<Int> {
  steps.filter_map(step => if step is :sent(to, payload) and to == receiver {
    payload
  } else {
    none
  })
}

fn heard_from(steps: [Step], sender: NodeId) -> List<Int> {
  steps.filter_map(step => {
    if step is :heard(from, payload) and from == sender { payload } else { none }
  })
}

// The part of a node's history that a rollback undid, and the payloads that it heard again.
data Undoing { cause: Crash, node: NodeId, steps: List<Step>, repeated: List<Int> = [] }

data Trial {
  cluster: Cluster,
  histories: List<History>,
  // For each round, its members and the history that each saved.
  rounds: Map<Round, Map<NodeId, List<Step>>> = Map(),
  commits: List<Round> = [],
  payloads: Set<Int> = Set(),
  crashed: Set<NodeId> = Set(),  // The nodes that have crashed, and not rolled back yet.
  undoings: List<Undoing> = [],
  cancels: Set<(NodeId, Round)> = Set(),  // Who has canceled, and the last round it had saved for.
  standing_cancels: Set<(NodeId, Round)> = Set(),  // Those that no crash has wiped out.
  last_saved: Map<NodeId, Round> = Map(),
  // The notices that undid something that their receiver had heard, as (receiver, sender,
  // generation).
  undoing_notices: Set<(NodeId, NodeId, Size)> = Set(),
  record: Record,  // What the report would be made from. It's judged too.
}

fn Trial.new(size: Size) -> Trial {
  Trial { cluster: Cluster(size), histories: List.filled(size, History {}), record: Record(size) }
}

fn Trial.size(self) -> Size { @histories.size }

fn Trial.is_up(self, id: NodeId) -> Bool {
  @cluster.nodes[id].is_running() or @cluster.nodes[id].is_paused()
}

fn Trial.rollbacks(self) -> List<NodeId> { @undoings.map(undoing => undoing.node) }

fn Trial.saved_steps(self, id: NodeId) -> [Step] {
  @histories[id].steps[..@histories[id].committed]
}

// Whether `receiver` has heard a message that isn't in the committed checkpoint of `sender`.
fn Trial.depends_on(self, receiver: NodeId, sender: NodeId) -> Bool {
  saved = sent_to(@saved_steps(sender), receiver)
  heard_from(@histories[receiver].steps, sender).any(payload => not saved.has(payload))
}

fn Trial.apply(edit self, id: NodeId, input: Input) { @observe(@cluster.apply(id, input)) }

fn Trial.send(edit self, from: NodeId, to: NodeId) {
  payload = @record.note_send(Message { from, to, label: "" })
  expect not @payloads.has(payload)
  @payloads.add(payload)
  @histories[from].steps.push(:sent(to, payload))
  @apply(from, :send(to, payload))
}

fn Trial.cancel(edit self, id: NodeId) {
  if @last_saved.get(id) is some(round) {
    @cancels.add((id, round))
    if @is_up(id) { @standing_cancels.add((id, round)) }
  }

  @apply(id, :cancel_checkpoint)
}

fn Trial.observe(edit self, reaction: Reaction) {
  id = reaction.node
  for event in reaction.events {
    @record.note(0, id, event)
    match event {
      :received(from, payload) => @hear(id, from, payload)
      :checkpoint(:began(round)) => @rounds[round] = Map()
      :checkpoint(:saved(round)) => @save(id, round)
      :checkpoint(:ended(round, :committed)) => @commit(round)
      :checkpoint(:ended(round, :canceled(by))) => expect @cancels.has((by, round))  // Rule 10.
      :checkpoint(:ended(_, _)) => {}
      :crashed(_) => {
        @crashed.add(id)
        @standing_cancels.retain(((node, _)) => node != id)
      }
      :rolled_back(cause, state) => @roll_back(id, cause, Size(state.steps))
    }
  }

  for ticket in reaction.tickets { @judge_packet(@cluster.packets[ticket]) }

  // Rule 4: outside a round, a node holds the checkpoint of the last round that committed with it.
  checkpoints = @cluster.nodes[id].checkpoints
  expect checkpoints.tentative is not none
    or checkpoints.committed.steps == @histories[id].committed
}

fn Trial.judge_packet(self, packet: Packet) {
  if packet.body is :checkpoint(:refusal(_, :busy(round)), _) {
    expect @last_saved.get(packet.from) == round
  }

  // Rule 10.
  if packet.body is :checkpoint(:request(round, _), _) {
    expect not @standing_cancels.has((packet.from, round))
  }
}

fn Trial.hear(edit self, id: NodeId, from: NodeId, payload: Int) {
  step = Step.heard(from, payload)
  @histories[id].steps.push(step)
  if @undoings.find_last_where(undoing => undoing.steps.has(step)) is some(at) {
    @undoings[at].repeated.push(payload)
  }
}

fn Trial.save(edit self, id: NodeId, round: Round) {
  // Rule 2, which also holds for a round that will be discarded, or already has been.
  unsaved = @histories[id].steps[@histories[id].committed..]
  expect id == round.leader or @rounds[round].any((member, steps) => {
    heard_from(steps, id).any(payload => unsaved.has(:sent(member, payload)))
  })

  expect not @rounds[round].has(id)
  @rounds[round][id] = @histories[id].steps
  @last_saved[id] = round
}

fn Trial.commit(edit self, round: Round) {
  // Rule 2: the members are just the nodes that the leader depends on, directly or not.
  needed = @reachable(round.leader, (member, other) => @depends_on(member, other))
  expect Set.of(@rounds[round].keys()) == needed
  for member, steps in @rounds[round] { @histories[member].committed = steps.size }
  @commits.push(round)

  // Rule 1.
  for sender in 0..@size() {
    for receiver in 0..@size() {
      sent = sent_to(@saved_steps(sender), receiver)
      expect heard_from(@saved_steps(receiver), sender).all(payload => sent.has(payload))
    }
  }
}

fn Trial.has_heard_undone(self, receiver: NodeId, sender: NodeId) -> Bool {
  sent = sent_to(@histories[sender].steps, receiver)
  heard_from(@histories[receiver].steps, sender).any(payload => not sent.has(payload))
}

fn Trial.roll_back(edit self, id: NodeId, cause: Crash, steps: Size) {
  // Rule 3.
  expect @crashed.has(id) or @histories[id].steps.any(step => {
    step is :heard(sender, _) and @has_heard_undone(id, sender)
  })

  // Rule 4.
  expect steps == @histories[id].committed

  _ = @crashed.swap_remove(id)
  @undoings.push(Undoing { cause, node: id, steps: @histories[id].steps.split_off(steps) })
}

// The record's participants, lost steps, replayed messages and totals are those of the histories.
fn Trial.judge_record(self) {
  for round, members in @rounds { expect @record.attempts[round].members == members.keys() }
  for crash, rollback in @record.rollbacks {
    caused = @undoings.filter(undoing => undoing.cause == crash)
    expect rollback.losses == caused.map(lost => Loss { node: lost.node, steps: lost.steps.size })
    expect rollback.replays.sorted() == caused.flat_map(lost => copy lost.repeated).sorted()
  }

  for id, progress in @record.nodes {
    own = @undoings.filter(undoing => undoing.node == id)
    expect progress.steps == @histories[id].steps.size
    expect progress.checkpoints == @commits.count(round => @rounds[round].has(id))
    expect progress.rollbacks == own.size
    expect progress.lost_steps == own.sum(undoing => undoing.steps.size)
  }
}

fn Trial.reachable(self, start: NodeId, leads_to: fn(NodeId, NodeId) -> Bool) -> Set<NodeId> {
  var found = Set.of([start])
  for _ in 0..@size() {
    for other in 0..@size() {
      if found.any(member => leads_to(member, other)) { found.add(other) }
    }
  }

  found
}

fn Trial.deliver(edit self, ticket: Ticket) {
  Packet { from, to, body } = copy @cluster.packets[ticket]
  reaction = @cluster.deliver(ticket)

  // Rule 11.
  if @is_up(to) and body is :rollback(:notice(notice)) {
    if @has_heard_undone(to, from) { @undoing_notices.add((to, from, notice.generation)) }
    reply = Packet { from: to, to: from, body: :rollback(:reply(notice.generation, false)) }
    expect @undoing_notices.has((to, from, notice.generation))
      or reaction.tickets.any(answer => @cluster.packets[answer] == reply)
  }

  @observe(reaction)
}

// Delivers any packet, and sometimes leaves a copy of it behind.
fn Trial.deliver_any(edit self, edit rng: random.Rng) {
  ticket = rng.choice(@cluster.packets.keys()) else return
  @deliver(ticket)
  if rng.below(8) > 0 { @cluster.drop_packet(ticket) }
}

fn Trial.take_random_step(edit self, crash_percent: Int, edit rng: random.Rng) {
  id = rng.below(@size())
  is_running = @cluster.nodes[id].is_running()
  match rng.below(100) {
    0..=11 if is_running => @send(id, (id + 1 + rng.below(@size() - 1)) % @size())
    12..=14 if is_running => @apply(id, :begin_checkpoint)
    15..=21 => @apply(id, :retry_timer)
    22 => @apply(id, :disk(rng.below(3) > 0))
    23..=26 => if rng.choice(@cluster.packets.keys()) is some(lost) { @cluster.drop_packet(lost) }
    27..=34 => @apply(id, :restart)
    35..=44 if rng.below(10) < crash_percent => @apply(id, :crash)
    45..=46 => @cancel(id)
    else => @deliver_any(edit rng)
  }
}

// Stops making trouble, and lets the nodes finish what they've begun.
fn Trial.settle(edit self, edit rng: random.Rng) {
  for id in 0..@size() {
    @apply(id, :disk(true))
    @apply(id, :restart)
  }

  for _ in 0..30 {
    while not @cluster.packets.is_empty() { @deliver_any(edit rng) }
    if not @cluster.nodes.any(node => node.is_waiting()) { break }
    for id in 0..@size() { @apply(id, :retry_timer) }
  }

  // Rule 6.
  expect @cluster.nodes.all(node => node.is_running())

  // Rule 5.
  for sender in 0..@size() {
    for receiver in 0..@size() {
      expect heard_from(@histories[receiver].steps, sender)
        == sent_to(@histories[sender].steps, receiver)
    }
  }

  @judge_record()
}

type TrialSize = Int where 2 <= it <= 6

type CrashPercent = Int where 0 <= it <= 3

fn run_trial(size: TrialSize, crash_percent: CrashPercent, seed: Int) {
  var trial = Trial(size), rng = random.new(seed)
  for _ in 0..600 { trial.take_random_step(crash_percent, edit rng) }
  trial.settle(edit rng)

  // With nothing in its way, a round commits.
  commits = trial.commits.size
  trial.apply(rng.below(size), :begin_checkpoint)
  trial.settle(edit rng)
  expect trial.commits.size == commits + 1
}

test "the rules hold in whatever order things happen" (
  size: TrialSize,
  crash_percent: CrashPercent,
  seed: Int,
) {
  run_trial(size, crash_percent, seed)
}

// A quick run may generate only a few inputs, so these are always tried.
test "the rules hold for a fixed range of seeds" {
  run_trial(each(2..=6), each(0..=3), each(0..40))
}

// The network keeps a copy of each request, and delivers it again at any later time.
test "the rules hold however late and often a request arrives" {
  var trial = Trial(each(2..=4)), rng = random.new(each(0..60))
  var requests = List<Packet>()
  for _ in 0..600 {
    trial.take_random_step(2, edit rng)
    for _, packet in trial.cluster.packets {
      if packet.body is :checkpoint(:request(_, _), _) { requests.push_unique(packet) }
    }

    if rng.below(10) == 0 and rng.choice(requests) is some(late) {
      trial.cluster.packets[trial.cluster.next_ticket] = late
      trial.cluster.next_ticket += 1
    }
  }

  trial.settle(edit rng)
}

test "one crash rolls back the nodes that depend on it, each once" (size: TrialSize, seed: Int) {
  var trial = Trial(size), rng = random.new(seed)
  for _ in 0..100 { trial.take_random_step(0, edit rng) }
  trial.settle(edit rng)
  victim = rng.below(size)
  affected = trial.reachable(victim, (member, other) => trial.depends_on(other, member))
  trial.apply(victim, :crash)
  trial.settle(edit rng)
  expect trial.rollbacks().sorted() == affected.keys().sorted()
}

test "a crash rolls no node back twice while the others keep talking" (size: TrialSize, seed: Int) {
  var trial = Trial(size), rng = random.new(seed)
  for _ in 0..100 { trial.take_random_step(0, edit rng) }
  trial.apply(rng.below(size), :crash)
  for _ in 0..600 { trial.take_random_step(0, edit rng) }
  trial.settle(edit rng)
  expect Set.of(trial.rollbacks()).size == trial.rollbacks().size
}

test "with no crash, no node loses a step, however often rounds are canceled" (
  size: TrialSize,
  seed: Int,
) {
  var trial = Trial(size), rng = random.new(seed)
  for _ in 0..600 {
    trial.take_random_step(0, edit rng)
    if rng.below(4) == 0 { trial.cancel(rng.below(size)) }
  }

  trial.settle(edit rng)
  expect trial.rollbacks().is_empty()
}

test "a rollback doesn't wait for a node that only undone messages were sent to" {
  var trial = Trial(2), rng = random.new(1)
  trial.send(0, 1)
  trial.apply(0, :crash)
  trial.settle(edit rng)
  trial.apply(0, :crash)
  trial.apply(0, :restart)
  expect trial.cluster.nodes[0].is_running() and trial.cluster.packets.is_empty()
}

test "an acknowledgment says what's saved, so that the sender's log doesn't grow for ever" {
  var trial = Trial(2), rng = random.new(1)
  trial.send(0, 1)
  trial.settle(edit rng)
  trial.apply(1, :begin_checkpoint)
  trial.settle(edit rng)
  trial.send(0, 1)
  reaction = trial.cluster.deliver(trial.cluster.packets.keys()[0])
  reply = trial.cluster.packets[reaction.tickets[0]].body
  expect reply is :link(message) and message.content == :ack(2, 1)
}
