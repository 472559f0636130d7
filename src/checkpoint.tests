// Nodes with fixed states, whose messages are delivered by hand.
data Group {
  nodes: List<Checkpoints>,
  states: List<State>,
  queue: Deque<(NodeId, NodeId, Message)> = Deque(),
  outcomes: List<Outcome> = [],
  full: NodeId? = none,
}

// Four nodes, with one message sent and received for each (sender, receiver).
fn group_after(messages: [(NodeId, NodeId)]) -> Group {
  var group = Group {
    nodes: List.filled_by(4, id => Checkpoints(id)),
    states: List.filled(4, State {}),
  }

  for (from, to) in messages { group.talk(from, to) }
  group
}

fn Group.talk(edit self, from: NodeId, to: NodeId) {
  @states[from].sent.set(to, @states[from].sent.of(to) + 1)
  @states[to].received.set(from, @states[to].received.of(from) + 1)
}

fn Group.post(edit self, from: NodeId, out: Output) {
  for (to, message) in out.messages { @queue.push_back((from, to, message)) }
  for event in out.events {
    if event is :ended(_, outcome) { @outcomes.push(outcome) }
  }
}

fn Group.begin(edit self, id: NodeId) { @post(id, @nodes[id].begin(@states[id], @full != id)) }

fn Group.retry(edit self, id: NodeId) { @post(id, @nodes[id].retry()) }

fn Group.cancel(edit self, id: NodeId) { @post(id, @nodes[id].cancel()) }

fn Group.deliver_one(edit self) {
  (from, to, message) = @queue.pop_front() else panic("a message is waiting")
  if message is :request(round, received) {
    request = Request { asker: from, round, received, is_outdated: false }
    @post(to, @nodes[to].answer(request, @states[to], @full != to))
  } else {
    @post(to, @nodes[to].handle(from, message))
  }
}

fn Group.deliver_all(edit self) {
  while not @queue.is_empty() { @deliver_one() }
}

// The nodes that have committed something.
fn Group.saved(self) -> List<NodeId> {
  @nodes.filter(node => node.committed != State {}).map(node => node.id)
}

fn Group.is_idle(self) -> Bool { @nodes.all(node => node.tentative is none) }

test "a request spreads to senders, through a cycle, and not to receivers" {
  var group = group_after([(1, 0), (2, 1), (0, 2), (0, 3)])
  group.begin(0)
  group.deliver_all()
  expect group.outcomes == [:committed] and group.saved() == [0, 1, 2] and group.is_idle()
}

test "a sender whose checkpoint has the message stays out" {
  var group = group_after([(1, 0)])
  group.begin(1)
  earlier = group.nodes[1].committed
  group.talk(1, 2)
  group.talk(3, 1)
  group.begin(0)
  group.deliver_all()
  expect group.outcomes == [:committed, :committed] and group.saved() == [0, 1]
  expect group.nodes[1].committed == earlier
}

test "an outdated request is refused, though the node has sent as many messages again" {
  var group = group_after([(1, 0)])
  request = Request {
    asker: 0,
    round: Round { leader: 0, number: 1 },
    received: 1,
    is_outdated: true,
  }

  expect not group.nodes[1].would_join(request, group.states[1], true)
  expect group.nodes[1].answer(request, group.states[1], true).messages
    == [(0, :refusal(1, :undone))]
}

test "one refusal makes every member discard" {
  var group = group_after([(1, 0), (2, 1)])
  group.full = each(0, 1, 2)
  group.begin(0)
  group.deliver_all()
  expect group.outcomes is [:refused(by, :no_space)] and group.full == by
  expect group.saved().is_empty() and group.is_idle()
}

test "a leader gives up on a silent node, which a late request draws in only once" {
  var group = group_after([(1, 0)])
  group.begin(0)
  for _ in 0..=patience { group.retry(0) }
  expect group.outcomes == [:timed_out([1])]
  late = group.queue[0]
  group.deliver_all()
  expect group.saved().is_empty() and group.is_idle()
  group.queue.push_back(late)
  group.deliver_one()
  expect group.is_idle()
}

test "a new answer renews a leader's patience, and a repeated one doesn't" {
  var group = group_after([(1, 0), (2, 0)])
  if each(false, true) { group.begin(1) }  // Then it answers that it has already saved.
  group.outcomes.clear()
  group.begin(0)
  group.deliver_one()
  answer = group.queue.pop_back() else panic("node 1 answers")
  for _ in 0..8 { group.retry(0) }
  for _ in 0..8 {
    group.queue.push_front(answer)
    group.deliver_one()
    group.retry(0)
  }

  expect group.outcomes.is_empty()
  group.retry(0)
  expect group.outcomes == [:timed_out([2])]
}

test "a request waits for a member that's still in its leader's last round" {
  var group = group_after([(1, 0)])
  group.begin(0)
  group.deliver_one()
  group.queue.clear()
  _ = group.nodes[0].crash()
  group.begin(0)
  group.deliver_all()
  expect group.outcomes.is_empty()
  for id in [1, 0] {
    group.retry(id)
    group.deliver_all()
  }

  expect group.outcomes == [:committed] and group.saved() == [0, 1]
}

test "a member that missed the verdict gets it after the leader has crashed" {
  is_decided = each(false, true)
  var group = group_after([(1, 0)])
  group.begin(0)
  group.deliver_one()
  if is_decided { group.deliver_one() }
  group.queue.clear()
  _ = group.nodes[0].crash()
  group.retry(1)
  group.deliver_all()
  expect group.is_idle() and group.saved() == if is_decided { [0, 1] } else { [] }
}

test "of two rounds that need each other's leader, the lower leader's commits" {
  var group = group_after([(1, 0), (0, 1)])
  group.begin(1)
  group.begin(0)
  group.deliver_all()
  group.retry(0)
  group.deliver_all()
  expect group.outcomes == [:refused(0, :busy(Round { leader: 0, number: 1 })), :committed]
  expect group.saved() == [0, 1]
}

// Node 0 leads and node 1 has joined. Their packets so far, and so the request to 2, are lost.
fn stuck_group() -> Group {
  var group = group_after([(1, 0), (2, 1)])
  group.begin(0)
  group.deliver_one()
  group.queue.clear()
  group
}

test "a leader's cancel discards at once, and tells the members" {
  var group = group_after([(1, 0), (2, 0)])
  group.begin(0)
  _ = group.queue.pop_back()
  group.deliver_all()
  group.cancel(0)
  expect group.outcomes == [:canceled(0)] and group.nodes[0].tentative is none
  group.deliver_all()
  expect group.is_idle() and group.saved().is_empty()
}

test "a member's cancel frees it without a retry, even if its offer was lost" {
  var group = stuck_group()
  group.cancel(1)
  expect group.outcomes.is_empty() and group.nodes[1].tentative is not none
  group.deliver_all()
  expect group.outcomes == [:canceled(1)] and group.is_idle() and group.saved().is_empty()
}

test "a member repeats a lost cancel at each retry, unless it has crashed" {
  has_crashed = each(false, true)
  var group = stuck_group()
  group.cancel(1)
  for _ in 0..each(0, 3) { group.retry(1) }
  group.queue.clear()
  if has_crashed { _ = group.nodes[1].crash() }
  group.retry(1)
  group.deliver_all()
  expect group.outcomes == [if has_crashed { :committed } else { :canceled(1) }] and group.is_idle()
}

test "a cancel that comes after the commit is answered with the commit" {
  var group = group_after([(1, 0)])
  group.begin(0)
  group.deliver_one()
  group.deliver_one()
  group.queue.clear()
  group.cancel(1)
  group.deliver_all()
  expect group.outcomes == [:committed] and group.saved() == [0, 1] and group.is_idle()
}

test "neither a late cancel nor its member's retries call off the next round" {
  var group = stuck_group()
  group.cancel(1)
  late = group.queue[0]
  group.deliver_all()
  group.begin(0)
  group.deliver_one()
  group.queue.clear()
  group.queue.push_back(late)
  group.retry(1)
  group.deliver_all()
  expect group.outcomes == [:canceled(1), :committed] and group.saved() == [0, 1, 2]
}

test "a request that was on its way when its member canceled still counts" {
  var group = group_after([(1, 0), (2, 1)])
  group.begin(0)
  group.deliver_one()
  group.cancel(1)
  group.deliver_one()
  group.deliver_one()
  expect group.nodes[2].is_in(Round { leader: 0, number: 1 })
}
