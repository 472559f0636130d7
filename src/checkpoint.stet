// One node's rules for taking a checkpoint together with others.
//
// The node that wants one leads the round. It saves its state tentatively, and sends a request to
// each node that it has heard from since its last checkpoint. A node whose own checkpoint lacks
// those messages becomes a member: it saves too, and passes the request on. Every answer goes
// straight to the leader, which commits once all that the members received is shown as sent.
//
// Any member may cancel the round. Only the leader can discard it, though, since it may have
// committed already. So the others ask it to, and wait for the verdict as usual.
//
// Any packet may be lost, repeated or late. Members repeat theirs until they hear the verdict.
import ./poll { Channel, Offer, Poll }
import ./state { Counts, NodeId, State }
import ./steps

// How many retries in a row a leader waits through, without a new answer, before it gives up.
const patience = 8

// Each leader numbers its own rounds, from 1.
pub data Round { leader: NodeId, number: Size }

pub type Refusal =
  | no_space     // Its disk can't hold another checkpoint.
  | busy(Round)  // It's in this other round.
  | undone       // A crash has undone the messages that it was asked to save.

pub type Verdict = commit | discard

// Answers and cancels go to the leader, and verdicts come from it, so a number names their round.
pub type Message =
  | request(round: Round, received: Size)
  | offer(number: Size, offer: Offer)
  | already_saved(number: Size, asker: NodeId, sent: Size)
  | refusal(number: Size, reason: Refusal)
  | cancel(number: Size)
  | verdict(number: Size, verdict: Verdict)

pub type Outcome =
  | committed
  | refused(by: NodeId, reason: Refusal)
  | timed_out(silent: List<NodeId>)
  | leader_crashed
  | canceled(by: NodeId)

// What a node tells whoever watches the run. No other node sees these.
pub type Event = began(Round) | saved(Round) | ended(Round, Outcome)

pub data Output {
  messages: List<(NodeId, Message)> = [],
  events: List<Event> = [],
  has_committed: Bool = false,  // Whether this node's committed checkpoint was replaced.
}

pub data Tentative { round: Round, state: State }

// A request to save, as the node that's asked sees it.
pub data Request {
  asker: NodeId,
  round: Round,
  received: Size,  // How many of this node's messages the asker has received.
  // Whether the asker counted them before it heard of this node's last rollback, which undid the
  // unsaved ones. Other messages may have their numbers by now.
  is_outdated: Bool,
}

pub type Checkpoints {
  // These are on disk.
  pub readonly id: NodeId,
  pub readonly committed: State = State {},
  pub readonly tentative: Tentative? = none,
  // For each leader, the last of its rounds that this node has saved for.
  pub readonly joined: Counts = Counts {},
  // For each node, the last round that this node led and committed with it as a member. Writing
  // these numbers is what commits a round.
  pub readonly approved: Counts = Counts {},
  // These are lost in a crash.
  pub readonly is_leading: Bool = false,  // Whether its own last round is still undecided.
  pub readonly poll: Poll = Poll(),
  quiet_retries: Size = 0,
  pub readonly canceled: Round? = none,  // The last round that it asked a leader to discard.
}

pub fn Checkpoints.new(id: NodeId) -> Checkpoints { Checkpoints { id } }

// The number of the last round that this node began.
pub fn Checkpoints.last_led(self) -> Size { @joined.of(@id) }

pub fn Checkpoints.is_in(self, round: Round) -> Bool {
  @tentative is some(held) and held.round == round
}

fn Checkpoints.is_polling(self, number: Size) -> Bool { @is_leading and number == @last_led() }

pub fn Checkpoints.has_decided(self, number: Size) -> Bool {
  number <= @last_led() and not @is_polling(number)
}

// Whether a request would make this node a member. No other request changes it.
pub fn Checkpoints.would_join(self, request: Request, live: State, has_space: Bool) -> Bool {
  @tentative is none
    and has_space
    and not request.is_outdated
    and request.round.leader != @id
    and request.round.number > @joined.of(request.round.leader)
    and @committed.sent.of(request.asker) < request.received <= live.sent.of(request.asker)
}

// Begins a round, to save `live`.
pub fn Checkpoints.begin(edit self, live: State, has_space: Bool) -> Output {
  require @tentative is none
  proved require steps.is_well_formed(self) and steps.covers(live.sent, @committed.sent)
  claim steps.is_own_step(old self, self) and steps.vouches_for_all(self, result.messages)
  claim if has_space { identical(steps.latest(self), live) } else { @tentative is none }
  claim steps.saves_only(old self, self, live, result.has_committed) and @canceled == old @canceled
  claim if has_space and steps.needs_nobody(old self, live) {
    steps.adopts(old self, self, live)
  } else {
    steps.commits_nothing(old self, self)
  }

  round = Round { leader: @id, number: @last_led() + 1 }
  var out = Output { events: [:began(round)] }
  if not has_space {
    @joined.set(@id, round.number)
    out.events.push(:ended(round, :refused(@id, :no_space)))
    return out
  }

  held = @save(round, live)
  out.events.push(:saved(round))
  @is_leading = true
  @poll = Poll()
  prove if steps.needs_nobody(old self, live) { @member_offer(held).needs_only(@id) }
  @record_offer(@id, @member_offer(held), edit out)
  prove if steps.needs_nobody(old self, live) { not @is_leading }
  prove steps.is_well_formed(self)
  prove if @is_leading { steps.joins(old self, self) }
  prove if not @is_leading {
    every sender: NodeId {
      @poll.needed_on(Channel { sender, receiver: @id })
        == @poll.shown_on(Channel { sender, receiver: @id })
    }
  }

  prove if not @is_leading { steps.acts_alone(old self, self) }
  if @is_leading { @ask_dependencies(held, edit out) }
  out
}

// Answers a request, and joins its round if it must. `live` is what this node would save.
pub fn Checkpoints.answer(edit self, request: Request, live: State, has_space: Bool) -> Output {
  proved require steps.is_well_formed(self)
  proved require @tentative is not none or steps.covers(live.sent, @committed.sent)
  claim steps.is_response(old self, self, request.asker, :request(request.round, request.received))
  claim steps.saves_only(old self, self, live, result.has_committed)
  claim if old @tentative is none
      and live.sent.of(request.asker) <= (old @committed).sent.of(request.asker) {
    @tentative is none and not result.has_committed
  }

  claim has_space or @tentative is none or identical(@tentative, old @tentative)
  claim steps.vouches_for_all(self, result.messages)
  claim if (old self).would_join(request, live, has_space) {
    @is_in(request.round)
  } else {
    identical(self, old self) and result.events.is_empty()
  }

  Request { asker, round, received, .. } = request
  var out = Output {}

  // A member's offer answers everyone who asks it, and it repeats that by itself.
  if round.leader == @id or @is_in(round) { return out }
  sent = @committed.sent.of(asker)
  if received <= sent {
    out.messages.push((round.leader, :already_saved(round.number, asker, sent)))
  } else if round.number <= @joined.of(round.leader) {
    // That round is over. If a late request could draw a node in again, it might never die out.
  } else if @tentative is some(held) {
    // Of two rounds that meet, the one with the lower leader waits, and its asker will ask again.
    // The other fails, so that they can't wait for each other.
    if held.round.leader < round.leader { refuse(round, :busy(held.round), edit out) }
  } else if request.is_outdated or received > live.sent.of(asker) {
    refuse(round, :undone, edit out)
  } else if not has_space {
    refuse(round, :no_space, edit out)
  } else {
    held = @save(round, live)
    out.events.push(:saved(round))
    out.messages.push(@offer_to_leader(held))
    @ask_dependencies(held, edit out)
  }

  out
}

// Handles any message but a request. None of these makes a node save.
pub fn Checkpoints.handle(edit self, from: NodeId, message: Message) -> Output {
  proved require steps.is_well_formed(self) and message is not :request(_, _)
  claim steps.is_response(old self, self, from, message)
  claim steps.saves_only(old self, self, steps.latest(old self), result.has_committed)
  claim if old @tentative is none { @tentative is none and not result.has_committed }
  claim @tentative is none or identical(@tentative, old @tentative)
  claim steps.vouches_for_all(self, result.messages)

  // Rule 10: a cancel ends the round that it names, if that's still open, and no other.
  claim if message is :cancel(number) {
    round = Round { leader: @id, number }
    if (old self).is_in(round) {
      steps.gives_up(old self, self) and result.events == [:ended(round, :canceled(from))]
    } else {
      identical(self, old self) and result.events.is_empty()
    }
  }

  var out = Output {}
  match message {
    :request(_, _) => panic("a request goes to `answer`")
    :offer(number, offer) => if @is_polling(number) {
      @record_offer(from, offer, edit out)
    } else if @has_decided(number) {
      out.messages.push((from, @verdict_for(from, number)))
    }
    :already_saved(number, asker, sent) => if @is_polling(number) {
      is_news = @poll.show(Channel { sender: from, receiver: asker }, sent)
      if is_news { @note_progress(edit out) }
    }
    :refusal(number, reason) => if @is_polling(number) { @decide(:refused(from, reason), edit out) }
    :cancel(number) => @answer_cancel(from, number, edit out)
    :verdict(number, verdict) => if not @is_leading and @is_in(Round { leader: from, number }) {
      @obey(verdict, edit out)
    }
  }

  out
}

// Calls off the round that this node is in, if there is one.
pub fn Checkpoints.cancel(edit self) -> Output {
  proved require steps.is_well_formed(self)
  claim steps.is_own_step(old self, self) and steps.vouches_for_all(self, result.messages)
  claim steps.commits_nothing(old self, self) and not result.has_committed

  // Rule 10: a leader discards its round, and a member asks for just the round that it's in.
  claim match old @tentative {
    none => identical(self, old self) and result.messages.is_empty() and result.events.is_empty()
    some(own) if own.round.leader == @id => steps.gives_up(old self, self)
      and @canceled == old @canceled
      and result.events == [:ended(own.round, :canceled(@id))]
    some(own) => identical(self, Checkpoints { ..old self, canceled: own.round })
      and result.messages == [(own.round.leader, :cancel(own.round.number))]
      and result.events.is_empty()
  }

  var out = Output {}
  held = @tentative else return out
  if @is_leading {
    @decide(:canceled(@id), edit out)
  } else {
    @canceled = held.round
    out.messages.push(cancel_to_leader(held.round))
  }

  out
}

// Called at intervals while the node holds a tentative checkpoint.
pub fn Checkpoints.retry(edit self) -> Output {
  proved require steps.is_well_formed(self)
  claim steps.is_own_step(old self, self) and steps.vouches_for_all(self, result.messages)
  claim steps.stays(old self, self) or steps.gives_up(old self, self)
  claim not result.has_committed and @canceled == old @canceled

  var out = Output {}
  held = @tentative else return out
  if @is_leading {
    @quiet_retries += 1
    if @quiet_retries > patience {
      @decide(:timed_out(@poll.unanswered()), edit out)
      return out
    }
  } else if @canceled == held.round {
    out.messages.push(cancel_to_leader(held.round))
  } else {
    out.messages.push(@offer_to_leader(held))
  }

  @ask_dependencies(held, edit out)
  out
}

// A leader forgets its open round, which can then never commit. A member keeps its tentative
// checkpoint, since the leader may have committed it already, but forgets any cancel.
pub fn Checkpoints.crash(edit self) -> List<Event> {
  proved require steps.is_well_formed(self)
  claim steps.is_own_step(old self, self) and steps.commits_nothing(old self, self)
  claim @tentative is none or identical(@tentative, old @tentative)
  claim @canceled is none

  @canceled = none
  if not @is_leading { return [] }
  @is_leading = false
  @poll = Poll()
  @tentative = none
  [:ended(Round { leader: @id, number: @last_led() }, :leader_crashed)]
}

// The member gets its verdict at once, even if its offer hasn't come or the round is over.
fn Checkpoints.answer_cancel(edit self, member: NodeId, number: Size, edit out: Output) {
  proved require steps.is_well_formed(self) and out.messages.is_empty()

  if @is_polling(number) {
    @decide(:canceled(member), edit out)
    if @poll.members.has(member) { return }
  }

  if @has_decided(number) { out.messages.push((member, @verdict_for(member, number))) }
}

fn cancel_to_leader(round: Round) -> (NodeId, Message) { (round.leader, :cancel(round.number)) }

fn refuse(round: Round, reason: Refusal, edit out: Output) {
  out.messages.push((round.leader, :refusal(round.number, reason)))
}

fn Checkpoints.save(edit self, round: Round, live: State) -> Tentative {
  held = Tentative { round, state: live }
  @joined.set(round.leader, round.number)
  @tentative = held
  held
}

// The received counts of `state` that are beyond the committed checkpoint's.
fn Checkpoints.unsaved_receipts(self, state: State) -> Counts {
  claim every sender: NodeId {
    count = state.received.of(sender)
    result.by_node.get(sender)
      == if count > @committed.received.of(sender) { some(count) } else { none }
  }

  var unsaved = Counts {}
  for sender, count in state.received.by_node {
    if count > @committed.received.of(sender) { unsaved.set(sender, count) }
  }

  unsaved
}

fn Checkpoints.ask_dependencies(self, held: Tentative, edit out: Output) {
  proved require identical(@tentative, some(held)) and steps.vouches_for_all(self, out.messages)
  claim steps.vouches_for_all(self, out.messages) and out.has_committed == old out.has_committed

  if @canceled == held.round { return }
  for sender, count in @unsaved_receipts(held.state).by_node {
    if sender != held.round.leader { out.messages.push((sender, :request(held.round, count))) }
  }
}

fn Checkpoints.member_offer(self, held: Tentative) -> Offer {
  claim if identical(@tentative, some(held)) { steps.is_true_offer(self, result) }

  Offer { sent: held.state.sent, needs: @unsaved_receipts(held.state) }
}

fn Checkpoints.offer_to_leader(self, held: Tentative) -> (NodeId, Message) {
  (held.round.leader, :offer(held.round.number, @member_offer(held)))
}

fn Checkpoints.record_offer(edit self, from: NodeId, offer: Offer, edit out: Output) {
  proved require steps.is_well_formed(self) and @is_leading and out.messages.is_empty()

  if @poll.add_member(from, offer) { @note_progress(edit out) }
}

fn Checkpoints.note_progress(edit self, edit out: Output) {
  proved require steps.is_well_formed(self) and @is_leading and out.messages.is_empty()

  @quiet_retries = 0
  if @poll.is_complete() { @decide(:committed, edit out) }
}

// Ends the open round, and tells its members.
fn Checkpoints.decide(edit self, outcome: Outcome, edit out: Output) {
  proved require steps.is_well_formed(self) and @is_leading and out.messages.is_empty()
  proved require outcome is not :committed or @poll.is_complete()
  claim steps.is_well_formed(self) and steps.vouches_for_all(self, out.messages)
  claim out.has_committed == (old out.has_committed or outcome is :committed)
  claim out.events == old out.events + [:ended(Round { leader: @id, number: @last_led() }, outcome)]
  claim @canceled == old @canceled
  claim if outcome is :committed {
    steps.commits(old self, self)
  } else {
    steps.gives_up(old self, self)
  }

  @is_leading = false
  number = @last_led()
  verdict: Verdict = if outcome is :committed { :commit } else { :discard }
  for member in @poll.members {
    invariant steps.vouches_for_all(self, out.messages)
    invariant every (_, message) in out.messages {
      message is :verdict(n, v) and n == number and v == verdict
    }

    invariant verdict is :commit or identical(@approved, old @approved)
    invariant every node: NodeId {
      is_told = @poll.members.has(node) and not _rest.has(node) and node != @id
      @approved.of(node)
        == if verdict is :commit and is_told { number } else { (old @approved).of(node) }
    }

    if member == @id { continue }
    if verdict is :commit { @approved.set(member, number) }
    out.messages.push((member, :verdict(number, verdict)))
  }

  @obey(verdict, edit out)
  out.events.push(:ended(Round { leader: @id, number }, outcome))
}

// A member joins no other round until it has heard this one's verdict, so a leader only has to
// remember the last round that it committed for each.
fn Checkpoints.verdict_for(self, member: NodeId, number: Size) -> Message {
  :verdict(number, if @approved.of(member) == number { :commit } else { :discard })
}

fn Checkpoints.obey(edit self, verdict: Verdict, edit out: Output) {
  held = @tentative.take() else panic("a verdict is about a tentative checkpoint")
  if verdict is :discard { return }
  @committed = held.state
  out.has_committed = true
}
