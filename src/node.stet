// The rules that each node follows. A node sees only its own state and the inputs that it's given,
// and answers with packets to send. It has no clock, and no view of the others.
import ./checkpoint { Checkpoints, Request, Round }
import ./ends { End }
import ./link { Link, Payload }
import ./rollback { Crash, Notice, Parent, Recovery }
import ./state { NodeId, State }
import ./steps

part node_terms, proofs/node

// A rollback reuses message numbers, so a checkpoint packet says which of its receiver's
// generations its sender was counting in (src/link.stet).
pub type Body =
  | link(link.Message)
  | checkpoint(checkpoint.Message, generation: Size)
  | rollback(rollback.Message)

// All that can happen to a node, apart from a packet arriving. It must be running for the first
// three, which are its own doing.
pub type Input =
  | work(units: u32)
  | send(to: NodeId, payload: Payload)
  | begin_checkpoint
  | cancel_checkpoint
  | retry_timer
  | disk(has_space: Bool)
  | crash
  | restart

// What a node tells whoever watches the run. No other node sees these.
pub type Event =
  | received(from: NodeId, payload: Payload)
  | checkpoint(checkpoint.Event)
  | crashed(Crash)
  | rolled_back(cause: Crash, to: State)

pub data Output { messages: List<(NodeId, Body)> = [], events: List<Event> = [] }

type Mode =
  | normal
  | down
  | restarted  // It can't tell which checkpoint to restore until it hears its round's verdict.
  | recovering(Recovery)

pub type Node {
  // These survive a crash, apart from what Checkpoints and Link say that they lose.
  pub readonly checkpoints: Checkpoints,
  links: Map<NodeId, Link> = Map(),
  awaited: Set<NodeId> = Set(),   // The nodes whose links are waiting for an acknowledgment.
  contacts: Set<NodeId> = Set(),  // The nodes that it has talked to since its committed checkpoint.
  crashes: Size = 0,
  has_space: Bool = true,
  // These are lost.
  pub readonly live: State = State {},
  mode: Mode = :normal,
  held_notices: Map<NodeId, Notice> = Map(),  // To act on after the verdict.
}

pub fn Node.new(id: NodeId) -> Node { Node { checkpoints: Checkpoints(id) } }

// A node pauses while it's in a round, so that its tentative checkpoint stays its current state.
pub fn Node.is_running(self) -> Bool { @mode is :normal and @checkpoints.tentative is none }

// Whether the node is up but can't run, for a checkpoint round or a rollback.
pub fn Node.is_paused(self) -> Bool { @mode is not :down and not @is_running() }

// Whether the node is up and in a checkpoint round, which may be one that it joined before a crash.
pub fn Node.can_cancel(self) -> Bool { @mode is not :down and @checkpoints.tentative is not none }

// Whether the node is waiting for an answer, and so needs its retry timer.
pub fn Node.is_waiting(self) -> Bool {
  @mode is not :down and (not @is_running() or not @awaited.is_empty())
}

pub fn Node.apply(edit self, input: Input) -> Output {
  require @is_running() or input is not :work(_) | :send(_, _) | :begin_checkpoint
  proved require @is_well_formed()
  claim @is_well_formed() and @vouches_for(result)
  claim steps.is_own_step(old @checkpoints, @checkpoints)
  claim if input is :send(to, payload) {
    (old self).sends(self, to, payload)
  } else {
    (old self).responds(self, 0, none)
  }

  claim if input is :begin_checkpoint and (old self).can_commit_alone() {
    steps.adopts(old @checkpoints, @checkpoints, old @live)
  } else {
    steps.commits_nothing(old @checkpoints, @checkpoints)
  }

  // Rule 2: no timer, disk or restart makes a running node pause, or any node save.
  claim if old @is_running() and input is not :begin_checkpoint | :crash { @is_running() }
  claim (old self).saves_only_if(self, input is :begin_checkpoint)

  // The other claims go by these two, so they have to be what the inputs have made them.
  claim @has_space == if input is :disk(has_space) { has_space } else { old @has_space }
  claim if @has_crashed() { old @has_crashed() or input is :crash }

  // Rule 3.
  claim if input is not :crash and (old self).is_unaffected(0, none) {
    @live.steps >= old @live.steps
  }

  // Rule 10: its cancel packets name only this round, which it was in when it was told to cancel.
  claim if @checkpoints.canceled is some(round) and (old @checkpoints).canceled != round {
    input is :cancel_checkpoint and old @mode is not :down and (old @checkpoints).is_in(round)
  }

  was_running = @is_running()
  var out = Output {}
  match input {
    :work(units) => @count_action(units)
    :send(to, payload) => @send(to, payload, edit out)
    :begin_checkpoint => @post_checkpoint(@checkpoints.begin(@live, @has_space), edit out)
    :cancel_checkpoint => if @can_cancel() { @post_checkpoint(@checkpoints.cancel(), edit out) }
    :retry_timer => if @mode is not :down { @retry(edit out) }
    :disk(has_space) => @has_space = has_space
    :crash => if @mode is not :down { @crash(edit out) }
    :restart => if @mode is :down { @mode = :restarted }
  }

  spec midway = self
  prove if input is not :crash and not was_running and (old self).is_unaffected(0, none) {
    @is_unaffected(0, none)
  }

  prove input is :send(_, _) or (old self).responds(midway, 0, none)
  if not was_running {
    @catch_up(edit out)
    proof responses_add_up(old self, midway, self, 0, none, 0, none)
  }

  out
}

// Whether a packet shows an unsaved dependency: its sender has received a message that this node
// has neither saved nor undone, or has undone one that this node has received.
spec fn Node.is_concerned_by(self, from: NodeId, body: Body) -> Bool {
  match body {
    :checkpoint(:request(_, received), generation) =>
      received > @checkpoints.committed.sent.of(from) and generation >= @link_to(from).generation
    :rollback(:notice(notice)) => notice.sent < @live.received.of(from)
    else => false
  }
}

// A request is outdated if this node has rolled back since the generation that it counts in.
fn Node.read_request(
  self,
  asker: NodeId,
  round: Round,
  received: Size,
  generation: Size,
) -> Request {
  is_outdated = @links.get(asker) is some(link) and generation < link.generation
  Request { asker, round, received, is_outdated }
}

// Until it knows which checkpoint to restore, a node uses its links only to send what they hold.
// Link.heeds_after_restart says which packets it needs for that, and why it ignores the rest.
fn Node.ignores(self, from: NodeId, message: link.Message) -> Bool {
  @mode is :restarted and not (@links.get(from) is some(link) and link.heeds_after_restart(message))
}

// Whether a packet is sure to leave this node as it is, though it may get an answer.
pub fn Node.is_unmoved_by(self, from: NodeId, body: Body) -> Bool {
  if @mode is :down { return true }
  match body {
    :link(message) if @ignores(from, message) => true
    :link(message) =>
      @links.get(from) is some(link) and link.is_unmoved_by(message, @live.received.of(from))
    :checkpoint(:request(round, received), generation) => {
      request = @read_request(from, round, received, generation)
      not @checkpoints.would_join(request, @live, @has_space)
    }
    :checkpoint(:already_saved(number, _, _) | :refusal(number, _), _) =>
      @checkpoints.has_decided(number)
    :rollback(:notice(notice)) => @held_notices.get(from) == notice
      or (@mode is :recovering(recovery) and recovery.was_caused_by(from, notice.generation))
    :rollback(:reply(generation, _)) =>
      @mode is :recovering(recovery) and recovery.has_child(from, generation)
    else => false
  }
}

pub fn Node.handle(edit self, from: NodeId, body: Body) -> Output {
  proved require @is_well_formed()
  claim @is_well_formed() and @vouches_for(result)
  claim (old self).responds(self, from, body)
  claim if body is :checkpoint(message, _) {
    steps.is_response(old @checkpoints, @checkpoints, from, message)
  } else {
    identical(@checkpoints, old @checkpoints)
  }

  // Rules 2 and 3: no other packet makes a running node pause, save or lose a step.
  claim if old @is_running() and not (old self).is_concerned_by(from, body) {
    @is_running()
      and identical(@checkpoints.committed, old @checkpoints.committed)
      and @live.steps >= old @live.steps
  }

  claim if (old self).is_unaffected(from, body) { @live.steps >= old @live.steps }
  claim (old self).saves_only_if(self, (old self).is_concerned_by(from, body))
  claim @has_space == old @has_space and (old @has_crashed() or not @has_crashed())

  var out = Output {}
  if @mode is :down { return out }
  was_running = @is_running()
  match body {
    :link(message) => if not @ignores(from, message) { @handle_link(from, message, edit out) }
    :checkpoint(:request(round, received), generation) => {
      request = @read_request(from, round, received, generation)
      @post_checkpoint(@checkpoints.answer(request, @live, @has_space), edit out)
    }
    :checkpoint(message, _) => @post_checkpoint(@checkpoints.handle(from, message), edit out)
    :rollback(:notice(notice)) => @handle_notice(from, notice, edit out)
    :rollback(:reply(generation, is_paused)) => @handle_reply(from, generation, is_paused, edit out)
    :rollback(:resume(generation)) => if edit @mode is :recovering(recovery) {
      recovery.record_resume(from, generation)
    }
  }

  spec midway = self
  prove (old self).responds(midway, from, body)
  prove if not was_running and (old self).is_unaffected(from, body) { @is_unaffected(0, none) }
  if not was_running {
    @catch_up(edit out)
    proof responses_add_up(old self, midway, self, from, body, 0, none)
  }

  out
}

// Does whatever had to wait during a pause, as far as it can now. Notices come before messages, so
// that the node doesn't act on a message that it knows is undone.
fn Node.catch_up(edit self, edit out: Output) {
  proved require steps.is_well_formed(@checkpoints) and @is_in_order() and @vouches_for(out)
  claim identical(@checkpoints, old @checkpoints) and @is_well_formed() and @vouches_for(out)
  claim (old self).responds(self, 0, none)
  claim if (old self).is_unaffected(0, none) { @live.steps >= old @live.steps }
  claim old @has_crashed() or not @has_crashed()

  if @mode is :down or @checkpoints.tentative is not none { return }
  if @mode is :restarted { @roll_back(@last_crash(), none, edit out) }
  held = replace(edit @held_notices, Map())
  for from, notice in held {
    invariant @is_in_order() and @vouches_for(out) and (old self).responds(self, 0, none)
    invariant if (old self).is_unaffected(0, none) { identical(@live, old @live) }

    spec before = self
    @handle_notice(from, notice, edit out)
    proof responses_add_up(old self, before, self, 0, none, from, :rollback(:notice(notice)))
  }

  if @mode is :recovering(recovery) {
    if not recovery.is_over() { return }
    out.post_rollback(recovery.resumes())
    @contacts.clear()
    @mode = :normal
  }

  for peer in @links.keys() {
    invariant @is_in_order() and @vouches_for(out) and (old self).responds(self, 0, none)

    @receive_from(peer, edit out)
  }
}

fn Node.link(edit self, peer: NodeId) -> edit Link { @links.get_or_insert(peer, Link()) }

// Follows each change to what a link has sent, or to what's acknowledged.
fn Node.update_awaited(edit self, peer: NodeId) {
  if @link(peer).is_waiting() { @awaited.add(peer) } else { @awaited.swap_remove(peer) }
}

fn Node.count_action(edit self, steps: u32) {
  @live.actions += 1
  @live.steps += steps
}

fn Node.send(edit self, to: NodeId, payload: Payload, edit out: Output) {
  proved require @is_in_order() and @is_running() and out.messages.is_empty()
  claim @is_in_order() and @vouches_for(out) and (old self).sends(self, to, payload)
  claim @live.steps == old @live.steps + 1
  claim identical(@checkpoints, old @checkpoints) and identical(@mode, old @mode)

  @count_action(1)
  @contacts.add(to)
  @live.sent.set(to, @live.sent.of(to) + 1)
  out.post_link(to, @link(to).send(payload))
  @update_awaited(to)
}

fn Node.retry(edit self, edit out: Output) {
  proved require @is_well_formed() and out.messages.is_empty()
  claim @is_in_order() and @vouches_for(out) and identical(@mode, old @mode)
  claim steps.is_own_step(old @checkpoints, @checkpoints)
  claim steps.commits_nothing(old @checkpoints, @checkpoints)
  claim (old @checkpoints).tentative is not none or @checkpoints.tentative is none
  claim @checkpoints.canceled == (old @checkpoints).canceled
  claim (old self).responds(self, 0, none) and identical(@live, old @live)

  @post_checkpoint(@checkpoints.retry(), edit out)
  spec polled = self
  for peer in @awaited.keys() {
    invariant @is_in_order() and @vouches_for(out) and @has_same_ends(polled)

    out.post_link(peer, @link(peer).retry())
  }

  if @mode is :recovering(recovery) { out.post_rollback(recovery.pending_messages()) }
}

// How many of a peer's messages are in the committed checkpoint.
fn Node.saved_from(self, peer: NodeId) -> Size { @checkpoints.committed.received.of(peer) }

// How many it has received. If it has restarted in a round, they're only in what it saved for that.
fn Node.heard_from(self, peer: NodeId) -> Size {
  if @checkpoints.tentative is some(held) {
    held.state.received.of(peer)
  } else {
    @live.received.of(peer)
  }
}

fn Node.handle_link(edit self, from: NodeId, message: link.Message, edit out: Output) {
  proved require @is_in_order() and out.messages.is_empty()
  claim @is_in_order() and @vouches_for(out)
  claim identical(@checkpoints, old @checkpoints) and identical(@mode, old @mode)
  claim @live.steps >= old @live.steps and (old self).responds(self, from, :link(message))
  claim old @is_running() or identical(@live, old @live)

  received = @live.received.of(from)
  saved = @saved_from(from)
  out.post_link(from, @link(from).handle(message, received, saved))
  @update_awaited(from)
  spec midway = self
  @receive_from(from, edit out)
  proof responses_add_up(old self, midway, self, from, :link(message), 0, none)
}

fn Node.receive_from(edit self, peer: NodeId, edit out: Output) {
  proved require @is_in_order() and @vouches_for(out)
  claim @is_in_order() and @vouches_for(out) and (old self).responds(self, 0, none)
  claim identical(@checkpoints, old @checkpoints) and identical(@mode, old @mode)
  claim @live.steps >= old @live.steps and (old @is_running() or identical(@live, old @live))

  // Rule 5: it reports just the messages that its link has heard, in that order.
  claim (old self).reports_receipts(self, peer, old out, out)

  if not @is_running() { return }
  before = @live.received.of(peer)
  var received = before
  while @link(peer).take_next(received) is some(payload) {
    invariant every other: NodeId {
      other == peer or identical(@link_to(other), (old self).link_to(other))
    }

    invariant @link_to(peer).sends_like((old self).link_to(peer))
    invariant @link_to(peer).acknowledged == (old self).link_to(peer).acknowledged
    invariant @link_to(peer).log_start == (old self).link_to(peer).log_start
    invariant @link_to(peer).heard.size == received >= before
    invariant (old self).reports_receipts(self, peer, old out, out)
    invariant ends.responds((old self).end(peer), @end(peer), none)

    received += 1
    out.events.push(:received(peer, payload))
  }

  if received == before { return }
  @contacts.add(peer)
  @live.received.set(peer, received)
  @live.steps += received - before
  saved = @saved_from(peer)
  out.post_link(peer, [@link(peer).ack(received, saved)])
}

fn Node.last_crash(self) -> Crash { Crash { node: @checkpoints.id, number: @crashes } }

fn Node.crash(edit self, edit out: Output) {
  proved require @is_well_formed() and out.messages.is_empty()
  claim @is_well_formed() and out.messages.is_empty() and @mode is :down
  claim steps.is_own_step(old @checkpoints, @checkpoints)
  claim steps.commits_nothing(old @checkpoints, @checkpoints)
  claim (old self).responds(self, 0, none)

  // The other rules would be easier to keep if a crash left the node's memory alone.
  claim identical(@live, @checkpoints.committed) and @held_notices.is_empty()
  claim @checkpoints.canceled is none
  claim every peer: NodeId { @link_to(peer).inbox.is_empty() }

  @crashes += 1
  out.events.push(:crashed(@last_crash()))
  for event in @checkpoints.crash() { out.events.push(:checkpoint(event)) }
  for _, edit link in @links { link.crash() }
  prove every peer: NodeId {
    @link_to(peer).sends_like((old self).link_to(peer))
      and @link_to(peer).heard == (old self).link_to(peer).heard
      and @link_to(peer).peer_generation == (old self).link_to(peer).peer_generation
      and @link_to(peer).log_start == (old self).link_to(peer).log_start
      and @link_to(peer).inbox.is_empty()
  }

  @awaited = Set.of(@links.keys().filter(peer => @links[peer].is_waiting()))
  @live = @checkpoints.committed
  @held_notices.clear()
  @mode = :down
}

// Goes back to the committed checkpoint, and tells every node that this may affect.
fn Node.roll_back(edit self, cause: Crash, parent: Parent?, edit out: Output) {
  // A node never restores a checkpoint while it's in doubt about a newer one.
  proved require @checkpoints.tentative is none
  proved require @has_true_counts() and @awaits_the_right_nodes() and @vouches_for(out)
  claim identical(@live, @checkpoints.committed)
  claim @mode is :recovering(recovery) and recovery.parent == parent
  claim identical(@checkpoints, old @checkpoints) and identical(@held_notices, old @held_notices)
  claim @has_true_counts() and @has_true_notices() and @awaits_the_right_nodes()
  claim @nearly_vouches_for(out, parent)
  claim (old self).responds(self, 0, none)
  claim every peer: NodeId {
    @link_to(peer).peer_generation == (old self).link_to(peer).peer_generation
  }

  @live = @checkpoints.committed
  out.events.push(:rolled_back(cause, @live))
  var notices = Map<NodeId, Notice>()
  contacts = @contacts
  for peer in contacts {
    invariant @awaits_the_right_nodes()
    invariant every other: NodeId {
      if @contacts.has(other) and not _rest.has(other) {
        @link_to(other).is_rolled_back(
          (old self).link_to(other),
          @live.sent.of(other),
          @live.received.of(other),
        )
          and notices.get(other) is some(notice)
          and notice.generation == @link_to(other).generation
          and notice.sent == @live.sent.of(other)
          and notice.received == @live.received.of(other)
      } else {
        identical(@link_to(other), (old self).link_to(other)) and not notices.has(other)
      }
    }

    sent = @live.sent.of(peer)
    received = @live.received.of(peer)
    edit link = @link(peer)
    link.roll_back(sent, received)
    notices[peer] = Notice { cause, generation: link.generation, sent, received }
    @update_awaited(peer)
  }

  recovery = Recovery(parent, notices)
  out.post_rollback(recovery.pending_messages())
  @mode = :recovering(recovery)
}

fn Node.handle_notice(edit self, from: NodeId, notice: Notice, edit out: Output) {
  proved require @is_in_order() and @vouches_for(out)
  proved require @mode is not :down
    and (@mode is not :restarted or @checkpoints.tentative is not none)
  claim @is_in_order() and @vouches_for(out) and identical(@checkpoints, old @checkpoints)
  claim (old self).responds(self, from, :rollback(:notice(notice)))
  claim (identical(@live, old @live) and identical(@mode, old @mode))
    or ((old self).end(from).is_undone_by(notice)
      and @checkpoints.tentative is none
      and identical(@live, @checkpoints.committed)
      and @mode is :recovering(_))

  // Rule 11: it answers at once, unless the notice undoes or undid a message that it has heard.
  claim (old self).end(from).is_undone_by(notice)
    or (@mode is :recovering(recovery) and recovery.was_caused_by(from, notice.generation))
    or (@link_to(from).peer_generation >= notice.generation
      and out.messages.last() == (from, :rollback(:reply(notice.generation, false))))

  if notice.generation > @link(from).peer_generation {
    has_heard_undone = @heard_from(from) > notice.sent
    if has_heard_undone and @checkpoints.tentative is not none {
      @hold_notice(from, notice)
      return
    }

    if has_heard_undone {
      @roll_back(notice.cause, Parent { node: from, generation: notice.generation }, edit out)
    }

    out.post_link(from, @link(from).follow_peer(notice.generation, notice.received))
    @update_awaited(from)
  }

  // The reply to the notice that made this node roll back is the Recovery's to send.
  if @mode is :recovering(recovery) and recovery.was_caused_by(from, notice.generation) { return }
  out.post_rollback([(from, :reply(notice.generation, false))])
}

fn Node.hold_notice(edit self, from: NodeId, notice: Notice) {
  if @held_notices.get(from) is some(held) and held.generation > notice.generation { return }
  @held_notices[from] = notice
}

fn Node.handle_reply(edit self, from: NodeId, generation: Size, is_paused: Bool, edit out: Output) {
  proved require @is_well_formed() and out.messages.is_empty()
  claim @is_well_formed() and @vouches_for(out) and identical(@checkpoints, old @checkpoints)
  claim (old self).responds(self, from, :rollback(:reply(generation, is_paused)))
  claim identical(@live, old @live) and @is_running() == old @is_running()
  claim @has_crashed() == old @has_crashed()

  if edit @mode is :recovering(recovery) and recovery.has_sent(from, generation) {
    messages = recovery.record_reply(from, is_paused)
    out.post_rollback(messages)
  } else if is_paused {
    // That recovery has ended, or a crash has wiped it out, and the other node doesn't know.
    out.post_rollback([(from, :resume(generation))])
  }
}

fn Node.post_checkpoint(edit self, output: checkpoint.Output, edit out: Output) {
  proved require out.messages.is_empty() and steps.vouches_for_all(@checkpoints, output.messages)
  claim @vouches_for(out) and identical(self, Node { ..old self, contacts: @contacts })
  claim output.has_committed or identical(@contacts, old @contacts)

  if output.has_committed { @contacts.clear() }
  out.messages.append(output.messages.map(((to, message)) => {
    (to, Body.checkpoint(message, @links.get(to)?.peer_generation else 0))
  }))

  for event in output.events { out.events.push(:checkpoint(event)) }
}

fn Output.post_link(edit self, to: NodeId, messages: [link.Message]) {
  @messages.append(messages.map(message => (to, Body.link(message))))
}

fn Output.post_rollback(edit self, messages: [(NodeId, rollback.Message)]) {
  @messages.append(messages.map(((to, message)) => (to, Body.rollback(message))))
}
