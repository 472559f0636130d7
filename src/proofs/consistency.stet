part of consistency

pub proof fn step_keeps_sound(
  before: [Checkpoints],
  after: [Checkpoints],
  id: NodeId,
  from: NodeId,
  message: Message?,
) {
  require is_sound(before) and is_step(before, after, id, from, message)
  claim is_sound(after)

  step_keeps_well_formed(before, after, id, from, message)
  step_keeps_polls(before, after, id, from, message)
  step_keeps_consistent(before, after, id, from, message)
}

proof fn step_keeps_well_formed(
  before: [Checkpoints],
  after: [Checkpoints],
  id: NodeId,
  from: NodeId,
  message: Message?,
) {
  require is_sound(before) and is_step(before, after, id, from, message)
  claim are_well_formed(after)

  if message is some(heard) and steps.tallies(before[id], after[id], from, heard) {
    tally_is_true(before, after[id], id, from, heard)
  }
}

// Adding a harmless message to a true poll gives a true poll.
proof fn tally_is_true(
  all: [Checkpoints],
  next: Checkpoints,
  id: NodeId,
  from: NodeId,
  message: Message,
) {
  require is_sound(all) and id < all.size and is_harmless(all, from, id, message)
  require steps.tallies(all[id], next, from, message)
  claim is_true_poll(all, id, all[id].last_led(), next.poll)
}

proof fn step_keeps_polls(
  before: [Checkpoints],
  after: [Checkpoints],
  id: NodeId,
  from: NodeId,
  message: Message?,
) {
  require is_sound(before) and is_step(before, after, id, from, message)
  claim has_true_polls(after)

  if message is some(heard) and steps.tallies(before[id], after[id], from, heard) {
    tally_is_true(before, after[id], id, from, heard)
  }
}

proof fn step_keeps_consistent(
  before: [Checkpoints],
  after: [Checkpoints],
  id: NodeId,
  from: NodeId,
  message: Message?,
) {
  require is_sound(before) and is_step(before, after, id, from, message)
  claim is_consistent(after)

  if commits_nothing(before[id], after[id])
      or (message is some(verdict) and steps.obeys(before[id], after[id], from, verdict)) {
    step_keeps_checkpoints(before, after, id, from, message)
  } else if message is some(heard) and steps.tallies(before[id], after[id], from, heard) {
    tally_is_true(before, after[id], id, from, heard)
    commit_is_consistent(before, after, id)
  } else {
    prove steps.acts_alone(before[id], after[id])
    prove every other in 0..before.size {
      other == id or identical(committed_of(after, other), committed_of(before, other))
    }
  }
}

// A complete poll shows every member's receipts as sent, and no checkpoint shows fewer sends than
// the one before it.
proof fn commit_is_consistent(before: [Checkpoints], after: [Checkpoints], id: NodeId) {
  require id < before.size == after.size and are_well_formed(before) and is_consistent(before)
  require every other in 0..before.size { other == id or identical(after[other], before[other]) }
  require before[id].is_leading and steps.commits(before[id], after[id])
  require is_true_poll(before, id, before[id].last_led(), after[id].poll)
  claim is_consistent(after) and commit_together(before, after, id)

  poll = after[id].poll
  prove commit_together(before, after, id)
  prove every node in 0..before.size {
    if poll.members.has(node) {
      identical(committed_of(before, node), before[node].committed)
    }
  }

  prove every channel: Channel { poll.needed_on(channel) == poll.shown_on(channel) }
}

// Hearing a verdict only tells a node what is already so.
pub proof fn step_keeps_checkpoints(
  before: [Checkpoints],
  after: [Checkpoints],
  id: NodeId,
  from: NodeId,
  message: Message?,
) {
  require is_sound(before) and is_step(before, after, id, from, message)
  require commits_nothing(before[id], after[id])
    or (message is some(heard) and steps.obeys(before[id], after[id], from, heard))
  claim has_same_checkpoints(before, after)
}

pub proof fn own_step_keeps_others(before: [Checkpoints], after: [Checkpoints], id: NodeId) {
  require is_sound(before) and is_step(before, after, id, id, none)
  claim if commits_nothing(before[id], after[id]) {
    has_same_checkpoints(before, after)
  } else {
    commits_alone(before, after, id, after[id].committed)
  }
}

pub proof fn step_keeps_harmless(
  before: [Checkpoints],
  after: [Checkpoints],
  id: NodeId,
  from: NodeId,
  message: Message?,
  sender: NodeId,
  receiver: NodeId,
  other: Message,
) {
  require is_sound(before) and is_step(before, after, id, from, message)
  require is_harmless(before, sender, receiver, other)
  claim is_harmless(after, sender, receiver, other)
}

pub proof fn response_is_all_or_nothing(
  before: [Checkpoints],
  after: [Checkpoints],
  id: NodeId,
  from: NodeId,
  message: Message,
) {
  require is_sound(before) and is_step(before, after, id, from, message)
  claim has_same_checkpoints(before, after)
    or (message is :offer(_, _) | :already_saved(_, _, _) and commit_together(before, after, id))

  if commits_nothing(before[id], after[id]) or steps.obeys(before[id], after[id], from, message) {
    step_keeps_checkpoints(before, after, id, from, message)
  } else {
    tally_is_true(before, after[id], id, from, message)
    commit_is_consistent(before, after, id)
  }
}
