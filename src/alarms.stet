// Begins each node's autosaves at the ticks that its Autosave picks, and tells that what the node
// does.
part of simulation

data Alarm {
  autosave: Autosave,
  tick: Int? = none,  // What it was last set for.
}

fn Simulation.next_autosave(self, id: NodeId) -> Int? {
  tick = try @alarms[id].autosave.next_from(@now().tick)
  if @cluster.nodes[id].is_running() { tick } else { none }
}

// An alarm is never taken back. The node is judged again when it goes off.
fn Simulation.set_autosave_alarm(edit self, id: NodeId) {
  tick = @next_autosave(id) else return
  if @alarms[id].tick == tick { return }
  @alarms[id].tick = tick
  @timeline.schedule(Instant { tick, stage: :autosave, node: id }, :autosave_alarm(id))
}

fn Simulation.begin_autosave_if_due(edit self, id: NodeId) {
  if @next_autosave(id) != @now().tick { return }
  try_number = @alarms[id].autosave.begin()
  @apply(id, :begin_checkpoint)
  round = Round { leader: id, number: @cluster.nodes[id].checkpoints.last_led() }
  @record.note_autosave(round, try_number)
  @attend_to(id)
}

fn Simulation.update_autosaves(edit self, id: NodeId, event: Event) {
  match event {
    :received(_, _) => @alarms[id].autosave.note_step(@now().tick)
    :rolled_back(_, _) => @alarms[id].autosave.note_rollback()
    :checkpoint(:ended(round, :committed)) => for member in @record.attempts[round].members {
      @alarms[member].autosave.note_commit()
    }
    :checkpoint(:ended(_, :refused(_, :busy(other)))) =>
      @alarms[id].autosave.note_discard(@now().tick, other)
    :checkpoint(:ended(_, _)) => @alarms[id].autosave.note_discard(@now().tick)
    :checkpoint(:began(_) | :saved(_)) | :crashed(_) => {}
  }
}
