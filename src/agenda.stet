// What the script has asked of one node so far.
import ./script { Action }

pub type Agenda {
  pub readonly actions: List<Action> = [],  // They're all kept, since a rollback may undo some.
  // For each checkpoint that it has yet to begin, the number of actions that come first.
  checkpoints: Deque<Size> = Deque(),
  // Crashes may overlap, and so may the times when the disk is full.
  pub crashes_in_force: Int = 0,
  pub disk_fulls_in_force: Int = 0,
}

pub fn Agenda.new() -> Agenda { Agenda {} }

pub fn Agenda.add_action(edit self, take action: Action) { @actions.push(action) }

pub fn Agenda.add_checkpoint(edit self) { @checkpoints.push_back(@actions.size) }

// Whether a checkpoint comes next, for a node whose state shows this many actions as done. Each is
// handed out only once, even if the node rolls back.
pub fn Agenda.take_checkpoint(edit self, done: Size) -> Bool {
  is_due = @checkpoints.first() is some(earlier_actions) and earlier_actions <= done
  if is_due { _ = @checkpoints.pop_front() }
  is_due
}
