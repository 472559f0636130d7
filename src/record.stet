// What happened in a run, as seen from outside the nodes. A crashed node can't say what it lost, so
// that's worked out here.
import ./checkpoint { Outcome, Round }
import ./link { Payload }
import ./node { Event }
import ./rollback { Crash }
import ./state { NodeId, State, Steps }

pub data Message { from: NodeId, to: NodeId, label: Text }

pub data Ending { tick: Int, outcome: Outcome }

pub data Attempt {
  tick: Int,
  leader: NodeId,
  autosave_try: Int? = none,  // From 1. A `checkpoint` line's attempt has none.
  members: List<NodeId> = [],
  ending: Ending? = none,
}

pub data Loss { node: NodeId, steps: Steps }

// A message is replayed if it's received again, after this rollback undid its receipt.
pub data Rollback {
  tick: Int,
  crashed: NodeId,
  losses: List<Loss> = [],
  replays: List<Payload> = [],
}

pub type Entry = attempt(Round) | rollback(Crash)

// The steps and receipts are the ones that no rollback has undone.
pub data Progress {
  steps: Steps = 0,
  receipts: List<Payload> = [],
  checkpoints: Int = 0,
  rollbacks: Int = 0,
  lost_steps: Steps = 0,
  paused_ticks: Int = 0,  // Of the pauses that have ended.
  paused_since: Int? = none,
}

pub type Record {
  pub readonly nodes: List<Progress>,
  pub readonly messages: List<Message> = [],  // Indexed by payload. Each send has its own.
  pub readonly entries: List<Entry> = [],     // In the order that they began.
  pub readonly attempts: Map<Round, Attempt> = Map(),
  pub readonly rollbacks: Map<Crash, Rollback> = Map(),
  pub readonly has_autosave_line: Bool = false,
  undone_receipts: Map<Payload, Crash> = Map(),
}

pub fn Record.new(size: Size) -> Record { Record { nodes: List.filled(size, Progress {}) } }

pub fn Record.note_work(edit self, id: NodeId, units: u32) { @nodes[id].steps += units }

// Returns the payload that stands for this message.
pub fn Record.note_send(edit self, take message: Message) -> Payload {
  @nodes[message.from].steps += 1
  @messages.push(message)
  @messages.size - 1
}

// Says whether a node is paused from this tick on, which may be no change.
pub fn Record.note_paused(edit self, tick: Int, id: NodeId, is_paused: Bool) {
  edit progress = @nodes[id]
  if is_paused {
    progress.paused_since = progress.paused_since else tick
  } else if progress.paused_since.take() is some(start) {
    progress.paused_ticks += tick - start
  }
}

pub fn Record.note_autosave_line(edit self) { @has_autosave_line = true }

pub fn Record.note_autosave(edit self, round: Round, try_number: Int) {
  @attempts[round].autosave_try = try_number
}

pub fn Record.note(edit self, tick: Int, id: NodeId, event: Event) {
  match event {
    :received(_, payload) => @note_receipt(id, payload)
    :checkpoint(:began(round)) => {
      @entries.push(:attempt(round))
      @attempts[round] = Attempt { tick, leader: id }
    }
    :checkpoint(:saved(round)) => @attempts[round].members.push(id)
    :checkpoint(:ended(round, outcome)) => {
      edit attempt = @attempts[round]
      attempt.ending = Ending { tick, outcome }
      if outcome is :committed {
        for member in attempt.members { @nodes[member].checkpoints += 1 }
      }
    }
    :crashed(crash) => {
      @entries.push(:rollback(crash))
      @rollbacks[crash] = Rollback { tick, crashed: id }
    }
    :rolled_back(cause, state) => @note_rollback(id, cause, state)
  }
}

fn Record.note_receipt(edit self, id: NodeId, payload: Payload) {
  @nodes[id].steps += 1
  @nodes[id].receipts.push(payload)
  if @undone_receipts.swap_remove(payload) is some(crash) {
    @rollbacks[crash].replays.push(payload)
  }
}

fn Record.note_rollback(edit self, id: NodeId, cause: Crash, state: State) {
  edit progress = @nodes[id]
  lost = progress.steps - state.steps
  @rollbacks[cause].losses.push(Loss { node: id, steps: lost })
  progress.steps = state.steps
  progress.rollbacks += 1
  progress.lost_steps += lost
  for payload in progress.receipts.split_off(state.received.by_node.values().sum()) {
    @undone_receipts[payload] = cause
  }
}
