// Simulated time, in enough detail to say what comes first within a tick.
import ./state { NodeId }

// The parts of a tick, in order. A fault is over from the start of the tick that it ends in. Disks
// come first, since a node that restarts may begin a checkpoint at once. Packets that took equally
// long arrive in the order that they were sent.
pub type Stage =
  | disk_full_over
  | crash_over
  | retry_timer
  | restart_packet
  | retried_packet
  | answer_to_restart
  | answer_to_retry
  | packet
  | line
  | autosave

// Retries, their packets and the answers to those go in the order of the `node` that retries, and
// autosaves in that of their leaders. So their places in a tick don't depend on when they were
// scheduled.
pub data Instant { tick: Int, stage: Stage, node: NodeId = 0 }

pub fn Instant.is_before(self, other: Instant) -> Bool {
  (@tick, Int(@stage), @node) < (other.tick, Int(other.stage), other.node)
}

pub fn Instant.plus(self, ticks: Int) -> Instant { Instant { ..self, tick: @tick + ticks } }

// When a packet arrives, if it's sent at this instant.
pub fn Instant.arrival(self, delay: Int) -> Instant {
  tick = @tick + delay
  match @stage {
    :crash_over => Instant { tick, stage: :restart_packet }
    :restart_packet => Instant { tick, stage: :answer_to_restart }
    :retry_timer => Instant { tick, stage: :retried_packet, node: @node }
    :retried_packet => Instant { tick, stage: :answer_to_retry, node: @node }
    else => Instant { tick, stage: :packet }
  }
}

// The first time after `now` that this instant comes round, if it does so once in each period.
pub fn Instant.next_after(self, now: Instant, period: Int) -> Instant {
  require period > 0
  claim result.stage == @stage and result.node == @node
  claim result.tick >= @tick and (result.tick - @tick) % period == 0

  // It's never late: no time round is left out between `now` and the result.
  claim now.is_before(result) and (result == self or not now.is_before(result.plus(-period)))

  if now.is_before(self) { return self }
  latest = @plus((now.tick - @tick) / period * period)
  if now.is_before(latest) { latest } else { latest.plus(period) }
}
