// Simulated time, in enough detail to say what comes first within a tick.
import ./state { NodeId }

// The parts of a tick, in order. A fault is over from the start of the tick that it ends in. Disks
// come first, since a node that restarts may begin a checkpoint at once.
pub type Stage = disk_full_over | crash_over | retry_timer | retried_packet | packet | line

// Retries, and the packets that they send, go in the order of the `node` that retries. So a retry's
// place in its tick doesn't depend on when it was scheduled.
pub data Instant { tick: Int, stage: Stage, node: NodeId = 0 }

pub fn Instant.is_before(self, other: Instant) -> Bool {
  (@tick, Int(@stage), @node) < (other.tick, Int(other.stage), other.node)
}

pub fn Instant.plus(self, ticks: Int) -> Instant { Instant { ..self, tick: @tick + ticks } }

// When a packet arrives, if it's sent at this instant.
pub fn Instant.arrival(self, delay: Int) -> Instant {
  tick = @tick + delay
  if @stage is :retry_timer {
    Instant { tick, stage: :retried_packet, node: @node }
  } else {
    Instant { tick, stage: :packet }
  }
}

// The first time after `now` that this instant comes round, if it does so once in each period.
pub fn Instant.next_after(self, now: Instant, period: Int) -> Instant {
  require period > 0
  claim result.stage == @stage and result.node == @node
  claim result.tick >= @tick and (result.tick - @tick) % period == 0

  // It's never late: no time round is left out between `now` and the result.
  claim now.is_before(result) and (result == self or not now.is_before(result.plus(-period)))

  if now.is_before(self) { return self }
  latest = @plus((now.tick - @tick) / period * period)
  if now.is_before(latest) { latest } else { latest.plus(period) }
}
