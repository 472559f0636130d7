// The packets of skipped retries, as their receiver would have met them. They change nothing in a
// node, but any packet starts its retry timer, even while it's down. So they decide the ticks at
// which it will retry, if it comes to wait for something.

pub type SkippedArrivals {
  period: Int,
  counts: Map<Int, Int> = Map(),  // How many arrive at each tick of a period.
  // The tick of the first that arrives after the timer last ran out, which may be in the past.
  pub readonly first: Int? = none,
}

pub fn SkippedArrivals.new(period: Int) -> SkippedArrivals { SkippedArrivals { period } }

// A packet will arrive at this tick, which is less than a period away, and then once in each
// period.
pub fn SkippedArrivals.add(edit self, tick: Int) {
  @counts.increment(tick % @period)
  @first = min(@first else tick, tick)
}

// The packet that was added with this tick isn't skipped after the tick `now`.
pub fn SkippedArrivals.remove(edit self, tick: Int, now: Int) {
  phase = tick % @period
  @counts[phase] -= 1
  if @counts[phase] > 0 { return }
  _ = @counts.swap_remove(phase)
  if @first is some(first) and first > now and first % @period == phase { @watch_from(now + 1) }
}

// Forgets the arrivals before this tick.
pub fn SkippedArrivals.watch_from(edit self, tick: Int) {
  @first = @counts.map((phase, _) => tick + (phase - tick).floor_mod(@period)).min()
}
