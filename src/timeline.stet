// The simulated clock, and what's scheduled to happen. Of things that are due at the same instant,
// the one that was scheduled first happens first.
import ./instant { Instant }

pub data Scheduled<T> { at: Instant, order: Int, happening: T }

fn is_sooner<T>(a: Scheduled<T>, b: Scheduled<T>) -> Bool {
  if a.at.tick != b.at.tick { return a.at.tick < b.at.tick }
  if a.at == b.at { a.order < b.order } else { a.at.is_before(b.at) }
}

pub type Timeline<T> {
  pub readonly now: Instant = Instant { tick: 0, stage: :line },
  pub readonly queue: Heap<Scheduled<T>> = Heap(),
  pub readonly scheduled_count: Int = 0,
}

pub fn Timeline.new() -> Timeline<T> { Timeline {} }

pub fn Timeline.schedule(edit self, at: Instant, take happening: T) {
  @queue.push(Scheduled { at, order: @scheduled_count, happening }, is_sooner)
  @scheduled_count += 1
}

// Whether anything is due before the lines of this tick.
pub fn Timeline.has_any_before_lines(self, tick: Int) -> Bool {
  @queue.peek() is some(next) and next.at.is_before(Instant { tick, stage: :line })
}

pub fn Timeline.move_to_lines(edit self, tick: Int) { @now = Instant { tick, stage: :line } }

// Moves the clock to the next thing that's scheduled, and returns it.
pub fn Timeline.advance(edit self) -> T {
  next = @queue.pop(is_sooner) else panic("something is scheduled")

  // A fault of no length ends after its line, and the clock doesn't go back for it.
  if @now.is_before(next.at) { @now = next.at }
  next.happening
}
