const period = 5

type Offset = Int where 1 <= it < period
type Step = tick | tick_and_run_out | add(Offset) | remove(u8)

test "the first arrival is the one that a clock finds, going tick by tick" (steps: List<Step>) {
  var skipped = SkippedArrivals(period), added = List<Int>(), now = 0, first: Int? = none
  for step in steps {
    match step {
      :tick | :tick_and_run_out => {
        now += 1
        if step is :tick_and_run_out {
          skipped.watch_from(now)
          first = none
        }

        if first is none and added.any(tick => (now - tick) % period == 0) { first = now }
      }
      :add(offset) => {
        added.push(now + offset)
        skipped.add(now + offset)
      }
      :remove(at) => if not added.is_empty() { skipped.remove(added.remove(at % added.size), now) }
    }

    expect first == if skipped.first is some(tick) and tick <= now { tick } else { none }
  }
}
