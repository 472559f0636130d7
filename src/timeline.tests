test "things happen in order of their instants, and then in the order that they were scheduled" {
  var timeline = Timeline<Int>()
  timeline.schedule(Instant { tick: 6, stage: :crash_over }, 4)
  timeline.schedule(Instant { tick: 5, stage: :packet }, 2)
  timeline.schedule(Instant { tick: 5, stage: :packet }, 3)
  timeline.schedule(Instant { tick: 5, stage: :retry_timer }, 1)
  for expected in 1..=3 { expect timeline.advance() == expected }
  expect not timeline.has_any_before_lines(5) and timeline.has_any_before_lines(6)
}

test "the clock doesn't go back for a fault of no length" {
  var timeline = Timeline<Int>()
  timeline.move_to_lines(5)
  timeline.schedule(Instant { tick: 5, stage: :crash_over }, 1)
  expect timeline.advance() == 1 and timeline.now == Instant { tick: 5, stage: :line }
}
