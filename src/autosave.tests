// It has a step from tick 5, and an age of 10. Its first wait is 3 ticks.
fn due_at_15(last_tick: Int = u32.max_value()) -> Autosave {
  var autosave = Autosave(3, last_tick)
  autosave.note_step(5)
  autosave.set(10)
  autosave
}

test "the oldest step decides, up to the last tick" {
  var autosave = due_at_15(last_tick: 20)
  autosave.note_step(9)
  expect [9, 15, 20, 21].map(now => autosave.next_from(now)) == [15, 15, 20, none]
  autosave.set(none)
  expect autosave.next_from(15) is none
}

test "each discard for a fault doubles the wait, so the longest run has few tries" {
  var autosave = due_at_15(), ticks = List<Int>()
  while autosave.next_from(0) is some(tick) {
    ticks.push(tick)
    expect autosave.begin() == ticks.size
    autosave.note_discard(tick)
  }

  expect ticks[..5] == [15, 18, 24, 36, 60] and ticks.size == 31
  expect ticks.last() == 3_221_225_484
}

test "the discard of a round that's no autosave doesn't count" {
  var autosave = due_at_15()
  _ = autosave.begin()
  autosave.note_discard(15)
  autosave.note_discard(17)
  expect autosave.next_from(17) == 18 and autosave.begin() == 2
}

test "a commit ends the holding off, and a rollback or a new setting doesn't" {
  var autosave = due_at_15()
  _ = autosave.begin()
  autosave.note_discard(15)
  has_committed = each(true, false)
  if has_committed { autosave.note_commit() } else { autosave.note_rollback() }
  expect autosave.next_from(16) is none

  autosave.set(0)
  autosave.note_step(16)
  expect autosave.next_from(16) == if has_committed { 16 } else { 18 }
  expect autosave.begin() == if has_committed { 1 } else { 2 }
}

test "a round that has refused before doubles the wait, until a commit and not a rollback" {
  stuck = Round { leader: 0, number: 1 }
  var autosave = due_at_15()
  autosave.set(0)
  _ = autosave.begin()
  autosave.note_discard(15, stuck)
  has_committed = each(true, false)
  if has_committed { autosave.note_commit() } else { autosave.note_rollback() }
  autosave.note_step(20)
  for (tick, round) in [(20, Round { leader: 0, number: 2 }), (30, stuck)] {
    _ = autosave.begin()
    autosave.note_discard(tick, round)
  }

  expect autosave.next_from(30) == if has_committed { 33 } else { 36 }
}
