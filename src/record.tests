type Head = Int where it >= 0

test "steps are counted and lost exactly, however many came before" (earlier: Head, units: u32) {
  start = each(earlier, Int.max_value())
  crash = Crash { node: 0, number: 1 }
  var record = Record(1)
  record.nodes[0] = Progress { steps: start, lost_steps: start }
  record.note_work(0, units)
  record.note(0, 0, :crashed(crash))
  record.note(0, 0, :rolled_back(crash, State {}))
  expect record.rollbacks[crash].losses[0].steps == i128(start) + units
  expect record.nodes[0].lost_steps == 2 * i128(start) + units
}
