const notice = Notice { cause: Crash { node: 0, number: 1 }, generation: 4, sent: 0, received: 0 }

fn recovery_with(parent: Parent?) -> Recovery {
  Recovery(parent, Map.of_pairs([(2, notice), (3, notice)]))
}

test "the crashed node resumes when every notice is answered, and releases those that paused" {
  var recovery = recovery_with(none)
  expect recovery.record_reply(2, true).is_empty() and not recovery.is_over()
  expect recovery.pending_messages() == [(3, :notice(notice))]
  expect recovery.record_reply(3, false).is_empty() and recovery.is_over()
  expect recovery.resumes() == [(2, :resume(4))]
}

test "another node replies after its own notices are answered, and waits for its parent" {
  var recovery = recovery_with(Parent { node: 0, generation: 7 })
  expect recovery.record_reply(2, false).is_empty()
  expect recovery.record_reply(3, false) == [(0, :reply(7, true))]
  expect recovery.pending_messages() == [(0, :reply(7, true))]

  // A resume from an earlier rollback, or from another node, doesn't count.
  recovery.record_resume(0, 6)
  recovery.record_resume(2, 7)
  expect not recovery.is_over()
  recovery.record_resume(0, 7)
  expect recovery.is_over()
}

test "a crashed node that has talked to nobody resumes at once" {
  expect Recovery(none, Map()).is_over()
}
