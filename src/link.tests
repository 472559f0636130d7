test "a message that comes early waits for the ones before it" {
  var sender = Link(), receiver = Link()
  first = sender.send(70)
  second = sender.send(71)
  _ = receiver.handle(second[0], 0, 0)
  expect receiver.take_next(0) is none
  _ = receiver.handle(first[0], 0, 0)
  expect receiver.take_next(0) == 70 and receiver.take_next(1) == 71
}

test "a repeat is acknowledged and not delivered" {
  var sender = Link(), receiver = Link()
  replies = receiver.handle(sender.send(70)[0], 1, 0)
  expect receiver.inbox.is_empty() and sender.is_waiting()
  _ = sender.handle(replies[0], 0, 0)
  expect not sender.is_waiting() and sender.retry().is_empty()
}

test "a message stays in the log until the peer has saved it" {
  var sender = Link()
  for payload in 70..73 { _ = sender.send(payload) }
  _ = sender.handle(Link().ack(3, 0), 0, 0)
  expect sender.log.size == 3
  _ = sender.handle(Link().ack(3, 2), 0, 0)
  expect sender.log == Deque.of([72])
}

test "a retry sends one window, and an acknowledgment moves it on" {
  var sender = Link()
  for payload in 0..100 { _ = sender.send(payload) }
  expect sender.retry().size == window
  expect sender.handle(Link().ack(5, 0), 0, 0).size == 5
}

test "what a peer has rolled back past is replayed from the log" {
  var sender = Link(), receiver = Link()
  for payload in 70..73 { _ = sender.send(payload) }
  old_ack = receiver.ack(3, 1)
  _ = sender.handle(old_ack, 0, 0)
  receiver.roll_back(0, 1)
  replays = sender.follow_peer(receiver.generation, 1)
  expect replays.map(message => message.content) == [:data(1, 71), :data(2, 72)]

  // An acknowledgment from before the rollback doesn't stop the replay.
  _ = sender.handle(old_ack, 0, 0)
  expect sender.retry() == replays
}

test "an undone message isn't taken for the one that reuses its number" {
  var sender = Link(), receiver = Link()
  undone = sender.send(70)[0]
  _ = receiver.handle(undone, 0, 0)
  sender.roll_back(0, 0)
  _ = receiver.follow_peer(sender.generation, 0)
  _ = receiver.handle(undone, 0, 0)
  expect receiver.take_next(0) is none
  _ = receiver.handle(sender.send(80)[0], 0, 0)
  expect receiver.take_next(0) == 80
}

test "an acknowledgment of an undone message doesn't count for the one that reuses its number" {
  var sender = Link()
  _ = sender.send(70)
  late_ack = Link().ack(1, 0)
  sender.roll_back(0, 0)
  _ = sender.send(80)
  _ = sender.handle(late_ack, 0, 0)
  expect sender.is_waiting()
}

test "after a crash, acknowledgments matter only to a replay that retries can't finish" {
  (count, replayed, matters) = each((33, 0, true), (33, 32, true), (33, 33, false), (32, 0, false))
  var sender = Link(), receiver = Link()
  for payload in 0..count { _ = sender.send(payload) }
  expect not sender.heeds_after_restart(receiver.ack(1, 0))
  receiver.roll_back(0, 0)
  _ = sender.follow_peer(receiver.generation, 0)
  _ = sender.handle(receiver.ack(replayed, 0), 0, 0)
  expect sender.heeds_after_restart(receiver.ack(count, 0))
  sender.crash()
  expect sender.heeds_after_restart(receiver.ack(1, 0)) == matters
  expect not sender.heeds_after_restart(receiver.ack(count, 0))
}
