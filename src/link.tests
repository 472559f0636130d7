test "a message that comes early waits for the ones before it" {
  var sender = Link {}, receiver = Link {}
  first = sender.send(70)
  second = sender.send(71)
  _ = receiver.handle(second[0], 0, 0)
  expect receiver.take_next(0) is none
  _ = receiver.handle(first[0], 0, 0)
  expect receiver.take_next(0) == 70 and receiver.take_next(1) == 71
}

test "a repeat is acknowledged and not delivered" {
  var sender = Link {}, receiver = Link {}
  replies = receiver.handle(sender.send(70)[0], 1, 0)
  expect receiver.inbox.is_empty() and sender.is_waiting()
  _ = sender.handle(replies[0], 0, 0)
  expect not sender.is_waiting() and sender.retry().is_empty()
}

test "a message stays in the log until the peer has saved it" {
  var sender = Link {}
  for payload in 70..73 { _ = sender.send(payload) }
  _ = sender.handle(Link {}.ack(3, 0), 0, 0)
  expect sender.log.size == 3
  _ = sender.handle(Link {}.ack(3, 2), 0, 0)
  expect sender.log == Deque.of([72])
}

test "a retry sends one window, and an acknowledgment moves it on" {
  var sender = Link {}
  for payload in 0..100 { _ = sender.send(payload) }
  expect sender.retry().size == window
  expect sender.handle(Link {}.ack(5, 0), 0, 0).size == 5
}
