fn offer(sent: [(NodeId, Size)], needs: [(NodeId, Size)]) -> Offer {
  Offer {
    sent: Counts { by_node: Map.of_pairs(sent) },
    needs: Counts { by_node: Map.of_pairs(needs) },
  }
}

test "a need is met only by enough messages on its own channel" {
  var poll = Poll()
  expect poll.add_member(0, offer([], [(1, 3)]))
  expect poll.show(Channel { sender: 1, receiver: 0 }, 2)
  expect poll.show(Channel { sender: 1, receiver: 2 }, 9)
  expect not poll.is_complete() and poll.unanswered() == [1]
  expect poll.add_member(1, offer([(0, 3)], [])) and poll.is_complete()
}

test "an answer may come before the need for it, and a repeat isn't news" {
  var poll = Poll()
  channel = Channel { sender: 1, receiver: 0 }
  expect poll.show(channel, 3) and not poll.show(channel, 3) and not poll.show(channel, 1)
  expect poll.add_member(0, offer([], [(1, 3)])) and poll.is_complete()
  expect not poll.add_member(0, offer([], [(1, 3)]))
}
