part of cluster

proof fn step_keeps_rules(
  before: [Checkpoints],
  after: [Checkpoints],
  packets: Map<Ticket, Packet>,
  id: NodeId,
  from: NodeId,
  message: checkpoint.Message?,
) {
  require consistency.is_sound(before) and are_harmless(before, packets)
  require consistency.is_step(before, after, id, from, message)
  claim consistency.is_sound(after) and are_harmless(after, packets)

  consistency.step_keeps_sound(before, after, id, from, message)
  prove every _, packet in packets {
    if packet.body is :checkpoint(other) {
      consistency.is_harmless(after, packet.from, packet.to, other)
    }
  } by {
    if packet.body is :checkpoint(other) {
      consistency.step_keeps_harmless(
        before, after, id, from, message, packet.from, packet.to, other,
      )
    }
  }
}
