test "a checkpoint comes after the actions that were asked for before it, and only once" {
  var agenda = Agenda()
  agenda.add_action(:work(7))
  agenda.add_checkpoint()
  agenda.add_action(:work(8))
  expect not agenda.take_checkpoint(0)
  expect agenda.take_checkpoint(1)
  expect not agenda.take_checkpoint(1)
}
