test "work is counted exactly, however many steps came before" (earlier: Size, units: u32) {
  start = each(earlier, Size.largest())
  var node = Node(0)
  node.live.steps = start
  _ = node.apply(:work(units))
  expect node.live.steps == i128(start) + units
}
