test "tasks come out once each, lowest first" {
  var agenda = Agenda.new()
  for (step, frame) in [(Size(5), u64(0)), (2, 7), (5, 0), (2, 1)] { agenda.mark((step, frame)) }
  expect agenda.next() == (2, 1)

  agenda.mark((3, 0))
  expect not agenda.is_ahead((2, 1))
  expect agenda.next() == (2, 7)
  expect agenda.next() == (3, 0)
  expect agenda.next() == (5, 0)
  expect agenda.next() is none
}
