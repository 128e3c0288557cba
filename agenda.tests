import ./helpers { at }

test "items come out once, when they're due, and soonest first" {
  var agenda = Agenda<Int>.new()
  for second in [3, 1, 4, 2] { agenda.add(at(second * 1s), second) }
  expect agenda.next_due() == at(1s) and agenda.take_due(at(1s - 1us)).is_empty()
  expect agenda.take_due(at(3s)) == [1, 2, 3]
  expect agenda.take_due(at(1h)) == [4]
  expect agenda.next_due() == MonotonicTime.distant_future()
}
