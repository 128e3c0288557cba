import ./helpers { at }

test "timers are due soonest first, and then in the order that they were set" {
  var timers = Timers<Text>.new()
  for (name, due) in [("c", 2s), ("a", 2s), ("b", 1s), ("d", 3s)] { timers.set(name, at(due)) }
  expect timers.next_due() == at(1s) and timers.due_by(at(1s - 1us)).is_empty()
  expect timers.due_by(at(2s)) == ["b", "c", "a"]
}

test "a timer that's moved or canceled leaves nothing behind" {
  var timers = Timers<Text>.new()
  for due in [2s, 1s, 5s, 5s] {
    timers.set("a", at(due))
    expect timers.next_due() == at(due) and timers.queue.size == 1
  }

  timers.cancel("b")
  expect timers.names() == ["a"]
  timers.cancel("a")
  expect timers.names().is_empty() and timers.next_due() == MonotonicTime.distant_future()
}

test "bringing a timer forward never puts it off" {
  var timers = Timers<Text>.new()
  for due in [3s, 2s, 4s] { timers.bring_forward("a", at(due)) }
  expect timers.next_due() == at(2s)
}
