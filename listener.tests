import ./answers { holds_nothing }
import ./helpers { at, check_query, drops, general_query, wants }
import ./message { Check }
import ./timing { draws }

fn new_listener(timing: Timing = Timing {}) -> Listener<Text, Int> { Listener.new(timing) }

test "a change is reported at once, and names only the sources that changed" {
  var listener = new_listener()
  expect listener.listen("news", Filter.only([1, 2]), at(0s)) == wants("news", Filter.only([1, 2]))
  expect listener.listen("news", Filter.all_but([2, 3]), at(0s))
    == Report { group: "news", wanted: Filter.all_but([1, 2, 3]), dropped: Filter.only([2]) }
  expect listener.wants("news", 1)
    and not listener.wants("news", 2)
    and not listener.wants("sport", 1)
  expect listener.groups() == ["news"]

  expect listener.leave("news", at(0s)) == drops("news", Filter.all_but([2, 3]))
  expect listener.groups().is_empty()
}

test "nothing is reported when nothing changes" {
  var listener = new_listener()
  expect listener.leave("news", at(0s)) is none
  expect listener.next_tick() == MonotonicTime.distant_future()
  _ = listener.listen("news", Filter.only([1, 2]), at(0s))
  expect listener.listen("news", Filter.only([2, 1]), at(0s)) is none
}

test "a change is sent as many times as the robustness says" {
  robustness = each(1..=4)
  var listener = new_listener(Timing { robustness })
  _ = listener.listen("sport", Filter.everything(), at(-10s))
  while listener.next_tick() < at(0s) { _ = listener.tick(listener.next_tick()) }

  _ = listener.listen("news", Filter.everything(), at(0s))
  for second in 1..robustness {
    expect listener.next_tick() == at(second * 1s)
      and listener.tick(at(second * 1s - 1us)).is_empty()
    expect listener.tick(at(second * 1s)) == [wants("news", Filter.everything())]
  }

  expect listener.next_tick() == MonotonicTime.distant_future()
}

test "a listener's very first joins are sent twice, even with a robustness of 1" {
  var listener = new_listener(Timing { robustness: 1 })
  _ = listener.listen("news", Filter.only([1]), at(0s))
  _ = listener.listen("sport", Filter.only([2]), at(250ms - 1us))
  _ = listener.listen("weather", Filter.only([3]), at(250ms))
  expect listener.next_tick() == at(250ms)
  expect listener.tick(at(250ms)) == [wants("news", Filter.only([1]))]
  expect listener.tick(at(500ms - 1us)) == [wants("sport", Filter.only([2]))]
  expect listener.next_tick() == MonotonicTime.distant_future()
}

test "with a robustness of 1, a departure is sent twice only if it closely follows a report" {
  var listener = new_listener(Timing { robustness: 1 })
  _ = listener.listen("news", Filter.only([1]), at(0s))
  _ = listener.tick(at(250ms))
  if each(true, false) {
    _ = listener.listen("news", Filter.only([1, 2]), at(10s))
  } else {
    listener.hear_query(general_query(5, Timing { robustness: 1 }), at(10s), 0)
    _ = listener.tick(at(10s))
  }

  (left, is_repeated) = each((10.25s - 1us, true), (10.25s, false))
  expect listener.tick(at(left)).is_empty()
  departure = listener.leave("news", at(left)) else panic("it had joined")
  if is_repeated {
    expect listener.next_tick() == at(left + 250ms)
    expect listener.tick(at(left + 250ms)) == [departure]
  }

  expect listener.next_tick() == MonotonicTime.distant_future()
}

test "a departure's copies are a repeat interval apart, counted from a late tick" {
  var listener = listening_to(Filter.only([1]))
  listener.hear_query(general_query(5, Timing { robustness: 3, repeat_interval: 3s }), at(5s), 0)
  _ = listener.tick(at(5s))
  _ = listener.leave("news", at(10s))
  expect listener.next_tick() == at(13s)
  expect listener.tick(at(14s)) == [drops("news", Filter.only([1]))]
  expect listener.next_tick() == at(17s)
}

test "a change that has been undone isn't repeated as it was" {
  var listener = new_listener()
  _ = listener.listen("news", Filter.only([1, 2]), at(0s))
  _ = listener.listen("news", Filter.only([2]), at(0.5s))
  expect listener.tick(at(1s))
    == [Report { group: "news", wanted: Filter.only([2]), dropped: Filter.only([1]) }]
  expect listener.tick(at(1.5s)) == [drops("news", Filter.only([1]))]
}

// A listener that has finished announcing that it wants this of the group "news".
fn listening_to(filter: Filter<Int>) -> Listener<Text, Int> {
  var listener = new_listener()
  _ = listener.listen("news", filter, at(0s))
  _ = listener.tick(at(1s))
  listener
}

test "a general query is answered once, for every group, after the delay that was drawn" {
  var listener = listening_to(Filter.all_but([1]))
  _ = listener.listen("sport", Filter.only([2]), at(1s))
  _ = listener.tick(at(2s))
  listener.hear_query(general_query(5), at(10s), draws / 4)
  expect listener.next_tick() == at(12.5s) and listener.tick(at(12.5s - 1us)).is_empty()
  expect listener.tick(at(12.5s))
    == [wants("news", Filter.all_but([1])), wants("sport", Filter.only([2]))]
  expect listener.next_tick() == MonotonicTime.distant_future()
}

test "general queries that overlap get one answer, at the sooner time" {
  var listener = listening_to(Filter.everything())
  (first, second) = each((draws / 2, draws - 1), (draws - 1, draws / 2))
  listener.hear_query(general_query(5), at(10s), first)
  listener.hear_query(general_query(6), at(10s), second)
  expect listener.next_tick() == at(15s)
  expect listener.tick(at(15s)) == [wants("news", Filter.everything())]
  expect listener.next_tick() == MonotonicTime.distant_future()
}

test "nothing is kept of a check once it's answered" {
  var listener = listening_to(Filter.everything())
  for source in 1..=3 {
    listener.hear_query(check_query(5, Filter.only([source])), at(source * 10s), 0)
    expect listener.tick(at(source * 10s + 1s)) == [wants("news", Filter.only([source]))]
  }

  expect holds_nothing(listener.check_answers)
}

test "a check is answered for just the sources that are asked about and wanted" {
  var listener = listening_to(Filter.all_but([1]))
  listener.hear_query(check_query(5, Filter.only([1, 2]), each(false, true)), at(10s), draws / 2)
  expect listener.next_tick() == at(10.375s)
  expect listener.tick(at(10.375s)) == [wants("news", Filter.only([2]))]
  expect listener.next_tick() == MonotonicTime.distant_future()
}

test "a check is answered in the second quarter of its own repeat interval" {
  var listener = listening_to(Filter.only([1]))
  (draw, due) = each((0, 11s), (draws - 1, 12s - 1us))
  check = Query { ..check_query(5, Filter.only([1])), timing: Timing { repeat_interval: 4s } }
  listener.hear_query(check, at(10s), draw)
  expect listener.next_tick() == at(due) and listener.tick(at(due - 1us)).is_empty()
  expect listener.tick(at(due)) == [wants("news", Filter.only([1]))]
}

test "a check on sources that aren't wanted gets no answer" {
  var listener = each(new_listener(), listening_to(Filter.only([2])))
  listener.hear_query(check_query(5, Filter.only([1])), at(10s), 0)
  expect listener.tick(listener.next_tick()).is_empty()
  expect listener.next_tick() == MonotonicTime.distant_future()
}

test "checks that overlap get one answer, if its time suits both" {
  var listener = listening_to(Filter.everything())
  listener.hear_query(check_query(5, Filter.only([1])), at(10s), draws / 2)
  listener.hear_query(check_query(5, Filter.only([2])), at(each(10s, 10.125s)), each(0, draws - 1))
  expect listener.next_tick() == at(10.375s)
  expect listener.tick(at(10.375s)) == [wants("news", Filter.only([1, 2]))]
  expect listener.next_tick() == MonotonicTime.distant_future()
}

test "a check gets an answer of its own, if the one that's planned is too soon or too late" {
  var listener = listening_to(Filter.everything())
  slow = Query { ..check_query(5, Filter.only([3])), timing: Timing { repeat_interval: 4s } }
  listener.hear_query(slow, at(10s), 0)
  listener.hear_query(check_query(5, Filter.only([1])), at(10s), 0)
  listener.hear_query(check_query(5, Filter.only([2])), at(10s + 1us), 0)
  for (due, source) in [(10.25s, 1), (10.25s + 1us, 2), (11s, 3)] {
    expect listener.next_tick() == at(due)
    expect listener.tick(at(due)) == [wants("news", Filter.only([source]))]
  }

  expect listener.next_tick() == MonotonicTime.distant_future()
}

test "a check doesn't wait for a general answer, or hurry it" {
  var listener = listening_to(Filter.everything())
  listener.hear_query(general_query(5), at(10s), draws / 2)
  listener.hear_query(check_query(5, Filter.only([1])), at(10s), 0)
  expect listener.tick(at(10.25s)) == [wants("news", Filter.only([1]))]
  expect listener.next_tick() == at(15s)
}

test "a general answer stands in for the checks that are due, and no others" {
  var listener = listening_to(Filter.everything())
  listener.hear_query(check_query(5, Filter.only([1])), at(10s), 0)
  listener.hear_query(check_query(5, Filter.only([2])), at(10.25s), 0)
  listener.hear_query(general_query(5), at(10.25s), 0)
  expect listener.tick(at(10.25s)) == [wants("news", Filter.everything())]
  expect listener.tick(at(10.5s)) == [wants("news", Filter.only([2]))]
}

test "a listener that leaves before its answer is due doesn't answer" {
  var listener = listening_to(Filter.everything())
  listener.hear_query(each(general_query(5), check_query(5, Filter.only([1]))), at(10s), 1)
  _ = listener.leave("news", at(10s))
  expect listener.tick(at(10.5s)).is_empty()
}

test "a listener adopts the querier's timing" {
  var listener = new_listener()
  listener.hear_query(general_query(5, Timing { repeat_interval: 3s }), at(0s), draws - 1)
  _ = listener.listen("news", Filter.everything(), at(0s))
  expect listener.next_tick() == at(3s)
}

test "a listener doesn't adopt the timing of a check" {
  var listener = listening_to(Filter.only([1]))
  check = check_query(5, Filter.only([each(1, 2)]))
  listener.hear_query(Query { ..check, timing: Timing { repeat_interval: 1m } }, at(10s), draws / 2)
  expect listener.timing == Timing {}
  _ = listener.listen("sport", Filter.everything(), at(10s))
  expect listener.next_tick() == at(11s)
}

type Named = Int where 0 <= it <= 2
data Step { started: Filter<Named>, stopped: Filter<Named>, pause: u8 }

test "applying a change sends just what listening to its result would" (steps: List<Step>) {
  var patched = Listener<Text, Named>.new(Timing { robustness: each(1, 2) })
  var replaced = copy patched, now = at(0s)
  for step in steps {
    now += Int(step.pause) * 5ms
    filter = replaced.filter("news").difference(step.stopped).union(step.started)
    change = Change { group: "news", started: step.started, stopped: step.stopped }
    expect patched.apply(change, now) == replaced.listen("news", filter, now)
    expect patched.filter("news") == filter and patched.groups() == replaced.groups()
    expect patched.tick(now) == replaced.tick(now) and patched.next_tick() == replaced.next_tick()
  }
}

// Ticks the listener whenever it asks, and returns what it sent, each with its time.
fn Listener.run_until(edit self, elapsed: Duration) -> ignorable List<(
  Duration,
  Report<Group, Source>,
)> {
  var sent = List<(Duration, Report<Group, Source>)>()
  while @next_tick() <= at(elapsed) {
    now = @next_tick()
    for report in @tick(now) { sent.push((now - at(0s), report)) }
  }

  sent
}

test "a general answer leaves time for a round trip before a new gateway's next query" {
  (query_interval, answered) = each((40s, 54.75s), (42s, 55s))
  var listener = new_listener()
  _ = listener.listen("news", Filter.only([1]), at(1s))
  listener.run_until(50s)
  listener.hear_query(general_query(5, Timing { query_interval }), at(50s), 500_000)
  expect listener.run_until(1h) == [(answered, wants("news", Filter.only([1])))]
}

test "after a quicker timing is adopted, the next copy keeps its time and the rest follow that" {
  var listener = new_listener(Timing { robustness: 5, repeat_interval: 4s })
  _ = listener.listen("news", Filter.only([1]), at(1s))
  listener.hear_query(general_query(5, Timing { robustness: 3 }), at(2s), 900_000)
  report = wants("news", Filter.only([1]))
  expect listener.run_until(1h) == [(5s, report), (6s, report), (11s, report)]
}

test "a rejoin asks for all that's wanted of each group, and is repeated" {
  var listener = new_listener()
  _ = listener.listen("7", Filter.only([1, 2]), at(1s))
  _ = listener.listen("8", Filter.all_but([3]), at(1s))
  _ = listener.listen("9", Filter.everything(), at(1s))
  listener.run_until(5s)
  _ = listener.leave("9", at(5s))
  listener.run_until(50s)

  expected = [wants("7", Filter.only([1, 2])), wants("8", Filter.all_but([3]))]
  expect listener.rejoin(at(50s)).sorted_by(report => report.group[..]) == expected
  expect listener.next_tick() == at(51s)
  expect listener.tick(at(51s)).sorted_by(report => report.group[..]) == expected
  expect listener.next_tick() == MonotonicTime.distant_future()
}

test "a listener that wants nothing has nothing to rejoin" {
  var listener = new_listener(Timing { robustness: each(1, 2) })
  if each(false, true) {
    _ = listener.listen("news", Filter.everything(), at(0s))
    _ = listener.leave("news", at(0s))
    listener.run_until(50s)
  }

  expect listener.rejoin(at(50s)).is_empty()
  expect listener.next_tick() == MonotonicTime.distant_future()
}

test "a rejoin's copies follow the listener's timing, and an answer that's owed keeps its time" {
  timing = Timing { robustness: 3, repeat_interval: 2s }
  var listener = new_listener(timing)
  _ = listener.listen("news", Filter.only([1]), at(1s))
  listener.run_until(49s)
  listener.hear_query(general_query(5, timing), at(49s), draws * 6 / 10)

  report = wants("news", Filter.only([1]))
  expect listener.rejoin(at(50s)) == [report]
  expect listener.run_until(1h) == [(52s, report), (54s, report), (55s, report)]
}

test "a rejoin's copy doesn't ask for what has been left since" {
  var listener = listening_to(Filter.only([1, 2]))
  _ = listener.rejoin(at(50s))
  departure = drops("news", Filter.only([2]))
  expect listener.listen("news", Filter.only([1]), at(50.5s)) == departure
  expect listener.run_until(1h)
    == [(51s, Report { ..departure, wanted: Filter.only([1]) }), (51.5s, departure)]
}

test "a rejoin leaves a check's answer, and the copies of a departure and another rejoin" {
  var listener = listening_to(Filter.only([1, 2, 3]))
  _ = listener.listen("news", Filter.only([1, 2]), at(49.5s))
  listener.hear_query(check_query(5, Filter.only([1])), at(50s), 0)
  report = wants("news", Filter.only([1, 2]))
  for elapsed in [50s, 50.1s] { expect listener.rejoin(at(elapsed)) == [report] }
  expect listener.run_until(1h) == [
    (50.25s, wants("news", Filter.only([1]))),
    (50.5s, drops("news", Filter.only([3]))),
    (51s, report),
    (51.1s, report),
  ]
}

test "with a robustness of 1, a rejoin and the joins just after it are still sent twice" {
  var listener = new_listener(Timing { robustness: 1 })
  _ = listener.listen("news", Filter.only([1]), at(0s))
  listener.run_until(50s)
  _ = listener.rejoin(at(50s))
  _ = listener.listen("sport", Filter.only([2]), at(50.25s - 1us))
  _ = listener.listen("weather", Filter.only([3]), at(50.25s))
  expect listener.run_until(1h)
    == [(50.25s, wants("news", Filter.only([1]))), (50.5s - 1us, wants("sport", Filter.only([2])))]
}

test "a listener's very first join is sent twice, though it rejoined long before" {
  var listener = new_listener(Timing { robustness: 1 })
  _ = listener.rejoin(at(0s))
  _ = listener.listen("news", Filter.only([1]), at(50s))
  expect listener.run_until(1h) == [(50.25s, wants("news", Filter.only([1])))]
}

type Few = Int where 1 <= it <= 6
type Action = join | rejoin | adopt(Few) | hear_check(Few) | tick

test "each timing that's adopted limits the copies to come, and none adds any" (
  actions: List<Action>,
) {
  var listener = Listener<Int, Int>.new(Timing { robustness: 6 }), robustness = 6, now = at(0s)

  // The group of each join or rejoin, and how many copies it has left.
  var owed = List<(Int, Int)>()
  for step, action in [Action.join] + actions + List.filled(5, Action.tick) {
    match action {
      :join => if robustness > 1 {
        _ = listener.listen(step, Filter.everything(), now)
        owed.push((step, robustness - 1))
      }
      :rejoin => for report in listener.rejoin(now) {
        owed.push((report.group, max(robustness - 1, 1)))
      }
      :adopt(adopted) => {
        robustness = adopted
        listener.hear_query(Query { from: 5, timing: Timing { robustness }, check: none }, now, 0)
        expect listener.tick(now).size == listener.groups().size
        owed = owed.map(((group, left)) => (group, min(left, max(robustness - 1, 1))))
      }
      :hear_check(ignored) => {
        check = Check<Int, Int> { group: -1, sources: Filter.everything(), is_answered: false }
        listener.hear_query(
          Query { from: 5, timing: Timing { robustness: ignored }, check },
          now,
          0,
        )
      }
      :tick => {
        now += 1s
        expect listener.tick(now).map(report => report.group).sorted()
          == owed.map(((group, _)) => group).sorted()
        owed = owed.filter(((_, left)) => left > 1).map(((group, left)) => (group, left - 1))
      }
    }
  }

  expect listener.next_tick() == MonotonicTime.distant_future()
}
