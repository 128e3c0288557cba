// One message can overtake another here. The robustness is 1, so no spare copy can hide what goes
// wrong.

import listening { Filter, Gateway, Listener, Query, Timing, draws }
import ../helpers { at }

const timing = Timing { robustness: 1 }
const group = 7
const source = 1

type Pair { querier: Gateway<Int, Int>, second: Gateway<Int, Int> }

// Both gateways have been forwarding the source since the start.
fn forwarding_pair() -> Pair {
  var querier = Gateway<Int, Int>.new(1, at(0s), timing)
  var second = Gateway<Int, Int>.new(2, at(0s), timing)
  for query in querier.tick(at(0s)) { second.hear_query(query, at(0s)) }

  var listener = Listener<Int, Int>.new(timing)
  report = listener.listen(group, Filter.only([source]), at(0s)) else panic("it's a change")
  _ = querier.hear_report(report, at(0s))
  _ = second.hear_report(report, at(0s))
  Pair { querier, second }
}

// The querier hears a departure, and sends this check.
fn Pair.start_check(edit self, now: MonotonicTime) -> Query<Int, Int> {
  var leaver = wanting_the_source()
  departure = leaver.leave(group, now) else panic("it had joined")
  _ = @second.hear_report(departure, now)
  @querier.hear_report(departure, now) else panic("it was forwarded")
}

fn wanting_the_source() -> Listener<Int, Int> {
  var listener = Listener<Int, Int>.new(timing)
  _ = listener.listen(group, Filter.only([source]), at(0s))
  _ = listener.tick(at(1s))
  listener
}

// Ticks the listener whenever it asks. Its reports take 1 ms to reach the gateway.
fn run(edit listener: Listener<Int, Int>, edit gateway: Gateway<Int, Int>, until: Duration) {
  while listener.next_tick() + 1ms <= at(until) {
    now = listener.next_tick()
    for report in listener.tick(now) { _ = gateway.hear_report(report, now + 1ms) }
  }
}

test "a gateway that's slow to hear a check doesn't cut off the listener that stays" {
  var pair = forwarding_pair(), stayer = wanting_the_source()
  check = pair.start_check(at(10s))
  stayer.hear_query(check, at(10.001s), each(0, draws / 4, draws - 1))
  run(edit stayer, edit pair.second, 10.2s)
  pair.second.hear_query(check, at(10.2s))
  run(edit stayer, edit pair.second, 11s)
  expect pair.second.forwards(group, source, at(100s))
}

test "a gateway that's slow to hear a check doesn't cut off a listener that joins meanwhile" {
  var pair = forwarding_pair(), joiner = Listener<Int, Int>.new(timing)
  check = pair.start_check(at(10s))

  // Either it has been running for a while, or it starts just too late to hear the check.
  if each(true, false) {
    _ = joiner.listen(group + 1, Filter.everything(), at(0s))
    _ = joiner.tick(at(1s))
    joiner.hear_query(check, at(10.001s), each(0, draws - 1))
  }

  report = joiner.listen(group, Filter.only([source]), at(10.1s)) else panic("it's a change")
  _ = pair.second.hear_report(report, at(10.101s))
  pair.second.hear_query(check, at(10.2s))
  run(edit joiner, edit pair.second, 11s)
  expect pair.second.forwards(group, source, at(100s))
}

test "an answer that was planned for one check doesn't overtake the next" {
  var pair = forwarding_pair(), stayer = wanting_the_source()
  first = pair.start_check(at(10s))
  pair.second.hear_query(first, at(10s))
  stayer.hear_query(first, at(10s), draws / 2)
  stayer.hear_query(Query { ..first, check: none }, at(10s), each(draws / 30, draws - 1))

  // Another departure is checked just before either answer is due.
  stayer.hear_query(first, at(10.3s), draws - 1)
  run(edit stayer, edit pair.second, 10.5s)
  pair.second.hear_query(first, at(10.5s))
  run(edit stayer, edit pair.second, 11s)
  expect pair.second.forwards(group, source, at(100s))
}

test "a gateway that hears a check before the join that it follows still ends the feed" {
  var pair = forwarding_pair(), visitor = Listener<Int, Int>.new(timing)
  join = visitor.listen(group, Filter.only([source]), at(10s)) else panic("it's a change")
  departure = visitor.leave(group, at(10.1s)) else panic("it had joined")
  _ = pair.querier.hear_report(join, at(10s))
  check = pair.querier.hear_report(departure, at(10.1s)) else panic("it was forwarded")
  pair.second.hear_query(check, at(10.1s))
  _ = pair.second.hear_report(join, at(10.2s))
  _ = pair.second.hear_report(departure, at(10.3s))
  for query in pair.querier.tick(at(11.1s)) { pair.second.hear_query(query, at(11.1s)) }
  expect not pair.second.forwards(group, source, at(12.1s))
}

test "a feed ends though the departure overtakes the same listener's join or answer" {
  var querier = Gateway<Int, Int>.new(1, at(0s), timing), leaver = wanting_the_source()
  asking = if each(true, false) {
    leaver.listen(group, Filter.only([source, source + 1]), at(10s)) else panic("it's a change")
  } else {
    for query in querier.tick(at(10s)) { leaver.hear_query(query, at(10s), 0) }
    leaver.tick(at(10s))[0]
  }

  departure = leaver.leave(group, at(10.1s)) else panic("it had joined")
  _ = querier.hear_report(departure, at(10.101s))
  _ = querier.hear_report(asking, at(10.2s))
  run(edit leaver, edit querier, 11s)
  expect querier.filter(group, at(12s)) == Filter.nothing()
}

test "a rejoin isn't undone by a check that the listener missed, and that arrives after it" {
  var pair = forwarding_pair(), returner = wanting_the_source()

  // It may only join the source just after it has rejoined.
  joins_later = each(false, true)
  if joins_later {
    _ = returner.leave(group, at(2s))
    _ = returner.tick(at(3s))
  }

  check = pair.start_check(at(10s))
  var reports = returner.rejoin(at(10.001s))
  if joins_later {
    join = returner.listen(group, Filter.only([source]), at(10.1s)) else panic("it's a change")
    reports.push(join)
  }

  for report in reports { _ = pair.second.hear_report(report, at(10.101s)) }
  pair.second.hear_query(check, at(10.25s - 1us))
  run(edit returner, edit pair.second, 11s)
  expect pair.second.forwards(group, source, at(100s))
}

test "a feed ends though the departure overtakes the same listener's rejoin" {
  var querier = Gateway<Int, Int>.new(1, at(0s), timing), leaver = wanting_the_source()
  asking = leaver.rejoin(at(10s))[0]
  departure = leaver.leave(group, at(10.2s)) else panic("it had joined")
  _ = querier.hear_report(departure, at(10.201s))
  _ = querier.hear_report(asking, at(10.24s))
  run(edit leaver, edit querier, 11s)
  expect querier.filter(group, at(12s)) == Filter.nothing()
}
