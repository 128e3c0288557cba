import random
import ./helpers { at, check_query, drops, general_query, random_filter, tick_until, wants }

fn new_gateway(id: GatewayId = 5) -> Gateway<Text, Int> { Gateway.new(id, at(0s)) }

// Passes in a report that shouldn't start a check.
fn Gateway.hear(edit self, report: Report<Group, Source>, elapsed: Duration) {
  expect @hear_report(report, at(elapsed)) is none
}

test "only the groups and sources that were asked for are forwarded" {
  var gateway = new_gateway()
  expect not gateway.forwards("news", 1, at(0s))
  gateway.hear(wants("news", Filter.only([1])), 0s)
  gateway.hear(wants("news", Filter.only([2])), 0s)
  expect gateway.forwards("news", 1, at(0s)) and gateway.forwards("news", 2, at(0s))
  expect not gateway.forwards("news", 3, at(0s)) and not gateway.forwards("sport", 1, at(0s))
  expect gateway.filter("news", at(0s)) == Filter.only([1, 2])
  expect gateway.filter("sport", at(0s)) == Filter.nothing()
}

test "a source is blocked only if every listener does without it, whoever reports first" {
  var reports = [Filter.all_but([1, 2, 3]), Filter.all_but([2, 3, 4]), Filter.only([3])]
  reports.swap(0, each(0..3))
  reports.swap(1, each(1..3))
  var gateway = new_gateway()
  for filter in reports { gateway.hear(wants("news", filter), 0s) }
  expect gateway.filter("news", at(0s)) == Filter.all_but([2])
}

test "interest ends at exactly its timeout, counted from the last report" {
  var gateway = new_gateway()
  filter = each(Filter.only([1]), Filter.everything())
  gateway.hear(wants("news", filter), 0s)
  gateway.hear(wants("news", filter), 100s)
  expect gateway.forwards("news", 1, at(370s - 1us)) and not gateway.forwards("news", 1, at(370s))
  expect gateway.groups(at(370s - 1us)) == ["news"] and gateway.groups(at(370s)).is_empty()
}

// RFC 3376 would give source 1 a whole new timeout here.
test "a report that excludes a source doesn't keep it alive" {
  var gateway = new_gateway()
  gateway.hear(wants("news", Filter.everything()), 0s)
  gateway.hear(wants("news", Filter.all_but([1])), 100s)
  expect gateway.filter("news", at(270s - 1us)) == Filter.everything()
  expect gateway.filter("news", at(270s)) == Filter.all_but([1])
}

test "next_expiry gives each time at which the filter shrinks" {
  var gateway = new_gateway()
  gateway.hear(wants("news", Filter.only([1])), 0s)
  gateway.hear(wants("news", Filter.all_but([1, 2])), 10s)
  gateway.hear(wants("news", Filter.only([3])), 20s)
  expect gateway.next_expiry("news", at(20s)) == at(270s)
  expect gateway.next_expiry("news", at(270s)) == at(280s)
  expect gateway.next_expiry("news", at(280s)) == at(290s)
  expect gateway.next_expiry("news", at(290s)) is none
  expect gateway.next_expiry("sport", at(20s)) is none
}

// Ticks the gateway whenever it asks, and returns the times at which it sends a general query.
fn general_query_times(edit gateway: Gateway<Text, Int>, until: Duration) -> List<Duration> {
  tick_until(edit gateway, until).filter(sent => sent.1.check is none).map(sent => sent.0)
}

test "a new gateway asks at once, again soon, and then at each interval" {
  var gateway = new_gateway()
  expect general_query_times(edit gateway, 300s) == [0s, 31.25s, 156.25s, 281.25s]
}

test "there are as many early queries as the robustness says, with time to answer each" {
  timing = Timing { robustness: 3, query_interval: 20s, response_time: 8s }
  var gateway = Gateway<Text, Int>.new(5, at(0s), timing)
  expect general_query_times(edit gateway, 60s) == [0s, 8s, 16s, 36s, 56s]
}

test "the next query or copy is counted from a late tick" {
  timing = Timing { robustness: 3, repeat_interval: 3s }
  var gateway = forwarding(Filter.only([1]), timing)
  _ = gateway.hear_report(drops("news", Filter.only([1])), at(10s))
  expect gateway.next_tick() == at(13s)
  expect gateway.tick(at(14s)).size == 1 and gateway.next_tick() == at(17s)

  for late in [40s, 80s, 210s] { expect gateway.tick(at(late)).has(general_query(5, timing)) }
  expect general_query_times(edit gateway, 400s) == [335s]
}

test "a late tick sends one query, and not one for each that was missed" {
  var gateway = new_gateway()
  expect gateway.tick(at(1h)) == [general_query(5)]
  expect gateway.tick(at(1h)).is_empty()
}

test "a gateway defers to a lower id, and takes over when that one goes quiet" {
  var gateway = new_gateway()
  gateway.hear_query(general_query(4), at(0s))
  gateway.hear_query(general_query(4), at(100s))
  expect not gateway.is_querier(at(355s - 1us)) and gateway.is_querier(at(355s))
  expect general_query_times(edit gateway, 500s) == [355s, 480s]
}

test "a gateway doesn't defer to a higher id, or to its own echo" {
  var gateway = new_gateway()
  gateway.hear_query(general_query(each(5, 6), Timing { robustness: 7 }), at(0s))
  expect gateway.is_querier(at(0s)) and gateway.timing == Timing {}
  expect general_query_times(edit gateway, 40s) == [0s, 31.25s]
}

test "a gateway adopts the querier's timing, and goes back to its own when it takes over" {
  slow = Timing { query_interval: 1000s }
  var gateway = new_gateway()
  gateway.hear_query(general_query(4, slow), at(0s))
  gateway.hear(wants("news", Filter.only([1])), 0s)
  expect gateway.deadline("news", 1) == at(2020s)
  expect gateway.tick(at(2005s - 1us)).is_empty() and gateway.timing == slow
  expect gateway.tick(at(2005s)) == [general_query(5)] and gateway.timing == Timing {}
  expect gateway.deadline("news", 1) == at(2020s)
}

test "only the first query after a takeover has the shorter of the two response times" {
  (adopted, first) = each((2s, 2s), (30s, 10s))
  var gateway = new_gateway()
  gateway.hear_query(general_query(3, Timing { response_time: 1s }), at(0s))
  gateway.hear_query(general_query(4, Timing { robustness: 1, response_time: adopted }), at(0s))
  expect gateway.tick(at(125s + adopted / 2)) == [general_query(5, Timing { response_time: first })]
  expect gateway.timing == Timing {}
  expect gateway.tick(at(250s + adopted / 2)) == [general_query(5)]
}

test "a report that comes between a takeover and its tick gets the gateway's own timing" {
  var gateway = new_gateway()
  stray = Timing { robustness: 9, query_interval: 1s, response_time: 200ms, repeat_interval: 1h }
  gateway.hear_query(general_query(4, stray), at(0s))
  report = Report { group: "news", wanted: Filter.only([1]), dropped: Filter.only([2]) }
  check = check_query(5, Filter.only([2]))
  expect gateway.hear_report(report, at(9.1s)) == check
    and gateway.deadline("news", 1) == at(279.1s)
  expect gateway.tick(at(9.1s)) == [general_query(5, Timing { response_time: 200ms })]
  expect gateway.tick(at(10.1s)) == [check]
}

test "a gateway that takes over on a report can defer again before its tick" {
  quick = Timing { query_interval: 20s, response_time: 2s }
  var gateway = new_gateway()
  tick_until(edit gateway, 0s)
  gateway.hear_query(general_query(4, quick), at(0s))
  expect gateway.next_tick() == at(41s)
  gateway.hear(wants("news", Filter.only([1])), 42s)
  gateway.hear_query(general_query(4, quick), at(43s))
  gateway.hear(wants("news", Filter.only([2])), 43s)
  expect gateway.tick(at(43s)).is_empty()
  expect gateway.deadline("news", 1) == at(312s) and gateway.deadline("news", 2) == at(87s)
  expect tick_until(edit gateway, 312s - 1us)
    == [(84s, general_query(5, Timing { response_time: 2s })), (209s, general_query(5))]
  expect gateway.filter("news", at(312s - 1us)) == Filter.only([1])
}

// A querier that heard at the start that this is wanted, and has no general query due for a while.
fn forwarding(wanted: Filter<Int>, timing: Timing = Timing {}) -> Gateway<Text, Int> {
  var gateway = Gateway<Text, Int>.new(5, at(0s), timing)
  _ = gateway.tick(at(0s))
  gateway.hear(wants("news", wanted), 0s)
  gateway
}

test "a source that's dropped is checked twice, and then cut off" {
  var gateway = forwarding(Filter.only([1, 2]))
  check = check_query(5, Filter.only([1, 3]))
  expect gateway.hear_report(drops("news", Filter.only([1, 3])), at(10s)) == check
  expect gateway.next_tick() == at(11s) and gateway.tick(at(11s)) == [check]
  expect gateway.next_tick() == at(31.25s)
  expect gateway.filter("news", at(12s - 1us)) == Filter.only([1, 2])
  expect gateway.filter("news", at(12s)) == Filter.only([2])
}

test "a check is sent as many times as the robustness says" {
  robustness = each(1..=4)
  var gateway = forwarding(Filter.everything(), Timing { robustness })
  expect gateway.hear_report(drops("news", Filter.everything()), at(10s)) is not none
  for second in 1..=6 {
    expect gateway.tick(at(10s + second * 1s)).size == if second < robustness { 1 } else { 0 }
    expect gateway.forwards("news", 1, at(10s + second * 1s)) == (second < robustness)
  }
}

test "a check that could overtake a report is sent twice, even with a robustness of 1" {
  var gateway = forwarding(Filter.only([1]), Timing { robustness: 1 })
  (dropped, copies) = each((250ms - 1us, 1), (250ms, 0))
  gateway.hear(wants("news", Filter.only([2])), dropped)
  check = gateway.hear_report(drops("news", Filter.only([1])), at(dropped)) else panic("no check")
  expect gateway.deadline("news", 1) == at(dropped + 1s)
  expect gateway.tick(at(dropped + 1s)) == List.filled(copies, check)
  expect gateway.tick(at(10s)).is_empty()
}

test "a check on a source whose last report can't be dated is sent twice, at a robustness of 1" {
  timing = Timing { robustness: 1 }
  var gateway = forwarding(Filter.only([1, 2]), timing)
  gateway.hear_query(Query { ..check_query(6, Filter.only([2])), timing }, at(10s))
  dropped = drops("news", Filter.only([1, each(2, 3)]))
  check = gateway.hear_report(dropped, at(10s)) else panic("no check")
  expect gateway.tick(at(11s)) == [check]
}

test "an answer keeps a source, and the check's next copy says so" {
  var gateway = forwarding(Filter.everything())
  _ = gateway.hear_report(drops("news", Filter.everything()), at(10s))
  gateway.hear(wants("news", Filter.only([1])), 10.5s)
  unanswered = check_query(5, Filter.all_but([1]))
  expect gateway.tick(at(11s)) == [unanswered, check_query(5, Filter.only([1]), is_answered: true)]
  expect gateway.filter("news", at(12s)) == Filter.only([1])
}

test "a copy says that it's answered, even if another departure has followed the answer" {
  var gateway = forwarding(Filter.only([1]))
  _ = gateway.hear_report(drops("news", Filter.only([1])), at(10s))
  gateway.hear(wants("news", Filter.only([1])), 10s)
  _ = gateway.hear_report(drops("news", Filter.only([1])), at(10s + 1us))
  expect gateway.tick(at(11s)) == [check_query(5, Filter.only([1]), is_answered: true)]
  expect gateway.tick(at(11s + 1us)) == [check_query(5, Filter.only([1]))]
}

test "a newly excluded source is only blocked after a check" {
  var gateway = forwarding(Filter.all_but([1]))
  query = gateway.hear_report(drops("news", Filter.only([1, 2])), at(10s))
  expect query == check_query(5, Filter.only([1, 2]))
  expect gateway.filter("news", at(12s - 1us)) == Filter.all_but([1])
  expect gateway.filter("news", at(12s)) == Filter.all_but([1, 2])
}

test "a repeated departure neither starts a check nor puts off the cut" {
  var gateway = forwarding(Filter.only([1]))
  _ = gateway.hear_report(drops("news", Filter.only([1])), at(10s))
  gateway.hear(drops("news", Filter.only([1])), each(10s, 11.5s))
  expect gateway.deadline("news", 1) == at(12s)
}

test "a crowd that leaves at once starts only one check" {
  filter = each(Filter.only([1, 2]), Filter.all_but([1]))
  var gateway = forwarding(each(filter, Filter.nothing()))
  expect gateway.hear_report(drops("news", filter), at(10s)) == check_query(5, filter)
  for elapsed in [10s, 11s, 12s - 1us] { gateway.hear(drops("news", filter), elapsed) }
  expect gateway.hear_report(drops("news", filter), at(12s)) == check_query(5, filter)
}

test "an exclude list asks again about a source that's being checked, and doesn't put off its cut" {
  var gateway = forwarding(Filter.only([1, 2]))
  _ = gateway.hear_report(drops("news", Filter.only([1])), at(10s))
  dropped = Filter.all_but([3])
  expect gateway.hear_report(drops("news", dropped), at(11s)) == check_query(5, dropped)
  expect gateway.deadline("news", 1) == at(12s) and gateway.deadline("news", 2) == at(13s)
}

test "a departure that overlaps a running check has only its other sources checked" {
  (first, rest) =
    each((Filter.only([1]), Filter.only([2])), (Filter.all_but([3]), Filter.only([3])))

  all = first.union(rest)
  var gateway = new_gateway()
  tick_until(edit gateway, 1s)
  gateway.hear(wants("news", all), 1s)
  expect gateway.hear_report(drops("news", first), at(10s)) == check_query(5, first)
  expect gateway.hear_report(drops("news", all), at(10.5s)) == check_query(5, rest)
  expect tick_until(edit gateway, 12s - 1us)
    == [(11s, check_query(5, first)), (11.5s, check_query(5, rest))]

  for (elapsed, forwarded) in [
    (12s - 1us, all),
    (12s, rest),
    (12.5s - 1us, rest),
    (12.5s, Filter<Int>.nothing()),
  ] {
    expect tick_until(edit gateway, elapsed).is_empty()
    expect gateway.filter("news", at(elapsed)) == forwarded
  }
}

test "a dropped source is checked even if it isn't forwarded, which doesn't start it" {
  var gateway = forwarding(Filter.nothing())
  dropped = each(Filter.only([1]), Filter.everything())
  check = check_query(5, dropped)
  expect gateway.hear_report(drops("news", dropped), at(10s)) == check
  expect gateway.tick(at(11s)) == [check]
  expect gateway.interests.is_empty()
  _ = gateway.tick(at(125s))
  expect gateway.unanswered.is_empty()
}

test "a source that's wanted in the same report isn't checked" {
  var gateway = forwarding(Filter.only([1]))
  gateway.hear(Report { group: "news", wanted: Filter.only([1]), dropped: Filter.only([1]) }, 5s)
  report = Report { group: "news", wanted: Filter.only([1]), dropped: Filter<Int>.everything() }
  expect gateway.hear_report(report, at(10s)) == check_query(5, Filter.all_but([1]))
  expect gateway.deadline("news", 1) == at(280s) and gateway.groups(at(10s)) == ["news"]
}

test "another gateway leaves the check to the querier, and counts down when it hears it" {
  var gateway = forwarding(Filter.only([1, 2, 3]))
  gateway.hear_query(general_query(4), at(0s))
  gateway.hear(drops("news", Filter.everything()), 10s)
  expect gateway.deadline("news", 1) == at(270s)

  gateway.hear_query(check_query(4, Filter.only([1])), at(10s))
  gateway.hear_query(check_query(4, Filter.only([2]), is_answered: true), at(10s))
  gateway.hear_query(check_query(5, Filter.only([3])), at(10s))
  expect gateway.deadline("news", 1) == at(12s)
  expect gateway.filter("news", at(12s)) == Filter.only([2, 3])

  // The checks didn't put off the takeover.
  expect general_query_times(edit gateway, 300s) == [255s]
}

test "a gateway that loses the election finishes the check that it began" {
  var gateway = forwarding(Filter.only([1]))
  _ = gateway.hear_report(drops("news", Filter.only([1])), at(10s))
  gateway.hear_query(general_query(4, Timing { repeat_interval: 1m }), at(10.5s))
  expect gateway.tick(at(11s)) == [check_query(5, Filter.only([1]))]
}

test "every copy of a check keeps to the timing that the check began with" {
  timing = Timing { robustness: 4 }
  var gateway = forwarding(Filter.only([1]), timing)
  _ = gateway.hear_report(drops("news", Filter.only([1])), at(10s))
  gateway.hear_query(general_query(4, Timing { repeat_interval: each(100ms, 1m) }), at(10.5s))
  for due in [11s, 12s, 13s] {
    expect gateway.next_tick() == at(due)
    expect gateway.tick(at(due)) == [Query { ..check_query(5, Filter.only([1])), timing }]
  }

  expect gateway.tick(at(200s)).is_empty()
}

test "a source is checked if it would outlast the check at all" {
  var gateway = forwarding(Filter.only([1]))
  expect gateway.hear_report(drops("news", Filter.only([1])), at(268s - 1us)) is not none
  expect gateway.deadline("news", 1) == at(270s - 1us)
}

test "groups that have ended are freed, whether or not the gateway is the querier" {
  var gateway = forwarding(Filter.everything())
  if each(false, true) { gateway.hear_query(general_query(4), at(200s)) }
  gateway.hear(wants("sport", Filter.all_but([1])), 200s)
  tick_until(edit gateway, 400s)
  expect gateway.interests.keys() == ["sport"]
  expect gateway.filter("sport", at(400s)) == Filter.all_but([1])
}

test "a source is freed within a query interval of its end, though its group lives on" {
  var gateway = new_gateway()
  gateway.hear(wants("news", Filter.only([1, 2, 3, 4])), 0s)
  for round in 1..=2 {
    _ = gateway.hear_report(drops("news", Filter.only([round])), at((round - 1) * 125s))
    tick_until(edit gateway, round * 125s)
    interest = gateway.interests.get("news") else panic("sources 3 and 4 are still wanted")
    expect interest.deadline(round) == MonotonicTime.distant_past()
  }
}

test "freeing a source doesn't make its check look answered" {
  var gateway = forwarding(Filter.everything())
  _ = gateway.hear_report(drops("news", Filter.only([1])), at(10s))
  gateway.hear(wants("news", Filter.only([2])), 200s)
  expect gateway.tick(at(280s)) == [general_query(5), check_query(5, Filter.only([1]))]
  expect gateway.deadline("news", 1) <= at(12s)
}

test "sources are freed as usual once a slow timing has gone, however it went" {
  var gateway = new_gateway()
  slow = Timing { robustness: each(1, 2), query_interval: 24h }
  gateway.hear_query(general_query(4, slow), at(0s))
  is_replaced = each(false, true)
  gone = if is_replaced { 1h } else { slow.takeover_timeout() }
  tick_until(edit gateway, gone)
  for round in 0..5 {
    if is_replaced {
      gateway.hear_query(general_query(1), at(gone + round * 125s))
    }

    if round == 0 { gateway.hear(wants("news", Filter.only([1])), gone) }
    tick_until(edit gateway, gone + (round + 1) * 125s)
  }

  expect gateway.interests.is_empty()
}

fn Filter.listed(self) -> List<Source> {
  match self {
    :include(sources) | :exclude(sources) => sources.keys()
  }
}

// Ticks the gateway whenever it asks, and then passes in a report. Returns the checks that it sent.
fn checks_until(
  edit gateway: Gateway<Text, Int>,
  report: Report<Text, Int>,
  elapsed: Duration,
) -> List<Check<Text, Int>> {
  var sent = tick_until(edit gateway, elapsed).map(((_, query)) => query)
  if gateway.hear_report(report, at(elapsed)) is some(query) { sent.push(query) }
  sent.filter_map(query => query.check)
}

test "checks stay short while everything is dropped each second, and a viewer keeps switching" {
  var gateway = new_gateway()
  for second in 1..=1000 {
    (elapsed, source) = (second * 1s, second / 5)
    var reports: List<(Duration, Report<Text, Int>)> = [(0s, drops("news", Filter.everything()))]
    answer = wants("news", Filter.only([source]))
    if second % 5 == 0 {
      reports.push((0.1s, Report { ..answer, dropped: Filter.only([source - 1]) }))
    }

    reports.push((0.4s, answer))
    for (offset, report) in reports {
      watched = if offset == 0.4s { source } else { (second - 1) / 5 }
      expect second == 1 or gateway.forwards("news", watched, at(elapsed + offset))
      for check in checks_until(edit gateway, report, elapsed + offset) {
        expect check.sources.listed().size <= 10
      }
    }
  }
}

test "only sources that a report has lately named are listed in a check, or kept" (seed: u32) {
  var rng = random.new(seed), elapsed = 0s, last_named = Map<Int, Duration>()
  timing = Timing { robustness: 1 + rng.below(3), query_interval: 5s, response_time: 1s }
  var gateway = Gateway<Text, Int>.new(5, at(0s), timing)
  (wants_rest, drops_rest) = ([0.0, 0.02, 0.3][rng.below(3)], [0.0, 0.5, 1.0][rng.below(3)])
  for step in 0..400 {
    elapsed += [0s, 100ms, 400ms, 1s][rng.below(4)]
    in_fashion = [step / 4 - 2, step / 4 - 1, step / 4]
    wanted = random_filter(edit rng, in_fashion, exclude_chance: wants_rest)
    dropped = random_filter(edit rng, in_fashion, exclude_chance: drops_rest)
    for source in wanted.listed() + dropped.listed() { last_named[source] = elapsed }
    for check in checks_until(edit gateway, Report { group: "news", wanted, dropped }, elapsed) {
      for source in check.sources.listed() {
        expect elapsed - last_named[source] <= (timing.check_timeout() + timing.repeat_interval) * 2
      }
    }

    for interest in gateway.interests.values() + gateway.unanswered.values() {
      for source, _ in interest.listed {
        expect elapsed - last_named[source] <= timing.interest_timeout() + timing.query_interval
      }
    }
  }
}
