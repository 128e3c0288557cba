// Compares a relay with what its user had to do before: run a plain gateway on each channel, poll
// their filters, and merge them by hand.

import listening { Check, Filter, Gateway, Outgoing, Query, Relay, Report, Timing, draws }
import random
import ../helpers { at, random_filter }

const channel_count = 3
const group_count = 2

// No list names the last source, so it stands for all the others.
const source_count = 4
const named = [0, 1, 2]

type Run {
  rng: random.Rng,
  now: MonotonicTime = at(0s),
  relay: Relay<Int, Int, Int>,
  // It gets the same calls, but its changes are never collected.
  twin: Relay<Int, Int, Int>,
  gateways: Map<Int, Gateway<Int, Int>> = Map(),
  // What the upstream reports add up to, for each group.
  reported: List<Filter<Int>> = List.filled(group_count, Filter.nothing()),
  // What the changes add up to, for each (channel, group).
  collected: Map<(Int, Int), Filter<Int>> = Map(),
}

// Whole seconds, so that events often fall on a deadline.
fn random_timing(edit rng: random.Rng) -> Timing {
  Timing { robustness: rng.below(3) + 1, query_interval: [3s, 8s][rng.below(2)], response_time: 1s }
}

fn random_query(edit rng: random.Rng) -> Query<Int, Int> {
  (from, timing) = (u64(4 + rng.below(3)), random_timing(edit rng))
  if rng.chance(0.3) { return Query { from, timing, check: none } }
  (group, sources) = (rng.below(group_count), random_filter(edit rng, named))
  Query { from, timing, check: Check { group, sources, is_answered: rng.chance(0.2) } }
}

fn Run.forwarded_on(self, channel: Int, group: Int, time: MonotonicTime) -> Filter<Int> {
  @gateways.get(channel)?.filter(group, time) else Filter.nothing()
}

fn Run.forwarded(self, time: MonotonicTime) -> List<Filter<Int>> {
  List.filled_by(group_count, group => {
    var merged = Filter<Int>.nothing()
    for _, gateway in @gateways { merged = merged.union(gateway.filter(group, time)) }
    merged
  })
}

// The queries have to be the plain gateways', and the reports have to be true as they're sent.
fn Run.judge(edit self, sent: [Outgoing<Int, Int, Int>], expected: [(Int, Query<Int, Int>)]) {
  var queries = List<(Int, Query<Int, Int>)>()
  forwarded = @forwarded(@now)
  for message in sent {
    match message {
      :downstream(channel, query) => queries.push((channel, query))
      :upstream(report) => {
        expect report.wanted.difference(forwarded[report.group]).is_empty()
        expect report.dropped.intersection(forwarded[report.group]).is_empty()
        @reported[report.group].update(report.wanted, report.dropped)
      }
    }
  }

  expect queries.sorted_by(entry => entry.0) == expected.sorted_by(entry => entry.0)
  for group, filter in forwarded {
    expect filter.difference(@reported[group]).is_empty()
    expect @relay.listener().filter(group) == @reported[group]
  }
}

fn Run.tick(edit self) {
  var expected = List<(Int, Query<Int, Int>)>()
  for channel, edit gateway in @gateways {
    for query in gateway.tick(@now) { expected.push((channel, query)) }
  }

  sent = @relay.tick(@now)
  expect sent == @twin.tick(@now)
  @judge(sent, expected)
  expect @reported == @forwarded(@now) and @now < @relay.next_tick()
}

fn Run.add(edit self, channel: Int) {
  timing = random_timing(edit @rng)
  if @gateways.has(channel) {
    expect @relay.add_channel(channel, 6, @now, timing) fails :name_in_use
    return
  }

  @relay.add_channel(channel, 5, @now, timing)
  @twin.add_channel(channel, 5, @now, timing)
  @gateways[channel] = Gateway.new(5, @now, timing)
}

fn Run.remove(edit self, channel: Int) {
  was_there = @gateways.swap_remove(channel) is not none
  sent = @relay.remove_channel(channel, @now)
  expect sent == @twin.remove_channel(channel, @now)
  @judge(sent, [])
  expect if was_there { @reported == @forwarded(@now) } else { sent.is_empty() }
}

fn Run.hear_report(edit self, channel: Int) {
  (wanted, dropped) = (random_filter(edit @rng, named), random_filter(edit @rng, named))
  report = Report { group: @rng.below(group_count), wanted, dropped }
  var expected = List<(Int, Query<Int, Int>)>()
  if edit @gateways.get(channel) is some(gateway) {
    if gateway.hear_report(report, @now) is some(check) { expected.push((channel, check)) }
  }

  sent = @relay.hear_report(channel, report, @now)
  expect sent == @twin.hear_report(channel, report, @now)
  expect not sent.any(message => message is :upstream(join) and not join.dropped.is_empty())
  @judge(sent, expected)
}

fn Run.hear_query(edit self, channel: Int) {
  query = random_query(edit @rng)
  if edit @gateways.get(channel) is some(gateway) { gateway.hear_query(query, @now) }
  @relay.hear_query(channel, query, @now)
  @twin.hear_query(channel, query, @now)
}

fn Run.hear_upstream_query(edit self) {
  (query, draw) = (random_query(edit @rng), @rng.below(draws))
  @relay.hear_upstream_query(query, @now, draw)
  @twin.hear_upstream_query(query, @now, draw)
}

// Each group that's forwarded is asked for once, and in full.
fn Run.rejoin(edit self) {
  sent = @relay.rejoin(@now)
  expect sent == @twin.rejoin(@now)
  @judge(sent, [])
  expect @reported == @forwarded(@now)

  var asked = List<Report<Int, Int>>(), expected = List<Report<Int, Int>>()
  for message in sent {
    if message is :upstream(report) and report.dropped.is_empty() { asked.push(report) }
  }

  for group, wanted in @forwarded(@now) {
    if not wanted.is_empty() {
      expected.push(Report { group, wanted, dropped: Filter.nothing() })
    }
  }

  expect asked.sorted_by(report => report.group) == expected
}

fn Run.collect(edit self) {
  for change in @relay.take_changes(@now) {
    forwarded = @forwarded_on(change.channel, change.group, @now)
    edit filter = @collected.get_or_insert((change.channel, change.group), Filter.nothing())
    expect filter != forwarded
    expect change.started == forwarded.difference(filter)
    expect change.stopped == filter.difference(forwarded)
    filter.update(change.started, change.stopped)
  }

  expect @now < @relay.next_change()
}

fn Run.expect_agreement(self) {
  expect @relay.next_tick() == @twin.next_tick()
  expect @gateways.all((_, gateway) => @relay.next_tick() <= gateway.next_tick())
  if @now < @relay.next_tick() { expect @reported == @forwarded(@relay.next_tick() - 1us) }

  channels = @gateways.keys().sorted()
  expect @relay.channels().sorted() == channels
  for group in 0..group_count {
    for source in 0..source_count {
      expect @relay.forwards_to(group, source, @now).sorted()
        == channels.filter(channel => @gateways[channel].forwards(group, source, @now))
    }

    if @relay.next_change() <= @now { continue }
    for channel in 0..channel_count {
      collected = @collected.get((channel, group)) else Filter.nothing()
      for time in [@now, @relay.next_change() - 1us] {
        expect collected == @forwarded_on(channel, group, time)
      }
    }
  }
}

test "a relay agrees with plain gateways, however late its ticks are" (seed: u32) {
  var rng = random.new(seed)
  (ticks, collects) = ([0.1, 0.5, 1.0][rng.below(3)], [0.05, 0.3, 1.0][rng.below(3)])
  relay = Relay<Int, Int, Int>.new(random_timing(edit rng))
  var run = Run { rng, relay, twin: relay }
  for _ in 0..150 {
    end = run.now + [0s, 0s, 0s, 1s, 1s, 5s][run.rng.below(6)]
    while run.relay.next_tick() <= end and run.rng.chance(ticks) {
      run.now = max(run.now, run.relay.next_tick())
      run.tick()
    }

    run.now = end
    channel = run.rng.below(channel_count)
    match run.rng.below(15) {
      0 | 1 => run.add(channel)
      2 => run.remove(channel)
      3 | 4 => run.hear_query(channel)
      5 => run.hear_upstream_query()
      6 => run.tick()
      7 => run.rejoin()
      else => run.hear_report(channel)
    }

    if run.rng.chance(collects) { run.collect() }
    run.expect_agreement()
  }
}
