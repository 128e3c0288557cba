// A channel hears a general query with another timing, from a gateway that then goes away. Messages
// take no time.

import listening { Filter, Gateway, GatewayId, Listener, Query, Report, Timing, draws }
import ../helpers { at }

const group = 7
const source = 1

type Channel {
  gateways: List<Gateway<Int, Int>>,
  ann: Listener<Int, Int> = Listener.new(),
  draw: Int = draws - 1,
  now: MonotonicTime = at(0s),
  general_queries: List<(Duration, Query<Int, Int>)> = [],
  last_report: MonotonicTime = at(0s),
  // Whether a gateway has ever failed to forward what Ann wanted.
  has_paused: Bool = false,
}

// The gateways' ids start at 1, and Ann joins at 1 s.
fn Channel.new(timings: [Timing]) -> Channel {
  var channel = Channel { gateways: [] }
  for index, timing in timings {
    channel.gateways.push(Gateway.new(u64(index + 1), at(0s), timing))
  }

  channel.wait_until(1s)
  channel.listen(Filter.only([source]))
  channel
}

fn Channel.send_query(edit self, query: Query<Int, Int>) {
  if query.check is none { @general_queries.push((@now - at(0s), query)) }
  for edit gateway in @gateways { gateway.hear_query(query, @now) }
  @ann.hear_query(query, @now, @draw)
}

fn Channel.send_report(edit self, report: Report<Int, Int>) {
  @last_report = @now
  for index in 0..@gateways.size {
    if @gateways[index].hear_report(report, @now) is some(check) { @send_query(check) }
  }
}

fn Channel.listen(edit self, filter: Filter<Int>) {
  @send_report(@ann.listen(group, filter, @now) else panic("it's a change"))
}

// Between ticks a source can only end, so a break would show just before one.
fn Channel.wait_until(edit self, elapsed: Duration) {
  loop {
    var next = @ann.next_tick()
    for gateway in @gateways { next = min(next, gateway.next_tick()) }
    @now = min(next, at(elapsed))
    if @ann.wants(group, source) and not @is_forwarded() { @has_paused = true }
    if next > @now { return }

    var queries = List<Query<Int, Int>>()
    for edit gateway in @gateways { queries.append(gateway.tick(@now)) }
    for query in queries { @send_query(query) }
    for report in @ann.tick(@now) { @send_report(report) }
  }
}

fn Channel.is_forwarded(self) -> Bool {
  @gateways.all(gateway => gateway.forwards(group, source, @now))
}

fn Channel.all_have(self, timing: Timing) -> Bool {
  @ann.timing == timing and @gateways.all(gateway => gateway.timing == timing)
}

// The time and the timing of each general query that a gateway has sent.
fn Channel.asked_by(self, id: GatewayId, after: Duration) -> List<(Duration, Timing)> {
  @general_queries
    .filter(((sent, query)) => query.from == id and sent > after)
    .map(((sent, query)) => (sent, query.timing))
}

test "a channel recovers from a stray that had milliseconds for seconds" {
  usual = Timing {}
  var channel = Channel.new([usual, usual])
  channel.wait_until(60s)
  timing = Timing { query_interval: 125ms, response_time: 10ms, repeat_interval: 1ms }
  channel.send_query(Query { from: 0, timing, check: none })
  for elapsed in [185.255s, 310.255s] {
    channel.wait_until(elapsed)
    expect channel.all_have(usual)
  }

  expect channel.asked_by(1, after: 60s)
    == [(60.255s, Timing { response_time: 10ms }), (185.255s, usual), (310.255s, usual)]
  channel.wait_until(600s)
  expect channel.asked_by(2, after: 60.255s).is_empty()
  expect channel.all_have(usual) and not channel.has_paused
}

test "a gateway that takes over from a quicker one has its answers before the feed ends" {
  (quick, usual) = (Timing { query_interval: 20s, response_time: 2s }, Timing {})
  var channel = Channel.new([quick, usual])
  channel.draw = 0
  channel.wait_until(60s)
  expect channel.asked_by(1, after: -1s) == [(0s, quick), (5s, quick), (25s, quick), (45s, quick)]
  expect channel.gateways[1].deadline(group, source) == at(89s)

  channel.gateways.remove(0)
  channel.draw = draws - 1
  channel.wait_until(336s)
  expect channel.asked_by(2, after: 0s)
    == [(86s, Timing { response_time: 2s }), (211s, usual), (336s, usual)]
  channel.wait_until(600s)
  expect not channel.has_paused
}

test "with a robustness of 1, going back to a longer response time pauses the other gateway" {
  timing = Timing { robustness: 1 }
  var channel = Channel.new([timing, timing])
  channel.wait_until(60s)
  channel.send_query(Query { from: 0, timing: Timing { ..timing, response_time: 2s }, check: none })

  // Gateway 1 asks at 186 s and 311 s, and Ann answers just before 188 s and 321 s.
  for (elapsed, is_on) in [(316.9s, true), (317s, false), (320.9s, false), (321s, true)] {
    channel.wait_until(elapsed)
    forwarded = channel.gateways.map(gateway => gateway.forwards(group, source, channel.now))
    expect forwarded == [true, is_on]
  }
}

test "a departure stops repeating once the querier has replaced a stray's huge robustness" {
  var channel = Channel.new([Timing {}])
  channel.wait_until(60s)
  channel.send_query(Query { from: 9, timing: Timing { robustness: 1_000_000 }, check: none })
  channel.wait_until(100s)
  channel.listen(Filter.nothing())
  for elapsed in [102s - 1us, 102s, 1h] {
    channel.wait_until(elapsed)
    expect channel.is_forwarded() == (elapsed < 102s)
  }

  expect channel.last_report - at(0s) == 157s
}

type Few = Int where 1 <= it <= 4
data Settings { robustness: Few, query_interval: Few, response_time: Few, repeat_interval: Few }

table Unit | length: Duration {
  tiny     | 10ms
  usual    | 1s
  huge     | 1m
}

fn Settings.timing(self, unit: Unit) -> Timing {
  Timing {
    robustness: @robustness,
    query_interval: unit.length * @query_interval * 5,
    response_time: unit.length * @response_time,
    repeat_interval: unit.length * @repeat_interval,
  }
}

// Each of three gateways may hear it, and so may Ann.
data Stray { wins: Bool, settings: Settings, unit: Unit, is_heard: [Bool; 4], pause: u8 }

test "whatever strays were heard, the channel goes back to the timing of whoever is asking" (
  own: [Settings; 3],
  strays: [Stray; 2],
) {
  timings = own.map(settings => settings.timing(:usual))
  var channel = Channel.new(timings), elapsed = 60s, gone = 0s
  for stray in strays {
    elapsed += Int(stray.pause) * 100ms
    channel.wait_until(elapsed)
    timing = stray.settings.timing(stray.unit)
    query = Query<Int, Int> { from: if stray.wins { 0 } else { 9 }, timing, check: none }
    for index, edit gateway in channel.gateways {
      if stray.is_heard[index] { gateway.hear_query(query, at(elapsed)) }
    }

    if stray.is_heard[3] { channel.ann.hear_query(query, at(elapsed), channel.draw) }
    gone = max(gone, elapsed + timing.takeover_timeout())
  }

  // Each gateway asks in turn, and then dies.
  for index, timing in timings {
    // Its first query may cross another gateway's, which the others may then hear last.
    recovered = gone + timing.query_interval * 2
    channel.wait_until(recovered)
    expect channel.all_have(timing)

    channel.wait_until(recovered + timing.response_time)
    channel.has_paused = false
    died = recovered + timing.query_interval * 3
    channel.wait_until(died)
    asked =
      channel.general_queries.filter(((sent, _)) => sent > recovered).map(((_, query)) => query)
    expect asked == List.filled(3, Query<Int, Int> { from: u64(index + 1), timing, check: none })
    expect not channel.has_paused

    channel.gateways.remove(0)
    gone = died + timing.takeover_timeout()
  }
}
