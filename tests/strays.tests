// A channel hears a general query with another timing, from a gateway that then goes away. Messages
// take no time.

import listening { Draw, Filter, Gateway, GatewayId, Listener, Query, Timing, draws }
import ../helpers { at }
import ./simulation { Channel, Conditions, Nodes }

const group = 7
const source = 1

// Ann is the only listener.
type Ann {
  next_draw: Draw = draws - 1,
  // Whether a gateway has ever failed to forward what she wanted.
  has_paused: Bool = false,
}

Ann is Conditions {
  fn draw(edit self, _now: MonotonicTime) -> Draw { @next_draw }

  fn look_before(edit self, nodes: Nodes, time: MonotonicTime) {
    if nodes.listeners[0].wants(group, source) and not nodes.all_forward(group, source, time) {
      @has_paused = true
    }
  }
}

// The gateways' ids start at 1, and Ann joins at 1 s.
fn new_channel(timings: [Timing]) -> Channel<Ann> {
  var nodes = Nodes { gateways: [], listeners: [Listener.new()] }
  for index, timing in timings {
    nodes.gateways.push(Gateway.new(u64(index + 1), at(0s), timing))
  }

  var channel = Channel { nodes, conditions: Ann {} }
  channel.wait_until(1s)
  channel.listen(0, group, Filter.only([source]))
  channel
}

fn all_hear_stray(edit channel: Channel<Ann>, from: GatewayId, timing: Timing) {
  for node in channel.nodes.all() {
    channel.hear(node, :query(Query { from, timing, check: none }))
  }
}

fn all_have(channel: Channel<Ann>, timing: Timing) -> Bool {
  channel.nodes.listeners[0].timing == timing
    and channel.nodes.running_gateways().all(gateway => gateway.timing == timing)
}

// Each general query that has been sent since a time, with its own time.
fn general_queries(channel: Channel<Ann>, after: Duration) -> List<(Duration, Query<Int, Int>)> {
  channel.sent.filter_map(((sent, message)) => {
    if message is :query(query) and query.check is none and sent > after {
      (sent, query)
    } else {
      none
    }
  })
}

// The time and the timing of each general query that one gateway has sent.
fn asked_by(channel: Channel<Ann>, id: GatewayId, after: Duration) -> List<(Duration, Timing)> {
  general_queries(channel, after)
    .filter(((_, query)) => query.from == id)
    .map(((sent, query)) => (sent, query.timing))
}

test "a channel recovers from a stray that had milliseconds for seconds" {
  usual = Timing {}
  var channel = new_channel([usual, usual])
  channel.wait_until(60s)
  timing = Timing { query_interval: 125ms, response_time: 10ms, repeat_interval: 1ms }
  all_hear_stray(edit channel, 0, timing)
  for elapsed in [185.255s, 310.255s] {
    channel.wait_until(elapsed)
    expect all_have(channel, usual)
  }

  expect asked_by(channel, 1, after: 60s)
    == [(60.255s, Timing { response_time: 10ms }), (185.255s, usual), (310.255s, usual)]
  channel.wait_until(600s)
  expect asked_by(channel, 2, after: 60.255s).is_empty()
  expect all_have(channel, usual) and not channel.conditions.has_paused
}

test "a gateway that takes over from a quicker one has its answers before the feed ends" {
  (quick, usual) = (Timing { query_interval: 20s, response_time: 2s }, Timing {})
  var channel = new_channel([quick, usual])
  channel.conditions.next_draw = 0
  channel.wait_until(60s)
  expect asked_by(channel, 1, after: -1s) == [(0s, quick), (5s, quick), (25s, quick), (45s, quick)]
  expect channel.nodes.gateways[1]?.deadline(group, source) == at(89s)

  channel.nodes.gateways[0] = none
  channel.conditions.next_draw = draws - 1
  channel.wait_until(336s)
  expect asked_by(channel, 2, after: 0s)
    == [(86s, Timing { response_time: 2s }), (211s, usual), (336s, usual)]
  channel.wait_until(600s)
  expect not channel.conditions.has_paused
}

test "with a robustness of 1, going back to a longer response time pauses the other gateway" {
  timing = Timing { robustness: 1 }
  var channel = new_channel([timing, timing])
  channel.wait_until(60s)
  all_hear_stray(edit channel, 0, Timing { ..timing, response_time: 2s })

  // Gateway 1 asks at 186 s and 311 s, and Ann answers just before 188 s and 321 s.
  for (elapsed, is_on) in [(316.9s, true), (317s, false), (320.9s, false), (321s, true)] {
    channel.wait_until(elapsed)
    forwarded =
      channel.nodes.running_gateways().map(gateway => gateway.forwards(group, source, channel.now))
    expect forwarded == [true, is_on]
  }
}

test "a departure stops repeating once the querier has replaced a stray's huge robustness" {
  var channel = new_channel([Timing {}])
  channel.wait_until(60s)
  all_hear_stray(edit channel, 9, Timing { robustness: 1_000_000 })
  channel.wait_until(100s)
  channel.listen(0, group, Filter.nothing())
  for elapsed in [102s - 1us, 102s, 1h] {
    channel.wait_until(elapsed)
    expect channel.nodes.all_forward(group, source, channel.now) == (elapsed < 102s)
  }

  expect channel.sent.last_where(sent => sent.1 is :report(_))?.0 == 157s
}

type Few = Int where 1 <= it <= 4
data Settings { robustness: Few, query_interval: Few, response_time: Few, repeat_interval: Few }

table Unit | length: Duration {
  tiny     | 10ms
  usual    | 1s
  huge     | 1m
}

fn Settings.timing(self, unit: Unit) -> Timing {
  Timing {
    robustness: @robustness,
    query_interval: unit.length * @query_interval * 5,
    response_time: unit.length * @response_time,
    repeat_interval: unit.length * @repeat_interval,
  }
}

// Each of three gateways may hear it, and so may Ann.
data Stray { wins: Bool, settings: Settings, unit: Unit, is_heard: [Bool; 4], pause: u8 }

test "whatever strays were heard, the channel goes back to the timing of whoever is asking" (
  own: [Settings; 3],
  strays: [Stray; 2],
) {
  timings = own.map(settings => settings.timing(:usual))
  var channel = new_channel(timings), elapsed = 60s, gone = 0s
  for stray in strays {
    elapsed += Int(stray.pause) * 100ms
    channel.wait_until(elapsed)
    timing = stray.settings.timing(stray.unit)
    query = Query<Int, Int> { from: if stray.wins { 0 } else { 9 }, timing, check: none }
    for index, node in channel.nodes.all() {
      if stray.is_heard[index] { channel.hear(node, :query(query)) }
    }

    gone = max(gone, elapsed + timing.takeover_timeout())
  }

  // Each gateway asks in turn, and then dies.
  for index, timing in timings {
    // Its first query may cross another gateway's, which the others may then hear last.
    recovered = gone + timing.query_interval * 2
    channel.wait_until(recovered)
    expect all_have(channel, timing)

    channel.wait_until(recovered + timing.response_time)
    channel.conditions.has_paused = false
    died = recovered + timing.query_interval * 3
    channel.wait_until(died)
    asked = general_queries(channel, after: recovered).map(((_, query)) => query)
    expect asked == List.filled(3, Query<Int, Int> { from: u64(index + 1), timing, check: none })
    expect not channel.conditions.has_paused

    channel.nodes.gateways[index] = none
    gone = died + timing.takeover_timeout()
  }
}
