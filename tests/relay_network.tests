// Runs a relay between a real gateway and real listeners. Messages take no time.

import listening { Filter, Gateway, Listener, Outgoing, Query, Relay, Report, Timing, draws }
import random
import ../helpers { at, random_filter }

type Channel = up | a | b

const start = at(0s)
const group = 0

// Each channel has one listener.
type Network {
  rng: random.Rng,
  now: MonotonicTime = start,
  gateway: Gateway<Int, Int>,
  relay: Relay<Channel, Int, Int>,
  listeners: Map<Channel, Listener<Int, Int>>,
}

fn Network.new(seed: u32, timing_of: fn(Channel) -> Timing) -> Network {
  var relay = Relay<Channel, Int, Int>.new(timing_of(:up))
  for channel in [Channel.a, Channel.b] { relay.add_channel(channel, 5, start, timing_of(channel)) }
  Network {
    rng: random.new(seed),
    gateway: Gateway.new(1, start, timing_of(:up)),
    relay,
    listeners: Map.of(
      Channel.all,
      channel => (channel, Listener<Int, Int>.new(timing_of(channel))),
    ),
  }
}

fn Network.send_query(edit self, channel: Channel, query: Query<Int, Int>) {
  @listeners[channel].hear_query(query, @now, @rng.below(draws))
  if channel == :up { @relay.hear_upstream_query(query, @now, @rng.below(draws)) }
}

fn Network.send_report(edit self, channel: Channel, report: Report<Int, Int>) {
  @send(
    if channel == :up { [:upstream(report)] } else { @relay.hear_report(channel, report, @now) }
  )
}

fn Network.send(edit self, messages: List<Outgoing<Channel, Int, Int>>) {
  for message in messages {
    match message {
      :downstream(channel, query) => @send_query(channel, query)
      :upstream(report) => if @gateway.hear_report(report, @now) is some(check) {
        @send_query(:up, check)
      }
    }
  }
}

fn Network.listen(edit self, channel: Channel, filter: Filter<Int>) {
  report = @listeners[channel].listen(group, filter, @now) else return
  @send_report(channel, report)
}

fn Network.next_tick(self) -> MonotonicTime {
  var next = min(@gateway.next_tick(), @relay.next_tick())
  for _, listener in @listeners { next = min(next, listener.next_tick()) }
  next
}

// Between ticks a source can only end, so a break would show just before one.
fn Network.wait_until(edit self, end: MonotonicTime) {
  while @next_tick() <= end {
    @now = @next_tick()
    @expect_everyone_served()
    for query in @gateway.tick(@now) { @send_query(:up, query) }
    @send(@relay.tick(@now))
    for channel in Channel.all {
      for report in @listeners[channel].tick(@now) { @send_report(channel, report) }
    }
  }

  @now = end
  @expect_everyone_served()
}

fn Network.expect_everyone_served(self) {
  for channel, listener in @listeners {
    for source in [0, 1, 2, 3].filter(source => listener.wants(group, source)) {
      expect @gateway.forwards(group, source, @now)
      expect channel == :up or @relay.forwards_to(group, source, @now).has(channel)
    }
  }
}

test "a relay keeps a feed that a neighbor leaves, and ends it after its own listener" (seed: u32) {
  var network = Network.new(seed, _ => Timing {})
  network.wait_until(start + 1s)
  for channel in [Channel.up, Channel.a] { network.listen(channel, Filter.only([1])) }
  network.expect_everyone_served()
  network.wait_until(start + 60s)
  network.listen(:up, Filter.nothing())
  network.wait_until(start + 600s)
  network.listen(:a, Filter.nothing())
  for elapsed in [600s, 602s - 1us, 602s, 604s - 1us, 604s, 1000s] {
    network.wait_until(start + elapsed)
    expect network.relay.forwards_to(group, 1, network.now)
      == List.filled(Int(elapsed < 602s), Channel.a)
    expect network.gateway.forwards(group, 1, network.now) == (elapsed < 604s)
  }
}

test "what's wanted always gets through, and what isn't ends after a check on each side" (
  seed: u32,
) {
  timings = [
    Timing { robustness: seed % 3 + 1, query_interval: 20s, response_time: 2s },
    Timing { robustness: 1, query_interval: 6s, response_time: 1s, repeat_interval: 3s },
    Timing { robustness: 3 },
  ]

  var network = Network.new(seed, channel => timings[Int(channel)])
  network.wait_until(start)
  for _ in 0..40 {
    filter = random_filter(edit network.rng, [0, 1, 2], most: 3, exclude_chance: 0.3)
    network.listen(Channel.all[network.rng.below(3)], filter)
    pause = [0s, 200ms, 1s, 3s, 6s, 100s][network.rng.below(6)]
    network.wait_until(network.now + pause)
    if pause < 3s + timings[0].robustness * 1s { continue }
    for source in 0..=3 {
      expect network.gateway.forwards(group, source, network.now)
        == network.listeners.any((_, listener) => listener.wants(group, source))
    }
  }
}

test "a relay that's switched to a spare gateway, and rejoins, has every feed at once" (seed: u32) {
  timing = Timing { robustness: seed % 3 + 1 }
  var network = Network.new(seed, _ => timing)
  for _ in 0..20 {
    filter = random_filter(edit network.rng, [0, 1, 2], most: 3, exclude_chance: 0.3)
    network.listen([Channel.a, Channel.b][network.rng.below(2)], filter)
    network.wait_until(network.now + [0s, 200ms, 1s, 3s, 100s][network.rng.below(5)])
    if network.rng.chance(0.5) { network.gateway = Gateway.new(1, network.now, timing) }
    network.send(network.relay.rejoin(network.now))
    network.expect_everyone_served()
  }
}
