// Runs listeners and gateways together on a simulated channel, through the public interface. What's
// forwarded is judged only by what the listeners were told to want, and when.

import listening { Filter, Gateway, Listener, Query, Report, Timing, draws }
import random

const gateway_count = 3
const listener_count = 3
const group_count = 2

// The gateways are the first nodes on the channel, and the listeners are the rest.
const node_count = gateway_count + listener_count

// No list names the last source, so it stands for all the others.
const source_count = 4

const long_ago = MonotonicTime.distant_past()

type Message = report(Report<Int, Int>) | query(Query<Int, Int>)
data InFlight { arrives: MonotonicTime, to: Int, message: Message }
data Running { gateway: Gateway<Int, Int>, started: MonotonicTime }

type Channel {
  timing: Timing,
  links: Links,
  rng: random.Rng,
  now: MonotonicTime = long_ago + 1000h,
  // The latency of each (sender, receiver), if the links are uneven.
  latencies: Map<(Int, Int), Duration> = Map(),
  // When the latest message of each (sender, receiver) arrives.
  last_arrivals: Map<(Int, Int), MonotonicTime> = Map(),
  // In order of arrival.
  in_flight: List<InFlight> = [],
  gateways: List<Running?> = [],
  listeners: List<Listener<Int, Int>> = [],
  // Since when each (listener, group, source) has been wanted without a break.
  wanted_since: Map<(Int, Int, Int), MonotonicTime> = Map(),
  // When each (group, source) was last given up by anyone.
  given_up: Map<(Int, Int), MonotonicTime> = Map(),
  loses_messages: Bool = false,
  losses: List<MonotonicTime> = [],
  last_crash: MonotonicTime = long_ago,
}

type Robustness = Int where 1 <= it <= 3

// On the first four, everyone hears a message at the same time. On the others, one sender's message
// can overtake another's, and on the last it can overtake the same sender's.
table Links       | longest: Duration {
  instant         | 0s
  short           | 1ms
  longest_allowed | 250ms
  slow_queries    | 450ms
  uneven          | 250ms - 1us
  jittery         | 250ms - 1us
  shuffled        | 250ms - 1us
}

data Setup { seed: u32, robustness: Robustness, links: Links }

fn Channel.new(setup: Setup) -> Channel {
  timing = Timing { robustness: setup.robustness, query_interval: 20s, response_time: 2s }
  var channel = Channel { timing, links: setup.links, rng: random.new(setup.seed) }
  channel.listeners = List.filled(listener_count, Listener.new(timing))
  channel.gateways = List.filled(gateway_count, none)
  for id in 0..gateway_count { channel.start_gateway(id) }
  channel.wait(10s)
  channel
}

fn Channel.start_gateway(edit self, id: Int) {
  @gateways[id] = Running { gateway: Gateway.new(u64(id), @now, @timing), started: @now }
}

// Races are won and lost at the ends of the range, so those are drawn most.
fn Channel.up_to(edit self, limit: Duration) -> Duration {
  [0s, limit, @rng.below(limit.micros() + 1) * 1us][@rng.below(3)]
}

fn Channel.arrival(edit self, from: Int, to: Int, message: Message) -> MonotonicTime {
  drawn = @up_to(@links.longest)
  match @links {
    :instant | :short | :longest_allowed => @now + @links.longest
    :slow_queries => @now + if message is :query(_) { @links.longest } else { 50ms }
    :uneven => @now + @latencies.get_or_insert((from, to), drawn)
    :jittery => max(@now + drawn, @last_arrivals.get((from, to)) else long_ago)
    :shuffled => @now + drawn
  }
}

fn Channel.send(edit self, from: Int, message: Message) {
  for to in 0..node_count {
    if to >= gateway_count and message is :report(_) { continue }
    arrives = @arrival(from, to, message)
    @last_arrivals[(from, to)] = arrives
    position = @in_flight.partition_point(other => other.arrives <= arrives)
    @in_flight.insert(position, InFlight { arrives, to, message })
  }
}

// Loses as many deliveries in each timeout as the robustness is meant to cover.
fn Channel.is_lost(edit self) -> Bool {
  if not @loses_messages or not @rng.chance(0.1) { return false }
  recent = @losses.count(time => @now - time <= @timing.interest_timeout())
  if recent >= @timing.robustness - 1 { return false }
  @losses.push(@now)
  true
}

fn Channel.deliver(edit self, to: Int, message: Message) {
  if @is_lost() { return }
  if to >= gateway_count {
    :query(query) = message else panic("listeners are only sent queries")
    draw = [0, draws - 1, @rng.below(draws)][@rng.below(3)]
    @listeners[to - gateway_count].hear_query(query, @now, draw)
    return
  }

  edit running = @gateways[to] else return
  match message {
    :query(query) => running.gateway.hear_query(query, @now)
    :report(report) => if running.gateway.hear_report(report, @now) is some(query) {
      @send(to, :query(query))
    }
  }
}

fn Channel.next_event(self) -> MonotonicTime {
  var next = @in_flight.first()?.arrives else MonotonicTime.distant_future()
  for listener in @listeners { next = min(next, listener.next_tick()) }
  for slot in @gateways {
    if slot is some(running) { next = min(next, running.gateway.next_tick()) }
  }

  next
}

// Between events a source can only end, so it's enough to look just before and after each.
fn Channel.wait(edit self, duration: Duration) {
  end = @now + duration
  while @next_event() <= end {
    next = @next_event()
    if next > @now { @expect_rules_hold(next - 1us) }
    @now = next
    for id in 0..gateway_count {
      edit running = @gateways[id] else continue
      for query in running.gateway.tick(@now) { @send(id, :query(query)) }
    }

    for index in 0..listener_count {
      for report in @listeners[index].tick(@now) { @send(gateway_count + index, :report(report)) }
    }

    while @in_flight.first() is some(first) and first.arrives <= @now {
      delivery = @in_flight.remove(0)
      @deliver(delivery.to, delivery.message)
    }

    if @next_event() > @now { @expect_rules_hold(@now) }
  }

  @now = end
  @expect_rules_hold(end)
}

fn Channel.expect_rules_hold(self, time: MonotonicTime) {
  repeats = @timing.repeat_interval * (@timing.robustness - 1)
  time_to_join = @links.longest + if @loses_messages { repeats } else { 0s }

  // A gateway can't learn of a crash, or be sure to learn of a departure that it lost, or that
  // overtook the same listener's join. If a check overtakes a report, its next copy has to do.
  time_to_cut = if @loses_messages or @last_crash > long_ago or @links is :shuffled {
    @links.longest + 20s * @timing.robustness + 4s
  } else if @links is :uneven | :jittery {
    @links.longest * 2 + 1s + 1s * @timing.robustness
  } else {
    @links.longest * 2 + 1s * @timing.robustness
  }

  for group in 0..group_count {
    for source in 0..source_count {
      since = [0, 1, 2].filter_map(index => @wanted_since.get((index, group, source))).min()
      for slot in @gateways {
        running = slot else continue
        is_forwarded = running.gateway.forwards(group, source, time)
        is_warm = time >= running.started + @timing.response_time + @links.longest * 2
        if since is some(start) {
          if is_warm and time >= start + time_to_join { expect is_forwarded }
        } else if time >= (@given_up.get((group, source)) else long_ago) + time_to_cut {
          expect not is_forwarded
        }
      }
    }
  }
}

fn Channel.note_wish(edit self, index: Int, group: Int, is_wanted: fn(Int) -> Bool) {
  for source in 0..source_count {
    if is_wanted(source) {
      _ = @wanted_since.get_or_insert((index, group, source), @now)
    } else if @wanted_since.swap_remove((index, group, source)) is not none {
      @given_up[(group, source)] = @now
    }
  }
}

fn Channel.change_a_filter(edit self) {
  (index, group) = (@rng.below(listener_count), @rng.below(group_count))
  is_exclude = @rng.chance(0.3)
  named = @rng.sample([0, 1, 2], @rng.below(4))
  filter = if is_exclude { Filter.all_but(named) } else { Filter.only(named) }
  @note_wish(index, group, source => named.has(source) != is_exclude)
  if @listeners[index].listen(group, filter, @now) is some(report) {
    @send(gateway_count + index, :report(report))
  }
}

fn Channel.crash_something(edit self) {
  @last_crash = @now
  index = @rng.below(3)
  match @rng.below(4) {
    0 => {
      @listeners[index] = Listener.new(@timing)
      for group in 0..group_count { @note_wish(index, group, _ => false) }
    }
    1 => @start_gateway(index)
    else => @gateways[index] = none
  }
}

// Most pauses are short enough that checks overlap, and a few outlast every timeout.
fn Channel.pause(edit self) {
  limit = [1, 300, 300, 1500, 1500, 3000, 10_000, 80_000][@rng.below(8)]
  @wait(@rng.below(limit) * 1ms)
}

fn Channel.expect_lowest_id_asks(self) {
  running = @gateways.filter_map(slot => slot?.gateway)
  for position, gateway in running { expect gateway.is_querier(@now) == (position == 0) }
}

test "what's wanted is never cut off, and what isn't ends within a check" (setup: Setup) {
  var channel = Channel.new(setup)
  for _ in 0..40 {
    channel.change_a_filter()
    channel.pause()
    channel.expect_lowest_id_asks()
  }
}

test "nothing wanted is cut off by as many losses as the robustness allows" (setup: Setup) {
  var channel = Channel.new(setup)
  channel.loses_messages = true
  for _ in 0..40 {
    channel.change_a_filter()
    channel.pause()
  }
}

test "nothing wanted is cut off as gateways and listeners crash and restart" (setup: Setup) {
  var channel = Channel.new(setup)
  for _ in 0..40 {
    if channel.rng.chance(0.2) { channel.crash_something() } else { channel.change_a_filter() }
    channel.pause()
  }

  channel.wait(90s)
  channel.expect_lowest_id_asks()
}
