// Runs listeners and gateways together on a simulated channel, through the public interface. What's
// forwarded is judged only by what the listeners were told to want, and when.

import listening { Filter, Gateway, Listener, Query, Report, Timing, draws }
import random

const gateway_count = 3
const listener_count = 3
const group_count = 2

// The gateways are the first nodes on the channel, and the listeners are the rest.
const node_count = gateway_count + listener_count

// No list names the last source, so it stands for all the others.
const source_count = 4

const long_ago = MonotonicTime.distant_past()

type Message = report(Report<Int, Int>) | query(Query<Int, Int>)
data InFlight { arrives: MonotonicTime, to: Int, message: Message }

// From `warm`, the gateway has had time to learn what was wanted before it started.
data Running { gateway: Gateway<Int, Int>, warm: MonotonicTime }

type Channel {
  // What each node starts with. The first is the usual one.
  timings: List<Timing>,
  links: Links,
  // The longest that a message takes.
  latency: Duration,
  rng: random.Rng,
  now: MonotonicTime = long_ago + 1000h,
  // The latency of each (sender, receiver), if the links are uneven.
  latencies: Map<(Int, Int), Duration> = Map(),
  // When the latest message of each (sender, receiver) arrives.
  last_arrivals: Map<(Int, Int), MonotonicTime> = Map(),
  // In order of arrival.
  in_flight: List<InFlight> = [],
  gateways: List<Running?> = [],
  listeners: List<Listener<Int, Int>> = [],
  // Since when each (listener, group, source) has been wanted without a break.
  wanted_since: Map<(Int, Int, Int), MonotonicTime> = Map(),
  // When each (group, source) was last given up by anyone.
  given_up: Map<(Int, Int), MonotonicTime> = Map(),
  // How late a tick may be, and how late each node's next one is.
  lateness: Duration = 0s,
  overslept: List<Duration> = List.filled(node_count, 0s),
  // Until this time, ticks may be minutes late.
  stalls_until: MonotonicTime = long_ago,
  // Until this time, a source that's wanted needn't be forwarded.
  unsettled_until: MonotonicTime = long_ago,
  // Nor need it be by this gateway.
  unsettled_gateway: u64? = none,
  loses_messages: Bool = false,
  losses: List<MonotonicTime> = [],
  last_crash: MonotonicTime = long_ago,
  // The node whose link is down.
  unlinked: Int? = none,
}

type Robustness = Int where 1 <= it <= 3

// On the first four, everyone hears a message at the same time. On the others, one sender's message
// can overtake another's, and on the last it can overtake the same sender's.
table Links       | longest: Duration {
  instant         | 0s
  short           | 1ms
  longest_allowed | 250ms
  slow_queries    | 450ms
  uneven          | 250ms - 1us
  jittery         | 250ms - 1us
  shuffled        | 250ms - 1us
}

type Timings = all_the_same | own_repeat_intervals | all_different

data Setup { seed: u32, robustness: Robustness, links: Links, has_late_ticks: Bool }

fn timing_of(node: Int, robustness: Robustness, timings: Timings) -> Timing {
  usual = Timing { robustness, query_interval: 20s, response_time: 2s }
  repeat_interval = [1s, 3s, 2s][node % 3]
  match timings {
    :all_the_same => usual
    :own_repeat_intervals => Timing { ..usual, repeat_interval }
    :all_different => Timing {
      robustness: (robustness + node - 1) % 3 + 1,
      query_interval: [20s, 10s, 30s][node % 3],
      response_time: [2s, 4s, 3s][node % 3],
      repeat_interval,
    }
  }
}

fn Channel.new(setup: Setup, timings: Timings = :all_the_same) -> Channel {
  // A late tick uses up time that's allowed for the round trip.
  lateness = if setup.has_late_ticks { 100ms } else { 0s }
  latency = max(setup.links.longest - lateness / 2, min(setup.links.longest, 1ms))
  var channel = Channel {
    timings: List.filled_by(node_count, node => timing_of(node, setup.robustness, timings)),
    links: setup.links,
    latency,
    lateness,
    rng: random.new(setup.seed),
  }

  channel.listeners = channel.timings[gateway_count..].map(timing => Listener.new(timing))
  channel.gateways = List.filled(gateway_count, none)
  for id in 0..gateway_count { channel.start_gateway(id) }
  channel.wait(10s)
  channel
}

fn Channel.start_gateway(edit self, id: Int) {
  timing = @timings[id]
  warm = @now + timing.response_time + @latency * 2 + @lateness
  @gateways[id] = Running { gateway: Gateway.new(u64(id), @now, timing), warm }
  @tick(id)
}

fn Channel.longest(self, time: fn(Timing) -> Duration) -> Duration {
  @timings.map(time).max() else panic("there are nodes")
}

// Races are won and lost at the ends of the range, so those are drawn most.
fn Channel.up_to(edit self, limit: Duration) -> Duration {
  [0s, limit, @rng.below(limit.micros() + 1) * 1us][@rng.below(3)]
}

fn Channel.arrival(edit self, from: Int, to: Int, message: Message) -> MonotonicTime {
  drawn = @up_to(@latency)
  match @links {
    :instant | :short | :longest_allowed => @now + @latency
    :slow_queries => @now + if message is :query(_) { @latency } else { @latency - 400ms }
    :uneven => @now + @latencies.get_or_insert((from, to), drawn)
    :jittery => max(@now + drawn, @last_arrivals.get((from, to)) else long_ago)
    :shuffled => @now + drawn
  }
}

fn Channel.send(edit self, from: Int, message: Message) {
  if @unlinked == from { return }
  for to in 0..node_count {
    if to >= gateway_count and message is :report(_) { continue }
    arrives = @arrival(from, to, message)
    @last_arrivals[(from, to)] = arrives
    position = @in_flight.partition_point(other => other.arrives <= arrives)
    @in_flight.insert(position, InFlight { arrives, to, message })
  }
}

// Loses as many deliveries in each timeout as the robustness is meant to cover.
fn Channel.is_lost(edit self) -> Bool {
  if not @loses_messages or not @rng.chance(0.1) { return false }
  recent = @losses.count(time => @now - time <= @timings[0].interest_timeout())
  if recent >= @timings[0].robustness - 1 { return false }
  @losses.push(@now)
  true
}

fn Channel.deliver(edit self, to: Int, message: Message) {
  if @unlinked == to or @is_lost() { return }
  if to >= gateway_count {
    :query(query) = message else panic("listeners are only sent queries")
    draw = [0, draws - 1, @rng.below(draws)][@rng.below(3)]
    @listeners[to - gateway_count].hear_query(query, @now, draw)
    return
  }

  edit running = @gateways[to] else return
  match message {
    :query(query) => running.gateway.hear_query(query, @now)
    :report(report) => if running.gateway.hear_report(report, @now) is some(query) {
      @send(to, :query(query))
    }
  }
}

fn Channel.wake_time(self, node: Int) -> MonotonicTime {
  asked = if node >= gateway_count {
    @listeners[node - gateway_count].next_tick()
  } else {
    @gateways[node]?.gateway.next_tick() else MonotonicTime.distant_future()
  }

  asked + @overslept[node]
}

fn Channel.tick(edit self, node: Int) {
  @overslept[node] = @up_to(if @now < @stalls_until { 3m } else { @lateness })
  if node >= gateway_count {
    for report in @listeners[node - gateway_count].tick(@now) { @send(node, :report(report)) }
  } else if edit @gateways[node] is some(running) {
    for query in running.gateway.tick(@now) { @send(node, :query(query)) }
  }
}

fn Channel.next_event(self) -> MonotonicTime {
  var next = @in_flight.first()?.arrives else MonotonicTime.distant_future()
  for node in 0..node_count { next = min(next, @wake_time(node)) }
  next
}

// Between events a source can only end, so it's enough to look just before and after each.
fn Channel.wait(edit self, duration: Duration) {
  end = @now + duration
  while @next_event() <= end {
    next = @next_event()
    if next > @now { @expect_rules_hold(next - 1us) }
    @now = next
    for node in 0..node_count {
      // Some ticks are early.
      if @wake_time(node) <= @now or @rng.chance(0.05) { @tick(node) }
    }

    while @in_flight.first() is some(first) and first.arrives <= @now {
      delivery = @in_flight.remove(0)
      @deliver(delivery.to, delivery.message)
    }

    if @next_event() > @now { @expect_rules_hold(@now) }
  }

  @now = end
  @expect_rules_hold(end)
}

// When a source has to be forwarded from, if it has been wanted since then.
fn Channel.start_by(self, wanted: MonotonicTime) -> MonotonicTime {
  repeats = @longest(timing => (timing.repeat_interval + @lateness) * (timing.robustness - 1))
  max(wanted + @latency + if @loses_messages { repeats } else { 0s }, @unsettled_until)
}

// When a source has to have ended, if its last listener gave it up then.
fn Channel.end_by(self, given_up: MonotonicTime) -> MonotonicTime {
  timeout = @latency
    + @longest(timing => timing.query_interval * timing.robustness + timing.response_time * 2)

  // The copies that make up for overtaking may be the ones that are lost.
  may_overtake = @links is :uneven | :jittery | :shuffled
  if may_overtake and @loses_messages { return given_up + timeout }

  // If a message is lost, or overtakes a report, a later copy has to do.
  waits = if @loses_messages { @timings[0].robustness - 1 } else { Int(may_overtake) }
  asked = given_up + (@longest(timing => timing.repeat_interval) + @lateness) * waits

  checked = asked + @latency * 2 + @longest(timing => timing.repeat_interval * timing.robustness)

  // Nobody hears of a listener's crash, and after a gateway's there may be nobody to ask. A copy
  // that's minutes late is as good as lost.
  upset = max(@last_crash, @stalls_until)
  min(max(checked, upset + timeout * 2), given_up + timeout)
}

fn Channel.expect_rules_hold(self, time: MonotonicTime) {
  linked = [0, 1, 2].filter(index => @unlinked != gateway_count + index)
  for group in 0..group_count {
    for source in 0..source_count {
      since = linked.filter_map(index => @wanted_since.get((index, group, source))).min()
      for slot in @gateways {
        running = slot else continue
        is_forwarded = running.gateway.forwards(group, source, time)
        if since is some(start) {
          if @unsettled_gateway == running.gateway.id { continue }
          if time >= max(@start_by(start), running.warm) { expect is_forwarded }
        } else if @unlinked is none
            and time >= @end_by(@given_up.get((group, source)) else long_ago) {
          expect not is_forwarded
        }
      }
    }
  }
}

fn Channel.note_wish(edit self, index: Int, group: Int, is_wanted: fn(Int) -> Bool) {
  for source in 0..source_count {
    if is_wanted(source) {
      _ = @wanted_since.get_or_insert((index, group, source), @now)
    } else if @wanted_since.swap_remove((index, group, source)) is not none {
      @given_up[(group, source)] = @now
    }
  }
}

fn Channel.change_a_filter(edit self) {
  (index, group) = (@rng.below(listener_count), @rng.below(group_count))
  is_exclude = @rng.chance(0.3)
  named = @rng.sample([0, 1, 2], @rng.below(4))
  filter = if is_exclude { Filter.all_but(named) } else { Filter.only(named) }
  @note_wish(index, group, source => named.has(source) != is_exclude)
  if @listeners[index].listen(group, filter, @now) is some(report) {
    @send(gateway_count + index, :report(report))
  }
}

fn Channel.crash_something(edit self) {
  @last_crash = @now
  index = @rng.below(3)
  match @rng.below(4) {
    0 => {
      @listeners[index] = Listener.new(@timings[0])
      for group in 0..group_count { @note_wish(index, group, _ => false) }
    }
    1 => @start_gateway(index)
    else => @gateways[index] = none
  }
}

fn Channel.rejoin(edit self, index: Int) {
  for report in @listeners[index].rejoin(@now) { @send(gateway_count + index, :report(report)) }
}

// A listener's link is down while the others, and perhaps it too, change their filters. It's owed
// nothing until it rejoins, and from then on all that it wants counts as just joined.
fn Channel.break_a_link(edit self) {
  index = @rng.below(listener_count)
  node = gateway_count + index
  @unlinked = node
  for _ in 0..=@rng.below(3) {
    @pause()
    @change_a_filter()
  }

  @wait(@up_to([300ms, 5s][@rng.below(2)]))

  // It misses what's on its way too, which the gateways may hear after its rejoin. But slow queries
  // only count as delivered if everyone hears them, so there that would be a loss.
  if @links != :slow_queries or @timings[0].robustness > 1 {
    @in_flight.retain(delivery => delivery.to != node)
  }

  @unlinked = none
  @last_crash = @now
  for (listener, _, _), edit since in @wanted_since {
    if listener == index { since = @now }
  }

  @rejoin(index)
}

// Most pauses are short enough that checks overlap, and a few outlast every timeout.
fn Channel.pause(edit self) {
  limit = [1, 300, 300, 1500, 1500, 3000, 10_000, 80_000][@rng.below(8)]
  @wait(@rng.below(limit) * 1ms)
}

fn Channel.expect_lowest_id_asks(self) {
  running = @gateways.filter_map(slot => slot?.gateway)
  for position, gateway in running { expect gateway.is_querier(@now) == (position == 0) }
}

test "what's wanted is never cut off, and what isn't ends within a check" (setup: Setup) {
  var channel = Channel.new(setup, each(:all_the_same, :own_repeat_intervals))
  for _ in 0..40 {
    channel.change_a_filter()
    channel.pause()
    channel.expect_lowest_id_asks()
  }
}

test "rejoining at any time cuts off nothing, and keeps nothing from ending" (setup: Setup) {
  var channel = Channel.new(setup, each(:all_the_same, :own_repeat_intervals))
  for _ in 0..40 {
    if channel.rng.chance(0.4) {
      channel.rejoin(channel.rng.below(listener_count))
    } else {
      channel.change_a_filter()
    }

    channel.pause()
  }
}

test "after a break, all that's wanted is forwarded from when the rejoin arrives" (setup: Setup) {
  var channel = Channel.new(setup)
  for _ in 0..12 {
    channel.break_a_link()
    channel.wait(channel.up_to(300ms))
    channel.change_a_filter()
    channel.pause()
  }

  channel.wait(150s)
}

fn change_filters_after_restarts(setup: Setup) {
  var channel = Channel.new(setup)
  for _ in 0..10 {
    // A restart would lose any copies that the querier has yet to send.
    channel.wait(6s)
    channel.start_gateway(channel.rng.below(gateway_count))
    for _ in 0..4 {
      channel.change_a_filter()
      channel.pause()
    }
  }
}

test "what isn't wanted ends within a check, though a gateway has just restarted" (setup: Setup) {
  change_filters_after_restarts(setup)
}

test "it ends too in a run where two gateways' checks cross an answer" {
  setup = Setup { seed: 250001, robustness: 2, links: :jittery, has_late_ticks: false }
  change_filters_after_restarts(setup)
}

test "as many losses as the robustness allows cut off nothing, and only delay an end" (
  setup: Setup,
) {
  var channel = Channel.new(setup)
  channel.loses_messages = true

  // If only a check's last copy gets through, the lateness of all of its ticks adds up.
  channel.lateness /= setup.robustness
  for edit overslept in channel.overslept { overslept /= setup.robustness }
  for _ in 0..40 {
    channel.change_a_filter()
    channel.pause()
  }
}

test "nothing wanted is cut off as gateways and listeners crash and restart" (setup: Setup) {
  var channel = Channel.new(setup, each(:all_the_same, :own_repeat_intervals))
  for _ in 0..40 {
    if channel.rng.chance(0.2) { channel.crash_something() } else { channel.change_a_filter() }
    channel.pause()
  }

  channel.wait(90s)
  channel.expect_lowest_id_asks()
}

test "feeds time out though ticks are minutes late, and what's wanted comes back" (setup: Setup) {
  var channel = Channel.new(setup)
  channel.stalls_until = MonotonicTime.distant_future()
  channel.unsettled_until = MonotonicTime.distant_future()
  for _ in 0..40 {
    channel.change_a_filter()
    channel.pause()
  }

  channel.stalls_until = channel.now
  for node in 0..node_count { channel.tick(node) }
  channel.unsettled_until = channel.now + 25s
  channel.wait(90s)
  channel.expect_lowest_id_asks()
}

// With a robustness of 1, gateway 1's first query has gateway 2 time its feeds out after 14 s, and
// the answers to its second may take until 14.7 s. That can happen again 10 s later, if an answer
// overtakes the second query.
fn Channel.wait_out_takeover(edit self) {
  while @gateways[1] is some(running) and not running.gateway.is_querier(@now) { @wait(100ms) }
  for settled in [13.9s, 9.1s] {
    @wait(settled)
    @unsettled_gateway = 2
    @wait(0.9s)
    @unsettled_gateway = none
  }
}

test "nodes with different timings settle on that of each querier in turn" (setup: Setup) {
  var channel = Channel.new(setup, :all_different)

  // A feed may pause while the gateways disagree.
  channel.unsettled_until = channel.now + 60s
  for _ in 0..5 { channel.change_a_filter() }
  channel.wait(60s)

  for querier in 0..gateway_count {
    channel.expect_lowest_id_asks()
    timing = channel.timings[querier]
    expect channel.listeners.all(listener => listener.timing == timing)
    expect channel.gateways.all(slot => (slot?.gateway.timing else timing) == timing)
    for _ in 0..10 {
      channel.change_a_filter()
      channel.pause()
    }

    channel.gateways[querier] = none
    channel.last_crash = channel.now
    if querier == 0 and channel.timings[1].robustness == 1 { channel.wait_out_takeover() }
    channel.wait(90s)
  }
}
