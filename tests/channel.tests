// Listeners change their minds at random, over links of every kind, with late ticks, losses and
// crashes. What's forwarded is judged only by what the listeners were told to want, and when.

import listening { Draw, Filter, Gateway, Listener, Timing, draws }
import random
import ./simulation { Channel, Conditions, Delivery, Node, Nodes }

const gateway_count = 3
const listener_count = 3
const group_count = 2

// No list names the last source, so it stands for all the others.
const source_count = 4

const long_ago = MonotonicTime.distant_past()

// The most that a tick is late, if ticks are late.
const late_tick = 100ms

type Trial {
  // What each gateway starts with, and then each listener. The first is the usual one.
  timings: List<Timing>,
  links: Links,
  // The longest that a message takes.
  latency: Duration,
  rng: random.Rng,
  // The latency of each (sender, receiver), if the links are uneven.
  latencies: Map<(Node, Node), Duration> = Map(),
  // When the latest message of each (sender, receiver) arrives.
  last_arrivals: Map<(Node, Node), MonotonicTime> = Map(),
  // From when each gateway has had time to learn what was wanted before it started.
  warm: List<MonotonicTime> = List.filled(gateway_count, long_ago),
  // Since when each (listener, group, source) has been wanted without a break.
  wanted_since: Map<(Int, Int, Int), MonotonicTime> = Map(),
  // When each (group, source) was last given up by anyone.
  given_up: Map<(Int, Int), MonotonicTime> = Map(),
  // How late a tick may be.
  lateness: Duration = 0s,
  // Until this time, ticks may be minutes late.
  stalls_until: MonotonicTime = long_ago,
  // Until this time, a source that's wanted needn't be forwarded.
  unsettled_until: MonotonicTime = long_ago,
  // Nor need it be by this gateway.
  unsettled_gateway: u64? = none,
  loses_messages: Bool = false,
  losses: List<MonotonicTime> = [],
  last_crash: MonotonicTime = long_ago,
  // The node whose link is down.
  unlinked: Node? = none,
}

type Robustness = Int where 1 <= it <= 3

// On the first four, everyone hears a message at the same time. On the others, one sender's message
// can overtake another's, and on the last it can overtake the same sender's.
table Links       | longest: Duration {
  instant         | 0s
  short           | 1ms
  longest_allowed | 250ms
  slow_queries    | 450ms
  uneven          | 250ms - 1us
  jittery         | 250ms - 1us
  shuffled        | 250ms - 1us
}

type Timings = all_the_same | own_repeat_intervals | all_different

data Setup { seed: u32, robustness: Robustness, links: Links, has_late_ticks: Bool }

fn timing_of(node: Int, robustness: Robustness, timings: Timings) -> Timing {
  usual = Timing { robustness, query_interval: 20s, response_time: 2s }
  repeat_interval = [1s, 3s, 2s][node % 3]
  match timings {
    :all_the_same => usual
    :own_repeat_intervals => Timing { ..usual, repeat_interval }
    :all_different => Timing {
      robustness: (robustness + node - 1) % 3 + 1,
      query_interval: [20s, 10s, 30s][node % 3],
      response_time: [2s, 4s, 3s][node % 3],
      repeat_interval,
    }
  }
}

fn Trial.longest(self, time: fn(Timing) -> Duration) -> Duration {
  @timings.map(time).max() else panic("there are nodes")
}

// Races are won and lost at the ends of the range, so those are drawn most.
fn Trial.up_to(edit self, limit: Duration) -> Duration {
  [0s, limit, @rng.below(limit.micros() + 1) * 1us][@rng.below(3)]
}

Trial is Conditions {
  fn draw(edit self, _now: MonotonicTime) -> Draw {
    [0, draws - 1, @rng.below(draws)][@rng.below(3)]
  }

  fn delay(edit self, delivery: Delivery, now: MonotonicTime) -> Duration? {
    if @unlinked == delivery.from { return none }
    link = (delivery.from, delivery.to)
    drawn = @up_to(@latency)
    delay = match @links {
      :instant | :short | :longest_allowed => @latency
      :slow_queries => if delivery.message is :query(_) { @latency } else { @latency - 400ms }
      :uneven => @latencies.get_or_insert(link, drawn)
      :jittery => max(drawn, (@last_arrivals.get(link) else now) - now)
      :shuffled => drawn
    }

    @last_arrivals[link] = now + delay
    delay
  }

  // Loses as many deliveries in each timeout as the robustness is meant to cover.
  fn is_lost_on_arrival(edit self, to: Node, now: MonotonicTime) -> Bool {
    if @unlinked == to { return true }
    if not @loses_messages or not @rng.chance(0.1) { return false }
    recent = @losses.count(time => now - time <= @timings[0].interest_timeout())
    if recent >= @timings[0].robustness - 1 { return false }
    @losses.push(now)
    true
  }

  fn lateness(edit self, now: MonotonicTime) -> Duration {
    @up_to(if now < @stalls_until { 3m } else { @lateness })
  }

  fn is_ticked_early(edit self) -> Bool { @rng.chance(0.05) }

  fn look_before(edit self, nodes: Nodes, time: MonotonicTime) {
    @expect_rules_hold(nodes, time - 1us)
  }

  fn look_after(edit self, nodes: Nodes, time: MonotonicTime) { @expect_rules_hold(nodes, time) }
}

// When a source has to be forwarded from, if it has been wanted since then.
fn Trial.start_by(self, wanted: MonotonicTime) -> MonotonicTime {
  repeats = @longest(timing => (timing.repeat_interval + @lateness) * (timing.robustness - 1))
  max(wanted + @latency + if @loses_messages { repeats } else { 0s }, @unsettled_until)
}

// When a source has to have ended, if its last listener gave it up then.
fn Trial.end_by(self, given_up: MonotonicTime) -> MonotonicTime {
  timeout = @latency
    + @longest(timing => timing.query_interval * timing.robustness + timing.response_time * 2)

  // The copies that make up for overtaking may be the ones that are lost.
  may_overtake = @links is :uneven | :jittery | :shuffled
  if may_overtake and @loses_messages { return given_up + timeout }

  // If a message is lost, or overtakes a report, a later copy has to do.
  waits = if @loses_messages { @timings[0].robustness - 1 } else { Int(may_overtake) }
  asked = given_up + (@longest(timing => timing.repeat_interval) + @lateness) * waits

  checked = asked + @latency * 2 + @longest(timing => timing.repeat_interval * timing.robustness)

  // Nobody hears of a listener's crash, and after a gateway's there may be nobody to ask. A copy
  // that's minutes late is as good as lost.
  upset = max(@last_crash, @stalls_until)
  min(max(checked, upset + timeout * 2), given_up + timeout)
}

fn Trial.expect_rules_hold(self, nodes: Nodes, time: MonotonicTime) {
  linked = [0, 1, 2].filter(index => @unlinked != Node.listener(index))
  for group in 0..group_count {
    for source in 0..source_count {
      since = linked.filter_map(index => @wanted_since.get((index, group, source))).min()
      for index, slot in nodes.gateways {
        gateway = slot else continue
        is_forwarded = gateway.forwards(group, source, time)
        if since is some(start) {
          if @unsettled_gateway == gateway.id { continue }
          if time >= max(@start_by(start), @warm[index]) { expect is_forwarded }
        } else if @unlinked is none
            and time >= @end_by(@given_up.get((group, source)) else long_ago) {
          expect not is_forwarded
        }
      }
    }
  }
}

fn Trial.note_wish(
  edit self,
  index: Int,
  group: Int,
  is_wanted: fn(Int) -> Bool,
  now: MonotonicTime,
) {
  for source in 0..source_count {
    if is_wanted(source) {
      _ = @wanted_since.get_or_insert((index, group, source), now)
    } else if @wanted_since.swap_remove((index, group, source)) is not none {
      @given_up[(group, source)] = now
    }
  }
}

fn new_channel(setup: Setup, timings: Timings = :all_the_same) -> Channel<Trial> {
  // A late tick uses up time that's allowed for the round trip.
  lateness = if setup.has_late_ticks { late_tick } else { 0s }
  latency = max(setup.links.longest - lateness / 2, min(setup.links.longest, 1ms))
  trial = Trial {
    timings: List.filled_by(
      gateway_count + listener_count,
      node => timing_of(node, setup.robustness, timings),
    ),
    links: setup.links,
    latency,
    lateness,
    rng: random.new(setup.seed),
  }

  nodes = Nodes {
    gateways: List.filled(gateway_count, none),
    listeners: trial.timings[gateway_count..].map(timing => Listener.new(timing)),
  }

  var channel = Channel { nodes, conditions: trial }
  for id in 0..gateway_count { start_gateway(edit channel, id) }
  channel.wait(10s)
  channel
}

fn start_gateway(edit channel: Channel<Trial>, id: Int) {
  edit trial = channel.conditions
  timing = trial.timings[id]
  trial.warm[id] = channel.now + timing.response_time + trial.latency * 2 + trial.lateness
  channel.nodes.gateways[id] = Gateway.new(u64(id), channel.now, timing)
  channel.tick(:gateway(id))
}

fn change_a_filter(edit channel: Channel<Trial>) {
  edit trial = channel.conditions
  (index, group) = (trial.rng.below(listener_count), trial.rng.below(group_count))
  is_exclude = trial.rng.chance(0.3)
  named = trial.rng.sample([0, 1, 2], trial.rng.below(4))
  trial.note_wish(index, group, source => named.has(source) != is_exclude, channel.now)
  channel.listen(index, group, if is_exclude { Filter.all_but(named) } else { Filter.only(named) })
}

fn crash_something(edit channel: Channel<Trial>) {
  edit trial = channel.conditions
  trial.last_crash = channel.now
  index = trial.rng.below(3)
  match trial.rng.below(4) {
    0 => {
      channel.nodes.listeners[index] = Listener.new(trial.timings[0])
      for group in 0..group_count { trial.note_wish(index, group, _ => false, channel.now) }
    }
    1 => start_gateway(edit channel, index)
    else => channel.nodes.gateways[index] = none
  }
}

// A listener's link is down while the others, and perhaps it too, change their filters. It's owed
// nothing until it rejoins, and from then on all that it wants counts as just joined.
fn break_a_link(edit channel: Channel<Trial>) {
  index = channel.conditions.rng.below(listener_count)
  node = Node.listener(index)
  channel.conditions.unlinked = node
  for _ in 0..=channel.conditions.rng.below(3) {
    pause(edit channel)
    change_a_filter(edit channel)
  }

  wait_up_to(edit channel, [300ms, 5s][channel.conditions.rng.below(2)])

  // It misses what's on its way too, which the gateways may hear after its rejoin. But slow queries
  // only count as delivered if everyone hears them, so there that would be a loss.
  edit trial = channel.conditions
  if trial.links != :slow_queries or trial.timings[0].robustness > 1 {
    channel.in_flight.retain(((_, to, _)) => to != node)
  }

  trial.unlinked = none
  trial.last_crash = channel.now
  for (listener, _, _), edit since in trial.wanted_since {
    if listener == index { since = channel.now }
  }

  channel.rejoin(index)
}

fn wait_up_to(edit channel: Channel<Trial>, limit: Duration) {
  channel.wait(channel.conditions.up_to(limit))
}

// Most pauses are short enough that checks overlap, and a few outlast every timeout.
fn pause(edit channel: Channel<Trial>) {
  edit rng = channel.conditions.rng
  limit = [1, 300, 300, 1500, 1500, 3000, 10_000, 80_000][rng.below(8)]
  channel.wait(rng.below(limit) * 1ms)
}

fn expect_lowest_id_asks(channel: Channel<Trial>) {
  for position, gateway in channel.nodes.running_gateways() {
    expect gateway.is_querier(channel.now) == (position == 0)
  }
}

test "what's wanted is never cut off, and what isn't ends within a check" (setup: Setup) {
  var channel = new_channel(setup, each(:all_the_same, :own_repeat_intervals))
  for _ in 0..40 {
    change_a_filter(edit channel)
    pause(edit channel)
    expect_lowest_id_asks(channel)
  }
}

test "rejoining at any time cuts off nothing, and keeps nothing from ending" (setup: Setup) {
  var channel = new_channel(setup, each(:all_the_same, :own_repeat_intervals))
  for _ in 0..40 {
    if channel.conditions.rng.chance(0.4) {
      channel.rejoin(channel.conditions.rng.below(listener_count))
    } else {
      change_a_filter(edit channel)
    }

    pause(edit channel)
  }
}

test "after a break, all that's wanted is forwarded from when the rejoin arrives" (setup: Setup) {
  var channel = new_channel(setup)
  for _ in 0..12 {
    break_a_link(edit channel)
    wait_up_to(edit channel, 300ms)
    change_a_filter(edit channel)
    pause(edit channel)
  }

  channel.wait(150s)
}

fn change_filters_after_restarts(setup: Setup) {
  var channel = new_channel(setup)
  for _ in 0..10 {
    // A restart would lose any copies that the querier has yet to send.
    channel.wait(6s)
    start_gateway(edit channel, channel.conditions.rng.below(gateway_count))
    for _ in 0..4 {
      change_a_filter(edit channel)
      pause(edit channel)
    }
  }
}

test "what isn't wanted ends within a check, though a gateway has just restarted" (setup: Setup) {
  change_filters_after_restarts(setup)
}

test "what isn't wanted ends, though two gateways' checks cross an answer after a restart" {
  setup = Setup { seed: 250001, robustness: 2, links: :jittery, has_late_ticks: false }
  change_filters_after_restarts(setup)
}

test "as many losses as the robustness allows cut off nothing, and only delay an end" (
  setup: Setup,
) {
  var channel = new_channel(setup)
  channel.conditions.loses_messages = true

  // If only a check's last copy gets through, the lateness of all of its ticks adds up.
  channel.conditions.lateness /= setup.robustness
  for _, edit overslept in channel.overslept { overslept /= setup.robustness }
  for _ in 0..40 {
    change_a_filter(edit channel)
    pause(edit channel)
  }
}

test "nothing wanted is cut off as gateways and listeners crash and restart" (setup: Setup) {
  var channel = new_channel(setup, each(:all_the_same, :own_repeat_intervals))
  for _ in 0..40 {
    if channel.conditions.rng.chance(0.2) {
      crash_something(edit channel)
    } else {
      change_a_filter(edit channel)
    }

    pause(edit channel)
  }

  channel.wait(90s)
  expect_lowest_id_asks(channel)
}

test "feeds time out though ticks are minutes late, and what's wanted comes back" (setup: Setup) {
  var channel = new_channel(setup)
  channel.conditions.stalls_until = MonotonicTime.distant_future()
  channel.conditions.unsettled_until = MonotonicTime.distant_future()
  for _ in 0..40 {
    change_a_filter(edit channel)
    pause(edit channel)
  }

  channel.conditions.stalls_until = channel.now
  for node in channel.nodes.all() { channel.tick(node) }
  channel.conditions.unsettled_until = channel.now + 25s
  channel.wait(90s)
  expect_lowest_id_asks(channel)
}

// Gateway 1 takes over from gateway 0, with a robustness of 1. Its first query has the shorter of
// their response times, which gateway 2 adopts. So gateway 2's feeds may time out before the
// second query is answered, and are excused for just that long.
fn wait_out_takeover(edit channel: Channel<Trial>) {
  // The takeover is only noticed to within this, so each excuse has it as a margin on both sides.
  step = 100ms
  while channel.nodes.gateways[1] is some(gateway) and not gateway.is_querier(channel.now) {
    channel.wait(step)
  }

  // These are counted from the first query. An answer to it may come at once. An answer to the
  // second may wait for two late ticks, and for the longest round trip that any links have.
  (adopted, own) = (channel.conditions.timings[0], channel.conditions.timings[1])
  timed_out = own.query_interval + min(adopted.response_time, own.response_time) * 2
  renewed = own.query_interval + own.response_time + (late_tick + Links.longest_allowed.longest) * 2

  // It can happen again a round later, if an answer overtakes the second query.
  noticed = channel.now
  for round in 0..2 {
    asked = noticed + own.query_interval * round
    channel.wait(asked + timed_out - step - channel.now)
    channel.conditions.unsettled_gateway = 2
    channel.wait(renewed - timed_out + step * 2)
    channel.conditions.unsettled_gateway = none
  }
}

test "nodes with different timings settle on that of each querier in turn" (setup: Setup) {
  var channel = new_channel(setup, :all_different)

  // A feed may pause while the gateways disagree.
  channel.conditions.unsettled_until = channel.now + 60s
  for _ in 0..5 { change_a_filter(edit channel) }
  channel.wait(60s)

  for querier in 0..gateway_count {
    expect_lowest_id_asks(channel)
    timing = channel.conditions.timings[querier]
    expect channel.nodes.listeners.all(listener => listener.timing == timing)
    expect channel.nodes.gateways.all(slot => (slot?.timing else timing) == timing)
    for _ in 0..10 {
      change_a_filter(edit channel)
      pause(edit channel)
    }

    channel.nodes.gateways[querier] = none
    channel.conditions.last_crash = channel.now
    if querier == 0 and channel.conditions.timings[1].robustness == 1 {
      wait_out_takeover(edit channel)
    }

    channel.wait(90s)
  }
}
