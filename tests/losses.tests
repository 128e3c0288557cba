// Ann joins and stays, while messages are delayed and as many are lost as the robustness is
// meant to cover.

import listening { Draw, Filter, Gateway, Listener, Report, Timing, draws }
import random
import ../helpers { at }
import ./simulation { Channel, Conditions, Delivery, Nodes }

const group = 7
const source = 1

// The gateways' ids start at 1, and Ann is the only listener.
fn new_nodes(timing: Timing, gateway_count: Size) -> Nodes {
  var nodes = Nodes { gateways: [], listeners: [Listener.new(timing)] }
  for id in 1..=gateway_count { nodes.gateways.push(Gateway.new(u64(id), at(0s), timing)) }
  nodes
}

// Her join itself is neither delayed nor lost.
fn join<C: Conditions + Owned>(edit channel: Channel<C>) {
  edit ann = channel.nodes.listeners[0]
  report = ann.listen(group, Filter.only([source]), channel.now) else panic("it's a change")
  for node in channel.nodes.all() { channel.hear(node, :report(report)) }
}

fn expect_no_break(nodes: Nodes, time: MonotonicTime) {
  if nodes.listeners[0].wants(group, source) { expect nodes.all_forward(group, source, time) }
}

// From 55 s, Ann answers late, and her first few reports are lost.
type WorstCase {
  to_lose: Int,
  // When the queries that are slow to reach her are sent.
  slow: List<Duration>,
  lost: Int = 0,
  delayed: Int = 0,
}

WorstCase is Conditions {
  fn draw(edit self, now: MonotonicTime) -> Draw {
    if now < at(55s) { 0 } else { 990_000 }
  }

  fn delay(edit self, delivery: Delivery, now: MonotonicTime) -> Duration? {
    if delivery.message is :report(_) and now > at(55s) and @lost < @to_lose {
      @lost += 1
      return none
    }

    if not (delivery.to is :listener(_) and @slow.has(now - at(0s))) { return 0s }
    @delayed += 1
    200ms
  }

  fn hears_before_ticking(self) -> Bool { true }

  fn look_before(edit self, nodes: Nodes, time: MonotonicTime) { expect_no_break(nodes, time) }
}

test "lost reports and slow queries cut nothing, with a response time just under the interval" {
  (robustness, slow) = each((3, [59.9s, 79.9s]), (2, [59.95s, 79.95s]))
  nodes = new_nodes(Timing { robustness, query_interval: 10s, response_time: 9.95s }, 1)
  var channel = Channel { nodes, conditions: WorstCase { to_lose: robustness - 1, slow } }
  channel.wait_until(1s)
  join(edit channel)
  channel.wait_until(200s)
  expect channel.conditions.lost == robustness - 1 and channel.conditions.delayed == 2
}

// The robustness is at least 2, and checks may outlast the interest timeout.
fn random_timing(edit rng: random.Rng) -> Timing {
  query_interval = [1ms, 10s, 24h][rng.below(3)]
  Timing {
    robustness: 2 + rng.below(5),
    query_interval,
    response_time: query_interval * [8, 25, 50, 70, 95, 100][rng.below(6)] / 100 - 1us,
    repeat_interval: query_interval * [1, 10, 70, 500][rng.below(4)] / 100,
  }
}

// Races are won and lost at the ends of the range, so those are drawn most.
fn below(edit rng: random.Rng, limit: Int) -> Int { [0, limit - 1, rng.below(limit)][rng.below(3)] }

// Messages take any time within the allowance, and some are lost.
type Lossy {
  timing: Timing,
  rng: random.Rng,
  // Whether the only losses are of reports on their way to the querier.
  spares_queries: Bool,
  chance: F64,
  // When each loss in the last timeout was.
  losses: List<MonotonicTime> = [],
}

Lossy is Conditions {
  fn draw(edit self, _now: MonotonicTime) -> Draw { below(edit @rng, draws) }

  fn delay(edit self, delivery: Delivery, now: MonotonicTime) -> Duration? {
    timeout = @timing.interest_timeout()
    @losses.retain(lost => now - lost <= timeout)
    is_report_to_querier = delivery.message is :report(_) and delivery.to == :gateway(0)
    is_spared = @spares_queries and not is_report_to_querier
    if is_spared or @losses.size == @timing.robustness - 1 or not @rng.chance(@chance) {
      allowance = min(@timing.repeat_interval / 4, @timing.response_time / 6)
      return below(edit @rng, allowance.micros()) * 1us
    }

    @losses.push(now)
    none
  }

  fn hears_before_ticking(self) -> Bool { true }

  fn look_before(edit self, nodes: Nodes, time: MonotonicTime) { expect_no_break(nodes, time) }
}

fn run_with_losses(edit rng: random.Rng, spares_queries: Bool) {
  timing = random_timing(edit rng)
  chance = [0.3, 1.0][rng.below(2)]
  lossy = Lossy { timing, rng: random.new(rng.below(draws)), spares_queries, chance }
  var channel = Channel { nodes: new_nodes(timing, 1 + rng.below(2)), conditions: lossy }
  join(edit channel)

  // Now and then a neighbor leaves.
  departure = Report { group, wanted: Filter<Int>.nothing(), dropped: Filter.everything() }
  for round in 0..60 {
    if not rng.chance(0.03) { continue }
    left = timing.query_interval * round + below(edit rng, timing.query_interval.micros()) * 1us
    channel.deliver_at(at(left), :gateway(0), :report(departure))
  }

  channel.wait_until(timing.query_interval * 60)
}

test "with any one timing, as many losses as the robustness allows cut nothing" (seed: u32) {
  var rng = random.new(seed)
  for _ in 0..20 { run_with_losses(edit rng, spares_queries: false) }
}

test "with any one timing, as many lost reports as the robustness allows cut nothing" (seed: u32) {
  var rng = random.new(seed)
  for _ in 0..20 { run_with_losses(edit rng, spares_queries: true) }
}
