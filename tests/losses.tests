// Ann joins and stays, while messages are delayed and as many are lost as the robustness is
// meant to cover.

import listening { Draw, Filter, Gateway, Listener, Query, Report, Timing, draws }
import random

const group = 7
const source = 1
const start = MonotonicTime.distant_past() + 1000h

// A gateway is named by its position.
type Delivery =
  | query_to_ann(Query<Int, Int>)
  | query(Size, Query<Int, Int>)
  | report(Size, Report<Int, Int>)

type Channel {
  gateways: List<Gateway<Int, Int>>,
  ann: Listener<Int, Int>,
  now: MonotonicTime = start,
  // In order of arrival.
  in_flight: List<(MonotonicTime, Delivery)> = [],
}

fn Channel.new(timing: Timing, gateway_count: Size) -> Channel {
  gateways = List.filled_by(gateway_count, at => Gateway<Int, Int>.new(u64(at + 1), start, timing))
  Channel { gateways, ann: Listener.new(timing) }
}

fn Channel.join(edit self) {
  report = @ann.listen(group, Filter.only([source]), @now) else panic("it's a change")
  for edit gateway in @gateways { _ = gateway.hear_report(report, @now) }
}

fn Channel.deliveries(self, query: Query<Int, Int>) -> List<Delivery> {
  [Delivery.query_to_ann(query)] + List.filled_by(@gateways.size, to => Delivery.query(to, query))
}

// Makes one delivery if any is due, and otherwise ticks everyone. Returns what that sends.
fn Channel.step(edit self, draw: Draw) -> List<Delivery> {
  var sent = List<Delivery>()
  if @in_flight.first() is some(first) and first.0 == @now {
    match @in_flight.remove(0).1 {
      :query_to_ann(query) => @ann.hear_query(query, @now, draw)
      :query(to, query) => @gateways[to].hear_query(query, @now)
      :report(to, report) => if @gateways[to].hear_report(report, @now) is some(check) {
        sent = @deliveries(check)
      }
    }

    return sent
  }

  reports = @ann.tick(@now)
  for at in 0..@gateways.size {
    for report in reports { sent.push(:report(at, report)) }
    for query in @gateways[at].tick(@now) { sent.append(@deliveries(query)) }
  }

  sent
}

// Both closures are given the time since the start. A delivery with no delay is lost. Between
// events a source can only end, so a break would show just before one.
fn Channel.expect_no_break(
  edit self,
  until: Duration,
  draw: fn(Duration) -> Draw,
  delay: fn(Duration, Delivery) -> Duration?,
) {
  loop {
    var next = min(@ann.next_tick(), @in_flight.first()?.0 else MonotonicTime.distant_future())
    for gateway in @gateways { next = min(next, gateway.next_tick()) }
    @now = min(next, start + until)
    if @ann.wants(group, source) {
      for gateway in @gateways {
        expect @now - start < gateway.deadline(group, source) - start
      }
    }

    if next > @now { return }
    for delivery in @step(draw(@now - start)) {
      taken = delay(@now - start, delivery) else continue
      position = @in_flight.partition_point(other => other.0 <= @now + taken)
      @in_flight.insert(position, (@now + taken, delivery))
    }
  }
}

test "lost reports and slow queries cut nothing, with a response time just under the interval" {
  (robustness, slow) = each((3, [59.9s, 79.9s]), (2, [59.95s, 79.95s]))
  var channel = Channel.new(Timing { robustness, query_interval: 10s, response_time: 9.95s }, 1)
  channel.expect_no_break(1s, _ => 0, (_, _) => 0s)
  channel.join()

  var lost = 0, delayed = 0
  channel.expect_no_break(
    200s,
    now => if now < 55s { 0 } else { 990_000 },
    (now, delivery) => {
      if delivery is :report(_, _) and now > 55s and lost < robustness - 1 {
        lost += 1
        return none
      }

      if not (delivery is :query_to_ann(_) and slow.has(now)) { return 0s }
      delayed += 1
      200ms
    },
  )

  expect lost == robustness - 1 and delayed == 2
}

// The robustness is at least 2, and checks may outlast the interest timeout.
fn random_timing(edit rng: random.Rng) -> Timing {
  query_interval = [1ms, 10s, 24h][rng.below(3)]
  Timing {
    robustness: 2 + rng.below(5),
    query_interval,
    response_time: query_interval * [8, 25, 50, 70, 95, 100][rng.below(6)] / 100 - 1us,
    repeat_interval: query_interval * [1, 10, 70, 500][rng.below(4)] / 100,
  }
}

// Races are won and lost at the ends of the range, so those are drawn most.
fn below(edit rng: random.Rng, limit: Int) -> Int { [0, limit - 1, rng.below(limit)][rng.below(3)] }

fn run_with_losses(edit rng: random.Rng) {
  timing = random_timing(edit rng)
  var channel = Channel.new(timing, 1 + rng.below(2))
  channel.join()

  // Now and then a neighbor leaves.
  departure = Report { group, wanted: Filter<Int>.nothing(), dropped: Filter.everything() }
  for round in 0..60 {
    if not rng.chance(0.03) { continue }
    left = timing.query_interval * round + below(edit rng, timing.query_interval.micros()) * 1us
    channel.in_flight.push((start + left, :report(0, departure)))
  }

  allowance = min(timing.repeat_interval / 4, timing.response_time / 6)
  (spares_queries, chance) = (rng.chance(0.5), [0.3, 1.0][rng.below(2)])
  var losses = List<Duration>(), ann_rng = random.new(rng.below(draws))
  channel.expect_no_break(
    timing.query_interval * 60,
    _ => below(edit ann_rng, draws),
    (now, delivery) => {
      losses.retain(lost => now - lost <= timing.interest_timeout())
      is_spared = spares_queries and delivery is not :report(0, _)
      if is_spared or losses.size == timing.robustness - 1 or not rng.chance(chance) {
        return below(edit rng, allowance.micros()) * 1us
      }

      losses.push(now)
      none
    },
  )
}

test "with any one timing, as many losses as the robustness allows cut nothing" (seed: u32) {
  var rng = random.new(seed)
  for _ in 0..20 { run_with_losses(edit rng) }
}
