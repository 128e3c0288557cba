import random
import ./feeds { Change }
import ./filter { Filter }
import ./gateway { Gateway }
import ./message { Check, GatewayId, Query, Report }
import ./timing { Timing }

// The time that's this long after a test starts.
pub fn at(elapsed: Duration) -> MonotonicTime { MonotonicTime.distant_past() + 1000h + elapsed }

// Lists up to `most` of these sources.
pub fn random_filter(
  edit rng: random.Rng,
  sources: [Int],
  most: Size = 2,
  exclude_chance: F64 = 0.2,
) -> Filter<Int> {
  named = rng.sample(sources, rng.below(most + 1))
  if rng.chance(exclude_chance) { Filter.all_but(named) } else { Filter.only(named) }
}

pub fn wants(group: Str, take wanted: Filter<Int>) -> Report<Text, Int> {
  Report { group, wanted, dropped: Filter.nothing() }
}

pub fn drops(group: Str, take dropped: Filter<Int>) -> Report<Text, Int> {
  Report { group, wanted: Filter.nothing(), dropped }
}

pub fn general_query(from: GatewayId, timing: Timing = Timing {}) -> Query<Text, Int> {
  Query { from, timing, check: none }
}

// A check on the group "news".
pub fn check_query(
  from: GatewayId,
  take sources: Filter<Int>,
  is_answered: Bool = false,
) -> Query<Text, Int> {
  Query { from, timing: Timing {}, check: Check { group: "news", sources, is_answered } }
}

pub fn starts(group: Str, take started: Filter<Int>) -> Change<Text, Int> {
  Change { group, started, stopped: Filter.nothing() }
}

pub fn stops(group: Str, take stopped: Filter<Int>) -> Change<Text, Int> {
  Change { group, started: Filter.nothing(), stopped }
}

// Ticks the gateway whenever it asks, and returns what it sent, each with its time. Nothing may be
// due any sooner than it said.
pub fn tick_until(edit gateway: Gateway<Text, Int>, elapsed: Duration) -> ignorable List<(
  Duration,
  Query<Text, Int>,
)> {
  var sent = List<(Duration, Query<Text, Int>)>()
  while gateway.next_tick() <= at(elapsed) {
    now = gateway.next_tick()
    expect gateway.tick(now - 1us).is_empty()
    for query in gateway.tick(now) { sent.push((now - at(0s), query)) }
  }

  sent
}
