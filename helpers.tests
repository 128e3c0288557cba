import ./filter { Filter }
import ./message { GatewayId, Query, Report }
import ./timing { Timing }

// The time that's this long after a test starts.
pub fn at(elapsed: Duration) -> MonotonicTime { MonotonicTime.distant_past() + 1000h + elapsed }

pub fn wants(group: Str, take wanted: Filter<Int>) -> Report<Text, Int> {
  Report { group, wanted, dropped: Filter.nothing() }
}

pub fn general_query(from: GatewayId, timing: Timing = Timing {}) -> Query<Text, Int> {
  Query { from, timing, check: none }
}
