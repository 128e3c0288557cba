import ./feeds { Change }
import ./filter { Filter }
import ./message { Check, GatewayId, Query, Report }
import ./timing { Timing }

// The time that's this long after a test starts.
pub fn at(elapsed: Duration) -> MonotonicTime { MonotonicTime.distant_past() + 1000h + elapsed }

pub fn wants(group: Str, take wanted: Filter<Int>) -> Report<Text, Int> {
  Report { group, wanted, dropped: Filter.nothing() }
}

pub fn drops(group: Str, take dropped: Filter<Int>) -> Report<Text, Int> {
  Report { group, wanted: Filter.nothing(), dropped }
}

pub fn general_query(from: GatewayId, timing: Timing = Timing {}) -> Query<Text, Int> {
  Query { from, timing, check: none }
}

// A check on the group "news".
pub fn check_query(
  from: GatewayId,
  take sources: Filter<Int>,
  is_answered: Bool = false,
) -> Query<Text, Int> {
  Query { from, timing: Timing {}, check: Check { group: "news", sources, is_answered } }
}

pub fn starts(group: Str, take started: Filter<Int>) -> Change<Text, Int> {
  Change { group, started, stopped: Filter.nothing() }
}

pub fn stops(group: Str, take stopped: Filter<Int>) -> Change<Text, Int> {
  Change { group, started: Filter.nothing(), stopped }
}
