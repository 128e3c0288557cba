// What listeners and gateways send to each other.

import ./filter { Filter }
import ./timing { Timing }

// A listener's news about one group. It says nothing about a source that's in neither filter.
pub data Report<Group: Key + Copy + Owned, Source: Key + Copy + Owned> {
  group: Group,
  wanted: Filter<Source>,
  // What the listener has just stopped wanting. A source that's in both filters counts as wanted.
  dropped: Filter<Source>,
}

// Of the gateways on a channel, the one with the lowest id does the asking.
pub type GatewayId = u64

pub data Query<Group: Key + Copy + Owned, Source: Key + Copy + Owned> {
  from: GatewayId,
  timing: Timing,
  // A general query, which asks about everything, has none.
  check: Check<Group, Source>?,
}

// Asks whether anyone still wants some sources that a listener has dropped.
pub data Check<Group: Key + Copy + Owned, Source: Key + Copy + Owned> {
  group: Group,
  sources: Filter<Source>,
  // Whether the querier has had an answer already. It repeats the check all the same, for any
  // gateway that missed that answer, but the others mustn't start counting down again.
  is_answered: Bool,
}

pub fn Query.asks_about(self, group: Group, source: Source) -> Bool {
  check = @check else return true
  check.group == group and check.sources.has(source)
}

// The least that a listener has to wait before it answers.
pub fn Query.hold_time(self) -> Duration {
  if @check is none { 0s } else { @timing.overtaking_limit() }
}

// The longest that a listener may wait before it answers.
pub fn Query.response_time(self) -> Duration {
  if @check is none { @timing.general_response_time() } else { @timing.check_response_time() }
}
