// When each of a relay's channels next needs attention, so that no call has to walk them all.

import ./downstream { Downstream }
import ./timers { Timers }

pub data Schedule<Channel: Key + Copy + Owned> {
  // When its gateway needs a tick.
  ticks: Timers<Channel>,
  // When one of its sources may end.
  ends: Timers<Channel>,
  // When it may have changes for the caller, even if it has been removed.
  changes: Timers<Channel>,
}

pub fn Schedule.new() -> Schedule<Channel> {
  Schedule { ticks: Timers.new(), ends: Timers.new(), changes: Timers.new() }
}

pub fn Schedule.update<Channel: Key + Copy + Owned, Group: Key + Copy + Owned, Source: Key + Copy + Owned>(
  edit self,
  channel: Channel,
  downstream: Downstream<Group, Source>,
) {
  @ticks.set(channel, downstream.gateway.next_tick())
  @ends.set(channel, downstream.next_end())
  @changes.bring_forward(channel, downstream.gateway.next_change())
}

pub spec fn Schedule.covers<Channel: Key + Copy + Owned, Group: Key + Copy + Owned, Source: Key + Copy + Owned>(
  self,
  channel: Channel,
  downstream: Downstream<Group, Source>,
) -> Bool {
  @ticks.is_due(channel, downstream.gateway.next_tick())
    and @ends.is_due(channel, downstream.next_end())
    and @changes.is_due(channel, downstream.gateway.next_change())
}
