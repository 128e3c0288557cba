// The proof that a gateway's changes are exact. Like proved.stet, users can't import it.
//
// A Follower is a caller that keeps a table from a real Gateway's changes. Its methods are all the
// things that can happen, in any order, with ticks as late as you like.

import ../feeds { Change, Feeds, any_starts, any_stops }
import ../gateway { Gateway }
import ../message { GatewayId, Query, Report }
import ../timing { Timing }

pub type Follower {
  pub readonly now: MonotonicTime,
  pub readonly gateway: Gateway<Int, Int>,
  pub readonly kept: Feeds<Int, Int>,
}
  // The table is right until it's time to ask again.
  claim if @now < @gateway.next_change() { @agrees() }

  claim @gateway.has_steady_clock(@now)
  claim every group: Int, source: Int {
    feeds.has(@kept, group, source) == feeds.has(@gateway.watch.told, group, source)
  }

spec fn Follower.agrees(self) -> Bool {
  every group: Int, source: Int {
    feeds.has(@kept, group, source) == @gateway.forwards(group, source, @now)
  }
}

pub fn Follower.new(id: GatewayId, now: MonotonicTime, timing: Timing) -> Follower {
  Follower { now, gateway: Gateway.new(id, now, timing), kept: Map() }
}

pub fn Follower.wait_until(edit self, time: MonotonicTime) {
  require @now <= time

  @now = time
}

pub fn Follower.hear_report(edit self, report: Report<Int, Int>) {
  _ = @gateway.hear_report(report, @now)
}

pub fn Follower.hear_query(edit self, query: Query<Int, Int>) { @gateway.hear_query(query, @now) }

pub fn Follower.tick(edit self) { _ = @gateway.tick(@now) }

pub fn Follower.collect(edit self) {
  claim @agrees()

  apply_all(edit @kept, @gateway.take_changes(@now))
}

pub fn apply_all<Group: Key + Copy + Owned>(
  edit kept: Feeds<Group, Int>,
  changes: [Change<Group, Int>],
) {
  claim is_applied(changes, old kept, kept)

  for change in changes { feeds.apply(edit kept, change) }
}

spec fn is_applied<Group: Key + Copy + Owned>(
  changes: [Change<Group, Int>],
  before: Feeds<Group, Int>,
  after: Feeds<Group, Int>,
) -> Bool {
  every group: Group, source: Int {
    (starts, stops) = (any_starts(changes, group, source), any_stops(changes, group, source))
    (starts and stops)
      or feeds.has(after, group, source)
        == (starts or (feeds.has(before, group, source) and not stops))
  }
}
