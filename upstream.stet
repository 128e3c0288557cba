// A relay's upstream side: a listener that wants whatever any downstream channel carries.

import ./feeds { Change }
import ./listener { Listener }
import ./message { Query, Report }
import ./routes { Routes }
import ./timing { Draw, Timing }

pub type Upstream<Channel: Key + Copy + Owned, Group: Key + Copy + Owned, Source: Key + Copy + Owned> {
  pub readonly listener: Listener<Group, Source>,
  pub readonly routes: Routes<Channel, Group, Source>,
}

pub fn Upstream.new(timing: Timing) -> Upstream<Channel, Group, Source> {
  Upstream { listener: Listener.new(timing), routes: Routes.new() }
}

// Takes in a channel's change. Returns a report if it's the first to start a source, or the last to
// stop one.
pub fn Upstream.follow(
  edit self,
  channel: Channel,
  change: Change<Group, Source>,
  now: MonotonicTime,
) -> Report<Group, Source>? {
  @routes.toggle(channel, change.group, change.started)
  @routes.toggle(channel, change.group, change.stopped)
  stopped = @routes.uncarried(change.group, change.stopped)
  @listener.apply(Change { ..change, stopped }, now)
}

pub fn Upstream.follow_all(
  edit self,
  channel: Channel,
  changes: [Change<Group, Source>],
  now: MonotonicTime,
) -> List<Report<Group, Source>> {
  var reports = List<Report<Group, Source>>()
  for change in changes {
    if @follow(channel, change, now) is some(report) { reports.push(report) }
  }

  reports
}

pub fn Upstream.hear_query(edit self, query: Query<Group, Source>, now: MonotonicTime, draw: Draw) {
  @listener.hear_query(query, now, draw)
}

pub fn Upstream.tick(edit self, now: MonotonicTime) -> List<Report<Group, Source>> {
  @listener.tick(now)
}
