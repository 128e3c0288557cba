// A relay's upstream side: a listener that wants whatever any downstream channel carries.

import ./feeds { Change, any_starts, any_stops }
import ./listener { Listener, asks_for, gives_up }
import ./message { Query, Report }
import ./routes { Routes }
import ./timing { Draw, Timing }

pub type Upstream<Channel: Key + Copy + Owned, Group: Key + Copy + Owned, Source: Key + Copy + Owned> {
  pub readonly listener: Listener<Group, Source>,
  pub readonly routes: Routes<Channel, Group, Source>,
}
  claim every group: Group, source: Source {
    @listener.wants(group, source) == @routes.is_carried(group, source)
  }

pub fn Upstream.new(timing: Timing) -> Upstream<Channel, Group, Source> {
  Upstream { listener: Listener.new(timing), routes: Routes.new() }
}

// Takes in a channel's change. Returns a report if it's the first to start a source, or the last to
// stop one. The change must be exact, as a Watch's are: it starts only sources that the channel
// doesn't carry, and stops only those that it does.
pub fn Upstream.follow(
  edit self,
  channel: Channel,
  change: Change<Group, Source>,
  now: MonotonicTime,
) -> Report<Group, Source>? {
  claim every other: Channel, group: Group, source: Source {
    is_named = change.started.has(source) or change.stopped.has(source)
    is_toggled = other == channel and group == change.group and is_named
    @routes.has(other, group, source) == ((old @routes).has(other, group, source) != is_toggled)
  }

  claim every group: Group, source: Source {
    (was_wanted, is_wanted) = ((old @listener).wants(group, source), @listener.wants(group, source))
    if result is some(report) and report.group == group {
      report.wanted.has(source) == (is_wanted and not was_wanted)
        and report.dropped.has(source) == (was_wanted and not is_wanted)
    } else {
      is_wanted == was_wanted
    }
  }

  // So starting a source and stopping one both come down to flipping it. Routes can do that without
  // looking at the channel's other sources, even if it goes between include and exclude mode.
  changed = change.started.union(change.stopped)
  @routes.toggle(channel, change.group, changed)

  // Upstream, each of them is wanted if any channel carries it. The listener only reports those for
  // which that's news.
  stopped = @routes.uncarried(change.group, changed)
  @listener.apply(
    Change { group: change.group, started: changed.difference(stopped), stopped },
    now,
  )
}

pub fn Upstream.follow_all(
  edit self,
  channel: Channel,
  changes: [Change<Group, Source>],
  now: MonotonicTime,
) -> List<Report<Group, Source>> {
  spec fit = (old self).could_have(channel, changes)

  claim if fit { @has_followed(old self, channel, changes) }
  claim if fit and feeds.starts_nothing(changes) { @has_dropped(old self, result) }

  var reports = List<Report<Group, Source>>()
  for at, change in changes {
    invariant if fit { @has_followed(old self, channel, changes[..at]) }
    invariant if fit and feeds.starts_nothing(changes) { @has_dropped(old self, reports) }

    if @follow(channel, change, now) is some(report) { reports.push(report) }
  }

  reports
}

pub fn Upstream.rejoin(edit self, now: MonotonicTime) -> List<Report<Group, Source>> {
  claim identical(@routes, old @routes)
  claim every group: Group, source: Source {
    is_wanted = @listener.wants(group, source)
    is_wanted == (old @listener).wants(group, source)
      and asks_for(result, group, source) == is_wanted
      and not gives_up(result, group, source)
  }

  @listener.rejoin(now)
}

pub fn Upstream.hear_query(edit self, query: Query<Group, Source>, now: MonotonicTime, draw: Draw) {
  @listener.hear_query(query, now, draw)
}

pub fn Upstream.tick(edit self, now: MonotonicTime) -> List<Report<Group, Source>> {
  claim identical(@routes, old @routes)
  claim every group: Group, source: Source {
    is_wanted = @listener.wants(group, source)
    is_wanted == (old @listener).wants(group, source)
      and if is_wanted {
        not gives_up(result, group, source)
      } else {
        not asks_for(result, group, source)
      }
  }

  @listener.tick(now)
}

// The changes start only what the channel doesn't carry, and stop only what it does.
pub spec fn Upstream.could_have(self, channel: Channel, changes: [Change<Group, Source>]) -> Bool {
  feeds.names_groups_once(changes) and every group: Group, source: Source {
    if @routes.has(channel, group, source) {
      not any_starts(changes, group, source)
    } else {
      not any_stops(changes, group, source)
    }
  }
}

spec fn Upstream.has_followed(
  self,
  before: Upstream<Channel, Group, Source>,
  channel: Channel,
  changes: [Change<Group, Source>],
) -> Bool {
  every other: Channel, group: Group, source: Source {
    had = before.routes.has(other, group, source)
    @routes.has(other, group, source)
      == if other == channel {
        any_starts(changes, group, source) or (had and not any_stops(changes, group, source))
      } else {
        had
      }
  }
}

// It wants nothing new, and the reports are the departures for just what it no longer wants.
pub spec fn Upstream.has_dropped(
  self,
  before: Upstream<Channel, Group, Source>,
  reports: [Report<Group, Source>],
) -> Bool {
  every group: Group, source: Source {
    (was_wanted, is_wanted) = (before.listener.wants(group, source), @listener.wants(group, source))
    (was_wanted or not is_wanted)
      and not asks_for(reports, group, source)
      and gives_up(reports, group, source) == (was_wanted and not is_wanted)
  }
}
