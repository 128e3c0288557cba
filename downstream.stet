// One of a relay's downstream channels: a gateway, and what the upstream side knows of its feeds.

import ./feeds { Change }
import ./gateway { Gateway }
import ./message { Query, Report }
import ./watch { Watch }

pub type Downstream<Group: Key + Copy + Owned, Source: Key + Copy + Owned> {
  pub readonly gateway: Gateway<Group, Source>,
  // The gateway's own watch is left to the caller, so collecting changes can't affect what's sent.
  pub readonly relayed: Watch<Group, Source>,
}

pub fn Downstream.new(
  take gateway: Gateway<Group, Source>,
  now: MonotonicTime,
) -> Downstream<Group, Source> {
  claim identical(result.gateway, old gateway)

  // A `proved require` would have each user prove the whole package again, for their own types.
  claim if (old gateway).interests.is_empty() and (old gateway).has_steady_clock(now) {
    result.has_steady_clock(now)
      and every group: Group, source: Source { not result.is_relayed(group, source) }
  }

  // A watch only keeps timers once it has been asked.
  var relayed = Watch<Group, Source>.new(Map(), now)
  _ = relayed.take_changes(gateway.interests, now)
  Downstream { gateway, relayed }
}

// Returns any check, and what has started.
pub fn Downstream.hear_report(
  edit self,
  report: Report<Group, Source>,
  now: MonotonicTime,
) -> (Query<Group, Source>?, Change<Group, Source>?) {
  claim feeds.is_only_change(result.1, old @relayed.told, @relayed.told)
    and @keeps_watch(old self, now)
  claim every group: Group, source: Source {
    if @is_relayed(group, source) {
      (old self).is_relayed(group, source) or @gateway.forwards(group, source, now)
    }
  }

  check = @gateway.hear_report(report, now)
  if check is some(query) { note_check(edit @relayed, query, now) }
  (check, @relayed.compare(@gateway.interests, report.group, report.wanted, now))
}

pub fn Downstream.hear_query(edit self, query: Query<Group, Source>, now: MonotonicTime) {
  claim identical(@relayed.told, old @relayed.told) and @keeps_watch(old self, now)

  @gateway.hear_query(query, now)
  note_check(edit @relayed, query, now)
}

// Only a check can end a source sooner than was expected.
fn note_check<Group: Key + Copy + Owned, Source: Key + Copy + Owned>(
  edit relayed: Watch<Group, Source>,
  query: Query<Group, Source>,
  now: MonotonicTime,
) {
  claim identical(relayed.told, old relayed.told) and relayed.keeps_timers(old relayed)
  claim if query.check is some(check) {
    relayed.has_noted(check.group, check.sources, now + query.timing.check_timeout())
  }

  check = query.check else return
  relayed.note(check.group, check.sources, now + query.timing.check_timeout())
}

pub fn Downstream.tick(edit self, now: MonotonicTime) -> List<Query<Group, Source>> {
  claim identical(@relayed, old @relayed) and @keeps_watch(old self, now)

  @gateway.tick(now)
}

// Nothing stops before this time.
pub fn Downstream.next_end(self) -> MonotonicTime {
  claim every time: MonotonicTime {
    if @has_steady_clock(time) and time < result { @is_exact(time) }
  }

  @relayed.next_due()
}

// Returns what has stopped.
pub fn Downstream.take_ended(edit self, now: MonotonicTime) -> List<Change<Group, Source>> {
  claim feeds.names_groups_once(result)
    and feeds.add_up_to(result, old @relayed.told, @relayed.told)
  claim identical(@gateway, old @gateway)
  claim if (old self).has_steady_clock(now) {
    @has_steady_clock(now) and @is_exact(now) and feeds.starts_nothing(result)
  }

  @relayed.take_changes(@gateway.interests, now)
}

pub fn Downstream.take_changes(edit self, now: MonotonicTime) -> List<Change<Group, Source>> {
  claim feeds.add_up_to(result, old @gateway.watch.told, @gateway.watch.told)
  claim identical(@relayed, old @relayed) and @gateway.differs_only_in_watch(old @gateway)
  claim if (old self).has_steady_clock(now) {
    @has_steady_clock(now) and @gateway.has_told_all(now)
  }

  @gateway.take_changes(now)
}

pub spec fn Downstream.is_relayed(self, group: Group, source: Source) -> Bool {
  feeds.has(@relayed.told, group, source)
}

// What holds while the caller's clock doesn't go backward: neither watch can miss a change from
// `now` on, and all that's forwarded has been relayed.
pub spec fn Downstream.has_steady_clock(self, now: MonotonicTime) -> Bool {
  @gateway.has_steady_clock(now)
    and @relayed.follows(@gateway.interests, now)
    and every group: Group, source: Source {
      if @gateway.forwards(group, source, now) { @is_relayed(group, source) }
    }
}

// Nothing that has ended is still relayed.
pub spec fn Downstream.is_exact(self, now: MonotonicTime) -> Bool {
  every group: Group, source: Source {
    @is_relayed(group, source) == @gateway.forwards(group, source, now)
  }
}

spec fn Downstream.keeps_watch(
  self,
  before: Downstream<Group, Source>,
  now: MonotonicTime,
) -> Bool {
  identical(@gateway.watch.told, before.gateway.watch.told)
    and if before.has_steady_clock(now) { @has_steady_clock(now) }
}
