// One of a relay's downstream channels: a gateway, and what the upstream side knows of its feeds.

import ./feeds { Change }
import ./gateway { Gateway }
import ./message { Query, Report }
import ./watch { Watch }

pub type Downstream<Group: Key + Copy + Owned, Source: Key + Copy + Owned> {
  pub readonly gateway: Gateway<Group, Source>,
  // The gateway's own watch is left to the caller, so collecting changes can't affect what's sent.
  pub readonly relayed: Watch<Group, Source>,
}

// The gateway has to be a new one.
pub fn Downstream.new(
  take gateway: Gateway<Group, Source>,
  now: MonotonicTime,
) -> Downstream<Group, Source> {
  // A watch only keeps timers once it has been asked.
  var relayed = Watch<Group, Source>.new(Map(), now)
  _ = relayed.take_changes(gateway.interests, now)
  Downstream { gateway, relayed }
}

// Returns any check, and what has started.
pub fn Downstream.hear_report(
  edit self,
  report: Report<Group, Source>,
  now: MonotonicTime,
) -> (Query<Group, Source>?, Change<Group, Source>?) {
  check = @gateway.hear_report(report, now)
  if check is some(query) { note_check(edit @relayed, query, now) }
  (check, @relayed.compare(@gateway.interests, report.group, report.wanted, now))
}

pub fn Downstream.hear_query(edit self, query: Query<Group, Source>, now: MonotonicTime) {
  @gateway.hear_query(query, now)
  note_check(edit @relayed, query, now)
}

// Only a check can end a source sooner than was expected.
fn note_check<Group: Key + Copy + Owned, Source: Key + Copy + Owned>(
  edit relayed: Watch<Group, Source>,
  query: Query<Group, Source>,
  now: MonotonicTime,
) {
  check = query.check else return
  relayed.note(check.group, check.sources, now + query.timing.check_timeout())
}

pub fn Downstream.tick(edit self, now: MonotonicTime) -> List<Query<Group, Source>> {
  @gateway.tick(now)
}

// Returns what has stopped.
pub fn Downstream.take_ended(edit self, now: MonotonicTime) -> List<Change<Group, Source>> {
  @relayed.take_changes(@gateway.interests, now)
}

pub fn Downstream.take_changes(edit self, now: MonotonicTime) -> List<Change<Group, Source>> {
  @gateway.take_changes(now)
}
