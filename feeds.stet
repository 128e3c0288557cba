// A filter for each group, and the changes that keep one up to date.

import ./filter { Filter }

// A group with an empty filter is left out.
pub type Feeds<Group: Key + Copy + Owned, Source: Key + Copy + Owned> = Map<Group, Filter<Source>>

// The sources of a group that have started being forwarded, and those that have stopped.
pub data Change<Group: Key + Copy + Owned, Source: Key + Copy + Owned> {
  group: Group,
  started: Filter<Source>,
  stopped: Filter<Source>,
}

pub fn has<Group: Key + Copy + Owned, Source: Key + Copy + Owned>(
  feeds: Feeds<Group, Source>,
  group: Group,
  source: Source,
) -> Bool {
  feeds.get(group) is some(filter) and filter.has(source)
}

// Returns those of the given sources that the group has.
pub fn among<Group: Key + Copy + Owned, Source: Key + Copy + Owned>(
  feeds: Feeds<Group, Source>,
  group: Group,
  sources: Filter<Source>,
) -> Filter<Source> {
  claim every source: Source {
    result.has(source) == (sources.has(source) and has(feeds, group, source))
  }

  filter = feeds.get(group) else return Filter.nothing()
  sources.intersection(filter)
}

pub fn apply<Group: Key + Copy + Owned, Source: Key + Copy + Owned>(
  edit feeds: Feeds<Group, Source>,
  change: Change<Group, Source>,
) {
  claim every group: Group, source: Source {
    was = has(old feeds, group, source)
    has(feeds, group, source)
      == if group == change.group {
        change.started.has(source) or (was and not change.stopped.has(source))
      } else {
        was
      }
  }

  edit filter = feeds.get_or_insert(change.group, Filter.nothing())
  filter.update(change.started, change.stopped)
  if filter.is_empty() { feeds.swap_remove(change.group) }
}

// The changes that would stop all of these feeds.
pub fn stopping<Group: Key + Copy + Owned, Source: Key + Copy + Owned>(
  feeds: Feeds<Group, Source>,
) -> List<Change<Group, Source>> {
  claim names_groups_once(result)
  claim every group: Group, source: Source {
    not any_starts(result, group, source)
      and any_stops(result, group, source) == has(feeds, group, source)
  }

  feeds.map((group, stopped) => Change { group, started: Filter.nothing(), stopped })
}

pub spec fn any_starts<Group: Key + Copy + Owned, Source: Key + Copy + Owned>(
  changes: [Change<Group, Source>],
  group: Group,
  source: Source,
) -> Bool {
  any change in changes { change.group == group and change.started.has(source) }
}

pub spec fn any_stops<Group: Key + Copy + Owned, Source: Key + Copy + Owned>(
  changes: [Change<Group, Source>],
  group: Group,
  source: Source,
) -> Bool {
  any change in changes { change.group == group and change.stopped.has(source) }
}

// The changes name just the sources that differ.
pub spec fn add_up_to<Group: Key + Copy + Owned, Source: Key + Copy + Owned>(
  changes: [Change<Group, Source>],
  before: Feeds<Group, Source>,
  after: Feeds<Group, Source>,
) -> Bool {
  every group: Group, source: Source {
    (had, has_now) = (has(before, group, source), has(after, group, source))
    any_starts(changes, group, source) == (has_now and not had)
      and any_stops(changes, group, source) == (had and not has_now)
  }
}

// This change names just the sources that differ. If there's no change, none do.
pub spec fn is_only_change<Group: Key + Copy + Owned, Source: Key + Copy + Owned>(
  found: Change<Group, Source>?,
  before: Feeds<Group, Source>,
  after: Feeds<Group, Source>,
) -> Bool {
  every group: Group, source: Source {
    (had, has_now) = (has(before, group, source), has(after, group, source))
    if found is some(change) and change.group == group {
      change.started.has(source) == (has_now and not had)
        and change.stopped.has(source) == (had and not has_now)
    } else {
      had == has_now
    }
  }
}

pub spec fn names_groups_once<Group: Key + Copy + Owned, Source: Key + Copy + Owned>(
  changes: [Change<Group, Source>],
) -> Bool {
  every at, change in changes {
    every earlier in changes[..at] { earlier.group != change.group }
  }
}

pub spec fn starts_nothing<Group: Key + Copy + Owned, Source: Key + Copy + Owned>(
  changes: [Change<Group, Source>],
) -> Bool {
  every change in changes {
    every source: Source { not change.started.has(source) }
  }
}
