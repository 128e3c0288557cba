// A timed filter: what a gateway knows about one group.
//
// Every source has a deadline, and is wanted until then. The sources that aren't listed share one.
// So the group is in exclude mode while that shared deadline is still ahead, and blocks the listed
// sources whose own have passed. After that it's in include mode. Since the mode isn't stored, no
// timer has to fire for it to change.

import ./filter { Filter }

pub type Interest<Source: Key + Copy + Owned> {
  pub readonly listed: Map<Source, MonotonicTime>,
  pub readonly unlisted: MonotonicTime,
}

pub fn Interest.new() -> Interest<Source> {
  Interest { listed: Map(), unlisted: MonotonicTime.distant_past() }
}

pub fn Interest.deadline(self, source: Source) -> MonotonicTime {
  @listed.get(source) else @unlisted
}

// Returns those of the given sources that will still be wanted at `time`.
pub fn Interest.wanted_at(self, time: MonotonicTime, among: Filter<Source>) -> Filter<Source> {
  claim every source: Source {
    result.has(source) == (among.has(source) and time < @deadline(source))
  }

  match among {
    :include(sources) => :include(sources.filter(source => time < @deadline(source)))
    :exclude(skipped) => if time < @unlisted {
      var blocked = copy skipped
      for source, deadline in @listed {
        if deadline <= time { blocked.add(source) }
      }

      :exclude(blocked)
    } else {
      var wanted = Set<Source>()
      for source, deadline in @listed {
        if time < deadline and not skipped.has(source) { wanted.add(source) }
      }

      :include(wanted)
    }
  }
}

// Has these sources last at least until `time`.
pub fn Interest.extend(edit self, sources: Filter<Source>, time: MonotonicTime) {
  claim every source: Source {
    was = (old self).deadline(source)
    @deadline(source) == if sources.has(source) { max(was, time) } else { was }
  }

  @move_deadlines(sources, deadline => max(deadline, time))
}

// Has these sources last at most until `time`.
pub fn Interest.shorten(edit self, sources: Filter<Source>, time: MonotonicTime) {
  claim every source: Source {
    was = (old self).deadline(source)
    @deadline(source) == if sources.has(source) { min(was, time) } else { was }
  }

  @move_deadlines(sources, deadline => min(deadline, time))
}

inline fn Interest.move_deadlines(
  edit self,
  sources: Filter<Source>,
  moved: pure fn(MonotonicTime) -> MonotonicTime,
) {
  match sources {
    :include(chosen) => for source in chosen {
      deadline = @deadline(source)
      if moved(deadline) != deadline { @listed[source] = moved(deadline) }
    }
    :exclude(skipped) => {
      // A source needs a deadline of its own only if it ends up apart from the shared one.
      unlisted = moved(@unlisted)
      var listed = Map<Source, MonotonicTime>()
      for source, deadline in @listed {
        invariant every other: Source {
          is_done = not _rest.has(other) and not skipped.has(other)
          (listed.get(other) else unlisted)
            == if is_done { moved(@deadline(other)) } else { unlisted }
        }

        if not skipped.has(source) and moved(deadline) != unlisted {
          listed[source] = moved(deadline)
        }
      }

      for source in skipped {
        invariant every other: Source {
          kept = if _rest.has(other) { unlisted } else { @deadline(other) }
          (listed.get(other) else unlisted)
            == if skipped.has(other) { kept } else { moved(@deadline(other)) }
        }

        if @deadline(source) != unlisted { listed[source] = @deadline(source) }
      }

      self = Interest { listed, unlisted }
    }
  }
}

// Returns the first deadline that's after `now`.
pub fn Interest.next_deadline(self, now: MonotonicTime) -> MonotonicTime? {
  claim every source: Source {
    if now < @deadline(source) { result is some(next) and now < next <= @deadline(source) }
  }

  (@listed.values() + [@unlisted]).filter(deadline => now < deadline).min()
}

// Frees the entries of sources that have ended. In exclude mode they're the block list, and stay.
pub fn Interest.forget_ended(edit self, now: MonotonicTime) {
  claim every source: Source {
    max(@deadline(source), now) == max((old self).deadline(source), now)
  }

  // Even a deadline that has passed mustn't move later, or its source would seem to have been
  // renewed.
  claim every source: Source { @deadline(source) <= (old self).deadline(source) }

  if now < @unlisted { return }
  @listed.retain((_, deadline) => now < deadline)
  @unlisted = MonotonicTime.distant_past()
}

pub fn Interest.has_ended(self, now: MonotonicTime) -> Bool {
  claim if result {
    every source: Source { @deadline(source) <= now }
  }

  @unlisted <= now and @listed.all((_, deadline) => deadline <= now)
}

pub type Interests<Group: Key + Copy + Owned, Source: Key + Copy + Owned> =
  Map<Group, Interest<Source>>

pub fn deadline_in<Group: Key + Copy + Owned, Source: Key + Copy + Owned>(
  interests: Interests<Group, Source>,
  group: Group,
  source: Source,
) -> MonotonicTime {
  interest = interests.get(group) else return MonotonicTime.distant_past()
  interest.deadline(source)
}

// The deadline that a group's sources share if they aren't listed.
pub fn unlisted_deadline_in<Group: Key + Copy + Owned, Source: Key + Copy + Owned>(
  interests: Interests<Group, Source>,
  group: Group,
) -> MonotonicTime {
  interests.get(group)?.unlisted else MonotonicTime.distant_past()
}

// Returns those of a group's sources whose deadlines are after `time`.
pub fn lasting_past<Group: Key + Copy + Owned, Source: Key + Copy + Owned>(
  interests: Interests<Group, Source>,
  group: Group,
  sources: Filter<Source>,
  time: MonotonicTime,
) -> Filter<Source> {
  claim every source: Source {
    deadline = interests.get(group)?.deadline(source) else MonotonicTime.distant_past()
    result.has(source) == (sources.has(source) and time < deadline)
  }

  claim (result is :exclude(_))
    == (sources is :exclude(_) and time < unlisted_deadline_in(interests, group))

  interest = interests.get(group) else return Filter.nothing()
  interest.wanted_at(time, sources)
}
