// Works out what has changed in a gateway's feeds since somebody was last told.
//
// It keeps what they were told, and a timer for each source that could come to differ from that.
// When a timer is due, the gateway's deadline says what's true. So a timer may be early, and
// neither a late look nor changes that cancel out can make an answer wrong.

import ./feeds { Change, Feeds }
import ./filter { Filter }
import ./interest { Interests, deadline_in, lasting_past }
import ./timers { Timers }

pub type Watch<Group: Key + Copy + Owned, Source: Key + Copy + Owned> {
  pub readonly told: Feeds<Group, Source>,
  timers: Timers<Subject<Group, Source>>,
  // It keeps no timers until it's first asked, so it costs nothing if it never is.
  idle_since: MonotonicTime?,
}

// With no source, a timer is for the whole group.
type Subject<Group: Key + Copy + Owned, Source: Key + Copy + Owned> {
  group: Group,
  source: Source?,
}

pub fn Watch.new(take told: Feeds<Group, Source>, now: MonotonicTime) -> Watch<Group, Source> {
  Watch { told, timers: Timers.new(), idle_since: now }
}

// Notes that these sources may start or stop at `time`.
pub fn Watch.note(edit self, group: Group, sources: Filter<Source>, time: MonotonicTime) {
  claim identical(@told, old @told) and @keeps_timers(old self)
  claim @has_noted(group, sources, time)

  if @idle_since is not none { return }
  match sources {
    :include(listed) => for source in listed {
      @timers.bring_forward(Subject { group, source }, time)
    }
    :exclude(_) => @timers.bring_forward(Subject { group, source: none }, time)
  }
}

// Nothing changes before this time.
pub fn Watch.next_due(self) -> MonotonicTime {
  claim every group: Group, source: Source, time: MonotonicTime {
    if @idle_since is none and @is_due(group, source, time) { result <= time }
  }

  @idle_since else @timers.next_due()
}

pub fn Watch.take_changes(
  edit self,
  interests: Interests<Group, Source>,
  now: MonotonicTime,
) -> List<Change<Group, Source>> {
  claim feeds.names_groups_once(result)
  claim feeds.add_up_to(result, old @told, @told) and @idle_since is none
  claim if (old self).follows(interests, now) {
    @follows(interests, now)
      and every group: Group, source: Source { @is_right(interests, group, source, now) }
  }

  var changes = List<Change<Group, Source>>()
  due = @take_due(interests, now)
  spec waiting = self
  for group, sources in due {
    invariant feeds.names_groups_once(changes)
      and every change in changes { not _rest.has(change.group) }
    invariant @keeps_timers(waiting) and feeds.add_up_to(changes, old @told, @told)
    invariant every other: Group, source: Source {
      if not _rest.has(other) and feeds.has(due, other, source) {
        @is_settled(interests, other, source, now)
      } else {
        feeds.has(@told, other, source) == feeds.has(old @told, other, source)
      }
    }

    if @compare(interests, group, sources, now) is some(change) { changes.push(change) }
  }

  changes
}

// Returns the sources that may have changed.
fn Watch.take_due(
  edit self,
  interests: Interests<Group, Source>,
  now: MonotonicTime,
) -> Feeds<Group, Source> {
  claim identical(@told, old @told) and @idle_since is none
  claim every group: Group, source: Source {
    if old @idle_since is not none and (@told.has(group) or interests.has(group)) {
      feeds.has(result, group, source)
    }
  }

  claim every group: Group, source: Source, time: MonotonicTime {
    if (old self).is_due(group, source, time) {
      feeds.has(result, group, source) or (now < time and @is_due(group, source, time))
    }
  }

  var due = Map<Group, Filter<Source>>()
  if @idle_since.take() is not none {
    groups = @told.keys() + interests.keys()
    for at, group in groups {
      invariant every other in groups[..at] {
        every source: Source { feeds.has(due, other, source) }
      }

      due[group] = Filter.everything()
    }
  }

  subjects = @timers.due_by(now)
  spec unasked = due
  for at, subject in subjects {
    invariant every group: Group, source: Source {
      if feeds.has(unasked, group, source) { feeds.has(due, group, source) }
    }

    invariant every other: Subject<Group, Source>, time: MonotonicTime {
      if (old @timers).is_due(other, time) {
        @timers.is_due(other, time) or subjects[..at].has(other)
      }
    }

    invariant every other in subjects[..at] {
      every source: Source {
        if other.source is none or other.source == source { feeds.has(due, other.group, source) }
      }
    }

    @timers.cancel(subject)
    sources = if subject.source is some(source) {
      Filter.only([source])
    } else {
      Filter<Source>.everything()
    }

    feeds.apply(edit due, Change {
      group: subject.group,
      started: sources,
      stopped: Filter.nothing(),
    })
  }

  due
}

// Brings some of a group's sources up to date, and returns what has changed among them.
pub fn Watch.compare(
  edit self,
  interests: Interests<Group, Source>,
  group: Group,
  sources: Filter<Source>,
  now: MonotonicTime,
) -> Change<Group, Source>? {
  claim @keeps_timers(old self)
  claim every other: Group, source: Source {
    if other == group and sources.has(source) {
      @is_settled(interests, group, source, now)
    } else {
      feeds.has(@told, other, source) == feeds.has(old @told, other, source)
    }
  }

  claim feeds.is_only_change(result, old @told, @told)

  before = feeds.among(@told, group, sources)
  after = lasting_past(interests, group, sources, now)
  @await_ends(interests, group, after, now)
  change = Change { group, started: after.difference(before), stopped: before.difference(after) }
  if change.started.is_empty() and change.stopped.is_empty() { return none }

  feeds.apply(edit @told, change)
  change
}

// Only a listed source gets its own timer. One that shares the group's deadline would otherwise
// keep a timer for as long as the group stays in exclude mode.
fn Watch.await_ends(
  edit self,
  interests: Interests<Group, Source>,
  group: Group,
  forwarded: Filter<Source>,
  now: MonotonicTime,
) {
  claim identical(@told, old @told) and @keeps_timers(old self)
  claim every source: Source {
    deadline = deadline_in(interests, group, source)
    if forwarded.has(source) and now < deadline { @is_due(group, source, deadline) }
  }

  interest = interests.get(group) else return
  if now < interest.unlisted {
    @timers.bring_forward(Subject { group, source: none }, interest.unlisted)
  }

  sources = if forwarded is :include(named) { named.keys() } else { interest.listed.keys() }
  spec before = self
  for at, source in sources {
    invariant @keeps_timers(before)
    invariant every other in sources[..at] {
      if interest.listed.get(other) is some(deadline) and now < deadline {
        @is_due(group, other, deadline)
      }
    }

    if interest.listed.get(source) is some(deadline) and now < deadline {
      @timers.bring_forward(Subject { group, source }, deadline)
    }
  }
}

// Frees the timers that would pile up if nobody collected the changes.
pub fn Watch.sweep(edit self, interests: Interests<Group, Source>, now: MonotonicTime) {
  claim identical(@told, old @told)
  claim if (old self).follows(interests, now) { @follows(interests, now) }

  for subject in @timers.names() {
    if not @needs(subject, interests, now) { @timers.cancel(subject) }
  }
}

fn Watch.needs(
  self,
  subject: Subject<Group, Source>,
  interests: Interests<Group, Source>,
  now: MonotonicTime,
) -> Bool {
  group = subject.group
  source = subject.source else return @told.has(group) or interests.has(group)
  if @timers.is_due(Subject { group, source: none }, now) { return false }
  feeds.has(@told, group, source) or now < deadline_in(interests, group, source)
}

// From `now` on, whatever differs from what was told has a timer that's due.
pub spec fn Watch.follows(self, interests: Interests<Group, Source>, now: MonotonicTime) -> Bool {
  if @idle_since is some(since) { return since <= now }
  every group: Group, source: Source, time: MonotonicTime {
    if now <= time {
      @is_right(interests, group, source, time) or @is_due(group, source, time)
    }
  }
}

spec fn Watch.is_right(
  self,
  interests: Interests<Group, Source>,
  group: Group,
  source: Source,
  time: MonotonicTime,
) -> Bool {
  feeds.has(@told, group, source) == (time < deadline_in(interests, group, source))
}

// It's right about the source now, and will look again when that ends.
spec fn Watch.is_settled(
  self,
  interests: Interests<Group, Source>,
  group: Group,
  source: Source,
  now: MonotonicTime,
) -> Bool {
  deadline = deadline_in(interests, group, source)
  @is_right(interests, group, source, now)
    and if now < deadline { @is_due(group, source, deadline) }
}

spec fn Watch.is_due(self, group: Group, source: Source, time: MonotonicTime) -> Bool {
  @timers.is_due(Subject { group, source }, time)
    or @timers.is_due(Subject { group, source: none }, time)
}

pub spec fn Watch.has_noted(
  self,
  group: Group,
  sources: Filter<Source>,
  time: MonotonicTime,
) -> Bool {
  @idle_since is not none or every source: Source {
    if sources.has(source) { @is_due(group, source, time) }
  }
}

pub spec fn Watch.keeps_timers(self, before: Watch<Group, Source>) -> Bool {
  @idle_since == before.idle_since and every subject: Subject<Group, Source>, time: MonotonicTime {
    if before.timers.is_due(subject, time) { @timers.is_due(subject, time) }
  }
}
