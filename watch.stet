// Works out what has changed in a gateway's feeds since somebody was last told.
//
// It keeps what they were told, and a timer for each source that could come to differ from that.
// When a timer is due, the gateway's deadline says what's true. So a timer may be early, and
// neither a late look nor changes that cancel out can make an answer wrong.

import ./feeds { Change, Feeds }
import ./filter { Filter }
import ./interest { Interests, deadline_in, lasting_past }
import ./timers { Timers }

pub type Watch<Group: Key + Copy + Owned, Source: Key + Copy + Owned> {
  pub readonly told: Feeds<Group, Source>,
  timers: Timers<Subject<Group, Source>>,
  // It keeps no timers until it's first asked, so it costs nothing if it never is.
  idle_since: MonotonicTime?,
}

// With no source, a timer is for the whole group.
type Subject<Group: Key + Copy + Owned, Source: Key + Copy + Owned> {
  group: Group,
  source: Source?,
}

pub fn Watch.new(take told: Feeds<Group, Source>, now: MonotonicTime) -> Watch<Group, Source> {
  Watch { told, timers: Timers.new(), idle_since: now }
}

// Notes that these sources may start or stop at `time`.
pub fn Watch.note(edit self, group: Group, sources: Filter<Source>, time: MonotonicTime) {
  if @idle_since is not none { return }
  match sources {
    :include(listed) => for source in listed {
      @timers.bring_forward(Subject { group, source }, time)
    }
    :exclude(_) => @timers.bring_forward(Subject { group, source: none }, time)
  }
}

// Nothing changes before this time.
pub fn Watch.next_due(self) -> MonotonicTime { @idle_since else @timers.next_due() }

pub fn Watch.take_changes(
  edit self,
  interests: Interests<Group, Source>,
  now: MonotonicTime,
) -> List<Change<Group, Source>> {
  var changes = List<Change<Group, Source>>()
  for group, sources in @take_due(interests, now) {
    if @compare(interests, group, sources, now) is some(change) { changes.push(change) }
  }

  changes
}

// Returns the sources that may have changed.
fn Watch.take_due(
  edit self,
  interests: Interests<Group, Source>,
  now: MonotonicTime,
) -> Feeds<Group, Source> {
  var due = Map<Group, Filter<Source>>()
  if @idle_since.take() is not none {
    for group, _ in @told { due[group] = Filter.everything() }
    for group, _ in interests { due[group] = Filter.everything() }
  }

  for subject in @timers.due_by(now) {
    @timers.cancel(subject)
    edit sources = due.get_or_insert(subject.group, Filter.nothing())
    match subject.source {
      some(source) => if edit sources is :include(listed) { listed.add(source) }
      none => sources = Filter.everything()
    }
  }

  due
}

// Brings some of a group's sources up to date, and returns what has changed among them.
pub fn Watch.compare(
  edit self,
  interests: Interests<Group, Source>,
  group: Group,
  sources: Filter<Source>,
  now: MonotonicTime,
) -> Change<Group, Source>? {
  before = feeds.among(@told, group, sources)
  after = lasting_past(interests, group, sources, now)
  @await_ends(interests, group, after, now)
  change = Change { group, started: after.difference(before), stopped: before.difference(after) }
  if change.started.is_empty() and change.stopped.is_empty() { return none }

  feeds.apply(edit @told, change)
  change
}

// Only a listed source gets its own timer. One that shares the group's deadline would otherwise
// keep a timer for as long as the group stays in exclude mode.
fn Watch.await_ends(
  edit self,
  interests: Interests<Group, Source>,
  group: Group,
  forwarded: Filter<Source>,
  now: MonotonicTime,
) {
  interest = interests.get(group) else return
  if now < interest.unlisted {
    @timers.bring_forward(Subject { group, source: none }, interest.unlisted)
  }

  sources = if forwarded is :include(named) { named.keys() } else { interest.listed.keys() }
  for source in sources {
    if interest.listed.get(source) is some(deadline) and now < deadline {
      @timers.bring_forward(Subject { group, source }, deadline)
    }
  }
}

// Frees the timers that would pile up if nobody collected the changes.
pub fn Watch.sweep(edit self, interests: Interests<Group, Source>, now: MonotonicTime) {
  for subject in @timers.names() {
    if not @needs(subject, interests, now) { @timers.cancel(subject) }
  }
}

fn Watch.needs(
  self,
  subject: Subject<Group, Source>,
  interests: Interests<Group, Source>,
  now: MonotonicTime,
) -> Bool {
  group = subject.group
  source = subject.source else return @told.has(group) or interests.has(group)
  if @timers.is_due(Subject { group, source: none }, now) { return false }
  feeds.has(@told, group, source) or now < deadline_in(interests, group, source)
}
