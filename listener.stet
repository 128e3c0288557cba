// The listener's side: it says what it wants of each group whenever that changes.

import ./agenda { Agenda }
import ./filter { Filter }
import ./message { Report }
import ./timing { Timing }

pub type Listener<Group: Key + Copy + Owned, Source: Key + Copy + Owned> {
  pub readonly timing: Timing,
  filters: Map<Group, Filter<Source>>,
  repeats: Agenda<Repeat<Group, Source>>,
}

// The copies of a change that are still to be sent. It holds which sources changed but not which
// way, so that a copy always tells the truth as it is when it's sent.
type Repeat<Group: Key + Copy + Owned, Source: Key + Copy + Owned> {
  group: Group,
  changed: Filter<Source>,
  copies_left: Int,
}

pub fn Listener.new(timing: Timing = Timing {}) -> Listener<Group, Source> {
  claim every group: Group, source: Source { not result.wants(group, source) }

  Listener { timing, filters: Map(), repeats: Agenda.new() }
}

pub fn Listener.wants(self, group: Group, source: Source) -> Bool {
  @filters.get(group) is some(filter) and filter.has(source)
}

pub fn Listener.filter(self, group: Group) -> Filter<Source> {
  claim every source: Source { result.has(source) == @wants(group, source) }

  @filters.get(group) else Filter.nothing()
}

// The groups that the listener wants anything of, in no particular order.
pub fn Listener.groups(self) -> List<Group> { @filters.keys() }

// Replaces what's wanted of a group. Returns a report for the caller to send, if that's a change.
pub fn Listener.listen(
  edit self,
  group: Group,
  take filter: Filter<Source>,
  now: MonotonicTime,
) -> Report<Group, Source>? {
  claim every other: Group, source: Source {
    @wants(other, source)
      == if other == group { (old filter).has(source) } else { (old self).wants(other, source) }
  }

  // The report names exactly the sources that changed.
  claim every source: Source {
    was_wanted = (old self).wants(group, source)
    is_wanted = (old filter).has(source)
    if result is some(report) {
      report.group == group
        and report.wanted.has(source) == (is_wanted and not was_wanted)
        and report.dropped.has(source) == (was_wanted and not is_wanted)
    } else {
      is_wanted == was_wanted
    }
  }

  before = @filter(group)
  wanted = filter.difference(before)
  dropped = before.difference(filter)
  if wanted.is_empty() and dropped.is_empty() { return none }

  if filter.is_empty() { @filters.swap_remove(group) } else { @filters[group] = filter }
  if @timing.robustness > 1 {
    repeat = Repeat { group, changed: wanted.union(dropped), copies_left: @timing.robustness - 1 }
    @repeats.add(now + @timing.repeat_interval, repeat)
  }

  Report { group, wanted, dropped }
}

pub fn Listener.leave(edit self, group: Group, now: MonotonicTime) -> Report<Group, Source>? {
  @listen(group, Filter.nothing(), now)
}

// When `tick` next has work to do, which is the distant future if there's none. Ask again after
// each call that edits the listener.
pub fn Listener.next_tick(self) -> MonotonicTime { @repeats.next_due() }

// Returns the reports that are due, for the caller to send. It does no harm to call it early.
pub fn Listener.tick(edit self, now: MonotonicTime) -> List<Report<Group, Source>> {
  claim identical(@filters, old @filters)
  claim every report in result { @is_truthful(report) }

  var reports = List<Report<Group, Source>>()
  for repeat in @repeats.take_due(now) {
    reports.push(@report_change(repeat.group, repeat.changed))
    if repeat.copies_left > 1 {
      @repeats.add(now + @timing.repeat_interval, Repeat {
        ..repeat,
        copies_left: repeat.copies_left - 1,
      })
    }
  }

  reports
}

fn Listener.report_change(self, group: Group, changed: Filter<Source>) -> Report<Group, Source> {
  claim @is_truthful(result)

  wanted = @wanted_among(group, changed)
  Report { group, wanted, dropped: changed.difference(wanted) }
}

fn Listener.wanted_among(self, group: Group, sources: Filter<Source>) -> Filter<Source> {
  claim every source: Source {
    result.has(source) == (sources.has(source) and @wants(group, source))
  }

  filter = @filters.get(group) else return Filter.nothing()
  sources.intersection(filter)
}

// The report asks for nothing that the listener doesn't want, and drops nothing that it does.
pub spec fn Listener.is_truthful(self, report: Report<Group, Source>) -> Bool {
  every source: Source {
    if @wants(report.group, source) {
      not report.dropped.has(source)
    } else {
      not report.wanted.has(source)
    }
  }
}
