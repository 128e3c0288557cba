// The listener's side: it says what it wants of each group whenever that changes, and answers
// queries after a random delay.

import ./agenda { Agenda }
import ./filter { Filter }
import ./message { Query, Report }
import ./timing { Draw, Timing, random_delay }

pub type Listener<Group: Key + Copy + Owned, Source: Key + Copy + Owned> {
  // The querier's timing replaces the one that the listener started with.
  pub readonly timing: Timing,
  filters: Map<Group, Filter<Source>>,
  repeats: Agenda<Repeat<Group, Source>>,
  // When to answer a general query. This is the distant future if none is waiting.
  general_answer_due: MonotonicTime,
  // The wanted sources that checks have asked about. They're all answered for together, at the
  // soonest of the times that were drawn.
  checked: Map<Group, Filter<Source>>,
  check_answer_due: MonotonicTime,
}

// The copies of a change that are still to be sent. It holds which sources changed but not which
// way, so that a copy always tells the truth as it is when it's sent.
type Repeat<Group: Key + Copy + Owned, Source: Key + Copy + Owned> {
  group: Group,
  changed: Filter<Source>,
  copies_left: Int,
}

pub fn Listener.new(timing: Timing = Timing {}) -> Listener<Group, Source> {
  claim every group: Group, source: Source { not result.wants(group, source) }

  Listener {
    timing,
    filters: Map(),
    repeats: Agenda.new(),
    general_answer_due: MonotonicTime.distant_future(),
    checked: Map(),
    check_answer_due: MonotonicTime.distant_future(),
  }
}

pub fn Listener.wants(self, group: Group, source: Source) -> Bool {
  @filters.get(group) is some(filter) and filter.has(source)
}

pub fn Listener.filter(self, group: Group) -> Filter<Source> {
  claim every source: Source { result.has(source) == @wants(group, source) }

  @filters.get(group) else Filter.nothing()
}

// The groups that the listener wants anything of, in no particular order.
pub fn Listener.groups(self) -> List<Group> { @filters.keys() }

// Replaces what's wanted of a group. Returns a report for the caller to send, if that's a change.
pub fn Listener.listen(
  edit self,
  group: Group,
  take filter: Filter<Source>,
  now: MonotonicTime,
) -> Report<Group, Source>? {
  claim every other: Group, source: Source {
    @wants(other, source)
      == if other == group { (old filter).has(source) } else { (old self).wants(other, source) }
  }

  // The report names exactly the sources that changed.
  claim every source: Source {
    was_wanted = (old self).wants(group, source)
    is_wanted = (old filter).has(source)
    if result is some(report) {
      report.group == group
        and report.wanted.has(source) == (is_wanted and not was_wanted)
        and report.dropped.has(source) == (was_wanted and not is_wanted)
    } else {
      is_wanted == was_wanted
    }
  }

  claim @keeps_promises(old self)

  before = @filter(group)
  wanted = filter.difference(before)
  dropped = before.difference(filter)
  if wanted.is_empty() and dropped.is_empty() { return none }

  if filter.is_empty() { @filters.swap_remove(group) } else { @filters[group] = filter }
  if @timing.robustness > 1 {
    repeat = Repeat { group, changed: wanted.union(dropped), copies_left: @timing.robustness - 1 }
    @repeats.add(now + @timing.repeat_interval, repeat)
  }

  Report { group, wanted, dropped }
}

pub fn Listener.leave(edit self, group: Group, now: MonotonicTime) -> Report<Group, Source>? {
  @listen(group, Filter.nothing(), now)
}

// Takes in a gateway's query, which a later `tick` answers. `draw` should be freshly random, so
// that the listeners don't all answer at once.
pub fn Listener.hear_query(edit self, query: Query<Group, Source>, now: MonotonicTime, draw: Draw) {
  claim every group: Group, source: Source {
    if query.asks_about(group, source) and @wants(group, source) {
      @will_answer(group, source, now + query.response_time())
    }
  }

  claim identical(@filters, old @filters) and @keeps_promises(old self)

  // A check may come from a gateway that has since lost the election.
  claim @timing == if query.check is none { query.timing } else { old @timing }

  due = now + random_delay(query.response_time(), draw)
  match query.check {
    none => {
      @timing = query.timing
      @general_answer_due = min(@general_answer_due, due)
    }
    some(check) => {
      wanted = @wanted_among(check.group, check.sources)
      if wanted.is_empty() { return }
      earlier = @checked.swap_remove(check.group) else Filter.nothing()
      @checked[check.group] = earlier.union(wanted)
      @check_answer_due = min(@check_answer_due, due)
    }
  }
}

// When `tick` next has work to do, which is the distant future if there's none. Ask again after
// each call that edits the listener.
pub fn Listener.next_tick(self) -> MonotonicTime {
  claim every group: Group, source: Source, time: MonotonicTime {
    if @will_answer(group, source, time) { result <= time }
  }

  min(@repeats.next_due(), min(@general_answer_due, @check_answer_due))
}

// Returns the reports that are due, for the caller to send. It does no harm to call it early.
pub fn Listener.tick(edit self, now: MonotonicTime) -> List<Report<Group, Source>> {
  claim identical(@filters, old @filters)
  claim every report in result { @is_truthful(report) }

  // An answer that's owed is sent once its time has come, and isn't forgotten before that.
  claim every group: Group, source: Source, time: MonotonicTime {
    if (old self).will_answer(group, source, time) and @wants(group, source) {
      asks_for(result, group, source) or (now < time and @will_answer(group, source, time))
    }
  }

  var reports = @take_answers(now)
  for repeat in @repeats.take_due(now) {
    reports.push(@report_change(repeat.group, repeat.changed))
    if repeat.copies_left > 1 {
      @repeats.add(now + @timing.repeat_interval, Repeat {
        ..repeat,
        copies_left: repeat.copies_left - 1,
      })
    }
  }

  reports
}

fn Listener.take_answers(edit self, now: MonotonicTime) -> List<Report<Group, Source>> {
  var answers = List<Report<Group, Source>>()
  if now >= @general_answer_due {
    // This covers whatever the checks asked too.
    for group, wanted in @filters {
      answers.push(Report { group, wanted, dropped: Filter.nothing() })
    }

    @general_answer_due = MonotonicTime.distant_future()
  } else if now >= @check_answer_due {
    for group, sources in @checked {
      wanted = @wanted_among(group, sources)
      if not wanted.is_empty() {
        answers.push(Report { group, wanted, dropped: Filter.nothing() })
      }
    }
  } else {
    return answers
  }

  @checked = Map()
  @check_answer_due = MonotonicTime.distant_future()
  answers
}

fn Listener.report_change(self, group: Group, changed: Filter<Source>) -> Report<Group, Source> {
  claim @is_truthful(result)

  wanted = @wanted_among(group, changed)
  Report { group, wanted, dropped: changed.difference(wanted) }
}

fn Listener.wanted_among(self, group: Group, sources: Filter<Source>) -> Filter<Source> {
  claim every source: Source {
    result.has(source) == (sources.has(source) and @wants(group, source))
  }

  filter = @filters.get(group) else return Filter.nothing()
  sources.intersection(filter)
}

// The report asks for nothing that the listener doesn't want, and drops nothing that it does.
pub spec fn Listener.is_truthful(self, report: Report<Group, Source>) -> Bool {
  every source: Source {
    if @wants(report.group, source) {
      not report.dropped.has(source)
    } else {
      not report.wanted.has(source)
    }
  }
}

// The listener owes an answer for this source, by this time at the latest.
pub spec fn Listener.will_answer(self, group: Group, source: Source, time: MonotonicTime) -> Bool {
  @general_answer_due <= time
    or (@check_answer_due <= time and @checked.get(group) is some(sources) and sources.has(source))
}

// No answer that was owed has been forgotten or put off.
pub spec fn Listener.keeps_promises(self, before: Listener<Group, Source>) -> Bool {
  every group: Group, source: Source, time: MonotonicTime {
    if before.will_answer(group, source, time) { @will_answer(group, source, time) }
  }
}

pub spec fn asks_for<Group: Key + Copy + Owned, Source: Key + Copy + Owned>(
  reports: [Report<Group, Source>],
  group: Group,
  source: Source,
) -> Bool {
  any report in reports { report.group == group and report.wanted.has(source) }
}
