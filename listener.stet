// The listener's side: it says what it wants of each group whenever that changes, and answers
// queries after a random delay.

import ./agenda { Agenda }
import ./answers { CheckAnswers, Checked, Window, names }
import ./feeds { Change, Feeds }
import ./filter { Filter }
import ./message { Query, Report }
import ./timing { Draw, Timing, random_delay }

pub type Listener<Group: Key + Copy + Owned, Source: Key + Copy + Owned> {
  // The querier's timing replaces the one that the listener started with.
  pub readonly timing: Timing,
  filters: Feeds<Group, Source>,
  repeats: Agenda<Repeat<Group, Source>>,
  // It may have missed the checks from before this time. Nobody tells it when its link came up, so
  // it goes by its first report, or the latest rejoin since. Until that report it can't vouch for
  // any time at all, so this is the distant future.
  hearing_since: MonotonicTime,
  // When it last sent a report, which may still be on its way.
  last_report: MonotonicTime,
  // When to answer a general query. This is the distant future if none is waiting.
  general_answer_due: MonotonicTime,
  check_answers: CheckAnswers<Group, Source>,
}
  // Nothing has more copies to come than the present timing calls for, whichever one it began with.
  claim every entry in @repeats.waiting() {
    entry.item.copies_left < @timing.robustness or entry.item.copies_left == 1
  }

// The copies of a change that are still to be sent. It holds which sources changed but not which
// way, so that a copy always tells the truth as it is when it's sent.
type Repeat<Group: Key + Copy + Owned, Source: Key + Copy + Owned> {
  group: Group,
  changed: Filter<Source>,
  copies_left: Int,
}

pub fn Listener.new(timing: Timing = Timing {}) -> Listener<Group, Source> {
  claim every group: Group, source: Source { not result.wants(group, source) }

  Listener {
    timing,
    filters: Map(),
    repeats: Agenda.new(),
    hearing_since: MonotonicTime.distant_future(),
    last_report: MonotonicTime.distant_past(),
    general_answer_due: MonotonicTime.distant_future(),
    check_answers: CheckAnswers.new(),
  }
}

pub fn Listener.wants(self, group: Group, source: Source) -> Bool {
  feeds.has(@filters, group, source)
}

pub fn Listener.filter(self, group: Group) -> Filter<Source> {
  claim every source: Source { result.has(source) == @wants(group, source) }

  @filters.get(group) else Filter.nothing()
}

// The groups that the listener wants anything of, in no particular order.
pub fn Listener.groups(self) -> List<Group> { @filters.keys() }

// Replaces what's wanted of a group. Returns a report for the caller to send, if that's a change.
pub fn Listener.listen(
  edit self,
  group: Group,
  take filter: Filter<Source>,
  now: MonotonicTime,
) -> Report<Group, Source>? {
  claim every other: Group, source: Source {
    @wants(other, source)
      == if other == group { (old filter).has(source) } else { (old self).wants(other, source) }
  }

  // The report names exactly the sources that changed.
  claim every source: Source {
    was_wanted = (old self).wants(group, source)
    is_wanted = (old filter).has(source)
    if result is some(report) {
      report.group == group
        and report.wanted.has(source) == (is_wanted and not was_wanted)
        and report.dropped.has(source) == (was_wanted and not is_wanted)
    } else {
      is_wanted == was_wanted
    }
  }

  claim @keeps_promises(old self)

  before = @filter(group)
  wanted = filter.difference(before)
  dropped = before.difference(filter)
  if wanted.is_empty() and dropped.is_empty() { return none }

  if filter.is_empty() { @filters.swap_remove(group) } else { @filters[group] = filter }
  @announce(group, wanted, dropped, now)
}

// Does what `listen` would with the filter that this change leads to, without walking that filter.
internal fn Listener.apply(
  edit self,
  change: Change<Group, Source>,
  now: MonotonicTime,
) -> Report<Group, Source>? {
  claim every group: Group, source: Source {
    was_wanted = (old self).wants(group, source)
    @wants(group, source)
      == if group == change.group {
        change.started.has(source) or (was_wanted and not change.stopped.has(source))
      } else {
        was_wanted
      }
  }

  // The report names exactly the sources that changed.
  claim every source: Source {
    was_wanted = (old self).wants(change.group, source)
    is_wanted = @wants(change.group, source)
    if result is some(report) {
      report.group == change.group
        and report.wanted.has(source) == (is_wanted and not was_wanted)
        and report.dropped.has(source) == (was_wanted and not is_wanted)
    } else {
      is_wanted == was_wanted
    }
  }

  claim @keeps_promises(old self) and @timing == old @timing

  wanted = change.started.difference(@wanted_among(change.group, change.started))
  dropped = @wanted_among(change.group, change.stopped).difference(change.started)
  if wanted.is_empty() and dropped.is_empty() { return none }

  feeds.apply(edit @filters, change)
  @announce(change.group, wanted, dropped, now)
}

// Returns the report of a change or a rejoin, and plans its copies.
fn Listener.announce(
  edit self,
  group: Group,
  take wanted: Filter<Source>,
  take dropped: Filter<Source>,
  now: MonotonicTime,
) -> Report<Group, Source> {
  // This replaces the distant future at the first report, and later reports leave it alone.
  @hearing_since = min(@hearing_since, now)

  copies_left = @timing.copies_after_first(@could_overtake(wanted, dropped, now))
  if copies_left > 0 {
    // A copy that isn't there to cover a loss only has to wait for what was overtaken.
    wait = if @timing.robustness > 1 { @timing.repeat_interval } else { @timing.overtaking_limit() }
    @repeats.add(now + wait, Repeat { group, changed: wanted.union(dropped), copies_left })
  }

  @last_report = now
  Report { group, wanted, dropped }
}

// Whether a change could arrive before an earlier message that would then undo it. For a join,
// that's a check that came before the listener was there to hear it. For a departure, it's one of
// the listener's own reports.
fn Listener.could_overtake(
  self,
  wanted: Filter<Source>,
  dropped: Filter<Source>,
  now: MonotonicTime,
) -> Bool {
  limit = @timing.overtaking_limit()
  (not wanted.is_empty() and now < @hearing_since + limit)
    or (not dropped.is_empty() and now < @last_report + limit)
}

pub fn Listener.leave(edit self, group: Group, now: MonotonicTime) -> Report<Group, Source>? {
  claim every other: Group, source: Source {
    @wants(other, source) == (other != group and (old self).wants(other, source))
  }

  claim every source: Source {
    (result is some(report) and report.group == group and report.dropped.has(source))
      == (old self).wants(group, source)
  }

  claim if result is some(report) { @is_truthful(report) }
  claim @keeps_promises(old self)

  @listen(group, Filter.nothing(), now)
}

// Asks again for all that's wanted, as when the link has come back. Returns a report for each
// group, in no particular order, and later ticks send their copies.
pub fn Listener.rejoin(edit self, now: MonotonicTime) -> List<Report<Group, Source>> {
  claim every group: Group, source: Source {
    asks_for(result, group, source) == @wants(group, source)
  }

  claim every report in result { report.dropped.is_empty() }
  claim result.map(report => report.group) == @groups()

  // All that it already owes stays as it is.
  claim identical(self, Listener {
    ..old self,
    repeats: @repeats,
    hearing_since: @hearing_since,
    last_report: @last_report,
  })

  claim every entry in (old @repeats).waiting() { @repeats.holds(entry) }

  // It may have missed checks until now. If it has never reported, it keeps the distant future, so
  // that its first join still counts as one.
  @hearing_since = max(@hearing_since, now)

  var reports = List<Report<Group, Source>>()
  groups = @groups()
  for at, group in groups {
    // The proof is found without this, but only by a long search.
    invariant every other: Group, source: Source {
      asks_for(reports, other, source) == (groups[..at].has(other) and @wants(other, source))
    }

    // A plain copy would cost as much as the longest that a relay's list has ever been.
    wanted = @wanted_among(group, Filter.everything())
    reports.push(@announce(group, wanted, Filter.nothing(), now))
  }

  reports
}

// Takes in a gateway's query, which a later `tick` answers. `draw` should be freshly random, so
// that the listeners don't all answer at once.
pub fn Listener.hear_query(edit self, query: Query<Group, Source>, now: MonotonicTime, draw: Draw) {
  claim every group: Group, source: Source {
    if query.asks_about(group, source) { @will_answer(group, source, now + query.response_time()) }
  }

  claim every group: Group, source: Source {
    if query.check is not none and query.asks_about(group, source) {
      @will_answer_check(group, source, now + query.hold_time(), now + query.response_time())
    }
  }

  claim identical(@filters, old @filters) and @keeps_promises(old self)

  // A check may come from a gateway that has since lost the election.
  claim @timing == if query.check is none { query.timing } else { old @timing }

  (earliest, latest) = (now + query.hold_time(), now + query.response_time())
  drawn = earliest + random_delay(latest - earliest, draw)
  match query.check {
    none => {
      @adopt(query.timing)
      @general_answer_due = min(@general_answer_due, drawn)
    }
    // Sources that aren't wanted are noted too. The listener may join one in the next moment, and
    // its report could overtake the check.
    some(check) =>
      @check_answers.add(check.group, check.sources, Window { earliest, drawn, latest })
  }
}

fn Listener.adopt(edit self, timing: Timing) {
  if timing.robustness < @timing.robustness {
    // It no longer knows which reports could have overtaken something, so it assumes that all
    // could.
    most = timing.copies_after_first(could_overtake: true)
    @repeats.edit_items(repeat => { repeat.copies_left = min(repeat.copies_left, most) })
  }

  @timing = timing
}

// When `tick` next has work to do, which is the distant future if there's none. Ask again after
// each call that edits the listener.
pub fn Listener.next_tick(self) -> MonotonicTime {
  claim every group: Group, source: Source, time: MonotonicTime {
    if @will_answer(group, source, time) { result <= time }
  }

  min(@repeats.next_due(), min(@general_answer_due, @check_answers.next_due()))
}

// Returns the reports that are due, for the caller to send. It does no harm to call it early.
pub fn Listener.tick(edit self, now: MonotonicTime) -> List<Report<Group, Source>> {
  claim identical(@filters, old @filters)
  claim every report in result { @is_truthful(report) }

  // An answer that's owed is sent once its time has come, and isn't forgotten before that.
  claim every group: Group, source: Source, time: MonotonicTime {
    if (old self).will_answer(group, source, time) and @wants(group, source) {
      asks_for(result, group, source) or (now < time and @will_answer(group, source, time))
    }
  }

  // A check's answer is still owed after a tick that's too early, whatever else that tick sends.
  claim every group: Group, source: Source, earliest: MonotonicTime, latest: MonotonicTime {
    if (old self).will_answer_check(group, source, earliest, latest) {
      (now < latest and @will_answer_check(group, source, earliest, latest))
        or (earliest <= now and if @wants(group, source) { asks_for(result, group, source) })
    }
  }

  var reports = @take_answers(now)
  for repeat in @repeats.take_due(now) {
    reports.push(@report_change(repeat.group, repeat.changed))
    if repeat.copies_left > 1 {
      @repeats.add(now + @timing.repeat_interval, Repeat {
        ..repeat,
        copies_left: repeat.copies_left - 1,
      })
    }
  }

  if not reports.is_empty() { @last_report = now }
  reports
}

fn Listener.take_answers(edit self, now: MonotonicTime) -> List<Report<Group, Source>> {
  due = @check_answers.take_due(now)
  if now < @general_answer_due { return @answer_checks(due) }

  // This covers the checks that are due too.
  @general_answer_due = MonotonicTime.distant_future()
  var answers = List<Report<Group, Source>>()
  for group, wanted in @filters {
    answers.push(Report { group, wanted, dropped: Filter.nothing() })
  }

  answers
}

fn Listener.answer_checks(self, due: [Checked<Group, Source>]) -> List<Report<Group, Source>> {
  claim every report in result { @is_truthful(report) }
  claim every group: Group, source: Source {
    if @wants(group, source) and any checked in due { names(checked, group, source) } {
      asks_for(result, group, source)
    }
  }

  var answers = List<Report<Group, Source>>()
  for checked in due {
    for group, sources in checked {
      wanted = @wanted_among(group, sources)
      if not wanted.is_empty() {
        answers.push(Report { group, wanted, dropped: Filter.nothing() })
      }
    }
  }

  answers
}

fn Listener.report_change(self, group: Group, changed: Filter<Source>) -> Report<Group, Source> {
  claim @is_truthful(result)

  wanted = @wanted_among(group, changed)
  Report { group, wanted, dropped: changed.difference(wanted) }
}

fn Listener.wanted_among(self, group: Group, sources: Filter<Source>) -> Filter<Source> {
  claim every source: Source {
    result.has(source) == (sources.has(source) and @wants(group, source))
  }

  feeds.among(@filters, group, sources)
}

// The report asks for nothing that the listener doesn't want, and drops nothing that it does.
pub spec fn Listener.is_truthful(self, report: Report<Group, Source>) -> Bool {
  every source: Source {
    if @wants(report.group, source) {
      not report.dropped.has(source)
    } else {
      not report.wanted.has(source)
    }
  }
}

// If the listener wants this source, it owes an answer for it, by this time at the latest.
pub spec fn Listener.will_answer(self, group: Group, source: Source, time: MonotonicTime) -> Bool {
  @general_answer_due <= time
    or @will_answer_check(group, source, MonotonicTime.distant_past(), time)
}

// It has been asked about this source in a check, and its answer is due between these times.
pub spec fn Listener.will_answer_check(
  self,
  group: Group,
  source: Source,
  earliest: MonotonicTime,
  latest: MonotonicTime,
) -> Bool {
  @check_answers.has(group, source, earliest, latest)
}

// No answer that was owed has been forgotten or put off, and no check's has been brought forward.
pub spec fn Listener.keeps_promises(self, before: Listener<Group, Source>) -> Bool {
  @general_answer_due <= before.general_answer_due
    and every group: Group, source: Source, earliest: MonotonicTime, latest: MonotonicTime {
      if before.will_answer_check(group, source, earliest, latest) {
        @will_answer_check(group, source, earliest, latest)
      }
    }
}

pub spec fn asks_for<Group: Key + Copy + Owned, Source: Key + Copy + Owned>(
  reports: [Report<Group, Source>],
  group: Group,
  source: Source,
) -> Bool {
  any report in reports { report.group == group and report.wanted.has(source) }
}

pub spec fn gives_up<Group: Key + Copy + Owned, Source: Key + Copy + Owned>(
  reports: [Report<Group, Source>],
  group: Group,
  source: Source,
) -> Bool {
  any report in reports { report.group == group and report.dropped.has(source) }
}
