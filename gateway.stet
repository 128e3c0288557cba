// The gateway's side: it merges reports into a timed filter for each group, says what to forward,
// and does the asking unless a gateway with a lower id does.

import ./agenda { Agenda }
import ./election { Election }
import ./feeds { Change, Feeds }
import ./filter { Filter }
import ./interest { Interest, Interests, deadline_in, lasting_past, unlisted_deadline_in }
import ./message { Check, GatewayId, Query, Report }
import ./timing { Timing }
import ./watch { Watch }

pub type Gateway<Group: Key + Copy + Owned, Source: Key + Copy + Owned> {
  pub readonly id: GatewayId,
  // The querier's timing, which is the gateway's own unless it has deferred to another. After a
  // takeover, it's still the adopted one until the next tick or report.
  pub readonly timing: Timing,
  internal readonly election: Election,
  internal readonly interests: Interests<Group, Source>,
  // The sources that its own checks are waiting to hear about, each until its check's cutoff.
  unanswered: Interests<Group, Source>,
  repeats: Agenda<Repeat<Group, Source>>,
  // What the caller has been told is forwarded.
  internal readonly watch: Watch<Group, Source>,
}
  // The field is a copy for callers, who can't see the election.
  claim @timing == @election.timing

// The copies of a check that are still to be sent. They're sent even if the gateway has lost the
// election since, because its sources are counting down.
type Repeat<Group: Key + Copy + Owned, Source: Key + Copy + Owned> {
  group: Group,
  sources: Filter<Source>,
  // When the sources are cut off, unless somebody answers.
  cutoff: MonotonicTime,
  copies_left: Int,
}

// A new gateway is the querier until it hears otherwise, and its first query is due at once.
pub fn Gateway.new(
  id: GatewayId,
  now: MonotonicTime,
  timing: Timing = Timing {},
) -> Gateway<Group, Source> {
  claim every group: Group, source: Source, time: MonotonicTime {
    not result.forwards(group, source, time) and not result.is_checking(group, source, time)
  }

  claim result.is_querier(now) and result.next_tick() == now
  claim result.general_query_due() == now and result.id == id and result.timing == timing
  claim result.election.own_timing == timing and result.election.next_query_timing == timing
  claim result.has_steady_clock(now) and result.watch.told.is_empty()

  Gateway {
    id,
    timing,
    election: Election.new(timing, now),
    interests: Map(),
    unanswered: Map(),
    repeats: Agenda.new(),
    watch: Watch.new(Map(), now),
  }
}

pub fn Gateway.is_querier(self, now: MonotonicTime) -> Bool { @election.is_querier(now) }

// Whether a message that this source sent to this group should be forwarded.
pub fn Gateway.forwards(self, group: Group, source: Source, now: MonotonicTime) -> Bool {
  now < @deadline(group, source)
}

// When forwarding stops, if nothing more is heard. It's in the past for a source that's unwanted.
pub fn Gateway.deadline(self, group: Group, source: Source) -> MonotonicTime {
  deadline_in(@interests, group, source)
}

// All that's forwarded for a group, which is what the gateway needs from upstream.
pub fn Gateway.filter(self, group: Group, now: MonotonicTime) -> Filter<Source> {
  claim every source: Source { result.has(source) == @forwards(group, source, now) }

  lasting_past(@interests, group, Filter.everything(), now)
}

// When the group's filter next shrinks, if nothing more is heard and it isn't empty already.
pub fn Gateway.next_expiry(self, group: Group, now: MonotonicTime) -> MonotonicTime? {
  claim every source: Source {
    if @forwards(group, source, now) {
      result is some(next) and now < next <= @deadline(group, source)
    }
  }

  (try @interests.get(group)).next_deadline(now)
}

// The groups that have anything forwarded, in no particular order.
pub fn Gateway.groups(self, now: MonotonicTime) -> List<Group> {
  @interests.filter_map((group, interest) => {
    if interest.has_ended(now) { none } else { copy group }
  })
}

// Returns what has changed since this was last called, or since the gateway began. Each group that
// differs comes once, in no particular order.
pub fn Gateway.take_changes(edit self, now: MonotonicTime) -> List<Change<Group, Source>> {
  claim feeds.names_groups_once(result)
  claim feeds.add_up_to(result, old @watch.told, @watch.told)
  claim if (old self).has_steady_clock(now) { @has_steady_clock(now) and @has_told_all(now) }
  claim @differs_only_in_watch(old self)

  @watch.take_changes(@interests, now)
}

// When to call `take_changes` next, which may be early but is never late. Ask again after each call
// that edits the gateway.
pub fn Gateway.next_change(self) -> MonotonicTime {
  claim every time: MonotonicTime {
    if @has_steady_clock(time) and time < result { @has_told_all(time) }
  }

  @watch.next_due()
}

// Has its changes go on from what the caller was told by a gateway that it replaces.
internal fn Gateway.inherit(edit self, take told: Feeds<Group, Source>, now: MonotonicTime) {
  @watch = Watch.new(told, now)
}

// Takes in a listener's report. If it drops any sources, the querier returns a check for the caller
// to send, and cuts them off unless somebody answers.
pub fn Gateway.hear_report(
  edit self,
  report: Report<Group, Source>,
  now: MonotonicTime,
) -> Query<Group, Source>? {
  claim every group: Group, source: Source {
    was = (old self).deadline(group, source)
    @deadline(group, source)
      == if group == report.group and report.wanted.has(source) {
        max(was, now + @timing.interest_timeout())
      } else if group == report.group and report.dropped.has(source) and @is_querier(now) {
        min(was, now + @timing.check_timeout())
      } else {
        was
      }
  }

  // No source loses any time without the listeners being asked about it, and given time to answer.
  claim every group: Group, source: Source {
    if @deadline(group, source) < (old self).deadline(group, source) {
      result is some(query)
        and query.asks_about(group, source)
        and @deadline(group, source) >= now + query.response_time() * 2
    }
  }

  // The querier asks about just what's dropped. It leaves out what it's already waiting to hear
  // about, unless the check has an exclude list, which that would make longer.
  claim every group: Group, source: Source {
    is_dropped =
      group == report.group and report.dropped.has(source) and not report.wanted.has(source)
    is_repeated = (old self).is_checking(group, source, now)
      and not (old self).forwards(group, source, now + @timing.check_timeout())
    excludes = result?.check?.sources is some(:exclude(_))
    (result is some(query) and query.asks_about(group, source))
      == (@is_querier(now) and is_dropped and (excludes or not is_repeated))
  }

  // That wait starts with a check, and lasts until an answer or the check's timeout.
  claim every group: Group, source: Source, time: MonotonicTime {
    was = (old self).is_checking(group, source, time)
    @is_checking(group, source, time)
      == if result is some(query) and query.asks_about(group, source) {
        was or time < now + @timing.check_timeout()
      } else {
        was and not (group == report.group and report.wanted.has(source))
      }
  }

  claim if result is some(query) {
    @is_querier(now) and query.check is not none and query.from == @id and query.timing == @timing
  }

  claim every group: Group, source: Source {
    is_renewed = group == report.group and report.wanted.has(source)
    if (old self).has_no_answer(group, source) and not is_renewed { @has_no_answer(group, source) }
  }

  claim if result is some(query) { query.check is some(check) and not check.is_answered }
  claim @id == old @id
    and @election.own_timing == old @election.own_timing
    and @election.defers_until == old @election.defers_until
  claim @timing == if @is_querier(now) { @election.own_timing } else { old @timing }
  claim @election.next_general_query == old @election.next_general_query
  claim @election.next_query_timing == old @election.next_query_timing
  claim @keeps_watch(old self, now)

  @take_over_if_due(now)
  if not report.wanted.is_empty() {
    edit interest = @interests.get_or_insert(report.group, Interest.new())
    interest.extend(report.wanted, now + @timing.interest_timeout())
    @watch.note(report.group, report.wanted, now)
    if edit @unanswered.get(report.group) is some(unanswered) {
      unanswered.shorten(report.wanted, MonotonicTime.distant_past())
    }
  }

  if report.dropped.is_empty() or not @is_querier(now) { return none }
  @start_check(report.group, report.dropped.difference(report.wanted), now)
}

// Only the querier starts a check, so a check and all of its copies have the gateway's own timing.
fn Gateway.start_check(
  edit self,
  group: Group,
  take dropped: Filter<Source>,
  now: MonotonicTime,
) -> Query<Group, Source>? {
  timing = @election.own_timing
  cutoff = now + timing.check_timeout()
  sources = @sources_to_check(group, dropped, now, cutoff)
  if sources.is_empty() { return none }

  // Finding out walks the sources, and only matters at a robustness of 1.
  could_overtake = timing.robustness == 1 and @could_overtake(group, sources, now)
  copies_left = timing.copies_after_first(could_overtake)
  if edit @interests.get(group) is some(interest) {
    interest.shorten(sources, cutoff)
    @watch.note(group, sources, cutoff)
  }

  @unanswered.get_or_insert(group, Interest.new()).extend(sources, cutoff)
  if copies_left > 0 {
    @repeats.add(now + timing.repeat_interval, Repeat { group, sources, cutoff, copies_left })
  }

  Query { from: @id, timing, check: Check { group, sources, is_answered: false } }
}

// A dropped source needs a check unless one is already running that will end it by `cutoff`. That
// goes even for a source that's ending or has ended here, since another gateway may have heard a
// report that this one didn't, or heard it later.
fn Gateway.sources_to_check(
  self,
  group: Group,
  take dropped: Filter<Source>,
  now: MonotonicTime,
  cutoff: MonotonicTime,
) -> Filter<Source> {
  // If the sources that no list names need one, the check has an exclude list. That doesn't leave
  // out the sources whose checks are still running. They'd stay out of step with the rest, and be
  // listed for as long as such departures kept coming.
  if dropped is :exclude(_) {
    is_running = now < unlisted_deadline_in(@unanswered, group)
    if not is_running or cutoff < unlisted_deadline_in(@interests, group) { return dropped }
  }

  running = lasting_past(@unanswered, group, dropped, now)

  // A running check can end after this one if the clock has gone backward.
  outlasting = lasting_past(@interests, group, dropped, cutoff)
  dropped.difference(running).union(outlasting)
}

// Whether a report that has only just renewed a source could reach another gateway after this
// check, and undo it there. If a source is ending or has ended here, its last report can't be
// dated, and so might be one.
fn Gateway.could_overtake(self, group: Group, sources: Filter<Source>, now: MonotonicTime) -> Bool {
  timing = @election.own_timing
  settled = now - timing.overtaking_limit() + timing.interest_timeout()
  dated = lasting_past(@interests, group, sources, now + timing.check_timeout())
  recent = lasting_past(@interests, group, sources, settled)
  not recent.is_empty() or not sources.difference(dated).is_empty()
}

// Takes in another gateway's query. The gateway's own, if the channel echoes them, are ignored.
pub fn Gateway.hear_query(edit self, query: Query<Group, Source>, now: MonotonicTime) {
  claim every time: MonotonicTime {
    @is_querier(time)
      == if query.check is none and query.from < @id {
        time >= now + query.timing.takeover_timeout()
      } else {
        (old self).is_querier(time)
      }
  }

  claim every group: Group, source: Source {
    was = (old self).deadline(group, source)
    is_checked =
      query.check is some(check) and not check.is_answered and query.asks_about(group, source)
    @deadline(group, source)
      == if is_checked and query.from != @id {
        min(was, now + query.timing.check_timeout())
      } else {
        was
      }
  }

  claim @election.next_general_query
    == if query.check is none and query.from < @id {
      @election.defers_until
    } else {
      old @election.next_general_query
    }

  claim @id == old @id
    and @election.own_timing == old @election.own_timing
    and identical(@repeats, old @repeats)
  claim identical(@unanswered, old @unanswered)
  claim @timing == if query.check is none and query.from < @id { query.timing } else { old @timing }
  claim @election.next_query_timing
    == if query.check is none and query.from < @id {
      Timing {
        ..@election.own_timing,
        response_time: min(@election.own_timing.response_time, @timing.response_time),
      }
    } else {
      old @election.next_query_timing
    }

  claim @keeps_watch(old self, now)

  if query.from == @id { return }
  if query.check is some(check) {
    if not check.is_answered and edit @interests.get(check.group) is some(interest) {
      cutoff = now + query.timing.check_timeout()
      interest.shorten(check.sources, cutoff)
      @watch.note(check.group, check.sources, cutoff)
    }

    return
  }

  // Only a general query renews everyone's interest. If a check could put off the takeover too, a
  // querier that died just after one would be replaced too late.
  if query.from < @id {
    @election.defer(query.timing, now)
    @timing = @election.timing
  }
}

// A report may come before the tick that's due, and the gateway is the querier for that too.
fn Gateway.take_over_if_due(edit self, now: MonotonicTime) {
  @election.take_over_if_due(now)
  @timing = @election.timing
}

// When `tick` next has work to do. Ask again after each call that edits the gateway.
pub fn Gateway.next_tick(self) -> MonotonicTime { min(@election.next_due(), @repeats.next_due()) }

// Returns the queries that are due, for the caller to send. It does no harm to call it early.
pub fn Gateway.tick(edit self, now: MonotonicTime) -> List<Query<Group, Source>> {
  // A tick never changes what's forwarded from now on.
  claim every group: Group, source: Source {
    was = (old self).deadline(group, source)
    @deadline(group, source) <= was and if now < was { @deadline(group, source) == was }
  }

  claim every group: Group, source: Source {
    if (old self).has_no_answer(group, source) {
      @has_no_answer(group, source)
        and every query in result { not says_answered(query, group, source) }
    }
  }

  claim every group: Group, source: Source, time: MonotonicTime {
    if @is_checking(group, source, time) { (old self).is_checking(group, source, time) }
  }

  claim every query in result {
    query.from == @id and (query.check is not none or @is_querier(now))
  }

  claim if now >= old @election.next_general_query {
    result.first() is some(query)
      and query.check is none
      and query.timing == old @election.next_query_timing
      and @election.next_query_timing == @election.own_timing
      and now + @election.own_timing.startup_interval() <= @election.next_general_query
      and @election.next_general_query <= now + @election.own_timing.query_interval
  } else {
    @election.next_general_query == old @election.next_general_query
      and @election.next_query_timing == old @election.next_query_timing
  }

  claim @id == old @id
    and @election.own_timing == old @election.own_timing
    and @election.defers_until == old @election.defers_until
  claim @timing == if @is_querier(now) { @election.own_timing } else { old @timing }
  claim @keeps_watch(old self, now)

  @take_over_if_due(now)
  if @election.take_sweep(now) { @free_ended(now) }

  var queries = List<Query<Group, Source>>()
  if @election.take_general_query(now) is some(timing) {
    queries.push(Query { from: @id, timing, check: none })
  }

  @repeat_due_checks(edit queries, now)
  queries
}

fn Gateway.free_ended(edit self, now: MonotonicTime) {
  sweep(edit @interests, now)
  sweep(edit @unanswered, now)
  @watch.sweep(@interests, now)
}

// Adds the copies that are due to `queries`, and plans the ones after them.
fn Gateway.repeat_due_checks(
  edit self,
  edit queries: List<Query<Group, Source>>,
  now: MonotonicTime,
) {
  for repeat in @repeats.take_due(now) {
    queries.append(@repeated_checks(repeat))
    if repeat.copies_left > 1 {
      next = now + @election.own_timing.repeat_interval
      @repeats.add(next, Repeat { ..repeat, copies_left: repeat.copies_left - 1 })
    }
  }
}

// Splits a check into the sources that nobody has answered for yet, and the rest.
fn Gateway.repeated_checks(self, repeat: Repeat<Group, Source>) -> List<Query<Group, Source>> {
  claim every query in result { query.from == @id and query.check is not none }
  claim every query in result {
    every group: Group, source: Source {
      if says_answered(query, group, source) {
        group == repeat.group
          and repeat.sources.has(source)
          and repeat.cutoff < @deadline(group, source)
      }
    }
  }

  answered = lasting_past(@interests, repeat.group, repeat.sources, repeat.cutoff)
  var queries = List<Query<Group, Source>>()
  for (sources, is_answered) in [(repeat.sources.difference(answered), false), (answered, true)] {
    if sources.is_empty() { continue }
    check = Check { group: repeat.group, sources, is_answered }
    queries.push(Query { from: @id, timing: @election.own_timing, check })
  }

  queries
}

fn sweep<Group: Key + Copy + Owned, Source: Key + Copy + Owned>(
  edit interests: Interests<Group, Source>,
  now: MonotonicTime,
) {
  claim every group: Group, source: Source {
    after = interests.get(group)?.deadline(source) else MonotonicTime.distant_past()
    before = (old interests).get(group)?.deadline(source) else MonotonicTime.distant_past()
    after <= before and if now < before { after == before }
  }

  for _, edit interest in interests { interest.forget_ended(now) }
  interests.retain((_, interest) => not interest.has_ended(now))
}

pub spec fn Gateway.general_query_due(self) -> MonotonicTime { @election.next_general_query }

// The caller's clock hasn't gone backward, as far as the changes are concerned: none from `now` on
// can be missed. A new gateway has this, and keeps it through all calls whose times are in order.
pub spec fn Gateway.has_steady_clock(self, now: MonotonicTime) -> Bool {
  @watch.follows(@interests, now)
}

// The changes that have been collected add up to just what's forwarded.
pub spec fn Gateway.has_told_all(self, now: MonotonicTime) -> Bool {
  every group: Group, source: Source {
    feeds.has(@watch.told, group, source) == @forwards(group, source, now)
  }
}

pub spec fn Gateway.differs_only_in_watch(self, before: Gateway<Group, Source>) -> Bool {
  identical(self, Gateway { ..before, watch: @watch })
}

pub spec fn Gateway.keeps_watch(self, before: Gateway<Group, Source>, now: MonotonicTime) -> Bool {
  identical(@watch.told, before.watch.told)
    and if before.has_steady_clock(now) { @has_steady_clock(now) }
}

// One of its own checks is running for this source, and no report has wanted it since that began.
pub spec fn Gateway.is_checking(self, group: Group, source: Source, time: MonotonicTime) -> Bool {
  time < (@unanswered.get(group)?.deadline(source) else MonotonicTime.distant_past())
}

// No check that has copies left has had an answer for this source.
pub spec fn Gateway.has_no_answer(self, group: Group, source: Source) -> Bool {
  every entry in @repeats.waiting() {
    if entry.item.group == group and entry.item.sources.has(source) {
      @deadline(group, source) <= entry.item.cutoff
    }
  }
}

pub spec fn says_answered<Group: Key + Copy + Owned, Source: Key + Copy + Owned>(
  query: Query<Group, Source>,
  group: Group,
  source: Source,
) -> Bool {
  query.check is some(check) and check.is_answered and query.asks_about(group, source)
}
