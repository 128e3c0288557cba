// The rules that take several calls, on both sides, to state. This file is only here for its
// proofs, and the package's users can't import it. wanted_source.stet follows a source over time.

import ../gateway { Gateway, says_answered }
import ../listener { Listener, asks_for }
import ../message { Query, Report }
import ../timing { Draw }

// Somebody leaves, and `stayer` still wants the source. Either the source loses no time, or it's
// still forwarded when the slowest answer arrives, and that answer renews it in full.
pub fn departure_spares_the_others(
  edit gateway: Gateway<Int, Int>,
  edit stayer: Listener<Int, Int>,
  departure: Report<Int, Int>,
  group: Int,
  source: Int,
  now: MonotonicTime,
  latency: Duration,
  draw: Draw,
) -> Bool {
  require stayer.wants(group, source)
  require 0s <= latency and latency * 4 < gateway.election.own_timing.repeat_interval

  claim result

  before = gateway.deadline(group, source)
  check = gateway.hear_report(departure, now)
  if gateway.deadline(group, source) >= before { return true }

  query = check else return false
  stayer.hear_query(query, now + latency, draw)
  answered = now + latency + query.response_time()
  arrives = answered + latency
  if not gateway.forwards(group, source, arrives) { return false }

  deliver(edit gateway, stayer.tick(answered), group, source, arrives)
  gateway.deadline(group, source) >= arrives + gateway.timing.interest_timeout()
}

// Reports that don't drop a source cost it no time, and one that wants it renews it.
fn deliver(
  edit gateway: Gateway<Int, Int>,
  reports: [Report<Int, Int>],
  group: Int,
  source: Int,
  now: MonotonicTime,
) {
  proved require every report in reports { report.group != group or not report.dropped.has(source) }

  claim if old gateway.timing == old gateway.election.own_timing {
    gateway.timing == old gateway.timing
  }

  claim if asks_for(reports, group, source) {
    gateway.deadline(group, source)
      >= now + (old gateway).election.timing_at(now).interest_timeout()
  }

  for at, report in reports {
    invariant gateway.election.timing_at(now) == (old gateway).election.timing_at(now)
    invariant if asks_for(reports[..at], group, source) {
      gateway.deadline(group, source)
        >= now + (old gateway).election.timing_at(now).interest_timeout()
    }

    _ = gateway.hear_report(report, now)
  }
}

// Once the listeners' answers to a general query are in, a source that any of them wants isn't
// blocked, whatever the others exclude or drop, and whatever the gateway believed before.
pub fn no_wanted_source_is_blocked(
  edit gateway: Gateway<Int, Int>,
  listeners: [Listener<Int, Int>],
  group: Int,
  source: Int,
  asked: MonotonicTime,
  now: MonotonicTime,
  draw: Draw,
) {
  require asked + gateway.timing.response_time <= now < MonotonicTime.distant_future()

  claim if any listener in listeners { listener.wants(group, source) } {
    gateway.forwards(group, source, now)
  }

  query = Query<Int, Int> { from: gateway.id, timing: gateway.timing, check: none }
  for index, original in listeners {
    invariant if any listener in listeners[..index] { listener.wants(group, source) } {
      gateway.forwards(group, source, now)
    }

    var listener = copy original
    listener.hear_query(query, asked, draw)
    spec was_forwarded = gateway.forwards(group, source, now)
    answers = listener.tick(now)
    for at, answer in answers {
      invariant if was_forwarded or asks_for(answers[..at], group, source) {
        gateway.forwards(group, source, now)
      }

      _ = gateway.hear_report(answer, now)
    }
  }
}

// The querier sends a general query. The listener answers before the next one is even sent, so no
// two of them share a report, and each lost message costs at most one round. The query's delay and
// the listener's lateness may use up all that's allowed for a round trip.
pub fn answer_comes_before_the_next_query(
  edit gateway: Gateway<Int, Int>,
  edit listener: Listener<Int, Int>,
  asked: MonotonicTime,
  delay: Duration,
  lateness: Duration,
  draw: Draw,
) {
  spec timing = old gateway.election.next_query_timing

  proved require gateway.general_query_due() <= asked
  require asked + gateway.election.own_timing.query_interval < MonotonicTime.distant_future()
  require 0s <= delay and 0s <= lateness

  claim if delay + lateness <= min(timing.repeat_interval, timing.response_time) / 2 {
    every group: Int, source: Int {
      listener.will_answer(group, source, gateway.general_query_due() - lateness - 1us)
    }
  }

  listener.hear_query(gateway.tick(asked)[0], asked + delay, draw)
}

// A listener rejoins, and a gateway in any state hears its reports. All that the listener wants is
// then forwarded for a whole timeout. Nothing else starts, and nothing loses time or is checked.
pub fn rejoin_restores_every_feed(
  edit gateway: Gateway<Int, Int>,
  edit listener: Listener<Int, Int>,
  sent: MonotonicTime,
  heard: MonotonicTime,
) -> List<Query<Int, Int>> {
  spec timeout = heard + (old gateway).election.timing_at(heard).interest_timeout()

  claim result.is_empty()
  claim every group: Int, source: Int {
    was = (old gateway).deadline(group, source)
    gateway.deadline(group, source)
      == if (old listener).wants(group, source) { max(was, timeout) } else { was }
  }

  var checks = List<Query<Int, Int>>()
  reports = listener.rejoin(sent)
  for at, report in reports {
    invariant gateway.election.timing_at(heard) == (old gateway).election.timing_at(heard)
      and checks.is_empty()
    invariant every group: Int, source: Int {
      was = (old gateway).deadline(group, source)
      gateway.deadline(group, source)
        == if asks_for(reports[..at], group, source) { max(was, timeout) } else { was }
    }

    if gateway.hear_report(report, heard) is some(check) { checks.push(check) }
  }

  checks
}

pub type Event = report(Report<Int, Int>) | query(Query<Int, Int>) | tick

// Whether the event renews the source, or starts to cut it off.
spec fn concerns(event: Event, group: Int, source: Int) -> Bool {
  match event {
    :report(report) =>
      report.group == group and (report.wanted.has(source) or report.dropped.has(source))
    :query(query) => query.check is not none and query.asks_about(group, source)
    :tick => false
  }
}

// A source is reported once, and never spoken of again. It's forwarded up to its timeout and not a
// microsecond longer, whatever else happens up to `now`, and however often the gateway is ticked.
pub fn interest_ends_on_time(
  edit gateway: Gateway<Int, Int>,
  report: Report<Int, Int>,
  source: Int,
  heard: MonotonicTime,
  events: [(MonotonicTime, Event)],
  now: MonotonicTime,
) {
  spec timeout = heard + (old gateway).election.timing_at(heard).interest_timeout()

  require report.wanted.has(source)
  proved require gateway.deadline(report.group, source)
    <= heard + gateway.election.timing_at(heard).interest_timeout()
  proved require every entry in events {
    entry.0 <= now and not concerns(entry.1, report.group, source)
  }

  claim gateway.forwards(report.group, source, now) == (now < timeout)

  _ = gateway.hear_report(report, heard)
  for (time, event) in events {
    match event {
      :report(other) => _ = gateway.hear_report(other, time)
      :query(query) => gateway.hear_query(query, time)
      :tick => _ = gateway.tick(time)
    }
  }
}

// The last listener leaves, so no later report wants the source. Whatever else happens, and however
// late the ticks are, the querier cuts it off within the check's timeout, and never tells the other
// gateways that somebody has answered. Returns the queries that its ticks sent.
pub fn last_departure_ends_the_feed(
  edit gateway: Gateway<Int, Int>,
  departure: Report<Int, Int>,
  source: Int,
  heard: MonotonicTime,
  events: [(MonotonicTime, Event)],
) -> List<Query<Int, Int>> {
  spec group = departure.group
  spec cutoff = heard + old gateway.election.own_timing.check_timeout()

  require gateway.is_querier(heard)
  require departure.dropped.has(source) and not departure.wanted.has(source)
  proved require every entry in events {
    not (entry.1 is :report(report)
      and report.group == departure.group
      and report.wanted.has(source))
  }

  claim not gateway.forwards(group, source, cutoff)

  // An earlier check that really was answered may still have copies to send.
  claim if (old gateway).has_no_answer(group, source) {
    every query in result { not says_answered(query, group, source) }
  }

  var sent = List<Query<Int, Int>>()
  _ = gateway.hear_report(departure, heard)
  for (time, event) in events {
    // Only a report that wants the source could move its deadline later.
    invariant gateway.deadline(group, source) <= cutoff
    invariant if (old gateway).has_no_answer(group, source) {
      gateway.has_no_answer(group, source)
        and every query in sent { not says_answered(query, group, source) }
    }

    match event {
      :report(other) => _ = gateway.hear_report(other, time)
      :query(query) => gateway.hear_query(query, time)
      :tick => sent.append(gateway.tick(time))
    }
  }

  sent
}

// The querier hears that a source is wanted, and then anything but a report that drops it. However
// long that takes, and whatever other gateways ask, the next departure starts a check.
pub fn first_departure_is_checked(
  edit gateway: Gateway<Int, Int>,
  report: Report<Int, Int>,
  source: Int,
  heard: MonotonicTime,
  events: [(MonotonicTime, Event)],
  departure: Report<Int, Int>,
  left: MonotonicTime,
) -> Query<Int, Int>? {
  require report.wanted.has(source) and departure.group == report.group
  require departure.dropped.has(source) and not departure.wanted.has(source)
  proved require every entry in events {
    not (entry.1 is :report(other) and other.group == report.group and other.dropped.has(source))
  }

  claim if gateway.is_querier(left) {
    result is some(query) and query.asks_about(report.group, source)
  }

  _ = gateway.hear_report(report, heard)
  for (time, event) in events {
    invariant not gateway.is_checking(report.group, source, left)

    match event {
      :report(other) => _ = gateway.hear_report(other, time)
      :query(query) => gateway.hear_query(query, time)
      :tick => _ = gateway.tick(time)
    }
  }

  gateway.hear_report(departure, left)
}

// Another gateway hears whatever check a departure starts. Whatever either of them knew before, the
// feed ends there too, unless the querier's own check for it is already running and unanswered.
pub fn departure_ends_the_feed_elsewhere(
  edit querier: Gateway<Int, Int>,
  edit other: Gateway<Int, Int>,
  departure: Report<Int, Int>,
  source: Int,
  heard: MonotonicTime,
  check_heard: MonotonicTime,
) {
  spec group = departure.group
  spec timeout = old querier.election.own_timing.check_timeout()

  require querier.is_querier(heard) and other.id != querier.id
  require departure.dropped.has(source) and not departure.wanted.has(source)

  claim (old querier).is_checking(group, source, heard)
    or not other.forwards(group, source, check_heard + timeout)

  if querier.hear_report(departure, heard) is some(check) { other.hear_query(check, check_heard) }
}

// A caller that copies a group's filter, and sleeps until its next expiry, never has a stale copy.
pub fn filter_holds_until_it_expires(
  gateway: Gateway<Int, Int>,
  group: Int,
  source: Int,
  now: MonotonicTime,
  later: MonotonicTime,
) -> Bool {
  require now <= later

  claim result

  if gateway.next_expiry(group, now) is some(expiry) and expiry <= later { return true }
  gateway.filter(group, now).has(source) == gateway.forwards(group, source, later)
}
