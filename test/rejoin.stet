// Rejoins with many groups, and many times with one. If a rejoin cost more than what's wanted, it
// would go far past its time limit.

import listening { Filter, Listener, Outgoing, Relay, Report, Timing }
import ./stopwatch { timed }

const start = MonotonicTime.distant_past() + 1000h
const count = 100_000
const channel_count = 1000
const time_limit = 5s

fn join(group: Int) -> Report<Int, Int> {
  Report { group, wanted: Filter.only([1]), dropped: Filter.nothing() }
}

fn expect_joins(reports: [Report<Int, Int>], group_count: Int) {
  if reports.sorted_by(report => report.group) != List.filled_by(group_count, join) {
    panic("the reports were wrong")
  }
}

fn upstream_reports(sent: [Outgoing<Int, Int, Int>]) -> List<Report<Int, Int>> {
  sent.map(message => {
    :upstream(report) = message else panic("a query was sent")
    report
  })
}

fn listener_with_many_groups() {
  var listener = Listener<Int, Int>.new()
  for group in 0..count { _ = listener.listen(group, Filter.only([1]), start + 1s) }
  _ = listener.tick(start + 2s)
  timed("a listener with {count} groups", time_limit, () => {
    expect_joins(listener.rejoin(start + 50s), count)
    expect_joins(listener.tick(start + 51s), count)
  })
}

// All of the copies are owed at once.
fn listener_with_many_rejoins() {
  var listener = Listener<Int, Int>.new()
  _ = listener.listen(0, Filter.only([1]), start + 1s)
  _ = listener.tick(start + 2s)
  timed("a listener with one group, {count} times", time_limit, () => {
    for _ in 0..count { expect_joins(listener.rejoin(start + 50s), 1) }
    if listener.tick(start + 51s).size != count { panic("a copy was lost") }
  })
}

fn new_relay(timing: Timing = Timing {}) -> Relay<Int, Int, Int> {
  var relay = Relay<Int, Int, Int>.new(timing)
  for channel in 0..channel_count { relay.add_channel(channel, 5, start) }
  _ = relay.tick(start)
  relay
}

fn wait_until(edit relay: Relay<Int, Int, Int>, end: MonotonicTime) {
  while relay.next_tick() <= end { _ = relay.tick(relay.next_tick()) }
}

fn relay_with_many_groups() {
  var relay = new_relay()
  for group in 0..count {
    _ = relay.hear_report(group % channel_count, join(group), start + 1s)
  }

  wait_until(edit relay, start + 50s)
  timed("a relay with {count} groups", time_limit, () => {
    expect_joins(upstream_reports(relay.rejoin(start + 50s)), count)
    expect_joins(upstream_reports(relay.tick(start + 51s)), count)
  })
}

// It once wanted many groups, and many sources of the one that's left.
fn relay_with_many_rejoins() {
  var relay = new_relay(Timing { repeat_interval: 1us })
  for group in 0..count {
    _ = relay.hear_report(group % channel_count, join(group), start + 1s)
  }

  crowd = Report { ..join(0), wanted: Filter.only(List.filled_by(count * 10, source => source)) }
  _ = relay.hear_report(0, crowd, start + 1s)
  wait_until(edit relay, start + 200s)
  _ = relay.hear_report(0, join(0), start + 200s)
  wait_until(edit relay, start + 300s)
  timed("a relay with one group, {count} times", time_limit, () => {
    for index in 0..count {
      now = start + 300s + index * 1us
      expect_joins(upstream_reports(relay.rejoin(now)), 1)
      expect_joins(upstream_reports(relay.tick(now + 1us)), 1)
    }
  })
}

fn main() {
  listener_with_many_groups()
  listener_with_many_rejoins()
  relay_with_many_groups()
  relay_with_many_rejoins()
}
