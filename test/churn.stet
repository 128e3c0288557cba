// Everything is dropped once a second for a million seconds, while a viewer switches to a new
// source every five. If the sources that have ended cost anything, it would go far past its limits.

import listening { Filter, Gateway, Outgoing, Query, Relay, Report }
import ./stopwatch { timed }

const start = MonotonicTime.distant_past() + 1000h
const seconds = 1_000_000
const group = 0

fn churn(hear: fn(Report<Int, Int>, MonotonicTime)) {
  for second in 1..=seconds {
    (now, wanted) = (start + second * 1s, Filter.only([second / 5]))
    hear(Report { group, wanted: Filter.nothing(), dropped: Filter.everything() }, now)
    if second % 5 == 0 {
      hear(Report { group, wanted, dropped: Filter.only([second / 5 - 1]) }, now + 0.1s)
    }

    hear(Report { group, wanted, dropped: Filter.nothing() }, now + 0.4s)
  }
}

fn require_short(query: Query<Int, Int>) {
  check = query.check else return
  match check.sources {
    :include(listed) | :exclude(listed) => if listed.size > 10 { panic("a check has grown") }
  }
}

fn through_a_gateway() {
  var gateway = Gateway<Int, Int>.new(1, start)
  churn((report, now) => {
    while gateway.next_tick() <= now {
      for query in gateway.tick(gateway.next_tick()) { require_short(query) }
    }

    if gateway.hear_report(report, now) is some(query) { require_short(query) }
  })
}

fn require_all_short(sent: [Outgoing<Int, Int, Int>]) {
  for message in sent {
    if message is :downstream(_, query) { require_short(query) }
  }
}

fn through_a_relay() {
  var relay = Relay<Int, Int, Int>.new()
  relay.add_channel(0, 1, start) catch _ { panic("it's the first channel") }
  churn((report, now) => {
    while relay.next_tick() <= now { require_all_short(relay.tick(relay.next_tick())) }
    require_all_short(relay.hear_report(0, report, now))
  })
}

fn main() {
  timed("a gateway for {seconds} seconds", 20s, through_a_gateway)
  timed("a relay for {seconds} seconds", 20s, through_a_relay)
}
