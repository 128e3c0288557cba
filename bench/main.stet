// Times the package on many groups, on long lists, and on many departures at once.

import listening { Check, Filter, Gateway, Listener, Query, Report, Timing }

const count = 1_000_000

fn timed(what: Str, work: fn()) {
  start = Clock.monotonic()
  work()
  Console.print("{what.pad_end(44)}{(Clock.monotonic() - start).micros() * 1000 / count} ns each")
}

fn many_groups(now: MonotonicTime) {
  var gateway = Gateway<Int, Int>.new(1, now)
  var leaver = Listener<Int, Int>.new()
  var stayer = Listener<Int, Int>.new()
  timed(
    "join a group",
    () => for group in 0..count {
      _ = stayer.listen(group, Filter.only([1]), now)
      if leaver.listen(group, Filter.all_but([2]), now) is some(report) {
        _ = gateway.hear_report(report, now)
      }
    },
  )

  var forwarded = 0
  timed(
    "decide on a message",
    () => for n in 0..count {
      if gateway.forwards(n * 7919 % count, n % 4, now) { forwarded += 1 }
    },
  )

  timed(
    "leave a group, with its check and answer",
    () => for group in 0..count {
      report = leaver.leave(group, now) else panic("it had joined")
      stayer.hear_query(gateway.hear_report(report, now) else panic("it was forwarded"), now, 0)
      for answer in stayer.tick(now + 500ms) { _ = gateway.hear_report(answer, now) }
    },
  )

  timed("repeat a check", () => { _ = gateway.tick(now + 1s) })
  if forwarded != count / 4 * 3 or gateway.groups(now + 2s).size != count {
    panic("a feed was lost")
  }

  timed("free a group", () => { _ = gateway.tick(now + 1h) })
}

fn check_on(take sources: Filter<Int>) -> Query<Int, Int> {
  Query { from: 1, timing: Timing {}, check: Check { group: 0, sources, is_answered: false } }
}

fn many_sources(now: MonotonicTime) {
  var gateway = Gateway<Int, Int>.new(1, now), stayer = Listener<Int, Int>.new()
  timed("list a source", () => {
    report =
      stayer.listen(0, Filter.only(List.filled_by(count, n => n)), now) else panic("it's new")
    _ = gateway.hear_report(report, now)
  })

  timed(
    "drop one source of a long list",
    () => for source in 0..count {
      report = Report { group: 0, wanted: Filter<Int>.nothing(), dropped: Filter.only([source]) }
      stayer.hear_query(gateway.hear_report(report, now) else panic("it was forwarded"), now, 0)
    },
  )

  timed(
    "answer for a source",
    () => for answer in stayer.tick(now + 500ms) { _ = gateway.hear_report(answer, now) },
  )
  if not gateway.forwards(0, count - 1, now + 2s) { panic("a feed was lost") }

  var idle = Listener<Int, Int>.new()
  idle.hear_query(check_on(Filter.all_but(List.filled_by(count, n => n))), now, 0)
  timed(
    "hear a check, after one with a long list",
    () => for source in 0..count { idle.hear_query(check_on(Filter.only([source])), now, 0) },
  )

  // Each of these reports names one source, and covers all the rest.
  timed(
    "exclude one source, beside a long list",
    () => for n in 0..count {
      report = Report { group: 0, wanted: Filter.all_but([n]), dropped: Filter<Int>.nothing() }
      _ = gateway.hear_report(report, now + n * 1us)
    },
  )
}

fn main() {
  many_groups(Clock.monotonic())
  many_sources(Clock.monotonic())
}
