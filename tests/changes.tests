// Keeps a table from a gateway's changes, and compares it with what polling the gateway gives.

import listening { Check, Filter, Gateway, Query, Report, Timing }
import random
import ../helpers { at, random_filter }

const group_count = 3

// The sources that a list may name.
const named = [0, 1, 2, 3]

// Whole seconds, so that events often fall on a deadline.
const timing = Timing { query_interval: 5s, response_time: 1s }

fn polled(gateway: Gateway<Int, Int>, now: MonotonicTime) -> List<Filter<Int>> {
  List.filled_by(group_count, group => gateway.filter(group, now))
}

test "a table that applies every change agrees with what's forwarded" (seed: u32) {
  var rng = random.new(seed), now = at(0s)
  var gateway = Gateway<Int, Int>.new(5, now, timing), never_asked = copy gateway
  var filters = List.filled(group_count, Filter<Int>.nothing())
  collects = [0.03, 0.3, 1.0][rng.below(3)]
  for _ in 0..200 {
    now += [0s, 0s, 1s, 1s, 2s, 9s][rng.below(6)]
    group = rng.below(group_count)
    match rng.below(4) {
      0 => expect gateway.tick(now) == never_asked.tick(now)
      1 => {
        check = Check {
          group,
          sources: random_filter(edit rng, named),
          is_answered: rng.chance(0.2),
        }

        query = Query { from: 4, timing, check: if rng.chance(0.2) { none } else { check } }
        gateway.hear_query(query, now)
        never_asked.hear_query(query, now)
      }
      else => {
        report = Report {
          group,
          wanted: random_filter(edit rng, named),
          dropped: random_filter(edit rng, named),
        }

        expect gateway.hear_report(report, now) == never_asked.hear_report(report, now)
      }
    }

    forwarded = polled(never_asked, now)
    if now < gateway.next_change() { expect filters == forwarded }
    if not rng.chance(collects) { continue }

    for change in gateway.take_changes(now) {
      edit filter = filters[change.group]
      expect filter != forwarded[change.group]
      expect change.started == forwarded[change.group].difference(filter)
      expect change.stopped == filter.difference(forwarded[change.group])
      filter.update(change.started, change.stopped)
    }

    expect filters == forwarded and now < gateway.next_change()
  }
}
