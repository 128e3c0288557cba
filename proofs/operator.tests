// One run of the proof, to show that what it requires can be met.

import ../filter { Filter }
import ../helpers { at }

test "a feed is relayed until one channel times out and the other is removed" {
  var operator = Operator.new(Timing {}, at(0s))
  join = Report { group: 7, wanted: Filter.only([1]), dropped: Filter<Int>.nothing() }
  query = Query<Int, Int> { from: 4, timing: Timing {}, check: none }
  for channel in [1, 2] {
    operator.add_channel(channel, 5, Timing {})
    operator.hear_query(channel, query)
    _ = operator.hear_report(channel, join)
    operator.wait_until(at(channel * 150s))
  }

  operator.hear_upstream_query(query, 0)
  _ = operator.tick()
  operator.collect()
  expect operator.kept.keys() == [(2, 7)] and operator.relay.listener().wants(7, 1)
  expect operator.rejoin() == [:upstream(join)]
  _ = operator.remove_channel(2)
  operator.collect()
  expect operator.kept.is_empty() and not operator.relay.listener().wants(7, 1)
}
