// One run of the proof, to show that what it requires can be met.

import ../filter { Filter }
import ../helpers { at }

test "a table follows a feed from its start to its timeout" {
  var follower = Follower.new(5, at(0s), Timing {})
  follower.hear_query(Query { from: 4, timing: Timing {}, check: none })
  follower.hear_report(Report { group: 7, wanted: Filter.only([1]), dropped: Filter.nothing() })
  follower.collect()
  expect follower.kept.get(7) == Filter.only([1])
  follower.wait_until(at(270s))
  follower.tick()
  follower.collect()
  expect follower.kept.is_empty()
}
