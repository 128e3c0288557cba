// When the last listener leaves, the feed has to end at every gateway, whatever the querier knew.

import listening { Check, Filter, Gateway, Listener, Query, Report, draws }
import ../helpers { at }

const group = 7
const source = 1

fn send(
  report: Report<Int, Int>,
  edit querier: Gateway<Int, Int>,
  edit second: Gateway<Int, Int>,
  now: MonotonicTime,
) {
  expect second.hear_report(report, now) is none
  if querier.hear_report(report, now) is some(check) { second.hear_query(check, now) }
}

test "a feed ends if its listener leaves before it has answered a new querier" {
  var second = Gateway<Int, Int>.new(2, at(0s)), listener = Listener<Int, Int>.new()
  filter = each(Filter.only([source]), Filter.everything())
  _ = second.hear_report(listener.listen(group, filter, at(0s)) else panic("no change"), at(0s))

  var querier = Gateway<Int, Int>.new(1, at(10s))
  for query in querier.tick(at(10s)) {
    second.hear_query(query, at(10s))
    listener.hear_query(query, at(10s), draws / 2)
  }

  send(listener.leave(group, at(11s)) else panic("no change"), edit querier, edit second, at(11s))
  expect second.forwards(group, source, at(13s - 1us))
  expect not second.forwards(group, source, at(13s))
}

test "a feed ends if only the querier missed its listener's join" {
  var querier = Gateway<Int, Int>.new(1, at(0s)), second = Gateway<Int, Int>.new(2, at(0s))
  for query in querier.tick(at(0s)) { second.hear_query(query, at(0s)) }

  var listener = Listener<Int, Int>.new()
  join = listener.listen(group, Filter.only([source]), at(10s)) else panic("no change")
  _ = second.hear_report(join, at(10s))

  departure = listener.leave(group, at(10.5s)) else panic("no change")
  send(departure, edit querier, edit second, at(10.5s))
  expect not second.forwards(group, source, at(12.5s))
}

test "a feed ends though the querier is counting down on a check that the others heard answered" {
  var querier = Gateway<Int, Int>.new(1, at(0s)), second = Gateway<Int, Int>.new(2, at(0s))
  for query in querier.tick(at(0s)) { second.hear_query(query, at(0s)) }

  // A third gateway has just started, so it's asking too. Its check crosses a join.
  var listener = Listener<Int, Int>.new()
  check = Check { group, sources: Filter.only([source]), is_answered: false }
  crossing = Query { from: 3, timing: querier.timing, check }
  join = listener.listen(group, Filter.only([source]), at(10s)) else panic("no change")
  _ = querier.hear_report(join, at(10s))
  second.hear_query(crossing, at(10s))
  querier.hear_query(crossing, at(10.1s))
  _ = second.hear_report(join, at(10.1s))

  departure = listener.leave(group, at(10.2s)) else panic("no change")
  send(departure, edit querier, edit second, at(10.2s))
  expect not second.forwards(group, source, at(12.2s))
}
