// One run of each law, to show that what it requires can be met.

import ../filter { Filter }
import ../helpers { at }
import ../timing { Timing, draws }

fn wanting(take filter: Filter<Int>) -> Listener<Int, Int> {
  var listener = Listener<Int, Int>.new()
  _ = listener.listen(7, filter, at(0s))
  listener
}

fn joining() -> Report<Int, Int> {
  Report { group: 7, wanted: Filter.everything(), dropped: Filter.nothing() }
}

test "a departure spares the listener that stays" {
  var gateway = Gateway<Int, Int>.new(1, at(0s)), stayer = wanting(Filter.only([1]))
  _ = gateway.hear_report(joining(), at(0s))
  departure = Report { group: 7, wanted: Filter<Int>.nothing(), dropped: Filter.everything() }
  expect departure_spares_the_others(
    edit gateway,
    edit stayer,
    departure,
    7,
    1,
    at(5s),
    100ms,
    draws - 1,
  )
  expect gateway.filter(7, at(7s)) == Filter.only([1])
}

test "a source that one listener excludes and another wants isn't blocked" {
  var gateway = Gateway<Int, Int>.new(1, at(0s))
  listeners = [wanting(Filter.only([1])), wanting(Filter.all_but([1, 2]))]
  no_wanted_source_is_blocked(edit gateway, listeners, 7, 1, at(0s), at(10s), 0)
  expect gateway.filter(7, at(10s)) == Filter.all_but([2])
}

test "an answer comes before the next query, though the response time is nearly the interval" {
  timing = Timing { query_interval: 10s, response_time: 9.95s }
  var gateway = Gateway<Int, Int>.new(1, at(0s), timing), listener = Listener<Int, Int>.new()
  answer_comes_before_the_next_query(edit gateway, edit listener, at(0s), 400ms, 100ms, draws - 1)
  expect listener.next_tick() + 100ms < gateway.next_tick()
}

test "a rejoin restores a feed at a gateway that never heard of it" {
  var gateway = Gateway<Int, Int>.new(1, at(0s)), listener = wanting(Filter.all_but([2]))
  expect rejoin_restores_every_feed(edit gateway, edit listener, at(50s), at(50.1s)).is_empty()
  expect gateway.filter(7, at(50.1s)) == Filter.all_but([2])
    and gateway.deadline(7, 1) == at(320.1s)
}

test "interest outlasts a tick, and its filter holds until it ends" {
  var gateway = Gateway<Int, Int>.new(1, at(0s))
  interest_ends_on_time(edit gateway, joining(), 1, at(0s), [(at(200s), Event.tick)], at(269s))
  expect gateway.deadline(7, 1) == at(270s)
  expect filter_holds_until_it_expires(gateway, 7, 1, at(200s), at(269s))
}

test "the last departure ends the feed, though the next tick is very late" {
  var gateway = Gateway<Int, Int>.new(1, at(0s))
  _ = gateway.hear_report(joining(), at(0s))
  departure = Report { group: 7, wanted: Filter<Int>.nothing(), dropped: Filter.only([1]) }
  other = Report { group: 7, wanted: Filter.only([2]), dropped: Filter<Int>.nothing() }
  events = [(at(200s), Event.report(other)), (at(280s), Event.tick)]
  sent = last_departure_ends_the_feed(edit gateway, departure, 1, at(10s), events)
  expect sent.filter_map(query => query.check?.is_answered) == [false]
}

test "a departure is checked, though the source was about to time out" {
  var gateway = Gateway<Int, Int>.new(1, at(0s))
  departure = Report { group: 7, wanted: Filter<Int>.nothing(), dropped: Filter.only([1]) }
  events = [(at(200s), Event.tick)]
  query =
    first_departure_is_checked(edit gateway, joining(), 1, at(0s), events, departure, at(269s))
  expect query?.check?.sources == Filter.only([1])
}

test "a departure ends the feed at another gateway" {
  var querier = Gateway<Int, Int>.new(1, at(0s)), other = Gateway<Int, Int>.new(2, at(0s))
  _ = other.hear_report(joining(), at(0s))
  departure = Report { group: 7, wanted: Filter<Int>.nothing(), dropped: Filter.only([1]) }
  departure_ends_the_feed_elsewhere(edit querier, edit other, departure, 1, at(10s), at(10.2s))
  expect other.deadline(7, 1) == at(12.2s) and other.filter(7, at(13s)) == Filter.all_but([1])
}
