// The proof would be empty if time couldn't pass, as when a node asked for ticks without end, or if
// the limits could never be met. These runs show that neither is so.

import ../helpers { at }
import ../message { Check }
import ../timing { draws }

const start = at(longest_timeout * 10)
const slowest = Limits { latency: 250ms - 1us, lateness: 0s }

expect slowest.suit(Timing {}) and Limits { latency: 200ms, lateness: 99ms }.suit(Timing {})
expect not Limits { latency: 250ms, lateness: 0s }.suit(Timing {})

// Reports, and queries for the listener, arrive at once. The gateway hears queries at the last
// moment.
fn Channel.run_for(edit self, duration: Duration, draw: Draw) {
  end = @now + duration
  while @now < end {
    @tick_gateway()
    while not @queries_to_listener.is_empty() { @deliver_to_listener(0, draw) }
    @tick_listener()
    while not @reports_to_gateway.is_empty() { @deliver_report(0) }

    var next = min(end, min(@gateway.next_tick(), @listener.next_tick()))
    if @queries_to_gateway.first() is some(sent) { next = min(next, sent.at + @limits.latency) }
    expect next > @now
    @wait_until(next)
    while @queries_to_gateway.first() is some(sent) and sent.at + @limits.latency == @now {
      @deliver_query_to_gateway(0)
    }

    expect @now <= @informed or @gateway.forwards(@group, @source, @now)
  }
}

test "a source outlasts another gateway's checks, its death, a departure and a restart" {
  timing = Timing { robustness: each(1, 2) }
  draw = each(0, draws - 1)
  var channel = Channel.new(7, 1, slowest, 5, timing, Timing {}, start)
  channel.listen(7, Filter.only([1]))
  expect channel.informed == start + slowest.latency
  channel.run_for(10s, draw)

  channel.another_gateway_sends(Query { from: 4, timing, check: none })
  for _ in 0..3 {
    channel.run_for(100ms, draw)
    check = Check<Int, Int> { group: 7, sources: Filter.everything(), is_answered: false }
    channel.another_gateway_sends(Query { from: 4, timing, check })
  }

  channel.run_for(10s, draw)
  expect not channel.gateway.is_querier(channel.now)
  channel.run_for(1h, draw)
  expect channel.gateway.is_querier(channel.now)

  departure = Report { group: 7, wanted: Filter<Int>.nothing(), dropped: Filter.everything() }
  channel.hear_another_listener(departure)
  expect channel.queries_to_listener.size == 1
  channel.run_for(10s, draw)
  expect channel.informed == start + slowest.latency

  channel.restart_gateway()
  expect channel.informed == channel.now + 10s + slowest.latency * 2
  channel.run_for(1h, draw)
}

test "a source outlasts a rejoin, and comes back at a spare gateway that won't ask for minutes" {
  var channel = Channel.new(7, 1, slowest, 5, Timing {}, Timing {}, start)
  channel.listen(7, Filter.only([1]))
  channel.run_for(10s, 0)
  channel.rejoin()
  channel.run_for(10s, 0)
  expect channel.informed == start + slowest.latency

  var spare = Gateway<Int, Int>.new(6, channel.now)
  spare.hear_query(Query { from: 4, timing: Timing {}, check: none }, channel.now)
  channel.reconnect(spare, channel.listener)
  expect channel.informed == channel.now + slowest.latency
  channel.run_for(1h, each(0, draws - 1))
}

test "a source outlasts a takeover by a gateway that goes back to another timing" {
  var channel = Channel.new(7, 1, slowest, 5, Timing {}, Timing {}, start)
  channel.listen(7, Filter.only([1]))
  timing = each(
    Timing { query_interval: 20s, response_time: 2s },
    Timing { query_interval: 10m, response_time: 1m },
  )
  query = Query<Int, Int> { from: 4, timing, check: none }
  var gateway = copy channel.gateway
  gateway.hear_query(query, start)
  channel.reconnect(gateway, channel.listener)
  channel.another_gateway_sends(query)
  channel.run_for(10s, 0)
  expect channel.gateway.timing == timing
  channel.run_for(1h, draws - 1)
  expect channel.gateway.timing == Timing {} and channel.informed == start + slowest.latency
}
