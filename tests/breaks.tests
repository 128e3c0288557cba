// A listener's link breaks, and it rejoins when the link comes back. Messages take no time.

import listening { Filter, Gateway, Listener, Query, Report, draws }
import ../helpers { at }

const group = 7
const source = 1

type Channel {
  now: MonotonicTime = at(0s),
  gateway: Gateway<Int, Int> = Gateway.new(1, at(0s)),
  listeners: List<Listener<Int, Int>> = [Listener.new(), Listener.new()],
  // Whether each listener hears, and is heard.
  is_linked: List<Bool> = [true, true],
}

fn Channel.send_query(edit self, query: Query<Int, Int>) {
  for index, is_linked in @is_linked {
    if is_linked { @listeners[index].hear_query(query, @now, draws / 2) }
  }
}

fn Channel.send_reports(edit self, index: Int, reports: [Report<Int, Int>]) {
  if not @is_linked[index] { return }
  for report in reports {
    if @gateway.hear_report(report, @now) is some(check) { @send_query(check) }
  }
}

fn Channel.listen(edit self, index: Int, filter: Filter<Int>) {
  report = @listeners[index].listen(group, filter, @now) else panic("it's a change")
  @send_reports(index, [report])
}

fn Channel.wait_until(edit self, elapsed: Duration) {
  loop {
    next = min(@gateway.next_tick(), min(@listeners[0].next_tick(), @listeners[1].next_tick()))
    if next > at(elapsed) { break }
    @now = next
    for query in @gateway.tick(@now) { @send_query(query) }
    for index in 0..2 { @send_reports(index, @listeners[index].tick(@now)) }
  }

  @now = at(elapsed)
}

fn Channel.forwards_at(edit self, elapsed: Duration) -> Bool {
  @wait_until(elapsed)
  @gateway.forwards(group, source, @now)
}

test "a feed that's cut in a break comes back with the rejoin, or else with its copy" {
  var channel = Channel {}
  channel.wait_until(1s)
  for index in 0..2 { channel.listen(index, Filter.only([source])) }
  channel.wait_until(59s)
  channel.is_linked[0] = false
  channel.wait_until(60s)
  channel.listen(1, Filter.nothing())
  expect channel.forwards_at(62s - 1us) and not channel.forwards_at(62s)
  expect not channel.forwards_at(65s)

  is_lost = each(false, true)
  channel.is_linked[0] = true
  reports = channel.listeners[0].rejoin(channel.now)
  if not is_lost { channel.send_reports(0, reports) }
  for elapsed in [65s, 66s - 1us] { expect channel.forwards_at(elapsed) == not is_lost }
  expect channel.forwards_at(66s) and channel.forwards_at(70s)

  channel.listeners[0] = Listener.new()
  expect channel.forwards_at(336s - 1us) and not channel.forwards_at(336s)
}

test "a join that's lost in a break is made good by the rejoin" {
  var channel = Channel {}
  channel.wait_until(59s)
  channel.is_linked[0] = false
  channel.listen(0, Filter.only([source]))
  expect not channel.forwards_at(65s)
  channel.is_linked[0] = true
  channel.send_reports(0, channel.listeners[0].rejoin(channel.now))
  expect channel.forwards_at(65s)
}
