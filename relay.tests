import ./filter { Filter }
import ./helpers { at, check_query, drops, general_query, wants }
import ./timing { draws }

type Sent = Outgoing<Text, Text, Int>

// A relay with channels A and B, and what it has sent, each with its time.
type Rig {
  relay: Relay<Text, Text, Int>,
  reports: List<(Duration, Report<Text, Int>)> = [],
  queries: List<(Duration, Text, Query<Text, Int>)> = [],
}

fn Rig.new() -> Rig {
  var relay = Relay<Text, Text, Int>.new()
  for channel in ["A", "B"] { relay.add_channel(channel, 5, at(0s)) }
  Rig { relay }
}

fn Rig.record(edit self, sent: [Sent], elapsed: Duration) {
  for message in sent {
    match message {
      :upstream(report) => @reports.push((elapsed, report))
      :downstream(channel, query) => @queries.push((elapsed, channel, query))
    }
  }
}

// Ticks the relay whenever it asks.
fn Rig.wait_until(edit self, elapsed: Duration) {
  while @relay.next_tick() <= at(elapsed) {
    now = @relay.next_tick()
    @record(@relay.tick(now), now - at(0s))
  }
}

fn Rig.hear(
  edit self,
  channel: Str,
  report: Report<Text, Int>,
  elapsed: Duration,
) -> ignorable List<Sent> {
  @wait_until(elapsed)
  sent = @relay.hear_report(channel, report, at(elapsed))
  @record(sent, elapsed)
  sent
}

fn Rig.rejoin(edit self, elapsed: Duration) -> List<Sent> {
  @wait_until(elapsed)
  @relay.rejoin(at(elapsed))
}

fn Rig.route(self, source: Int, elapsed: Duration) -> List<Text> {
  @relay.forwards_to("news", source, at(elapsed)).sorted()
}

fn Rig.departures(self) -> List<(Duration, Report<Text, Int>)> {
  @reports.filter(((_, report)) => not report.dropped.is_empty())
}

fn Rig.changes(edit self, elapsed: Duration) -> List<ChannelChange<Text, Text, Int>> {
  @wait_until(elapsed)
  @relay.take_changes(at(elapsed)).sorted_by(change => change.channel[..])
}

fn started_on(channel: Str, take started: Filter<Int>) -> ChannelChange<Text, Text, Int> {
  ChannelChange { channel, group: "news", started, stopped: Filter.nothing() }
}

fn stopped_on(channel: Str, take stopped: Filter<Int>) -> ChannelChange<Text, Text, Int> {
  ChannelChange { channel, group: "news", started: Filter.nothing(), stopped }
}

fn join(sources: [Int]) -> Report<Text, Int> { wants("news", Filter.only(sources)) }

fn departure(sources: [Int]) -> Report<Text, Int> { drops("news", Filter.only(sources)) }

test "upstream hears of a source's first channel at once, and of its last after the check" {
  var rig = Rig.new()
  expect rig.hear("A", join([1, 2]), 1s) == [:upstream(join([1, 2]))]
  expect rig.hear("B", join([2, 3]), 5s) == [:upstream(join([3]))]
  expect rig.route(1, 5s) == ["A"] and rig.route(2, 5s) == ["A", "B"]
  expect rig.route(4, 5s).is_empty()
  expect rig.changes(5s)
    == [started_on("A", Filter.only([1, 2])), started_on("B", Filter.only([2, 3]))]

  rig.hear("A", departure([1, 2]), 10s)
  expect rig.relay.next_change() == at(12s)
  expect rig.changes(12s) == [stopped_on("A", Filter.only([1, 2]))]
  rig.wait_until(30s)
  check = check_query(5, Filter.only([1, 2]))
  expect rig.queries.filter(sent => sent.0 > 0s) == [(10s, "A", check), (11s, "A", check)]
  expect rig.departures() == [(12s, departure([1])), (13s, departure([1]))]
}

test "when one channel drops everything, upstream keeps the source that another wants" {
  var rig = Rig.new()
  rig.hear("A", wants("news", Filter.everything()), 1s)
  expect rig.hear("B", join([1]), 5s).is_empty()
  _ = rig.changes(5s)
  rig.hear("A", drops("news", Filter.everything()), 10s)
  expect rig.changes(12s) == [stopped_on("A", Filter.everything())]
  expect rig.route(1, 12s) == ["B"] and rig.route(2, 12s).is_empty()

  rig.wait_until(30s)
  (check, rest) = (check_query(5, Filter.everything()), drops("news", Filter.all_but([1])))
  expect rig.queries.filter(sent => sent.0 > 0s) == [(10s, "A", check), (11s, "A", check)]
  expect rig.reports.filter(sent => sent.0 >= 5s) == [(12s, rest), (13s, rest)]
}

test "a late tick doesn't answer for a source that has ended" {
  var rig = Rig.new()
  rig.hear("A", join([1]), 1s)
  rig.hear("B", join([2]), 100s)
  rig.wait_until(270s)
  rig.relay.hear_upstream_query(general_query(1), at(270s), each(0, draws - 1))
  expect rig.route(1, 271s - 1us) == ["A"] and rig.route(1, 271s).is_empty()
  expect rig.relay.tick(at(290s)).filter(message => message is :upstream(_))
    == [:upstream(departure([1])), :upstream(join([2]))]
  expect rig.route(1, 290s).is_empty()
}

test "a late tick doesn't drop a source that has ended and been wanted again" {
  var rig = Rig.new()
  rig.hear("A", join([1]), 1s)
  rig.wait_until(270s)
  channel = each("A", "B")
  expect rig.relay.hear_report(channel, join([1]), at(275s)).is_empty()
  expect rig.relay.tick(at(276s)).is_empty() and rig.route(1, 276s) == [channel]
  rig.wait_until(545s)
  expect rig.departures() == [(545s, departure([1]))]
}

test "each channel has its own election and timing" {
  var rig = Rig.new()
  quick = Timing { query_interval: 20s, response_time: 2s }
  rig.wait_until(1s)
  rig.relay.hear_upstream_query(general_query(1), at(1s), 0)
  rig.relay.hear_query("A", general_query(2, quick), at(1s))
  rig.hear("A", join([1]), 2s)
  rig.hear("B", join([2]), 2s)
  gateway = rig.relay.gateway("A") else panic("it was added")
  expect not gateway.is_querier(at(42s - 1us)) and gateway.is_querier(at(42s))
  expect rig.route(1, 2s) == ["A"] and rig.relay.listener().timing == Timing {}

  rig.wait_until(272s)
  query = general_query(5)
  expect rig.queries.filter(sent => sent.1 == "B")
    == [(0s, "B", query), (31.25s, "B", query), (156.25s, "B", query)]
  expect rig.departures() == [(46s, departure([1])), (47s, departure([1])), (272s, departure([2]))]
}

test "each side starts with the timing that it's given, and upstream's never passes down" {
  (own, heard) = (Timing { robustness: 3 }, Timing { robustness: 4 })
  var relay = Relay<Text, Text, Int>.new(own)
  expect relay.listener().timing == own and relay.next_tick() == MonotonicTime.distant_future()
  relay.add_channel("A", 5, at(0s))
  relay.hear_upstream_query(general_query(1, heard), at(0s), 0)
  relay.add_channel("B", 6, at(0s), own)
  expect relay.tick(at(0s))
    == [:downstream("A", general_query(5)), :downstream("B", general_query(6, own))]
  expect relay.listener().timing == heard
}

test "a channel recovers from a stray's timing, which the others never see" {
  var rig = Rig { relay: Relay.new() }
  for channel in ["A", "B"] { rig.relay.add_channel(channel, 1, at(0s)) }
  rig.wait_until(60s)
  rig.queries.clear()
  stray = Timing { query_interval: 125ms, response_time: 10ms, repeat_interval: 1ms }
  rig.relay.hear_query("A", general_query(0, stray), at(60s))
  for elapsed in [60s, 60.255s, 310.255s] {
    rig.wait_until(elapsed)
    expect rig.relay.listener().timing == Timing {}
  }

  expect rig.queries == [
    (60.255s, "A", general_query(1, Timing { response_time: 10ms })),
    (156.25s, "B", general_query(1)),
    (185.255s, "A", general_query(1)),
    (281.25s, "B", general_query(1)),
    (310.255s, "A", general_query(1)),
  ]
}

test "an upstream departure stops repeating once a stray's robustness has been replaced" {
  var rig = Rig.new()
  rig.hear("A", join([1]), 1s)
  rig.wait_until(60s)
  rig.relay.hear_upstream_query(general_query(9, Timing { robustness: 1_000_000 }), at(60s), 0)
  rig.hear("A", departure([1]), 100s)
  rig.wait_until(156.25s)
  rig.reports.clear()
  rig.relay.hear_upstream_query(general_query(1), at(156.25s), 0)
  rig.wait_until(1h)
  expect rig.reports == [(157s, departure([1]))]
}

test "a name that's in use is refused, and an unknown one is ignored" {
  var rig = Rig.new()
  rig.hear("A", join([1]), 1s)
  expect rig.relay.add_channel("A", 6, at(2s)) fails :name_in_use
  expect rig.relay.hear_report("C", join([2]), at(2s)).is_empty()
  rig.relay.hear_query("C", general_query(1), at(2s))
  expect rig.relay.gateway("A")?.id == 5 and rig.route(1, 2s) == ["A"]
  expect rig.relay.listener().filter("news") == Filter.only([1])
  expect rig.relay.tick(at(2s)) == [:upstream(join([1]))]
  expect rig.relay.channels() == ["A", "B"] and rig.relay.gateway("C") is none
}

test "a removal drops what no other channel forwards" {
  var rig = Rig.new()
  rig.hear("A", wants("news", Filter.all_but([1, 2])), 1s)
  expect rig.hear("B", wants("news", Filter.all_but([2, 3])), 5s) == [:upstream(join([1]))]
  expect rig.changes(5s)
    == [started_on("A", Filter.all_but([1, 2])), started_on("B", Filter.all_but([2, 3]))]
  rig.wait_until(10s)
  expect rig.relay.remove_channel("A", at(10s)) == [:upstream(departure([3]))]
  expect rig.relay.next_change() == at(10s)
  expect rig.changes(10s) == [stopped_on("A", Filter.all_but([1, 2]))]
  expect rig.route(3, 10s).is_empty() and rig.route(4, 10s) == ["B"]

  expect rig.hear("A", join([2]), 20s).is_empty() and rig.route(2, 20s).is_empty()
  expect rig.relay.remove_channel("A", at(20s)).is_empty()
  expect rig.relay.add_channel("B", 5, at(20s)) fails :name_in_use
  rig.wait_until(275s)
  rest = drops("news", Filter.all_but([2, 3]))
  expect rig.departures() == [(11s, departure([3])), (275s, rest)]
}

test "a removal drops a source that has ended elsewhere, though that tick is overdue" {
  var rig = Rig.new()
  rig.hear("A", join([1]), 1s)
  rig.hear("B", join([1]), 100s)
  expect rig.relay.remove_channel("C", at(280s)).is_empty()
  expect rig.relay.remove_channel("B", at(280s)) == [:upstream(departure([1]))]
}

test "a removal ends a channel's queries, and its name can start afresh" {
  var rig = Rig.new()
  rig.hear("A", join([1, 2]), 1s)
  rig.hear("A", departure([1]), 10s)
  expect rig.relay.remove_channel("A", at(10s)) == [:upstream(departure([1, 2]))]
  rig.wait_until(100s)
  rig.relay.add_channel("A", 7, at(100s))
  rig.wait_until(140s)
  expect rig.queries.filter(sent => sent.1 == "A" and sent.0 > 10s)
    == [(100s, "A", general_query(7)), (131.25s, "A", general_query(7))]
  expect rig.route(2, 140s).is_empty()
}

test "collecting an end leaves its departure to the tick" {
  var rig = Rig.new()
  rig.hear("A", join([1]), 1s)
  _ = rig.changes(270s)
  expect rig.relay.take_changes(at(271s)) == [stopped_on("A", Filter.only([1]))]
  expect rig.relay.next_tick() == at(271s)
  expect rig.relay.tick(at(271s)) == [:upstream(departure([1]))]
}

test "a name that's removed and added again gives only the difference" {
  var rig = Rig.new()
  rig.hear("A", join([1, 2]), 1s)
  _ = rig.changes(1s)
  for _ in 0..each(1, 2) {
    _ = rig.relay.remove_channel("A", at(1s))
    rig.relay.add_channel("A", 5, at(1s))
  }

  rig.hear("A", join([2, 3]), 2s)
  expect rig.changes(2s)
    == [ChannelChange { ..started_on("A", Filter.only([3])), stopped: Filter.only([1]) }]
}

test "channels that come and go leave nothing behind but what the caller was told" {
  var rig = Rig.new()
  rig.hear("A", join([1]), 1s)
  _ = rig.changes(1s)
  _ = rig.relay.remove_channel("A", at(1s))
  for n in 2..=20 {
    rig.relay.add_channel("C{n}", 5, at(n * 1s))
    rig.hear("C{n}", join([n]), n * 1s)
    _ = rig.relay.remove_channel("C{n}", at(n * 1s))
  }

  expect rig.relay.removed.keys() == ["A"] and rig.relay.schedule.changes.names().size == 2
  expect rig.changes(20s) == [stopped_on("A", Filter.only([1]))]
  expect rig.relay.removed.is_empty() and rig.relay.schedule.changes.names() == ["B"]
}

test "a rejoin asks upstream for all the channels together, and renews nothing downstream" {
  var rig = Rig.new()
  rig.hear("A", join([1, 2]), 1s)
  rig.hear("B", join([2, 3]), 5s)
  _ = rig.changes(5s)
  expect rig.rejoin(50s) == [:upstream(join([1, 2, 3]))]
  expect rig.relay.next_tick() == at(51s)
  expect rig.relay.tick(at(51s)) == [:upstream(join([1, 2, 3]))]
  expect rig.changes(51s).is_empty()
  rig.wait_until(275s)
  expect rig.departures()
    == [(271s, departure([1])), (272s, departure([1])), (275s, departure([2, 3]))]
}

test "a rejoin tells another gateway all that the relay wants" {
  var rig = Rig.new(), spare = Gateway<Text, Int>.new(1, at(0s))
  rig.hear("A", wants("news", Filter.all_but([1, 2])), 1s)
  rig.hear("B", join([1]), 5s)
  [:upstream(report)] = rig.rejoin(50s) else panic("there's one group")
  expect report == wants("news", Filter.all_but([2]))
  expect spare.hear_report(report, at(50s)) is none
  expect spare.filter("news", at(50s)) == Filter.all_but([2])
}

test "a relay that forwards nothing has nothing to rejoin" {
  var rig = Rig.new()
  expect rig.rejoin(50s).is_empty()
  expect rig.relay.listener().next_tick() == MonotonicTime.distant_future()
}

test "a rejoin drops what has ended, though that tick is overdue" {
  var rig = Rig.new()
  rig.hear("A", join([1]), 1s)
  rig.hear("B", join([2]), 100s)
  expect rig.relay.rejoin(at(each(271s, 280s))) == [:upstream(departure([1])), :upstream(join([2]))]

  // The rejoin left it out, so upstream has to hear if it's wanted again.
  expect rig.relay.hear_report("A", join([1]), at(280s)) == [:upstream(join([1]))]
}

test "a relay works up to the ends of the clock" {
  now = each(MonotonicTime.distant_past(), MonotonicTime.distant_future() - 1us)
  end = MonotonicTime.distant_future()
  var relay = Relay<Text, Text, Int>.new()
  relay.add_channel("A", 5, now)
  expect relay.hear_report("A", join([1]), now) == [:upstream(join([1]))]
  expect relay.take_changes(now) == [started_on("A", Filter.only([1]))]
  expect relay.rejoin(now) == [:upstream(join([1]))]

  expect relay.tick(end).has(:upstream(departure([1])))
  expect relay.hear_report("A", join([2]), end).is_empty()
  expect relay.take_changes(end) == [stopped_on("A", Filter.only([1]))]
  expect relay.rejoin(end).is_empty()
  expect relay.remove_channel("A", end).is_empty() and relay.take_changes(end).is_empty()
}
