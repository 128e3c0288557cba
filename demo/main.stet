// Two viewers and two gateways share a channel. The clock is simulated, so this takes no time.

import json { Json }
import listening { Filter, Gateway, Listener, Query, Report, draws }

// The package leaves the format to its user. This demo's channel carries JSON.
type Packet = report(Report<Text, Text>) | query(Query<Text, Text>)
Packet is Json

const group = "football"

type Channel {
  start: MonotonicTime,
  now: MonotonicTime,
  gateways: List<Gateway<Text, Text>>,
  viewers: Map<Text, Listener<Text, Text>>,
}

// Everyone hears each packet, including any check that it sets off.
fn Channel.send(edit self, packet: Packet) {
  var wire = Deque<Text>()
  wire.push_back(json.encode(packet))
  while wire.pop_front() is some(text) {
    match json.decode<Packet>(text) {
      :report(report) => for edit gateway in @gateways {
        check = gateway.hear_report(report, @now) else continue
        wire.push_back(json.encode(Packet.query(check)))
      }
      :query(query) => {
        for edit gateway in @gateways { gateway.hear_query(query, @now) }
        for _, edit viewer in @viewers { viewer.hear_query(query, @now, Random.below(draws)) }
      }
    }
  }
}

fn Channel.next_tick(self) -> MonotonicTime {
  var next = MonotonicTime.distant_future()
  for gateway in @gateways { next = min(next, gateway.next_tick()) }
  for _, viewer in @viewers { next = min(next, viewer.next_tick()) }
  next
}

fn Channel.wait(edit self, duration: Duration) {
  end = @now + duration
  while @next_tick() <= end {
    @now = @next_tick()
    var packets = List<Packet>()
    for edit gateway in @gateways {
      for query in gateway.tick(@now) { packets.push(:query(query)) }
    }

    for _, edit viewer in @viewers {
      for report in viewer.tick(@now) { packets.push(:report(report)) }
    }

    for packet in packets { @send(packet) }
  }

  @now = end
}

fn Channel.listen(edit self, name: Str, filter: Filter<Text>) {
  edit viewer = @viewers.get_or_insert(name, Listener.new())
  if viewer.listen(group, filter, @now) is some(report) { @send(:report(report)) }
}

fn Channel.show(self, event: Str) {
  querier = @gateways.first_where(gateway => gateway.is_querier(@now))
  asker = if querier is some(gateway) { "gateway {gateway.id}" } else { "nobody" }
  last = @gateways.last() else panic("a gateway is always left")
  forwarded = match last.filter(group, @now) {
    :include(sources) => if sources.is_empty() { "nothing" } else { "only {names(sources)}" }
    :exclude(sources) => if sources.is_empty() { "everything" } else { "all but {names(sources)}" }
  }

  time = "{@now - @start}".pad_start(5)
  Console.print("{time}  {event.pad_end(38)}{asker.pad_end(11)}{forwarded}")
}

fn names(sources: Set<Text>) -> Text { sources.keys().sorted().join(", ") }

fn main() {
  now = Clock.monotonic()
  gateways: List<Gateway<Text, Text>> = [Gateway.new(1, now), Gateway.new(2, now)]
  var channel = Channel { start: now, now, gateways, viewers: Map() }
  Console.print(" time  {"event".pad_end(38)}querier    forwarded")
  channel.wait(1s)

  channel.listen("Ann", Filter.only(["goal", "pitch"]))
  channel.show("Ann wants the goal and pitch cameras")
  channel.listen("Bob", Filter.all_but(["ads", "goal"]))
  channel.show("Bob wants all but ads and goal")
  channel.wait(59s)

  channel.listen("Bob", Filter.nothing())
  channel.show("Bob leaves")
  channel.wait(2s)
  channel.show("Only Ann answered the check")

  _ = channel.gateways.remove(0)
  channel.show("Gateway 1 dies")
  channel.wait(238s)
  channel.show("Gateway 2 has taken over")

  channel.viewers.swap_remove("Ann")
  channel.show("Ann vanishes without a word")
  channel.wait(270s)
  channel.show("Her interest has timed out")
}
