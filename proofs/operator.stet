// The proof of a relay's rules. Like proved.stet, users can't import it.
//
// An Operator is a caller that runs a real Relay, and keeps a table from its changes. Its methods
// are all the things that can happen, in any order, with ticks as late as you like.

import ../feeds { Change, Feeds }
import ../message { GatewayId, Query, Report }
import ../relay { ChannelChange, Outgoing, Relay, any_starts_on, any_stops_on, wants_all_forwarded }
import ../timing { Draw, Timing }
import ./follower { apply_all }

pub type Operator {
  pub readonly now: MonotonicTime,
  pub readonly relay: Relay<Int, Int, Int>,
  // A filter for each (channel, group).
  pub readonly kept: Feeds<(Int, Int), Int>,
}
  // Until it asks for a tick, it wants upstream exactly what at least one channel forwards.
  claim if @now < @relay.next_tick() { @relay.is_exact(@now) }

  // However late that tick is, no channel goes without a source that it forwards.
  claim every channel: Int, group: Int, source: Int {
    if @relay.gateway(channel) is some(gateway) and gateway.forwards(group, source, @now) {
      @relay.listener().wants(group, source)
    }
  }

  // The table is right until it's time to ask again.
  claim if @now < @relay.next_change() { @agrees() }

  claim @relay.has_steady_clock(@now)
  claim every channel: Int, group: Int, source: Int {
    feeds.has(@kept, (channel, group), source) == @relay.has_told(channel, group, source)
  }

spec fn Operator.agrees(self) -> Bool {
  every channel: Int, group: Int, source: Int {
    feeds.has(@kept, (channel, group), source) == @relay.forwards(channel, group, source, @now)
  }
}

pub fn Operator.new(timing: Timing, now: MonotonicTime) -> Operator {
  Operator { now, relay: Relay.new(timing), kept: Map() }
}

pub fn Operator.wait_until(edit self, time: MonotonicTime) {
  require @now <= time

  // Waiting starts nothing.
  prove every channel: Int, group: Int, source: Int {
    if @relay.forwards(channel, group, source, time) {
      @relay.forwards(channel, group, source, @now)
    }
  }

  @now = time
}

pub fn Operator.add_channel(edit self, channel: Int, id: GatewayId, timing: Timing) {
  @relay.add_channel(channel, id, @now, timing)
}

pub fn Operator.remove_channel(edit self, channel: Int) -> List<Outgoing<Int, Int, Int>> {
  claim @relay.has_reported(old @relay, result, @now)

  @relay.remove_channel(channel, @now)
}

pub fn Operator.hear_report(
  edit self,
  channel: Int,
  report: Report<Int, Int>,
) -> List<Outgoing<Int, Int, Int>> {
  claim @relay.has_reported(old @relay, result, @now)

  sent = @relay.hear_report(channel, report, @now)

  // Without this, the proof takes a long search.
  proof wants_all_forwarded(@relay, @now)
  sent
}

pub fn Operator.hear_query(edit self, channel: Int, query: Query<Int, Int>) {
  @relay.hear_query(channel, query, @now)
}

pub fn Operator.hear_upstream_query(edit self, query: Query<Int, Int>, draw: Draw) {
  @relay.hear_upstream_query(query, @now, draw)
}

pub fn Operator.rejoin(edit self) -> List<Outgoing<Int, Int, Int>> {
  claim @relay.has_reported(old @relay, result, @now) and @relay.is_all_asked_for(result, @now)

  @relay.rejoin(@now)
}

pub fn Operator.tick(edit self) -> List<Outgoing<Int, Int, Int>> {
  claim @relay.has_reported(old @relay, result, @now) and @relay.is_exact(@now)

  @relay.tick(@now)
}

pub fn Operator.collect(edit self) {
  claim @agrees()

  apply_all(edit @kept, by_channel_and_group(@relay.take_changes(@now)))
}

fn by_channel_and_group(changes: [ChannelChange<Int, Int, Int>]) -> List<Change<(Int, Int), Int>> {
  claim every channel: Int, group: Int, source: Int {
    feeds.any_starts(result, (channel, group), source)
        == any_starts_on(changes, channel, group, source)
      and feeds.any_stops(result, (channel, group), source)
        == any_stops_on(changes, channel, group, source)
  }

  changes.map(change => Change {
    group: (change.channel, change.group),
    started: change.started,
    stopped: change.stopped,
  })
}
