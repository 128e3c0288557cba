// Joins one upstream channel to any number of downstream ones. It's a gateway on each of those, and
// upstream it's a listener that wants all that they forward.

part relay_changes, proofs/relay

import ./downstream { Downstream }
import ./feeds { Change, Feeds }
import ./filter { Filter }
import ./gateway { Gateway }
import ./listener { Listener, asks_for, gives_up }
import ./message { GatewayId, Query, Report }
import ./schedule { Schedule }
import ./timing { Draw, Timing }
import ./upstream { Upstream }

pub type Relay<Channel: Key + Copy + Owned, Group: Key + Copy + Owned, Source: Key + Copy + Owned> {
  upstream: Upstream<Channel, Group, Source>,
  downstream: Map<Channel, Downstream<Group, Source>>,
  // The feeds of removed channels, until the caller has been told that they've stopped.
  removed: Map<Channel, Feeds<Group, Source>>,
  schedule: Schedule<Channel>,
}
  claim every channel: Channel, group: Group, source: Source {
    @upstream.routes.has(channel, group, source)
      == (@downstream.get(channel) is some(downstream) and downstream.is_relayed(group, source))
  }

  claim every channel, downstream in @downstream {
    @schedule.covers(channel, downstream) and not @removed.has(channel)
  }

// A message for the caller to send, and the channel that it's for.
pub type Outgoing<Channel: Key + Copy + Owned, Group: Key + Copy + Owned, Source: Key + Copy + Owned> =
  | upstream(Report<Group, Source>)
  | downstream(Channel, Query<Group, Source>)

pub type RelayError = name_in_use

// The timing is for the upstream channel.
pub fn Relay.new(timing: Timing = Timing {}) -> Relay<Channel, Group, Source> {
  claim result.downstream.is_empty() and result.removed.is_empty()

  Relay {
    upstream: Upstream.new(timing),
    downstream: Map(),
    removed: Map(),
    schedule: Schedule.new(),
  }
}

// What the relay is on the upstream channel.
pub fn Relay.listener(self) -> read Listener<Group, Source> { @upstream.listener }

// What the relay is on a downstream channel.
pub fn Relay.gateway(self, channel: Channel) -> read Gateway<Group, Source>? {
  (try @downstream.get(channel)).gateway
}

// The downstream channels, in no particular order.
pub fn Relay.channels(self) -> List<Channel> { @downstream.keys() }

// The channels that should get a message that this source sent to this group, in no particular
// order.
pub fn Relay.forwards_to(self, group: Group, source: Source, now: MonotonicTime) -> List<Channel> {
  claim if @has_steady_clock(now) {
    every channel: Channel {
      result.has(channel) == @forwards(channel, group, source, now)
    }
  }

  // Until the next tick, the routes still have the channels where it has ended.
  var channels = @upstream.routes.channels(group, source)
  channels.retain(channel => @forwards(channel, group, source, now))
  channels
}

internal fn Relay.forwards(
  self,
  channel: Channel,
  group: Group,
  source: Source,
  now: MonotonicTime,
) -> Bool {
  @gateway(channel) is some(gateway) and gateway.forwards(group, source, now)
}

// Starts a new gateway on a channel. Its first query is due at once.
pub fn Relay.add_channel(
  edit self,
  channel: Channel,
  id: GatewayId,
  now: MonotonicTime,
  timing: Timing = Timing {},
) fails RelayError {
  claim fails == (old @downstream).has(channel)
  claim if fails { identical(self, old self) }
  claim @keeps_watch(old self, now) and @keeps_others(old self, channel)
  claim identical(@upstream, old @upstream)

  if @downstream.has(channel) { fail :name_in_use }
  var gateway = Gateway<Group, Source>.new(id, now, timing)
  if @removed.swap_remove(channel) is some(told) { gateway.inherit(told, now) }
  prove gateway.interests.is_empty() and gateway.has_steady_clock(now)
  downstream = Downstream.new(gateway, now)
  @schedule.update(channel, downstream)
  @downstream[channel] = downstream
}

// Ends a channel's feeds and queries at once, and returns the departures for the upstream channel.
pub fn Relay.remove_channel(
  edit self,
  channel: Channel,
  now: MonotonicTime,
) -> List<Outgoing<Channel, Group, Source>> {
  claim not @downstream.has(channel)
  claim @keeps_watch(old self, now) and @keeps_others(old self, channel)
  claim if (old self).has_steady_clock(now) { @has_reported(old self, result, now) }
  claim if (old self).has_steady_clock(now) and (old @downstream).has(channel) { @is_exact(now) }

  downstream = @downstream.swap_remove(channel) else return []
  @schedule.ticks.cancel(channel)
  @schedule.ends.cancel(channel)
  if downstream.gateway.watch.told.is_empty() {
    @schedule.changes.cancel(channel)
  } else {
    @removed[channel] = downstream.gateway.watch.told
    @schedule.changes.bring_forward(channel, now)
  }

  ended = feeds.stopping(downstream.relayed.told)
  prove @upstream.could_have(channel, ended) and feeds.starts_nothing(ended)
  departures = @upstream.follow_all(channel, ended, now)
  prove @upstream.has_dropped(old @upstream, departures)

  // If a tick is overdue, a source of this channel may only seem to have another.
  reports = departures + @drop_ended(now)
  prove if (old self).has_steady_clock(now) {
    @upstream.has_dropped(old @upstream, reports) and @is_exact(now)
  }

  to_upstream(reports)
}

// Takes in a report from a downstream channel. Returns any check for that channel, and any join for
// the upstream one.
pub fn Relay.hear_report(
  edit self,
  channel: Channel,
  report: Report<Group, Source>,
  now: MonotonicTime,
) -> List<Outgoing<Channel, Group, Source>> {
  claim @keeps_watch(old self, now) and @keeps_others(old self, channel)
  claim if (old self).has_steady_clock(now) { @has_reported(old self, result, now) }

  edit downstream = @downstream.get(channel) else return []
  (check, started) = downstream.hear_report(report, now)
  @schedule.update(channel, downstream)

  var sent = List<Outgoing<Channel, Group, Source>>()
  if check is some(query) { sent.push(:downstream(channel, query)) }
  if started is some(change) and @upstream.follow(channel, change, now) is some(join) {
    sent.push(:upstream(join))
  }

  proof wants_all_forwarded(self, now)
  prove every group: Group, source: Source {
    (was_wanted, is_wanted) =
      ((old self).listener().wants(group, source), @listener().wants(group, source))
    any_wants(sent, group, source) == (is_wanted and not was_wanted)
      and any_drops(sent, group, source) == (was_wanted and not is_wanted)
  }

  sent
}

// Takes in another gateway's query from a downstream channel.
pub fn Relay.hear_query(
  edit self,
  channel: Channel,
  query: Query<Group, Source>,
  now: MonotonicTime,
) {
  claim @keeps_watch(old self, now) and @keeps_others(old self, channel)
  claim identical(@upstream, old @upstream)

  edit downstream = @downstream.get(channel) else return
  downstream.hear_query(query, now)
  @schedule.update(channel, downstream)
}

// Takes in a query from the upstream channel, which a later `tick` answers. `draw` should be
// freshly random.
pub fn Relay.hear_upstream_query(
  edit self,
  query: Query<Group, Source>,
  now: MonotonicTime,
  draw: Draw,
) {
  claim @keeps_watch(old self, now) and @keeps_gateways(old self)

  @upstream.hear_query(query, now, draw)
}

// Asks upstream again for all that any channel forwards, as when that link has come back. If a tick
// is overdue, its departures are returned too.
pub fn Relay.rejoin(edit self, now: MonotonicTime) -> List<Outgoing<Channel, Group, Source>> {
  claim @keeps_watch(old self, now) and @keeps_gateways(old self)
  claim if (old self).has_steady_clock(now) {
    @has_reported(old self, result, now) and @is_exact(now)
  }

  claim if (old self).has_steady_clock(now) { @is_all_asked_for(result, now) }
  claim every message in result { message is :upstream(_) }

  // The departures come first, or the listener could ask for what has ended.
  departures = @drop_ended(now)
  to_upstream(departures + @upstream.rejoin(now))
}

// When `tick` may next have work to do. Ask again after each call that edits the relay.
pub fn Relay.next_tick(self) -> MonotonicTime {
  claim every time: MonotonicTime {
    if @has_steady_clock(time) and time < result { @is_exact(time) }
  } by {
    exact_if_channels_are(self, time)
  }

  claim result <= @listener().next_tick()
  claim every _, downstream in @downstream { result <= downstream.gateway.next_tick() }

  min(@upstream.listener.next_tick(), min(@schedule.ticks.next_due(), @schedule.ends.next_due()))
}

// Returns the messages that are due on every channel. It does no harm to call it early.
pub fn Relay.tick(edit self, now: MonotonicTime) -> List<Outgoing<Channel, Group, Source>> {
  claim @keeps_watch(old self, now) and @keeps_feeds(old self, now)
  claim if (old self).has_steady_clock(now) {
    @has_reported(old self, result, now) and @is_exact(now)
  }

  // The departures come first, or the listener's answers could ask for what has ended.
  departures = @drop_ended(now)
  answers = @upstream.tick(now)

  // Joining the two lists uses them up, and the proof below still needs them.
  spec sent_departures = departures
  spec sent_answers = answers
  reports = to_upstream<Channel, Group, Source>(departures + answers)

  sent = reports + @tick_gateways(now)
  prove if (old self).has_steady_clock(now) { @is_exact(now) }
  prove every group: Group, source: Source {
    any_wants(sent, group, source)
        == (asks_for(sent_departures, group, source) or asks_for(sent_answers, group, source))
      and any_drops(sent, group, source)
        == (gives_up(sent_departures, group, source) or gives_up(sent_answers, group, source))
  }

  sent
}

fn Relay.tick_gateways(edit self, now: MonotonicTime) -> List<Outgoing<Channel, Group, Source>> {
  claim @keeps_watch(old self, now) and @keeps_feeds(old self, now)
  claim identical(@upstream, old @upstream)
    and every message in result { message is :downstream(_, _) }

  var sent = List<Outgoing<Channel, Group, Source>>()
  for channel in @schedule.ticks.due_by(now) {
    for query in @tick_gateway(channel, now) { sent.push(:downstream(channel, query)) }
  }

  sent
}

fn Relay.tick_gateway(
  edit self,
  channel: Channel,
  now: MonotonicTime,
) -> List<Query<Group, Source>> {
  claim @keeps_watch(old self, now) and @keeps_feeds(old self, now)
  claim identical(@upstream, old @upstream)

  edit downstream = @downstream.get(channel) else panic("only a channel that's there has ticks")
  queries = downstream.tick(now)
  @schedule.update(channel, downstream)
  queries
}

// Returns the departures for all that has ended on its last channel.
fn Relay.drop_ended(edit self, now: MonotonicTime) -> List<Report<Group, Source>> {
  claim @keeps_watch(old self, now) and @keeps_gateways(old self)
  claim if (old self).has_steady_clock(now) {
    @upstream.has_dropped(old @upstream, result) and @is_exact(now)
  }

  var departures = List<Report<Group, Source>>()
  due = @schedule.ends.due_by(now)
  for at, channel in due {
    invariant @keeps_watch(old self, now) and @keeps_gateways(old self)
    invariant if (old self).has_steady_clock(now) {
      @upstream.has_dropped(old @upstream, departures)
    }

    invariant if (old self).has_steady_clock(now) {
      every other, downstream in @downstream { downstream.is_exact(now) or due[at..].has(other) }
    }

    departures.append(@drop_ended_on(channel, now))
  }

  proof exact_if_channels_are(self, now)
  departures
}

fn Relay.drop_ended_on(
  edit self,
  channel: Channel,
  now: MonotonicTime,
) -> List<Report<Group, Source>> {
  claim @keeps_watch(old self, now) and @keeps_gateways(old self)
  claim every other: Channel {
    other == channel or identical(@downstream.get(other), (old @downstream).get(other))
  }

  claim if (old self).has_steady_clock(now) {
    @upstream.has_dropped(old @upstream, result)
      and @downstream.get(channel) is some(downstream)
      and downstream.is_exact(now)
  }

  edit downstream = @downstream.get(channel) else panic("only a channel that's there has feeds")
  ended = downstream.take_ended(now)
  @schedule.update(channel, downstream)
  @upstream.follow_all(channel, ended, now)
}

fn to_upstream<Channel: Key + Copy + Owned, Group: Key + Copy + Owned, Source: Key + Copy + Owned>(
  reports: [Report<Group, Source>],
) -> List<Outgoing<Channel, Group, Source>> {
  claim every group: Group, source: Source {
    any_wants(result, group, source) == asks_for(reports, group, source)
      and any_drops(result, group, source) == gives_up(reports, group, source)
  }

  reports.map(report => :upstream(report))
}
