// Joins one upstream channel to any number of downstream ones. It's a gateway on each of those, and
// upstream it's a listener that wants all that they forward.

import ./downstream { Downstream }
import ./feeds { Change, Feeds }
import ./filter { Filter }
import ./gateway { Gateway }
import ./listener { Listener }
import ./message { GatewayId, Query, Report }
import ./timers { Timers }
import ./timing { Draw, Timing }
import ./upstream { Upstream }

pub type Relay<Channel: Key + Copy + Owned, Group: Key + Copy + Owned, Source: Key + Copy + Owned> {
  upstream: Upstream<Channel, Group, Source>,
  downstream: Map<Channel, Downstream<Group, Source>>,
  // The feeds of removed channels, until the caller has been told that they've stopped.
  removed: Map<Channel, Feeds<Group, Source>>,
  schedule: Schedule<Channel>,
}

// When each channel next needs attention, so that no call has to walk them all.
type Schedule<Channel: Key + Copy + Owned> {
  // When its gateway needs a tick.
  ticks: Timers<Channel>,
  // When one of its sources may end.
  ends: Timers<Channel>,
  // When it may have changes for the caller, even if it has been removed.
  changes: Timers<Channel>,
}

// A message for the caller to send, and the channel that it's for.
pub type Outgoing<Channel: Key + Copy + Owned, Group: Key + Copy + Owned, Source: Key + Copy + Owned> =
  | upstream(Report<Group, Source>)
  | downstream(Channel, Query<Group, Source>)

// A Change on one of the downstream channels.
pub data ChannelChange<Channel: Key + Copy + Owned, Group: Key + Copy + Owned, Source: Key + Copy + Owned> {
  channel: Channel,
  group: Group,
  started: Filter<Source>,
  stopped: Filter<Source>,
}

pub type RelayError = name_in_use

// The timing is for the upstream channel.
pub fn Relay.new(timing: Timing = Timing {}) -> Relay<Channel, Group, Source> {
  schedule = Schedule<Channel> { ticks: Timers.new(), ends: Timers.new(), changes: Timers.new() }
  Relay { upstream: Upstream.new(timing), downstream: Map(), removed: Map(), schedule }
}

// What the relay is on the upstream channel.
pub fn Relay.listener(self) -> read Listener<Group, Source> { @upstream.listener }

// What the relay is on a downstream channel.
pub fn Relay.gateway(self, channel: Channel) -> read Gateway<Group, Source>? {
  (try @downstream.get(channel)).gateway
}

// The downstream channels, in no particular order.
pub fn Relay.channels(self) -> List<Channel> { @downstream.keys() }

// The channels that should get a message that this source sent to this group, in no particular
// order.
pub fn Relay.forwards_to(self, group: Group, source: Source, now: MonotonicTime) -> List<Channel> {
  // Until the next tick, the routes still have the channels where it has ended.
  var channels = @upstream.routes.channels(group, source)
  channels.retain(channel => @forwards(channel, group, source, now))
  channels
}

internal fn Relay.forwards(
  self,
  channel: Channel,
  group: Group,
  source: Source,
  now: MonotonicTime,
) -> Bool {
  @gateway(channel) is some(gateway) and gateway.forwards(group, source, now)
}

// Returns what has changed since this was last called, or since the relay began. Each channel's
// group that differs comes once, in no particular order.
pub fn Relay.take_changes(
  edit self,
  now: MonotonicTime,
) -> List<ChannelChange<Channel, Group, Source>> {
  var changes = List<ChannelChange<Channel, Group, Source>>()
  for channel in @schedule.changes.due_by(now) {
    for change in @take_changes_on(channel, now) {
      Change { group, started, stopped } = change
      changes.push(ChannelChange { channel, group, started, stopped })
    }
  }

  changes
}

fn Relay.take_changes_on(
  edit self,
  channel: Channel,
  now: MonotonicTime,
) -> List<Change<Group, Source>> {
  if @removed.swap_remove(channel) is some(told) {
    @schedule.changes.cancel(channel)
    return feeds.stopping(told)
  }

  edit downstream = @downstream.get(channel) else panic("it has a timer, and wasn't removed")
  changes = downstream.take_changes(now)
  @schedule.changes.set(channel, downstream.gateway.next_change())
  changes
}

// When to call `take_changes` next, which may be early but is never late. Ask again after each call
// that edits the relay.
pub fn Relay.next_change(self) -> MonotonicTime { @schedule.changes.next_due() }

// Starts a new gateway on a channel. Its first query is due at once.
pub fn Relay.add_channel(
  edit self,
  channel: Channel,
  id: GatewayId,
  now: MonotonicTime,
  timing: Timing = Timing {},
) fails RelayError {
  if @downstream.has(channel) { fail :name_in_use }
  var gateway = Gateway<Group, Source>.new(id, now, timing)
  if @removed.swap_remove(channel) is some(told) { gateway.inherit(told, now) }
  downstream = Downstream.new(gateway, now)
  @schedule.update(channel, downstream)
  @downstream[channel] = downstream
}

// Ends a channel's feeds and queries at once, and returns the departures for the upstream channel.
pub fn Relay.remove_channel(
  edit self,
  channel: Channel,
  now: MonotonicTime,
) -> List<Outgoing<Channel, Group, Source>> {
  downstream = @downstream.swap_remove(channel) else return []
  @schedule.ticks.cancel(channel)
  @schedule.ends.cancel(channel)
  if downstream.gateway.watch.told.is_empty() {
    @schedule.changes.cancel(channel)
  } else {
    @removed[channel] = downstream.gateway.watch.told
    @schedule.changes.bring_forward(channel, now)
  }

  departures = @upstream.follow_all(channel, feeds.stopping(downstream.relayed.told), now)

  // If a tick is overdue, this may have been the last channel of a source that seems to have
  // another.
  to_upstream(departures + @drop_ended(now))
}

// Takes in a report from a downstream channel. Returns any check for that channel, and any join for
// the upstream one.
pub fn Relay.hear_report(
  edit self,
  channel: Channel,
  report: Report<Group, Source>,
  now: MonotonicTime,
) -> List<Outgoing<Channel, Group, Source>> {
  edit downstream = @downstream.get(channel) else return []
  (check, started) = downstream.hear_report(report, now)
  @schedule.update(channel, downstream)

  var sent = List<Outgoing<Channel, Group, Source>>()
  if check is some(query) { sent.push(:downstream(channel, query)) }
  if started is some(change) and @upstream.follow(channel, change, now) is some(join) {
    sent.push(:upstream(join))
  }

  sent
}

// Takes in another gateway's query from a downstream channel.
pub fn Relay.hear_query(
  edit self,
  channel: Channel,
  query: Query<Group, Source>,
  now: MonotonicTime,
) {
  edit downstream = @downstream.get(channel) else return
  downstream.hear_query(query, now)
  @schedule.update(channel, downstream)
}

// Takes in a query from the upstream channel, which a later `tick` answers. `draw` should be
// freshly random.
pub fn Relay.hear_upstream_query(
  edit self,
  query: Query<Group, Source>,
  now: MonotonicTime,
  draw: Draw,
) {
  @upstream.hear_query(query, now, draw)
}

// When `tick` may next have work to do. Ask again after each call that edits the relay.
pub fn Relay.next_tick(self) -> MonotonicTime {
  min(@upstream.listener.next_tick(), min(@schedule.ticks.next_due(), @schedule.ends.next_due()))
}

// Returns the messages that are due on every channel. It does no harm to call it early.
pub fn Relay.tick(edit self, now: MonotonicTime) -> List<Outgoing<Channel, Group, Source>> {
  // The departures come first, or the listener's answers could ask for what has ended.
  departures = @drop_ended(now)
  var sent = to_upstream<Channel, Group, Source>(departures + @upstream.tick(now))
  for channel in @schedule.ticks.due_by(now) {
    edit downstream = @downstream.get(channel) else panic("only a channel that's there has ticks")
    for query in downstream.tick(now) { sent.push(:downstream(channel, query)) }
    @schedule.update(channel, downstream)
  }

  sent
}

// Returns the departures for all that has ended on its last channel.
fn Relay.drop_ended(edit self, now: MonotonicTime) -> List<Report<Group, Source>> {
  var departures = List<Report<Group, Source>>()
  for channel in @schedule.ends.due_by(now) {
    edit downstream = @downstream.get(channel) else panic("only a channel that's there has feeds")
    departures.append(@upstream.follow_all(channel, downstream.take_ended(now), now))
    @schedule.update(channel, downstream)
  }

  departures
}

fn to_upstream<Channel: Key + Copy + Owned, Group: Key + Copy + Owned, Source: Key + Copy + Owned>(
  take reports: List<Report<Group, Source>>,
) -> List<Outgoing<Channel, Group, Source>> {
  var sent = List<Outgoing<Channel, Group, Source>>()
  for report in take reports { sent.push(:upstream(report)) }
  sent
}

fn Schedule.update<Channel: Key + Copy + Owned, Group: Key + Copy + Owned, Source: Key + Copy + Owned>(
  edit self,
  channel: Channel,
  downstream: Downstream<Group, Source>,
) {
  @ticks.set(channel, downstream.gateway.next_tick())
  @ends.set(channel, downstream.relayed.next_due())
  @changes.bring_forward(channel, downstream.gateway.next_change())
}
