// The terms that the relay's claims are written in, and the lemmas that their proofs share.

part of relay

// The caller's clock hasn't gone backward, as far as any channel is concerned: no change from `now`
// on can be missed. A new relay has this, and keeps it through all calls whose times are in order.
pub spec fn Relay.has_steady_clock(self, now: MonotonicTime) -> Bool {
  (every _, downstream in @downstream { downstream.has_steady_clock(now) })
    and every channel, _ in @removed { @schedule.changes.is_due(channel, now) }
}

pub spec fn Relay.forwards_anywhere(
  self,
  group: Group,
  source: Source,
  now: MonotonicTime,
) -> Bool {
  any channel: Channel { @forwards(channel, group, source, now) }
}

// Upstream it wants exactly what at least one channel forwards.
pub spec fn Relay.is_exact(self, now: MonotonicTime) -> Bool {
  every group: Group, source: Source {
    @listener().wants(group, source) == @forwards_anywhere(group, source, now)
  }
}

// The reports name all that has changed in what it wants upstream. None asks for a source that has
// ended everywhere, or drops one that's forwarded anywhere.
pub spec fn Relay.has_reported(
  self,
  before: Relay<Channel, Group, Source>,
  sent: [Outgoing<Channel, Group, Source>],
  now: MonotonicTime,
) -> Bool {
  every group: Group, source: Source {
    (is_joined, is_dropped) = (any_wants(sent, group, source), any_drops(sent, group, source))
    is_truthful = if @forwards_anywhere(group, source, now) {
      not is_dropped
    } else {
      not is_joined
    }

    is_truthful
      and @listener().wants(group, source)
        == (is_joined or (before.listener().wants(group, source) and not is_dropped))
  }
}

// The reports ask for just what at least one channel forwards.
pub spec fn Relay.is_all_asked_for(
  self,
  sent: [Outgoing<Channel, Group, Source>],
  now: MonotonicTime,
) -> Bool {
  every group: Group, source: Source {
    any_wants(sent, group, source) == @forwards_anywhere(group, source, now)
  }
}

// The changes that the caller has collected say that this channel forwards this source.
pub spec fn Relay.has_told(self, channel: Channel, group: Group, source: Source) -> Bool {
  if @removed.get(channel) is some(told) { return feeds.has(told, group, source) }
  @gateway(channel) is some(gateway) and feeds.has(gateway.watch.told, group, source)
}

pub spec fn Relay.keeps_watch(
  self,
  before: Relay<Channel, Group, Source>,
  now: MonotonicTime,
) -> Bool {
  (if before.has_steady_clock(now) { @has_steady_clock(now) })
    and every channel: Channel, group: Group, source: Source {
      @has_told(channel, group, source) == before.has_told(channel, group, source)
    }
}

// The other channels' gateways are just as they were.
spec fn Relay.keeps_others(self, before: Relay<Channel, Group, Source>, channel: Channel) -> Bool {
  every other: Channel {
    other == channel or identical(@gateway(other), before.gateway(other))
  }
}

spec fn Relay.keeps_gateways(self, before: Relay<Channel, Group, Source>) -> Bool {
  every channel: Channel { identical(@gateway(channel), before.gateway(channel)) }
}

spec fn Relay.keeps_feeds(self, before: Relay<Channel, Group, Source>, now: MonotonicTime) -> Bool {
  every channel: Channel, group: Group, source: Source {
    @forwards(channel, group, source, now) == before.forwards(channel, group, source, now)
  }
}

spec fn any_wants<Channel: Key + Copy + Owned, Group: Key + Copy + Owned, Source: Key + Copy + Owned>(
  sent: [Outgoing<Channel, Group, Source>],
  group: Group,
  source: Source,
) -> Bool {
  any message in sent {
    message is :upstream(report) and report.group == group and report.wanted.has(source)
  }
}

spec fn any_drops<Channel: Key + Copy + Owned, Group: Key + Copy + Owned, Source: Key + Copy + Owned>(
  sent: [Outgoing<Channel, Group, Source>],
  group: Group,
  source: Source,
) -> Bool {
  any message in sent {
    message is :upstream(report) and report.group == group and report.dropped.has(source)
  }
}

// The changes that have been collected add up to just what's forwarded.
pub spec fn Relay.has_told_all(self, now: MonotonicTime) -> Bool {
  every channel: Channel, group: Group, source: Source {
    @has_told(channel, group, source) == @forwards(channel, group, source, now)
  }
}

// The changes name just what the caller has newly been told.
pub spec fn Relay.has_told_just(
  self,
  before: Relay<Channel, Group, Source>,
  changes: [ChannelChange<Channel, Group, Source>],
) -> Bool {
  every channel: Channel, group: Group, source: Source {
    (was_told, is_told) =
      (before.has_told(channel, group, source), @has_told(channel, group, source))
    any_starts_on(changes, channel, group, source) == (is_told and not was_told)
      and any_stops_on(changes, channel, group, source) == (was_told and not is_told)
  }
}

// All that decides what's sent is just as it was.
spec fn Relay.differs_only_in_changes(self, before: Relay<Channel, Group, Source>) -> Bool {
  identical(@upstream, before.upstream)
    and identical(@schedule.ticks, before.schedule.ticks)
    and identical(@schedule.ends, before.schedule.ends)
    and every channel: Channel {
      match (@downstream.get(channel), before.downstream.get(channel)) {
        (some(downstream), some(was)) => identical(downstream.relayed, was.relayed)
          and downstream.gateway.differs_only_in_watch(was.gateway)
        (none, none) => true
        else => false
      }
    }
}

pub spec fn any_starts_on<Channel: Key + Copy + Owned, Group: Key + Copy + Owned, Source: Key + Copy + Owned>(
  changes: [ChannelChange<Channel, Group, Source>],
  channel: Channel,
  group: Group,
  source: Source,
) -> Bool {
  any change in changes {
    change.channel == channel and change.group == group and change.started.has(source)
  }
}

pub spec fn any_stops_on<Channel: Key + Copy + Owned, Group: Key + Copy + Owned, Source: Key + Copy + Owned>(
  changes: [ChannelChange<Channel, Group, Source>],
  channel: Channel,
  group: Group,
  source: Source,
) -> Bool {
  any change in changes {
    change.channel == channel and change.group == group and change.stopped.has(source)
  }
}

pub proof fn wants_all_forwarded<Channel: Key + Copy + Owned, Group: Key + Copy + Owned, Source: Key + Copy + Owned>(
  relay: Relay<Channel, Group, Source>,
  now: MonotonicTime,
) {
  claim every group: Group, source: Source {
    if relay.has_steady_clock(now) and relay.forwards_anywhere(group, source, now) {
      relay.listener().wants(group, source)
    }
  }
}

proof fn exact_if_channels_are<Channel: Key + Copy + Owned, Group: Key + Copy + Owned, Source: Key + Copy + Owned>(
  relay: Relay<Channel, Group, Source>,
  now: MonotonicTime,
) {
  spec are_exact = every _, downstream in relay.downstream { downstream.is_exact(now) }

  claim if are_exact { relay.is_exact(now) }

  prove every channel: Channel, group: Group, source: Source {
    if are_exact {
      relay.upstream.routes.has(channel, group, source)
        == relay.forwards(channel, group, source, now)
    }
  }
}

proof fn told_unless_due<Channel: Key + Copy + Owned, Group: Key + Copy + Owned, Source: Key + Copy + Owned>(
  relay: Relay<Channel, Group, Source>,
  now: MonotonicTime,
) {
  claim every channel: Channel, group: Group, source: Source {
    if relay.has_steady_clock(now) and not relay.schedule.changes.is_due(channel, now) {
      relay.has_told(channel, group, source) == relay.forwards(channel, group, source, now)
    }
  }
}
