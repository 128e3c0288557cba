// The lemmas that the relay's proofs share.

part of relay

pub proof fn wants_all_forwarded<Channel: Key + Copy + Owned, Group: Key + Copy + Owned, Source: Key + Copy + Owned>(
  relay: Relay<Channel, Group, Source>,
  now: MonotonicTime,
) {
  claim every group: Group, source: Source {
    if relay.is_watched(now) and relay.forwards_anywhere(group, source, now) {
      relay.listener().wants(group, source)
    }
  }
}

proof fn exact_if_channels_are<Channel: Key + Copy + Owned, Group: Key + Copy + Owned, Source: Key + Copy + Owned>(
  relay: Relay<Channel, Group, Source>,
  now: MonotonicTime,
) {
  spec are_exact = every _, downstream in relay.downstream { downstream.is_exact(now) }

  claim if are_exact { relay.is_exact(now) }

  prove every channel: Channel, group: Group, source: Source {
    if are_exact {
      relay.upstream.routes.has(channel, group, source)
        == relay.forwards(channel, group, source, now)
    }
  }
}

proof fn told_unless_due<Channel: Key + Copy + Owned, Group: Key + Copy + Owned, Source: Key + Copy + Owned>(
  relay: Relay<Channel, Group, Source>,
  now: MonotonicTime,
) {
  claim every channel: Channel, group: Group, source: Source {
    if relay.is_watched(now) and not relay.schedule.changes.is_due(channel, now) {
      relay.has_told(channel, group, source) == relay.forwards(channel, group, source, now)
    }
  }
}
