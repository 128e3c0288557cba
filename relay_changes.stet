// Collects the changes of all of a relay's channels, including those that have been removed.

part of relay

// A Change on one of the downstream channels.
pub data ChannelChange<Channel: Key + Copy + Owned, Group: Key + Copy + Owned, Source: Key + Copy + Owned> {
  channel: Channel,
  group: Group,
  started: Filter<Source>,
  stopped: Filter<Source>,
}

// Returns what has changed since this was last called, or since the relay began. Each channel's
// group that differs comes once, in no particular order.
pub fn Relay.take_changes(
  edit self,
  now: MonotonicTime,
) -> List<ChannelChange<Channel, Group, Source>> {
  claim if (old self).has_steady_clock(now) {
    @has_steady_clock(now) and @has_told_all(now) and @has_told_just(old self, result)
  }

  claim @differs_only_in_changes(old self)

  var changes = List<ChannelChange<Channel, Group, Source>>()
  due = @schedule.changes.due_by(now)
  for at, channel in due {
    invariant @differs_only_in_changes(old self)
    invariant if (old self).has_steady_clock(now) {
      @has_steady_clock(now) and @has_told_just(old self, changes)
    }

    invariant if (old self).has_steady_clock(now) {
      every other: Channel, group: Group, source: Source {
        @has_told(other, group, source)
          == if due[..at].has(other) {
            (old self).forwards(other, group, source, now)
          } else {
            (old self).has_told(other, group, source)
          }
      }
    }

    spec before = self
    found = on_channel(channel, @take_changes_on(channel, now))
    prove @has_told_just(before, found) and @keeps_feeds(old self, now)
    prove every other: Channel, group: Group, source: Source {
      was_told = before.has_told(other, group, source)
      if (old self).has_steady_clock(now) and @has_told(other, group, source) != was_told {
        was_told == (old self).has_told(other, group, source)
      }
    }

    changes.append(found)
  }

  proof told_unless_due(old self, now)
  changes
}

fn on_channel<Channel: Key + Copy + Owned, Group: Key + Copy + Owned, Source: Key + Copy + Owned>(
  channel: Channel,
  changes: [Change<Group, Source>],
) -> List<ChannelChange<Channel, Group, Source>> {
  claim every other: Channel, group: Group, source: Source {
    any_starts_on(result, other, group, source)
        == (other == channel and feeds.any_starts(changes, group, source))
      and any_stops_on(result, other, group, source)
        == (other == channel and feeds.any_stops(changes, group, source))
  }

  changes.map(change => ChannelChange {
    channel,
    group: change.group,
    started: change.started,
    stopped: change.stopped,
  })
}

fn Relay.take_changes_on(
  edit self,
  channel: Channel,
  now: MonotonicTime,
) -> List<Change<Group, Source>> {
  claim @differs_only_in_changes(old self)
    and if (old self).has_steady_clock(now) { @has_steady_clock(now) }
  claim every other: Channel, group: Group, source: Source {
    (was_told, is_told) =
      ((old self).has_told(other, group, source), @has_told(other, group, source))
    if other == channel {
      feeds.any_starts(result, group, source) == (is_told and not was_told)
        and feeds.any_stops(result, group, source) == (was_told and not is_told)
        and if (old self).has_steady_clock(now) {
          is_told == @forwards(channel, group, source, now)
        }
    } else {
      is_told == was_told
    }
  }

  if @removed.swap_remove(channel) is some(told) {
    @schedule.changes.cancel(channel)
    return feeds.stopping(told)
  }

  edit downstream = @downstream.get(channel) else panic("it has a timer, and wasn't removed")
  changes = downstream.take_changes(now)
  @schedule.changes.set(channel, downstream.gateway.next_change())
  changes
}

// When to call `take_changes` next, which may be early but is never late. Ask again after each call
// that edits the relay.
pub fn Relay.next_change(self) -> MonotonicTime {
  claim every time: MonotonicTime {
    if @has_steady_clock(time) and time < result { @has_told_all(time) }
  } by {
    told_unless_due(self, time)
  }

  @schedule.changes.next_due()
}
