// The gateway's side: it merges reports into a timed filter for each group, says what to forward,
// and does the asking unless a gateway with a lower id does.

import ./filter { Filter }
import ./interest { Interest }
import ./message { GatewayId, Query, Report }
import ./timing { Timing }

pub type Gateway<Group: Key + Copy + Owned, Source: Key + Copy + Owned> {
  pub readonly id: GatewayId,
  // The querier's timing replaces the one that the gateway started with.
  pub readonly timing: Timing,
  interests: Map<Group, Interest<Source>>,
  // Until this time, another gateway is the querier.
  defers_until: MonotonicTime,
  next_general_query: MonotonicTime,
  // How many more general queries follow at the shorter startup interval.
  startup_queries: Int,
}

// A new gateway is the querier until it hears otherwise, and its first query is due at once.
pub fn Gateway.new(
  id: GatewayId,
  now: MonotonicTime,
  timing: Timing = Timing {},
) -> Gateway<Group, Source> {
  claim every group: Group, source: Source, time: MonotonicTime {
    not result.forwards(group, source, time)
  }

  claim result.is_querier(now) and result.next_tick() == now

  Gateway {
    id,
    timing,
    interests: Map(),
    defers_until: MonotonicTime.distant_past(),
    next_general_query: now,
    startup_queries: timing.robustness - 1,
  }
}

pub fn Gateway.is_querier(self, now: MonotonicTime) -> Bool { now >= @defers_until }

// Whether a message that this source sent to this group should be forwarded.
pub fn Gateway.forwards(self, group: Group, source: Source, now: MonotonicTime) -> Bool {
  now < @deadline(group, source)
}

// When forwarding stops, if nothing more is heard. It's in the past for a source that's unwanted.
pub fn Gateway.deadline(self, group: Group, source: Source) -> MonotonicTime {
  interest = @interests.get(group) else return MonotonicTime.distant_past()
  interest.deadline(source)
}

// All that's forwarded for a group, which is what the gateway needs from upstream.
pub fn Gateway.filter(self, group: Group, now: MonotonicTime) -> Filter<Source> {
  claim every source: Source { result.has(source) == @forwards(group, source, now) }

  interest = @interests.get(group) else return Filter.nothing()
  interest.wanted_at(now, Filter.everything())
}

// When the group's filter next shrinks, if nothing more is heard.
pub fn Gateway.next_expiry(self, group: Group, now: MonotonicTime) -> MonotonicTime? {
  claim every source: Source {
    if @forwards(group, source, now) {
      result is some(next) and now < next <= @deadline(group, source)
    }
  }

  (try @interests.get(group)).next_deadline(now)
}

// The groups that have anything forwarded, in no particular order.
pub fn Gateway.groups(self, now: MonotonicTime) -> List<Group> {
  @interests.filter_map((group, interest) => {
    if interest.next_deadline(now) is none { none } else { copy group }
  })
}

pub fn Gateway.hear_report(edit self, report: Report<Group, Source>, now: MonotonicTime) {
  claim every group: Group, source: Source {
    was = (old self).deadline(group, source)
    is_wanted = group == report.group and report.wanted.has(source)
    @deadline(group, source)
      == if is_wanted { max(was, now + @timing.interest_timeout()) } else { was }
  }

  if not report.wanted.is_empty() {
    edit interest = @interests.get_or_insert(report.group, Interest.new())
    interest.extend(report.wanted, now + @timing.interest_timeout())
  }
}

// Takes in another gateway's query. The gateway's own, if the channel echoes them, are ignored.
pub fn Gateway.hear_query(edit self, query: Query<Group, Source>, now: MonotonicTime) {
  claim every time: MonotonicTime {
    @is_querier(time)
      == if query.check is none and query.from < @id {
        time >= now + query.timing.takeover_timeout()
      } else {
        (old self).is_querier(time)
      }
  }

  // Only a general query renews everyone's interest. If a check could put off the takeover too, a
  // querier that died just after one would be replaced too late.
  if query.check is none and query.from < @id {
    @timing = query.timing
    @defers_until = now + query.timing.takeover_timeout()
    @next_general_query = @defers_until
    @startup_queries = 0
  }
}

// When `tick` next has work to do. Ask again after each call that edits the gateway.
pub fn Gateway.next_tick(self) -> MonotonicTime { @next_general_query }

// Returns the queries that are due, for the caller to send. It does no harm to call it early.
pub fn Gateway.tick(edit self, now: MonotonicTime) -> List<Query<Group, Source>> {
  var queries = List<Query<Group, Source>>()
  if now >= @next_general_query {
    queries.push(Query { from: @id, timing: @timing, check: none })
    if @startup_queries > 0 {
      @startup_queries -= 1
      @next_general_query = now + @timing.startup_interval()
    } else {
      @next_general_query = now + @timing.query_interval
    }
  }

  queries
}
