// The gateway's side: it merges reports into a timed filter for each group, and says what to
// forward.

import ./filter { Filter }
import ./interest { Interest }
import ./message { GatewayId, Report }
import ./timing { Timing }

pub type Gateway<Group: Key + Copy + Owned, Source: Key + Copy + Owned> {
  pub readonly id: GatewayId,
  pub readonly timing: Timing,
  interests: Map<Group, Interest<Source>>,
}

pub fn Gateway.new(id: GatewayId, timing: Timing = Timing {}) -> Gateway<Group, Source> {
  claim every group: Group, source: Source, time: MonotonicTime {
    not result.forwards(group, source, time)
  }

  Gateway { id, timing, interests: Map() }
}

// Whether a message that this source sent to this group should be forwarded.
pub fn Gateway.forwards(self, group: Group, source: Source, now: MonotonicTime) -> Bool {
  now < @deadline(group, source)
}

// When forwarding stops, if nothing more is heard. It's in the past for a source that's unwanted.
pub fn Gateway.deadline(self, group: Group, source: Source) -> MonotonicTime {
  interest = @interests.get(group) else return MonotonicTime.distant_past()
  interest.deadline(source)
}

// All that's forwarded for a group, which is what the gateway needs from upstream.
pub fn Gateway.filter(self, group: Group, now: MonotonicTime) -> Filter<Source> {
  claim every source: Source { result.has(source) == @forwards(group, source, now) }

  interest = @interests.get(group) else return Filter.nothing()
  interest.wanted_at(now, Filter.everything())
}

// When the group's filter next shrinks, if nothing more is heard.
pub fn Gateway.next_expiry(self, group: Group, now: MonotonicTime) -> MonotonicTime? {
  claim every source: Source {
    if @forwards(group, source, now) {
      result is some(next) and now < next <= @deadline(group, source)
    }
  }

  (try @interests.get(group)).next_deadline(now)
}

// The groups that have anything forwarded, in no particular order.
pub fn Gateway.groups(self, now: MonotonicTime) -> List<Group> {
  @interests.filter_map((group, interest) => {
    if interest.next_deadline(now) is none { none } else { copy group }
  })
}

pub fn Gateway.hear_report(edit self, report: Report<Group, Source>, now: MonotonicTime) {
  claim every group: Group, source: Source {
    was = (old self).deadline(group, source)
    is_wanted = group == report.group and report.wanted.has(source)
    @deadline(group, source)
      == if is_wanted { max(was, now + @timing.interest_timeout()) } else { was }
  }

  if not report.wanted.is_empty() {
    edit interest = @interests.get_or_insert(report.group, Interest.new())
    interest.extend(report.wanted, now + @timing.interest_timeout())
  }
}
