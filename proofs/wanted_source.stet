// The proof that a wanted source stays forwarded. Like proved.stet, users can't import it.
//
// A Channel joins a real Gateway and a real Listener, and watches one source. Its methods are all
// the things that can happen, in any order and any number of times, and each is proved to keep the
// type's claims. The other listeners may send any report at all. The other gateways may send checks
// and general queries whenever they like, or go quiet for ever, so the gateway here is the querier
// at some times and not at others.

import ../filter { Filter }
import ../gateway { Gateway }
import ../listener { Listener }
import ../message { GatewayId, Query, Report }
import ../timing { Draw, Timing }

// The longest that a message takes, and the most that a tick is late.
pub data Limits { latency: Duration, lateness: Duration }

// Times are kept well away from the ends of the clock, where sums stop growing.
const longest_timeout = 1_000_000h
const start_of_time = MonotonicTime.distant_past() + longest_timeout * 10
const end_of_time = MonotonicTime.distant_future() - longest_timeout * 10

// What it takes for messages to count as delivered.
pub fn Limits.suit(self, timing: Timing) -> Bool {
  0s <= @latency < timing.repeat_interval / 4
    and 0s <= @lateness
    and @latency * 2 + @lateness < timing.repeat_interval / 2
    and @latency * 3 + @lateness * 2 < timing.response_time / 2
    and timing.query_interval * timing.robustness < longest_timeout
    and timing.repeat_interval * timing.robustness < longest_timeout
}

// They have to suit each timing that a gateway has, or will go back to.
pub fn Limits.suit_gateway(self, gateway: Gateway<Int, Int>) -> Bool {
  @suit(gateway.timing)
    and @suit(gateway.election.own_timing)
    and @suit(gateway.election.next_query_timing)
}

pub data SentQuery { at: MonotonicTime, query: Query<Int, Int> }
pub data SentReport { at: MonotonicTime, report: Report<Int, Int> }

pub type Channel {
  pub readonly group: Int,
  pub readonly source: Int,
  pub readonly limits: Limits,
  pub readonly now: MonotonicTime,
  pub readonly gateway: Gateway<Int, Int>,
  pub readonly listener: Listener<Int, Int>,
  // The messages that are on their way.
  pub readonly queries_to_listener: List<SentQuery>,
  pub readonly queries_to_gateway: List<SentQuery>,
  pub readonly reports_to_gateway: List<SentReport>,
  // When the gateway has had time to hear the latest join or reconnection, or to ask after its
  // latest restart.
  pub readonly informed: MonotonicTime,
}
  // This is the rule. The claims below it say why it goes on holding.
  claim if @listener.wants(@group, @source) and @now > @informed {
    @gateway.forwards(@group, @source, @now)
  }

  claim @limits.suit_gateway(@gateway) and start_of_time <= @now <= end_of_time
  claim @now <= @gateway.general_query_due() + @limits.lateness
  claim @gateway.general_query_due() <= @now + @gateway.timing.takeover_timeout()
  claim every sent in @queries_to_listener { sent.at <= @now <= sent.at + @limits.latency }
  claim every sent in @reports_to_gateway { sent.at <= @now <= sent.at + @limits.latency }
  claim every sent in @queries_to_gateway {
    sent.at <= @now <= sent.at + @limits.latency and @allows(sent.query, sent.at)
  }

  claim every sent in @queries_to_gateway {
    if sent.query.check is not none and sent.query.asks_about(@group, @source) {
      @will_answer_after(sent)
    }
  }

  claim if @listener.wants(@group, @source) {
    @will_renew_before(max(@deadline(), @informed + 1us)) or @has_time_to_ask()
  }

// The gateways that this one would defer to share its timing. If that isn't its own, their queries
// arrive before it would take over and go back to its own.
spec fn Channel.allows(self, query: Query<Int, Int>, sent: MonotonicTime) -> Bool {
  is_own = query.timing == @gateway.election.own_timing
    and query.timing == @gateway.election.next_query_timing
  keeps_timing = is_own or sent + @limits.latency < @gateway.general_query_due()
  @limits.suit(query.timing)
    and (not @is_deferred_to(query) or (query.timing == @gateway.timing and keeps_timing))
}

fn Channel.is_deferred_to(self, query: Query<Int, Int>) -> Bool {
  query.check is none and query.from < @gateway.id
}

spec fn Channel.deadline(self) -> MonotonicTime { @gateway.deadline(@group, @source) }

// The longest that it takes from sending a query to hearing its answer.
fn Limits.to_hear_back(self, response_time: Duration) -> Duration {
  @latency + response_time + @lateness + @latency
}

// The listener has yet to answer this check, and won't before it has reached the gateway.
spec fn Channel.will_answer_after(self, check: SentQuery) -> Bool {
  earliest = check.at + check.query.hold_time()
  latest = check.at + @limits.latency + check.query.response_time()
  @listener.will_answer_check(@group, @source, earliest, latest)
    or any sent in @queries_to_listener { identical(sent, check) }
}

// A report that wants the source will be heard in time. It's on its way, or the listener owes it,
// or a query that asks for it is on its way.
spec fn Channel.will_renew_before(self, time: MonotonicTime) -> Bool {
  last_tick = time - @limits.latency - 1us
  is_sent = any sent in @reports_to_gateway {
    sent.report.group == @group and sent.report.wanted.has(@source) and sent.at <= last_tick
  }

  is_owed =
    @now <= last_tick and @listener.will_answer(@group, @source, last_tick - @limits.lateness)
  is_asked_for = any sent in @queries_to_listener {
    sent.query.asks_about(@group, @source)
      and sent.at + @limits.to_hear_back(sent.query.response_time()) < time
  }

  is_sent or is_owed or is_asked_for
}

// The gateway's own next general query would be answered in time. That stays true if it's put off
// by another gateway's, whose answer has come first.
spec fn Channel.has_time_to_ask(self) -> Bool {
  asked = @gateway.general_query_due() + @limits.lateness
  timing = if @now < @gateway.general_query_due() {
    @gateway.timing
  } else {
    @gateway.election.next_query_timing
  }

  asked + @limits.to_hear_back(timing.response_time) < @deadline()
    and every sent in @queries_to_gateway {
      if @is_deferred_to(sent.query) { sent.at + @gateway.timing.interest_timeout() <= @deadline() }
    }
}

pub fn Channel.new(
  group: Int,
  source: Int,
  limits: Limits,
  id: GatewayId,
  timing: Timing,
  listener_timing: Timing,
  now: MonotonicTime,
) -> Channel {
  require limits.suit(timing) and start_of_time <= now <= end_of_time

  Channel {
    group,
    source,
    limits,
    now,
    gateway: Gateway.new(id, now, timing),
    listener: Listener.new(listener_timing),
    queries_to_listener: [],
    queries_to_gateway: [],
    reports_to_gateway: [],
    informed: now,
  }
}

// Time can't pass the point where a message or a tick would be overdue.
pub fn Channel.may_wait_until(self, time: MonotonicTime) -> Bool {
  @now <= time <= end_of_time
    and time <= min(@gateway.next_tick(), @listener.next_tick()) + @limits.lateness
    and @queries_to_listener.all(sent => time <= sent.at + @limits.latency)
    and @queries_to_gateway.all(sent => time <= sent.at + @limits.latency)
    and @reports_to_gateway.all(sent => time <= sent.at + @limits.latency)
}

pub fn Channel.wait_until(edit self, time: MonotonicTime) {
  require @may_wait_until(time)

  @now = time
}

pub fn Channel.listen(edit self, group: Int, take filter: Filter<Int>) {
  if not @listener.wants(@group, @source) { @informed = @now + @limits.latency }
  report = @listener.listen(group, filter, @now) else return
  @reports_to_gateway.push(SentReport { at: @now, report })
}

// A rejoin with no break before it excuses nothing, so `informed` stays as it is.
pub fn Channel.rejoin(edit self) {
  reports = @listener.rejoin(@now)
  @reports_to_gateway.append(reports.map(report => SentReport { at: @now, report }))
}

// The link comes back, or is switched to a spare, and the listener rejoins. Anything at all may
// have happened to either side, but no query that the listener missed is still on its way.
pub fn Channel.reconnect(
  edit self,
  take gateway: Gateway<Int, Int>,
  take listener: Listener<Int, Int>,
) {
  require @limits.suit_gateway(gateway)
  proved require @now <= gateway.general_query_due() + @limits.lateness
  proved require gateway.general_query_due() <= @now + gateway.timing.takeover_timeout()

  @gateway = gateway
  @listener = listener
  @queries_to_listener = []
  @queries_to_gateway = []
  @informed = @now + @limits.latency
  reports = @listener.rejoin(@now)
  @reports_to_gateway = reports.map(report => SentReport { at: @now, report })
}

pub fn Channel.tick_listener(edit self) {
  reports = @listener.tick(@now)
  @reports_to_gateway.append(reports.map(report => SentReport { at: @now, report }))
}

pub fn Channel.tick_gateway(edit self) {
  queries = @gateway.tick(@now)
  @queries_to_listener.append(queries.map(query => SentQuery { at: @now, query }))
}

// The gateway forgets everything, and is ticked as it starts.
pub fn Channel.restart_gateway(edit self) {
  @gateway = Gateway.new(@gateway.id, @now, @gateway.timing)
  @informed = @now + @limits.to_hear_back(@gateway.timing.response_time)
  queries = @gateway.tick(@now)
  @queries_to_listener.append(queries.map(query => SentQuery { at: @now, query }))
}

pub fn Channel.hear_another_listener(edit self, report: Report<Int, Int>) {
  query = @gateway.hear_report(report, @now) else return
  @queries_to_listener.push(SentQuery { at: @now, query })
}

pub fn Channel.another_gateway_sends(edit self, query: Query<Int, Int>) {
  proved require @allows(query, @now)

  @queries_to_listener.push(SentQuery { at: @now, query })
  @queries_to_gateway.push(SentQuery { at: @now, query })
}

pub fn Channel.deliver_to_listener(edit self, index: Size, draw: Draw) {
  require index < @queries_to_listener.size

  sent = @queries_to_listener.remove(index)
  @listener.hear_query(sent.query, @now, draw)
}

pub fn Channel.deliver_query_to_gateway(edit self, index: Size) {
  require index < @queries_to_gateway.size

  sent = @queries_to_gateway.remove(index)
  @gateway.hear_query(sent.query, @now)
}

pub fn Channel.deliver_report(edit self, index: Size) {
  require index < @reports_to_gateway.size

  sent = @reports_to_gateway.remove(index)
  query = @gateway.hear_report(sent.report, @now) else return
  @queries_to_listener.push(SentQuery { at: @now, query })
}
