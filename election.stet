// A gateway's part in the election: whether it's the one that asks, which timing it goes by, and
// when its regular work is due by that timing.
//
// A gateway asks, with its own timing, until it defers to another and adopts that one's. If the
// other then goes quiet, it takes over and goes back to its own.

import ./timing { Timing }

pub type Election {
  // The timing that the gateway was made with.
  pub readonly own_timing: Timing,
  // Its own timing, or the one that it has adopted. Only `take_over_if_due` ends an adoption, so
  // call that before going by this.
  pub readonly timing: Timing,
  // Until this time, another gateway is the querier.
  pub readonly defers_until: MonotonicTime,
  pub readonly next_general_query: MonotonicTime,
  // What that query carries. After a takeover, it may ask for quicker answers.
  pub readonly next_query_timing: Timing,
  // How many more general queries follow at the shorter startup interval.
  startup_queries: Int,
  // When to free what has ended, which is done once in each query interval, whoever is asking. No
  // answer depends on its being done in time.
  next_sweep: MonotonicTime,
}
  claim @next_general_query >= @defers_until
  // An adopted timing lasts no longer than the next general query, which is the takeover.
  claim @timing == @own_timing or @next_general_query == @defers_until
  claim @next_query_timing.response_time <= min(@timing.response_time, @own_timing.response_time)
  claim @next_query_timing.query_interval == @own_timing.query_interval

pub fn Election.new(timing: Timing, now: MonotonicTime) -> Election {
  Election {
    own_timing: timing,
    timing,
    defers_until: MonotonicTime.distant_past(),
    next_general_query: now,
    next_query_timing: timing,
    startup_queries: timing.robustness - 1,
    next_sweep: now + timing.query_interval,
  }
}

pub fn Election.is_querier(self, now: MonotonicTime) -> Bool { now >= @defers_until }

// Leaves the asking to a gateway that has just sent a general query with this timing.
pub fn Election.defer(edit self, timing: Timing, now: MonotonicTime) {
  @timing = timing
  @defers_until = now + timing.takeover_timeout()
  @next_general_query = @defers_until
  @startup_queries = 0

  // At a takeover, the deadlines that the adopted timing set only allow for its response time.
  response_time = min(@own_timing.response_time, timing.response_time)
  @next_query_timing = Timing { ..@own_timing, response_time }

  // A far slower timing may have put the next sweep off for days.
  @next_sweep = min(@next_sweep, @defers_until)
}

// Goes back to the gateway's own timing, if the querier has been quiet for too long.
pub fn Election.take_over_if_due(edit self, now: MonotonicTime) {
  claim @timing == (old self).timing_at(now)

  if not @is_querier(now) or @timing == @own_timing { return }
  @timing = @own_timing
  @next_sweep = min(@next_sweep, now + @timing.query_interval)
}

// When the next general query or sweep is due.
pub fn Election.next_due(self) -> MonotonicTime { min(@next_general_query, @next_sweep) }

// If a general query is due, returns the timing for it to carry, and plans the next one.
pub fn Election.take_general_query(edit self, now: MonotonicTime) -> Timing? {
  if now < @next_general_query { return none }

  // A general query is only due at the querier.
  @take_over_if_due(now)
  if @startup_queries > 0 {
    @startup_queries -= 1
    @next_general_query = now + @own_timing.startup_interval()
  } else {
    @next_general_query = now + @own_timing.query_interval
  }

  replace(edit @next_query_timing, @own_timing)
}

// Returns whether a sweep is due, and if so plans the next one.
pub fn Election.take_sweep(edit self, now: MonotonicTime) -> Bool {
  if now < @next_sweep { return false }
  @next_sweep = now + @timing.query_interval
  true
}

// The timing that a tick or a report would go by at this time.
pub spec fn Election.timing_at(self, now: MonotonicTime) -> Timing {
  if @is_querier(now) { @own_timing } else { @timing }
}
