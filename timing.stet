// The few times that a channel is tuned by, and all the timeouts that follow from them.

pub type Robustness = Int where it >= 1

pub data Timing {
  // How many times a change or a check is sent. One less than this may be lost with no harm.
  robustness: Robustness = 2,
  // The time between general queries.
  query_interval: Duration = 125s,
  // Listeners spread their answers to a general query over this long.
  response_time: Duration = 10s,
  // The time between the copies of a change or a check.
  repeat_interval: Duration = 1s,
} where 0s < response_time < query_interval and repeat_interval > 0s

// How long a report keeps a source forwarded. The second response time lets a gateway that takes
// over collect its answers before the old ones run out.
pub fn Timing.interest_timeout(self) -> Duration {
  @query_interval * @robustness + @response_time * 2
}

// How long a gateway waits for the querier's next general query before it takes over.
pub fn Timing.takeover_timeout(self) -> Duration {
  @query_interval * @robustness + @response_time / 2
}

// How long a source is still forwarded after a departure, if nobody answers the check.
pub fn Timing.check_timeout(self) -> Duration { @repeat_interval * @robustness }

// Listeners spread their answers to a check over this long. The other half of the interval is for
// the round trip, so that an answer to the last copy still comes in time.
pub fn Timing.check_response_time(self) -> Duration { @repeat_interval / 2 }

// The time between a new gateway's first few general queries.
pub fn Timing.startup_interval(self) -> Duration { max(@query_interval / 4, @response_time) }

pub const draws = 1_000_000

// A random number that picks a delay, from none at 0 to nearly the longest allowed at `draws - 1`.
pub type Draw = Int where 0 <= it < draws

pub fn random_delay(limit: Duration, draw: Draw) -> Duration {
  require limit >= 0s

  claim 0s <= result <= limit

  Int(i128(limit.micros()) * draw / draws) * 1us
}
