// The few times that a channel is tuned by, and all the timeouts that follow from them.

pub type Robustness = Int where it >= 1

pub data Timing {
  // How many times a change or a check is sent. One less than this may be lost with no harm.
  robustness: Robustness = 2,
  // The time between general queries.
  query_interval: Duration = 125s,
  // Listeners spread their answers to a general query over at most this long.
  response_time: Duration = 10s,
  // The time between the copies of a change or a check.
  repeat_interval: Duration = 1s,
} where 0s < response_time < query_interval and repeat_interval > 0s

// For values from outside. Returns none if they make no sense.
pub fn Timing.of(
  robustness: Int,
  query_interval: Duration,
  response_time: Duration,
  repeat_interval: Duration,
) -> Timing? {
  if not (0s < response_time < query_interval and repeat_interval > 0s) { return none }
  Timing {
    robustness: try Robustness.of(robustness),
    query_interval,
    response_time,
    repeat_interval,
  }
}

// JSON has no form for a Duration, so every format writes a Timing as this.
pub data WrittenTiming {
  robustness: Int,
  query_micros: Int,
  response_micros: Int,
  repeat_micros: Int,
}

pub Timing is StandIn {
  fn stand_in(self) -> WrittenTiming {
    WrittenTiming {
      robustness: @robustness,
      query_micros: @query_interval.micros(),
      response_micros: @response_time.micros(),
      repeat_micros: @repeat_interval.micros(),
    }
  }

  rejection = "must be positive throughout, with a response time that's under its query interval"

  fn from_stand_in(take written: WrittenTiming) -> Timing? {
    Timing.of(
      written.robustness,
      try Duration.checked_from_micros(written.query_micros),
      try Duration.checked_from_micros(written.response_micros),
      try Duration.checked_from_micros(written.repeat_micros),
    )
  }
}

// How long a report keeps a source forwarded. The second response time lets a gateway that takes
// over collect its answers before the old ones run out.
pub fn Timing.interest_timeout(self) -> Duration {
  @query_interval * @robustness + @response_time * 2
}

// How long a gateway waits for the querier's next general query before it takes over.
pub fn Timing.takeover_timeout(self) -> Duration {
  @query_interval * @robustness + @response_time / 2
}

// How long a source is still forwarded after a departure, if nobody answers the check.
pub fn Timing.check_timeout(self) -> Duration { @repeat_interval * @robustness }

// Listeners answer a check within this long. The other half of the interval is for
// the round trip, so that an answer to the last copy still comes in time.
pub fn Timing.check_response_time(self) -> Duration { @repeat_interval / 2 }

// One message may overtake another by less than this. So a listener waits this long before it
// answers a check, or a gateway could hear the answer first, and then count down in vain.
pub fn Timing.overtaking_limit(self) -> Duration { @repeat_interval / 4 }

// How many copies follow a change, a rejoin or a check. A message that could overtake an earlier
// one, which would then undo it, needs a copy even if the robustness allows for no losses.
pub fn Timing.copies_after_first(self, could_overtake: Bool) -> Int {
  max(@robustness - 1, Int(could_overtake))
}

// The time between a new gateway's first few general queries.
pub fn Timing.startup_interval(self) -> Duration { max(@query_interval / 4, @response_time) }

// Listeners answer a general query within this long. It leaves time for a round trip before the
// next one, or the two could share an answer, and a single loss would cost both.
pub fn Timing.general_response_time(self) -> Duration {
  round_trip = min(@repeat_interval, @response_time) / 2
  min(@response_time, @startup_interval() - round_trip)
}

pub const draws = 1_000_000

// A random number that picks a delay, from none at 0 to nearly the longest allowed at `draws - 1`.
pub type Draw = Int where 0 <= it < draws

pub fn random_delay(limit: Duration, draw: Draw) -> Duration {
  require limit >= 0s

  claim result == 0s or 0s < result < limit

  Int(i128(limit.micros()) * draw / draws) * 1us
}
