test "the default timeouts" {
  timing = Timing {}
  expect timing.interest_timeout() == 270s
  expect timing.takeover_timeout() == 255s
  expect timing.check_timeout() == 2s
  expect timing.check_response_time() == 500ms
  expect timing.overtaking_limit() == 250ms
  expect timing.startup_interval() == 31.25s
  expect timing.general_response_time() == 10s
}

test "the timeouts follow the settings" {
  timing = Timing { robustness: 3, query_interval: 10s, response_time: 4s, repeat_interval: 100ms }
  expect timing.interest_timeout() == 38s
  expect timing.takeover_timeout() == 32s
  expect timing.check_timeout() == 300ms
  expect timing.check_response_time() == 50ms
  expect timing.overtaking_limit() == 25ms
  expect timing.startup_interval() == 4s
  expect timing.general_response_time() == 3.95s
}

expect Timing.of(2, 125s, 10s, 1s) == Timing {}
expect Timing.of(0, 125s, 10s, 1s) is none
expect Timing.of(2, 10s, 10s, 1s) is none
expect Timing.of(2, 125s, 0s, 1s) is none
expect Timing.of(2, 125s, 10s, 0s) is none

expect random_delay(10s, 0) == 0s
expect random_delay(10s, draws / 2) == 5s
expect random_delay(10s, draws - 1) == 10s - 10us
expect random_delay(1_000_000h, draws / 4) == 250_000h

test "a message that could overtake another has a copy, even at a robustness of 1" {
  (robustness, usual, if_overtaking) = each((1, 0, 1), (2, 1, 1), (3, 2, 2))
  timing = Timing { robustness }
  expect timing.copies_after_first(false) == usual
  expect timing.copies_after_first(true) == if_overtaking
}
