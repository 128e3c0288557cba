test "a general query asks about everything, and a check only about its own sources" {
  general = Query<Text, Text> { from: 1, timing: Timing {}, check: none }
  expect general.asks_about("news", "a") and general.response_time() == 10s
  expect general.hold_time() == 0s

  check = Check<Text, Text> { group: "news", sources: Filter.only(["a"]), is_answered: false }
  query = Query { ..general, check }
  expect query.asks_about("news", "a") and query.response_time() == 500ms
  expect query.hold_time() == 250ms
  expect not query.asks_about("news", "b") and not query.asks_about("sport", "a")
}
