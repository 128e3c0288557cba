import ./helpers { at, wants }

fn new_gateway(id: GatewayId = 5) -> Gateway<Text, Int> { Gateway.new(id) }

test "only the groups and sources that were asked for are forwarded" {
  var gateway = new_gateway()
  expect not gateway.forwards("news", 1, at(0s))
  gateway.hear_report(wants("news", Filter.only([1])), at(0s))
  gateway.hear_report(wants("news", Filter.only([2])), at(0s))
  expect gateway.forwards("news", 1, at(0s)) and gateway.forwards("news", 2, at(0s))
  expect not gateway.forwards("news", 3, at(0s)) and not gateway.forwards("sport", 1, at(0s))
  expect gateway.filter("news", at(0s)) == Filter.only([1, 2])
  expect gateway.filter("sport", at(0s)) == Filter.nothing()
}

test "a source is blocked only if every listener does without it, whoever reports first" {
  var reports = [Filter.all_but([1, 2, 3]), Filter.all_but([2, 3, 4]), Filter.only([3])]
  reports.swap(0, each(0..3))
  reports.swap(1, each(1..3))
  var gateway = new_gateway()
  for filter in reports { gateway.hear_report(wants("news", filter), at(0s)) }
  expect gateway.filter("news", at(0s)) == Filter.all_but([2])
}

test "interest ends at exactly its timeout, counted from the last report" {
  var gateway = new_gateway()
  filter = each(Filter.only([1]), Filter.everything())
  gateway.hear_report(wants("news", filter), at(0s))
  gateway.hear_report(wants("news", filter), at(100s))
  expect gateway.forwards("news", 1, at(370s - 1us)) and not gateway.forwards("news", 1, at(370s))
  expect gateway.groups(at(370s - 1us)) == ["news"] and gateway.groups(at(370s)).is_empty()
}

// RFC 3376 would give source 1 a whole new timeout here.
test "a report that excludes a source doesn't keep it alive" {
  var gateway = new_gateway()
  gateway.hear_report(wants("news", Filter.everything()), at(0s))
  gateway.hear_report(wants("news", Filter.all_but([1])), at(100s))
  expect gateway.filter("news", at(270s - 1us)) == Filter.everything()
  expect gateway.filter("news", at(270s)) == Filter.all_but([1])
}

test "next_expiry gives each time at which the filter shrinks" {
  var gateway = new_gateway()
  gateway.hear_report(wants("news", Filter.only([1])), at(0s))
  gateway.hear_report(wants("news", Filter.all_but([1, 2])), at(10s))
  gateway.hear_report(wants("news", Filter.only([3])), at(20s))
  expect gateway.next_expiry("news", at(20s)) == at(270s)
  expect gateway.next_expiry("news", at(270s)) == at(280s)
  expect gateway.next_expiry("news", at(280s)) == at(290s)
  expect gateway.next_expiry("news", at(290s)) is none
  expect gateway.next_expiry("sport", at(20s)) is none
}
