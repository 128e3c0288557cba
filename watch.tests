import ./gateway { Gateway }
import ./helpers { at, check_query, drops, general_query, starts, stops, tick_until, wants }
import ./message { Report }

// It finds its first changes in one way, and later ones in another.
fn new_gateway(has_been_asked: Bool = true) -> Gateway<Text, Int> {
  var gateway = Gateway<Text, Int>.new(5, at(0s))
  if has_been_asked { expect gateway.take_changes(at(0s)).is_empty() }
  gateway
}

fn hear(edit gateway: Gateway<Text, Int>, report: Report<Text, Int>, elapsed: Duration) {
  tick_until(edit gateway, elapsed)
  _ = gateway.hear_report(report, at(elapsed))
}

fn changes(edit gateway: Gateway<Text, Int>, elapsed: Duration) -> List<Change<Text, Int>> {
  tick_until(edit gateway, elapsed)
  gateway.take_changes(at(elapsed))
}

test "a gateway says just which sources have started and stopped" {
  var gateway = new_gateway(each(false, true))
  hear(edit gateway, wants("news", Filter.only([1, 2])), 1s)
  expect gateway.next_change() <= at(1s)
  expect changes(edit gateway, 1s) == [starts("news", Filter.only([1, 2]))]
  hear(edit gateway, wants("news", Filter.all_but([2, 3])), 2s)
  expect changes(edit gateway, 2s) == [starts("news", Filter.all_but([1, 2, 3]))]
  for elapsed in [2s, 271s - 1us] { expect changes(edit gateway, elapsed).is_empty() }

  expect gateway.next_change() == at(271s)
  expect changes(edit gateway, 271s) == [stops("news", Filter.only([2]))]
  expect gateway.next_change() == at(272s)
  expect changes(edit gateway, 272s) == [stops("news", Filter.all_but([2, 3]))]
  expect gateway.next_change() == MonotonicTime.distant_future() and gateway.watch.told.is_empty()
}

test "changes that cancel out give nothing" {
  var gateway = new_gateway(each(false, true))
  hear(edit gateway, wants("news", Filter.only([1])), 1s)
  expect changes(edit gateway, 1s) == [starts("news", Filter.only([1]))]
  hear(edit gateway, Report { ..wants("news", Filter.only([2])), dropped: Filter.only([1]) }, 10s)
  hear(edit gateway, drops("news", Filter.only([2])), 11s)
  hear(edit gateway, wants("news", Filter.only([1])), 20s)
  expect changes(edit gateway, 21s).is_empty()
}

test "a renewal gives nothing, and its end is found with no ticks at all" {
  var gateway = new_gateway()
  filter = each(Filter.only([1]), Filter.all_but([1]))
  _ = gateway.hear_report(wants("news", filter), at(0s))
  expect gateway.take_changes(at(0s)) == [starts("news", filter)]
  _ = gateway.hear_report(wants("news", filter), at(100s))
  for elapsed in [100s, 270s, 370s - 1us] { expect gateway.take_changes(at(elapsed)).is_empty() }
  expect gateway.take_changes(at(each(370s, 1h))) == [stops("news", filter)]
}

test "another gateway's check brings the next change forward" {
  var gateway = new_gateway()
  gateway.hear_query(general_query(4), at(0s))
  hear(edit gateway, wants("news", Filter.everything()), 1s)
  _ = changes(edit gateway, 1s)
  checked = each(Filter.only([1]), Filter.all_but([1]))
  gateway.hear_query(check_query(4, checked), at(10s))
  expect gateway.next_change() == at(12s)
  expect changes(edit gateway, 12s) == [stops("news", checked)]
}

test "a gateway that's never asked keeps nothing for its changes" {
  var gateway = new_gateway(has_been_asked: false)
  hear(edit gateway, wants("news", Filter.only([1, 2])), 1s)
  hear(edit gateway, drops("news", Filter.only([1])), 2s)
  expect gateway.watch.told.is_empty() and gateway.watch.timers.names().is_empty()
}

test "changes that nobody collects don't pile up" {
  var gateway = new_gateway()
  told = each(Filter.only([0]), Filter.everything())
  hear(edit gateway, wants("news", told), 0s)
  _ = changes(edit gateway, 0s)
  for n in 1..=100 {
    hear(edit gateway, wants("news", Filter.only([n])), n * 100s)
    hear(edit gateway, wants("group {n}", Filter.everything()), n * 100s)
    expect gateway.watch.timers.names().size <= 9
  }

  tick_until(edit gateway, 3h)
  expect gateway.watch.timers.names().size == 1
  expect changes(edit gateway, 3h) == [stops("news", told)]
}

test "sources that were once named don't pile up while their group stays in exclude mode" {
  var gateway = new_gateway()
  is_collected = each(false, true)
  for n in 1..=100 {
    for wanted in [Filter.only([n]), Filter.everything()] {
      hear(edit gateway, wants("news", wanted), n * 100s)
      if is_collected { _ = changes(edit gateway, n * 100s) }
    }

    expect gateway.watch.timers.names().size <= 4
  }
}
