import ./helpers { at, drops, wants }

fn new_listener(timing: Timing = Timing {}) -> Listener<Text, Int> { Listener.new(timing) }

test "a change is reported at once, and names only the sources that changed" {
  var listener = new_listener()
  expect listener.listen("news", Filter.only([1, 2]), at(0s)) == wants("news", Filter.only([1, 2]))
  expect listener.listen("news", Filter.all_but([2, 3]), at(0s))
    == Report { group: "news", wanted: Filter.all_but([1, 2, 3]), dropped: Filter.only([2]) }
  expect listener.wants("news", 1)
    and not listener.wants("news", 2)
    and not listener.wants("sport", 1)
  expect listener.groups() == ["news"]

  expect listener.leave("news", at(0s)) == drops("news", Filter.all_but([2, 3]))
  expect listener.groups().is_empty()
}

test "nothing is reported when nothing changes" {
  var listener = new_listener()
  expect listener.leave("news", at(0s)) is none
  expect listener.next_tick() == MonotonicTime.distant_future()
  _ = listener.listen("news", Filter.only([1, 2]), at(0s))
  expect listener.listen("news", Filter.only([2, 1]), at(0s)) is none
}

test "a change is sent as many times as the robustness says" {
  robustness = each(1..=4)
  var listener = new_listener(Timing { robustness })
  _ = listener.listen("news", Filter.everything(), at(0s))
  for second in 1..robustness {
    expect listener.next_tick() == at(second * 1s)
      and listener.tick(at(second * 1s - 1us)).is_empty()
    expect listener.tick(at(second * 1s)) == [wants("news", Filter.everything())]
  }

  expect listener.next_tick() == MonotonicTime.distant_future()
}

test "a change that has been undone isn't repeated as it was" {
  var listener = new_listener()
  _ = listener.listen("news", Filter.only([1, 2]), at(0s))
  _ = listener.listen("news", Filter.only([2]), at(0.5s))
  expect listener.tick(at(1s))
    == [Report { group: "news", wanted: Filter.only([2]), dropped: Filter.only([1]) }]
  expect listener.tick(at(1.5s)) == [drops("news", Filter.only([1]))]
}
