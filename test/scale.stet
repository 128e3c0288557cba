// Follows many feeds through a relay, from start to timeout, collecting changes after every call.
// If each call walked all the feeds, it would go far past its time limit.

import listening { Filter, Relay, Report }
import ./stopwatch { timed }

const start = MonotonicTime.distant_past() + 1000h

table Shape | channel_count: Int {
  sources   | 1
  groups    | 1
  channels  | 1000
  // One group, with different sources on each channel.
  crowded   | 1000
}

// The channel, group and source of a report.
fn Shape.feed(self, index: Int) -> (Int, Int, Int) {
  match self {
    :sources | :crowded => (index % @channel_count, 0, index)
    :groups | :channels => (index % @channel_count, index, 0)
  }
}

type Run { shape: Shape, relay: Relay<Int, Int, Int>, starts: Int = 0, stops: Int = 0 }

fn Run.collect(edit self, now: MonotonicTime) {
  for change in @relay.take_changes(now) {
    is_start = change.stopped.is_empty()
    edit index = if is_start { @starts } else { @stops }
    (channel, group, source) = @shape.feed(index)
    (one, nothing) = (Filter.only([source]), Filter<Int>.nothing())
    expected = if is_start { (0s, one, nothing) } else { (270s, nothing, one) }
    found = (now - (start + index * 1ms), change.started, change.stopped)
    if found != expected or change.channel != channel or change.group != group {
      panic("a change was wrong")
    }

    index += 1
  }
}

fn Run.wait_until(edit self, end: MonotonicTime) {
  while @relay.next_tick() <= end {
    now = @relay.next_tick()
    _ = @relay.tick(now)
    @collect(now)
  }
}

fn follow(shape: Shape, count: Int) {
  var run = Run { shape, relay: Relay.new() }
  for channel in 0..shape.channel_count {
    run.relay.add_channel(channel, 5, start) catch _ { panic("each has its own name") }
  }

  for index in 0..count {
    now = start + index * 1ms
    run.wait_until(now)
    (channel, group, source) = shape.feed(index)
    report = Report { group, wanted: Filter.only([source]), dropped: Filter<Int>.nothing() }
    _ = run.relay.hear_report(channel, report, now)
    run.collect(now)
  }

  run.wait_until(start + count * 1ms + 280s)
  if run.starts != count or run.stops != count { panic("a change was lost") }
  if not run.relay.listener().groups().is_empty() { panic("a feed is still wanted upstream") }
}

fn main() {
  for shape in Shape.all {
    for (count, limit) in [(100_000, 5s), (200_000, 10s)] {
      timed("{shape.name}, {count} reports", limit, () => follow(shape, count))
    }
  }
}
