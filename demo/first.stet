import listening { Filter, Gateway, Listener, Query, Report, draws }

// Groups and sources are both named by a Text here.
type Channel {
  now: MonotonicTime,
  gateway: Gateway<Text, Text>,
  listeners: List<Listener<Text, Text>>,
}

fn Channel.send_query(edit self, query: Query<Text, Text>) {
  for edit listener in @listeners { listener.hear_query(query, @now, Random.below(draws)) }
}

fn Channel.send_report(edit self, report: Report<Text, Text>) {
  if @gateway.hear_report(report, @now) is some(check) { @send_query(check) }
}

// This is the loop that every caller needs.
fn Channel.run_for(edit self, duration: Duration) {
  end = @now + duration
  loop {
    var next = @gateway.next_tick()
    for listener in @listeners { next = min(next, listener.next_tick()) }

    // A real program sleeps until then, or until a message comes, and then reads the clock.
    @now = min(next, end)
    if next > end { return }
    for query in @gateway.tick(@now) { @send_query(query) }
    for index in 0..@listeners.size {
      for report in @listeners[index].tick(@now) { @send_report(report) }
    }
  }
}

fn Channel.listen(edit self, index: Int, filter: Filter<Text>) {
  if @listeners[index].listen("match", filter, @now) is some(report) { @send_report(report) }
}

fn Channel.show(self, event: Str) {
  forwarded = ["ads", "crowd", "goal"].filter(source => @gateway.forwards("match", source, @now))
  Console.print("{event}: {forwarded.join(", ")}")
}

fn main() {
  (now, ann, bob) = (Clock.monotonic(), 0, 1)
  var channel = Channel {
    now,
    gateway: Gateway.new(1, now),
    listeners: [Listener.new(), Listener.new()],
  }

  channel.run_for(1s)  // The gateway has its first tick before it hears anything.

  channel.listen(ann, Filter.only(["goal"]))
  channel.listen(bob, Filter.all_but(["ads"]))
  channel.run_for(1h)
  channel.show("Both are listening")

  channel.listen(bob, Filter.nothing())
  channel.run_for(2s)  // The gateway asks who remains, and Ann answers.
  channel.show("Bob has left")
}
