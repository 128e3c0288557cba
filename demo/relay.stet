// A relay brings a match's cameras from upstream to the viewers in two rooms. The clock is
// simulated, so this takes no time.

import listening { Filter, Gateway, Listener, Outgoing, Relay, draws }

const group = "football"

type Building {
  start: MonotonicTime,
  now: MonotonicTime,
  // The gateway on the upstream channel.
  provider: Gateway<Text, Text>,
  // Each room is a downstream channel, with one viewer.
  relay: Relay<Text, Text, Text>,
  viewers: Map<Text, Listener<Text, Text>>,
}

// Each of the relay's messages says which channel it's for.
fn Building.send(edit self, messages: List<Outgoing<Text, Text, Text>>) {
  for message in messages {
    match message {
      :upstream(report) => if @provider.hear_report(report, @now) is some(check) {
        @relay.hear_upstream_query(check, @now, Random.below(draws))
      }
      :downstream(room, query) => @viewers[room].hear_query(query, @now, Random.below(draws))
    }
  }
}

fn Building.open(edit self, room: Str) {
  @viewers[room] = Listener.new()
  @relay.add_channel(room, 1, @now)
  @send(@relay.tick(@now))
}

fn Building.close(edit self, room: Str) {
  @show("The {room} closes")
  @viewers.swap_remove(room)
  @send(@relay.remove_channel(room, @now))
}

fn Building.listen(edit self, room: Str, filter: Filter<Text>) {
  @show("The {room} wants {describe(filter)}")
  report = @viewers[room].listen(group, filter, @now) else return
  @send(@relay.hear_report(room, report, @now))
}

fn Building.next_event(self) -> MonotonicTime {
  var next = min(@provider.next_tick(), min(@relay.next_tick(), @relay.next_change()))
  for _, viewer in @viewers { next = min(next, viewer.next_tick()) }
  min(next, @provider.next_change())
}

fn Building.wait(edit self, duration: Duration) {
  end = @now + duration
  while @next_event() <= end {
    @now = @next_event()
    for query in @provider.tick(@now) {
      @relay.hear_upstream_query(query, @now, Random.below(draws))
    }

    @send(@relay.tick(@now))
    for room in @viewers.keys() {
      for report in @viewers[room].tick(@now) { @send(@relay.hear_report(room, report, @now)) }
    }

    // A real program would apply these to its forwarding table, or ask `forwards_to` each time.
    for change in @relay.take_changes(@now) {
      @show_change(change.channel, change.started, change.stopped)
    }

    for change in @provider.take_changes(@now) {
      @show_change("upstream", change.started, change.stopped)
    }
  }

  @now = end
}

fn Building.show_change(self, channel: Str, started: Filter<Text>, stopped: Filter<Text>) {
  if not started.is_empty() { @show("  {channel}: started {describe(started)}") }
  if not stopped.is_empty() { @show("  {channel}: stopped {describe(stopped)}") }
}

fn Building.show(self, event: Str) { Console.print("{"{@now - @start}".pad_start(4)}  {event}") }

fn describe(filter: Filter<Text>) -> Text {
  match filter {
    :include(sources) => if sources.is_empty() { "nothing" } else { names(sources.keys()) }
    :exclude(sources) => if sources.is_empty() {
      "everything"
    } else {
      "all but {names(sources.keys())}"
    }
  }
}

fn names(unsorted: [Text]) -> Text { unsorted.sorted().join(", ") }

fn main() {
  now = Clock.monotonic()
  var building = Building {
    start: now,
    now,
    provider: Gateway.new(1, now),
    relay: Relay.new(),
    viewers: Map(),
  }

  building.open("bar")
  building.open("lounge")
  building.wait(1s)

  building.listen("bar", Filter.only(["goal", "pitch"]))
  building.wait(4s)
  building.listen("lounge", Filter.only(["crowd", "goal"]))
  building.wait(295s)
  rooms = building.relay.forwards_to(group, "goal", building.now)
  building.show("The goal camera goes to: {names(rooms)}")

  building.listen("bar", Filter.nothing())
  building.wait(100s)
  building.close("lounge")
  building.wait(10s)
}
