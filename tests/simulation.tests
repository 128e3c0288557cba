// A simulated channel, which runs listeners and gateways through the public interface. Each file
// that uses it has its own Conditions, which say all that's different there.

import listening { Draw, Filter, Gateway, Listener, Query, Report }
import ../helpers { at }

// A node is named by its position.
pub type Node = gateway(Int) | listener(Int)

// A gateway that has died leaves a gap.
pub data Nodes { gateways: List<Gateway<Int, Int>?>, listeners: List<Listener<Int, Int>> }

pub type Message = report(Report<Int, Int>) | query(Query<Int, Int>)
pub data Delivery { from: Node, to: Node, message: read Message }

// By default, messages take no time and no tick is late.
pub trait Conditions {
  // The draw for a listener that hears a query.
  draw(edit self, now: MonotonicTime) -> Draw

  // How long a message takes to reach one node, or none if it's lost as it's sent.
  delay(edit self, _delivery: Delivery, _now: MonotonicTime) -> Duration? { 0s }

  is_lost_on_arrival(edit self, _to: Node, _now: MonotonicTime) -> Bool { false }

  // How late a node's next tick will be.
  lateness(edit self, _now: MonotonicTime) -> Duration { 0s }

  // Whether a node is ticked along with the others, though it hasn't asked.
  is_ticked_early(edit self) -> Bool { true }

  // Whether a message is heard before a tick that's due at the same moment.
  hears_before_ticking(self) -> Bool { false }

  // These judge what's forwarded as the clock reaches a time, and once all that's due then has been
  // done. Between events a source can only end, so a break would show in the first.
  look_before(edit self, _nodes: Nodes, _time: MonotonicTime) {}
  look_after(edit self, _nodes: Nodes, _time: MonotonicTime) {}
}

pub data Channel<C: Conditions + Owned> {
  nodes: Nodes,
  conditions: C,
  now: MonotonicTime = at(0s),
  // Each with its time of arrival, soonest first.
  in_flight: List<(MonotonicTime, Node, Message)> = [],
  // The nodes whose next tick will be late, and by how much.
  overslept: Map<Node, Duration> = Map(),
  // All that the nodes have sent, each with its time.
  sent: List<(Duration, Message)> = [],
}

// The gateways come first.
pub fn Nodes.all(self) -> List<Node> {
  count = @gateways.size
  List.filled_by(count + @listeners.size, position => {
    if position < count { Node.gateway(position) } else { Node.listener(position - count) }
  })
}

pub fn Nodes.running_gateways(self) -> List<Gateway<Int, Int>> {
  @gateways.filter_map(slot => slot)
}

// Whether every gateway that's running forwards the source.
pub fn Nodes.all_forward(self, group: Int, source: Int, time: MonotonicTime) -> Bool {
  @gateways.all(slot => slot?.forwards(group, source, time) else true)
}

pub fn Channel.listen(edit self, index: Int, group: Int, filter: Filter<Int>) {
  report = @nodes.listeners[index].listen(group, filter, @now) else return
  @send(:listener(index), :report(report))
}

pub fn Channel.rejoin(edit self, index: Int) {
  for report in @nodes.listeners[index].rejoin(@now) { @send(:listener(index), :report(report)) }
}

// Everyone hears a query, even its sender. Only the gateways need to hear a report.
fn Channel.send(edit self, from: Node, take message: Message) {
  for to in @nodes.all() {
    if to is :listener(_) and message is :report(_) { continue }
    delay = @conditions.delay(Delivery { from, to, message }, @now) else continue
    @deliver_at(@now + delay, to, message)
  }

  @sent.push((@now - at(0s), message))
}

pub fn Channel.deliver_at(edit self, arrives: MonotonicTime, to: Node, take message: Message) {
  position = @in_flight.partition_point(other => other.0 <= arrives)
  @in_flight.insert(position, (arrives, to, message))
}

// Has a node hear a message at once, whatever the conditions.
pub fn Channel.hear(edit self, to: Node, message: Message) {
  match to {
    :listener(index) => if message is :query(query) {
      @nodes.listeners[index].hear_query(query, @now, @conditions.draw(@now))
    }
    :gateway(index) => {
      edit gateway = @nodes.gateways[index] else return
      match message {
        :query(query) => gateway.hear_query(query, @now)
        :report(report) => if gateway.hear_report(report, @now) is some(check) {
          @send(to, :query(check))
        }
      }
    }
  }
}

fn Channel.is_delivery_due(self) -> Bool { @in_flight.first() is some(first) and first.0 <= @now }

fn Channel.deliver_due(edit self) {
  while @is_delivery_due() {
    (_, to, message) = @in_flight.remove(0)
    if not @conditions.is_lost_on_arrival(to, @now) { @hear(to, message) }
  }
}

pub fn Channel.tick(edit self, node: Node) {
  lateness = @conditions.lateness(@now)
  if lateness > 0s { @overslept[node] = lateness } else { @overslept.swap_remove(node) }
  match node {
    :listener(index) => for report in @nodes.listeners[index].tick(@now) {
      @send(node, :report(report))
    }
    :gateway(index) => if edit @nodes.gateways[index] is some(gateway) {
      for query in gateway.tick(@now) { @send(node, :query(query)) }
    }
  }
}

fn Channel.wake_time(self, node: Node) -> MonotonicTime {
  asked = match node {
    :listener(index) => @nodes.listeners[index].next_tick()
    :gateway(index) => @nodes.gateways[index]?.next_tick() else MonotonicTime.distant_future()
  }

  asked + (@overslept.get(node) else 0s)
}

fn Channel.next_event(self, nodes: [Node]) -> MonotonicTime {
  var next = @in_flight.first()?.0 else MonotonicTime.distant_future()
  for node in nodes { next = min(next, @wake_time(node)) }
  next
}

pub fn Channel.wait(edit self, duration: Duration) {
  (end, nodes) = (@now + duration, @nodes.all())
  var next = @next_event(nodes)
  while next <= end {
    if next > @now { @conditions.look_before(@nodes, next) }
    @now = next
    if not (@conditions.hears_before_ticking() and @is_delivery_due()) {
      for node in nodes {
        if @wake_time(node) <= @now or @conditions.is_ticked_early() { @tick(node) }
      }
    }

    @deliver_due()
    next = @next_event(nodes)
    if next > @now { @conditions.look_after(@nodes, @now) }
  }

  if end > @now { @conditions.look_before(@nodes, end) }
  @now = end
  @conditions.look_after(@nodes, end)
}

pub fn Channel.wait_until(edit self, elapsed: Duration) { @wait(at(elapsed) - @now) }
