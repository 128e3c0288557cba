// A listener's link breaks, and it rejoins when the link comes back. Messages take no time.

import listening { Draw, Filter, Gateway, Listener, draws }
import ../helpers { at }
import ./simulation { Channel, Conditions, Delivery, Node, Nodes }

const group = 7
const source = 1

// The node that neither hears nor is heard.
type Break { unlinked: Node? = none }

Break is Conditions {
  fn draw(edit self, _now: MonotonicTime) -> Draw { draws / 2 }

  fn delay(edit self, delivery: Delivery, _now: MonotonicTime) -> Duration? {
    if @unlinked == delivery.from or @unlinked == delivery.to { none } else { 0s }
  }
}

fn new_channel() -> Channel<Break> {
  nodes = Nodes { gateways: [Gateway.new(1, at(0s))], listeners: [Listener.new(), Listener.new()] }
  Channel { nodes, conditions: Break {} }
}

fn forwards_at(edit channel: Channel<Break>, elapsed: Duration) -> Bool {
  channel.wait_until(elapsed)
  channel.nodes.all_forward(group, source, channel.now)
}

test "a feed that's cut in a break comes back with the rejoin, or else with its copy" {
  var channel = new_channel()
  channel.wait_until(1s)
  for index in 0..2 { channel.listen(index, group, Filter.only([source])) }
  channel.wait_until(59s)
  channel.conditions.unlinked = :listener(0)
  channel.wait_until(60s)
  channel.listen(1, group, Filter.nothing())
  expect forwards_at(edit channel, 62s - 1us) and not forwards_at(edit channel, 62s)
  expect not forwards_at(edit channel, 65s)

  is_lost = each(false, true)
  if not is_lost { channel.conditions.unlinked = none }
  channel.rejoin(0)
  channel.conditions.unlinked = none
  for elapsed in [65s, 66s - 1us] { expect forwards_at(edit channel, elapsed) == not is_lost }
  expect forwards_at(edit channel, 66s) and forwards_at(edit channel, 70s)

  channel.nodes.listeners[0] = Listener.new()
  expect forwards_at(edit channel, 336s - 1us) and not forwards_at(edit channel, 336s)
}

test "a join that's lost in a break is made good by the rejoin" {
  var channel = new_channel()
  channel.wait_until(59s)
  channel.conditions.unlinked = :listener(0)
  channel.listen(0, group, Filter.only([source]))
  expect not forwards_at(edit channel, 65s)
  channel.conditions.unlinked = none
  channel.rejoin(0)
  expect forwards_at(edit channel, 65s)
}
