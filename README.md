# Who Is Still Listening

This Stet package tracks which groups and sources anyone on a shared channel wants, so that a gateway forwards a feed only while somebody behind it cares. It has three parts:
- A **listener** reports which sources it wants of each group, or which it wants to exclude.
- A **gateway** merges those reports, and says whether to forward a message. The gateway with the lowest id is the *querier*. It sends a *general query* now and then to renew everyone's interest, and a *check* to see who remains when somebody leaves.
- A **relay** is both, and fetches from an upstream channel just what its downstream channels want.

The method and the default times are those of IGMPv3 and MLDv2, but the messages are plain values, which you can write as JSON or bytes. Groups and sources can be of any key types.

## An example
Add the package to your project with `stet add PATH/TO/THIS/FOLDER net/listening`. It does no input or output, and reads no clock. You pass in each message and the time, send whatever a call returns to everyone on the channel, and call `tick` at the time that `next_tick()` gives. Any editing call may change that time.

```stet
import net/listening { Filter, Gateway, Listener, Query, Report, draws }

// Groups and sources are both named by a Text here.
type Channel {
  now: MonotonicTime,
  gateway: Gateway<Text, Text>,
  listeners: List<Listener<Text, Text>>,
}

fn Channel.send_query(edit self, query: Query<Text, Text>) {
  for edit listener in @listeners { listener.hear_query(query, @now, Random.below(draws)) }
}

fn Channel.send_report(edit self, report: Report<Text, Text>) {
  if @gateway.hear_report(report, @now) is some(check) { @send_query(check) }
}

// This is the loop that every caller needs.
fn Channel.run_for(edit self, duration: Duration) {
  end = @now + duration
  loop {
    var next = @gateway.next_tick()
    for listener in @listeners { next = min(next, listener.next_tick()) }

    // A real program sleeps until then, or until a message comes, and then reads the clock.
    @now = min(next, end)
    if next > end { return }
    for query in @gateway.tick(@now) { @send_query(query) }
    for index in 0..@listeners.size {
      for report in @listeners[index].tick(@now) { @send_report(report) }
    }
  }
}

fn Channel.listen(edit self, index: Int, filter: Filter<Text>) {
  if @listeners[index].listen("match", filter, @now) is some(report) { @send_report(report) }
}

fn Channel.show(self, event: Str) {
  forwarded = ["ads", "crowd", "goal"].filter(source => @gateway.forwards("match", source, @now))
  Console.print("{event}: {forwarded.join(", ")}")
}

fn main() {
  (now, ann, bob) = (Clock.monotonic(), 0, 1)
  var channel = Channel {
    now,
    gateway: Gateway.new(1, now),
    listeners: [Listener.new(), Listener.new()],
  }

  channel.run_for(1s)  // The gateway has its first tick before it hears anything.

  channel.listen(ann, Filter.only(["goal"]))
  channel.listen(bob, Filter.all_but(["ads"]))
  channel.run_for(1h)
  channel.show("Both are listening")

  channel.listen(bob, Filter.nothing())
  channel.run_for(2s)  // The gateway asks who remains, and Ann answers.
  channel.show("Bob has left")
}
```
It prints:
```
Both are listening: crowd, goal
Bob has left: goal
```

In this folder, `stet run demo/first.stet` runs that example. demo/main.stet has two gateways and JSON messages, and demo/relay.stet has a relay.

## What's proved, and what's only tested
These rules are proved:
1. **A source that a listener wants stays forwarded,** at every gateway, once the join has had time to arrive. That holds whatever other listeners drop or exclude, through takeovers and rejoins, and in any order of delivery. After a break it's forwarded again once the rejoin has had time to arrive. After a gateway restarts and is ticked at once, that takes a response time, a round trip and a tick's lateness.
2. **The answers to a general query unblock all that's wanted,** whatever the gateway heard before. If a check and its answer are on time, that likewise renews a source in full before a departure can end it.
3. **Interest ends at exactly its timeout,** if no earlier report gave it longer, no later one wants or drops it, and no check asks about it. Only a report that wants a source starts or prolongs it.
4. **The last departure ends a feed** at the querier, within the check's timeout, if no later report wants it. The querier checks every dropped source that it isn't already waiting to hear about, and the feed ends at any other gateway that hears the check.
5. **A listener tells the truth.** It reports exactly what changed, and never asks for what it doesn't want or drops what it does. If it's ticked when it asks, it answers in time.
6. **A rejoin's reports restore every feed** for a whole timeout, at any gateway that hears them. They shorten no deadline and start no check, though a later copy can, since it drops whatever has been left since.
7. **A gateway defers exactly when it hears a general query from a lower id,** and sends none of its own until the takeover timeout has passed. It adopts the timing of just those queries, and has its own again from the first tick or report after that timeout.
8. **A table that applies every change agrees with what's forwarded,** each time that you collect changes and until `next_change()`. So does `filter`, until `next_expiry`, if nothing more is heard.
9. **A relay wants upstream exactly what at least one of its channels forwards,** after each tick, rejoin or removal and until `next_tick()`. However late a tick is, no report asks for a source that has ended everywhere or drops one that's forwarded anywhere. `forwards_to` names just the channels that forward a source, and a call for one channel leaves the others' gateways alone.

The proofs use Ints for channels, groups and sources. Those of changes and relays assume that your times never go backward. The proof of rule 1 assumes that:
- Apart from breaks, every query reaches the listener and every report of its own reaches the gateway. No query that it has missed is still on its way when it starts or comes back.
- Each message takes under a quarter of the repeat interval, and two messages and a tick's lateness take under half of it. Three messages and two ticks' lateness take under half of the response time. That goes for the timing of every gateway and every query.
- Gateways with lower ids send their general queries with this gateway's present timing, and none is on its way when a takeover changes that timing. So the proof doesn't cover deferring to a gateway that changes the channel's timing, or restarting with another.
- The timeouts and the clock are nowhere near the limits of a `MonotonicTime`.

`stet prove --list-claims` lists every claim, including smaller ones. The rest is only tested, mostly by simulation:
- Nothing wanted is cut off by up to robustness − 1 lost messages in each timeout, or as listeners and gateways crash and restart. Losses and crashes are tested apart. With ticks on time, losses are also tested at timings from milliseconds to days.
- On a whole channel, a feed ends soon after its last listener leaves, even if a stale report follows the check, a gateway has just restarted or others rejoin. Each loss adds a repeat interval.
- Several gateways agree on one querier, and everyone goes back to its timing after a stray.
- Feeds come back after ticks have been minutes late. Slow queries do no harm if everyone hears each message at the same time, and the round trip is within 0.5 s.
- A rejoin's copies are sent, and make up for a lost report or for a missed check that arrives after it.
- A relay passes each message and tick on to its gateways and its listener, and so keeps their rules. It isn't simulated with delays or losses.
- `next_tick()` and `next_change()` move on, and no call panics. The proofs would allow a node that asked again at once, for ever.
- The timeouts, schedules, formats and costs are as described, lists have no empty changes or repeats, and collecting changes doesn't affect what's sent.
- Memory is freed, and checks list only sources that a report has lately named.

## Limits
- **Messages have an allowance of 250 ms.** They may arrive in any order, if each takes under a quarter of the repeat interval and a sixth of the response time. A late tick and a wait in your queue both count toward that. Slower messages can cut a wanted feed. Even if everyone hears them in the same order, they can leave an unwanted one on until its timeout.
- **Queue or batch a burst, and don't drop any of it.** A listener or a relay that wants 5,000 groups answers a general query with 5,000 reports at once, and rejoins and removals come in bursts too. The order is always the same, so a link that keeps only the first 1,000 loses the other feeds for good. If yours can't clear a burst within the allowance, raise the repeat interval, and if need be the response time.
- **Give every node on a channel the same timing.** "When timings differ" says what happens otherwise.
- **Tick a new gateway before you pass it anything.** If it defers first, it may block a wanted source for up to a query interval.
- **Relays mustn't form a loop,** as two would if each had the other's upstream channel as a downstream one. They'd keep renewing each other's interest for ever, and nothing detects that.
- **Nothing is authenticated,** and memory grows with what's reported. Screen the messages on a channel that you don't trust.
- **Two faults together can pause a feed** for about a query interval. A loss during a takeover can, and so can a missed check along with a lost report after a rejoin.
- **An unwanted feed may last until its timeout** after a crash, while ticks are minutes late, if its departure was lost in a break, or if messages are both lost and out of order.

## Listeners and gateways
| Listener | |
|-|-|
| `Listener.new(timing)` | The timing is optional. |
| `listen(group, filter, now)`, `leave(group, now)` | Changes what's wanted, and returns a report if that's news. |
| `rejoin(now)` | Returns a report for each group, which asks again for all that's wanted of it. |
| `hear_query(query, now, draw)` | Plans an answer. The random `draw` picks its delay. |
| `tick(now)`, `next_tick()` | Returns the answers and copies that are due. |
| `wants(group, source)`, `filter(group)`, `groups()` | Says what it wants. |

A `Filter` is `only(sources)`, `all_but(sources)`, `everything()` or `nothing()`. If several parts of a program share a listener, give it the `union` of their filters.

Call `rejoin` as soon as a listener's link, or a relay's upstream link, has come back or been switched to a spare. Even a short break can lose a join or a check, and leave a feed off for over two minutes. If you aren't sure, rejoin anyway, since it only costs the reports and their copies. Filters, timing and whatever is already owed stay as they are.

| Gateway | |
|-|-|
| `Gateway.new(id, now, timing)` | Each gateway needs its own id. The timing is optional. |
| `forwards(group, source, now)` | Says whether to forward a message. Every gateway answers this, so it's up to you which one carries a feed. |
| `hear_report(report, now)` | Merges a report, and returns a check if one is needed. |
| `hear_query(query, now)` | Takes in another gateway's query. |
| `tick(now)`, `next_tick()` | Returns the queries that are due. |
| `take_changes(now)`, `next_change()` | Returns what has changed since it was last asked, and says when to ask next. |
| `filter(group, now)`, `next_expiry(group, now)`, `groups(now)` | Says all that's forwarded, and when that next shrinks. |
| `deadline(group, source)`, `is_querier(now)` | Says when a source ends, and whether this gateway is asking. |

`take_changes` returns a `Change { group, started, stopped }` for each group that differs, in any order. Renewals, and changes that cancel out, give nothing. To keep a table, start it empty and call `filter.update(change.started, change.stopped)` on the group's filter. `next_change()` may be early but is never late, and any editing call may change it.

## Relays
A relay is an ordinary gateway on each downstream channel, and an ordinary listener on the upstream one. You name the channels by keys of any type, and each has its own timing and election. The messages that it returns are each `:upstream(report)` or `:downstream(channel, query)`.

| Relay | |
|-|-|
| `Relay.new(timing)` | The timing is the upstream channel's, and is optional. |
| `add_channel(channel, id, now, timing)` | Starts a gateway. If the name is in use, it fails with `:name_in_use` and changes nothing. |
| `remove_channel(channel, now)` | Ends its feeds and queries, and returns the upstream departures. |
| `forwards_to(group, source, now)` | Returns the channels to forward a message to, whether or not the relay is the querier there. |
| `hear_report(channel, report, now)` | Returns any check for that channel, and any upstream join. |
| `hear_query(channel, query, now)` | Takes in another gateway's query from a downstream channel. |
| `hear_upstream_query(query, now, draw)` | Plans an answer. Other listeners' upstream reports needn't be passed in. |
| `rejoin(now)` | Asks upstream again for all that any channel forwards. The channels and their changes go on as before. |
| `tick(now)`, `next_tick()` | Returns the departures, answers, copies and queries that are due. Some ticks have none. |
| `take_changes(now)`, `next_change()` | Works as a gateway's does, but each is a `ChannelChange`, which has a `channel` too. |
| `gateway(channel)`, `listener()`, `channels()` | Returns its parts, to read. |

A message for an unknown channel, or its removal, is ignored.

## Timing
| `Timing` | Default | |
|-|-|-|
| `robustness` | 2 | How many times a change or a check is sent. At 1, one that could overtake another message is still sent twice. |
| `query_interval` | 125 s | The time between general queries. |
| `response_time` | 10 s | How long listeners may take to answer one. |
| `repeat_interval` | 1 s | The time between copies. |

Interest times out after robustness × query interval + 2 × response time (270 s). A dropped source that nobody answers for is cut after robustness × repeat interval (2 s). A silent querier is replaced after robustness × query interval + half the response time (255 s). A `Timing` or a draw that's out of range panics where it's made, so use `Timing.of` for settings that come from outside.

### When timings differ
A gateway adopts the timing of one that it defers to, and a listener that of any general query. Neither adopts a check's, and deadlines that are already set stay. A listener cuts the copies that each report has left to the new robustness − 1, or to one at a robustness of 1. When a gateway takes over, it goes back to its own timing, so a channel recovers from a misconfigured *stray* without a restart. Its first general query then has the shorter of the two response times, so that answers come before feeds end.

A stray with a lower id is still deferred to for its whole takeover timeout, which is 48 h if its query interval is 24 h. Until then nobody asks or checks departures, so unwanted feeds go on, and wanted ones may time out. To recover sooner, restart the gateway with the lowest id.

Going back to another timing can pause a wanted feed until the next general query is answered:
- It can at any gateway, if the new querier's first query or its answer is lost, or if messages are too slow for the shorter response time.
- It can at a gateway that misses a query that changes its timing, or hears an answer before that query.
- It can at the other gateways, which adopt the shortened response time, and so may cover one loss fewer for a round. With a robustness of 1 that takes no loss at all, and the pause can be about as long as the new querier's own response time.

## Costs
- `forwards` takes two hash lookups, or about 70 to 110 ns among a million groups (bench/main.stet).
- A message with an include list costs time in proportion to that list. One with an exclude list also walks its group's listed sources, as do `filter` and `next_expiry`. Sources that ended long ago cost nothing (test/churn.stet).
- A rejoin takes time in proportion to what's wanted, or about 0.1 s for 100,000 groups (test/rejoin.stet).
- A gateway that's never asked for changes keeps nothing for them. Otherwise it keeps a copy of what it last told you and a timer for each listed source, and its ticks free the changes that come and go uncollected.
- At a relay, a change costs time in proportion to its own sources, times the logarithm of how many are held. Following 100,000 feeds from join to timeout takes 0.3 to 1 s (test/scale.stet). A change with an exclude list also walks the sources that any channel lists for its group, and a source that channels exclude may cost a step for each of them.
