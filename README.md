# Who Is Still Listening

A Stet package that tracks which groups and sources anyone on a shared channel wants, so that a gateway forwards a feed only while somebody behind it cares. It runs both sides: listeners state an include or exclude list for each group, and gateways merge those into timed filters, check who remains when one leaves, and elect one of their number to do the asking. A relay does both, to fetch from an upstream channel just what its downstream ones want.

The method and the default times are those of IGMPv3 and MLDv2, but the messages aren't. They're plain values, which you can write as JSON or bytes, and groups and sources are of any key types that you like.

    stet add PATH/TO/THIS/FOLDER net/listening   # in your project
    stet run demo/main.stet                      # here: a whole channel, with its event loop
    stet run demo/relay.stet                     # here: a relay between a gateway and two rooms

```stet
import net/listening { Filter, Gateway, Listener, draws }

fn main() {
  now = Clock.monotonic()
  var gateway = Gateway<Text, Text>.new(1, now)
  var ann = Listener<Text, Text>.new(), bob = Listener<Text, Text>.new()

  // Ann wants one source of the group, and Bob wants all but one.
  changes = [
    ann.listen("match", Filter.only(["goal"]), now),
    bob.listen("match", Filter.all_but(["ads"]), now),
    bob.leave("match", now),
  ]

  for change in changes {
    report = change else continue
    // When Bob leaves, the gateway asks who remains.
    if gateway.hear_report(report, now) is some(check) {
      ann.hear_query(check, now, Random.below(draws))
    }
  }

  due = ann.next_tick()
  for answer in ann.tick(due) { _ = gateway.hear_report(answer, due) }

  Console.print("{gateway.forwards("match", "goal", now + 2s)}")   // true
  Console.print("{gateway.forwards("match", "crowd", now + 2s)}")  // false
}
```

## Using it
The package does no input or output, and reads no clock. Send whatever a call returns to everyone on the channel, pass in what arrives, and call `tick` at the time that `next_tick()` gives, which any editing call may change. Give every node on a channel the same timing, and tick a new gateway before you pass it anything, or a wanted feed may pause for minutes (NOTES.md).

| Listener | |
|-|-|
| `Listener.new(timing)` | The timing is optional. |
| `listen(group, filter, now)`, `leave(group, now)` | Changes what's wanted, and returns a report if that's news. |
| `rejoin(now)` | Returns a report for each group, which asks again for all that's wanted of it. |
| `hear_query(query, now, draw)` | Plans an answer. The random `draw` picks its delay. |
| `tick(now)`, `next_tick()` | Returns the answers and repeats that are due. |
| `wants(group, source)`, `filter(group)`, `groups()` | What it wants. |

| Gateway | |
|-|-|
| `Gateway.new(id, now, timing)` | Each gateway needs its own id, and the lowest does the asking. The timing is optional. |
| `forwards(group, source, now)` | Whether to forward a message. |
| `hear_report(report, now)` | Merges a report, and returns a check if one is needed. |
| `hear_query(query, now)` | Takes in another gateway's query. |
| `tick(now)`, `next_tick()` | Returns the queries that are due. |
| `take_changes(now)`, `next_change()` | Returns what has changed since it was last asked, and says when to ask next. |
| `filter(group, now)`, `next_expiry(group, now)`, `groups(now)` | All that's forwarded, and when that next shrinks. |
| `deadline(group, source)`, `is_querier(now)` | When a source ends, and whether this gateway is asking. |

A `Filter` is `only(sources)`, `all_but(sources)`, `everything()` or `nothing()`. If several parts of a program share a listener, give it the `union` of their filters.

| `Timing` | Default | |
|-|-|-|
| `robustness` | 2 | How many times a change or a check is sent. At 1, a few are still sent twice (NOTES.md). |
| `query_interval` | 125 s | The time between general queries. |
| `response_time` | 10 s | How long listeners may take to answer one. |
| `repeat_interval` | 1 s | The time between copies. Listeners answer a check after a quarter to a half of it. |

Interest times out after robustness × query interval + 2 × response time (270 s). A dropped source that nobody answers for is cut after robustness × repeat interval (2 s). A silent querier is replaced after robustness × query interval + half the response time (255 s). `Timing.of` checks settings that come from outside.

Messages may arrive in any order, if each takes under a quarter of the repeat interval and a sixth of the response time (250 ms). Late ticks use up some of that allowance.

Nothing is authenticated, and memory grows with what's reported, so on a channel that you don't trust, screen messages before you pass them in.

`forwards` takes two hash lookups, or about 70 to 110 ns among a million groups (bench/main.stet). A message with an include list costs time in proportion to that list, and one with an exclude list also walks its group's listed sources. So does each call of `filter` or `next_expiry`. Sources that ended long ago cost nothing: a million departures from everything, among 200,000 sources that come and go, take about 0.5 s, or 1.5 s at a relay (test/churn.stet).

## Bursts
One call can return many messages, and pacing them is up to you. A listener or a relay that wants 5,000 groups answers each general query with 5,000 reports at once. A rejoin, its copies and a channel's removal come in bursts too.

**Queue or batch them, and don't drop any.** Answers come in the same order every time, so a link that keeps only the first 1,000 loses the other 4,000 feeds for good, whatever the robustness.

A message's wait in that queue counts as part of its delay. So the wait, the time on the link and any lateness of the tick must together be under a quarter of the repeat interval and a sixth of the response time (250 ms by default), even for the last of a burst. If your link can't clear a burst that quickly, raise the repeat interval, and if need be the response time, for the whole channel.

## When to rejoin
Call `rejoin` as soon as a listener's link, or a relay's upstream link, has come back or been switched to a spare, and send what it returns. Even a short break can lose a join, or a check that needed an answer. Without a rejoin, that feed stays off until the next general query is answered, which can take over two minutes.

```
for report in listener.rejoin(now) { send(report) }
```

Ticks then send copies, as they do for a join, so ask for `next_tick()` again. Filters, timing and whatever is already owed stay as they are. If you aren't sure that there was a break, rejoin anyway, since it only costs the reports. A departure that was lost in the break isn't sent again, so that feed may last until its timeout.

A rejoin takes time in proportion to what's wanted. With 100,000 groups, it and its copies take under 0.1 s, for a listener or a relay (test/rejoin.stet).

## When timings differ
A gateway adopts the timing of one that it defers to, and a listener that of any general query. When a gateway takes over, it goes back to the timing that it was made with, so a channel recovers from a stray without a restart. Its first general query has the shorter of its own response time and the one that it had adopted, so that answers come before feeds end. Deadlines that are set, and checks that have begun, stay as they are. Once a listener adopts a timing, no change or rejoin has more than that robustness − 1 copies still to send, or one at a robustness of 1.

A stray with a lower id is still deferred to for its whole takeover timeout, even if that's days: a query interval of 24 h makes it 48 h. Until then nobody asks or checks departures, so unwanted feeds go on, and wanted ones may time out. To recover sooner, restart the gateway with the lowest id.

Going back to another timing can pause a wanted feed, until the next general query is answered:
- At any gateway, if the new querier's first query or its answer is lost, or if messages are too slow for the shorter response time.
- At another gateway, if it misses a query that changes its timing, or hears an answer before it. It then times that answer out by the timing that it had, which may be quicker.
- At the other gateways, if the first query's response time was shortened. They adopt it, so their timeouts are shorter for one round, and may cover one loss fewer than usual. With a robustness of 1 it takes no loss, and the pause can be about as long as the new querier's own response time.

## Changes
`take_changes` returns a `Change { group, started, stopped }` for each group that differs from when you last asked, in any order. Renewals, and changes that cancel out, give nothing, and it doesn't matter how late the ticks are, so long as the times that you pass never go backward. To keep a table, start it empty and call `filter.update(change.started, change.stopped)` on the group's filter. Ask again at `next_change()`, which may be early but is never late, and which any editing call may change.

A gateway that's never asked keeps nothing for this. One that has been keeps a copy of what it last told you, and a timer for each listed source. Changes that come and go uncollected are freed by its ticks.

## A relay
A relay is an ordinary gateway on each of its downstream channels, which you name by keys of any type. On the upstream channel it's an ordinary listener that wants all that they forward. Each channel has its own timing and election.

**Relays mustn't form a loop,** as two would if each had the other's upstream channel as a downstream one. A relay can't tell another relay's reports from a listener's, so those in a loop keep renewing each other's interest, and forward a feed for ever after its last listener has left. Nothing in the package detects that.

```stet
import net/listening { Filter, Listener, Outgoing, Relay }

fn send(messages: [Outgoing<Text, Text, Text>]) {
  for message in messages {
    match message {
      :upstream(report) => Console.print("upstream: a report on {report.group}")
      :downstream(channel, query) => Console.print("{channel}: a query from {query.from}")
    }
  }
}

fn main() {
  now = Clock.monotonic()
  var relay = Relay<Text, Text, Text>.new()  // The types of channels, groups and sources.
  relay.add_channel("bar", 1, now)
  relay.add_channel("lounge", 1, now)
  send(relay.tick(now))  // A query on each.

  // Ann is in the bar.
  var ann = Listener<Text, Text>.new()
  if ann.listen("match", Filter.only(["goal"]), now) is some(report) {
    send(relay.hear_report("bar", report, now))  // The upstream join.
  }

  Console.print(relay.forwards_to("match", "goal", now).join(", "))  // bar
  send(relay.remove_channel("bar", now + 1s))  // The upstream departure.
}
```

| Relay | |
|-|-|
| `Relay.new(timing)` | The timing is the upstream channel's, and is optional. |
| `add_channel(channel, id, now, timing)` | Starts a gateway, as `Gateway.new` does. If the name is in use, it fails with `:name_in_use` and changes nothing. |
| `remove_channel(channel, now)` | Ends its feeds and queries, and returns the upstream departures. |
| `forwards_to(group, source, now)` | The channels to forward a message to, whether or not the relay is the querier there. |
| `hear_report(channel, report, now)` | Returns any check for that channel, and any upstream join. |
| `hear_query(channel, query, now)` | Takes in another gateway's query from a downstream channel. |
| `hear_upstream_query(query, now, draw)` | Plans an answer. Other listeners' upstream reports needn't be passed in. |
| `rejoin(now)` | Returns an upstream report for each group that any channel forwards, after any departures that an overdue tick would have sent. The downstream channels and the changes go on as before. |
| `tick(now)`, `next_tick()` | Returns the departures, answers, repeats and queries that are due. Some ticks have none. |
| `take_changes(now)`, `next_change()` | As a gateway's, but each is a `ChannelChange`, which has a `channel` too. |
| `gateway(channel)`, `listener()`, `channels()` | Its parts, to read. |

A message for an unknown channel, or its removal, is ignored.

With include lists, a change costs time in proportion to its own sources, times the logarithm of how many are held. Following 100,000 feeds from join to timeout, and collecting changes after every call, takes 0.3 to 1 s, whether they share a group or are spread over 1,000 channels (test/scale.stet). A change with an exclude list also walks the sources that any channel lists for its group, and a source that channels exclude may cost a step for each of them.

## What's proved
These are proved with Ints for channels, groups and sources.

A relay keeps the rules for a gateway and a listener too, but that's only tested, since no proof says that it passes each message and tick on to them. What's proved of a relay starts from what its gateways forward.

**A source that a listener wants stays forwarded** (proofs/wanted_source.stet). That's at every moment, once the listener's join has had time to arrive, and at any gateway, whether or not it's asking. It holds from one general query to the next and through takeovers, even one where it goes back to another timing, whatever other listeners exclude or drop, however their departures overlap, whenever the listener rejoins, and in any order of delivery.

If the listener rejoins after a break, the source is forwarded again once the rejoin has had time to arrive, whatever happened to either side in the break. A gateway that restarts with the channel's timing, and is ticked at once, forwards it again after a response time, a round trip and a tick's lateness.

The proof assumes that:
- Apart from those breaks, every query reaches the listener, and every report of its own reaches the gateway. So it doesn't cover other lost messages, or a listener that starts or comes back while a query that it has missed is on its way.
- Each message takes under a quarter of the repeat interval. Two messages and a tick's lateness take under half of it, and three messages and two ticks' lateness take under half of the response time. That goes for the timing of every gateway and every query.
- Gateways with lower ids send their general queries with this gateway's timing. If it was made with another, none of those is on its way as it takes over. So the proof doesn't cover a gateway that defers to one which changes the channel's timing.
- The timeouts, and the clock, are nowhere near the limits of a `MonotonicTime`.

These are in proofs/proved.stet:
- **Interest ends at exactly its timeout,** if no earlier report gave that source longer, no later one wants or drops it, and no check names it, whatever other messages and ticks come between.
- **The last departure ends a feed** at the querier, within the check's timeout, if no later report wants it. However late the ticks are, no copy of the check says that it's answered, unless an earlier check that was answered still has copies to send.
- **A departure is checked.** The querier checks every source that's dropped, even one that it isn't forwarding, unless its own check for that source is still running and unanswered. Any other gateway that hears the check ends the feed within the check's timeout, if no report renews it. That a feed still ends when a stale report arrives after the check is only tested.
- **One departure doesn't cut off a source that another listener wants,** whatever either side heard before. If it shortens that source's time at the querier, and the check and its answer are delivered on time, the source is renewed in full before it ends.
- **The answers to a general query unblock all that's wanted,** whatever the gateway heard before.
- **A listener's answer to a general query is due before that gateway's next one,** at any timing, if the query's delay and the listener's lateness take no more than half of the repeat interval and half of the response time. That feeds then survive lost messages is only tested.
- **A rejoin restores every feed.** Once any gateway hears the reports that `rejoin` returns, all that the listener wants has at least a whole timeout left there. Those reports change no other deadline, shorten none and start no check. A later copy can start one, because it drops whatever the listener has left since. That the copies are sent is only tested.
- `filter` agrees with `forwards`, and holds until `next_expiry` if nothing more is heard.

These hold after any calls, in any order, however late the ticks are, if times never go backward (proofs/follower.stet, proofs/operator.stet and the claims in relay.stet):
- **A table that starts empty and applies every change agrees with what's forwarded,** each time that changes are collected, and at every moment before `next_change()`. That goes for a gateway, and for a relay whose channels come and go. The changes name no source that hasn't changed, and a gateway's name no group twice.
- **A relay wants upstream exactly what at least one of its channels forwards,** after each tick, rejoin or channel's removal, and at every moment before `next_tick()`. While a tick is overdue, it still wants all of that, and may also want sources that have ended.
- No upstream report asks for a source that has ended everywhere, or drops one that's forwarded anywhere. A report, a tick, a rejoin or a removal that changes what's wanted upstream returns the joins and departures for it.
- A relay's rejoin asks upstream for exactly what at least one channel forwards. It sends nothing downstream, and affects neither the channels' gateways nor the changes that you collect.
- `forwards_to` names just the channels whose gateways forward the source.
- Adding, removing or hearing from one channel leaves every other's gateway as it was, and an upstream query leaves them all. A downstream query leaves the upstream listener as it was. Adding is refused exactly when the name is in use, and then changes nothing.
- Collecting changes leaves the upstream listener, every deadline and election, and all that's waiting to be sent as they were.

These are claims on single calls:
- Only a report that wants a source starts or prolongs it. A report shortens a source only at the querier, which then returns a check that asks about it. Another gateway that hears an unanswered check ends the source within that check's timeout.
- A listener reports exactly what changed, never asks for what it doesn't want or drops what it does, and if it's ticked when it asks, answers in time for all that it's asked about and wants.
- A listener's rejoin returns one report for each of its `groups`. They ask for exactly what it wants and drop nothing. Its filters, its timing and the answers and copies that it owes stay as they were.
- A gateway defers exactly when it hears a general query from a lower id, and sends none of its own until the takeover timeout has passed.
- A gateway adopts the timing of just those queries, and a listener that of any general query. Neither adopts a check's.
- After any tick or report, a gateway that's asking has the timing that it was made with. Its general queries carry that timing, apart from the shorter response time in the first after a takeover.
- No change or rejoin ever has more copies planned than the listener's present robustness − 1, or one at a robustness of 1. That just so many are sent is only tested.

## What's only tested
- The exact lengths of the timeouts, the schedule of queries and repeats, the lists from `groups`, freeing memory, and the formats.
- That a check lists, and a gateway keeps, only sources that a report has lately named.
- That `next_tick()` moves on after a tick, and `next_change()` after changes are collected. The proofs would allow a node that asked again at once, for ever.
- Whole channels, by simulation (tests/channel.tests), with links that are even, uneven, jittery or shuffled, and ticks that are early or late:
  - Several gateways agree on one querier, and on its timing if they start with their own. They and the listeners go back to it after strays (tests/strays.tests).
  - A feed ends soon after its last listener leaves, at every gateway. That includes just after a gateway has restarted, and each loss adds a repeat interval. It may last until its timeout after a crash, while ticks are minutes late, or if messages are both lost and out of order.
  - Nothing wanted is cut off as listeners and gateways crash and restart, or by up to robustness − 1 lost messages in each timeout. Losses and crashes are tested apart, since a loss during a takeover can pause a feed for about a query interval.
  - Those losses cut nothing with any one timing, from milliseconds to days and with a response time up to the query interval (tests/losses.tests, where ticks are on time).
  - A rejoin keeps no feed from ending. After a break, its copies make up for a missed check that arrives after it, or for a report that's lost (also tests/breaks.tests and tests/overtaking.tests). Both together can leave a feed off until the next general query.
  - Feeds come back after ticks have been minutes late.
  - Slow queries and quick reports do no harm, if everyone hears each at the same time, and the round trip is within 0.5 s.
- Changes and relays (tests/changes.tests, tests/relay_model.tests and tests/relay_network.tests):
  - A relay forwards and sends on each downstream channel just what a plain gateway would, and answers upstream in time. Between real listeners and a real gateway, with messages that take no time, nothing wanted is cut off. A relay isn't simulated with delays or losses.
  - A gateway or a relay sends the same messages whether or not its changes are collected.
  - No change is empty, a relay's changes name each channel's group at most once, and `forwards_to` names no channel twice.
  - Uncollected changes don't pile up, no call panics, and the costs are as given above.

A `Timing` or a draw that's out of range is checked at run time, and panics where it's made.
