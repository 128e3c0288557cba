# Who Is Still Listening

A Stet package that tracks which groups and sources anyone on a shared channel wants, so that a gateway forwards a feed only while somebody behind it cares. It runs both sides: listeners state an include or exclude list for each group, and gateways merge those into timed filters, check who remains when one leaves, and elect one of their number to do the asking.

The method and the default times are those of IGMPv3 and MLDv2, but the messages aren't. They're plain values, which you can write as JSON or bytes, and groups and sources are of any key types that you like.

    stet add PATH/TO/THIS/FOLDER net/listening   # in your project
    stet run demo/main.stet                      # here: a whole channel, with its event loop

```stet
import net/listening { Filter, Gateway, Listener, draws }

fn main() {
  now = Clock.monotonic()
  var gateway = Gateway<Text, Text>.new(1, now)
  var ann = Listener<Text, Text>.new(), bob = Listener<Text, Text>.new()

  // Ann wants one source of the group, and Bob wants all but one.
  changes = [
    ann.listen("match", Filter.only(["goal"]), now),
    bob.listen("match", Filter.all_but(["ads"]), now),
    bob.leave("match", now),
  ]

  for change in changes {
    report = change else continue
    // When Bob leaves, the gateway asks who remains.
    if gateway.hear_report(report, now) is some(check) {
      ann.hear_query(check, now, Random.below(draws))
    }
  }

  due = ann.next_tick()
  for answer in ann.tick(due) { _ = gateway.hear_report(answer, due) }

  Console.print("{gateway.forwards("match", "goal", now + 2s)}")   // true
  Console.print("{gateway.forwards("match", "crowd", now + 2s)}")  // false
}
```

## Using it
The package does no input or output, and reads no clock. Send whatever a call returns to everyone on the channel, pass in what arrives, and call `tick` at the time that `next_tick()` gives, which any editing call may change.

| Listener | |
|-|-|
| `Listener.new(timing)` | The timing is optional. |
| `listen(group, filter, now)`, `leave(group, now)` | Changes what's wanted, and returns a report if that's news. |
| `hear_query(query, now, draw)` | Plans an answer. The random `draw` picks its delay. |
| `tick(now)`, `next_tick()` | Returns the answers and repeats that are due. |
| `wants(group, source)`, `filter(group)`, `groups()` | What it wants. |

| Gateway | |
|-|-|
| `Gateway.new(id, now, timing)` | Each gateway needs its own id, and the lowest does the asking. The timing is optional. |
| `forwards(group, source, now)` | Whether to forward a message. |
| `hear_report(report, now)` | Merges a report, and returns a check if one is needed. |
| `hear_query(query, now)` | Takes in another gateway's query. |
| `tick(now)`, `next_tick()` | Returns the queries that are due. |
| `filter(group, now)`, `next_expiry(group, now)`, `groups(now)` | What to subscribe to upstream, and when to look again. |
| `deadline(group, source)`, `is_querier(now)` | When a source ends, and whether this gateway is asking. |

A `Filter` is `only(sources)`, `all_but(sources)`, `everything()` or `nothing()`. If several parts of a program share a listener, give it the `union` of their filters.

| `Timing` | Default | |
|-|-|-|
| `robustness` | 2 | How many times a change or a check is sent. |
| `query_interval` | 125 s | The time between general queries. |
| `response_time` | 10 s | How long listeners may take to answer one. |
| `repeat_interval` | 1 s | The time between copies. Listeners answer a check in half of it. |

Interest times out after robustness × query interval + 2 × response time (270 s). A dropped source that nobody answers for is cut after robustness × repeat interval (2 s). A silent querier is replaced after robustness × query interval + half the response time (255 s). `Timing.of` checks settings that come from outside.

Nothing is authenticated, and memory grows with what's reported, so on a channel that you don't trust, screen messages before you pass them in.

`forwards` takes two hash lookups, or about 70 ns among a million groups (bench/main.stet). A message with an include list costs time in proportion to that list, and one with an exclude list also walks its group's listed sources.

## What's proved
These are proved with Ints for groups and sources. The first three are in proved.stet.
- **A departure doesn't cut off what another listener wants.** If the check and its answer are delivered, each in under a quarter of the repeat interval, the source either loses no time, or is still forwarded when the answer arrives and is renewed in full. That's for one departure, at the querier, from any state.
- **A wanted source isn't blocked.** At the moment that the answers to a general query arrive together, a source that any listener wants is forwarded, whatever the others exclude or drop.
- **Interest ends at exactly its timeout,** if no earlier report gave that source longer, no later one wants or drops it, and no check names it, whatever other messages and ticks come between.
- Only a report that wants a source starts or prolongs it. A report shortens a source only at the querier, which then returns a check that asks about it.
- A listener reports exactly what changed, never asks for what it doesn't want or drops what it does, and if it's ticked when it asks, answers in time for all that it's asked about and wants.
- A gateway defers exactly when it hears a general query from a lower id, and sends none of its own until the takeover timeout has passed.
- `filter` agrees with `forwards`, and holds until `next_expiry` if nothing more is heard.

## What's only tested
- The lengths of the timeouts, the schedule of queries and repeats, the lists from `groups`, freeing memory, and the formats.
- Whole channels, by simulation: overlapping departures, several gateways agreeing on one querier, takeover without a gap, crashes and restarts, and up to robustness − 1 lost messages in each timeout. Losses and crashes are tested apart, since a loss during a takeover can interrupt a feed.

A `Timing` or a draw that's out of range is checked at run time, and panics where it's made.
