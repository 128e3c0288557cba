# Notes

## Open questions about the spec
- Should the other gateways adopt the shortened response time of a takeover's first query? They do, as they would any timing. With a robustness of 1, that can pause a feed at those gateways though nothing was lost (README.md).

## Rules that must always hold
1. With reports delivered, one listener's departure never cuts off a source that another still wants.
2. A source is blocked in exclude mode only when no listener wants it.
3. Interest that is never refreshed ends at exactly its timeout.
4. A feed is forwarded only while somebody cares: nothing starts or prolongs it but a report that wants it, and it ends soon after its last listener leaves.
5. A listener answers in time for all that it wants, and never asks for what it doesn't want.
6. The gateways settle on one that does the asking, and if it dies another takes over before any feed is lost.
7. A relay that's ticked when it asks wants upstream exactly what at least one of its channels forwards. So a departure, timeout or removal on one channel never cuts off a source that another still wants.
8. However late a tick is, no upstream report asks for a source that has ended everywhere, or drops one that's forwarded anywhere.
9. A table that starts empty and applies every change agrees exactly with what's forwarded, each time that changes are collected. Collecting them never affects what's sent, and those that nobody collects don't pile up.
10. Every rule for a gateway or a listener holds for a relay on each of its channels. Queries and timings never pass between channels.
11. Once a rejoin's reports are delivered, every feed that's wanted is forwarded again, without waiting for a query.
12. A rejoin never interrupts a wanted feed, whoever wants it. It leaves alone the listener's filters and timing, the answers and copies that it owes, and a relay's downstream channels and changes.
13. Once a stray has gone and a remaining gateway is asking, the channel goes back to that gateway's own timing.
14. With any one timing on a channel, and delays within the allowance, up to robustness − 1 lost messages in a timeout never cut a wanted feed.
15. A check's size depends on what's wanted or lately dropped, never on how long the channel has run.

Their limits:
- In rules 1, 2, 11 and 12, "delivered" means either of these:
  - Every message reaches everyone in under a quarter of the repeat interval and a sixth of the response time (250 ms by default). They may arrive in any order.
  - Everyone hears all messages in the same order, whoever sent them, and a round trip takes no more than half of the repeat interval and half of the response time (0.5 s by default). Keeping each sender's own messages in order doesn't count as this.
- A check that a listener missed, and that reaches a gateway more than a quarter of a repeat interval after the rejoin, counts as a lost message. A robustness of 1 allows for none.
- Rules 1, 2 and 6 assume one timing on a channel. Each of a relay's channels may have its own.
- A feed survives a lost message or the querier's death, but needn't survive both together. Until a takeover nobody checks departures, so those feeds last until their timeout.

## Other rules
- Messages are plain values. There are no IGMPv3 or MLDv2 packets.
- A report that excludes a source leaves its deadline alone. RFC 3376 sometimes renews it, which would break rules 3 and 4.
- A source that's both wanted and dropped in one report counts as wanted.
- A departure never puts a cut off. The querier checks every source that's dropped, even one that it isn't forwarding, unless its own check for that source is still running and unanswered. A check with an exclude list asks about those too.
- With a robustness of 1, a check is still sent twice if one of its sources was renewed in the last quarter of a repeat interval, or is already ending or ended at the querier, since it could overtake a report. So is a join within a quarter of a repeat interval of the listener's first, since it could overtake a check that the listener missed. The same goes for a rejoin, and a join within that time of one. So is a departure within that time of any of the listener's reports. A listener's copy follows a quarter of an interval later.
- A rejoin's copies are like a join's: each names the sources that the rejoin did, and drops any that the listener has left since. Each rejoin has its own copies, however close together they come.
- A new gateway forwards nothing until it hears reports. It asks at once, and its first `robustness` general queries are a quarter of the query interval apart, or the response time if that's longer. If it defers before its first tick, it doesn't ask, and may block a wanted source for up to a query interval.
- Every gateway keeps filters and answers `forwards`, whether or not it's the querier. Choosing which one carries a feed is up to the caller.
- Only general queries count in the election. A gateway that loses it still finishes the checks that it began.
- A gateway adopts the timing of one that it defers to, and a listener that of any general query. Deadlines that are already set stay as they are. A check's timing is never adopted, and all of its copies keep the timing that it began with.
- A gateway goes back to its own timing at the first tick or report once its takeover timeout has passed. So its own checks always have its own timing, however late that tick is.
- When a listener adopts a timing, the next copy of each change or rejoin keeps its time. A higher robustness adds no copies.
- A listener spreads its answer to a general query over the response time. If that's near or above a quarter of the query interval, it leaves off up to half of the repeat interval or of the response time, whichever is less, so that it has answered before the querier next asks. General queries that still overlap, as two gateways' may, share the sooner answer.
- A listener answers a check between a quarter and a half of its repeat interval after hearing it, so that the answer can't reach a gateway before the check does. Checks share an answer if its time suits them all. It names those of their sources that are wanted when it's sent, and if there are none, nothing is sent. A listener never stays quiet because another has answered.
- A late tick sends each thing that's due once, and counts the next interval from then. It never makes a feed outlast its deadline. But its lateness counts as part of the round trip, and if copies are lost, so does that of the ticks that sent them.
- A check's copies don't catch up after a late tick. They stay a whole interval apart, and the cut stays where it was.
- A relay's departures are sent by ticks and removals. A removal or a rejoin also sends any that an overdue tick would have, which a rejoin has to for rule 8. If a source ends and is wanted again before its departure is sent, upstream hears of neither.
- A relay may send several reports for one group in one call, if its sources end on several channels.
- A relay's changes go by a channel's name. If a name is removed and added again between two collections, what both channels forwarded cancels out.
