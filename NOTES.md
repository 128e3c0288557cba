# Notes

## Open questions about the spec
- **Is this meant to speak IGMPv3 or MLDv2 on the wire?** The spec describes their method, but names no protocol or format. So messages are plain values, groups and sources are of the caller's types, and only the default times are borrowed from those protocols.
- **How soon is a report "delivered"?** A gateway can't wait for ever before it cuts a feed. Rules 1 and 2 take it to mean either of these:
  - Every message reaches everyone in under a quarter of the repeat interval and a sixth of the response time (250 ms by default). They may arrive in any order.
  - Everyone hears all messages in the same order, whoever sent them, and a round trip takes no more than half of the repeat interval and half of the response time (0.5 s by default). Keeping each sender's own messages in order doesn't count as this.
- **May gateways have different timings?** Rules 1, 2 and 6 assume that they don't. With nothing lost, a default gateway that defers to one asking every 1000 s can block a wanted source for 730 s, if an answer overtakes that query. If the querier's response time is 400 s, it can for 140 s with no overtaking. Stretching its deadlines would cure that but break rule 3. The other cure is a new kind of query, which doesn't count in the election.
- **Should a feed survive a lost message and the querier's death together?** Today it survives either. If the first query after a takeover is lost, or its answer is, a wanted feed pauses for about two minutes by default. A cure needs an earlier takeover or a longer timeout. And until the takeover nobody checks departures, so those feeds last until their timeout.
- **Should a new gateway ask even if it has already deferred?** Today it doesn't. If it hears the querier before its own first tick, and a listener answered just before it started, it blocks that listener's sources for up to a query interval. Ticking it first avoids that. The alternative is one query from a gateway that isn't the querier.
- **Should the copies of a check catch up after a late tick?** Today they stay a whole interval apart, while the cut stays where it was. With a robustness of 5 and each tick 150 ms late, an answer to the last copy can miss the cut, which matters only if the other four are lost.
- **Does a caller need to be told just what changed in a filter?** Today `filter` and `next_expiry` walk the whole group. Following 40,000 sources of one group that each end at their own time takes 13 s, and that grows with the square.

## Rules that must always hold
1. With reports delivered, one listener's departure never cuts off a source that another still wants.
2. A source is blocked in exclude mode only when no listener wants it.
3. Interest that is never refreshed ends at exactly its timeout.
4. A feed is forwarded only while somebody cares: nothing starts or prolongs it but a report that wants it, and it ends soon after its last listener leaves.
5. A listener answers in time for all that it wants, and never asks for what it doesn't want.
6. The gateways settle on one that does the asking, and if it dies another takes over before any feed is lost.

## Other rules
- A report that excludes a source leaves its deadline alone. RFC 3376 sometimes renews it, which would break rules 3 and 4.
- A source that's both wanted and dropped in one report counts as wanted.
- A departure never puts a cut off. The querier checks every source that's dropped, even one that it isn't forwarding, unless its own check for that source is still running and unanswered.
- With a robustness of 1, a check is still sent twice if one of its sources was renewed in the last quarter of a repeat interval, or is already ending or ended at the querier, since it could overtake a report. So is a join within a quarter of a repeat interval of the listener's first, since it could overtake a check that the listener missed, and so is a departure within that time of any of the listener's reports. A listener's copy follows a quarter of an interval later.
- A new gateway forwards nothing until it hears reports. It asks at once, and its first `robustness` general queries are a quarter of the query interval apart, or the response time if that's longer. If it defers before its first tick, it doesn't ask.
- Every gateway keeps filters and answers `forwards`, whether or not it's the querier. Choosing which one carries a feed is up to the caller.
- Only general queries count in the election. A gateway that loses it still finishes the checks that it began.
- A gateway adopts the timing of one that it defers to, and keeps it after a takeover. A listener adopts that of any general query. Deadlines that are already set stay as they are. A check's timing is never adopted, and all of its copies keep the timing that it began with.
- A listener answers a check between a quarter and a half of its repeat interval after hearing it, so that the answer can't reach a gateway before the check does. Checks share an answer if its time suits them all. It names those of their sources that are wanted when it's sent, and if there are none, nothing is sent. A listener never stays quiet because another has answered.
- A late tick sends each thing that's due once, and counts the next interval from then. It never makes a feed outlast its deadline. But its lateness counts as part of the round trip, and if copies are lost, so does that of the ticks that sent them.
