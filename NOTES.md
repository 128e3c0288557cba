# Notes

## Open questions about the spec
- **Is this meant to speak IGMPv3 or MLDv2 on the wire?** The spec describes their method, but names no protocol or format. So messages are plain values, groups and sources are of the caller's types, and only the default times are borrowed from those protocols.
- **How soon is a report "delivered"?** A gateway can't wait for ever before it cuts a feed. Rules 1 and 2 take it to mean either of these:
  - Every message reaches everyone in under a quarter of the repeat interval and a sixth of the response time (250 ms by default). They may arrive in any order.
  - Everyone hears all messages in the same order, whoever sent them, and a round trip takes no more than half of the repeat interval and half of the response time (0.5 s by default). Keeping each sender's own messages in order doesn't count as this.

## Rules that must always hold
1. With reports delivered, one listener's departure never cuts off a source that another still wants.
2. A source is blocked in exclude mode only when no listener wants it.
3. Interest that is never refreshed ends at exactly its timeout.
4. A feed is forwarded only while somebody cares: nothing starts or prolongs it but a report that wants it, and it ends soon after its last listener leaves.
5. A listener answers in time for all that it wants, and never asks for what it doesn't want.
6. The gateways settle on one that does the asking, and if it dies another takes over before any feed is lost.

## Other rules
- A report that excludes a source leaves its deadline alone. RFC 3376 sometimes renews it, which would break rules 3 and 4.
- A source that's both wanted and dropped in one report counts as wanted.
- A departure never puts a cut off. The querier checks every source that's dropped, even one that it isn't forwarding, unless its own check for that source is still running and unanswered.
- With a robustness of 1, a check is still sent twice if one of its sources was renewed in the last quarter of a repeat interval, or is already ending or ended at the querier, since it could overtake a report. So is a join within a quarter of a repeat interval of the listener's first, since it could overtake a check that the listener missed, and so is a departure within that time of any of the listener's reports. A listener's copy follows a quarter of an interval later.
- A new gateway forwards nothing until it hears reports. It asks at once, and its first `robustness` general queries are a quarter of the query interval apart, or the response time if that's longer. If it defers before its first tick, it doesn't ask, and may wait a query interval to learn what's wanted.
- Every gateway keeps filters and answers `forwards`, whether or not it's the querier. Choosing which one carries a feed is up to the caller.
- Only general queries count in the election. A gateway that loses it still finishes the checks that it began.
- A gateway adopts the timing of one that it defers to, and keeps it after a takeover. A listener adopts that of any general query. Deadlines that are already set stay as they are, so give all gateways the same timing, or a feed may pause as one hands over to another. A check's timing is never adopted, and all of its copies keep the timing that it began with.
- A listener answers a check between a quarter and a half of its repeat interval after hearing it, so that the answer can't reach a gateway before the check does. Checks share an answer if its time suits them all. It names those of their sources that are wanted when it's sent, and if there are none, nothing is sent. A listener never stays quiet because another has answered.
- A late tick sends each thing that's due once, and counts the next interval from then. It never makes a feed outlast its deadline. But its lateness counts as part of the round trip, and if copies are lost, so does that of the ticks that sent them.
