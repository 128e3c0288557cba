# Notes

## Rules that must always hold
1. With reports delivered, a source that a listener wants is never cut off by another's departure or by anyone's rejoin, and is never blocked in exclude mode.
2. Up to robustness − 1 lost messages in a timeout never cut a wanted feed.
3. A feed is forwarded only while somebody cares. Nothing starts or prolongs it but a report that wants it, it ends soon after its last listener leaves, and interest that is never refreshed ends at exactly its timeout.
4. A listener answers in time for all that it wants, and never asks for what it doesn't want.
5. Once a rejoin's reports are delivered, every feed that's wanted is forwarded again, without waiting for a query.
6. The gateways settle on one that does the asking, and on its own timing once any stray has gone. If it dies, another takes over before any feed is lost.
7. A check's size depends on what's wanted or lately dropped, never on how long the channel has run.
8. A table that starts empty and applies every change agrees exactly with what's forwarded, each time that changes are collected. Collecting them never affects what's sent, and those that nobody collects don't pile up.
9. A relay that's ticked when it asks wants upstream exactly what at least one of its channels forwards. However late a tick is, no upstream report asks for a source that has ended everywhere, or drops one that's forwarded anywhere.
10. Every rule for a gateway or a listener holds for a relay on each of its channels. Queries and timings never pass between channels.

Their limits:
- In rules 1 and 5, "delivered" means either of these:
  - Every message reaches everyone within the allowance, which is under a quarter of the repeat interval and a sixth of the response time (250 ms by default). They may arrive in any order.
  - Everyone hears all messages in the same order, whoever sent them, and a round trip takes no more than half of the repeat interval and half of the response time (0.5 s by default). Keeping each sender's own messages in order doesn't count as this.
- Rule 2 assumes the allowance, and so does "it ends soon after its last listener leaves" in rule 3. Hearing all messages in the same order isn't enough for that, since a departure could overtake a slow answer.
- A check that a listener missed, and that reaches a gateway more than a quarter of a repeat interval after the rejoin, counts as a lost message.
- Rules 1 and 2, and the takeover in rule 6, assume one timing on a channel.
- A feed survives a lost message or the querier's death, but needn't survive both together. Until a takeover nobody checks departures, so those feeds last until their timeout.

## Other rules
Reports and their copies:
- A report that excludes a source leaves its deadline alone. RFC 3376 sometimes renews it, which would break rule 3.
- A source that's both wanted and dropped in one report counts as wanted.
- Each change and each rejoin has its own copies. A copy names the same sources as the first, and wants or drops each as the listener does by then.
- With a robustness of 1, a message is still sent twice if it could overtake one from the last quarter of a repeat interval that would undo it:

  | The message | What it could overtake | Its copy follows after |
  |-|-|-|
  | A check | A report that renewed one of its sources, which is assumed if one is already ending or has ended at the querier | A repeat interval |
  | A join or a rejoin | A check that the listener missed, before its first report or its latest rejoin | A quarter of one |
  | A departure | Any of the listener's own reports | A quarter of one |

- Adopting a timing never moves a listener's next copy, or adds any.

Queries and their answers:
- A new gateway forwards nothing until it hears reports. It asks at once, and its first `robustness` general queries are a quarter of the query interval apart, or the response time if that's longer.
- A gateway's checks and all of their copies have its own timing, even before a takeover's first tick. It finishes them even if it loses the election.
- A departure never puts a cut off. A check with an exclude list asks about all that's dropped, even sources whose checks are still running.
- A listener spreads its answer to a general query over the response time. If that's near or above a quarter of the query interval, it leaves off up to half of the repeat interval or of the response time, whichever is less, so that it has answered before the querier next asks. General queries that still overlap, as two gateways' may, share the sooner answer.
- A listener answers a check between a quarter and a half of its repeat interval after hearing it, so that the answer can't reach a gateway before the check does. A check shares the last answer that was planned, if that's due in this time. An answer names those of its sources that are wanted when it's sent, and if there are none, nothing is sent.
- A listener never stays quiet because another has answered.
- A late tick sends each thing that's due once, and counts the next interval from then, so copies don't catch up. It never moves a deadline. If copies are lost, the lateness of all the ticks that sent them counts toward the allowance.

Relays:
- A relay's departures are sent by ticks, and a removal or a rejoin also sends any that an overdue tick would have. If a source ends and is wanted again before its departure is sent, upstream hears of neither.
- A relay may send several reports for one group in one call, if its sources end on several channels.
- A relay's changes go by a channel's name. If a name is removed and added again between two collections, what both channels forwarded cancels out.
