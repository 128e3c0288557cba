# Notes

## Open questions about the spec
- **Is this meant to speak IGMPv3 or MLDv2 on the wire?** The spec describes their method, but names no protocol or format. So messages are plain values, groups and sources are of the caller's types, and only the default times are borrowed from those protocols.
- **How soon is a report "delivered"?** A gateway can't wait for ever before it cuts a feed. Rules 1 and 2 take it to mean that the channel keeps messages in order, and that a round trip takes no more than half of the repeat interval and half of the response time (0.5 s by default).

## Rules that must always hold
1. With reports delivered, one listener's departure never cuts off a source that another still wants.
2. A source is blocked in exclude mode only when no listener wants it.
3. Interest that is never refreshed ends at exactly its timeout.
4. A feed is forwarded only while somebody cares: nothing starts or prolongs it but a report that wants it, and it ends soon after its last listener leaves.
5. A listener answers in time for all that it wants, and never asks for what it doesn't want.
6. The gateways settle on one that does the asking, and if it dies another takes over before any feed is lost.
