# Reviews

## 2027-01-08, after "Rejoin when the link comes back" (7dd3347)
No bug found.

### What I tried
- Three channels in a chain, with two gateways, three relays (two side by side) and six listeners. There were 12,000 random runs with rejoins, robustnesses of 1 to 3, and messages that took up to 249.999 ms in any order. Half had broken links. Each gateway forwarded all that a connected node on its channel had wanted for 250 ms, and every feed ended once all had left.
- A relay against a plain table of deadlines, with many ties, late ticks, rejoins and channels that were removed and added again. Its keys were extreme Ints, optionals, odd Texts, lists and tuples, with 3,000 runs of each.
- Fifteen shapes of load, each at two sizes, with up to 100,000 channels, or 500,000 groups or sources. They included long lists that had shrunk, and include lists beside exclude lists. The slowest took 3.2 s. Channels that all exclude one source cost quadratic time, as README.md allows: 0.4 s for 10,000, and 1.9 s for 20,000.
- Messages with extreme numbers and a million sources, through JSON and bytes. Both demos, both README examples in a new project, and a release of that project.

### Gaps for the owner to decide
Each is outside what NOTES.md counts as delivered, or is a limit that it or README.md names, but could hurt a user. Unless a case says otherwise, gateways 1 and 2 start at 0 s, Ann and Bob join one source at 1 s, timings are the default, messages take no time, and answers come as late as they may.

1. **One stray general query can do harm for days.** At 60 s everyone hears one from id 0, with a query interval of 24 h. Ann and Bob leave at 100 s, nobody checks, and the feed is set to last 48 h. If only the gateways hear it, and both listeners stay, their feed is cut at 311.25 s, and the gateways defer for 48 h. A misconfigured gateway that's plugged in briefly would do this.
2. **A rejoin's copy can start the check that cuts a neighbor's feed.** Here answers come as soon as they may. Bob rejoins at 50 s and leaves at 50.5 s. Ann's link is down from 50.9 s to 52.2 s, and she doesn't rejoin. The rejoin's copy drops the source at 51 s, Ann misses both checks, and her feed is off from 53 s to 156.25 s. Without Bob's rejoin it's never off. The ticket says that a rejoin never interrupts a wanted feed, and NOTES.md narrows that to when messages are delivered.
3. **One loss after a rejoin can still cost minutes.** Gateway 1's queries take 200 ms to reach gateway 2. Ann's link is down from 59 s, Bob leaves at 60 s, and Ann rejoins at 61.1 s. That's delivered, but its copy is lost. Gateway 2 cuts her feed from 63.2 s to 166.25 s.
4. **With a robustness of 1, a slow check undoes a rejoin.** As in 3, but the queries take 450 ms, Ann rejoins at 60.1 s, and nothing more is lost. Gateway 2 cuts her feed from 61.45 s to 135 s.
5. **A gateway has no way to say that its own link is back,** and nor has a relay for a downstream link. Gateway 1's is down from 59 s to 65 s, and Ann, the only listener, joins at 60 s. She sees no break, so doesn't rejoin, and it forwards nothing until 166.25 s.
6. **A loss during a takeover pauses a feed.** Gateway 1 dies at 60 s, and gateway 2's first query after that is lost. The feed is off from 311.25 s to 421.25 s.
7. **A gateway that defers before its first tick waits a whole interval.** Gateway 2 restarts at 281.25 s, just after the answers, and hears gateway 1's query first. With answers as soon as they may come, it forwards nothing until 406.25 s.
8. **A departure that's lost in a break leaves its feed on.** Ann, the only listener, leaves at 60 s during a break, and rejoins at 65 s. The feed lasts until 311.25 s.

## 2027-01-08, a second look at the same code (be10206)
One bug, which needs an unusual timing.

### Bug: with a response time close to the query interval, losses that the robustness should cover cut a wanted feed
**Input.** One gateway and one listener have `Timing { robustness: 3, query_interval: 10s, response_time: 9.95s }`, and are ticked every millisecond.
- The gateway starts at 0 s, and the listener joins one source at 1 s and stays.
- Its draw is 0 for the general queries up to the one at 49.9 s, and 990,000 after that.
- The queries sent at 59.9 s and 79.9 s take 200 ms, and every other message takes no time.
- The listener's first two reports after 55 s are lost, and nothing else is.

**Right answer.** The source is forwarded without a break. The timing is accepted, the delays are under the 250 ms allowed, and README.md says that nothing wanted is cut off "by up to robustness − 1 lost messages in each timeout".

**What it did.** The feed was off from 99.8 s to 109.751 s. After 49.9 s, the listener reported at 69.951 s and 89.951 s (both lost), and next at 109.751 s.

With a robustness of 2, the queries at 59.95 s and 79.95 s delayed, and one report lost, it was off from 89.85 s to 90.001 s. NOTES.md says that a feed survives a lost message. Neither case has a break with a response time of 9 s.

### What I tried
- 200,000 random runs of a relay between two channels with timings of their own, from microseconds to days. They included checks that outlast the interest timeout, and robustnesses up to 7. A quarter had losses, a quarter had crashes and restarts, including the relay's, and an eighth had duplicated messages. In half, everyone heard messages in the same order but at different times. A wanted feed was cut in 140, all with losses and a response time just under the query interval. In 327 of the same-order runs a feed ended late, and those that I followed through were gap 4 below.
- 3,000 random runs of gateways and listeners, and bench/main.stet, against the code from before relays (88d6753) and from before rejoins (ce8fd1b). The answers were identical, and the times were of the same order.
- A million steps of ever new groups, sources or channels through a relay, in eight shapes, with changes collected always, once or never. Seven took linear time and stayed within 15 MB. The eighth is gap 2.
- Keys that differ only in their high bits, lookups after 400,000 channels had gone, and a check on 400,000 sources that were answered one by one. Each took under 3 s. Exclude lists are as slow as README.md allows: when 50,000 channels that each excluded their own source timed out together, that tick took 7 s.
- 500,000 messages in JSON and bytes that were damaged or cut short. Those that could still be read went to a relay whose clock also jumped backward. Nothing panicked, and none that was cut short was read.

### Gaps for the owner to decide
I reproduced each. They're outside what's promised, but could hurt a user. Unless a case says otherwise, gateways start at 0 s, timings are the default and messages take no time.

1. **A stray general query's timing can stay for good, and even a losing gateway's does harm.** At 60 s gateways 1 and 2 hear one from id 0 that has milliseconds for seconds. An hour later they still send 8 queries a second, and interest lasts 270 ms. Or it comes from id 9, with a robustness of 1,000,000, and Ann leaves a group at 100 s. The querier's next query restores her timing, but a day later she still sends that departure every second.
2. **Checks keep growing while a departure with an exclude list keeps coming.** Ann's departure in 1 drops everything, and meanwhile Bob switches to a new source every 5 s. Two sources are forwarded, but a check lists 341 after an hour, and 8,621 after a day. A relay that heard ten such departures and one new source a second took 6 s for 100,000 departures, and hadn't finished a million in 150 s.
3. **A burst of answers loses the same groups every time.** A listener joins 5,000 groups, one each millisecond from 1 s, over a link that takes 1,000 messages at once and drops the rest. It answers a general query for all of them in one tick, always in the same order. By 277 s only the first 1,000 are forwarded, and an hour later that's still so. README.md doesn't tell callers to pace what they send.
4. **Hearing all messages in the same order isn't enough for a feed to end soon.** With a robustness of 1, the only listener's answer at 125 s takes 400 ms, and her departure at 125.3 s overtakes it. Nothing is lost, and the feed lasts until 270.4 s. NOTES.md counts that as delivered, but doesn't say what rule 4 assumes.
5. **Relays in a loop keep a feed alive with no listener.** Each of two relays has the other's upstream channel as a downstream one. The only listener joins at 1 s and leaves at 60 s, and a day later both still forward her source, to each other. README.md doesn't say that relays mustn't form a loop.
