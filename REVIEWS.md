# Reviews

## 2027-01-08, after "Rejoin when the link comes back" (7dd3347)
No bug found.

### What I tried
- Three channels in a chain, with two gateways, three relays (two side by side) and six listeners. There were 12,000 random runs with rejoins, robustnesses of 1 to 3, and messages that took up to 249.999 ms in any order. Half had broken links. Each gateway forwarded all that a connected node on its channel had wanted for 250 ms, and every feed ended once all had left.
- A relay against a plain table of deadlines, with many ties, late ticks, rejoins and channels that were removed and added again. Its keys were extreme Ints, optionals, odd Texts, lists and tuples, with 3,000 runs of each.
- Fifteen shapes of load, each at two sizes, with up to 100,000 channels, or 500,000 groups or sources. They included long lists that had shrunk, and include lists beside exclude lists. The slowest took 3.2 s. Channels that all exclude one source cost quadratic time, as README.md allows: 0.4 s for 10,000, and 1.9 s for 20,000.
- Messages with extreme numbers and a million sources, through JSON and bytes. Both demos, both README examples in a new project, and a release of that project.

### Gaps for the owner to decide
Each is outside what NOTES.md counts as delivered, or is a limit that it or README.md names, but could hurt a user. Unless a case says otherwise, gateways 1 and 2 start at 0 s, Ann and Bob join one source at 1 s, timings are the default, messages take no time, and answers come as late as they may.

1. **One stray general query can do harm for days.** At 60 s everyone hears one from id 0, with a query interval of 24 h. Ann and Bob leave at 100 s, nobody checks, and the feed is set to last 48 h. If only the gateways hear it, and both listeners stay, their feed is cut at 311.25 s, and the gateways defer for 48 h. A misconfigured gateway that's plugged in briefly would do this.
2. **A rejoin's copy can start the check that cuts a neighbor's feed.** Here answers come as soon as they may. Bob rejoins at 50 s and leaves at 50.5 s. Ann's link is down from 50.9 s to 52.2 s, and she doesn't rejoin. The rejoin's copy drops the source at 51 s, Ann misses both checks, and her feed is off from 53 s to 156.25 s. Without Bob's rejoin it's never off. The ticket says that a rejoin never interrupts a wanted feed, and NOTES.md narrows that to when messages are delivered.
3. **One loss after a rejoin can still cost minutes.** Gateway 1's queries take 200 ms to reach gateway 2. Ann's link is down from 59 s, Bob leaves at 60 s, and Ann rejoins at 61.1 s. That's delivered, but its copy is lost. Gateway 2 cuts her feed from 63.2 s to 166.25 s.
4. **With a robustness of 1, a slow check undoes a rejoin.** As in 3, but the queries take 450 ms, Ann rejoins at 60.1 s, and nothing more is lost. Gateway 2 cuts her feed from 61.45 s to 135 s.
5. **A gateway has no way to say that its own link is back,** and nor has a relay for a downstream link. Gateway 1's is down from 59 s to 65 s, and Ann, the only listener, joins at 60 s. She sees no break, so doesn't rejoin, and it forwards nothing until 166.25 s.
6. **A loss during a takeover pauses a feed.** Gateway 1 dies at 60 s, and gateway 2's first query after that is lost. The feed is off from 311.25 s to 421.25 s.
7. **A gateway that defers before its first tick waits a whole interval.** Gateway 2 restarts at 281.25 s, just after the answers, and hears gateway 1's query first. With answers as soon as they may come, it forwards nothing until 406.25 s.
8. **A departure that's lost in a break leaves its feed on.** Ann, the only listener, leaves at 60 s during a break, and rejoins at 65 s. The feed lasts until 311.25 s.
