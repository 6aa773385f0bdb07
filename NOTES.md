# Notes

## Open questions about the spec
- **Two trips with the same price and departure.** The spec doesn't order them. The earlier return comes first.
- **Two fares for the same dates that disagree.** They could be two airlines, where the cheaper should win, or a correction, where the later should. A wrong guess could offer a sold-out trip, so the route is refused. Repeats that agree are accepted.
- **Prices that change.** The spec has no updates, so a route never changes, and the caller builds a new one.
- **Which prices "most prices are never read" counts.** I take it to mean the route's, and not only those that fit the query. Prices are read 16 departures at a time, so the best ten of a month, or of three days either way, lie in nearly all the strips that the query touches. For the same reason, rule 5 isn't kept on a route that has only a few strips for each trip that's asked for, or only a month or two of departures. A strip's minimum is no help if it lies just outside a window, so the best five of 31 days by 30 stays can read from half to all of them. The worst seen is a third of a season's route, and a tenth of a year's. Shorter strips would read less, and take more memory.
- **How deep paging by `after` has to stay fast.** The spec speaks of the best few and then more, so only the first pages are. On a band of over 512 departures or 128 stays, the time to page to the end by `after` grows with the square of the trips. A kept Search doesn't have that cost. Scanning the band for a deep page would lessen it, but needs another search and its proof.
- **Fares with far-off dates.** They're kept if they span at most 16,000 days, and the band grows to reach them, so two mistyped fares can cost hundreds of megabytes unless the caller limits the stays. Refusing a band that's nearly all empty would stop that, but would also refuse a real route with few fares.

## Rules that must always hold
1. Every trip that I'm shown leaves in my departure window, comes back in my return window, and lasts as long as I asked.
2. I'm never shown a trip that's sold out, or at any price but the one that was given for it.
3. Cheaper trips come first, even by one cent. At the same price, the earlier departure comes first.
4. Asking for more never skips a trip or repeats one, and only runs out when I've seen them all.
5. A search for the best few leaves most prices unread.

## Other rules
- A length of stay is counted in nights: the return date minus the departure date. A day trip has 0.
- A fare that returns before it departs is outside every band, so it's left out like any other stay that isn't permitted. A caller can pass a whole square table.
- A window or a stay whose ends are the wrong way round matches nothing, and isn't an error.
- A price of 0 is a real price, and comes first. A price can't be negative.
- A sold-out fare disagrees with a priced one for the same dates.
- Paging with `after` on a rebuilt route goes on from that trip's price and dates. So a trip whose price moved across that point in between can be missed or shown again. Rule 4 is about one route.
