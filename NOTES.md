# Notes

## Open questions about the spec
- **Two trips with the same price and departure.** The spec doesn't order them. The earlier return comes first.
- **Two fares for the same dates that disagree.** They could be two airlines, where the cheaper should win, or a correction, where the later should. A wrong guess could offer a sold-out trip, so the route is refused. Repeats that agree are accepted.
- **Prices that change.** The spec has no updates, so a route never changes, and the caller builds a new one.
- **Which prices "most prices are never read" counts.** I take it to mean the route's, and not only those that fit the query. Prices are read 16 departures at a time, so the best ten of a month, or of three days either way, lie in nearly all the strips that the query touches. For the same reason, no search can leave most of a route unread if it has only a few strips for each trip that's asked for.

## Rules that must always hold
1. Every trip that I'm shown leaves in my departure window, comes back in my return window, and lasts as long as I asked.
2. I'm never shown a trip that's sold out, or at any price but the one that was given for it.
3. Cheaper trips come first, even by one cent. At the same price, the earlier departure comes first.
4. Asking for more never skips a trip or repeats one, and only runs out when I've seen them all.
5. A search for the best few leaves most prices unread.

## Other rules
- A length of stay is counted in nights: the return date minus the departure date. A day trip has 0.
- A fare that returns before it departs is outside every band, so it's left out like any other stay that isn't permitted. A caller can pass a whole square table.
- A window or a stay whose ends are the wrong way round matches nothing, and isn't an error.
- A price of 0 is a real price, and comes first. A price can't be negative.
- A sold-out fare disagrees with a priced one for the same dates.
- Paging with `after` on a rebuilt route goes on from that trip's price and dates. So a trip whose price moved across that point in between can be missed or shown again. Rule 4 is about one route.
