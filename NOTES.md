# Notes

## Rules that must always hold
1. Every trip that I'm shown leaves in my departure window, comes back in my return window, lasts as long as I asked, and is on any days of the week that I named. Naming a day only takes away the trips on other days, so I get all the rest, in the same order.
2. I'm never shown a trip that's sold out, or at any price but the latest that was given for it.
3. Cheaper trips come first, even by one cent. At the same price, the earlier departure comes first, and then the earlier return.
4. Asking for more never shows me the same dates twice, never passes over a better trip that I haven't seen, and only runs out when I've seen them all. By bookmark, that holds however prices change between pages. Otherwise it holds while they stay the same.
5. A search for the best few leaves most of the route's prices unread. That counts all of the route's prices, and not only those that fit the query. There are three exceptions:
   - The route is short. It has only a month or two of departures, or only a few strips for each trip that's asked for. The best five of 31 days by 30 stays can read from half to all of its prices.
   - The query names a day, and cheaper trips on other days lie among that day's. The search may then read all of the named day's prices, even if they're most of the route's. Avoiding that isn't worth any memory.
   - The route has only two or three fares in each block of 16 departures by 16 stays, and the query's stay rules out the cheaper ones. An example is a search for 14 nights on a route that flies every second Saturday, for 7 or 14.
6. After any batches, a route gives just the answers of one built afresh from the latest fares, and a refused batch changes nothing.
7. When a feed or a batch is refused for its span, the two ends that I'm told are really the first and the last of what would be on sale.

## Other rules
These are the ones that neither SPEC.md nor README.md gives.
- A fare that returns before it departs is left out, like any other stay that isn't permitted. So a caller can pass a whole square table.
- A window or a stay whose ends are the wrong way round matches nothing, and isn't an error.
- A price of 0 is a real price, and comes first.
- Building accepts repeated fares that agree. A sold-out fare disagrees with a priced one for the same dates.
- If a feed has several faults, its departures' span is reported first, then its stays' span, and then fares that disagree. Where two disagree, a priced one counts toward a span's ends.
- Paging with `after` goes on from that trip's price and dates. The route needn't have the trip, and it needn't be on the named days.
- A batch can add departures and permitted stays beyond those on sale so far.
- A hundred changes to a year's route take at most about twice as long as building it.
- On a year's route, each of the first ten pages of ten by bookmark takes only microseconds.
- A bookmark that has been given out stays readable in later releases.
