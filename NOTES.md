# Notes

## Rules that must always hold
1. Every trip that I'm shown leaves in my departure window, comes back in my return window, and lasts as long as I asked.
2. I'm never shown a trip that's sold out, or at any price but the latest that was given for it.
3. Cheaper trips come first, even by one cent. At the same price, the earlier departure comes first, and then the earlier return.
4. While prices stay the same, asking for more never skips a trip or repeats one, and only runs out when I've seen them all.
5. A search for the best few leaves most of the route's prices unread. That counts all of the route's prices, and not only those that fit the query. There are three exceptions:
   - The route is short. It has only a month or two of departures, or only a few strips for each trip that's asked for. The best five of 31 days by 30 stays can read from half to all of its prices.
   - The query names a day, and cheaper trips on other days lie among that day's. The search may then read all of the named day's prices, even if they're most of the route's. Avoiding that isn't worth any memory.
   - The route has only two or three fares in each block of 16 departures by 16 stays, and the query's stay rules out the cheaper ones. An example is a search for 14 nights on a route that flies every second Saturday, for 7 or 14.
6. After any batches, a route gives just the answers of one built afresh from the latest fares, and a refused batch changes nothing.
7. Paging by bookmark never shows me the same dates twice, and never passes over a better trip that I haven't seen, however prices change between pages.
8. Every trip that I'm shown leaves and comes back on the days of the week that I asked for.
9. Naming a day of the week only takes away the trips on other days. I get all the rest, in the same order.
10. When a feed or a batch is refused for its span, the two ends that I'm told are really the first and the last of what would be on sale.

## Other rules
- A length of stay is counted in nights: the return date minus the departure date. A day trip has 0.
- A fare that returns before it departs is outside every band, so it's left out like any other stay that isn't permitted. A caller can pass a whole square table.
- A window or a stay whose ends are the wrong way round matches nothing, and isn't an error.
- A price of 0 is a real price, and comes first. A price can't be negative.
- Building refuses two fares for the same dates that disagree, and accepts repeats that agree. A sold-out fare disagrees with a priced one.
- Fares with far-off dates are kept, as long as the departures and the stays on sale each span at most 16,000 days.
- If a feed has several faults, its departures' span is reported first, then its stays' span, and then fares that disagree. Where two disagree, a priced one counts toward a span's ends.
- Paging with `after` on a changed or rebuilt route goes on from that trip's price and dates. So a trip whose price moved across that point in between can be missed or shown again.
- Deep paging with `after` may be slow. On a band of over 512 departures or 128 stays, the time to page to the end grows with the square of the trips.

### Days of the week
- A query can name one day for the departure, one for the return, or both. One that's left out means any day.
- The windows and the length of stay still apply, so Friday to Sunday can be 2 nights, or 9, or 16. The same day for both allows a day trip, or a whole number of weeks.
- Days that can't be met within the windows or the stay match nothing, and aren't an error.
- The trip that a page comes after needn't be on the named days. With a bookmark, the days may differ between pages.
- Days of the week cost a route no memory, and cost a query that names none no time.

### Batches
- A batch's fares come oldest first. Each replaces what the route has for its dates, even beyond the departures and stays on sale so far, and the later of two wins.
- A route keeps the stays that it permitted when it was built, and leaves a batch's other fares out.
- A batch's first departure date drops every trip that leaves before it, including the batch's own. Later batches don't inherit it.
- The limits of 16,000 days apply to what's on sale after the whole batch, with the errors that building gives.
- A changed route is no larger than one built afresh, and as fast to search. A hundred changes to a year's route take at most about twice as long as building it.

### Bookmarks
- A page has the best trips that fit its query now, apart from every pair of dates on the pages that led to its bookmark. The query may differ between pages.
- A short page means that nothing else fits now. An empty page's bookmark keeps the place.
- A bookmark has only ASCII letters, digits, `-` and `_`. It works any number of times, in another process, and on a changed or rebuilt route.
- For a hundred trips from a year's route, a bookmark has at most 600 characters, and each of the first ten pages of ten takes only microseconds.
- Text that isn't a bookmark is refused with an error, as is empty text or a bookmark that's been cut short. No text causes a panic.
- A bookmark holds only dates, so one from another route is accepted, and leaves those dates out.
- A bookmark that has been given out stays readable in later releases.
