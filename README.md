# fares

Finds the cheapest round trips within a departure window, a return window and a length of stay. It's a Stet package. A year of one route's fares, with stays of up to 30 nights, takes about 26 KB, and finding the best five takes about a microsecond.

Add it with `stet add PATH_TO_THIS_FOLDER travel/fares`, and then:

```stet
import time { Date }
import travel/fares { Fare, Query, Route, Stay, Window }

fn april(day: Int) -> Date { Date { year: 2027, month: 4, day } }

fn main() {
  feed = [
    Fare { departs: april(1), returns: april(8), price: 31_900 },
    Fare { departs: april(2), returns: april(5), price: 19_900 },  // This stay is too short.
    Fare { departs: april(3), returns: april(12), price: none },  // This one is sold out.
    Fare { departs: april(6), returns: april(20), price: 28_400 },
    Fare { departs: april(9), returns: april(16), price: 31_900 },
  ]

  route = Route.new(feed, permitted: Stay { shortest: 2, longest: 30 })
  month = Window { first: april(1), last: april(30) }
  query = Query { departs: month, returns: month, stay: Stay { shortest: 7, longest: 14 } }

  best = route.cheapest(query, 2)  // April 6 to 20, and then April 1 to 8
  more = route.cheapest(query, 2, after: best.last())  // April 9 to 16
  for trip in best + more { Console.print("{trip.departs} to {trip.returns}: {trip.price}") }
}
```

| Call | What it does |
|-|-|
| `Route.new(fares, permitted)` | Indexes the fares whose stay is permitted, and leaves out the others. Dates with no fare are sold out. It fails if two fares for the same dates disagree, or if the departures or the stays on sale span more than 16,000 days. |
| `route.cheapest(query, count, after)` | Returns the best trips, by price, then departure, then return. A short page is the last. `after` is the last trip already shown, so a server needn't remember anything between requests. If it's left out or none, you get the first page. |
| `route.search(query, after)` | Returns a Search, which gives the same trips through `more(count)`, `next()` or a `for` loop. It keeps its place, while `after` has to find it again, so use this to go through many pages. |
| `route.price(departs, returns)` | Returns one trip's price, or none. |
| `route.byte_size()` | Returns the memory that the route's lists hold. |

Windows and stays include both ends, and any limit that's left out of a Query is open. Prices are whole numbers of the currency's smallest unit. A route never changes, so build a new one when its prices do. demo/main.stet is a longer example.

## How it works
- **The band** (index/band.stet) has a row for each departure and a column for each stay. A cell holds its price's position in the route's sorted price list, in 1, 2 or 4 bytes. Memory goes by the band's area, including its sold-out cells.
- **The tables** (index/minima.stet) record where the minimum lies in each strip of 16 departures, and in each block of 16 by 16 and 64 by 64 cells. They take 1.2 bits per cell for a year of 31 stays, and more in a narrower band.
- **A search** (index/walk.stet) takes those minima from the cheapest up, and reads a strip only once its minimum has come up.

## Speed
To measure it, run `stet build bench/main.stet -o tmp/bench && tmp/bench`. These are medians on one core of a cloud Xeon, beside a scan of a plain price table that keeps the best so far.

| Search | Index | Scan |
|-|-:|-:|
| A month, 7 to 14 nights, best 5 | 0.9 µs | 1.4 µs |
| A season, 7 to 14 nights, best 5 | 0.9 µs | 2.7 µs |
| The same, on any of 5,000 routes | 2.2 µs | 3.5 µs |
| A season, 7 to 14 nights, best 100 | 14 µs | 24 µs |
| A year, 0 to 30 nights, best 5 | 0.7 µs | 19 µs |
| A year, 0 to 364 nights, best 5 | 1.0 µs | 105 µs |

Building a route takes about 0.6 ms for a year of 31 stays (11,315 fares), and 9 ms for a year of 365.

## What's proved, and what's tested
**Proved:** every trip that's returned fits both windows and the length of stay, and a page never has more trips than were asked for.

**Only tested,** against a plain filter and sort: each trip has its fare's price and isn't sold out, trips come in exact order, and paging skips and repeats none. Tests also put a limit on the prices that a few typical searches read. That a search always ends, and doesn't panic, is only tested too.

**Checked at run time:** `Route.new` reads back every fare that it keeps, and fails if one differs.
