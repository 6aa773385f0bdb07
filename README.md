# fares

This Stet package finds the cheapest dates for a round trip. It's for a booking site whose travelers are flexible, and ask for something like "a week or two, sometime in spring".

You give it a route's fares, each of which is a price for one departure date and one return date. It then returns the cheapest trips that fit a departure window, a return window and a length of stay, on any days of the week or on chosen ones. A traveler can ask for more trips, a page at a time, even while prices change.

A year of one route's fares, with stays of up to 30 nights, takes 2 to 115 KB, and at most 50 KB if its prices are within $50,000 of each other (see Memory). Finding the best ten takes under a microsecond.

## A first search
Make a project, and add this package to it.

```sh
stet new trips tool empty
cd trips
stet add PATH_TO_THIS_FOLDER travel/fares
```

Then put this program in src/main.stet. It builds a route from a list of fares, which is called a feed. It shows the best two trips, changes two prices, and shows the next two.

```stet
import time { Date }
import travel/fares { Fare, Query, Route, Stay, Window }

fn april(day: Int) -> Date { Date { year: 2027, month: 4, day } }

fn main() {
  feed = [
    Fare { departs: april(1), returns: april(8), price: 31_900 },
    Fare { departs: april(2), returns: april(5), price: 19_900 },  // This stay is too short.
    Fare { departs: april(3), returns: april(12), price: none },  // This one is sold out.
    Fare { departs: april(6), returns: april(20), price: 28_400 },
    Fare { departs: april(9), returns: april(16), price: 31_900 },
  ]

  var route = Route.new(feed, permitted: Stay { shortest: 2, longest: 30 })
  month = Window { first: april(1), last: april(30) }
  query = Query { departs: month, returns: month, stay: Stay { shortest: 7, longest: 14 } }

  first = route.page(query, 2)
  Console.print("/trips?bookmark={first.bookmark}")

  // A trip that was shown goes up in price, and one that was sold out is back as the cheapest.
  route.apply([
    Fare { departs: april(6), returns: april(20), price: 33_000 },
    Fare { departs: april(3), returns: april(12), price: 9900 },
  ])

  second = route.page(query, 2, first.bookmark)
  for trip in first.trips + second.trips {
    Console.print("{trip.departs} to {trip.returns}: {trip.price}")
  }
}
```

`stet run src/main.stet` prints this.

```text
/trips?bookmark=ApnPpNLaTvjQ2ggz60GU
2027-04-06 to 2027-04-20: 28400
2027-04-01 to 2027-04-08: 31900
2027-04-03 to 2027-04-12: 9900
2027-04-09 to 2027-04-16: 31900
```

The first line is a link for the next page, whose bookmark records the dates that have been shown. So the second page starts with the trip that has become the cheapest, and doesn't repeat the one whose price went up. demo/main.stet is a longer example, which you can run from this folder with `stet run demo/main.stet`.

## The calls
A Query has a Window of dates for the departure, another for the return, and a Stay. A stay is counted in nights, so a day trip has 0. Windows and stays include both ends, and any limit that's left out is open. Prices are whole numbers of the currency's smallest unit.

| Call | What it does |
|-|-|
| `Route.new(fares, permitted)` | It indexes the fares whose stay is permitted, and leaves out the others. Dates with no fare are sold out. It fails if two fares for the same dates disagree, or if the departures or the stays on sale span more than 16,000 days. |
| `route.apply(batch, first_departure)` | It takes a batch, which is a list of fares, oldest first. Each replaces what the route has for its dates, so it can reprice a trip, sell it out or add it. The later of two wins, and stays that weren't permitted are left out. If `first_departure` is given, trips that leave before it are dropped, including the batch's own, but later batches don't inherit it. It fails, and changes nothing, if what would be on sale spans more than 16,000 days (see When a batch is refused). |
| `route.page(query, count, bookmark)` | It returns a Page, with `trips` and a new `bookmark`. The trips are the best that fit now, apart from all the dates on the pages that led to the bookmark. For the first page, leave the bookmark out, or pass none. A short page means that nothing else fits now, and an empty page's bookmark keeps the place. The query may differ between pages. It fails with InvalidBookmark for text that isn't a bookmark, even empty text. |
| `route.cheapest(query, count, after)` | It returns the best trips, by price, then departure, then return. A short page is the last. `after` is the last trip already shown, so a server needn't remember anything between requests. If it's left out or none, you get the first page. An empty page's `last()` is none, so stop there, or you'll start again. |
| `route.search(query, after)` | It returns a Search, which gives the same trips through `more(count)`, `next()` or a `for` loop. To go through many pages, keep a Search, since a page by `after` costs more the deeper it is (see Speed). |
| `route.price(departs, returns)` | It returns one trip's price, or none. |
| `route.permitted` | It holds the stays that the route was built to permit. |
| `route.byte_size()` | It returns the memory that the route's lists hold. |

## What's proved, and what's tested
**These are proved** for routes of every size, and for every feed, batch, query and text. The claims are in fares.stet and route/laws.stet, and the terms that they use are in route/terms.stet. `stet prove` checks them.
- A route sells each permitted fare at the price that it was given, and nothing else. So a sold-out trip never appears.
- Every trip fits both windows and the length of stay.
- Every trip leaves and comes back on the days of the week that you named.
- Naming a day only takes away the trips on other days. All the rest come, in the same order.
- Trips come in exact order: by price, then departure, then return.
- `cheapest` gives the best trips that fit, or the best that follow `after`. So a short page is the last.
- On a route that doesn't change, asking for more never skips or repeats a trip. Two pages in a row are just what one longer page would be, and a Search gives each trip once, until none is left.
- `Route.new` refuses a feed in which two permitted fares for the same dates disagree. Whenever it refuses a feed, the fault that it names is really there.
- After a batch, a route sells just the latest permitted fares, from that batch's `first_departure` on. It gives the same trips and prices as a route built afresh from those fares.
- A refused batch changes nothing. A batch is only refused if the departures or the stays that it would leave on sale span over 16,000 days.
- When a feed or a batch is refused for its span, the two ends that the error holds are the first and the last departure, or the shortest and the longest stay, of what would be on sale.
- A page by bookmark has the best trips that fit now and weren't on the pages that led to it. So however prices change, no dates come again, and no better unseen trip is passed over.
- A bookmark has only letters, digits, `-` and `_`, and any route accepts it.
- Building, changing and searching always end, and nothing in the package panics.

**The proofs stop here.**
- Your own code panics if it passes a negative price, stay or count, or a count over 2^56. So check numbers that come from a feed or a link, as `Size.of(count)` does.
- If a route is changed or rebuilt while you page by `after`, each page is right in itself, but a trip whose price moved can be missed or shown again.
- Every call checks that its bookmark is well formed, and refuses other text. That doesn't show that this route gave it out. A forged bookmark, or another route's, is accepted and hides the dates that it lists.
- Running out of memory isn't covered.
- A program that says `must not panic` can't be released if it calls this package, since that check doesn't use the package's claims. Write `claim never panics` on the calling function instead.
- `stet add` reports two loops that may not end, in `Walk.next` and `Comb.next`, since its quick check doesn't use claims. `stet prove` shows that they end.
- The proofs trust the compiler, and the standard library's dates, sorts, heap, maps, base64 and varints. test/vectors.stet compares the built program's vector code with a plain sort.

**These are only tested,** by `stet test --scripts`.
- A search leaves most prices unread. Tests limit what a first page reads, for wide and narrow queries, many ties and named days, on small and large routes, including weekly and fortnightly ones. No test limits a later page, which reads more. Rule 5 in NOTES.md gives the three cases in which most prices may still be read.
- Each day's name means the right day, so that `:friday` is Friday. The proofs know the days only by number.
- A bookmark that's cut short or mistyped is refused, and one for a hundred trips from a year's route has at most 600 characters.
- A route takes no more memory than this page says, and no more after a batch than one built afresh. tests/memory.tests reads this page's figures, and compares them with random years. The allocator's overhead was only measured by hand.
- Errors are worded as this page shows, with the right count of days. They come in a fixed order when there are several, and a refused batch has the same error as building gives.
- This page's three examples run as it says, and print what it shows (test/readme.sh).

The tests also compare searches, batches and pages with a plain filter and sort. Speed is only measured, by bench/.

## A weekend away
A Query can name the day of the week for the departure, the return or both, in any call that takes one. To run this example, put it at the end of the first program's `main`, where it uses that `route`.

```stet
route.apply([Fare { departs: april(16), returns: april(18), price: 21_900 }])

weekend = Query {
  departs_on: :friday,
  returns_on: :sunday,
  stay: Stay { longest: 2 },  // Without this, 9 nights or 16 would fit too.
}

for trip in route.cheapest(weekend, 5) {
  Console.print("{trip.departs} to {trip.returns}: {trip.price}")
}
```

It adds one line to the output.

```text
2027-04-16 to 2027-04-18: 21900
```

Each day is a `Weekday`, from `:monday` to `:sunday`, and one that's left out means any day. The same day for both allows a day trip, or a whole number of weeks. If the days can't be met within the windows and the stay, nothing fits. For a day that comes as text, import `Weekday` too, and call `Weekday.from_name("friday")`. It returns none for anything but a day's whole name in lower case.

## When a batch is refused
One mistyped year can get a whole batch refused, and the trips that it sold out then stay on sale. The package can't tell which end of the span is the mistake, so its RouteError names both. Building gives the same errors.

| Error | What it holds | Its text |
|-|-|-|
| `:too_many_departures(ends)` | A Window, with the `first` and the `last` departure | the departures span 16439 days, from 2027-04-01 to 2072-04-02, and the limit is 16000 |
| `:too_many_stays(ends)` | A Stay, with the `shortest` and the `longest` | the stays span 16442 lengths, from 3 to 16444 nights, and the limit is 16000 |

The ends are those of the trips that would be on sale, so fares that are sold out, replaced, dropped or not permitted don't count. Decide which end is wrong, take out the fares that put it on sale, and send the rest again. There may be more than one mistake, so repeat that until the batch is accepted.

These two functions do that. To use them in the first program, add `RouteError` to what it imports from travel/fares, and put them below `main`. Then call `apply_without_typos(edit route, batch, april(30))` in place of `route.apply(batch)`.

```stet
// `horizon` is the last departure that the site could be selling.
fn apply_without_typos(edit route: Route, take batch: List<Fare>, horizon: Date) {
  loop {
    route.apply(batch) catch error {
      size = batch.size
      batch.retain(fare => fare.price is none or not is_typo(fare, error, horizon))
      if batch.size == size { fail error }
      continue
    }

    return
  }
}

fn is_typo(fare: Fare, error: RouteError, horizon: Date) -> Bool {
  match error {
    :too_many_departures(ends) => {
      mistyped = if ends.last > horizon { ends.last } else { ends.first }
      fare.departs == mistyped
    }
    :too_many_stays(ends) => time.days_between(fare.departs, fare.returns) == ends.longest
    :conflicting_fares(_, _) => false
  }
}
```

If no fare was taken out, the wrong end is already on the route. Sell those trips out in the batch, or drop early ones with `first_departure`.

## Which way to page
| Use | When | What it costs |
|-|-|-|
| `page`, with a bookmark | Prices or the query may change between pages, as on a live site. No dates are shown twice, and no better trip is passed over. | The bookmark grows by about 5 characters for each trip shown, and a page takes about 0.05 µs more for each. |
| `cheapest`, with `after` | You only want the first page, or prices stay the same. If they change, a repriced trip can be missed or shown again. | The link only needs one trip. Early pages are the fastest, but deep ones are slow on a route of over 512 departures or 128 stays. |
| A kept Search | One process goes through many pages of a route that doesn't change meanwhile, as for an export. | It's the fastest way to reach the end. |

A bookmark has only ASCII letters, digits, `-` and `_`, and at most 600 of them for a hundred trips from a year's route. It holds the dates themselves, so it works any number of times, in any process, and on a changed or rebuilt route. It isn't secret or signed, and doesn't say which route it's from, so start with none when the traveler picks another route.

## Memory
A route's size depends on how many different prices it has, and how far apart they are. This is the most that `byte_size` gives for a year of departures with stays of 0 to 30 nights. A KB is 1,000 bytes.

| Prices | At most |
|-|-:|
| Whole dollars, across $500 | 15 KB |
| To the cent, across $500 | 40 KB |
| To the cent, across $50,000 | 50 KB |
| Any at all | 115 KB |

Add a third to those when you plan a site's memory, for the allocator's overhead. In a process with 5,000 routes, one of 36 KB really took 47, and one of 47 KB took 53.

Pass `permitted` if a feed may have mistyped dates. A route takes memory for every departure and stay between its extremes, so two stray fares 40 years out can turn 30 KB into 480 MB. With stays of up to 30 nights, they make it 1 MB.

## How it works
fares.stet has the public types and calls. Its parts in route/ turn fares into an index, and turn what a search finds there back into trips. The index itself is in index/.

- **The band** is the grid that holds a route's prices. It has a row for each departure and a column for each stay, so it's the diagonal band of permitted stays in a square table of dates. A cell holds a code, which is its price's position in the route's sorted price list. Memory goes by the band's area, including its sold-out cells.
- **A strip** is 16 departures of one stay, and **a block** is 16 strips side by side. Small tables record where their minima lie, which is how a search leaves most prices unread.
- **The price list** (index/prices.stet) is packed. Evenly spaced prices take almost no room, and thousands of odd ones about 13 bits each.
- **A band of up to 512 departures by 128 stays is a sheet** (index/sheet.stet). Its codes take only as many bits as they need, and a table records where the minimum lies in each strip, and how low it is, in 1 bit per cell, or 1.5 from 4,096 prices up.
- **A search of a sheet** (index/sieve.stet) gets a bound from those minima, reads the strips that are within it, and picks their best 16 with vector instructions. If its departures times its stays are under 512, and its strips are at most a quarter of the route's, it reads all of those, which is quicker.
- **A larger band** (index/band.stet) has codes of 1, 2 or 4 bytes, and tables of minima at three levels (index/minima.stet). Its search (index/walk.stet) takes those minima from the cheapest up, and reads a strip only once its minimum has come up.
- **A search that names a day** (index/comb.stet) works on both layouts, and needs no table of its own, so days of the week cost no memory, and don't slow other searches. It takes blocks from the cheapest up, and in each reads only the cells on the named days, which are a seventh of them, or a 49th if both are named. Where those are the cheapest, the strips' minima rule out most of them too. On a larger band it finds the blocks through the upper levels of the tables.
- **A batch** (route/batch.stet) reads the route's fares back from its band, and indexes them again with the changes. So a changed route is just what building gives, and a batch costs about the same for one change as for a hundred. Send changes together.
- **A bookmark** (index/bookmark.stet) lists the pairs of dates that were shown, with a checksum. A page searches for that many more trips than it needs, and leaves those out.
- **The proofs' lemmas** are in route/proofs/, index/proofs/ and index/fields.stet. None of that is compiled.

## Speed
bench/ has five programs. Run one as in `stet build bench/load.stet -o tmp/load && tmp/load`. These times are from one core of a cloud AMD EPYC with AVX-512. With only AVX2, searching takes about a fifth longer.

**load.stet** is a booking site's traffic. It builds 5,000 routes of 9,900 fares in 0.34 s, at 18 KB each. Then it runs 2 million searches on random routes, which show 4.3 million pages of ten, in 1.8 s. About half of that is spent waiting for memory. It peaks at 93 MB.

**main.stet** compares the index with a scan of a plain price table that keeps the best so far.

| Search | Index | Scan |
|-|-:|-:|
| A month, 7 to 14 nights, best 5 | 0.15 µs | 0.7 µs |
| A season, 7 to 14 nights, best 5 | 0.23 µs | 1.2 µs |
| The same, on any of 5,000 routes | 0.5 µs | 2.9 µs |
| A season, 7 to 14 nights, best 100 | 2.1 µs | 14 µs |
| A year, 0 to 30 nights, best 5 | 0.3 µs | 6.7 µs |
| A year, 0 to 364 nights, best 5 | 0.5 µs | 41 µs |

Building a route takes about 60 µs for a year of 31 stays (11,315 fares), and 0.8 ms for a year of 365.

**unusual.stet** times tiny, huge, shuffled and tied routes, and searches that go on to the end.

**changes.stet** times batches, and pages of ten by bookmark, on a year's route.

| Route | Building | 100 changes | Page 1 | Page 10 | Page 100 |
|-|-:|-:|-:|-:|-:|
| 31 stays, 500 prices | 56 µs | 84 µs | 0.5 µs | 6 µs | 64 µs |
| 31 stays, one trip in ten on sale | 11 µs | 22 µs | 0.8 µs | 6 µs | 39 µs |
| 2 stays | 5 µs | 10 µs | 0.5 µs | 5 µs | 24 µs |
| 365 stays | 0.75 ms | 1.0 ms | 0.8 µs | 9 µs | 79 µs |

**weekdays.stet** times ten trips on named days, from a year's route. Those searches take longer than others, and most if the named days are the dearest.

| Route | Friday | Friday, page 10 by bookmark | Friday to Sunday | The same, for 2 nights | Friday to Sunday, by throwing other trips away |
|-|-:|-:|-:|-:|-:|
| 31 stays | 9 µs | 32 µs | 4 µs | 1.7 µs | 15 µs |
| 31 stays, dear weekends | 13 µs | 36 µs | 4 µs | 1.7 µs | 190 µs |
| 365 stays | 10 µs | 85 µs | 20 µs | 1.5 µs | 20 µs |
| 365 stays, dear weekends | 120 µs | 140 µs | 46 µs | 1.5 µs | 10 ms |

On the whole of the largest band, such a search takes 0.04 to 0.2 ms if the named days have the cheapest trips. If they have none, it looks at every block that has a fare, which can take 0.3 s.

**Later pages.** A page by `after` reads again the strips of the trips before it, so on a larger band, the time to page to the end grows with the square of the trips. Here's what a page of ten costs, with random prices and no limits on the query.

| Route | First page | After 100 trips | From halfway | Every page, by `after` | All, from one Search |
|-|-:|-:|-:|-:|-:|
| 330 days by 30 stays (a sheet) | 0.3 µs | 0.6 µs | 1.6 µs | 1.6 ms | 0.2 ms |
| 365 days by 365 stays (a larger band) | 0.6 µs | 5 µs | 570 µs | 7 s | 11 ms |
