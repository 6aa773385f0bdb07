# Reviews

## 2027-01-09, second review, at 4a0a850
**One minor bug, in how much a search reads.** I found no wrong trip, lost fare or panic.

### Bug: rule 5 fails on a weekly route that has no trip on another day
- **Input.** A route flies only on Saturdays, for the 78 weeks from January 9, 2027, with stays of 1 to 14 nights. That's 1,092 fares. Longer stays cost more: the price is `30_000 + 6000 * nights + 100 * (week * 37 % 50)`, with weeks counted from 0. The call is `route.cheapest(Query { departs_on: :saturday, stay: Stay { shortest: 3 } }, 5)`.
- **The right result.** It leaves most of the route's prices unread, by SPEC.md and rule 5 in NOTES.md. README.md excuses just two kinds of route, a short one and one with cheaper trips on other days. This is neither, so the open question in NOTES.md doesn't cover it.
- **What it did.** It read 970 of the 1,092 prices, or 89%. The five trips were right, and took 5 µs, against 1.7 µs with no day named. So a traveler wouldn't notice.

| Route | Query, for the best five | Different prices read |
|-|-|-:|
| 78 weeks | Saturday, 3 nights or more | **970 of 1,092** |
| 78 weeks | Saturday, 7 nights or more | **658 of 1,092** |
| 78 weeks | Saturday, any stay | 225 of 1,092 |
| 78 weeks | Any day, 3 nights or more | 124 of 1,092 |
| 75 weeks | Saturday, 3 nights or more | **933 of 1,050** |
| 74 weeks | The same | 46 of 1,036 |
| 52 weeks | The same | 36 of 728 |
| 52 weeks, and one fare of 182 nights on January 9 at 900000 | The same | **648 of 729** |

I counted those in a copy that logs each cell that's read. The committed code's own counter, `codes_read`, counts repeats too. On the first row's band it gives 1,138, and 1,006 for just the best one.

### What I tried
I looked where the first review didn't, in programs that aren't committed.
- **Other builds.** 2,000 random routes, with batches and bookmarks, agreed with a plain filter and sort in the usual build, and with `--no-avx512`, `--min` and `--dev`. So did 300 of them in JavaScript, in Wasm and under valgrind, which reported nothing. Every build wrote the same bookmarks. A build for ARM compiles, but I didn't run it, and this machine can't build for a Mac or Windows.
- **Copies.** A Search that was copied partway, after mixed calls of `next` and `more`, went on correctly, as did the original. A copy of a route kept its answers after the original took a batch.
- **A year in service.** 1,000 routes each took 366 daily batches that drop one departure and add another, with refused batches among them. The process stayed at 30 MB.
- **Several callers.** 400 travelers on several cores each took 30 pages by bookmark from one locked route, and applied a batch before each page. Each saw 300 different pairs of dates.
- **The release before days of the week** (1ea7b7e). Its bookmark gives the same page now, and a Query in JSON without the new fields still reads. bench/load.stet has the same answers and memory, and the same time within the noise. `stet release` and `stet publish` pass.
- **Slow cases.** I timed 13 patterns of prices on four shapes, up to 730 by 730 days, and no page of ten took over 2 ms. A shuffled batch of 4 million fares took 1 s, and paging a year of 31 stays to the end by bookmark took 0.3 s.

### For the owner to decide
The first review's seven questions still stand. Here's one more.

8. **One kind of older program needs an edit.** TICKET.md says that a program that names no day needs none. But one that takes a query apart, as in `Query { departs, returns, stay } = query`, built at 1ea7b7e and now stops with the error `fields-left`. Adding `..` to the pattern mends it. Any new field of Query would do the same, so I don't count it as a bug. Is that acceptable?

## 2027-01-09, at 077ea4a
**No bug found.**

### What I tried
All of it was in built programs that aren't committed.
- **30,000 random routes, against a plain filter and sort.** They had up to 1,100 departures by 260 stays, on both sides of each layout's limits, at both ends of the calendar and around 1904, 1970 and 2100. Prices were tied, scattered or as large as an Int, and feeds were sparse, shuffled or given twice. Each route had 32 queries and three batches between them, through `cheapest`, `search`, `page` and `price`, with named days and with `after` trips that it didn't have. Every answer agreed, and each changed route had a fresh one's size.
- **Bookmarks.** A hundred-trip bookmark was refused at every shorter length and with any one character changed, as were texts with impossible numbers. A forged one of a million dates took 6 ms.
- **Rule 5.** I counted the prices that the best five and the best ten read, on 343 routes. A route that flies daily had at most 22% read. Over half were read only in the first case below, and on excused routes of about a hundred prices or fewer.
- **Size.** 9 million fares built in 0.2 s, and a Search gave them all in 2 s.
- **As a user.** README.md's examples run after `stet add`. Changing a route under a kept Search doesn't compile.

### For the owner to decide
Each is a gap that the claims, README.md or NOTES.md already name. I saw each one happen.
1. **Rule 5 fails on an ordinary charter route** (the open question in NOTES.md). It flies every Saturday and every second Wednesday for a year, for 0 to 30 nights, and Saturdays cost $200 more. The best five on a Saturday read all 1,643 of Saturday's prices, which are 67% of the route's. The answer isn't affected. Is that excused?
2. **One mistyped year keeps a sold-out trip on sale.** On a route for 2027, a batch sells out the cheapest trip and adds April 2 to 9, 2072. It's refused whole, even with `permitted`, so the sold-out trip still comes first. The error says "the departures span 16529 days", and not which fare is at fault. Should it name that fare, so that a site can drop it and try again?
3. **Two mistyped years take 456 MB.** A route for 2027 was built without `permitted`. A batch adds January 6, 2027 to January 1, 2067, and January 1 to 8, 2067. The route grows from 36 KB to 456 MB with no error. A batch of one fare then takes 0.4 s and twice that memory, and a search for Fridays takes 9 ms.
4. **A number out of range panics in the caller.** That's a price, a stay or a count of -1, or a count of `Int.max_value()` meant as "all". A site that passes on `?count=-1` unchecked gets a panic, and not an error.
5. **Another route's bookmark hides trips without warning.** One with a hundred trips left 11,215 of a second route's 11,315 to be shown.
6. **Paging by `after` misses and repeats repriced trips.** Page one is A at 100. A then goes to 300, and B from 200 to 50. Page two has A again, and never B. Paging a year of 365 stays to the end that way took 7.7 s.
7. **A dropped departure can come back.** After a batch with a first departure of January 2, a later batch that names none puts a January 1 fare on sale again.

### Two figures that are a little off
- README.md says that a year with stays of up to 30 nights takes about 10 to 30 KB. With prices to the cent across $500 it took 36 KB, and with 5 million possible prices 47 KB.
- NOTES.md says that a hundred changes take at most about twice as long as building. On a year that only flies Saturday to Saturday, they took 11 µs, and building 4 µs.
