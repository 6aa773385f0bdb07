// Times the package beside a scan of a plain table of prices, after checking that the two agree.

import fares { Fare, Query, Route, Stay, Trip, Window }
import random
import time { Date }
import extra/timing

const days = 365
const sold_out = u32.max_value()
const new_year = Date { year: 2027, month: 1, day: 1 }

// The baseline, which has a row of prices for each departure.
data Table { stays: Int, prices: List<u32> }

// Returns the best `count` trips, keeping them in order as it reads every price that fits.
fn Table.cheapest(self, query: Query, count: Int) -> List<Trip> {
  (first_return, last_return) = (day_of(query.returns.first), day_of(query.returns.last))
  var best = List<(u32, Int, Int)>(), limit = sold_out
  best.reserve(count + 1)
  for departs in max(day_of(query.departs.first), 0)..=min(day_of(query.departs.last), days - 1) {
    shortest = max(query.stay.shortest, first_return - departs)
    longest = min(min(query.stay.longest, @stays - 1), last_return - departs)
    for nights in shortest..=longest {
      price = @prices[departs * @stays + nights]
      if price >= limit { continue }
      best.insert(best.partition_point(other => other.0 <= price), (price, departs, nights))
      best.truncate(count)
      if best.size == count { limit = best[count - 1].0 }
    }
  }

  best.map(((price, departs, nights)) => Trip {
    departs: date(departs),
    returns: date(departs + nights),
    price,
  })
}

fn Table.fares(self) -> List<Fare> {
  List.filled_by(@prices.size, at => Fare {
    departs: date(at / @stays),
    returns: date(at / @stays + at % @stays),
    price: if @prices[at] == sold_out { none } else { Int(@prices[at]) },
  })
}

fn date(day: Int) -> Date { Date.from_day_number(new_year.day_number() + day) }

fn day_of(when: Date) -> Int { when.day_number() - new_year.day_number() }

// A trip costs the sum of its two flights, in whole dollars, and one in twenty is sold out.
fn some_table(stays: Int, edit rng: random.Rng) -> Table {
  outbound = List.filled_by(days, day => flight_price(day, edit rng))
  inbound = List.filled_by(days + stays, day => flight_price(day, edit rng))
  prices = List.filled_by(days * stays, at => {
    cents = outbound[at / stays] + inbound[at / stays + at % stays] + 100 * rng.below(40)
    if rng.chance(0.05) { sold_out } else { u32(cents) }
  })

  Table { stays, prices }
}

// Flights cost more in summer and at weekends.
fn flight_price(day: Int, edit rng: random.Rng) -> Int {
  100 * (300 - (day % 365 - 200).abs() / 2 + 40 * Int(day % 7 < 2) + rng.below(120))
}

fn window_of(length: Int, edit rng: random.Rng) -> Window {
  first = rng.below(days - length + 1)
  Window { first: date(first), last: date(first + length - 1) }
}

data Case { name: Text, routes: Int, stays: Int, window: Int, stay: Stay, count: Size }

const week_or_two = Stay { shortest: 7, longest: 14 }

const cases: List<Case> = [
  Case {
    name: "a month, 7-14 nights, best 5",
    routes: 8,
    stays: 31,
    window: 31,
    stay: week_or_two,
    count: 5,
  },
  Case {
    name: "a season, 7-14 nights, best 5",
    routes: 8,
    stays: 31,
    window: 92,
    stay: week_or_two,
    count: 5,
  },
  Case {
    name: "the same, over 5,000 routes",
    routes: 5000,
    stays: 31,
    window: 92,
    stay: week_or_two,
    count: 5,
  },
  Case {
    name: "a season, 7-14 nights, best 100",
    routes: 8,
    stays: 31,
    window: 92,
    stay: week_or_two,
    count: 100,
  },
  Case {
    name: "a year, 0-30 nights, best 5",
    routes: 8,
    stays: 31,
    window: 365,
    stay: Stay {},
    count: 5,
  },
  Case {
    name: "a year, 0-364 nights, best 5",
    routes: 8,
    stays: 365,
    window: 365,
    stay: Stay {},
    count: 5,
  },
]

fn run(case: Case) {
  var rng = random.new(1)
  tables = List.filled_by(case.routes, _ => some_table(case.stays, edit rng))
  routes = tables.map(table => Route.new(table.fares()))
  queries = List.filled_by(20_000, _ => {
    window = window_of(case.window, edit rng)
    (rng.below(case.routes), Query { departs: window, returns: window, stay: case.stay })
  })

  for (at, query) in queries {
    if routes[at].cheapest(query, case.count) != tables[at].cheapest(query, case.count) {
      panic("the index and the scan disagree")
    }
  }

  inputs = timing.inputs(queries)
  feed = timing.inputs([tables[0].fares()])
  report = timing.run((edit bench) => {
    bench.time("scan", inputs, ((at, query)) => tables[at].cheapest(query, case.count))
    bench.time("index", inputs, ((at, query)) => routes[at].cheapest(query, case.count))
    bench.time("build", feed, all => Route.new(all).byte_size())
  })

  Console.print("{case.name}: {routes[0].byte_size()} bytes for {tables[0].prices.size} fares")
  Console.print(report.text())
}

fn main() {
  for case in cases { run(case) }
}
