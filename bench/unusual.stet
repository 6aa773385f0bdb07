// Times routes and searches that are unlike a booking site's: tiny, huge, shuffled, tied or read to
// the end.

import fares { Fare, Query, Route }
import random
import time { Date }
import extra/timing

// Prices are drawn from `0..price_limit`.
data Shape { name: Text, first_day: Int = 21_000, days: Int, stays: Int, price_limit: Int }

const shapes: List<Shape> = [
  Shape { name: "one fare", days: 1, stays: 1, price_limit: 1000 },
  Shape { name: "a week by 3 stays", days: 7, stays: 3, price_limit: 100_000 },
  Shape { name: "a year at one price", days: 330, stays: 30, price_limit: 1 },
  Shape { name: "a year of 60-bit prices", days: 330, stays: 30, price_limit: 1 << 60 },
  Shape { name: "a year in 2500", first_day: 194_000, days: 330, stays: 30, price_limit: 1000 },
  Shape { name: "512 days by 128 stays", days: 512, stays: 128, price_limit: 50_000 },
  Shape { name: "three years by 100 stays", days: 1095, stays: 100, price_limit: 50_000 },
]

fn run(shape: Shape) {
  var rng = random.new(1)
  var feed = List.filled_by(shape.days * shape.stays, at => Fare {
    departs: Date.from_day_number(shape.first_day + at / shape.stays),
    returns: Date.from_day_number(shape.first_day + at / shape.stays + at % shape.stays),
    price: rng.below(shape.price_limit),
  })

  rng.shuffle(edit feed)
  route = Route.new(feed)
  halfway = route.cheapest(Query {}, feed.size / 2).last()
  (feeds, anything) = (timing.inputs([feed]), timing.inputs([Query {}]))
  report = timing.run(timing.Options { time_per_case: 200ms, rounds: 10 }, (edit bench) => {
    bench.time("build, shuffled", feeds, all => Route.new(all).byte_size())
    bench.time("best 1", anything, query => route.cheapest(query, 1))
    bench.time("best 10", anything, query => route.cheapest(query, 10))
    bench.time("best 1,000", anything, query => route.cheapest(query, 1000))
    bench.time("10 from halfway", anything, query => route.cheapest(query, 10, after: halfway))
    bench.time("all, one by one", anything, query => route.search(query).count())
  })

  Console.print("{shape.name}: {route.byte_size()} bytes")
  Console.print(report.text())
}

fn main() {
  for shape in shapes { run(shape) }
}
