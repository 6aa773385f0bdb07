// Times a hundred changes to a year's route, beside building it, and pages of ten by bookmark.

import fares { Fare, Query, Route }
import random
import time { Date }
import extra/timing

// Prices are drawn from `0..price_limit`, and the feed has only `share` of the trips.
data Shape { name: Text, stays: Int = 31, price_limit: Int = 50_000, share: F64 = 1.0 }

const shapes: List<Shape> = [
  Shape { name: "31 stays, 500 prices", price_limit: 500 },
  Shape { name: "31 stays, thousands of prices" },
  Shape { name: "31 stays, 60-bit prices", price_limit: 1 << 60 },
  Shape { name: "31 stays, one trip in ten", share: 0.1 },
  Shape { name: "2 stays", stays: 2 },
  Shape { name: "365 stays", stays: 365 },
]

fn fare_at(shape: Shape, at: Int, edit rng: random.Rng) -> Fare {
  day = 21_000 + at / shape.stays
  Fare {
    departs: Date.from_day_number(day),
    returns: Date.from_day_number(day + at % shape.stays),
    price: if rng.chance(0.05) { none } else { rng.below(shape.price_limit) },
  }
}

fn bookmark_after(route: Route, count: Size) -> Text { route.page(Query {}, count).bookmark }

fn run(shape: Shape) {
  var rng = random.new(1), feed = List<Fare>()
  cells = 365 * shape.stays
  for at in 0..cells {
    if rng.chance(shape.share) { feed.push(fare_at(shape, at, edit rng)) }
  }

  batch = List.filled_by(100, _ => fare_at(shape, rng.below(cells), edit rng))
  var route = Route.new(feed)
  anything = timing.inputs([Query {}])
  (tenth, hundredth) = (bookmark_after(route, 90), bookmark_after(route, 990))
  (feeds, batches) = (timing.inputs([feed]), timing.inputs([batch]))
  report = timing.run(timing.Options { time_per_case: 200ms, rounds: 10 }, (edit bench) => {
    bench.time("build", feeds, all => Route.new(all).byte_size())
    bench.time("page 1", anything, query => route.page(query, 10))
    bench.time("page 10", anything, query => route.page(query, 10, tenth))
    bench.time("page 100", anything, query => route.page(query, 10, hundredth))
    bench.time("100 changes", batches, changes => {
      route.apply(changes)
      route.byte_size()
    })
  })

  Console.print("A year of {shape.name}")
  Console.print("100 trips make a bookmark of {bookmark_after(route, 100).size} characters")
  Console.print(report.text())
}

fn main() {
  for shape in shapes { run(shape) }
}
