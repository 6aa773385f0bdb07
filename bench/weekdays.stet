// Times searches that name days of the week, beside fetching trips and throwing the others away.

import fares { Fare, Query, Route, Stay, Trip }
import random
import time { Date }
import extra/timing

// A trip costs `premium` more if it leaves on a Friday, and again if it comes back on a Sunday.
data Shape { name: Text, days: Int = 365, stays: Int, premium: Int = 0 }

const shapes: List<Shape> = [
  Shape { name: "A year of 31 stays", stays: 31 },
  Shape { name: "A year of 31 stays, with dear weekends", stays: 31, premium: 50_000 },
  Shape { name: "A year of 365 stays", stays: 365 },
  Shape { name: "A year of 365 stays, with dear weekends", stays: 365, premium: 50_000 },
]

const weekend = Query { departs_on: :friday, returns_on: :sunday }

fn fare_at(shape: Shape, at: Int, edit rng: random.Rng) -> Fare {
  departs = Date.from_day_number(21_000 + at / shape.stays)
  returns = Date.from_day_number(departs.day_number() + at % shape.stays)
  premiums = Int(departs.weekday() == 5) + Int(returns.weekday() == 7)
  Fare { departs, returns, price: rng.below(50_000) + premiums * shape.premium }
}

fn filtered_weekends(route: Route, query: Query) -> List<Trip> {
  var trips = List<Trip>()
  for trip in route.search(query) {
    if trip.departs.weekday() == 5 and trip.returns.weekday() == 7 { trips.push(trip) }
    if trips.size == 10 { break }
  }

  trips
}

fn run(shape: Shape) {
  var rng = random.new(1)
  route = Route.new(List.filled_by(shape.days * shape.stays, at => fare_at(shape, at, edit rng)))
  if route.cheapest(weekend, 10) != filtered_weekends(route, Query {}) {
    panic("the search and the filter disagree")
  }

  (anything, fridays) = (timing.inputs([Query {}]), timing.inputs([Query { departs_on: :friday }]))
  (weekends, two_nights) =
    (timing.inputs([weekend]), timing.inputs([Query { ..weekend, stay: Stay { longest: 2 } }]))
  tenth = route.page(Query { departs_on: :friday }, 90).bookmark
  report = timing.run(timing.Options { time_per_case: 200ms, rounds: 10 }, (edit bench) => {
    bench.time("Friday", fridays, query => route.cheapest(query, 10))
    bench.time("Friday, page 10", fridays, query => route.page(query, 10, tenth))
    bench.time("Friday to Sunday", weekends, query => route.cheapest(query, 10))
    bench.time("the same, 2 nights", two_nights, query => route.cheapest(query, 10))
    bench.time("Friday to Sunday, by filtering", anything, query => filtered_weekends(route, query))
  })

  Console.print(shape.name)
  Console.print(report.text())
}

fn main() {
  for shape in shapes { run(shape) }
}
