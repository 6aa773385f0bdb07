// Builds a band of 16,000 by 16,000 days, the largest allowed, searches out to its corners and
// changes them.

import fares { Fare, Query, Route, Stay, Trip, Window }
import time { Date }

const last = 15_999

fn trip(departs: Int, nights: Int, price: Int) -> Trip {
  Trip {
    departs: Date.from_day_number(departs),
    returns: Date.from_day_number(departs + nights),
    price,
  }
}

fn main() {
  trips = [
    trip(last, last, 1),
    trip(0, last, 2),
    trip(last, 0, 2),
    trip(8191, 8192, 3),
    trip(0, 0, 4),
  ]
  var route = Route.new(trips.map(each => Fare {
    departs: each.departs,
    returns: each.returns,
    price: each.price,
  }))

  if route.cheapest(Query {}, 9) != trips { panic("the whole band's trips are wrong") }
  if route.cheapest(Query {}, 9, after: trips[1]) != trips[2..] { panic("the next page is wrong") }

  late = Query {
    returns: Window { first: Date.from_day_number(last + 1) },
    stay: Stay { shortest: 1 },
  }

  if route.cheapest(late, 9) != [trips[0], trips[3]] { panic("the late returns are wrong") }

  // Day 0 was a Thursday, and so the last departure is on a Monday.
  if route.cheapest(Query { departs_on: :monday }, 9) != [trips[0], trips[2]]
      or route.cheapest(Query { returns_on: :monday }, 9) != [trips[1], trips[2]]
      or route.cheapest(Query { departs_on: :monday, returns_on: :friday }, 9) != [trips[0]] {
    panic("the days of the week are wrong")
  }

  (best, cheaper) = (trips[0], trip(0, 0, 0))
  route.apply([
    Fare { departs: best.departs, returns: best.returns, price: none },
    Fare { departs: cheaper.departs, returns: cheaper.returns, price: cheaper.price },
  ])

  if route.cheapest(Query {}, 9) != [cheaper] + trips[1..4] { panic("the changes are wrong") }
}
