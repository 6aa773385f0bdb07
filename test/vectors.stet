// Proofs and tests both take vector code a lane at a time. This runs the real instructions, on
// codes of every width, and compares their trips with a plain filter and sort.

import fares { Fare, Query, Route, Stay, Trip, Window }
import random
import time { Date }

fn day(number: Int) -> Date { Date.from_day_number(21_000 + number) }

// The trips have `price_count` prices, and one in seven of them has the lowest.
fn some_trips(days: Int, stays: Int, price_count: Int) -> List<Trip> {
  var rng = random.new(price_count)
  List.filled_by(days * stays, at => Trip {
    departs: day(at / stays),
    returns: day(at / stays + at % stays),
    price: if rng.below(7) == 0 { 0 } else { 3 * rng.below(price_count) },
  })
}

fn compare(trips: [Trip]) {
  feed = trips.map(trip => Fare { departs: trip.departs, returns: trip.returns, price: trip.price })
  route = Route.new(feed)
  in_order = trips.sorted_by(trip => (trip.price, trip.departs, trip.returns))

  // A batch reads back the fares that it doesn't change.
  var changed = Route.new(feed[100..])
  changed.apply(feed[..200])
  if changed.search(Query {}).list() != in_order { panic("a changed route's trips are wrong") }

  for (first, last, shortest, longest) in [(0, 999, 0, 999), (59, 89, 7, 14), (100, 400, 3, 40)] {
    window = Window { first: day(first), last: day(last) }
    query = Query { departs: window, returns: window, stay: Stay { shortest, longest } }
    expected = in_order.filter(trip => {
      window.first <= trip.departs
        and trip.returns <= window.last
        and shortest <= time.days_between(trip.departs, trip.returns) <= longest
    })

    if route.search(query).list() != expected { panic("a search's trips are wrong") }
    if route.search(Query { ..query, returns_on: :sunday }).list()
        != expected.filter(trip => trip.returns.weekday() == 7) {
      panic("the trips that come back on Sunday are wrong")
    }

    for at in 0..expected.size by 1999 {
      if route.cheapest(query, 10, after: expected[at]) != expected[at + 1..].first_items(10) {
        panic("the page after trip {at} is wrong")
      }
    }
  }
}

fn main() {
  // The first shape is the largest sheet, and the second is just too large for one.
  for (days, stays) in [(512, 128), (513, 160)] {
    for width in 1..=16 { compare(some_trips(days, stays, (1 << width) - 1)) }
    compare(some_trips(days, stays, 1 << 40))
  }
}
