// Dates and fares for the other tests.

import fares { Fare, Price, Query, Route, Trip, Window }
import time { Date }

pub fn date(year: Int, month: Int, day: Int) -> Date { Date { year, month, day } }

pub data Dates { departs: Date, returns: Date }

pub fn Dates.at(self, price: Price) -> Trip { Trip { departs: @departs, returns: @returns, price } }

pub fn Dates.fare(self, price: Price?) -> Fare {
  Fare { departs: @departs, returns: @returns, price }
}

pub fn stay_from(departs: Date, nights: Int) -> Dates {
  Dates { departs, returns: departs.plus_days(nights) else panic("no such date") }
}

// Day 0 is late in a year before a leap year, so the tests cross a new year and a February 29.
pub fn day(number: Int) -> Date {
  date(2027, 12, 20).plus_days(number) else panic("no such date")
}

pub fn fare(departs: Int, returns: Int, price: Price?) -> Fare {
  Fare { departs: day(departs), returns: day(returns), price }
}

pub fn trip(departs: Int, returns: Int, price: Price) -> Trip {
  Trip { departs: day(departs), returns: day(returns), price }
}

pub fn days(first: Int, last: Int) -> Window { Window { first: day(first), last: day(last) } }

// Returns a fare for each of the first `count` departures and each stay of fewer than `stays`
// nights.
pub fn calendar(count: Int, stays: Int, price: fn(Int, Int) -> Price?) -> List<Fare> {
  var all = List<Fare>()
  for departs in 0..count {
    for nights in 0..stays {
      all.push(fare(departs, departs + nights, price(departs, nights)))
    }
  }

  all
}

pub fn all_trips(route: Route) -> List<Trip> { route.search(Query {}).list() }
