// Dates and fares for the other tests.

import fares { Fare, Price, Trip, Window }
import time { Date }

// Day 0 is late in a year before a leap year, so the tests cross a new year and a February 29.
pub fn day(number: Int) -> Date {
  Date { year: 2027, month: 12, day: 20 }.plus_days(number) else panic("no such date")
}

pub fn fare(departs: Int, returns: Int, price: Price?) -> Fare {
  Fare { departs: day(departs), returns: day(returns), price }
}

pub fn trip(departs: Int, returns: Int, price: Price) -> Trip {
  Trip { departs: day(departs), returns: day(returns), price }
}

pub fn days(first: Int, last: Int) -> Window { Window { first: day(first), last: day(last) } }

// Returns a fare for each of the first `count` departures and each stay of fewer than `stays`
// nights.
pub fn calendar(count: Int, stays: Int, price: fn(Int, Int) -> Price?) -> List<Fare> {
  var all = List<Fare>()
  for departs in 0..count {
    for nights in 0..stays {
      all.push(fare(departs, departs + nights, price(departs, nights)))
    }
  }

  all
}
