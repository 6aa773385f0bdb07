// A small route in April 2027, whose trips are called A to F.

import fares { Fare, Price, Route, Stay, Trip }
import time { Date }

pub data Dates { departs: Date, returns: Date }

pub fn Dates.at(self, price: Price) -> Trip { Trip { departs: @departs, returns: @returns, price } }

pub fn Dates.fare(self, price: Price?) -> Fare {
  Fare { departs: @departs, returns: @returns, price }
}

pub fn april(day: Int) -> Date { Date { year: 2027, month: 4, day } }

pub const a = Dates { departs: april(1), returns: april(8) }
pub const b = Dates { departs: april(2), returns: april(5) }
pub const c = Dates { departs: april(3), returns: april(12) }
pub const d = Dates { departs: april(6), returns: april(20) }
pub const e = Dates { departs: april(9), returns: april(16) }
pub const f = Dates { departs: april(10), returns: april(17) }

pub fn april_route(price_of_b: Price = 19_900) -> Route {
  feed = [
    a.fare(31_900),
    b.fare(price_of_b),
    c.fare(none),
    d.fare(28_400),
    e.fare(31_900),
    f.fare(35_000),
  ]

  Route.new(feed, permitted: Stay { shortest: 2, longest: 30 })
}
