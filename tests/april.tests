// Six trips in April 2027, which are called A to F in every test that uses them.

import fares { Fare, Price, Route, Stay }
import time { Date }
import ./samples { Dates, date }

pub fn april(day: Int) -> Date { date(2027, 4, day) }

pub const a = Dates { departs: april(1), returns: april(8) }
pub const b = Dates { departs: april(2), returns: april(5) }
pub const c = Dates { departs: april(3), returns: april(12) }
pub const d = Dates { departs: april(6), returns: april(20) }
pub const e = Dates { departs: april(9), returns: april(16) }
pub const f = Dates { departs: april(10), returns: april(17) }

pub fn three_fares() -> List<Fare> { [a.fare(31_900), b.fare(19_900), d.fare(28_400)] }

pub fn april_route(price_of_b: Price = 19_900) -> Route {
  feed = [
    a.fare(31_900),
    b.fare(price_of_b),
    c.fare(none),
    d.fare(28_400),
    e.fare(31_900),
    f.fare(35_000),
  ]

  Route.new(feed, permitted: Stay { shortest: 2, longest: 30 })
}
