// Feeds and batches that are refused because of a mistyped year.

import fares { Fare, Query, Route, Trip }
import time { Date }
import ./april { Dates, april }

const a = Dates { departs: april(1), returns: april(8) }
const b = Dates { departs: april(2), returns: april(5) }
const c = Dates { departs: april(6), returns: april(20) }

fn feed() -> List<Fare> { [a.fare(31_900), b.fare(19_900), c.fare(28_400)] }

fn in_april_of(year: Int, departs: Int, returns: Int) -> Dates {
  Dates {
    departs: Date { year, month: 4, day: departs },
    returns: Date { year, month: 4, day: returns },
  }
}

fn trips(route: Route) -> List<Trip> { route.search(Query {}).list() }

test "a batch that's refused for its departures names the earliest and the latest" {
  batch = [b.fare(none), in_april_of(2072, 2, 9).fare(30_000)]
  var route = Route.new(feed())
  expect route.apply(batch) fails error
    and "{error}"
      == "the departures span 16439 days, from 2027-04-01 to 2072-04-02, and the limit is 16000"
  expect trips(route) == [b.at(19_900), c.at(28_400), a.at(31_900)]
}

test "a departure that a batch drops or sells out isn't named" {
  batch = [b.fare(none), in_april_of(2072, 2, 9).fare(30_000)]
  var route = Route.new(feed())
  expect route.apply(batch, first_departure: april(2)) fails error
    and "{error}"
      == "the departures span 16434 days, from 2027-04-06 to 2072-04-02, and the limit is 16000"
}

test "a batch or a feed that's refused for its stays names the shortest and the longest" {
  long = Fare { departs: april(2), returns: Date { year: 2072, month: 4, day: 9 }, price: 30_000 }
  expected = "the stays span 16442 lengths, from 3 to 16444 nights, and the limit is 16000"
  var route = Route.new(feed())
  expect route.apply([long]) fails error and "{error}" == expected
  expect Route.new(feed() + [long]) fails error and "{error}" == expected
}

test "a feed's sold-out departure isn't named" {
  strays = [in_april_of(1927, 9, 16).fare(30_000), in_april_of(2072, 2, 9).fare(none)]
  expect Route.new(feed() + strays) fails error
    and "{error}"
      == "the departures span 36523 days, from 1927-04-09 to 2027-04-06, and the limit is 16000"
}
