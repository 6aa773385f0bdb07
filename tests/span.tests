// Feeds and batches that are refused because of a mistyped year.

import fares { Fare, Query, Route, RouteError, Trip }
import time { Date }
import ./april { Dates, april }

const a = Dates { departs: april(1), returns: april(8) }
const b = Dates { departs: april(2), returns: april(5) }
const c = Dates { departs: april(6), returns: april(20) }

fn feed() -> List<Fare> { [a.fare(31_900), b.fare(19_900), c.fare(28_400)] }

fn in_april_of(year: Int, departs: Int, returns: Int) -> Dates {
  Dates {
    departs: Date { year, month: 4, day: departs },
    returns: Date { year, month: 4, day: returns },
  }
}

fn trips(route: Route) -> List<Trip> { route.search(Query {}).list() }

test "a batch that's refused for its departures names the earliest and the latest" {
  batch = [b.fare(none), in_april_of(2072, 2, 9).fare(30_000)]
  var route = Route.new(feed())
  expect route.apply(batch) fails error
    and "{error}"
      == "the departures span 16439 days, from 2027-04-01 to 2072-04-02, and the limit is 16000"
  expect trips(route) == [b.at(19_900), c.at(28_400), a.at(31_900)]

  route.apply(batch) catch :too_many_departures(ends) {
    route.apply(batch.filter(fare => fare.departs != ends.last))
  }

  expect trips(route) == [c.at(28_400), a.at(31_900)]
}

test "a departure that a batch drops or sells out isn't named" {
  batch = [b.fare(none), in_april_of(2072, 2, 9).fare(30_000)]
  var route = Route.new(feed())
  expect route.apply(batch, first_departure: april(2)) fails error
    and "{error}"
      == "the departures span 16434 days, from 2027-04-06 to 2072-04-02, and the limit is 16000"
}

test "a batch or a feed that's refused for its stays names the shortest and the longest" {
  long = Fare { departs: april(2), returns: Date { year: 2072, month: 4, day: 9 }, price: 30_000 }
  expected = "the stays span 16442 lengths, from 3 to 16444 nights, and the limit is 16000"
  var route = Route.new(feed())
  expect route.apply([long]) fails error and "{error}" == expected
  expect Route.new(feed() + [long]) fails error and "{error}" == expected
}

test "a feed's sold-out departure isn't named" {
  strays = [in_april_of(1927, 9, 16).fare(30_000), in_april_of(2072, 2, 9).fare(none)]
  expect Route.new(feed() + strays) fails error
    and "{error}"
      == "the departures span 36523 days, from 1927-04-09 to 2027-04-06, and the limit is 16000"
}

test "README.md's way of sending a batch again gets past several mistyped years" {
  long = Dates { departs: april(2), returns: Date { year: 2072, month: 4, day: 9 } }
  typos = [in_april_of(2072, 2, 9), in_april_of(1927, 9, 16), in_april_of(2207, 2, 9), long]
  var route = Route.new(feed())
  apply_without_typos(
    edit route,
    typos.map(dates => dates.fare(30_000)) + [b.fare(none)],
    april(30),
  )
  expect trips(route) == [c.at(28_400), a.at(31_900)]
}

test "it gives up if the mistyped fare is already on the route" {
  var route = Route.new([in_april_of(2072, 2, 9).fare(30_000)])
  expect apply_without_typos(edit route, feed(), april(30)) fails :too_many_departures(_)
}

// `horizon` is the last departure that the site could be selling.
fn apply_without_typos(edit route: Route, take batch: List<Fare>, horizon: Date) {
  loop {
    route.apply(batch) catch error {
      size = batch.size
      batch.retain(fare => fare.price is none or not is_typo(fare, error, horizon))
      if batch.size == size { fail error }
      continue
    }

    return
  }
}

fn is_typo(fare: Fare, error: RouteError, horizon: Date) -> Bool {
  match error {
    :too_many_departures(ends) => {
      mistyped = if ends.last > horizon { ends.last } else { ends.first }
      fare.departs == mistyped
    }
    :too_many_stays(ends) => time.days_between(fare.departs, fare.returns) == ends.longest
    :conflicting_fares(_, _) => false
  }
}
