import fares { Fare, Price, Query, Route, Stay, Trip, Weekday, Window }
import time { Date }
import ./april { Dates, april }

// April 2, 2027 is a Friday.
const a = Dates { departs: april(2), returns: april(4) }.at(24_900)
const b = Dates { departs: april(2), returns: april(5) }.at(19_900)
const c = Dates { departs: april(6), returns: april(11) }.at(22_900)
const d = Dates { departs: april(9), returns: april(11) }  // It's sold out.
const e = Dates { departs: april(9), returns: april(18) }.at(24_900)
const f = Dates { departs: april(16), returns: april(18) }.at(21_900)
const g = Dates { departs: april(20), returns: april(27) }.at(23_900)
const h = Dates { departs: april(27), returns: april(27) }.at(26_900)

const weekend = Query { departs_on: :friday, returns_on: :sunday }

fn fare_for(trip: Trip) -> Fare {
  Fare { departs: trip.departs, returns: trip.returns, price: trip.price }
}

fn route_of(trips: [Trip]) -> Route { Route.new(trips.map(fare_for)) }

fn april_route() -> Route {
  Route.new([a, b, c, e, f, g, h].map(fare_for) + [d.fare(none)])
}

fn day_trips(first: Date, last: Date) -> List<Trip> { first.through(last).map(day_trip) }

fn day_trip(date: Date) -> Trip { Trip { departs: date, returns: date, price: 100 } }

test "a query can name the day of the departure, of the return, or of both" {
  route = april_route()
  expect route.cheapest(Query { departs_on: :friday }, 10) == [b, f, a, e]
  expect route.cheapest(Query { returns_on: :sunday }, 10) == [f, c, a, e]
  expect route.cheapest(weekend, 10) == [f, a, e]
  expect route.cheapest(Query { departs_on: :tuesday, returns_on: :tuesday }, 10) == [g, h]
  expect route.cheapest(Query {}, 10) == [b, f, c, g, a, e, h]
}

test "a trip on the named days has to fit the stay and the windows too" {
  route = april_route()
  expect route.cheapest(Query { ..weekend, stay: Stay { shortest: 2, longest: 8 } }, 10) == [f, a]
  expect route.cheapest(Query { ..weekend, stay: Stay { shortest: 3, longest: 8 } }, 10).is_empty()
  expect route.cheapest(Query { ..weekend, stay: Stay { shortest: 3, longest: 9 } }, 10) == [e]

  friday = Query { departs_on: :friday }
  expect route.cheapest(Query { ..friday, departs: Window { first: april(3), last: april(8) } }, 10)
    .is_empty()
  expect route.cheapest(Query { ..friday, departs: Window { first: april(3), last: april(9) } }, 10)
    == [e]
}

test "weekends come in pages after any trip, and from a kept search" {
  route = april_route()
  expect route.cheapest(weekend, 2) == [f, a] and route.cheapest(weekend, 2, after: a) == [e]
  expect route.cheapest(weekend, 2, after: c) == [a, e]

  var search = route.search(weekend)
  for trip in [f, a, e] { expect search.more(1) == [trip] }
  expect search.more(1).is_empty() and search.next() is none
}

test "a bookmark only leaves out what was shown, and the days may differ between pages" {
  var route = april_route()
  first = route.page(weekend, 2)
  route.apply([d.fare(9900), fare_for(Trip { ..f, price: 30_000 })])
  second = route.page(weekend, 1, first.bookmark)
  expect first.trips == [f, a] and second.trips == [d.at(9900)]
  expect route.page(Query {}, 10, second.bookmark).trips == [b, c, g, e, h]
}

test "the days are right after a batch moves the route's first departure" {
  var route = april_route()
  route.apply([], first_departure: april(6))
  expect route.cheapest(weekend, 10) == [f, e]

  march = Date { year: 2027, month: 3, day: 28 }
  thursday = Trip { departs: march.with_day(25), returns: march, price: 22_000 }
  friday = Trip { departs: march.with_day(26), returns: march, price: 24_900 }
  route.apply([fare_for(thursday), fare_for(friday)])
  expect route.cheapest(weekend, 10) == [f, friday, e]
}

test "the days are right on both sides of 1970" {
  (december, january) =
    (Date { year: 1969, month: 12, day: 25 }, Date { year: 1970, month: 1, day: 7 })
  expect route_of(day_trips(december, january)).cheapest(Query { departs_on: :friday }, 10)
    == [day_trip(december.with_day(26)), day_trip(january.with_day(2))]
}

test "the days are right at the end of the calendar" {
  last = Date { year: 9999, month: 12, day: 31 }
  expect route_of(day_trips(last.with_day(18), last)).cheapest(Query { returns_on: :friday }, 10)
    == [day_trip(last.with_day(24)), day_trip(last)]
}

// January 1 of the year 0 was a Saturday.
test "each day has its name at the start of the calendar, and on the longest stay" {
  first = Date { year: 0, month: 1, day: 1 }
  route = route_of(day_trips(first, first.with_day(7)))
  days: [Weekday; 7] = [:saturday, :sunday, :monday, :tuesday, :wednesday, :thursday, :friday]
  for at, day in days {
    expect route.cheapest(Query { departs_on: day }, 10) == [day_trip(first.with_day(1 + at))]
  }

  longest = Trip { departs: first, returns: Date { year: 9999, month: 12, day: 31 }, price: 7 }
  expect route_of([longest]).cheapest(Query { departs_on: :saturday, returns_on: :friday }, 10)
    == [longest]
  expect route_of([longest]).cheapest(Query { returns_on: :saturday }, 10).is_empty()
}

test "a leap day moves the day of the return" {
  trips = [2028, 2029].map(year => Trip {
    departs: Date { year, month: 2, day: 28 },
    returns: Date { year, month: 3, day: 1 },
    price: 100,
  })

  route = route_of(trips)
  expect route.cheapest(Query { departs_on: :monday, returns_on: :wednesday }, 10) == [trips[0]]
  expect route.cheapest(Query { departs_on: :wednesday, returns_on: :thursday }, 10) == [trips[1]]
}

fn date(year: Int, month: Int, day: Int) -> Date { Date { year, month, day } }

fn stay_from(departs: Date, nights: Int, price: Price) -> Trip {
  Trip { departs, returns: departs.plus_days(nights) else panic("no such date"), price }
}

// It flies on Saturdays from January 9, 2027, for 1 to 14 nights.
fn saturday_trips(weeks: Int) -> List<Trip> {
  List.filled_by(weeks * 14, at => {
    (week, nights) = (at / 14, at % 14 + 1)
    departs = date(2027, 1, 9).plus_days(7 * week) else panic("no such date")
    stay_from(departs, nights, 30_000 + 6000 * nights + 100 * (37 * week % 50))
  })
}

// index/comb.tests limits what this and the next one read.
test "a weekly route of 78 weeks gives its best five Saturdays" {
  (nights, price) = each((3, 48_000), (7, 72_000))
  query = Query { departs_on: :saturday, stay: Stay { shortest: nights } }
  expect route_of(saturday_trips(78)).cheapest(query, 5) == [
    stay_from(date(2027, 1, 9), nights, price),
    stay_from(date(2027, 12, 25), nights, price),
    stay_from(date(2027, 6, 19), nights, price + 100),
    stay_from(date(2028, 6, 3), nights, price + 100),
    stay_from(date(2027, 11, 27), nights, price + 200),
  ]
}

test "so does one of 52 weeks that has one fare of 182 nights" {
  long = Trip { departs: date(2027, 1, 9), returns: date(2027, 7, 10), price: 900_000 }
  query = Query { departs_on: :saturday, stay: Stay { shortest: 3 } }
  expect route_of(saturday_trips(52) + [long]).cheapest(query, 5) == [
    stay_from(date(2027, 1, 9), 3, 48_000),
    stay_from(date(2027, 12, 25), 3, 48_000),
    stay_from(date(2027, 6, 19), 3, 48_100),
    stay_from(date(2027, 11, 27), 3, 48_200),
    stay_from(date(2027, 5, 22), 3, 48_300),
  ]
}
