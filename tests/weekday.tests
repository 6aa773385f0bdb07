import fares { Fare, Query, Route, Stay, Trip, Weekday, Window }
import time { Date }
import ./april { april }
import ./samples { Dates, date, stay_from }

// These are named for their days and dates in April 2027.
const fri_2_sun_4 = Dates { departs: april(2), returns: april(4) }.at(24_900)
const fri_2_mon_5 = Dates { departs: april(2), returns: april(5) }.at(19_900)
const tue_6_sun_11 = Dates { departs: april(6), returns: april(11) }.at(22_900)
const fri_9_sun_11 = Dates { departs: april(9), returns: april(11) }  // It's sold out.
const fri_9_sun_18 = Dates { departs: april(9), returns: april(18) }.at(24_900)
const fri_16_sun_18 = Dates { departs: april(16), returns: april(18) }.at(21_900)
const tue_20_tue_27 = Dates { departs: april(20), returns: april(27) }.at(23_900)
const tue_27_tue_27 = Dates { departs: april(27), returns: april(27) }.at(26_900)

const weekend = Query { departs_on: :friday, returns_on: :sunday }

fn fare_for(trip: Trip) -> Fare {
  Fare { departs: trip.departs, returns: trip.returns, price: trip.price }
}

fn route_of(trips: [Trip]) -> Route { Route.new(trips.map(fare_for)) }

fn weekday_route() -> Route {
  Route.new(
    [
      fri_2_sun_4,
      fri_2_mon_5,
      tue_6_sun_11,
      fri_9_sun_18,
      fri_16_sun_18,
      tue_20_tue_27,
      tue_27_tue_27,
    ].map(fare_for) + [fri_9_sun_11.fare(none)]
  )
}

fn day_trips(first: Date, last: Date) -> List<Trip> { first.through(last).map(day_trip) }

fn day_trip(day: Date) -> Trip { stay_from(day, 0).at(100) }

test "a query can name the day of the departure, of the return, or of both" {
  route = weekday_route()
  expect route.cheapest(Query { departs_on: :friday }, 10)
    == [fri_2_mon_5, fri_16_sun_18, fri_2_sun_4, fri_9_sun_18]
  expect route.cheapest(Query { returns_on: :sunday }, 10)
    == [fri_16_sun_18, tue_6_sun_11, fri_2_sun_4, fri_9_sun_18]
  expect route.cheapest(weekend, 10) == [fri_16_sun_18, fri_2_sun_4, fri_9_sun_18]
  expect route.cheapest(Query { departs_on: :tuesday, returns_on: :tuesday }, 10)
    == [tue_20_tue_27, tue_27_tue_27]
  expect route.cheapest(Query {}, 10) == [
    fri_2_mon_5,
    fri_16_sun_18,
    tue_6_sun_11,
    tue_20_tue_27,
    fri_2_sun_4,
    fri_9_sun_18,
    tue_27_tue_27,
  ]
}

test "a trip on the named days has to fit the stay and the windows too" {
  route = weekday_route()
  expect route.cheapest(Query { ..weekend, stay: Stay { shortest: 2, longest: 8 } }, 10)
    == [fri_16_sun_18, fri_2_sun_4]
  expect route.cheapest(Query { ..weekend, stay: Stay { shortest: 3, longest: 8 } }, 10).is_empty()
  expect route.cheapest(Query { ..weekend, stay: Stay { shortest: 3, longest: 9 } }, 10)
    == [fri_9_sun_18]

  friday = Query { departs_on: :friday }
  expect route.cheapest(Query { ..friday, departs: Window { first: april(3), last: april(8) } }, 10)
    .is_empty()
  expect route.cheapest(Query { ..friday, departs: Window { first: april(3), last: april(9) } }, 10)
    == [fri_9_sun_18]
}

test "weekends come in pages after any trip, and from a kept search" {
  route = weekday_route()
  expect route.cheapest(weekend, 2) == [fri_16_sun_18, fri_2_sun_4]
    and route.cheapest(weekend, 2, after: fri_2_sun_4) == [fri_9_sun_18]
  expect route.cheapest(weekend, 2, after: tue_6_sun_11) == [fri_2_sun_4, fri_9_sun_18]

  var search = route.search(weekend)
  for trip in [fri_16_sun_18, fri_2_sun_4, fri_9_sun_18] { expect search.more(1) == [trip] }
  expect search.more(1).is_empty() and search.next() is none
}

test "a bookmark only leaves out what was shown, and the days may differ between pages" {
  var route = weekday_route()
  first = route.page(weekend, 2)
  route.apply([fri_9_sun_11.fare(9900), fare_for(Trip { ..fri_16_sun_18, price: 30_000 })])
  second = route.page(weekend, 1, first.bookmark)
  expect first.trips == [fri_16_sun_18, fri_2_sun_4] and second.trips == [fri_9_sun_11.at(9900)]
  expect route.page(Query {}, 10, second.bookmark).trips
    == [fri_2_mon_5, tue_6_sun_11, tue_20_tue_27, fri_9_sun_18, tue_27_tue_27]
}

test "the days are right after a batch moves the route's first departure" {
  var route = weekday_route()
  route.apply([], first_departure: april(6))
  expect route.cheapest(weekend, 10) == [fri_16_sun_18, fri_9_sun_18]

  march = date(2027, 3, 28)
  thursday = Trip { departs: march.with_day(25), returns: march, price: 22_000 }
  friday = Trip { departs: march.with_day(26), returns: march, price: 24_900 }
  route.apply([fare_for(thursday), fare_for(friday)])
  expect route.cheapest(weekend, 10) == [fri_16_sun_18, friday, fri_9_sun_18]
}

test "the days are right on both sides of 1970" {
  (december, january) = (date(1969, 12, 25), date(1970, 1, 7))
  expect route_of(day_trips(december, january)).cheapest(Query { departs_on: :friday }, 10)
    == [day_trip(december.with_day(26)), day_trip(january.with_day(2))]
}

test "the days are right at the end of the calendar" {
  last = date(9999, 12, 31)
  expect route_of(day_trips(last.with_day(18), last)).cheapest(Query { returns_on: :friday }, 10)
    == [day_trip(last.with_day(24)), day_trip(last)]
}

// January 1 of the year 0 was a Saturday.
test "each day has its name at the start of the calendar, and on the longest stay" {
  first = date(0, 1, 1)
  route = route_of(day_trips(first, first.with_day(7)))
  days: [Weekday; 7] = [:saturday, :sunday, :monday, :tuesday, :wednesday, :thursday, :friday]
  for at, day in days {
    expect route.cheapest(Query { departs_on: day }, 10) == [day_trip(first.with_day(1 + at))]
  }

  longest = Trip { departs: first, returns: date(9999, 12, 31), price: 7 }
  expect route_of([longest]).cheapest(Query { departs_on: :saturday, returns_on: :friday }, 10)
    == [longest]
  expect route_of([longest]).cheapest(Query { returns_on: :saturday }, 10).is_empty()
}

test "a leap day moves the day of the return" {
  trips = [2028, 2029].map(
    year => Dates { departs: date(year, 2, 28), returns: date(year, 3, 1) }.at(100)
  )
  route = route_of(trips)
  expect route.cheapest(Query { departs_on: :monday, returns_on: :wednesday }, 10) == [trips[0]]
  expect route.cheapest(Query { departs_on: :wednesday, returns_on: :thursday }, 10) == [trips[1]]
}

// It flies on Saturdays from January 9, 2027, for 1 to 14 nights.
fn saturday_trips(weeks: Int) -> List<Trip> {
  List.filled_by(weeks * 14, at => {
    (week, nights) = (at / 14, at % 14 + 1)
    departs = date(2027, 1, 9).plus_days(7 * week) else panic("no such date")
    stay_from(departs, nights).at(30_000 + 6000 * nights + 100 * (37 * week % 50))
  })
}

// index/comb.tests limits what this and the next one read.
test "a weekly route of 78 weeks gives its best five Saturdays" {
  (nights, price) = each((3, 48_000), (7, 72_000))
  query = Query { departs_on: :saturday, stay: Stay { shortest: nights } }
  expect route_of(saturday_trips(78)).cheapest(query, 5) == [
    stay_from(date(2027, 1, 9), nights).at(price),
    stay_from(date(2027, 12, 25), nights).at(price),
    stay_from(date(2027, 6, 19), nights).at(price + 100),
    stay_from(date(2028, 6, 3), nights).at(price + 100),
    stay_from(date(2027, 11, 27), nights).at(price + 200),
  ]
}

test "a weekly route of 52 weeks with one fare of 182 nights gives its best five Saturdays" {
  long = Trip { departs: date(2027, 1, 9), returns: date(2027, 7, 10), price: 900_000 }
  query = Query { departs_on: :saturday, stay: Stay { shortest: 3 } }
  expect route_of(saturday_trips(52) + [long]).cheapest(query, 5) == [
    stay_from(date(2027, 1, 9), 3).at(48_000),
    stay_from(date(2027, 12, 25), 3).at(48_000),
    stay_from(date(2027, 6, 19), 3).at(48_100),
    stay_from(date(2027, 11, 27), 3).at(48_200),
    stay_from(date(2027, 5, 22), 3).at(48_300),
  ]
}
