import fares { Route, Stay }
import ./april { a, april, april_route, b, c, d, e, f }
import ./samples { Dates, all_trips, calendar, date, day, fare, stay_from, trip }

test "a batch reprices trips, sells them out and adds them, within the permitted stays" {
  (may, too_short) = (stay_from(date(2027, 5, 1), 30), stay_from(date(2027, 3, 30), 1))
  var route = april_route()
  route.apply([d.fare(none), c.fare(25_000), f.fare(31_900), may.fare(0), too_short.fare(100)])
  expect all_trips(route)
    == [may.at(0), b.at(19_900), c.at(25_000), a.at(31_900), e.at(31_900), f.at(31_900)]
  expect route.price(too_short.departs, too_short.returns) is none

  route.apply([may, b, c, a, e, f].map(each => each.fare(none)))
  expect all_trips(route).is_empty()

  route.apply([b.fare(100), too_short.fare(100)])
  expect all_trips(route) == [b.at(100)]
}

test "of two changes for the same dates, the later wins" {
  batch = [a.fare(10_000), a.fare(none), e.fare(none), e.fare(15_000)]
  var route = april_route()
  route.apply(batch)
  expect all_trips(route) == [e.at(15_000), b.at(19_900), d.at(28_400), f.at(35_000)]
  expect Route.new(batch) fails :conflicting_fares(_, _)
}

test "a first departure drops earlier trips, for that batch only" {
  var route = april_route()
  route.apply([b.fare(5000)], first_departure: april(6))
  expect all_trips(route) == [d.at(28_400), e.at(31_900), f.at(35_000)]

  route.apply([b.fare(5000)])
  expect all_trips(route) == [b.at(5000), d.at(28_400), e.at(31_900), f.at(35_000)]
}

test "a batch that spans too many departures changes nothing" {
  far_off = stay_from(date(2071, 1, 20), 7)
  batch = [d.fare(none), far_off.fare(500)]
  var route = april_route()
  expect route.apply(batch) fails :too_many_departures(ends)
    and (ends.first, ends.last) == (a.departs, far_off.departs)
  expect all_trips(route) == [b.at(19_900), d.at(28_400), a.at(31_900), e.at(31_900), f.at(35_000)]

  route.apply(batch, first_departure: april(2))
  expect all_trips(route) == [far_off.at(500), b.at(19_900), e.at(31_900), f.at(35_000)]
}

test "the limits only count what's on sale after the whole batch" {
  var route = Route.new([fare(0, 1, 5)])
  expect route.apply([fare(0, 16_001, 6)]) fails :too_many_stays(Stay {
    shortest: 1,
    longest: 16_001,
  })

  withdrawn = [fare(90_000, 90_001, 7), fare(90_000, 90_001, none)]
  route.apply([fare(0, 16_001, 6), fare(0, 1, none)] + withdrawn)
  expect all_trips(route) == [trip(0, 16_001, 6)]
}

test "a route remembers permitted stays that it had no fares for" {
  var route = Route.new([], Stay { shortest: 3, longest: 5 })
  route.apply(calendar(1, 9, (_, nights) => nights) + [fare(4, 0, 1)])
  expect all_trips(route) == [trip(0, 3, 3), trip(0, 4, 4), trip(0, 5, 5)]
}

test "a route shrinks back when a far-off fare sells out" {
  var route = Route.new(calendar(40, 20, (departs, nights) => departs + nights))
  (size, before) = (route.byte_size(), all_trips(route))
  route.apply([fare(9000, 9007, 1 << 50)])
  expect route.price(day(9000), day(9007)) == 1 << 50

  route.apply([fare(9000, 9007, none)])
  expect route.byte_size() == size and all_trips(route) == before
}

test "a batch can change the first and the last dates of the calendar" {
  first = date(0, 1, 1)
  last = date(9999, 12, 31)
  (departs, returns) = each((first, first), (first, last), (last, last))
  ends = Dates { departs, returns }
  var route = Route.new([ends.fare(7)])
  route.apply([])
  expect all_trips(route) == [ends.at(7)]

  route.apply([ends.fare(Int.max_value())], first_departure: departs)
  expect all_trips(route) == [ends.at(Int.max_value())]
}
