import fares { Price, Route, RouteError, Stay }
import ./samples { calendar, day, days, fare }

test "a route gives back its prices, and none for other dates" {
  route = Route.new([fare(20, 27, 300), fare(0, 9, 0), fare(1, 8, none)])
  expect route.price(day(20), day(27)) == 300
  expect route.price(day(0), day(9)) == 0

  (departs, returns) = each((1, 8), (2, 10), (-1, 7), (21, 28), (0, 6), (0, 10), (27, 20))
  expect route.price(day(departs), day(returns)) is none
}

test "only the permitted stays are kept" {
  matrix = [fare(5, 4, 10), fare(5, 7, 20), fare(5, 8, 30), fare(5, 10, 40), fare(5, 11, 50)]
  route = Route.new(matrix, Stay { shortest: 3, longest: 5 })
  expect matrix.map(each => route.price(each.departs, each.returns)) == [none, none, 30, 40, none]
}

test "a return before its departure is never kept" {
  expect Route.new([fare(5, 4, 10)]).price(day(5), day(4)) is none
}

test "fares for the same dates have to agree" {
  (a, b): (Price?, Price?) = each((1, 2), (2, 1), (1, none), (none, 1))
  both = [fare(0, 7, a), fare(3, 4, 5), fare(0, 7, b)]
  expect Route.new(both) fails :conflicting_fares(departs, returns)
    and departs == day(0)
    and returns == day(7)
  expect Route.new(both, Stay { longest: 6 }) succeeds
  expect Route.new([fare(0, 7, a), fare(0, 7, a)]).price(day(0), day(7)) == a
}

test "departures and stays can each span 16,000 days" {
  expect Route.new([fare(0, 1, 5), fare(15_999, 16_000, 6)]).price(day(15_999), day(16_000)) == 6
  expect Route.new([fare(0, 1, 5), fare(0, 16_000, 6)]).price(day(0), day(16_000)) == 6
  expect Route.new([fare(0, 1, 5), fare(16_000, 16_001, 6)]) fails :too_many_departures(ends)
    and ends == days(0, 16_000)
  expect Route.new([fare(0, 1, 5), fare(0, 16_001, 6)]) fails :too_many_stays(Stay {
    shortest: 1,
    longest: 16_001,
  })
}

test "errors say what's wrong" {
  conflict = RouteError.conflicting_fares(day(0), day(7))
  expect "{conflict}" == "the fares for 2027-12-20 to 2027-12-27 disagree"
  expect "{RouteError.too_many_departures(days(0, 16_000))}"
    == "the departures span 16001 days, from 2027-12-20 to 2071-10-10, and the limit is 16000"

  expect "{RouteError.too_many_stays(Stay { shortest: 1, longest: 16_001 })}"
    == "the stays span 16001 lengths, from 1 to 16001 nights, and the limit is 16000"
}

test "a trip takes as many bits as its route's prices and a sold-out mark need" {
  (distinct, bits) = each((1, 1), (127, 7), (128, 8), (255, 8), (256, 9))
  all = calendar(320, 30, (departs, nights) => 20_000 + (departs * 30 + nights) % distinct)
  (minima, evenly_spaced_prices, padding) = (2 * all.size / 16, 16 + 8, 64)
  expect Route.new(all).byte_size() == bits * all.size / 8 + minima + evenly_spaced_prices + padding
}

test "in a large band, a trip takes one byte with up to 255 prices, and two with more" {
  (distinct, width) = each((255, 1), (256, 2))
  all = calendar(640, 30, (departs, nights) => 20_000 + (departs * 30 + nights) % distinct)
  (tables, evenly_spaced_prices) = (32 * (80 + 10 + 3), 16 + 8)
  expect Route.new(all).byte_size() == width * all.size + evenly_spaced_prices + tables
}

test "sold-out dates beyond the last ones on sale take no room" {
  on_sale = [fare(0, 7, 100)]
  route = Route.new([fare(-90_000, 0, none)] + on_sale + [fare(90_000, 90_000, none)])
  expect route.byte_size() == Route.new(on_sale).byte_size()
}
