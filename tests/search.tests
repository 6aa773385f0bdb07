import fares { Fare, Query, Route, Stay, Trip }
import ./samples { calendar, date, days, fare, trip }

test "trips come by price, then by departure, then by return" {
  route = Route.new([
    fare(2, 4, 500),
    fare(1, 9, 500),
    fare(1, 8, 500),
    fare(0, 7, 501),
    fare(30, 37, 499),
  ])
  expect route.cheapest(Query {}, 9)
    == [trip(30, 37, 499), trip(1, 8, 500), trip(1, 9, 500), trip(2, 4, 500), trip(0, 7, 501)]
}

test "each limit includes both of its ends, and nothing cheaper just outside them" {
  route = Route.new(calendar(40, 20, (departs, nights) => 100 * departs + nights))
  query = Query {
    departs: days(15, 17),
    returns: days(21, 23),
    stay: Stay { shortest: 5, longest: 7 },
  }

  expect route.cheapest(query, 99) == [
    trip(15, 21, 1506),
    trip(15, 22, 1507),
    trip(16, 21, 1605),
    trip(16, 22, 1606),
    trip(16, 23, 1607),
    trip(17, 22, 1705),
    trip(17, 23, 1706),
  ]
}

test "sold-out trips never appear, and the least and greatest prices do" {
  route =
    Route.new([fare(0, 1, none), fare(0, 2, Int.max_value()), fare(1, 2, none), fare(40, 41, 0)])
  expect route.search(Query {}).list() == [trip(40, 41, 0), trip(0, 2, Int.max_value())]
}

test "a route with nothing on sale has no trips" {
  expect Route.new([]).cheapest(Query {}, 5).is_empty()
  expect Route.new([fare(0, 7, none)]).cheapest(Query {}, 5).is_empty()
}

test "a query that nothing can fit has no trips" {
  route = Route.new(calendar(20, 10, (_, _) => 100))
  query = each(
    Query { departs: days(5, 4) },
    Query { returns: days(5, 4) },
    Query { stay: Stay { shortest: 5, longest: 4 } },
    Query { stay: Stay { shortest: Int.max_value() } },
    Query { departs: days(20, 90_000) },
    Query { returns: days(-90_000, -1) },
    Query { departs: days(10, 12), returns: days(0, 9) },
    Query { departs: days(0, 2), returns: days(9, 12), stay: Stay { longest: 6 } },
  )

  expect route.cheapest(query, 5).is_empty()
}

test "a search gives more until it runs out, and then stays empty" {
  route = Route.new([fare(0, 1, 3), fare(1, 2, 2), fare(2, 3, 1)])
  var search = route.search(Query {})
  expect search.more(0).is_empty()
  expect search.more(2) == [trip(2, 3, 1), trip(1, 2, 2)]
  expect search.more(1 << 56) == [trip(0, 1, 3)]
  expect search.more(2).is_empty() and search.next() is none
}

test "the first and the last dates of the calendar work" {
  first = date(0, 1, 1)
  last = date(9999, 12, 31)
  (departs, returns) = each((first, first), (first, last), (last, last))
  route = Route.new([Fare { departs, returns, price: 7 }])
  expect route.cheapest(Query {}, 2) == [Trip { departs, returns, price: 7 }]
}

test "the next page follows on after the trips that were shown have sold out" {
  rest = [fare(5, 9, 200), fare(6, 9, 200), fare(4, 9, 300)]
  shown = Route.new([fare(0, 9, 100), fare(1, 9, 200)] + rest).cheapest(Query {}, 2)
  expect Route.new(rest).cheapest(Query {}, 2, after: shown.last())
    == [trip(5, 9, 200), trip(6, 9, 200)]
}
