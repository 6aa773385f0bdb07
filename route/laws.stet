// Claims about how the answers of several calls fit together.

part of fares

// A traveler who asks for more sees just what one longer page would have shown.
pub proof fn pages_join(route: Route, query: Query, after: Trip?, count: Size, more: Size) {
  spec first = route.cheapest(query, count, after)
  spec second = route.cheapest(query, more, first.last() else after)

  require count + more <= 1 << 56

  claim first + second == route.cheapest(query, count + more, after)

  joined_is_page(route, query, after, count, more, first, second)
  page_is_unique(
    route,
    query,
    after,
    count + more,
    first + second,
    route.cheapest(query, count + more, after),
  )
}

// Naming days of the week only takes away the trips on other days. A page is the start of all the
// rest, in the order that they have when no day is named.
pub proof fn days_only_take_away(route: Route, query: Query, count: Size, after: Trip?) {
  spec any_day = Query { ..query, departs_on: none, returns_on: none }
  spec all = route.cheapest(any_day, 1 << 56, after)
  spec rest = all.filter(trip => query.has_days_of(trip))

  claim route.cheapest(query, count, after) == rest[..min(count, rest.size)]

  prove is_in_order(rest)
  prove every trip: Trip { rest.has(trip) == route.matches(query, after, trip) }
  page_is_unique(
    route,
    query,
    after,
    count,
    route.cheapest(query, count, after),
    rest[..min(count, rest.size)],
  )
}

// Two routes that sell the same trips give the same answers. So by the claims of `Route.new` and
// `Route.apply`, a changed route answers just as one built from the latest fares does.
pub proof fn same_trips_same_answers(a: Route, b: Route, query: Query, count: Size, after: Trip?) {
  require every trip: Trip { a.sells(trip) == b.sells(trip) }
  claim a.cheapest(query, count, after) == b.cheapest(query, count, after)
  claim every out: Date {
    every back: Date { a.price(out, back) == b.price(out, back) }
  } by {
    prices_agree(a, b, out, back, a.price(out, back), b.price(out, back))
  }

  page_is_unique(
    a,
    query,
    after,
    count,
    a.cheapest(query, count, after),
    b.cheapest(query, count, after),
  )
}
