// Turns a list of fares into a route's price list and band.

part of fares

// Returns a fare's departure day and its nights, or none if that stay isn't permitted.
inline fn permitted_dates(fare: Fare, permitted: Stay) -> (i32, i32)? {
  day = number_of(fare.departs)
  nights = number_of(fare.returns) - day
  if permitted.shortest <= nights <= permitted.longest { (i32(day), i32(nights)) } else { none }
}

simd fn permitted_fares(fares: [Fare], permitted: Stay) -> Feed {
  claim is_feed_of(result, fares, permitted)

  var days = List.filled(fares.size, i32(0)), nights = List.filled(fares.size, i32(0))
  var prices = List.filled(fares.size, 0), kept = 0
  for fare in fares {
    (day, stay) = permitted_dates(fare, permitted) else continue
    days[kept] = day
    nights[kept] = stay
    prices[kept] = fare.price else no_price
    kept += 1
  }

  days.truncate(kept)
  nights.truncate(kept)
  prices.truncate(kept)
  Feed { days, nights, prices }
}

// Indexes a feed whose stays are all permitted.
fn Route.of(feed: Feed, permitted: Stay) -> Route fails RouteError {
  proved require is_real(feed)
  claim if succeeds { result.is_of(feed) and result.permitted == permitted }
  claim if fails error { error.is_fault_in(feed) and error.encloses_feed(feed) }

  (days, stays) = feed.extents()
  rows = Span.of(days.size) else fail :too_many_departures(Window {
    first: date_of(days.least),
    last: date_of(days.greatest()),
  })

  columns = Span.of(stays.size)
    else fail :too_many_stays(Stay { shortest: stays.least, longest: stays.greatest() })

  (prices, band) = encode(feed, days, stays) else {
    at = feed.first_conflict() else never
    day = Int(feed.days[at])
    fail :conflicting_fares(date_of(day), date_of(day + feed.nights[at]))
  }

  spec grid = Grid { first_day: days.least, shortest_stay: stays.least, rows, columns }
  proof dates_are_real(feed, band, grid, prices)
  Route {
    first_day: days.least,
    shortest_stay: stays.least,
    rows: u16(rows),
    columns: u16(columns),
    layout: layout_of(band),
    prices: PriceList.of(prices),
    permitted,
  }
}

// Returns a feed's distinct prices and a band of their codes, or none if two fares disagree.
inline fn encode(feed: Feed, days: Extent, stays: Extent) -> (List<Natural>, Band)? {
  proved require days.size <= max_span, feed.has_extent(feed.days, days)
  proved require stays.size <= max_span, feed.has_extent(feed.nights, stays)
  proved require every price in feed.prices { price >= no_price }
  spec grid = Grid {
    first_day: days.least,
    shortest_stay: stays.least,
    rows: days.size,
    columns: stays.size,
  }

  claim if result is some((prices, band)) {
    is_rising(prices) and has_feed(band, grid, feed, prices)
  }

  claim if result is none { feed.has_conflict() }

  // If there are more prices than cells, two of them are for the same dates.
  (prices, ranks) = rank(feed.prices, limit: days.size * stays.size) else {
    proof if not feed.has_conflict() { prices_fit_cells(feed, grid) }
    return none
  }

  band = try Band.new(feed, ranks, prices.size, days.least, stays.least, days.size, stays.size)
  (prices, band)
}
