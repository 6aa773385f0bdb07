// Ties a bookmark's pairs to the trips that a page leaves out.

part of fares

spec fn Route.is_unseen(self, query: Query, shown: Bookmark, trip: Trip) -> Bool {
  query.allows(trip) and @sells(trip) and not shown.pairs.has(trip.pair())
}

proof fn text_has_pairs(text: [u8], shown: Bookmark) {
  require text == shown.spelling()
  claim every trip: Trip { has_shown(text, trip) == shown.pairs.has(trip.pair()) }

  prove every other: Bookmark {
    if text == other.spelling() { other.pairs == shown.pairs }
  } by {
    if text == other.spelling() { spellings_differ(other, shown) }
  }
}

// A route has one price for each pair of dates, so no two of its trips have the same pair.
proof fn few_were_shown(route: Route, trips: [Trip], shown: Bookmark) {
  spec repeats = trips.filter(trip => shown.pairs.has(trip.pair()))

  require is_in_order(trips), every trip in trips { route.sells(trip) }

  claim trips.filter(trip => not shown.pairs.has(trip.pair())).size >= trips.size - shown.pairs.size

  prove every a in 0..trips.size {
    every b in 0..a { trips[a].pair() != trips[b].pair() }
  } by {
    pairs_differ(trips[a].departs, trips[a].returns, trips[b].departs, trips[b].returns)
  }

  pigeonhole(repeats, trip => trip.pair(), shown.pairs)
}
