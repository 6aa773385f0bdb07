// Leaves the trips that a bookmark has shown out of a page.

part of fares

fn Route.cheapest_unseen(self, query: Query, count: Size, shown: Bookmark) -> List<Trip> {
  claim result.size <= count and is_in_order(result)
  claim every trip in result { @is_unseen(query, shown, trip) }
  claim every trip: Trip {
    if @is_unseen(query, shown, trip) and not result.has(trip) {
      result.size == count and every better in result { comes_before(better, trip) }
    }
  }

  // Each pair that was shown rules out one trip at most. A count of 2^56 already means all of them.
  var trips = @cheapest(query, min(count + shown.pairs.size, 1 << 56))
  spec best = trips
  proof few_were_shown(self, trips, shown)
  trips.retain(trip => not shown.has(trip.pair()))
  prove trips == best.filter(trip => not shown.pairs.has(trip.pair()))
  prove trips.size >= best.size - shown.pairs.size and best.size < 1 << 56
  prove is_in_order(trips)
  prove every trip: Trip {
    if @is_unseen(query, shown, trip) and not trips.has(trip) {
      trips.size >= count and every better in trips { comes_before(better, trip) }
    }
  }

  trips.truncate(count)
  trips
}

inline fn Trip.pair(self) -> Pair { pair_of(@departs, @returns) }
