// Ties the feed that a batch makes to the trips that it should leave on sale.

part of fares

spec fn Trip.entry(self) -> Entry {
  day = @departs.day_number()
  Entry { day: i32(day), nights: i32(@returns.day_number() - day), price: @price }
}

spec fn is_trip(entry: Entry) -> Bool { entry.price >= 0 and are_real(entry.day, entry.nights) }

spec fn trip_of(entry: Entry) -> Trip {
  require is_trip(entry)
  claim result.entry() == entry

  Trip {
    departs: Date.from_day_number(entry.day),
    returns: Date.from_day_number(entry.day + entry.nights),
    price: entry.price,
  }
}

spec fn are_latest(changes: Changes, batch: [Fare], permitted: Stay) -> Bool {
  (every dates, _ in changes { are_real(dates.0, dates.1) }) and every trip: Trip {
    change = changes.get((trip.entry().day, trip.entry().nights))
    if last_change(batch, permitted, trip) is some(fare) {
      change is some(price) and price == fare.price
    } else {
      change is none
    }
  }
}

spec fn is_added(changes: Changes, cutoff: Int, entry: Entry) -> Bool {
  entry.day >= cutoff
    and changes.get((entry.day, entry.nights)) is some(change)
    and change is some(price)
    and price == entry.price
}

spec fn Route.has_entry(self, entry: Entry) -> Bool {
  @code_for(entry.day - @first_day, entry.nights - @shortest_stay) is some(code)
    and @prices.prices[code] == entry.price
}

spec fn Route.keeps(self, changes: Changes, cutoff: Int, entry: Entry) -> Bool {
  @has_entry(entry) and entry.day >= cutoff and not changes.has((entry.day, entry.nights))
}

spec fn Route.strip_for(self, entry: Entry) -> (Int, Int) { @strip_of(entry.day, entry.nights) }

spec fn Route.has_strips(self, strips: Set<(Int, Int)>, changes: Changes) -> Bool {
  every dates, _ in changes { strips.has(@strip_of(dates.0, dates.1)) }
}

proof fn changed_feed_is_right(
  route: Route,
  batch: [Fare],
  first_departure: Date?,
  changes: Changes,
  cutoff: Int,
  feed: Feed,
) {
  require are_latest(changes, batch, route.permitted)
  require cutoff == if first_departure is some(first) { first.day_number() } else { -719_528 }
  require every entry: Entry {
    feed.has(entry) == (route.keeps(changes, cutoff, entry) or is_added(changes, cutoff, entry))
  }

  claim is_real(feed)
  claim every trip: Trip {
    feed.has(trip.entry()) == route.would_sell(batch, first_departure, trip)
  }

  claim every error: RouteError {
    if error.is_fault_in(feed) { error.is_true_after(route, batch, first_departure) }
  }

  prove every trip: Trip {
    feed.has(trip.entry()) == route.would_sell(batch, first_departure, trip)
  }

  prove every row in 0..feed.prices.size { feed.has(feed.entry(row)) }
  prove every error: RouteError {
    every a in 0..feed.prices.size {
      every b in 0..feed.prices.size {
        if error.is_fault_of(feed.entry(a), feed.entry(b)) {
          error.is_true_after(route, batch, first_departure)
        }
      }
    }
  } by {
    if error.is_fault_of(feed.entry(a), feed.entry(b)) {
      // The two entries that show the fault are trips that would be on sale.
      (first, second) = (trip_of(feed.entry(a)), trip_of(feed.entry(b)))
      prove route.would_sell(batch, first_departure, first)
        and route.would_sell(batch, first_departure, second)
    }
  }
}

proof fn route_sells_feed(route: Route, feed: Feed) {
  require route.is_of(feed)
  claim every trip: Trip { route.sells(trip) == feed.has(trip.entry()) }
}

proof fn prices_agree(a: Route, b: Route, out: Date, back: Date, in_a: Price?, in_b: Price?) {
  require every trip: Trip { a.sells(trip) == b.sells(trip) }
  require a.agrees_with(Fare { departs: out, returns: back, price: in_a }),
    b.agrees_with(Fare { departs: out, returns: back, price: in_b })
  claim in_a == in_b

  if in_a is some(price) { prove a.sells(Trip { departs: out, returns: back, price }) }
  if in_b is some(price) { prove b.sells(Trip { departs: out, returns: back, price }) }
}
