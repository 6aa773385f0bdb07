// The terms that the public claims are written in. They're the standard that the code is held to,
// so the code has its own version of each rule, and mustn't share one with them.

part of fares

pub spec fn Query.allows(self, trip: Trip) -> Bool { @has_room_for(trip) and @has_days_of(trip) }

// Whether a trip leaves and comes back on the days of the week that are named, if any are.
pub spec fn Query.has_days_of(self, trip: Trip) -> Bool {
  (if @departs_on is some(day) { trip.departs.weekday() == day.number } else { true })
    and if @returns_on is some(day) { trip.returns.weekday() == day.number } else { true }
}

// Whether a trip fits both windows and the length of stay.
pub spec fn Query.has_room_for(self, trip: Trip) -> Bool {
  @departs.first.day_number() <= trip.departs.day_number() <= @departs.last.day_number()
    and @returns.first.day_number() <= trip.returns.day_number() <= @returns.last.day_number()
    and @stay.shortest <= time.days_between(trip.departs, trip.returns) <= @stay.longest
}

pub spec fn Stay.allows(self, fare: Fare) -> Bool { @shortest <= fare.nights() <= @longest }

pub spec fn Fare.nights(self) -> Int { time.days_between(@departs, @returns) }

pub spec fn Fare.is_for(self, trip: Trip) -> Bool {
  @departs == trip.departs and @returns == trip.returns and @price == trip.price
}

pub spec fn Fare.has_dates_of(self, trip: Trip) -> Bool {
  @departs == trip.departs and @returns == trip.returns
}

// Whether a trip is on sale after a batch.
pub spec fn Route.would_sell(self, batch: [Fare], first_departure: Date?, trip: Trip) -> Bool {
  if first_departure is some(first) and trip.departs < first { return false }
  fare = last_change(batch, @permitted, trip) else return @sells(trip)
  fare.price == trip.price
}

// A batch's last fare for a trip's dates, if that stay is permitted.
pub spec fn last_change(batch: [Fare], permitted: Stay, trip: Trip) -> Fare? {
  claim every at in 0..batch.size {
    if permitted.allows(batch[at]) and batch[at].has_dates_of(trip) {
      result is some(fare)
        and fare.has_dates_of(trip)
        and any later in at..batch.size { batch[later] == fare }
    }
  }

  last = batch.last() else return none
  if permitted.allows(last) and last.has_dates_of(trip) { return last }
  last_change(batch[..batch.size - 1], permitted, trip)
}

// Whether an error's ends are too far apart, and are those of trips that a batch would leave on
// sale.
pub spec fn RouteError.is_true_after(
  self,
  route: Route,
  batch: [Fare],
  first_departure: Date?,
) -> Bool {
  self is not :conflicting_fares(_, _) and any a: Trip {
    any b: Trip {
      route.would_sell(batch, first_departure, a)
        and route.would_sell(batch, first_departure, b)
        and @is_shown_by(a.fare(), b.fare())
    }
  }
}

spec fn Trip.fare(self) -> Fare { Fare { departs: @departs, returns: @returns, price: @price } }

// Whether the permitted fares really have the fault that an error names.
pub spec fn RouteError.is_true_of(self, fares: [Fare], permitted: Stay) -> Bool {
  any a in fares {
    any b in fares {
      permitted.allows(a) and permitted.allows(b) and @is_shown_by(a, b)
    }
  }
}

spec fn RouteError.is_shown_by(self, a: Fare, b: Fare) -> Bool {
  are_on_sale = a.price is not none and b.price is not none
  match self {
    :conflicting_fares(out, back) => a.departs == out
      and b.departs == out
      and a.returns == back
      and b.returns == back
      and a.price != b.price
    :too_many_departures(ends) => are_on_sale
      and (ends.first, ends.last) == (a.departs, b.departs)
      and time.days_between(a.departs, b.departs) + 1 > 16_000
    :too_many_stays(ends) => are_on_sale
      and (ends.shortest, ends.longest) == (a.nights(), b.nights())
      and b.nights() - a.nights() + 1 > 16_000
  }
}

// Whether a fare is within the two ends that an error names, if it names any.
pub spec fn RouteError.encloses(self, fare: Fare) -> Bool {
  match self {
    :conflicting_fares(_, _) => true
    :too_many_departures(ends) => ends.first <= fare.departs <= ends.last
    :too_many_stays(ends) => ends.shortest <= fare.nights() <= ends.longest
  }
}

// Whether a route has this price for these dates. The claims of `Route.new` say when that is.
pub spec fn Route.agrees_with(self, fare: Fare) -> Bool {
  code = @code_for(fare.departs.day_number() - @first_day, fare.nights() - @shortest_stay)
    else return fare.price is none
  fare.price == @prices.prices[code]
}

pub spec fn Route.sells(self, trip: Trip) -> Bool {
  opaque
  @agrees_with(Fare { departs: trip.departs, returns: trip.returns, price: trip.price })
}

pub spec fn comes_before(a: Trip, b: Trip) -> Bool {
  opaque
  (a.price, a.departs, a.returns) < (b.price, b.departs, b.returns)
}

pub spec fn follows(after: Trip?, trip: Trip) -> Bool {
  if after is some(last) { comes_before(last, trip) } else { true }
}

pub spec fn is_in_order(trips: [Trip]) -> Bool {
  every at in 0..trips.size {
    every earlier in 0..at { comes_before(trips[earlier], trips[at]) }
  }
}

// Whether a text is what some page could give as its bookmark.
pub spec fn is_bookmark(text: [u8]) -> Bool {
  any bookmark: Bookmark { text == bookmark.spelling() }
}

// Whether a bookmark has a trip's dates. The claims of `Route.page` say when that is.
pub spec fn has_shown(text: [u8], trip: Trip) -> Bool {
  opaque
  any bookmark: Bookmark {
    text == bookmark.spelling() and bookmark.pairs.has(trip.pair())
  }
}

pub spec fn was_shown(bookmark: Str?, trip: Trip) -> Bool {
  bookmark is some(text) and has_shown(text, trip)
}

pub spec fn have_same_dates(a: Trip, b: Trip) -> Bool {
  a.departs == b.departs and a.returns == b.returns
}

// Whether a search has yet to give a trip. The claim of `Route.search` says which those are at
// first.
pub spec fn Search.has_left(self, trip: Trip) -> Bool {
  opaque
  @route.sells(trip) and match @cursor {
    :empty => false
    :sieve(sheet, sieve) => sieve.has_left(sheet, @route.short_key_for(sheet, trip))
    :walk(large, walk) => walk.has_left(large.band, @route.cell_for(trip))
    :comb(comb) => comb.has_left(@route.layout.band(), @route.cell_for(trip))
  }
}

pub spec fn Search.is_done(self) -> Bool {
  every trip: Trip { not @has_left(trip) }
}

// Whether `trips` are the best that were left before, in order, and just the others are left now.
pub spec fn Search.has_given(self, before: Search, trips: [Trip]) -> Bool {
  is_in_order(trips)
    and (every trip in trips { before.has_left(trip) })
    and (every trip: Trip {
      @has_left(trip) == (before.has_left(trip) and not trips.has(trip))
    })
    and every trip: Trip {
      if @has_left(trip) {
        every shown in trips { comes_before(shown, trip) }
      }
    }
}
