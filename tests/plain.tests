// The spec's words as slow, obvious code, which calls nothing of the package's.

import fares { Fare, Query, Stay, Trip, Weekday }
import time { Date }

pub fn plain_search(all: [Fare], permitted: Stay, query: Query) -> List<Trip> {
  var trips = List<Trip>()
  for fare in all {
    price = fare.price else continue
    nights = time.days_between(fare.departs, fare.returns)
    if permitted.shortest <= nights <= permitted.longest
        and query.stay.shortest <= nights <= query.stay.longest
        and query.departs.first <= fare.departs <= query.departs.last
        and query.returns.first <= fare.returns <= query.returns.last
        and falls_on(fare.departs, query.departs_on)
        and falls_on(fare.returns, query.returns_on) {
      trips.push(Trip { departs: fare.departs, returns: fare.returns, price })
    }
  }

  trips.sorted_by(trip => (trip.price, trip.departs, trip.returns))
}

fn falls_on(date: Date, day: Weekday?) -> Bool {
  days: [Weekday; 7] = [:monday, :tuesday, :wednesday, :thursday, :friday, :saturday, :sunday]
  day is none or day == days[date.weekday() - 1]
}

pub fn plain_after(trips: [Trip], last: Trip) -> List<Trip> {
  trips.filter(
    trip => (trip.price, trip.departs, trip.returns) > (last.price, last.departs, last.returns)
  )
}

pub fn plain_unseen(trips: [Trip], shown: [Trip]) -> List<Trip> {
  trips.filter(
    trip => not shown.any(other => other.departs == trip.departs and other.returns == trip.returns)
  )
}

// The first permitted fare whose dates are on sale for more, or at all if it's sold out.
pub fn plain_conflict(all: [Fare], permitted: Stay) -> Fare? {
  all.first_where(fare => {
    permitted.shortest <= time.days_between(fare.departs, fare.returns) <= permitted.longest
      and all.any(other => {
        other.departs == fare.departs
          and other.returns == fare.returns
          and (other.price else -1) > (fare.price else -1)
      })
  })
}

// The latest fare for each pair of dates, once a batch has been added to some fares.
pub fn plain_changed(all: [Fare], batch: [Fare], first_departure: Date?) -> List<Fare> {
  var latest = Map<(Date, Date), Fare>()
  for fare in all + batch { latest[(fare.departs, fare.returns)] = fare }
  latest.values().filter(fare => fare.departs >= (first_departure else fare.departs))
}

// What a refusal for spanning too much should say, if these fares do.
pub fn plain_span_error(all: [Fare], permitted: Stay) -> Text? {
  on_sale = plain_search(all, permitted, Query {})
  departures = on_sale.map(trip => trip.departs).sorted()
  (first, last) = (try departures.first(), try departures.last())
  days = time.days_between(first, last) + 1
  if days > 16_000 {
    return "the departures span {days} days, from {first} to {last}, and the limit is 16000"
  }

  stays = on_sale.map(trip => time.days_between(trip.departs, trip.returns))
  (shortest, longest) = (try stays.min(), try stays.max())
  lengths = longest - shortest + 1
  if lengths <= 16_000 { return none }
  "the stays span {lengths} lengths, from {shortest} to {longest} nights, and the limit is 16000"
}
