// Finds the cheapest round trips within a departure window, a return window and a length of stay.

pub module

// This file has the public types and calls, with their claims. These parts translate between those
// and the modules in index/, which know only cells and codes.
part route/batch, route/build, route/page, route/query, route/trips

// These are only for proofs.
part route/laws, route/terms, route/proofs/batch, route/proofs/page, route/proofs/route

must not panic

import codec
import masks
import time { Date }
import ./index/band { Band, strip_size }
import ./index/bookmark { Bookmark, Pair, pair_of, pairs_differ, spellings_differ }
import ./index/calendar { Stretch, date_of, number_of }
import ./index/comb { Comb, Unmetered }
import ./index/days { Days, Phase, week }
import ./index/feed { Entry, Extent, Feed }
import ./index/grid { Cell, Coordinate, Grid, Key, Span, cell_in, code_in, key_of, max_span }
import ./index/layout { LargeBand, Layout, layout_of }
import ./index/prices { Natural, PriceList, is_rising }
import ./index/ranking { are_among, has_more_than, no_price, rank }
import ./index/region { Interval, Region }
import ./index/sheet {
  Sheet, ShortKey, cell_of, column_of, keys_keep_order, max_columns, max_rows, row_of,
}
import ./index/sieve { Sieve }
import ./index/walk { Walk }

// An amount in the currency's smallest unit, such as cents.
pub type Price = Int where it >= 0

// The return date minus the departure date, so a day trip has 0 nights.
pub type Nights = Int where it >= 0

// Lengths of stay, including both ends. It allows none if `longest` is less than `shortest`.
pub data Stay { shortest: Nights = 0, longest: Nights = Int.max_value() }

// What a pair of dates costs. A price of none means that it's sold out.
pub data Fare { departs: Date, returns: Date, price: Price? }

// Dates, including both ends. It allows none if `last` is before `first`.
pub data Window {
  first: Date = Date { year: 0, month: 1, day: 1 },
  last: Date = Date { year: 9999, month: 12, day: 31 },
}

// Its number is what `Date.weekday` returns.
pub table Weekday | number: Int {
  monday          | 1
  tuesday         | 2
  wednesday       | 3
  thursday        | 4
  friday          | 5
  saturday        | 6
  sunday          | 7
}

// What a traveler will accept. Whatever is left out is unlimited.
pub data Query {
  departs: Window = Window {},
  returns: Window = Window {},
  stay: Stay = Stay {},
  departs_on: Weekday? = none,
  returns_on: Weekday? = none,
}

pub data Trip { departs: Date, returns: Date, price: Price }

// The bookmark is for the next page, and goes in a link as it is.
pub data Page { trips: List<Trip>, bookmark: Text }

pub data InvalidBookmark {}

InvalidBookmark is Shown {
  fn text(self) -> Text { "the text isn't a bookmark, or has been cut short" }
}

// An error about a span has both ends of what would be on sale, since either may be the mistake.
pub type RouteError =
  | conflicting_fares(Date, Date)
  | too_many_departures(Window)
  | too_many_stays(Stay)

RouteError is Shown {
  fn text(self) -> Text {
    match self {
      :conflicting_fares(departs, returns) => "the fares for {departs} to {returns} disagree"
      :too_many_departures(Window { first, last }) => {
        days = time.days_between(first, last) + 1
        "the departures span {days} days, from {first} to {last}, and the limit is {max_span}"
      }
      :too_many_stays(Stay { shortest, longest }) => {
        lengths = i128(longest) - shortest + 1
        ends = "from {shortest} to {longest} nights"
        "the stays span {lengths} lengths, {ends}, and the limit is {max_span}"
      }
    }
  }
}

// One route's prices. Row 0 of its band is `first_day`, and column 0 is `shortest_stay`.
pub type Route {
  first_day: i32,
  shortest_stay: i32,
  rows: u16,
  columns: u16,
  layout: Layout,
  prices: PriceList,
  pub readonly permitted: Stay,
}
  claim @shortest_stay >= 0 and @rows == @layout.band().rows and @columns == @layout.band().columns
  claim @prices.size == @layout.band().sold_out and @layout.is_valid()
  claim has_real_dates(@layout.band(), @first_day, @shortest_stay)

// Keeps the fares whose stay is permitted, which may come in any order. Dates that have no fare are
// sold out. It fails if two fares that it would keep have the same dates and different prices.
pub fn Route.new(fares: [Fare], permitted: Stay = Stay {}) -> Route fails RouteError {
  claim never panics
  claim terminates

  // It sells each permitted fare at its price, and nothing else.
  claim if succeeds {
    every trip: Trip {
      result.sells(trip) == fares.any(fare => permitted.allows(fare) and fare.is_for(trip))
    }
  }

  // Nobody can book dates that the feed says are sold out, or pay another price than it gave.
  claim if succeeds {
    every fare in fares {
      if permitted.allows(fare) { result.agrees_with(fare) }
    }
  }

  claim if succeeds { result.permitted == permitted }
  claim if fails error { error.is_true_of(fares, permitted) }

  // No fare that would be on sale lies beyond the ends that an error names.
  claim if fails error {
    every fare in fares {
      if permitted.allows(fare) and fare.price is not none { error.encloses(fare) }
    }
  }

  feed = permitted_fares(fares, permitted)
  route = Route.of(feed, permitted)
  proof route_has_fares(fares, permitted, feed, route)
  route
}

// Takes a batch of changes, oldest first. Each fare replaces whatever the route has for its dates,
// unless its stay wasn't permitted when the route was built. Trips that leave before
// `first_departure` are dropped, including the batch's own.
//
// It fails, and changes nothing, if what would then be on sale spans too many days.
pub fn Route.apply(edit self, batch: [Fare], first_departure: Date? = none) fails RouteError {
  claim never panics
  claim terminates
  claim @permitted == old @permitted
  claim if succeeds {
    every trip: Trip {
      @sells(trip) == (old self).would_sell(batch, first_departure, trip)
    }
  }

  // Nobody can book dates that the batch ends by selling out, or pay an older price for them.
  claim if succeeds {
    every at in 0..batch.size {
      every trip: Trip {
        if @sells(trip) and @permitted.allows(batch[at]) and batch[at].has_dates_of(trip) {
          any later in at..batch.size { batch[later].is_for(trip) }
        }
      }
    }
  }

  claim if fails { identical(self, old self) }
  claim if fails error { error.is_true_after(self, batch, first_departure) }

  // No trip that would be on sale lies beyond the ends that an error names.
  claim if fails error {
    every trip: Trip {
      if @would_sell(batch, first_departure, trip) { error.encloses(trip.fare()) }
    }
  }

  cutoff = number_of(first_departure else Window {}.first)
  changes = latest_prices(batch, @permitted)
  var feed = @unchanged_fares(changes, cutoff)
  add_changes(changes, cutoff, edit feed)
  proof changed_feed_is_right(self, batch, first_departure, changes, cutoff, feed)
  route = Route.of(feed, @permitted)
  proof route_sells_feed(route, feed)
  self = route
}

// Returns none if the trip is sold out, or its stay isn't permitted.
pub fn Route.price(self, departs: Date, returns: Date) -> Price? {
  claim never panics
  claim @agrees_with(Fare { departs, returns, price: result })

  (row, column) = @place_of(departs, returns)
  @prices.get(try @code_at(row, column))
}

// The bytes that the route's lists hold.
pub fn Route.byte_size(self) -> Int {
  @prices.byte_size() + match @layout {
    :small(sheet) => sheet.byte_size()
    :large(large) => large.band.byte_size() + large.minima.byte_size()
  }
}

// Returns the `count` cheapest trips that fit the query, or all of them if there are fewer. They're
// in order of price, then of departure, then of return.
//
// To get the next page without keeping a Search, pass the last trip that was shown as `after`. The
// route needn't have that trip. But if prices may change in between, use `page`, since this can
// miss or repeat a trip that was repriced.
pub fn Route.cheapest(self, query: Query, count: Size, after: Trip? = none) -> List<Trip> {
  claim never panics
  claim terminates
  claim every trip in result { query.allows(trip) and @sells(trip) and follows(after, trip) }
  claim result.size <= count and is_in_order(result)

  // A trip is only left off a page that's full of better ones.
  claim every trip: Trip {
    if query.allows(trip) and @sells(trip) and follows(after, trip) and not result.has(trip) {
      result.size == count and every shown in result { comes_before(shown, trip) }
    }
  }

  var search = @search(query, after)
  search.more(count)
}

// Returns the `count` cheapest trips that fit the query, leaving out the dates of every trip on the
// pages that led to `bookmark`. Pass none for the first page. The query and the route's prices may
// differ from one page to the next.
pub fn Route.page(self, query: Query, count: Size, bookmark: Str? = none) -> Page
    fails InvalidBookmark {
  claim never panics
  claim terminates
  claim fails == (bookmark is some(text) and not is_bookmark(text))
  claim if succeeds { result.trips.size <= count and is_in_order(result.trips) }

  // No dates are shown twice.
  claim if succeeds {
    every trip in result.trips {
      query.allows(trip) and @sells(trip) and not was_shown(bookmark, trip)
    }
  }

  claim if succeeds {
    every at, trip in result.trips {
      every earlier in 0..at { not have_same_dates(result.trips[earlier], trip) }
    }
  }

  // An unseen trip is only left off a page that's full of better ones.
  claim if succeeds {
    every trip: Trip {
      if query.allows(trip)
          and @sells(trip)
          and not was_shown(bookmark, trip)
          and not result.trips.has(trip) {
        result.trips.size == count and every better in result.trips { comes_before(better, trip) }
      }
    }
  }

  // The new bookmark has the old one's dates and this page's, and no others.
  claim if succeeds {
    is_bookmark(result.bookmark) and every trip: Trip {
      has_shown(result.bookmark, trip)
        == (was_shown(bookmark, trip) or any other in result.trips { have_same_dates(other, trip) })
    }
  }

  claim if succeeds { codec.is_alphanumeric_or(result.bookmark, "-_") }

  var shown = Bookmark.new()
  if bookmark is some(text) { shown = Bookmark.parse(text) else fail InvalidBookmark {} }

  prove every trip: Trip { was_shown(bookmark, trip) == shown.pairs.has(trip.pair()) } by {
    if bookmark is some(text) { text_has_pairs(text, shown) }
  }

  trips = @cheapest_unseen(query, count, shown)
  shown.add(trips.map(trip => trip.pair()))
  proof text_has_pairs(shown.spelling(), shown)
  Page { trips, bookmark: shown.text() }
}

// Starts a search that gives the same trips as `cheapest`, for as long as it's asked for more.
pub fn Route.search(self, query: Query, after: Trip? = none) -> Search {
  from self
  claim never panics
  claim terminates
  claim every trip: Trip {
    result.has_left(trip) == (query.allows(trip) and @sells(trip) and follows(after, trip))
  }

  region = @region_for(query) else return Search { route: self, cursor: :empty }
  days = @days_for(query)
  if days is none {
    if @layout is :small(sheet) { Sieve.prefetch(sheet, region) }
    if after is none { @prices.prefetch() }
  }

  floor = if after is some(trip) { @floor_after(trip) } else { 0 }
  cursor: Cursor = if days is some(named) {
    :comb(Comb.start(@layout, region, named, floor, Unmetered {}))
  } else {
    match @layout {
      :small(sheet) => :sieve(sheet, Sieve.start(sheet, region, floor))
      :large(large) => :walk(large, Walk.start(large.band, large.minima, region, floor))
    }
  }

  search = Search { route: self, cursor }
  prove every trip: Trip {
    search.has_left(trip) == (@sells(trip) and query.allows(trip) and @key_for(trip) >= floor)
  } by {
    if @sells(trip) and @layout is :small(sheet) { short_keys_order_trips(self, sheet, trip, trip) }
  }

  search
}

// It borrows its route.
pub type Search { route: read Route, cursor: Cursor }
  claim @cursor.is_for(@route)

// It's empty if none of the route's dates fit the windows and the stay. Otherwise it's a comb if
// the query names a day of the week.
type Cursor = empty | sieve(read Sheet, Sieve) | walk(read LargeBand, Walk) | comb(Comb<Unmetered>)

pub Search is Iterator {
  fn next(edit self) -> Trip? {
    claim never panics
    claim terminates
    claim if result is some(trip) {
      @has_given(old self, [trip])
    } else {
      (old self).is_done() and @is_done()
    }

    match edit @cursor {
      :empty => none
      :sieve(sheet, sieve) => {
        key = try sieve.next(sheet)
        trip = @route.trip_for_short_key(sheet, key)
        proof sieve_step(old self, self, [key], [trip])
        trip
      }
      :walk(large, walk) => {
        key = try walk.next(large.band, large.minima)
        trip = @route.trip_for_key(key)
        proof cell_step(old self, self, trip)
        trip
      }
      :comb(comb) => {
        key = try comb.next(@route.layout)
        trip = @route.trip_for_key(key)
        proof cell_step(old self, self, trip)
        trip
      }
    }
  }
}

// Returns the next `count` trips. If it returns fewer, there are no more.
pub simd fn Search.more(edit self, count: Size) -> List<Trip> {
  claim never panics
  claim terminates
  claim @has_given(old self, result)
  claim result.size == count or result.size < count and @is_done()

  var trips = List<Trip>()
  trips.reserve(min(count, 32))  // The count may be far more than there are trips.
  while trips.size < count {
    // The page so far is the start of what was left.
    invariant trips.size <= count and @has_given(old self, trips)
    decreases count - trips.size

    size = trips.size
    @add_few(count - size, edit trips)
    if trips.size == size { break }
  }

  trips
}
