// Finds the cheapest round trips within a departure window, a return window and a length of stay.

pub module

import time { Date }
import ./index/band { Band }
import ./index/calendar { Stretch, date_of, number_of }
import ./index/feed { Feed }
import ./index/grid { Cell, Key, Span, cell_in, code_in, key_of, max_span }
import ./index/minima { Minima }
import ./index/prices { PriceList }
import ./index/ranking { no_price, rank }
import ./index/region { Interval, Region }
import ./index/sheet { Sheet, ShortKey, cell_of, column_of, row_of }
import ./index/sieve { Sieve }
import ./index/walk { Walk }

// An amount in the currency's smallest unit, such as cents.
pub type Price = Int where it >= 0

// The return date minus the departure date, so a day trip has 0 nights.
pub type Nights = Int where it >= 0

// Lengths of stay, including both ends. It allows none if `longest` is less than `shortest`.
pub data Stay { shortest: Nights = 0, longest: Nights = Int.max_value() }

// What a pair of dates costs. A price of none means that it's sold out.
pub data Fare { departs: Date, returns: Date, price: Price? }

// Dates, including both ends. It allows none if `last` is before `first`.
pub data Window {
  first: Date = Date { year: 0, month: 1, day: 1 },
  last: Date = Date { year: 9999, month: 12, day: 31 },
}

// What a traveler will accept. Whatever is left out is unlimited.
pub data Query { departs: Window = Window {}, returns: Window = Window {}, stay: Stay = Stay {} }

pub data Trip { departs: Date, returns: Date, price: Price }

pub type RouteError = conflicting_fares(Date, Date) | too_many_departures(Int) | too_many_stays(Int)

RouteError is Shown {
  fn text(self) -> Text {
    match self {
      :conflicting_fares(departs, returns) => "the fares for {departs} to {returns} disagree"
      :too_many_departures(days) => "the departures span {days} days, and the limit is {max_span}"
      :too_many_stays(lengths) => "the stays span {lengths} lengths, and the limit is {max_span}"
    }
  }
}

// One route's prices. Row 0 of its band is `first_day`, and column 0 is `shortest_stay`.
pub type Route {
  first_day: i32,
  shortest_stay: i32,
  rows: u16,
  columns: u16,
  layout: Layout,
  prices: PriceList,
}

// A band that's too large for a sheet is slower to search, and needs tables at several levels.
type Layout = small(Sheet) | large(Box<LargeBand>)

data LargeBand { band: Band, minima: Minima }

// Keeps the fares whose stay is permitted, which may come in any order. Dates that have no fare are
// sold out. It fails if two fares that it would keep have the same dates and different prices.
pub fn Route.new(fares: [Fare], permitted: Stay = Stay {}) -> Route fails RouteError {
  feed = permitted_fares(fares, permitted)
  (days, stays) = feed.extents()
  rows = Span.of(days.size) else fail :too_many_departures(days.size)
  columns = Span.of(stays.size) else fail :too_many_stays(stays.size)
  (prices, ranks) = rank(feed.prices)
  band = Band.new(feed, ranks, prices.size, days.least, stays.least, rows, columns) else {
    at = feed.first_conflict() else panic("a band is only refused for a conflict")
    day = Int(feed.days[at])
    fail :conflicting_fares(date_of(day), date_of(day + feed.nights[at]))
  }

  Route {
    first_day: days.least,
    shortest_stay: stays.least,
    rows: u16(rows),
    columns: u16(columns),
    layout: layout_of(band),
    prices: PriceList.of(prices),
  }
}

fn layout_of(take band: Band) -> Layout {
  if Sheet.of(band) is some(sheet) { return :small(sheet) }
  :large(Box.of(LargeBand { minima: Minima.of(band), band }))
}

// Returns none if the trip is sold out, or its stay isn't permitted.
pub fn Route.price(self, departs: Date, returns: Date) -> Price? {
  (row, column) = @place_of(departs, returns)
  @prices.get(try @code_at(row, column))
}

// Returns the `count` cheapest trips that fit the query, or all of them if there are fewer. They're
// in order of price, then of departure, then of return.
//
// To get the next page without keeping a Search, pass the last trip that was shown as `after`. The
// route needn't have that trip, so this also works on a route that was rebuilt with new prices.
pub fn Route.cheapest(self, query: Query, count: Size, after: Trip? = none) -> List<Trip> {
  tested claim every trip in result { query.allows(trip) }
  claim result.size <= count

  // Nobody is offered a trip that they can't buy at that price, or the same trip twice.
  tested claim every trip in result { @price(trip.departs, trip.returns) == trip.price }
  tested claim every at in 1..result.size { comes_before(result[at - 1], result[at]) }
  tested claim if after is some(last) {
    every trip in result { comes_before(last, trip) }
  }

  var search = @search(query, after)
  search.more(count)
}

// Starts a search that gives the same trips as `cheapest`, for as long as it's asked for more.
pub fn Route.search(self, query: Query, after: Trip? = none) -> Search {
  from self
  claim every trip: Trip {
    if result.covers(trip) { query.allows(trip) }
  }

  region = @region_for(query) else return Search { route: self, cursor: :empty }
  if @layout is :small(sheet) { Sieve.prefetch(sheet, region) }
  if after is none { @prices.prefetch() }

  floor = if after is some(trip) { @floor_after(trip) } else { 0 }
  cursor: Cursor = match @layout {
    :small(sheet) => :sieve(sheet, Sieve.start(sheet, region, floor))
    :large(large) => :walk(large, Walk.start(large.band, large.minima, region, floor))
  }

  Search { route: self, cursor }
}

// The bytes that the route's lists hold.
pub fn Route.byte_size(self) -> Int {
  @prices.byte_size() + match @layout {
    :small(sheet) => sheet.byte_size()
    :large(large) => large.band.byte_size() + large.minima.byte_size()
  }
}

// It borrows its route.
pub type Search { route: read Route, cursor: Cursor }

// It's empty if none of the route's dates fit the query.
type Cursor = empty | sieve(read Sheet, Sieve) | walk(read LargeBand, Walk)

pub Search is Iterator {
  fn next(edit self) -> Trip? {
    claim every trip: Trip { @covers(trip) == (old self).covers(trip) }

    match edit @cursor {
      :empty => none
      :sieve(sheet, sieve) => @route.trip_in(sheet, try sieve.next(sheet))
      :walk(large, walk) => @route.trip_for(try walk.next(large.band, large.minima))
    }
  }
}

// Returns the next `count` trips. If it returns fewer, there are no more.
pub simd fn Search.more(edit self, count: Size) -> List<Trip> {
  claim result.size <= count
  claim every trip: Trip { @covers(trip) == (old self).covers(trip) }

  var trips = List<Trip>()
  trips.reserve(min(count, 32))  // The count may be far more than there are trips.
  if edit @cursor is :sieve(sheet, sieve) {
    while trips.size < count {
      keys = sieve.next_few(sheet, count - trips.size)
      last = keys.last() else break
      @route.prices.prefetch_after(sheet.code_of(last))  // They're for the next page.
      @route.add_trips(sheet, keys, edit trips)
    }
  } else {
    while trips.size < count and @next() is some(trip) { trips.push(trip) }
  }

  trips
}

fn Route.region_for(self, query: Query) -> Region? {
  Region.of(
    @rows,
    @columns,
    query.departs.days_since(@first_day),
    Interval {
      low: query.stay.shortest - @shortest_stay,
      high: query.stay.longest - @shortest_stay,
    },
    query.returns.days_since(Int(@first_day) + @shortest_stay),
  )
}

// Returns a key that divides the cells that come after a trip from those that don't. The route
// needn't have the trip's price, and its dates may be off the band.
fn Route.floor_after(self, trip: Trip) -> Key {
  (row, column) = @place_of(trip.departs, trip.returns)

  // The trip is usually the route's own, which saves a search for its price.
  if @code_at(row, column) is some(own) and @prices.get(own) == trip.price {
    return key_of(own, Cell { row, column: column + 1 })
  }

  code = @prices.count_below(trip.price)
  has_price = code < @prices.size and @prices.get(code) == trip.price
  if not has_price or row < 0 { return key_of(code, Cell { row: 0, column: 0 }) }
  if row >= @rows { return key_of(code, Cell { row: @rows, column: 0 }) }
  key_of(code, Cell { row, column: (column + 1).clamp(0, @columns) })
}

// Returns none if the cell is sold out, or lies off the band.
fn Route.code_at(self, row: Int, column: Int) -> u32? {
  if not (0 <= row < @rows and 0 <= column < @columns) { return none }
  code = match @layout {
    :small(sheet) => sheet.code_at(Cell { row, column })
    :large(large) => u32(large.band.code_at(Cell { row, column }))
  }

  if code == @prices.size { none } else { code }
}

// Returns a row and a column, which may be off the band.
fn Route.place_of(self, departs: Date, returns: Date) -> (Int, Int) {
  day = number_of(departs)
  (day - @first_day, number_of(returns) - day - @shortest_stay)
}

// It's `trip_in` for each key, but finds the route's place in the calendar only once.
inline fn Route.add_trips(self, sheet: Sheet, keys: [ShortKey], edit trips: List<Trip>) {
  if Stretch.from(@first_day) is some(departures)
      and Stretch.from(Int(@first_day) + @shortest_stay) is some(returns) {
    for key in keys {
      trips.push(Trip {
        departs: departures.date(row_of(key)),
        returns: returns.date(row_of(key) + column_of(key)),
        price: @prices.get(sheet.code_of(key)),
      })
    }
  } else {
    for key in keys { trips.push(@trip_in(sheet, key)) }
  }
}

fn Route.trip_in(self, sheet: Sheet, key: ShortKey) -> Trip {
  @trip_at(cell_of(key), sheet.code_of(key))
}

fn Route.trip_for(self, key: Key) -> Trip { @trip_at(cell_in(key), u32(code_in(key))) }

inline fn Route.trip_at(self, cell: Cell, code: u32) -> Trip {
  day = @first_day + cell.row
  Trip {
    departs: date_of(day),
    returns: date_of(day + @shortest_stay + cell.column),
    price: @prices.get(code),
  }
}

fn Window.days_since(self, day: Int) -> Interval {
  Interval { low: number_of(@first) - day, high: number_of(@last) - day }
}

simd fn permitted_fares(fares: [Fare], permitted: Stay) -> Feed {
  var days = List.filled(fares.size, i32(0)), nights = List.filled(fares.size, i32(0))
  var prices = List.filled(fares.size, 0), kept = 0
  for fare in fares {
    day = number_of(fare.departs)
    stay = number_of(fare.returns) - day
    if not (permitted.shortest <= stay <= permitted.longest) { continue }
    days[kept] = i32(day)
    nights[kept] = i32(stay)
    prices[kept] = fare.price else no_price
    kept += 1
  }

  days.truncate(kept)
  nights.truncate(kept)
  prices.truncate(kept)
  Feed { days, nights, prices }
}

// Whether a trip fits both windows and the length of stay.
pub spec fn Query.allows(self, trip: Trip) -> Bool {
  @departs.first.day_number() <= trip.departs.day_number() <= @departs.last.day_number()
    and @returns.first.day_number() <= trip.returns.day_number() <= @returns.last.day_number()
    and @stay.shortest <= time.days_between(trip.departs, trip.returns) <= @stay.longest
}

spec fn comes_before(a: Trip, b: Trip) -> Bool {
  (a.price, a.departs, a.returns) < (b.price, b.departs, b.returns)
}

// Whether a trip's dates are in the region that a search goes through.
pub spec fn Search.covers(self, trip: Trip) -> Bool {
  row = trip.departs.day_number() - @route.first_day
  column = trip.returns.day_number() - trip.departs.day_number() - @route.shortest_stay
  0 <= row < 1 << 14 and 0 <= column < 1 << 14 and match @cursor {
    :empty => false
    :sieve(_, sieve) => sieve.area.has(Cell { row, column })
    :walk(_, walk) => walk.region.has(Cell { row, column })
  }
}
