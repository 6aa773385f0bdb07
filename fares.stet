// Finds the cheapest round trips within a departure window, a return window and a length of stay.

pub module

part index/proofs/batch, index/proofs/fares, index/proofs/page

must not panic

import codec
import masks
import time { Date }
import ./index/band { Band, Grid, in_strip, strip_size }
import ./index/bookmark { Bookmark, Pair, pair_of, pairs_differ, spellings_differ }
import ./index/calendar { Stretch, date_of, number_of }
import ./index/comb { Comb }
import ./index/days { Days, Phase, week }
import ./index/feed { Entry, Extent, Feed }
import ./index/grid { Cell, Coordinate, Key, Span, cell_in, code_in, key_of, max_span }
import ./index/layout { LargeBand, Layout, layout_of }
import ./index/prices { Natural, PriceList, is_rising }
import ./index/ranking { are_among, has_more_than, no_price, rank }
import ./index/region { Interval, Region }
import ./index/sheet {
  Sheet, ShortKey, cell_of, column_of, keys_keep_order, max_columns, max_rows, row_of,
}
import ./index/sieve { Sieve }
import ./index/walk { Walk }

// An amount in the currency's smallest unit, such as cents.
pub type Price = Int where it >= 0

// The return date minus the departure date, so a day trip has 0 nights.
pub type Nights = Int where it >= 0

// Lengths of stay, including both ends. It allows none if `longest` is less than `shortest`.
pub data Stay { shortest: Nights = 0, longest: Nights = Int.max_value() }

// What a pair of dates costs. A price of none means that it's sold out.
pub data Fare { departs: Date, returns: Date, price: Price? }

// Dates, including both ends. It allows none if `last` is before `first`.
pub data Window {
  first: Date = Date { year: 0, month: 1, day: 1 },
  last: Date = Date { year: 9999, month: 12, day: 31 },
}

// Its number is what `Date.weekday` returns.
pub table Weekday | number: Int {
  monday          | 1
  tuesday         | 2
  wednesday       | 3
  thursday        | 4
  friday          | 5
  saturday        | 6
  sunday          | 7
}

// What a traveler will accept. Whatever is left out is unlimited.
pub data Query {
  departs: Window = Window {},
  returns: Window = Window {},
  stay: Stay = Stay {},
  departs_on: Weekday? = none,
  returns_on: Weekday? = none,
}

pub data Trip { departs: Date, returns: Date, price: Price }

// The bookmark is for the next page, and goes in a link as it is.
pub data Page { trips: List<Trip>, bookmark: Text }

pub data InvalidBookmark {}

InvalidBookmark is Shown {
  fn text(self) -> Text { "the text isn't a bookmark, or has been cut short" }
}

// An error about a span has both ends of what would be on sale, since either may be the mistake.
pub type RouteError =
  | conflicting_fares(Date, Date)
  | too_many_departures(Window)
  | too_many_stays(Stay)

RouteError is Shown {
  fn text(self) -> Text {
    match self {
      :conflicting_fares(departs, returns) => "the fares for {departs} to {returns} disagree"
      :too_many_departures(Window { first, last }) => {
        days = time.days_between(first, last) + 1
        "the departures span {days} days, from {first} to {last}, and the limit is {max_span}"
      }
      :too_many_stays(Stay { shortest, longest }) => {
        lengths = i128(longest) - shortest + 1
        ends = "from {shortest} to {longest} nights"
        "the stays span {lengths} lengths, {ends}, and the limit is {max_span}"
      }
    }
  }
}

// One route's prices. Row 0 of its band is `first_day`, and column 0 is `shortest_stay`.
pub type Route {
  first_day: i32,
  shortest_stay: i32,
  rows: u16,
  columns: u16,
  layout: Layout,
  prices: PriceList,
  pub readonly permitted: Stay,
}
  claim @shortest_stay >= 0 and @rows == @layout.band().rows and @columns == @layout.band().columns
  claim @prices.size == @layout.band().sold_out and @layout.is_valid()
  claim has_real_dates(@layout.band(), @first_day, @shortest_stay)

// Keeps the fares whose stay is permitted, which may come in any order. Dates that have no fare are
// sold out. It fails if two fares that it would keep have the same dates and different prices.
pub fn Route.new(fares: [Fare], permitted: Stay = Stay {}) -> Route fails RouteError {
  claim never panics
  claim terminates

  // It sells each permitted fare at its price, and nothing else.
  claim if succeeds {
    every trip: Trip {
      result.sells(trip) == fares.any(fare => permitted.allows(fare) and fare.is_for(trip))
    }
  }

  // Nobody can book dates that the feed says are sold out, or pay another price than it gave.
  claim if succeeds {
    every fare in fares {
      if permitted.allows(fare) { result.agrees_with(fare) }
    }
  }

  claim if succeeds { result.permitted == permitted }
  claim if fails error { error.is_true_of(fares, permitted) }

  // No fare that would be on sale lies beyond the ends that an error names.
  claim if fails error {
    every fare in fares {
      if permitted.allows(fare) and fare.price is not none { error.encloses(fare) }
    }
  }

  feed = permitted_fares(fares, permitted)
  route = Route.of(feed, permitted)
  proof route_has_fares(fares, permitted, feed, route)
  route
}

// Indexes a feed whose stays are all permitted.
fn Route.of(feed: Feed, permitted: Stay) -> Route fails RouteError {
  proved require is_real(feed)
  claim if succeeds { result.is_of(feed) and result.permitted == permitted }
  claim if fails error { error.is_fault_in(feed) and error.encloses_feed(feed) }

  (days, stays) = feed.extents()
  rows = Span.of(days.size) else fail :too_many_departures(Window {
    first: date_of(days.least),
    last: date_of(days.greatest()),
  })

  columns = Span.of(stays.size)
    else fail :too_many_stays(Stay { shortest: stays.least, longest: stays.greatest() })

  (prices, band) = encode(feed, days, stays) else {
    at = feed.first_conflict() else never
    day = Int(feed.days[at])
    fail :conflicting_fares(date_of(day), date_of(day + feed.nights[at]))
  }

  spec grid = Grid { first_day: days.least, shortest_stay: stays.least, rows, columns }
  proof dates_are_real(feed, band, grid, prices)
  Route {
    first_day: days.least,
    shortest_stay: stays.least,
    rows: u16(rows),
    columns: u16(columns),
    layout: layout_of(band),
    prices: PriceList.of(prices),
    permitted,
  }
}

// Takes a batch of changes, oldest first. Each fare replaces whatever the route has for its dates,
// unless its stay wasn't permitted when the route was built. Trips that leave before
// `first_departure` are dropped, including the batch's own.
//
// It fails, and changes nothing, if what would then be on sale spans too many days.
pub fn Route.apply(edit self, batch: [Fare], first_departure: Date? = none) fails RouteError {
  claim never panics
  claim terminates
  claim @permitted == old @permitted
  claim if succeeds {
    every trip: Trip {
      @sells(trip) == (old self).would_sell(batch, first_departure, trip)
    }
  }

  // Nobody can book dates that the batch ends by selling out, or pay an older price for them.
  claim if succeeds {
    every at in 0..batch.size {
      every trip: Trip {
        if @sells(trip) and @permitted.allows(batch[at]) and batch[at].has_dates_of(trip) {
          any later in at..batch.size { batch[later].is_for(trip) }
        }
      }
    }
  }

  claim if fails { identical(self, old self) }
  claim if fails error { error.is_true_after(self, batch, first_departure) }

  // No trip that would be on sale lies beyond the ends that an error names.
  claim if fails error {
    every trip: Trip {
      if @would_sell(batch, first_departure, trip) { error.encloses(trip.fare()) }
    }
  }

  first_day = number_of(first_departure else Window {}.first)
  changes = latest_prices(batch, @permitted)
  var feed = @unchanged_fares(changes, first_day)
  add_changes(changes, first_day, edit feed)
  proof changed_feed_is_right(self, batch, first_departure, changes, first_day, feed)
  route = Route.of(feed, @permitted)
  proof route_sells_feed(route, feed)
  self = route
}

// Two routes that sell the same trips give the same answers. So by the claims of `Route.new` and
// `Route.apply`, a changed route answers just as one built from the latest fares does.
pub proof fn same_trips_same_answers(a: Route, b: Route, query: Query, count: Size, after: Trip?) {
  require every trip: Trip { a.sells(trip) == b.sells(trip) }
  claim a.cheapest(query, count, after) == b.cheapest(query, count, after)
  claim every out: Date {
    every back: Date { a.price(out, back) == b.price(out, back) }
  } by {
    prices_agree(a, b, out, back, a.price(out, back), b.price(out, back))
  }

  page_is_unique(
    a,
    query,
    after,
    count,
    a.cheapest(query, count, after),
    b.cheapest(query, count, after),
  )
}

// New prices, by departure day and length of stay.
type Changes = Map<(i32, i32), Price?>

fn latest_prices(batch: [Fare], permitted: Stay) -> Changes {
  claim are_latest(result, batch, permitted)

  var changes = Changes()
  changes.reserve(batch.size)
  for at, fare in batch {
    invariant are_latest(changes, batch[..at], permitted)

    day = number_of(fare.departs)
    stay = number_of(fare.returns) - day
    if permitted.shortest <= stay <= permitted.longest {
      changes[(i32(day), i32(stay))] = fare.price
    }
  }

  changes
}

// Adds the trips that the changes put on sale, from `first_day` on.
fn add_changes(changes: Changes, first_day: Int, edit feed: Feed) {
  claim every entry: Entry {
    feed.has(entry) == ((old feed).has(entry) or is_added(changes, first_day, entry))
  }

  for (day, nights), change in changes {
    invariant every entry: Entry {
      feed.has(entry)
        == ((old feed).has(entry)
          or is_added(changes, first_day, entry) and not _rest.has((entry.day, entry.nights)))
    }

    if day >= first_day and change is some(price) { feed.add(Entry { day, nights, price }) }
  }
}

// Reads back the trips on sale that leave from `first_day` on, and whose dates have no change.
simd fn Route.unchanged_fares(self, changes: Changes, first_day: Int) -> Feed {
  claim every entry: Entry { result.has(entry) == @keeps(changes, first_day, entry) }

  // Looking up each trip in `changes` would take as long as building the route.
  changed_strips = @strips_of(changes)
  var feed = Feed { days: [], nights: [], prices: [] }
  for tier in 0..Int(@rows).ceil_div(strip_size) {
    for column in 0..@columns {
      invariant every entry: Entry {
        feed.has(entry)
          == (@keeps(changes, first_day, entry) and @strip_for(entry) < (tier, Int(column)))
      }

      @add_strip(tier, column, changes, changed_strips, first_day, edit feed)
    }
  }

  feed
}

// Returns the tier and the column of each change, which may be off the band.
fn Route.strips_of(self, changes: Changes) -> Set<(Int, Int)> {
  claim @has_strips(result, changes)

  var strips = Set<(Int, Int)>()
  strips.reserve(changes.size)
  for (day, nights), _ in changes { strips.add(@strip_of(day, nights)) }
  strips
}

fn Route.strip_of(self, day: i32, nights: i32) -> (Int, Int) {
  ((Int(day) - @first_day).floor_div(strip_size), Int(nights) - @shortest_stay)
}

inline fn Route.add_strip(
  self,
  tier: Coordinate,
  column: Coordinate,
  changes: Changes,
  changed_strips: Set<(Int, Int)>,
  first_day: Int,
  edit feed: Feed,
) {
  proved require tier * strip_size < @rows, column < @columns, @has_strips(changed_strips, changes)
  claim every entry: Entry {
    feed.has(entry)
      == ((old feed).has(entry)
        or @keeps(changes, first_day, entry) and @strip_for(entry) == (tier, column))
  }

  top = tier * strip_size
  codes = @layout.strip_at(Cell { row: top, column })
  var on_sale = u64(masks.bitmask_x16(lane => codes[lane] < @prices.size))
  has_changes = on_sale != 0 and changed_strips.has((tier, column))
  spec var next = 0
  while on_sale != 0 {
    invariant 0 <= next <= 16 and every lane in 0..64 {
      has_bit(on_sale, lane) == (next <= lane < 16 and codes[lane] < @prices.size)
    }

    invariant has_changes == changed_strips.has((tier, column)) or on_sale == 0
    invariant every entry: Entry {
      feed.has(entry)
        == ((old feed).has(entry)
          or @keeps(changes, first_day, entry)
            and @strip_for(entry) == (tier, column)
            and entry.day < @first_day + top + next)
    }

    decreases 16 - next

    lane = masks.first_set_bit(on_sale)
    (day, nights) = (i32(@first_day + top + lane), i32(@shortest_stay + column))
    if day >= first_day and not (has_changes and changes.has((day, nights))) {
      feed.add(Entry { day, nights, price: @prices.get(codes[lane]) })
    }

    on_sale = masks.clear_first_set_bit(on_sale)
    spec next = lane + 1
  }
}

// Returns a feed's distinct prices and a band of their codes, or none if two fares disagree.
inline fn encode(feed: Feed, days: Extent, stays: Extent) -> (List<Natural>, Band)? {
  proved require days.size <= max_span, feed.has_extent(feed.days, days)
  proved require stays.size <= max_span, feed.has_extent(feed.nights, stays)
  proved require every price in feed.prices { price >= no_price }
  spec grid = Grid {
    first_day: days.least,
    shortest_stay: stays.least,
    rows: days.size,
    columns: stays.size,
  }

  claim if result is some((prices, band)) {
    is_rising(prices) and has_feed(band, grid, feed, prices)
  }

  claim if result is none { feed.has_conflict() }

  // If there are more prices than cells, two of them are for the same dates.
  (prices, ranks) = rank(feed.prices, limit: days.size * stays.size) else {
    proof if not feed.has_conflict() { prices_fit_cells(feed, grid) }
    return none
  }

  band = try Band.new(feed, ranks, prices.size, days.least, stays.least, days.size, stays.size)
  (prices, band)
}

// Returns none if the trip is sold out, or its stay isn't permitted.
pub fn Route.price(self, departs: Date, returns: Date) -> Price? {
  claim never panics
  claim @agrees_with(Fare { departs, returns, price: result })

  (row, column) = @place_of(departs, returns)
  @prices.get(try @code_at(row, column))
}

// Returns the `count` cheapest trips that fit the query, or all of them if there are fewer. They're
// in order of price, then of departure, then of return.
//
// To get the next page without keeping a Search, pass the last trip that was shown as `after`. The
// route needn't have that trip. But if prices may change in between, use `page`, since this can
// miss or repeat a trip that was repriced.
pub fn Route.cheapest(self, query: Query, count: Size, after: Trip? = none) -> List<Trip> {
  claim never panics
  claim terminates
  claim every trip in result { query.allows(trip) and @sells(trip) and follows(after, trip) }
  claim result.size <= count and is_in_order(result)

  // A trip is only left off a page that's full of better ones.
  claim every trip: Trip {
    if query.allows(trip) and @sells(trip) and follows(after, trip) and not result.has(trip) {
      result.size == count and every shown in result { comes_before(shown, trip) }
    }
  }

  var search = @search(query, after)
  search.more(count)
}

// A traveler who asks for more sees just what one longer page would have shown.
pub proof fn pages_join(route: Route, query: Query, after: Trip?, count: Size, more: Size) {
  spec first = route.cheapest(query, count, after)
  spec second = route.cheapest(query, more, first.last() else after)

  require count + more <= 1 << 56

  claim first + second == route.cheapest(query, count + more, after)

  joined_is_page(route, query, after, count, more, first, second)
  page_is_unique(
    route,
    query,
    after,
    count + more,
    first + second,
    route.cheapest(query, count + more, after),
  )
}

// Naming days of the week only takes away the trips on other days. A page is the start of all the
// rest, in the order that they have when no day is named.
pub proof fn days_only_take_away(route: Route, query: Query, count: Size, after: Trip?) {
  spec any_day = Query { ..query, departs_on: none, returns_on: none }
  spec all = route.cheapest(any_day, 1 << 56, after)
  spec rest = all.filter(trip => query.has_days_of(trip))

  claim route.cheapest(query, count, after) == rest[..min(count, rest.size)]

  prove is_in_order(rest)
  prove every trip: Trip { rest.has(trip) == route.matches(query, after, trip) }
  page_is_unique(
    route,
    query,
    after,
    count,
    route.cheapest(query, count, after),
    rest[..min(count, rest.size)],
  )
}

// Returns the `count` cheapest trips that fit the query, leaving out the dates of every trip on the
// pages that led to `bookmark`. Pass none for the first page. The query and the route's prices may
// differ from one page to the next.
pub fn Route.page(self, query: Query, count: Size, bookmark: Str? = none) -> Page
    fails InvalidBookmark {
  claim never panics
  claim terminates
  claim fails == (bookmark is some(text) and not is_bookmark(text))
  claim if succeeds { result.trips.size <= count and is_in_order(result.trips) }

  // No dates are shown twice.
  claim if succeeds {
    every trip in result.trips {
      query.allows(trip) and @sells(trip) and not was_shown(bookmark, trip)
    }
  }

  claim if succeeds {
    every at, trip in result.trips {
      every earlier in 0..at { not have_same_dates(result.trips[earlier], trip) }
    }
  }

  // An unseen trip is only left off a page that's full of better ones.
  claim if succeeds {
    every trip: Trip {
      if query.allows(trip)
          and @sells(trip)
          and not was_shown(bookmark, trip)
          and not result.trips.has(trip) {
        result.trips.size == count and every better in result.trips { comes_before(better, trip) }
      }
    }
  }

  // The new bookmark has the old one's dates and this page's, and no others.
  claim if succeeds {
    is_bookmark(result.bookmark) and every trip: Trip {
      has_shown(result.bookmark, trip)
        == (was_shown(bookmark, trip) or any other in result.trips { have_same_dates(other, trip) })
    }
  }

  claim if succeeds { codec.is_alphanumeric_or(result.bookmark, "-_") }

  var shown = Bookmark.new()
  if bookmark is some(text) { shown = Bookmark.parse(text) else fail InvalidBookmark {} }

  prove every trip: Trip { was_shown(bookmark, trip) == shown.pairs.has(trip.pair()) } by {
    if bookmark is some(text) { text_has_pairs(text, shown) }
  }

  trips = @cheapest_unseen(query, count, shown)
  shown.add(trips.map(trip => trip.pair()))
  proof text_has_pairs(shown.spelling(), shown)
  Page { trips, bookmark: shown.text() }
}

fn Route.cheapest_unseen(self, query: Query, count: Size, shown: Bookmark) -> List<Trip> {
  claim result.size <= count and is_in_order(result)
  claim every trip in result { @is_unseen(query, shown, trip) }
  claim every trip: Trip {
    if @is_unseen(query, shown, trip) and not result.has(trip) {
      result.size == count and every better in result { comes_before(better, trip) }
    }
  }

  // Each pair that was shown rules out one trip at most. A count of 2^56 already means all of them.
  var trips = @cheapest(query, min(count + shown.pairs.size, 1 << 56))
  spec best = trips
  proof few_were_shown(self, trips, shown)
  trips.retain(trip => not shown.has(trip.pair()))
  prove trips == best.filter(trip => not shown.pairs.has(trip.pair()))
  prove trips.size >= best.size - shown.pairs.size and best.size < 1 << 56
  prove is_in_order(trips)
  prove every trip: Trip {
    if @is_unseen(query, shown, trip) and not trips.has(trip) {
      trips.size >= count and every better in trips { comes_before(better, trip) }
    }
  }

  trips.truncate(count)
  trips
}

inline fn Trip.pair(self) -> Pair { pair_of(@departs, @returns) }

// Starts a search that gives the same trips as `cheapest`, for as long as it's asked for more.
pub fn Route.search(self, query: Query, after: Trip? = none) -> Search {
  from self
  claim never panics
  claim terminates
  claim every trip: Trip {
    result.has_left(trip) == (query.allows(trip) and @sells(trip) and follows(after, trip))
  }

  region = @region_for(query) else return Search { route: self, cursor: :empty }
  if @days_for(query) is some(days) { return @search_days(region, days, after) }
  if @layout is :small(sheet) { Sieve.prefetch(sheet, region) }
  if after is none { @prices.prefetch() }

  floor = if after is some(trip) { @floor_after(trip) } else { 0 }
  cursor: Cursor = match @layout {
    :small(sheet) => :sieve(sheet, Sieve.start(sheet, region, floor))
    :large(large) => :walk(large, Walk.start(large.band, large.minima, region, floor))
  }

  search = Search { route: self, cursor }
  prove every trip: Trip {
    search.has_left(trip)
      == (@sells(trip) and region.has(@cell_for(trip)) and @key_for(trip) >= floor)
  } by {
    if @sells(trip) and @layout is :small(sheet) { short_keys_order_trips(self, sheet, trip, trip) }
  }

  search
}

fn Route.search_days(self, region: Region, days: Days, after: Trip?) -> Search {
  from self
  proved require region.bottom < @rows, region.right < @columns
  claim every trip: Trip {
    result.has_left(trip)
      == (@sells(trip)
        and region.has(@cell_for(trip))
        and days.has(@cell_for(trip))
        and follows(after, trip))
  }

  floor = if after is some(trip) { @floor_after(trip) } else { 0 }
  Search { route: self, cursor: :comb(Comb.start(@layout, region, days, floor)) }
}

// The bytes that the route's lists hold.
pub fn Route.byte_size(self) -> Int {
  @prices.byte_size() + match @layout {
    :small(sheet) => sheet.byte_size()
    :large(large) => large.band.byte_size() + large.minima.byte_size()
  }
}

// It borrows its route.
pub type Search { route: read Route, cursor: Cursor }
  claim @cursor.is_for(@route)

// It's empty if none of the route's dates fit the windows and the stay. Otherwise it's a comb if
// the query names a day of the week.
type Cursor = empty | sieve(read Sheet, Sieve) | walk(read LargeBand, Walk) | comb(Comb)

pub Search is Iterator {
  fn next(edit self) -> Trip? {
    claim never panics
    claim terminates
    claim if result is some(trip) {
      @has_given(old self, [trip])
    } else {
      (old self).is_done() and @is_done()
    }

    match edit @cursor {
      :empty => none
      :sieve(sheet, sieve) => {
        key = try sieve.next(sheet)
        trip = @route.trip_in(sheet, key)
        proof sieve_step(old self, self, [key], [trip])
        trip
      }
      :walk(large, walk) => {
        key = try walk.next(large.band, large.minima)
        trip = @route.trip_for(key)
        proof cell_step(old self, self, trip)
        trip
      }
      :comb(comb) => {
        key = try comb.next(@route.layout)
        trip = @route.trip_for(key)
        proof cell_step(old self, self, trip)
        trip
      }
    }
  }
}

// Returns the next `count` trips. If it returns fewer, there are no more.
pub simd fn Search.more(edit self, count: Size) -> List<Trip> {
  claim never panics
  claim terminates
  claim @has_given(old self, result)
  claim result.size == count or result.size < count and @is_done()

  var trips = List<Trip>()
  trips.reserve(min(count, 32))  // The count may be far more than there are trips.
  while trips.size < count {
    // The page so far is the start of what was left.
    invariant trips.size <= count and @has_given(old self, trips)
    decreases count - trips.size

    size = trips.size
    @add_few(count - size, edit trips)
    if trips.size == size { break }
  }

  trips
}

// Adds some of the next `wanted` trips, and none only if there are no more.
inline fn Search.add_few(edit self, wanted: Size, edit trips: List<Trip>) {
  spec size = old trips.size

  require wanted > 0
  claim size <= trips.size <= size + wanted and trips[..size] == old trips
  claim @has_given(old self, trips[size..]) and (trips.size > size or @is_done())

  if edit @cursor is :sieve(sheet, sieve) {
    (start, end) = sieve.next_few(sheet, wanted)
    keys = sieve.batch[start..end]
    spec given = keys
    if keys.last() is some(last) {
      proof keys_keep_order(sheet, last, last)
      @route.prices.prefetch_after(sheet.code_of(last))  // They're for the next page.
      @route.add_trips(sheet, keys, edit trips)
    }

    proof sieve_step(old self, self, given, trips[size..])
  } else if @next() is some(trip) {
    trips.push(trip)
  }
}

fn Route.region_for(self, query: Query) -> Region? {
  claim if result is some(region) { region.bottom < @rows and region.right < @columns }
  claim every trip: Trip {
    if @sells(trip) {
      query.has_room_for(trip) == (result is some(region) and region.has(@cell_for(trip)))
    }
  } by {
    if @sells(trip) { sold_trip_has_cell(self, trip) }
  }

  Region.of(
    @rows,
    @columns,
    query.departs.days_since(@first_day),
    Interval {
      low: query.stay.shortest - @shortest_stay,
      high: query.stay.longest - @shortest_stay,
    },
    query.returns.days_since(Int(@first_day) + @shortest_stay),
  )
}

// Returns none if the query names no day of the week.
inline fn Route.days_for(self, query: Query) -> Days? {
  claim every trip: Trip {
    if @sells(trip) {
      query.has_days_of(trip) == if result is some(days) { days.has(@cell_for(trip)) } else { true }
    }
  }

  Days.of(
    query.departs_on.map(day => day.days_since(@first_day)),
    query.returns_on.map(day => day.days_since(Int(@first_day) + @shortest_stay)),
  )
}

// Returns a key that divides the cells that come after a trip from those that don't. The route
// needn't have the trip's price, and its dates may be off the band.
fn Route.floor_after(self, trip: Trip) -> Key {
  spec floor = cell_in(result)

  claim (code_in(result), floor.row, floor.column) <= (Int(@prices.size), 0, 0)
  claim (floor.row, floor.column) <= (Int(@rows), 0) and floor.column <= @columns
  claim every other: Trip {
    if @sells(other) { (@key_for(other) >= result) == comes_before(trip, other) }
  } by {
    if @sells(other) {
      sold_trip_has_cell(self, other)
      numbers_order_trips(trip, other)
    }
  }

  (row, column) = @place_of(trip.departs, trip.returns)

  // The trip is usually the route's own, which saves a search for its price.
  if @code_at(row, column) is some(own) and @prices.get(own) == trip.price {
    return key_of(own, Cell { row, column: column + 1 })
  }

  code = @prices.count_below(trip.price)
  has_price = code < @prices.size and @prices.get(code) == trip.price
  if not has_price or row < 0 { return key_of(code, Cell { row: 0, column: 0 }) }
  if row >= @rows { return key_of(code, Cell { row: @rows, column: 0 }) }
  key_of(code, Cell { row, column: (column + 1).clamp(0, @columns) })
}

// Returns none if the cell is sold out, or lies off the band.
fn Route.code_at(self, row: Int, column: Int) -> u32? {
  claim if result is some(code) { code < @prices.size }
  claim result == @code_for(row, column)

  if not (0 <= row < @rows and 0 <= column < @columns) { return none }
  code = @layout.code_at(Cell { row, column })
  if code == @prices.size { none } else { code }
}

// Returns a row and a column, which may be off the band.
fn Route.place_of(self, departs: Date, returns: Date) -> (Int, Int) {
  day = number_of(departs)
  (day - @first_day, number_of(returns) - day - @shortest_stay)
}

// It's `trip_in` for each key, but finds the route's place in the calendar only once.
inline fn Route.add_trips(self, sheet: Sheet, keys: [ShortKey], edit trips: List<Trip>) {
  spec size = old trips.size

  proved require @has_sheet(sheet), every key in keys { is_on_sale(sheet, key) }
  claim trips.size == size + keys.size and trips[..size] == old trips
  claim every at in 0..keys.size { @has_short_key(sheet, trips[size + at], keys[at]) }

  if Stretch.from(@first_day) is some(departures)
      and Stretch.from(Int(@first_day) + @shortest_stay) is some(returns) {
    for at, key in keys {
      invariant trips.size == size + at and trips[..size] == old trips

      proof keys_keep_order(sheet, key, key)
      trip = Trip {
        departs: departures.date(row_of(key)),
        returns: returns.date(row_of(key) + column_of(key)),
        price: @prices.get(sheet.code_of(key)),
      }

      proof cell_has_trip(self, cell_of(key), trip)
      trips.push(trip)
    }
  } else {
    for key in keys { trips.push(@trip_in(sheet, key)) }
  }
}

fn Route.trip_in(self, sheet: Sheet, key: ShortKey) -> Trip {
  proved require @has_sheet(sheet), is_on_sale(sheet, key)
  claim @has_short_key(sheet, result, key)

  @trip_at(cell_of(key), sheet.code_of(key))
}

fn Route.trip_for(self, key: Key) -> Trip {
  proved require key == @layout.band().key(cell_in(key)), code_in(key) < @prices.size
  claim @sells(result) and @cell_for(result) == cell_in(key)

  @trip_at(cell_in(key), u32(code_in(key)))
}

inline fn Route.trip_at(self, cell: Cell, code: u32) -> Trip {
  proved require code == @layout.band().code(cell), code < @prices.size
  claim @sells(result) and @cell_for(result) == cell

  day = @first_day + cell.row
  Trip {
    departs: date_of(day),
    returns: date_of(day + @shortest_stay + cell.column),
    price: @prices.get(code),
  }
}

fn Window.days_since(self, day: Int) -> Interval {
  require -(1 << 32) <= day <= 1 << 32

  Interval { low: number_of(@first) - day, high: number_of(@last) - day }
}

// Counts the days from a day number to the next that's this day of the week, which may be itself.
fn Weekday.days_since(self, day: Int) -> Phase {
  require -(1 << 32) <= day <= 1 << 32
  claim every date: Date {
    (date.weekday() == @number) == ((date.day_number() - day).floor_mod(7) == result)
  }

  (@number - Weekday.thursday.number - day).floor_mod(week)  // Day 0 was a Thursday.
}

simd fn permitted_fares(fares: [Fare], permitted: Stay) -> Feed {
  claim is_feed_of(result, fares, permitted)

  var days = List.filled(fares.size, i32(0)), nights = List.filled(fares.size, i32(0))
  var prices = List.filled(fares.size, 0), kept = 0
  for fare in fares {
    day = number_of(fare.departs)
    stay = number_of(fare.returns) - day
    if not (permitted.shortest <= stay <= permitted.longest) { continue }
    days[kept] = i32(day)
    nights[kept] = i32(stay)
    prices[kept] = fare.price else no_price
    kept += 1
  }

  days.truncate(kept)
  nights.truncate(kept)
  prices.truncate(kept)
  Feed { days, nights, prices }
}

pub spec fn Query.allows(self, trip: Trip) -> Bool { @has_room_for(trip) and @has_days_of(trip) }

// Whether a trip leaves and comes back on the days of the week that are named, if any are.
pub spec fn Query.has_days_of(self, trip: Trip) -> Bool {
  (if @departs_on is some(day) { trip.departs.weekday() == day.number } else { true })
    and if @returns_on is some(day) { trip.returns.weekday() == day.number } else { true }
}

// Whether a trip fits both windows and the length of stay.
pub spec fn Query.has_room_for(self, trip: Trip) -> Bool {
  @departs.first.day_number() <= trip.departs.day_number() <= @departs.last.day_number()
    and @returns.first.day_number() <= trip.returns.day_number() <= @returns.last.day_number()
    and @stay.shortest <= time.days_between(trip.departs, trip.returns) <= @stay.longest
}

pub spec fn Stay.allows(self, fare: Fare) -> Bool { @shortest <= fare.nights() <= @longest }

pub spec fn Fare.nights(self) -> Int { time.days_between(@departs, @returns) }

pub spec fn Fare.is_for(self, trip: Trip) -> Bool {
  @departs == trip.departs and @returns == trip.returns and @price == trip.price
}

pub spec fn Fare.has_dates_of(self, trip: Trip) -> Bool {
  @departs == trip.departs and @returns == trip.returns
}

// Whether a trip is on sale after a batch.
pub spec fn Route.would_sell(self, batch: [Fare], first_departure: Date?, trip: Trip) -> Bool {
  if first_departure is some(first) and trip.departs < first { return false }
  fare = last_change(batch, @permitted, trip) else return @sells(trip)
  fare.price == trip.price
}

// A batch's last fare for a trip's dates, if that stay is permitted.
pub spec fn last_change(batch: [Fare], permitted: Stay, trip: Trip) -> Fare? {
  claim every at in 0..batch.size {
    if permitted.allows(batch[at]) and batch[at].has_dates_of(trip) {
      result is some(fare)
        and fare.has_dates_of(trip)
        and any later in at..batch.size { batch[later] == fare }
    }
  }

  last = batch.last() else return none
  if permitted.allows(last) and last.has_dates_of(trip) { return last }
  last_change(batch[..batch.size - 1], permitted, trip)
}

// Whether an error's ends are too far apart, and are those of trips that a batch would leave on
// sale.
pub spec fn RouteError.is_true_after(
  self,
  route: Route,
  batch: [Fare],
  first_departure: Date?,
) -> Bool {
  self is not :conflicting_fares(_, _) and any a: Trip {
    any b: Trip {
      route.would_sell(batch, first_departure, a)
        and route.would_sell(batch, first_departure, b)
        and @is_shown_by(a.fare(), b.fare())
    }
  }
}

spec fn Trip.fare(self) -> Fare { Fare { departs: @departs, returns: @returns, price: @price } }

// Whether the permitted fares really have the fault that an error names.
pub spec fn RouteError.is_true_of(self, fares: [Fare], permitted: Stay) -> Bool {
  any a in fares {
    any b in fares {
      permitted.allows(a) and permitted.allows(b) and @is_shown_by(a, b)
    }
  }
}

spec fn RouteError.is_shown_by(self, a: Fare, b: Fare) -> Bool {
  are_on_sale = a.price is not none and b.price is not none
  match self {
    :conflicting_fares(out, back) => a.departs == out
      and b.departs == out
      and a.returns == back
      and b.returns == back
      and a.price != b.price
    :too_many_departures(ends) => are_on_sale
      and (ends.first, ends.last) == (a.departs, b.departs)
      and time.days_between(a.departs, b.departs) + 1 > 16_000
    :too_many_stays(ends) => are_on_sale
      and (ends.shortest, ends.longest) == (a.nights(), b.nights())
      and b.nights() - a.nights() + 1 > 16_000
  }
}

// Whether a fare is within the two ends that an error names, if it names any.
pub spec fn RouteError.encloses(self, fare: Fare) -> Bool {
  match self {
    :conflicting_fares(_, _) => true
    :too_many_departures(ends) => ends.first <= fare.departs <= ends.last
    :too_many_stays(ends) => ends.shortest <= fare.nights() <= ends.longest
  }
}

// Whether a route has this price for these dates. The claims of `Route.new` say when that is.
pub spec fn Route.agrees_with(self, fare: Fare) -> Bool {
  code = @code_for(fare.departs.day_number() - @first_day, fare.nights() - @shortest_stay)
    else return fare.price is none
  fare.price == @prices.prices[code]
}

pub spec fn Route.sells(self, trip: Trip) -> Bool {
  opaque
  @agrees_with(Fare { departs: trip.departs, returns: trip.returns, price: trip.price })
}

pub spec fn comes_before(a: Trip, b: Trip) -> Bool {
  opaque
  (a.price, a.departs, a.returns) < (b.price, b.departs, b.returns)
}

pub spec fn follows(after: Trip?, trip: Trip) -> Bool {
  if after is some(last) { comes_before(last, trip) } else { true }
}

pub spec fn is_in_order(trips: [Trip]) -> Bool {
  every at in 0..trips.size {
    every earlier in 0..at { comes_before(trips[earlier], trips[at]) }
  }
}

// Whether a text is what some page could give as its bookmark.
pub spec fn is_bookmark(text: [u8]) -> Bool {
  any bookmark: Bookmark { text == bookmark.spelling() }
}

// Whether a bookmark has a trip's dates. The claims of `Route.page` say when that is.
pub spec fn has_shown(text: [u8], trip: Trip) -> Bool {
  opaque
  any bookmark: Bookmark {
    text == bookmark.spelling() and bookmark.pairs.has(trip.pair())
  }
}

pub spec fn was_shown(bookmark: Str?, trip: Trip) -> Bool {
  bookmark is some(text) and has_shown(text, trip)
}

pub spec fn have_same_dates(a: Trip, b: Trip) -> Bool {
  a.departs == b.departs and a.returns == b.returns
}

// Whether a search has yet to give a trip. The claim of `Route.search` says which those are at
// first.
pub spec fn Search.has_left(self, trip: Trip) -> Bool {
  opaque
  @route.sells(trip) and match @cursor {
    :empty => false
    :sieve(sheet, sieve) => sieve.has_left(sheet, @route.short_key_for(sheet, trip))
    :walk(large, walk) => walk.has_left(large.band, @route.cell_for(trip))
    :comb(comb) => comb.has_left(@route.layout.band(), @route.cell_for(trip))
  }
}

pub spec fn Search.is_done(self) -> Bool {
  every trip: Trip { not @has_left(trip) }
}

// Whether `trips` are the best that were left before, in order, and just the others are left now.
pub spec fn Search.has_given(self, before: Search, trips: [Trip]) -> Bool {
  is_in_order(trips)
    and (every trip in trips { before.has_left(trip) })
    and (every trip: Trip {
      @has_left(trip) == (before.has_left(trip) and not trips.has(trip))
    })
    and every trip: Trip {
      if @has_left(trip) {
        every shown in trips { comes_before(shown, trip) }
      }
    }
}
