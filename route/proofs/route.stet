// Ties the index's cells and keys to fares and trips.

part of fares

spec fn is_day(number: Int) -> Bool { -719_528 <= number <= 2_932_896 }

// Whether each cell on sale is on the band, and within the calendar.
spec fn has_real_dates(band: Band, first_day: Int, shortest_stay: Int) -> Bool {
  every cell: Cell {
    if band.code(cell) < band.sold_out {
      band.has(cell)
        and is_day(first_day + cell.row)
        and is_day(first_day + cell.row + shortest_stay + cell.column)
    }
  }
}

spec fn Route.code_for(self, row: Int, column: Int) -> u32? {
  if not (0 <= row < @rows and 0 <= column < @columns) { return none }
  code = @layout.band().code(Cell { row, column })
  if code < @prices.size { u32(code) } else { none }
}

spec fn Route.grid(self) -> Grid {
  Grid { first_day: @first_day, shortest_stay: @shortest_stay, rows: @rows, columns: @columns }
}

// The cell of a trip that the route sells.
spec fn Route.cell_for(self, trip: Trip) -> Cell {
  opaque
  day = trip.departs.day_number()
  @grid().cell_at(day, trip.returns.day_number() - day) else Cell { row: 0, column: 0 }
}

spec fn Route.key_for(self, trip: Trip) -> Key { @layout.band().key(@cell_for(trip)) }

spec fn Route.is_trip_at(self, cell: Cell, trip: Trip) -> Bool {
  code = @layout.band().code(cell)
  code < @prices.size
    and trip.price == @prices.prices[code]
    and trip.departs.day_number() == @first_day + cell.row
    and trip.returns.day_number() == @first_day + cell.row + @shortest_stay + cell.column
}

proof fn sold_trip_has_cell(route: Route, trip: Trip) {
  require route.sells(trip)
  claim route.layout.band().has(route.cell_for(trip))
    and route.is_trip_at(route.cell_for(trip), trip)
}

proof fn cell_has_trip(route: Route, cell: Cell, trip: Trip) {
  require route.is_trip_at(cell, trip)
  claim route.sells(trip) and route.cell_for(trip) == cell
}

proof fn numbers_order_trips(a: Trip, b: Trip) {
  spec first = (a.price, a.departs.day_number(), a.returns.day_number())
  spec second = (b.price, b.departs.day_number(), b.returns.day_number())

  claim comes_before(a, b) == (first < second) and (a == b) == (first == second)
}

proof fn keys_order_trips(route: Route, a: Trip, b: Trip) {
  require route.sells(a), route.sells(b)
  claim comes_before(a, b) == (route.key_for(a) < route.key_for(b))
  claim (a == b) == (route.key_for(a) == route.key_for(b))

  sold_trip_has_cell(route, a)
  sold_trip_has_cell(route, b)
}

spec fn Route.has_sheet(self, sheet: Sheet) -> Bool {
  @layout is :small(own) and identical(own, sheet)
}

spec fn is_on_sale(sheet: Sheet, key: ShortKey) -> Bool {
  key == sheet.key_at(row_of(key), column_of(key)) and key < sheet.sold_out_key()
}

spec fn Route.short_key_for(self, sheet: Sheet, trip: Trip) -> ShortKey {
  cell = @cell_for(trip)
  if cell.row < max_rows and cell.column < max_columns {
    sheet.key_at(cell.row, cell.column)
  } else {
    0
  }
}

spec fn Route.has_short_key(self, sheet: Sheet, trip: Trip, key: ShortKey) -> Bool {
  @sells(trip) and @short_key_for(sheet, trip) == key
}

proof fn short_keys_order_trips(route: Route, sheet: Sheet, a: Trip, b: Trip) {
  spec first = route.short_key_for(sheet, a)
  spec second = route.short_key_for(sheet, b)

  require route.has_sheet(sheet), route.sells(a), route.sells(b)

  claim is_on_sale(sheet, first) and cell_of(first) == route.cell_for(a)
  claim comes_before(a, b) == (first < second) and (a == b) == (first == second)

  sold_trip_has_cell(route, a)
  sold_trip_has_cell(route, b)
  keys_keep_order(sheet, first, second)
}

spec fn Cursor.is_for(self, route: Route) -> Bool {
  match self {
    :empty => true
    :sieve(sheet, sieve) => route.has_sheet(sheet) and sieve.is_for(sheet)
    :walk(large, walk) => route.layout is :large(own)
      and identical(own.band, large.band)
      and walk.is_for(large.band, large.minima)
    :comb(comb) => comb.is_for(route.layout)
  }
}

proof fn sieve_step(before: Search, after: Search, keys: [ShortKey], trips: [Trip]) {
  spec route = before.route

  require identical(after.route, route), trips.size == keys.size
  require before.cursor is :sieve(sheet, earlier)
    and after.cursor is :sieve(same, later)
    and identical(same, sheet)
    and later.has_given(earlier, sheet, keys)
    and every at in 0..keys.size { route.has_short_key(sheet, trips[at], keys[at]) }

  claim after.has_given(before, trips) and (trips.size > 0 or after.is_done())

  if before.cursor is :sieve(sheet, earlier) and after.cursor is :sieve(_, later) {
    prove every trip: Trip {
      key = route.short_key_for(sheet, trip)
      before.has_left(trip) == (route.sells(trip) and earlier.has_left(sheet, key))
        and after.has_left(trip) == (route.sells(trip) and later.has_left(sheet, key))
    }

    prove every trip: Trip {
      every at in 0..keys.size {
        key = route.short_key_for(sheet, trip)
        if route.sells(trip) {
          comes_before(trips[at], trip) == (keys[at] < key)
            and (trips[at] == trip) == (keys[at] == key)
        }
      }
    } by {
      if route.sells(trip) { short_keys_order_trips(route, sheet, trips[at], trip) }
    }
  }
}

// Whether a walk or a comb has yet to give a cell.
spec fn Cursor.has_cell(self, band: Band, cell: Cell) -> Bool {
  self is :walk(_, walk) and walk.has_left(band, cell)
    or self is :comb(comb) and comb.has_left(band, cell)
}

proof fn cell_step(before: Search, after: Search, given: Trip) {
  spec route = before.route
  spec band = route.layout.band()

  require identical(after.route, route), route.sells(given)
  require after.cursor is :walk(_, _) | :comb(_)
  require before.cursor.has_cell(band, route.cell_for(given))
    and (every cell: Cell {
      if before.cursor.has_cell(band, cell) { route.key_for(given) <= band.key(cell) }
    })
    and every cell: Cell {
      after.cursor.has_cell(band, cell)
        == (before.cursor.has_cell(band, cell) and route.key_for(given) != band.key(cell))
    }

  claim after.has_given(before, [given])

  prove every trip: Trip {
    after.has_left(trip) == (before.has_left(trip) and trip != given)
      and (not after.has_left(trip) or comes_before(given, trip))
  } by {
    if route.sells(trip) { keys_order_trips(route, given, trip) }
  }
}

spec fn Route.matches(self, query: Query, after: Trip?, trip: Trip) -> Bool {
  query.allows(trip) and @sells(trip) and follows(after, trip)
}

// What `Route.cheapest` claims of its result.
spec fn Route.has_page(self, query: Query, after: Trip?, count: Int, page: [Trip]) -> Bool {
  page.size <= count
    and is_in_order(page)
    and (every trip in page { @matches(query, after, trip) })
    and every trip: Trip {
      if @matches(query, after, trip) and not page.has(trip) {
        page.size == count and every shown in page { comes_before(shown, trip) }
      }
    }
}

proof fn trips_are_ordered(a: Trip, b: Trip, c: Trip) {
  about comes_before(a, b), comes_before(b, c)
  claim if comes_before(a, b) and comes_before(b, c) { comes_before(a, c) and a != c }
}

proof fn joined_is_page(
  route: Route,
  query: Query,
  after: Trip?,
  count: Size,
  more: Size,
  first: [Trip],
  second: [Trip],
) {
  require route.has_page(query, after, count, first),
    route.has_page(query, first.last() else after, more, second)
  claim route.has_page(query, after, count + more, first + second)

  // The second page comes after the first one's last trip, and so after all of its trips.
  prove every later in second {
    follows(after, later) and every shown in first { comes_before(shown, later) }
  }
}

proof fn page_is_unique(
  route: Route,
  query: Query,
  after: Trip?,
  count: Int,
  a: [Trip],
  b: [Trip],
) {
  require route.has_page(query, after, count, a), route.has_page(query, after, count, b)
  claim a == b

  prove every at in 0..min(a.size, b.size) + 1 { a[..at] == b[..at] } by {
    if at > 0 { next_is_same(route, query, after, count, a, b, at - 1) }
  }

  next_is_same(route, query, after, count, a, b, min(a.size, b.size))
}

// Two pages that agree so far have the same trip next, or both end.
proof fn next_is_same(
  route: Route,
  query: Query,
  after: Trip?,
  count: Int,
  a: [Trip],
  b: [Trip],
  at: Int,
) {
  require route.has_page(query, after, count, a), route.has_page(query, after, count, b)
  require 0 <= at <= min(a.size, b.size), a[..at] == b[..at]
  claim a.get(at) == b.get(at)

  prove every earlier in 0..at { a[earlier] == b[earlier] }

  if at < a.size {
    prove at < b.size and (a[at] == b[at] or comes_before(b[at], a[at]))
  }
}

spec fn Fare.has_numbers(self, day: Int, nights: Int, price: Int) -> Bool {
  @departs.day_number() == day
    and @returns.day_number() == day + nights
    and (@price else no_price) == price
}

spec fn has_row(feed: Feed, row: Int, fare: Fare) -> Bool {
  0 <= row < feed.prices.size
    and fare.has_numbers(feed.days[row], feed.nights[row], feed.prices[row])
}

// Whether a feed has the permitted fares, and no others.
spec fn is_feed_of(feed: Feed, fares: [Fare], permitted: Stay) -> Bool {
  (every row in 0..feed.prices.size {
    any fare in fares { permitted.allows(fare) and has_row(feed, row, fare) }
  })
    and every fare in fares {
      if permitted.allows(fare) {
        any row in 0..feed.prices.size { has_row(feed, row, fare) }
      }
    }
}

// Whether a departure and a stay could be a trip's.
spec fn are_real(day: Int, nights: Int) -> Bool {
  nights >= 0 and is_day(day) and is_day(day + nights)
}

spec fn is_real(feed: Feed) -> Bool {
  every row in 0..feed.prices.size {
    feed.prices[row] >= no_price and are_real(feed.days[row], feed.nights[row])
  }
}

// It's `is_true_of`, for a feed.
spec fn RouteError.is_fault_in(self, feed: Feed) -> Bool {
  any a in 0..feed.prices.size {
    any b in 0..feed.prices.size { @is_fault_of(feed.entry(a), feed.entry(b)) }
  }
}

spec fn RouteError.is_fault_of(self, a: Entry, b: Entry) -> Bool {
  are_on_sale = a.price != no_price and b.price != no_price
  match self {
    :conflicting_fares(out, back) => a.day == out.day_number()
      and a.day + a.nights == back.day_number()
      and (b.day, b.nights) == (a.day, a.nights)
      and a.price != b.price
    :too_many_departures(ends) => are_on_sale
      and ends.first.day_number() == a.day
      and ends.last.day_number() == b.day
      and b.day - a.day + 1 > max_span
    :too_many_stays(ends) => are_on_sale
      and ends.shortest == a.nights
      and ends.longest == b.nights
      and b.nights - a.nights + 1 > max_span
  }
}

// It's `encloses`, for all of a feed's fares that are on sale.
spec fn RouteError.encloses_feed(self, feed: Feed) -> Bool {
  every row in 0..feed.prices.size {
    feed.prices[row] == no_price or match self {
      :conflicting_fares(_, _) => true
      :too_many_departures(ends) =>
        ends.first.day_number() <= feed.days[row] <= ends.last.day_number()
      :too_many_stays(ends) => ends.shortest <= feed.nights[row] <= ends.longest
    }
  }
}

// Each price needs a cell of its own, unless two fares disagree.
proof fn prices_fit_cells(feed: Feed, grid: Grid) {
  require not feed.has_conflict()
  require every row in 0..feed.prices.size {
    feed.prices[row] < 0 or feed.cell_of(row, grid) is not none
  }

  claim not has_more_than(feed.prices, grid.rows * grid.columns)

  prove every distinct: List<Natural> {
    if are_among(distinct, feed.prices) { distinct.size <= grid.rows * grid.columns }
  } by {
    if are_among(distinct, feed.prices) {
      pigeonhole_in_range(
        distinct,
        price => cell_number(feed, grid, price),
        0,
        grid.rows * grid.columns,
      )
    }
  }
}

// Numbers the cells row by row, and returns that of the first fare with a price.
spec fn cell_number(feed: Feed, grid: Grid, price: Int) -> Int {
  cell = feed.cell_of(feed.prices.find(price) else 0, grid) else return 0
  cell.row * grid.columns + cell.column
}

// Whether a band has a code for each of a feed's prices, and has nothing else on sale.
spec fn has_feed(band: Band, grid: Grid, feed: Feed, prices: [Natural]) -> Bool {
  band.rows == grid.rows
    and band.columns == grid.columns
    and band.sold_out == prices.size
    and (every row in 0..feed.prices.size {
      if feed.cell_of(row, grid) is some(cell) {
        (prices.get(band.code(cell)) else no_price) == feed.prices[row]
      } else {
        feed.prices[row] == no_price
      }
    })
    and every cell: Cell {
      band.code(cell) == band.sold_out
        or any row in 0..feed.prices.size { feed.cell_of(row, grid) == cell }
    }
}

spec fn Route.is_of(self, feed: Feed) -> Bool {
  has_feed(@layout.band(), @grid(), feed, @prices.prices)
}

proof fn dates_are_real(feed: Feed, band: Band, grid: Grid, prices: [Natural]) {
  require is_real(feed), has_feed(band, grid, feed, prices)
  claim has_real_dates(band, grid.first_day, grid.shortest_stay)
}

proof fn route_has_fares(fares: [Fare], permitted: Stay, feed: Feed, route: Route) {
  require is_feed_of(feed, fares, permitted), route.is_of(feed)
  claim every fare in fares {
    if permitted.allows(fare) { route.agrees_with(fare) }
  }

  claim every trip: Trip {
    route.sells(trip) == fares.any(fare => permitted.allows(fare) and fare.is_for(trip))
  }
}
