// Turns a query and its dates into the index's cells and keys.

part of fares

fn Route.region_for(self, query: Query) -> Region? {
  claim if result is some(region) { region.bottom < @rows and region.right < @columns }
  claim every trip: Trip {
    if @sells(trip) {
      query.has_room_for(trip) == (result is some(region) and region.has(@cell_for(trip)))
    }
  } by {
    if @sells(trip) { sold_trip_has_cell(self, trip) }
  }

  Region.of(
    @rows,
    @columns,
    query.departs.days_since(@first_day),
    Interval {
      low: query.stay.shortest - @shortest_stay,
      high: query.stay.longest - @shortest_stay,
    },
    query.returns.days_since(Int(@first_day) + @shortest_stay),
  )
}

// Returns none if the query names no day of the week.
inline fn Route.days_for(self, query: Query) -> Days? {
  claim every trip: Trip {
    if @sells(trip) {
      query.has_days_of(trip) == if result is some(days) { days.has(@cell_for(trip)) } else { true }
    }
  }

  Days.of(
    query.departs_on.map(day => day.days_since(@first_day)),
    query.returns_on.map(day => day.days_since(Int(@first_day) + @shortest_stay)),
  )
}

// Returns a key that divides the cells that come after a trip from those that don't. The route
// needn't have the trip's price, and its dates may be off the band.
fn Route.floor_after(self, trip: Trip) -> Key {
  spec floor = cell_in(result)

  claim (code_in(result), floor.row, floor.column) <= (Int(@prices.size), 0, 0)
  claim (floor.row, floor.column) <= (Int(@rows), 0) and floor.column <= @columns
  claim every other: Trip {
    if @sells(other) { (@key_for(other) >= result) == comes_before(trip, other) }
  } by {
    if @sells(other) {
      sold_trip_has_cell(self, other)
      numbers_order_trips(trip, other)
    }
  }

  (row, column) = @place_of(trip.departs, trip.returns)

  // The trip is usually the route's own, which saves a search for its price.
  if @code_at(row, column) is some(own) and @prices.get(own) == trip.price {
    return key_of(own, Cell { row, column: column + 1 })
  }

  code = @prices.count_below(trip.price)
  has_price = code < @prices.size and @prices.get(code) == trip.price
  if not has_price or row < 0 { return key_of(code, Cell { row: 0, column: 0 }) }
  if row >= @rows { return key_of(code, Cell { row: @rows, column: 0 }) }
  key_of(code, Cell { row, column: (column + 1).clamp(0, @columns) })
}

// Returns none if the cell is sold out, or lies off the band.
fn Route.code_at(self, row: Int, column: Int) -> u32? {
  claim if result is some(code) { code < @prices.size }
  claim result == @code_for(row, column)

  if not (0 <= row < @rows and 0 <= column < @columns) { return none }
  code = @layout.code_at(Cell { row, column })
  if code == @prices.size { none } else { code }
}

// Returns a row and a column, which may be off the band.
fn Route.place_of(self, departs: Date, returns: Date) -> (Int, Int) {
  day = number_of(departs)
  (day - @first_day, number_of(returns) - day - @shortest_stay)
}

fn Window.days_since(self, day: Int) -> Interval {
  require -(1 << 32) <= day <= 1 << 32

  Interval { low: number_of(@first) - day, high: number_of(@last) - day }
}

// Counts the days from a day number to the next that's this day of the week, which may be itself.
fn Weekday.days_since(self, day: Int) -> Phase {
  require -(1 << 32) <= day <= 1 << 32
  claim every date: Date {
    (date.weekday() == @number) == ((date.day_number() - day).floor_mod(7) == result)
  }

  (@number - Weekday.thursday.number - day).floor_mod(week)  // Day 0 was a Thursday.
}
