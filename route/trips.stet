// Turns the index's keys back into trips.

part of fares

// Adds some of the next `wanted` trips, and none only if there are no more.
inline fn Search.add_few(edit self, wanted: Size, edit trips: List<Trip>) {
  spec size = old trips.size

  require wanted > 0
  claim size <= trips.size <= size + wanted and trips[..size] == old trips
  claim @has_given(old self, trips[size..]) and (trips.size > size or @is_done())

  if edit @cursor is :sieve(sheet, sieve) {
    (start, end) = sieve.next_few(sheet, wanted)
    keys = sieve.handful[start..end]
    spec given = keys
    if keys.last() is some(last) {
      proof keys_keep_order(sheet, last, last)
      @route.prices.prefetch_after(sheet.code_of(last))  // They're for the next page.
      @route.add_trips(sheet, keys, edit trips)
    }

    proof sieve_step(old self, self, given, trips[size..])
  } else if @next() is some(trip) {
    trips.push(trip)
  }
}

// It's `trip_for_short_key` for each key, but finds the route's place in the calendar only once.
inline fn Route.add_trips(self, sheet: Sheet, keys: [ShortKey], edit trips: List<Trip>) {
  spec size = old trips.size

  proved require @has_sheet(sheet), every key in keys { is_on_sale(sheet, key) }
  claim trips.size == size + keys.size and trips[..size] == old trips
  claim every at in 0..keys.size { @has_short_key(sheet, trips[size + at], keys[at]) }

  if Stretch.from(@first_day) is some(departures)
      and Stretch.from(Int(@first_day) + @shortest_stay) is some(returns) {
    for at, key in keys {
      invariant trips.size == size + at and trips[..size] == old trips

      proof keys_keep_order(sheet, key, key)
      trip = Trip {
        departs: departures.date(row_of(key)),
        returns: returns.date(row_of(key) + column_of(key)),
        price: @prices.get(sheet.code_of(key)),
      }

      proof cell_has_trip(self, cell_of(key), trip)
      trips.push(trip)
    }
  } else {
    for key in keys { trips.push(@trip_for_short_key(sheet, key)) }
  }
}

fn Route.trip_for_short_key(self, sheet: Sheet, key: ShortKey) -> Trip {
  proved require @has_sheet(sheet), is_on_sale(sheet, key)
  claim @has_short_key(sheet, result, key)

  @trip_for_cell(cell_of(key), sheet.code_of(key))
}

fn Route.trip_for_key(self, key: Key) -> Trip {
  proved require key == @layout.band().key(cell_in(key)), code_in(key) < @prices.size
  claim @sells(result) and @cell_for(result) == cell_in(key)

  @trip_for_cell(cell_in(key), u32(code_in(key)))
}

inline fn Route.trip_for_cell(self, cell: Cell, code: u32) -> Trip {
  proved require code == @layout.band().code(cell), code < @prices.size
  claim @sells(result) and @cell_for(result) == cell

  day = @first_day + cell.row
  Trip {
    departs: date_of(day),
    returns: date_of(day + @shortest_stay + cell.column),
    price: @prices.get(code),
  }
}
