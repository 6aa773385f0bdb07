// Makes the feed that a route is built from again after a batch. It has the fares that the batch
// leaves alone, which are read back from the band, and then the batch's own. The cutoff is the
// day number of the batch's first departure, before which trips are dropped.

part of fares

// New prices, by departure day and length of stay.
type Changes = Map<(i32, i32), Price?>

fn latest_prices(batch: [Fare], permitted: Stay) -> Changes {
  claim are_latest(result, batch, permitted)

  var changes = Changes()
  changes.reserve(batch.size)
  for at, fare in batch {
    invariant are_latest(changes, batch[..at], permitted)

    if permitted_dates(fare, permitted) is some(dates) { changes[dates] = fare.price }
  }

  changes
}

// Adds the trips that the changes put on sale, from `cutoff` on.
fn add_changes(changes: Changes, cutoff: Int, edit feed: Feed) {
  claim every entry: Entry {
    feed.has(entry) == ((old feed).has(entry) or is_added(changes, cutoff, entry))
  }

  for (day, nights), change in changes {
    invariant every entry: Entry {
      feed.has(entry)
        == ((old feed).has(entry)
          or is_added(changes, cutoff, entry) and not _rest.has((entry.day, entry.nights)))
    }

    if day >= cutoff and change is some(price) { feed.add(Entry { day, nights, price }) }
  }
}

// Reads back the trips on sale that leave from `cutoff` on, and whose dates have no change.
simd fn Route.unchanged_fares(self, changes: Changes, cutoff: Int) -> Feed {
  claim every entry: Entry { result.has(entry) == @keeps(changes, cutoff, entry) }

  // Looking up each trip in `changes` would take as long as building the route.
  changed_strips = @strips_of(changes)
  var feed = Feed { days: [], nights: [], prices: [] }
  for tier in 0..Int(@rows).ceil_div(strip_size) {
    for column in 0..@columns {
      invariant every entry: Entry {
        feed.has(entry)
          == (@keeps(changes, cutoff, entry) and @strip_for(entry) < (tier, Int(column)))
      }

      @add_strip(tier, column, changes, changed_strips, cutoff, edit feed)
    }
  }

  feed
}

// Returns the tier and the column of each change, which may be off the band.
fn Route.strips_of(self, changes: Changes) -> Set<(Int, Int)> {
  claim @has_strips(result, changes)

  var strips = Set<(Int, Int)>()
  strips.reserve(changes.size)
  for (day, nights), _ in changes { strips.add(@strip_of(day, nights)) }
  strips
}

fn Route.strip_of(self, day: i32, nights: i32) -> (Int, Int) {
  ((Int(day) - @first_day).floor_div(strip_size), Int(nights) - @shortest_stay)
}

// It's `unchanged_fares` for one strip.
inline fn Route.add_strip(
  self,
  tier: Coordinate,
  column: Coordinate,
  changes: Changes,
  changed_strips: Set<(Int, Int)>,
  cutoff: Int,
  edit feed: Feed,
) {
  proved require tier * strip_size < @rows, column < @columns, @has_strips(changed_strips, changes)
  claim every entry: Entry {
    feed.has(entry)
      == ((old feed).has(entry)
        or @keeps(changes, cutoff, entry) and @strip_for(entry) == (tier, column))
  }

  top = tier * strip_size
  codes = @layout.strip_at(Cell { row: top, column })
  var on_sale = u64(masks.bitmask_x16(lane => codes[lane] < @prices.size))
  has_changes = on_sale != 0 and changed_strips.has((tier, column))
  spec var next = 0
  while on_sale != 0 {
    invariant 0 <= next <= 16 and every lane in 0..64 {
      has_bit(on_sale, lane) == (next <= lane < 16 and codes[lane] < @prices.size)
    }

    invariant has_changes == changed_strips.has((tier, column)) or on_sale == 0
    invariant every entry: Entry {
      feed.has(entry)
        == ((old feed).has(entry)
          or @keeps(changes, cutoff, entry)
            and @strip_for(entry) == (tier, column)
            and entry.day < @first_day + top + next)
    }

    decreases 16 - next

    lane = masks.first_set_bit(on_sale)
    (day, nights) = (i32(@first_day + top + lane), i32(@shortest_stay + column))
    if day >= cutoff and not (has_changes and changes.has((day, nights))) {
      feed.add(Entry { day, nights, price: @prices.get(codes[lane]) })
    }

    on_sale = masks.clear_first_set_bit(on_sale)
    spec next = lane + 1
  }
}
