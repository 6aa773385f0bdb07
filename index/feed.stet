// A route's fares with their dates as numbers. Each field has its own list, for vector loops.

must only panic explicitly

import ./grid { Cell, Grid }
import ./ranking { no_price }

pub data Feed { days: List<i32>, nights: List<i32>, prices: List<Int> }
  where days.size == prices.size, nights.size == prices.size

// The least of some numbers, and how many integers there are from that to the greatest.
pub data Extent { least: i32, size: Size }

pub fn Extent.greatest(self) -> Int { @least + @size - 1 }

pub spec fn Feed.has_same_dates(self, a: Int, b: Int) -> Bool {
  0 <= a < @prices.size
    and 0 <= b < @prices.size
    and @days[a] == @days[b]
    and @nights[a] == @nights[b]
}

pub spec fn Feed.cell_of(self, at: Int, grid: Grid) -> Cell? {
  if 0 <= at < @prices.size { grid.cell_at(@days[at], @nights[at]) } else { none }
}

pub spec fn Feed.has_conflict(self) -> Bool {
  any a in 0..@prices.size {
    any b in 0..@prices.size { @has_same_dates(a, b) and @prices[a] != @prices[b] }
  }
}

// Whether an extent is just wide enough for the values of the fares on sale.
pub spec fn Feed.has_extent(self, values: [i32], extent: Extent) -> Bool {
  values.size == @prices.size
    and (every at in 0..values.size {
      @prices[at] == no_price or extent.least <= values[at] < extent.least + extent.size
    })
    and if extent.size == 0 {
      extent.least == 0
    } else {
      @has_on_sale(values, extent.least) and @has_on_sale(values, extent.least + extent.size - 1)
    }
}

pub spec fn Feed.has_on_sale(self, values: [i32], value: Int) -> Bool {
  any at in 0..min(values.size, @prices.size) { @prices[at] != no_price and values[at] == value }
}

// One of a feed's fares.
pub data Entry { day: i32, nights: i32, price: Int }

pub spec fn Feed.entry(self, at: Int) -> Entry {
  require 0 <= at < @prices.size

  Entry { day: @days[at], nights: @nights[at], price: @prices[at] }
}

pub spec fn Feed.has(self, entry: Entry) -> Bool {
  opaque
  any at in 0..@prices.size { @entry(at) == entry }
}

pub inline fn Feed.add(edit self, entry: Entry) {
  claim every other: Entry { @has(other) == ((old self).has(other) or other == entry) }

  @days.push(entry.day)
  @nights.push(entry.nights)
  @prices.push(entry.price)
}

// Returns the extents of the departures and of the stays, among the fares on sale.
pub simd fn Feed.extents(self) -> (Extent, Extent) {
  claim @has_extent(@days, result.0) and @has_extent(@nights, result.1)

  (@extent_of(@days), @extent_of(@nights))
}

inline fn Feed.extent_of(self, values: [i32]) -> Extent {
  require values.size == @prices.size
  claim @has_extent(values, result)

  var least = i32.max_value(), greatest = i32.min_value()
  for at, value in values {
    invariant least == i32.max_value() and greatest == i32.min_value()
      or least <= greatest and @has_on_sale(values, least) and @has_on_sale(values, greatest)

    is_on_sale = @prices[at] != no_price
    least = min(least, if is_on_sale { value } else { i32.max_value() })
    greatest = max(greatest, if is_on_sale { value } else { i32.min_value() })
  }

  if least > greatest { return Extent { least: 0, size: 0 } }
  Extent { least, size: Int(greatest) - Int(least) + 1 }
}

// Whether each fare has later dates than the one before it, so that no two have the same.
pub simd fn Feed.is_in_date_order(self) -> Bool {
  claim if result {
    every a in 0..@prices.size {
      every b in 0..a { not @has_same_dates(a, b) }
    }
  }

  var is_in_order = true
  for at in 1..@days.size {
    invariant if is_in_order {
      every a in 0..min(at, @days.size) {
        every b in 0..a { (@days[b], @nights[b]) < (@days[a], @nights[a]) }
      }
    }

    is_in_order &= (@days[at - 1] < @days[at])
      | ((@days[at - 1] == @days[at]) & (@nights[at - 1] < @nights[at]))
  }

  is_in_order
}

// Returns the position of the first fare whose dates are also on sale at a higher price, or at all
// if it's sold out.
pub fn Feed.first_conflict(self) -> Int? {
  claim if result is some(at) {
    any other in 0..@prices.size { @has_same_dates(at, other) and @prices[at] < @prices[other] }
  }

  claim if result is none { not @has_conflict() }

  var highest = Map<(i32, i32), Int>()
  for at, price in @prices {
    invariant every done in 0..at {
      highest.get((@days[done], @nights[done])) is some(high) and high >= @prices[done]
    }

    invariant every dates, high in highest {
      any done in 0..at {
        (@days[done], @nights[done]) == dates and @prices[done] == high
      }
    }

    edit known = highest.get_or_insert((@days[at], @nights[at]), price)
    known = max(known, price)
  }

  for at, price in @prices {
    invariant every done in 0..at { highest.get((@days[done], @nights[done])) == @prices[done] }

    if highest.get((@days[at], @nights[at])) != price { return at }
  }

  none
}
