// A route's fares with their dates as numbers. Each field has its own list, for vector loops.

import ./ranking { no_price }

pub data Feed { days: List<i32>, nights: List<i32>, prices: List<Int> }
  where days.size == prices.size, nights.size == prices.size

// The least of some numbers, and how many integers there are from that to the greatest.
pub data Extent { least: Int, size: Int }

// Returns the extents of the departures and of the stays, among the fares on sale.
pub simd fn Feed.extents(self) -> (Extent, Extent) { (@extent_of(@days), @extent_of(@nights)) }

inline fn Feed.extent_of(self, values: [i32]) -> Extent {
  require values.size == @prices.size

  var least = i32.max_value(), greatest = i32.min_value()
  for at, value in values {
    is_on_sale = @prices[at] != no_price
    least = min(least, if is_on_sale { value } else { i32.max_value() })
    greatest = max(greatest, if is_on_sale { value } else { i32.min_value() })
  }

  if least > greatest { return Extent { least: 0, size: 0 } }
  Extent { least, size: Int(greatest) - Int(least) + 1 }
}

// Whether each fare has later dates than the one before it, so that no two have the same.
pub simd fn Feed.is_in_date_order(self) -> Bool {
  var is_in_order = true
  for at in 1..@days.size {
    is_in_order &= (@days[at - 1] < @days[at])
      | ((@days[at - 1] == @days[at]) & (@nights[at - 1] < @nights[at]))
  }

  is_in_order
}

// Returns the position of the first fare whose dates are also on sale at a higher price, or at all
// if it's sold out.
pub fn Feed.first_conflict(self) -> Int? {
  var highest = Map<(i32, i32), Int>()
  for at, price in @prices {
    edit known = highest.get_or_insert((@days[at], @nights[at]), price)
    known = max(known, price)
  }

  for at, price in @prices {
    if highest.get((@days[at], @nights[at])) != price { return at }
  }

  none
}
