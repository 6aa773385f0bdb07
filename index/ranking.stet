// Finds a feed's distinct prices, and replaces each price with its position among them.

import ./prices { Natural }

// Stands for the price of a fare that's sold out.
pub const no_price = -1

// Marking prices in a bitmap is much faster than sorting them, as long as the bitmap has no more
// than this many bits for each price.
const max_bits_per_price = 256

// Returns the distinct prices in order, and each price's position in that list. `no_price` gets the
// position after the last.
pub simd fn rank(prices: [Int]) -> (List<Natural>, List<u32>) {
  tested claim same as rank_by_sorting

  var least = Int.max_value(), greatest = no_price
  for price in prices {
    least = min(least, if price < 0 { Int.max_value() } else { price })
    greatest = max(greatest, price)
  }

  if greatest < 0 { return ([], List.filled(prices.size, u32(0))) }
  if greatest - least >= min(max_bits_per_price * prices.size, 1 << 31) {
    return rank_by_sorting(prices)
  }

  rank_by_bitmap(prices, least, u32(greatest - least + 1))
}

// The prices on sale have to be in `least..least + span`.
inline fn rank_by_bitmap(prices: [Int], least: Natural, span: u32) -> (List<Natural>, List<u32>) {
  // Each item is a price's bit at first. `no_price` gets the one after the greatest price's.
  var ranks = prices.map(price => u32(if price < 0 { Int(span) } else { price - least }))
  var marks = List.filled(span / 64 + 1, u64(0))
  for bit in ranks { marks[bit / 64] |= u64(1) << Int(bit % 64) }
  marks[span / 64] &= ~(u64(1) << Int(span % 64))

  var before = List.filled(marks.size, u32(0)), count = 0
  for at, word in marks {
    before[at] = u32(count)
    count += word.count_ones()
  }

  var bits = List.filled(count + 1, u32(0))
  for edit item in ranks {
    bit = item
    below = marks[bit / 64] & ((u64(1) << Int(bit % 64)) - 1)
    item = before[bit / 64] + u32(below.count_ones())
    bits[item] = bit
  }

  (bits[..count].map(bit => Natural(least + bit)), ranks)
}

fn rank_by_sorting(prices: [Int]) -> (List<Natural>, List<u32>) {
  var on_sale = List<(Natural, Int)>()
  on_sale.reserve(prices.size)
  for at, price in prices {
    if price >= 0 { on_sale.push((price, at)) }
  }

  on_sale.sort_by_int(((price, _)) => price)
  var distinct = on_sale.map(((price, _)) => price)
  distinct.dedup()

  var ranks = List.filled(prices.size, u32(distinct.size)), position = 0
  for (price, at) in on_sale {
    position += Int(price != distinct[position])
    ranks[at] = u32(position)
  }

  (distinct, ranks)
}
