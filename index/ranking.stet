// Finds a feed's distinct prices, and replaces each price with its position among them.

import ./narrow { Natural }

// Stands for the price of a fare that's sold out.
pub const no_price = -1

// Marking prices in a bitmap is much faster than sorting them, as long as the bitmap has no more
// than this many bits for each price.
const max_bits_per_price = 256

// Returns the distinct prices in order, and each price's position in that list. `no_price` gets the
// position after the last.
pub simd fn rank(prices: [Int]) -> (List<Natural>, List<u32>) {
  tested claim same as rank_by_sorting

  var least = Int.max_value(), greatest = no_price
  for price in prices {
    least = min(least, if price < 0 { Int.max_value() } else { price })
    greatest = max(greatest, price)
  }

  if greatest < 0 { return ([], List.filled(prices.size, u32(0))) }
  if greatest - least >= min(max_bits_per_price * prices.size, 1 << 31) {
    return rank_by_sorting(prices)
  }

  // `no_price` gets the bit after the greatest price's.
  last_bit = greatest - least + 1
  var ranks = prices.map(price => u32.wrap(if price < 0 { last_bit } else { price -% least }))
  var marks = List.filled(last_bit / 64 + 1, u64(0))
  for bit in ranks { marks[Int(bit >> 6)] |= u64(1) << Int(bit & 63) }
  marks[last_bit / 64] &= ~(u64(1) << (last_bit & 63))

  var before = List.filled(marks.size, u32(0)), count = 0
  for at, word in marks {
    before[at] = u32(count)
    count += word.count_ones()
  }

  var distinct = List.filled(count + 1, Natural(0))
  for at, edit bit in ranks {
    word = Int(bit >> 6)
    below = marks[word] & ((u64(1) << Int(bit & 63)) - 1)
    position = before[word] +% u32(below.count_ones())
    distinct[position] = max(prices[at], 0)
    bit = position
  }

  distinct.truncate(count)
  (distinct, ranks)
}

fn rank_by_sorting(prices: [Int]) -> (List<Natural>, List<u32>) {
  var on_sale = List<(Natural, Int)>()
  on_sale.reserve(prices.size)
  for at, price in prices {
    if price >= 0 { on_sale.push((price, at)) }
  }

  on_sale.sort_by_int(((price, _)) => price)
  var distinct = on_sale.map(((price, _)) => price)
  distinct.dedup()

  var ranks = List.filled(prices.size, u32(distinct.size)), position = 0
  for (price, at) in on_sale {
    position += Int(price != distinct[position])
    ranks[at] = u32(position)
  }

  (distinct, ranks)
}
