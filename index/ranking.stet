// Finds a feed's distinct prices, and replaces each price with its position among them.

part proofs/ranking

must only panic explicitly

import ./grid { Code }
import ./prices { Natural, is_rising }

// Stands for the price of a fare that's sold out.
pub const no_price = -1

// Marking prices in a bitmap is much faster than sorting them, as long as the bitmap has no more
// than this many bits for each price.
const max_bits_per_price = 256

// Returns the distinct prices in order, and each price's position in that list. `no_price` gets the
// position after the last. It returns none if there are more than `limit` distinct prices.
pub simd fn rank(prices: [Int], limit: Code) -> (List<Natural>, List<u32>)? {
  claim if result is some((distinct, ranks)) {
    distinct.size <= limit and is_ranking(prices, distinct, ranks)
  } else {
    has_more_than(prices, limit)
  }

  var least = Int.max_value(), greatest = no_price
  for at, price in prices {
    invariant every earlier in 0..at { prices[earlier] < 0 or least <= prices[earlier] <= greatest }

    least = min(least, if price < 0 { Int.max_value() } else { price })
    greatest = max(greatest, price)
  }

  if greatest < 0 { return ([], List.filled(prices.size, u32(0))) }
  if greatest - least >= min(max_bits_per_price * prices.size, 1 << 31) {
    return rank_by_sorting(prices, limit)
  }

  (distinct, ranks) = rank_by_bitmap(prices, least, u32(greatest - least + 1))
  if distinct.size > limit { none } else { (distinct, ranks) }
}

// Whether `distinct` has just the prices that are on sale, in order, and `ranks` says where.
pub spec fn is_ranking(prices: [Int], distinct: [Natural], ranks: [u32]) -> Bool {
  are_among(distinct, prices)
    and ranks.size == prices.size
    and (every at in 0..prices.size {
      if prices[at] < 0 {
        ranks[at] == distinct.size
      } else {
        ranks[at] < distinct.size and distinct[ranks[at]] == prices[at]
      }
    })
}

// Whether more than `limit` different prices are on sale.
pub spec fn has_more_than(prices: [Int], limit: Int) -> Bool {
  any distinct: List<Natural> { distinct.size > limit and are_among(distinct, prices) }
}

pub spec fn are_among(distinct: [Natural], prices: [Int]) -> Bool {
  is_rising(distinct) and every position in 0..distinct.size { prices.has(distinct[position]) }
}

inline fn rank_by_bitmap(prices: [Int], least: Natural, span: u32) -> (List<Natural>, List<u32>) {
  proved require span <= 1 << 31,
    every price in prices { price < 0 or least <= price < least + span }
  claim is_ranking(prices, result.0, result.1)

  // Each item is a price's bit at first. `no_price` gets the one after the greatest price's.
  var ranks = prices.map(price => u32(if price < 0 { Int(span) } else { price - least }))
  spec wanted = ranks
  prove every at in 0..prices.size {
    wanted[at] == if prices[at] < 0 { Int(span) } else { prices[at] - least }
  }

  marks = marks_for(ranks, span)
  (before, count) = count_marks(marks)
  proof none_from(marks, span, 64 * marks.size)

  var bits = List.filled(count + 1, u32(0))
  for at, edit item in ranks {
    invariant bits.size == count + 1
    invariant every later in at..wanted.size { ranks[later] == wanted[later] }
    invariant every done in 0..at {
      ranks[done] == marks_below(marks, wanted[done])
        and ranks[done] <= count
        and bits[ranks[done]] == wanted[done]
    }

    bit = item
    prove bit == span or is_marked(marks, bit)
    proof word_counts(marks, bit / 64, bit % 64)
    proof counts_rise(marks, bit, span)
    prove every done in 0..at {
      wanted[done] == bit or marks_below(marks, wanted[done]) != marks_below(marks, bit)
    } by {
      prove wanted[done] == span or is_marked(marks, wanted[done])
      counts_rise(marks, min(wanted[done], bit), max(wanted[done], bit))
    }

    below = marks[bit / 64] & ((u64(1) << Int(bit % 64)) - 1)
    item = before[bit / 64] + u32(below.count_ones())
    bits[item] = bit
  }

  proof bits_are_in_order(wanted, span, marks, bits)
  (List.filled_by(count, position => Natural(least + bits[position])), ranks)
}

// Sets each of the bits, apart from bit `span`.
inline fn marks_for(bits: [u32], span: u32) -> List<u64> {
  proved require every bit in bits { bit <= span }
  claim result.size == span / 64 + 1 and has_marks(result, bits, span)

  var marks = List.filled(span / 64 + 1, u64(0))
  proof zero_has_no_bits()
  for at, bit in bits {
    invariant marks.size == span / 64 + 1
    invariant every done in 0..at { is_marked(marks, bits[done]) }
    invariant every other: u32 {
      if is_marked(marks, other) {
        any done in 0..at { bits[done] == other }
      }
    }

    spec before = marks
    marks[bit / 64] |= u64(1) << Int(bit % 64)
    proof marking(before, marks, bit, true)
  }

  spec before = marks
  marks[span / 64] &= ~(u64(1) << Int(span % 64))
  proof marking(before, marks, span, false)
  marks
}

// Returns how many bits are set before each word, and in all.
inline fn count_marks(marks: [u64]) -> (List<u32>, Size) {
  proved require marks.size < 1 << 26
  claim result.0.size == marks.size and result.1 == marks_below(marks, 64 * marks.size)
  claim every at in 0..marks.size { result.0[at] == marks_below(marks, 64 * at) }

  var before = List.filled(marks.size, u32(0)), count: Size = 0
  for at, word in marks {
    invariant count == marks_below(marks, 64 * at) and before.size == marks.size

    before[at] = u32(count)
    proof whole_word_counts(marks, at)
    count += word.count_ones()
  }

  (before, count)
}

fn rank_by_sorting(prices: [Int], limit: Code) -> (List<Natural>, List<u32>)? {
  claim if result is some((distinct, ranks)) {
    distinct.size <= limit and is_ranking(prices, distinct, ranks)
  } else {
    has_more_than(prices, limit)
  }

  on_sale = sorted_offers(prices)
  var distinct = on_sale.map(((price, _)) => price)
  distinct.dedup()
  prove is_rising(distinct)
  prove every at in 0..on_sale.size { distinct.has(on_sale[at].0) }
  prove every position in 0..distinct.size {
    any at in 0..on_sale.size { on_sale[at].0 == distinct[position] }
  }

  prove are_among(distinct, prices)
  if distinct.size > limit { return none }

  count = u32(distinct.size)
  var ranks = List.filled(prices.size, count), position = 0
  for done, (price, at) in on_sale {
    invariant if done == 0 {
      position == 0
    } else {
      0 <= position < count and distinct[position] == on_sale[done - 1].0
    }

    invariant every other in 0..prices.size {
      if prices[other] < 0 { ranks[other] == count }
    }

    invariant every earlier in 0..done {
      ranks[on_sale[earlier].1] < count
        and distinct[ranks[on_sale[earlier].1]] == on_sale[earlier].0
    }

    position += Int(price != distinct[position])
    ranks[at] = u32(position)
  }

  (distinct, ranks)
}

// Returns each price that's on sale with its position, cheapest first.
inline fn sorted_offers(prices: [Int]) -> List<(Natural, Int)> {
  claim every offer in result { 0 <= offer.1 < prices.size and prices[offer.1] == offer.0 }
  claim every at in 0..prices.size {
    prices[at] < 0 or any offer in result { offer.1 == at }
  }

  claim every high in 0..result.size {
    every low in 0..high { result[low].0 <= result[high].0 }
  }

  var on_sale = List<(Natural, Int)>()
  on_sale.reserve(prices.size)
  for at, price in prices {
    if price >= 0 { on_sale.push((price, at)) }
  }

  on_sale.sort_by_int(((price, _)) => price)
  on_sale
}
