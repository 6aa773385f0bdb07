import random

test "prices read back, however far apart they are" {
  gap_bits = each(0..=54)
  (step, first) = each((1, 0), (3, 19_999))
  var rng = random.new(gap_bits), price = first
  prices = List.filled_by(if step == 1 { run_size + 40 } else { 70 }, _ => {
    price += step * (1 + rng.below(1 << gap_bits))
    Natural(price)
  })

  list = PriceList.of(prices)
  expect list.size == prices.size
  for code, expected in prices { expect list.get(u32(code)) == expected }
}

test "a price list counts the prices below any price" (some_prices: List<Natural>, other: Natural) {
  prices = Set.of(some_prices).keys().sorted()
  list = PriceList.of(prices)
  for price in prices + [other, 0, Int.max_value()] {
    expect list.count_below(price) == prices.count(each => each < price)
  }
}

test "the least and the greatest price can share a run" {
  prices: List<Natural> = each([0, Int.max_value()], [0, 1, Int.max_value() - 1, Int.max_value()])
  list = PriceList.of(prices)
  for code, expected in prices { expect list.get(u32(code)) == expected }
}

test "a price takes only the bits that its run needs" {
  (dollars, bits) = each((1, 0), (2, 8), (5, 10))
  prices = List.filled_by(run_size, at => Natural(9_999 + 100 * max(dollars * (at - 1) + 1, 0)))
  expect PriceList.of(prices).byte_size() == 16 + run_size * bits / 8 + 8
}
