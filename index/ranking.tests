type Close = Int where -1 <= it < 200

test "a price's rank is its position among the distinct prices" (
  offsets: List<Close>,
  is_spread: Bool,
) {
  least = each(0, 1, 1 << 40, Int.max_value() - 200)
  var prices = offsets.map(offset => if offset < 0 { no_price } else { least + offset })
  if is_spread { prices.extend([0, Int.max_value()]) }

  expected = Set.of(prices.filter(price => price != no_price)).keys().sorted()
  expect expected.is_empty() or rank(prices, limit: expected.size - 1) is none
  (distinct, ranks) = try rank(prices, limit: expected.size)
  expect distinct == expected
  expect ranks.map(each => Int(each))
    == prices.map(price => distinct.find_where(other => other == price) else distinct.size)
}
