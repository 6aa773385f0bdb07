// Compares the sizes that README.md gives with those of real routes.

import fares { Route }
import random
import ./samples { calendar }

const readme: [u8] = embed "../README.md"

// Returns the first range that it gives in kilobytes, as in "10 to 30 KB", in bytes.
fn stated_range() -> (Int, Int) {
  words = readme.cut_bytes(" KB").0.words().list()
  [.., least, _, most] = words else panic("README.md gives no size")
  (1000 * number_in(least), 1000 * number_in(most))
}

fn number_in(word: [u8]) -> Int { word.to_int() else panic("README.md's size isn't a number") }

test "a year with prices to the cent across $500 or $50,000 is within README.md's range" {
  spread = each(50_000, 5_000_000)
  var rng = random.new(1)
  size = Route.new(calendar(365, 31, (_, _) => 10_000 + rng.below(spread))).byte_size()
  (least, most) = stated_range()
  expect least <= size <= most
}

// Its prices are multiples of `step`, and at most `spread` apart. A few trips may be sold out.
fn size_of_some_year(spread: Int, step: Int, edit rng: random.Rng) -> Int {
  (days, sold_out) = (rng.between(365, 366), [0.0, 0.05][rng.below(2)])
  fares = calendar(days, 31, (_, _) => {
    if rng.chance(sold_out) { none } else { step * rng.between(0, spread / step) }
  })

  Route.new(fares).byte_size()
}

test "a year is within README.md's range, whatever its prices are" (seed: u32) {
  var rng = random.new(seed)
  spread = each(0, 1 << rng.below(63), Int.max_value() - 1)
  (least, most) = stated_range()
  expect least <= size_of_some_year(spread, [1, 100][rng.below(2)], edit rng) <= most
}

test "a year is within the size that README.md's table gives for its prices" (seed: u32) {
  var rng = random.new(seed)
  (row, spread, step) = each(
    ("Whole dollars, across $500", 50_000, 100),
    ("To the cent, across $500", 50_000, 1),
    ("To the cent, across $50,000", 5_000_000, 1),
    ("Any at all", Int.max_value() - 1, 1),
  )

  rest = readme.cut_bytes("| {row} | ").1 else panic("README.md has no such row")
  expect size_of_some_year(spread, step, edit rng) <= 1000 * number_in(rest.cut(' ').0)
}
