// Compares the sizes that README.md gives with those of real routes.

import fares { Route }
import random
import ./samples { calendar }

const readme: [u8] = embed "../README.md"

// Returns the first range that it gives in kilobytes, as in "10 to 30 KB", in bytes.
fn stated_range() -> (Int, Int) {
  words = readme.cut_bytes(" KB").0.words().list()
  [.., least, _, most] = words else panic("README.md gives no size")
  (1000 * number_in(least), 1000 * number_in(most))
}

fn number_in(word: [u8]) -> Int { word.to_int() else panic("README.md's size isn't a number") }

test "a year with prices to the cent across $500 or $50,000 is within README.md's range" {
  spread = each(50_000, 5_000_000)
  var rng = random.new(1)
  size = Route.new(calendar(365, 31, (_, _) => 10_000 + rng.below(spread))).byte_size()
  (least, most) = stated_range()
  expect least <= size <= most
}
