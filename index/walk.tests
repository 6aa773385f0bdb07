import ./region { Interval }
import ./samples { Prices, at_least, band_with_sale, everything, whole, year_of }

// An upper limit on the codes that are read to find the best `count` cells.
fn codes_read(band: Band, region: Region, count: Int) -> Int {
  minima = Minima.of(band)
  var walk = Walk.start(band, minima, region, 0), found = 0, total = max_first_blocks
  while found < count and walk.follow_lead(band, minima) is some(key) {
    total += 16 + top_level + 1
    found += Int(region.has(cell_in(key)))
  }

  expect found == count
  total
}

test "the best five of a week or two in spring leave most of its prices unread" {
  band = year_of(each(Prices.all))
  spring = Interval { low: 59, high: 150 }
  region = try Region.of(365, 60, spring, Interval { low: 7, high: 14 }, spring)

  // The region has 652 cells.
  expect codes_read(band, region, 5) < 652 / 2
}

test "the best ten of a whole year read under a fiftieth of its prices" {
  band = year_of(each(Prices.all))
  expect codes_read(band, whole(band), 10) < 365 * 60 / 50
}

test "the best ten in a sale read under a fiftieth of a large band's prices" {
  first_row = each(0, 160)
  band = band_with_sale(700, 30, each(3001, 6007), first_row)
  region = try Region.of(700, 30, at_least(first_row), everything, everything)
  expect codes_read(band, region, 10) < 700 * 30 / 50
}

test "the best ten of a month, of short stays or of three days either way read few of a year's prices" {
  band = year_of(each(Prices.all))
  month = Interval { low: 59, high: 89 }
  for (departs, stays, returns) in [
    (month, Interval { low: 7, high: 14 }, month),
    (Interval { low: 59, high: 149 }, Interval { low: 2, high: 3 }, everything),
    (Interval { low: 59, high: 65 }, everything, Interval { low: 73, high: 79 }),
  ] {
    expect codes_read(band, try Region.of(365, 60, departs, stays, returns), 10) < 365 * 60 / 40
  }
}
