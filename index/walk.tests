import ./region { Interval }
import ./samples { Prices, year_of }

// An upper limit on the codes that are read to find the best `count` cells.
fn codes_read(band: Band, region: Region, count: Int) -> Int {
  minima = Minima.of(band)
  var walk = Walk.start(band, minima, region, 0), found = 0, total = max_first_blocks
  while found < count and walk.follow_lead(band, minima) is some(key) {
    total += 16 + top_level + 1
    found += Int(region.has(cell_in(key)))
  }

  expect found == count
  total
}

test "the best five of a week or two in spring leave most of its prices unread" {
  band = year_of(each(Prices.all))
  spring = Interval { low: 59, high: 150 }
  region = try Region.of(365, 60, spring, Interval { low: 7, high: 14 }, spring)

  // The region has 652 cells.
  expect codes_read(band, region, 5) < 652 / 2
}

test "the best ten of a whole year read under a fiftieth of its prices" {
  band = year_of(each(Prices.all))
  all = Interval { low: 0, high: 999 }
  expect codes_read(band, try Region.of(365, 60, all, all, all), 10) < 365 * 60 / 50
}
