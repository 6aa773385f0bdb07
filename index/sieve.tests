import ./band { Band }
import ./grid { key_of }
import ./region { Interval }
import ./samples {
  Prices, at_least, band_of, band_with_prices, band_with_sale, everything, whole, year_of,
}

// Returns the first `count` keys, and how many codes were read to find them.
fn best(band: Band, region: Region, count: Int) -> (List<ShortKey>, Int) {
  sheet = Sheet.of(band) else panic("the band fits a sheet")
  var sieve = Sieve.start(sheet, region, 0), keys = List<ShortKey>()
  while keys.size < count {
    (start, end) = sieve.next_few(sheet, count - keys.size)
    if start == end { break }
    keys.extend(sieve.handful[start..end])
  }

  (keys, strip_size * sieve.strips_read)
}

fn days(first: Int, count: Int) -> Interval { Interval { low: first, high: first + count - 1 } }

test "the best five of a week or two in spring leave most of its prices unread" {
  spring = Interval { low: 59, high: 150 }
  region = try Region.of(365, 60, spring, Interval { low: 7, high: 14 }, spring)
  (keys, codes_read) = best(year_of(each(Prices.all)), region, 5)

  // The region has 652 cells.
  expect keys.size == 5 and codes_read < 652 / 2
}

test "the best ten of a whole year read under a fiftieth of its prices" {
  band = year_of(each(Prices.all))
  (keys, codes_read) = best(band, whole(band), 10)
  expect keys.size == 10 and codes_read < 365 * 60 / 50
}

test "the best ten of a month, of short stays or of three days either way read each strip once" {
  band = year_of(each(Prices.all))
  for start in 40..40 + strip_size {
    (month, season, week) = (days(start, 31), days(start, 91), days(start, 7))
    for (departs, stays, returns, strips) in [
      (month, Interval { low: 7, high: 14 }, month, 3 * 8),
      (season, Interval { low: 2, high: 3 }, everything, 7 * 2),
      (week, everything, days(start + 14, 7), 2 * 13),
    ] {
      (keys, codes_read) = best(band, try Region.of(365, 60, departs, stays, returns), 10)
      expect keys.size == 10 and codes_read <= strips * strip_size
      expect codes_read < 365 * 60 / 50
    }
  }
}

test "the best five of a route with only a month on sale leave most of its prices unread" {
  band = band_with_prices(32, 15, each(Prices.all))
  (keys, codes_read) = best(band, whole(band), 5)
  expect keys.size == 5 and codes_read < 32 * 15 / 2
}

test "the best ten in a sale read under a fiftieth of the prices, however many there are" {
  (rows, columns, price_count) = each((330, 30, 3001), (330, 30, 6007), (512, 128, 60_013))

  // The sale is either the route's lowest price, or only the lowest of the later departures.
  first_row = each(0, 160)
  band = band_with_sale(rows, columns, price_count, first_row)
  region = try Region.of(rows, columns, at_least(first_row), everything, everything)
  (keys, codes_read) = best(band, region, 10)
  expect keys.size == 10 and codes_read < rows * columns / 50
}

test "no key is lost when all the cheapest are in one lane" {
  rows = each(20, 100)
  band = band_of(rows, 20, (row, column) => if (row + 3 * column) % 16 == 0 { row } else { 500 })
  sheet = try Sheet.of(band)
  expected = List.filled_by(rows * 20, at => {
    cell = Cell { row: at / 20, column: at % 20 }
    sheet.shorten(key_of(band.code_at(cell), cell))
  })

  expect best(band, whole(band), 9999).0 == expected.sorted()
}

test "reading a whole year to the end reads each price only a few times" {
  band = year_of(each(Prices.all))
  (keys, codes_read) = best(band, whole(band), 99_999)
  expect keys.size == 365 * 60 and keys.is_sorted()
  expect codes_read < 16 * 365 * 60
}
