// Bands and regions for the other tests in this folder.

import random
import ./band { Band }
import ./feed { Feed }
import ./grid { Span }
import ./ranking { no_price, rank }
import ./region { Interval, Region }

pub const everything = Interval { low: Int.min_value(), high: Int.max_value() }

pub fn at_least(low: Int) -> Interval { Interval { ..everything, low } }

pub fn whole(band: Band) -> Region {
  Region.of(band.rows, band.columns, everything, everything, everything)
    else panic("the band has cells")
}

pub fn band_of(rows: Span, columns: Span, price: fn(Int, Int) -> Int?) -> Band {
  feed = Feed {
    days: List.filled_by(rows * columns, at => i32(at / columns)),
    nights: List.filled_by(rows * columns, at => i32(at % columns)),
    prices: List.filled_by(rows * columns, at => price(at / columns, at % columns) else no_price),
  }

  (prices, ranks) = rank(feed.prices, limit: rows * columns) else panic("each cell has one price")
  Band.new(feed, ranks, prices.size, 0, 0, rows, columns) else panic("each cell has one fare")
}

// Every seventh departure from `first_row` on has the sale price, and the rest of those cost more.
// Earlier departures cost less.
pub fn band_with_sale(rows: Span, columns: Span, price_count: Int, first_row: Int) -> Band {
  sale = if first_row == 0 { 9900 } else { 90_000 }
  band_of(rows, columns, (row, column) => {
    usual = (row * columns + column) * 7919 % price_count
    if row < first_row { usual } else if row % 7 == 1 { sale } else { sale + 10_100 + usual }
  })
}

pub type Prices = flat | scattered | rising | falling

pub fn year_of(prices: Prices) -> Band { band_with_prices(365, 60, prices) }

pub fn band_with_prices(rows: Span, columns: Span, prices: Prices) -> Band {
  var rng = random.new(7)
  band_of(rows, columns, (row, column) => match prices {
    :flat => 100
    :scattered => rng.below(5000)
    :rising => row + 9 * column
    :falling => 5000 - 9 * row - column
  })
}
