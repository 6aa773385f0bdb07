import random
import ./days { Phase }
import ./layout { layout_of }
import ./region { Interval }
import ./samples { Prices, at_least, band_of, band_with_prices, everything, whole }

// Sold-out cells and the minima of a sheet's blocks count as codes, but not as prices.
data Reads { codes: Int = 0, prices: Int = 0 }

Reads is Meter {
  fn note_read(edit self, is_price: Bool) {
    @codes += 1
    @prices += Int(is_price)
  }
}

// The first is a sheet, and the others are too large for one.
fn some_shape() -> (Int, Int) { each((365, 60), (700, 30), (365, 130)) }

// Returns the first `count` keys, and how many codes were read to find them.
fn best(band: Band, region: Region, days: Days, count: Int, floor: Key = 0) -> (List<Key>, Int) {
  layout = layout_of(band)
  var comb = Comb.start(layout, region, days, floor, Reads {}), keys = List<Key>()
  while keys.size < count and comb.next(layout) is some(key) { keys.push(key) }
  (keys, comb.meter.codes)
}

test "a comb gives the keys that a plain scan finds" (seed: u32, out: Phase?, back: Phase?) {
  days = Days.of(out, back) else return
  var rng = random.new(seed)
  (rows, columns) = each((40, 35), (20, 130))
  band = band_of(rows, columns, (_, _) => if rng.chance(0.8) { rng.below(9) } else { none })
  region = try Region.of(
    rows,
    columns,
    Interval { low: rng.below(8), high: rows - rng.below(8) },
    Interval { low: rng.below(17), high: columns - rng.below(17) },
    Interval { low: rng.below(30), high: rows + columns - rng.below(30) },
  )

  floor = key_of(rng.below(3), Cell { row: rng.below(rows), column: rng.below(columns) })
  var keys = List<Key>()
  for row in 0..rows {
    for column in 0..columns {
      cell = Cell { row, column }
      is_on_days = (out is none or out == row % 7) and (back is none or back == (row + column) % 7)
      if is_on_days and region.has(cell) and band.code_at(cell) < band.sold_out {
        keys.push(key_of(band.code_at(cell), cell))
      }
    }
  }

  expect best(band, region, days, 9999, floor).0 == keys.filter(key => key >= floor).sorted()
}

test "the best ten read under a fifth of a year's prices, or a 25th if both days are named" {
  (rows, columns) = some_shape()
  band = band_with_prices(rows, columns, each(Prices.all))
  for (days, share) in [(Days.rows(4), 5), (Days.diagonals(6), 5), (Days.both(4, 6), 25)] {
    (keys, codes_read) = best(band, whole(band), days, 10)
    expect keys.size == 10 and codes_read < rows * columns / share
  }
}

test "the best ten read under a fifth, or a 25th, even if the named days are dearest or sold out" {
  (rows, columns) = some_shape()
  is_on_sale = each(true, false)
  band = band_of(rows, columns, (row, column) => {
    usual = (row * columns + column) * 7919 % 3001
    if row % 7 != 4 and (row + column) % 7 != 6 {
      usual
    } else if is_on_sale {
      9000 + usual
    } else {
      none
    }
  })

  for (days, share) in [(Days.rows(4), 5), (Days.diagonals(6), 5), (Days.both(4, 6), 25)] {
    (keys, codes_read) = best(band, whole(band), days, 10)
    expect keys.size == 10 * Int(is_on_sale) and codes_read < rows * columns / share
  }
}

test "the best ten of a route that only flies on the named day leave most of its prices unread" {
  (rows, columns) = some_shape()
  slope = each(-1, 0, 1, 7919)
  band = band_of(rows, columns, (row, column) => {
    if row % 7 == 4 { (50_000 + (row * columns + column) * slope) % 100_003 } else { none }
  })

  (keys, codes_read) = best(band, whole(band), :rows(4), 10)
  expect keys.size == 10 and codes_read < rows * columns / 7 / 5
}

test "the best five of a season's route that only flies on the named day leave most unread" {
  slope = each(-1, 0, 1, 7919)
  band = band_of(112, 14, (row, column) => {
    if row % 7 == 4 { (50_000 + (row * 14 + column) * slope) % 100_003 } else { none }
  })

  // It has 16 departures. A code that's read twice counts twice.
  (keys, codes_read) = best(band, whole(band), :rows(4), 5)
  expect keys.size == 5 and codes_read < 16 * 14 / 2
}

// Flies on the day of row 0 for 1 to 14 nights, which are columns 0 to 13. Longer stays cost more.
fn weekly_price(row: Int, column: Int) -> Int? {
  if row % 7 != 0 or column >= 14 { return none }
  30_000 + 6000 * (column + 1) + 100 * (row / 7 * 37 % 50)
}

fn from_column(band: Band, left: Int) -> Region {
  Region.of(band.rows, band.columns, everything, at_least(left), everything)
    else panic("the band has that column")
}

test "the best five of a weekly route of 78 weeks, without its shortest stays, leave most unread" {
  band = band_of(77 * 7 + 1, 14, weekly_price)
  nights = each(3, 7)
  (keys, codes_read) = best(band, from_column(band, nights - 1), :rows(0), 5)
  expect keys.size == 5 and codes_read < 1092 / 2
}

test "the best five of a weekly route of 52 weeks, with one fare of 182 nights, leave most unread" {
  band = band_of(51 * 7 + 1, 182, (row, column) => {
    if (row, column) == (0, 181) { 900_000 } else { weekly_price(row, column) }
  })

  (keys, codes_read) = best(band, from_column(band, 2), :rows(0), 5)
  expect keys.size == 5 and codes_read <= 729 / 2
}

test "the best five of a weekly route of 78 weeks, with only one stay, leave most unread" {
  band = band_of(77 * 7 + 1, 1, weekly_price)
  (keys, codes_read) = best(band, whole(band), :rows(0), 5)
  expect keys.size == 5 and codes_read < 78 / 2
}

// A route that isn't short, and has no cheaper trip on other days than these.
data Charter { band: Band, price_count: Int, days: Days }

fn some_days(edit rng: random.Rng) -> Days {
  (out, back) = (rng.below(7), rng.below(7))
  [Days.rows(out), :diagonals(back), :both(out, back)][rng.below(3)]
}

// It flies weekly or fortnightly, for one stay or many, and its prices slope either way. It may be
// long or wide enough for a large band, or be made so by one far-off fare. It may have a few dearer
// trips three days later.
fn some_charter(edit rng: random.Rng) -> Charter {
  (days, period) = (some_days(edit rng), 7 * rng.between(1, 2))
  stays = [1, 2, 3, 8, 14, 31, 140][rng.below(7)]
  stay_step = if days is :both(_, _) or stays < 14 and rng.chance(0.5) { 7 } else { 1 }
  first_column = if days is :both(out, back) { (back - out).floor_mod(7) } else { 0 }
  flights = max(26, 250 / stays) * [1, 2, 4][rng.below(3)] + rng.below(20)
  (per_night, per_day) = ([0, 6000, -6000][rng.below(3)], rng.between(-1, 1))
  noise = [1, 50, 5000][rng.below(3)]

  var prices = Map<(Int, Int), Int>()
  for stay in 0..if stay_step == 7 { min(stays, 20) } else { stays } {
    column = first_column + stay * stay_step
    phase = days.phase_in(column) else panic("each stay has flights")
    for flight in 0..flights {
      row = phase + flight * period
      prices[(row, column)] = 1_000_000 + per_night * stay + per_day * row + rng.below(noise)
    }
  }

  if rng.chance(0.3) {
    phase = days.phase_in(first_column) else panic("each stay has flights")
    stray = if flights * period < 1000 {
      (phase, first_column + 182)
    } else {
      (phase, 21 + first_column)
    }

    prices[stray] = rng.below(2_000_000)
  }

  if rng.chance(0.3) {
    for (row, column) in prices.keys() {
      if rng.chance(0.1) { prices[(row + 3, column)] = 2_000_000 + rng.below(noise) }
    }
  }

  rows = 1 + (prices.keys().map(cell => cell.0).max() else 0)
  columns = 1 + (prices.keys().map(cell => cell.1).max() else 0)
  band = band_of(rows, columns, (row, column) => prices.get((row, column)))
  Charter { band, price_count: prices.size, days }
}

// It's often all of 0..size, and otherwise leaves some out at either end.
fn some_interval(size: Int, edit rng: random.Rng) -> Interval {
  low = [0, 0, 1, rng.below(size)][rng.below(4)]
  Interval { low, high: [size, size, size - 2, low + rng.below(size)][rng.below(4)] }
}

test "the best five leave most prices unread if no other day has cheaper trips among them" (
  seed: u32,
) {
  var rng = random.new(seed)
  Charter { band, price_count, days } = some_charter(edit rng)
  layout = layout_of(band)
  for _ in 0..20 {
    region = Region.of(
      band.rows,
      band.columns,
      some_interval(band.rows, edit rng),
      some_interval(band.columns, edit rng),
      some_interval(band.rows + band.columns, edit rng),
    ) else continue

    // The second names another day, on which there's no trip.
    for named in [days, a_day_later(days)] {
      var comb = Comb.start(layout, region, named, 0, Reads {})
      for _ in 0..5 { _ = comb.next(layout) }
      expect 2 * comb.meter.prices < price_count
    }
  }
}

fn a_day_later(days: Days) -> Days {
  match days {
    :rows(out) => :rows((out + 1) % 7)
    :diagonals(back) => :diagonals((back + 1) % 7)
    :both(out, back) => :both((out + 1) % 7, (back + 1) % 7)
  }
}
