import random
import ./grid { key_of }
import ./samples { band_of }

// A band with `count` prices, which are scattered over it, and whose other cells are sold out.
fn band_with(count: Int, rows: Int, columns: Int) -> Band {
  var rng = random.new(count), order = List.filled_by(rows * columns, at => at)
  rng.shuffle(edit order)
  band_of(rows, columns, (row, column) => {
    price = order[row * columns + column]
    if price < count { price } else { none }
  })
}

test "a sheet has its band's codes and each strip's minimum, at every width" {
  width = each(1..=16)
  count = (1 << width) - 1 - Int(width == 16) * 30_000
  columns = if width > 10 { max_columns } else { 19 }
  band = band_with(count, count / columns + 18, columns)
  sheet = try Sheet.of(band)
  expect sheet.width == width

  for tier in 0..band.rows.ceil_div(strip_size) {
    for column in 0..columns {
      cells = lane_rows[column % 16].map(row => Cell { row: tier * strip_size + row, column })
      expect cells.map(cell => Int(sheet.code_at(cell)))
        == cells.map(cell => Int(band.code_at(cell)))

      top = Cell { row: tier * strip_size, column }
      expect sheet.strip_at(top) == band.strip_at(top)

      keys = cells.map(cell => sheet.shorten(key_of(band.code_at(cell), cell)))
      expect sheet.strip_keys(tier, column).list() == keys

      recorded = sheet.least_keys(tier, column / 16 * 16)[column % 16]
      expect recorded == keys.min()
    }
  }
}

test "short keys order cells as keys do" (a: (u8, Row, Column), b: (u8, Row, Column)) {
  sheet = try Sheet.of(band_with(255, 16, 16))
  short_a = sheet.shorten(key_of(a.0, Cell { row: a.1, column: a.2 }))
  short_b = sheet.shorten(key_of(b.0, Cell { row: b.1, column: b.2 }))
  expect (short_a < short_b) == (a < b)
  expect sheet.code_of(short_a) == a.0 and row_of(short_a) == a.1 and column_of(short_a) == a.2
}

test "a band that's too large for short keys has no sheet" {
  expect Sheet.of(band_with(1, max_rows, 1)) is not none
  expect Sheet.of(band_with(1, max_rows + 1, 1)) is none
  expect Sheet.of(band_with(1, 1, max_columns + 1)) is none
  expect Sheet.of(band_with(65_535, max_rows, max_columns)) is not none
  expect Sheet.of(band_with(65_536, max_rows, max_columns)) is none
}
