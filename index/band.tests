import ./samples { band_of }

type Row = Int where 0 <= it < 40
type Column = Int where 0 <= it < 3
type Cents = Int where 0 <= it < 4

test "a strip's least key is the one that a plain scan finds" (
  offers: List<(Row, Column, Cents)>,
  at: (Row, Column),
  rows: (Row, Row),
  floor: (Cents, Row, Column),
) {
  prices = Map.of(offers, ((row, column, price)) => ((Int(row), Int(column)), Int(price)))
  band = band_of(40, 3, (row, column) => prices.get((row, column)))
  wanted = Interval { low: rows.0, high: rows.1 }
  floor_key = key_of(floor.0, Cell { row: floor.1, column: floor.2 })

  var keys = List<Key>()
  for row in 0..40 {
    cell = Cell { row, column: at.1 }
    key = key_of(band.code_at(cell), cell)
    if row / 16 == at.0 / 16 and wanted.has(row) and key >= floor_key { keys.push(key) }
  }

  expect band.least_in_strip(Cell { row: at.0, column: at.1 }, wanted, floor_key) == keys.min()
}
