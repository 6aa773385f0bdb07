// Stores a grid of prices as narrow codes into a price list.

import ./grid { Cell, Code, Key, Span, cell_in, code_in, key_of }
import ./narrow { Narrow, Natural }
import ./region { Interval }

// A strip is this many consecutive rows of one column, and its codes lie side by side in memory.
// Strips run that way because travelers tend to allow many departures and few lengths of stay.
pub const strip_size = 16

pub data Offer { cell: Cell, price: Natural }

pub type Band {
  pub readonly rows: Span,
  pub readonly columns: Span,

  // The code of a cell that has no price. It's one past the last price's, so it's never a minimum
  // while anything is on sale.
  pub readonly sold_out: Code,
  prices: Narrow,
  codes: Narrow,
}

// A cell that has no offer is sold out. If it has several, it keeps the highest price.
pub fn Band.new(rows: Span, columns: Span, take offers: List<Offer>) -> Band {
  offers.sort_by_int(offer => offer.price)
  var prices = offers.map(offer => offer.price)
  prices.dedup()

  var codes = Narrow.filled(rows.round_up(strip_size) * columns, prices.size), code = 0
  for offer in offers {
    code += Int(offer.price != prices[code])
    codes.set(position(offer.cell, columns), code)
  }

  Band { rows, columns, sold_out: prices.size, prices: Narrow.of(prices), codes }
}

fn position(cell: Cell, columns: Span) -> Int {
  (cell.row / strip_size * columns + cell.column) * strip_size + cell.row % strip_size
}

pub inline fn Band.code_at(self, cell: Cell) -> Code { @codes.get(position(cell, @columns)) }

pub inline fn Band.price_of(self, code: Code) -> Natural { @prices.get(code) }

// Returns none if the cell is sold out, or lies outside the grid.
pub fn Band.price_at(self, row: Int, column: Int) -> Natural? {
  if not (0 <= row < @rows and 0 <= column < @columns) { return none }
  code = @code_at(Cell { row, column })
  if code == @sold_out { none } else { @price_of(code) }
}

// Returns a key that divides the cells that come after a price at a place from those that don't.
// The band needn't have that price, and the place may be off the grid.
pub fn Band.floor_after(self, price: Natural, row: Int, column: Int) -> Key {
  code = @prices.count_below(price)
  has_price = code < @sold_out and @price_of(code) == price
  if not has_price or row < 0 { return key_of(code, Cell { row: 0, column: 0 }) }
  if row >= @rows { return key_of(code, Cell { row: @rows, column: 0 }) }
  key_of(code, Cell { row, column: (column + 1).clamp(0, @columns) })
}

// Looks at the cells of `cell`'s strip that are in `rows`, and returns their least key that's at
// least `floor`. That may be a sold-out cell's.
pub inline fn Band.least_in_strip(self, cell: Cell, rows: Interval, floor: Key) -> Key? {
  top = cell.row - cell.row % strip_size
  first_lane = i32(rows.low - top)
  last_lane = i32(rows.high - top)

  // Within a strip, code * 16 + lane orders cells as their keys do, and it fits a vector's lane.
  floor_row = cell_in(floor).row + Int(cell.column < cell_in(floor).column)
  short_floor = u32(code_in(floor) * strip_size + (floor_row - top).clamp(0, strip_size))

  codes = @codes.sixteen_at(position(Cell { row: top, column: cell.column }, @columns))
  var least = u32.max_value()
  for lane in 0..strip_size {
    short_key = (codes[lane] <<% 4) | u32(lane)
    is_wanted = (first_lane <= i32(lane)) & (i32(lane) <= last_lane) & (short_key >= short_floor)
    least = min(least, if is_wanted { short_key } else { u32.max_value() })
  }

  if least == u32.max_value() { return none }
  key_of(least >> 4, Cell { row: top + Int(least & 15), column: cell.column })
}

pub fn Band.byte_size(self) -> Int { @prices.byte_size() + @codes.byte_size() }
