// Stores a grid of prices as narrow codes into a price list.

import ./feed { Feed }
import ./ranking { rank }
import ./grid { Cell, Code, Key, Span, cell_in, code_in, key_of }
import ./narrow { Narrow, Natural }
import ./region { Interval }

// A strip is this many consecutive rows of one column, and its codes lie side by side in memory.
// Strips run that way because travelers tend to allow many departures and few lengths of stay.
pub const strip_size = 16

pub type Band {
  pub readonly rows: Span,
  pub readonly columns: Span,

  // The code of a cell that has no price. It's one past the last price's, so it's never a minimum
  // while anything is on sale.
  pub readonly sold_out: Code,
  prices: Narrow,
  codes: Narrow,
}

// Stores a feed in a grid whose first cell is for `first_day` and `shortest_stay`. Only sold-out
// fares may be off the grid. It returns none if two fares for the same dates disagree.
pub simd fn Band.new(
  feed: Feed,
  first_day: i32,
  shortest_stay: i32,
  rows: Span,
  columns: Span,
) -> Band? {
  (prices, ranks) = rank(feed.prices)
  size = rows.round_up(strip_size) * columns
  positions = List.filled_by(ranks.size, at => {
    row = u32.wrap(feed.days[at] -% first_day)
    column = u32.wrap(feed.nights[at] -% shortest_stay)
    is_on_grid = (row < u32(rows)) & (column < u32(columns))
    if is_on_grid { u32.wrap(position(row, column, u32(columns))) } else { u32.max_value() }
  })

  var codes = Narrow.filled(size, prices.size)
  codes.scatter(positions, ranks)

  // A cell holds one code, so of two fares that disagree, one doesn't read back.
  if not feed.is_in_date_order() {
    for at, position in positions {
      if position < size and codes.get(position) != ranks[at] { return none }
    }
  }

  Band { rows, columns, sold_out: prices.size, prices: Narrow.of(prices), codes }
}

inline fn position(row: u32, column: u32, columns: u32) -> u32 {
  (row / strip_size *% columns +% column) *% strip_size +% row % strip_size
}

pub inline fn Band.code_at(self, cell: Cell) -> Code {
  @codes.get(position(u32(cell.row), u32(cell.column), u32(@columns)))
}

pub inline fn Band.price_of(self, code: Code) -> Natural { @prices.get(code) }

// Returns none if the cell is sold out, or lies outside the grid.
pub fn Band.price_at(self, row: Int, column: Int) -> Natural? {
  if not (0 <= row < @rows and 0 <= column < @columns) { return none }
  code = @code_at(Cell { row, column })
  if code == @sold_out { none } else { @price_of(code) }
}

// Returns a key that divides the cells that come after a price at a place from those that don't.
// The band needn't have that price, and the place may be off the grid.
pub fn Band.floor_after(self, price: Natural, row: Int, column: Int) -> Key {
  code = @prices.count_below(price)
  has_price = code < @sold_out and @price_of(code) == price
  if not has_price or row < 0 { return key_of(code, Cell { row: 0, column: 0 }) }
  if row >= @rows { return key_of(code, Cell { row: @rows, column: 0 }) }
  key_of(code, Cell { row, column: (column + 1).clamp(0, @columns) })
}

// Looks at the cells of `cell`'s strip that are in `rows`, and returns their least key that's at
// least `floor`. That may be a sold-out cell's.
pub inline fn Band.least_in_strip(self, cell: Cell, rows: Interval, floor: Key) -> Key? {
  top = cell.row - cell.row % strip_size
  first_lane = i32(rows.low - top)
  last_lane = i32(rows.high - top)

  // Within a strip, code * 16 + lane orders cells as their keys do, and it fits a vector's lane.
  floor_row = cell_in(floor).row + Int(cell.column < cell_in(floor).column)
  short_floor = u32(code_in(floor) * strip_size + (floor_row - top).clamp(0, strip_size))

  codes = @codes.sixteen_at(position(u32(top), u32(cell.column), u32(@columns)))
  var least = u32.max_value()
  for lane in 0..strip_size {
    short_key = (codes[lane] <<% 4) | u32(lane)
    is_wanted = (first_lane <= i32(lane)) & (i32(lane) <= last_lane) & (short_key >= short_floor)
    least = min(least, if is_wanted { short_key } else { u32.max_value() })
  }

  if least == u32.max_value() { return none }
  key_of(least >> 4, Cell { row: top + Int(least & 15), column: cell.column })
}

pub fn Band.byte_size(self) -> Int { @prices.byte_size() + @codes.byte_size() }
