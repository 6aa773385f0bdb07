// Stores a grid of prices as narrow codes into a price list.

import ./feed { Feed }
import ./grid { Cell, Code, Key, Span, cell_in, code_in, key_of }
import ./narrow { Narrow }
import ./region { Interval }

// A strip is this many consecutive rows of one column, and its codes lie side by side in memory.
// Strips run that way because travelers tend to allow many departures and few lengths of stay.
pub const strip_size = 16

pub type Band {
  pub readonly rows: Span,
  pub readonly columns: Span,

  // The code of a cell that has no price. It's one past the last price's, so it's never a minimum
  // while anything is on sale.
  pub readonly sold_out: Code,
  codes: Narrow,
}

// Stores each fare's rank as its code, in a grid whose first cell is for `first_day` and
// `shortest_stay`. Only sold-out fares may be off the grid. It returns none if two fares for the
// same dates disagree.
pub simd fn Band.new(
  feed: Feed,
  ranks: [u32],
  sold_out: Code,
  first_day: i32,
  shortest_stay: i32,
  rows: Span,
  columns: Span,
) -> Band? {
  size = rows.round_up(strip_size) * columns
  positions = List.filled_by(ranks.size, at => {
    // A date before the grid wraps around, so that one comparison tests both ends.
    row = u32.wrap(feed.days[at] -% first_day)
    column = u32.wrap(feed.nights[at] -% shortest_stay)
    is_on_grid = (row < u32(rows)) & (column < u32(columns))
    if is_on_grid { position(u16(row), u16(column), columns) } else { u32.max_value() }
  })

  var codes = Narrow.filled(size, u32(sold_out))
  codes.scatter(positions, ranks)

  // A cell holds one code, so of two fares that disagree, one doesn't read back.
  if not feed.is_in_date_order() {
    for at, position in positions {
      if position < size and codes.get(position) != ranks[at] { return none }
    }
  }

  Band { rows, columns, sold_out, codes }
}

inline fn position(row: u16, column: u16, columns: Span) -> u32 {
  (u32(row) / strip_size * u32(columns) + u32(column)) * strip_size + u32(row) % strip_size
}

pub inline fn Band.code_at(self, cell: Cell) -> Code {
  @codes.get(position(u16(cell.row), u16(cell.column), @columns))
}

// Returns the codes of `cell`'s strip, from the top down.
pub inline fn Band.strip_at(self, cell: Cell) -> [u32; 16] {
  top = cell.row - cell.row % strip_size
  @codes.sixteen_at(position(u16(top), u16(cell.column), @columns))
}

// Looks at the cells of `cell`'s strip that are in `rows`, and returns their least key that's at
// least `floor`. That may be a sold-out cell's.
pub inline fn Band.least_in_strip(self, cell: Cell, rows: Interval, floor: Key) -> Key? {
  top = cell.row - cell.row % strip_size
  first_lane = i32(rows.low - top)
  last_lane = i32(rows.high - top)

  // Within a strip, code * 16 + lane orders cells as their keys do, and it fits a vector's lane.
  floor_row = cell_in(floor).row + Int(cell.column < cell_in(floor).column)
  short_floor = u32(code_in(floor) * strip_size + (floor_row - top).clamp(0, strip_size))

  codes = @strip_at(cell)
  var least = u32.max_value()
  for lane in 0..strip_size {
    short_key = (codes[lane] <<% 4) | u32(lane)
    is_wanted = (first_lane <= i32(lane)) & (i32(lane) <= last_lane) & (short_key >= short_floor)
    least = min(least, if is_wanted { short_key } else { u32.max_value() })
  }

  if least == u32.max_value() { return none }
  key_of(least >> 4, Cell { row: top + Int(least & 15), column: cell.column })
}

pub fn Band.byte_size(self) -> Int { @codes.byte_size() }
