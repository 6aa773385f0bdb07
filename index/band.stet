// Stores a grid of prices as narrow codes into a price list.

part proofs/band

must only panic explicitly

import ./feed { Feed }
import ./grid { Cell, Code, Grid, Key, Span, cell_in, code_in, key_of }
import ./narrow { Narrow }
import ./region { Interval }

// A strip is this many consecutive rows of one column, and its codes lie side by side in memory.
// Strips run that way because travelers tend to allow many departures and few lengths of stay.
pub const strip_size = 16

// A block is 16 strips side by side, and so is square.
pub const block_side = strip_size

pub type Band {
  pub readonly rows: Span,
  pub readonly columns: Span,

  // The code of a cell that has no price. It's one past the last price's, so it's never a minimum
  // while anything is on sale.
  pub readonly sold_out: Code,
  codes: Narrow,
}
  claim @codes.size() == @rows.ceil_div(strip_size) * strip_size * @columns
  claim every at in 0..@codes.size() { @codes.item(at) <= @sold_out }

pub spec fn Band.has(self, cell: Cell) -> Bool { cell.row < @rows and cell.column < @columns }

// Whether a cell is in one of the strips, the last of which may stick out below the last row.
pub spec fn Band.stores(self, cell: Cell) -> Bool {
  cell.row < @rows.ceil_div(strip_size) * strip_size and cell.column < @columns
}

pub spec fn Band.code(self, cell: Cell) -> Code {
  opaque

  claim result <= @sold_out

  if not @stores(cell) { return @sold_out }
  proof position_is_inside(cell, @rows, @columns)
  @codes.item(position_of(cell, @columns))
}

pub spec fn Band.key(self, cell: Cell) -> Key { key_of(@code(cell), cell) }

// Stores each fare's rank as its code, in a grid whose first cell is for `first_day` and
// `shortest_stay`. Only sold-out fares may be off the grid. It returns none if two fares for the
// same dates disagree.
pub simd fn Band.new(
  feed: Feed,
  ranks: [u32],
  sold_out: Code,
  first_day: i32,
  shortest_stay: i32,
  rows: Span,
  columns: Span,
) -> Band? {
  require ranks.size == feed.prices.size
  proved require first_day + rows <= 1 << 31, shortest_stay + columns <= 1 << 31
  proved require every rank in ranks { rank <= sold_out }
  spec grid = Grid { first_day, shortest_stay, rows, columns }
  claim if result is some(band) {
    band.rows == rows
      and band.columns == columns
      and band.sold_out == sold_out
      and (every at in 0..ranks.size {
        if feed.cell_of(at, grid) is some(cell) { band.code(cell) == ranks[at] }
      })
      and every cell: Cell {
        band.code(cell) == sold_out or any at in 0..ranks.size { feed.cell_of(at, grid) == cell }
      }
  }

  claim if result is none {
    any a in 0..ranks.size {
      any b in 0..ranks.size { feed.has_same_dates(a, b) and ranks[a] != ranks[b] }
    }
  }

  size = rows.ceil_div(strip_size) * strip_size * columns
  positions = List.filled_by(ranks.size, at => {
    // A date before the grid wraps around, so that one comparison tests both ends.
    row = u32.wrap(feed.days[at] -% first_day)
    column = u32.wrap(feed.nights[at] -% shortest_stay)
    is_on_grid = (row < u32(rows)) & (column < u32(columns))
    if is_on_grid { position(u16(row), u16(column), columns) } else { u32.max_value() }
  })

  prove every at in 0..ranks.size {
    positions[at]
      == if feed.cell_of(at, grid) is some(cell) {
        position_of(cell, columns)
      } else {
        u32.max_value()
      }
  }

  proof positions_differ(rows, columns)

  var codes = Narrow.filled(size, u32(sold_out))
  codes.scatter(positions, ranks)

  // A cell holds one code, so of two fares that disagree, one doesn't read back.
  if not feed.is_in_date_order() {
    for at, position in positions {
      invariant every done in 0..at {
        positions[done] >= size or codes.item(positions[done]) == ranks[done]
      }

      if position < size and codes.get(position) != ranks[at] { return none }
    }
  }

  band = Band { rows, columns, sold_out, codes }

  // This carries what's known of `codes` over to the band's cells.
  prove every cell: Cell {
    band.code(cell)
      == if band.stores(cell) { band.codes.item(position_of(cell, columns)) } else { sold_out }
  }

  band
}

inline fn position(row: u16, column: u16, columns: Span) -> u32 {
  proved require row < 1 << 14, column < 1 << 14
  claim result == position_of(Cell { row, column }, columns)

  (u32(row) / strip_size * u32(columns) + u32(column)) * strip_size + u32(row) % strip_size
}

pub inline fn Band.code_at(self, cell: Cell) -> Code {
  proved require @stores(cell)
  claim result == @code(cell)

  @codes.get(position(u16(cell.row), u16(cell.column), @columns))
}

// Returns the codes of `cell`'s strip, from the top down.
pub inline fn Band.strip_at(self, cell: Cell) -> [u32; 16] {
  proved require @stores(cell)
  claim every lane in 0..16 { result[lane] == @code(in_strip(cell, lane)) }

  top = cell.row - cell.row % strip_size

  @codes.sixteen_at(position(u16(top), u16(cell.column), @columns))
}

// One of the cells of `cell`'s strip, counting from the top.
pub spec fn in_strip(cell: Cell, lane: Int) -> Cell {
  require 0 <= lane < strip_size

  Cell { row: cell.row - cell.row % strip_size + lane, column: cell.column }
}

pub spec fn shares_strip(a: Cell, b: Cell) -> Bool {
  a.row / strip_size == b.row / strip_size and a.column == b.column
}

pub spec fn shares_block(a: Cell, b: Cell) -> Bool {
  a.row / block_side == b.row / block_side and a.column / block_side == b.column / block_side
}

// Looks at the cells of `cell`'s strip that are in `rows`, and returns their least key that's at
// least `floor`. That may be a sold-out cell's.
pub inline fn Band.least_in_strip(self, cell: Cell, rows: Interval, floor: Key) -> Key? {
  proved require @stores(cell), code_in(floor) <= @sold_out, 0 <= rows.low <= rows.high < 1 << 14
  claim if result is some(key) {
    key == @key(cell_in(key))
      and key >= floor
      and shares_strip(cell_in(key), cell)
      and rows.has(cell_in(key).row)
  }

  claim every other: Cell {
    if shares_strip(other, cell) and rows.has(other.row) and @key(other) >= floor {
      result is some(key) and key <= @key(other)
    }
  }

  top = cell.row - cell.row % strip_size
  first_lane = i32(rows.low - top)
  last_lane = i32(rows.high - top)

  // Within a strip, code * 16 + lane orders cells as their keys do, and it fits a vector's lane.
  floor_row = cell_in(floor).row + Int(cell.column < cell_in(floor).column)
  short_floor = u32(code_in(floor) * strip_size + (floor_row - top).clamp(0, strip_size))

  codes = @strip_at(cell)
  prove every lane in 0..16 {
    (codes[lane] * 16 + lane >= short_floor) == (@key(in_strip(cell, lane)) >= floor)
  }

  var least = u32.max_value()
  for lane in 0..strip_size {
    invariant least == u32.max_value()
      or least / 16 == codes[least % 16]
        and least >= short_floor
        and first_lane <= least % 16 <= last_lane
    invariant every done in 0..lane {
      if first_lane <= done <= last_lane and codes[done] * 16 + done >= short_floor {
        least <= codes[done] * 16 + done
      }
    }

    short_key = (codes[lane] <<% 4) | u32(lane)
    is_wanted = (first_lane <= i32(lane)) & (i32(lane) <= last_lane) & (short_key >= short_floor)
    least = min(least, if is_wanted { short_key } else { u32.max_value() })
  }

  prove every other: Cell {
    if shares_strip(other, cell) and rows.has(other.row) and @key(other) >= floor {
      least <= @code(other) * 16 + other.row % 16
    }
  } by {
    prove other == in_strip(cell, other.row % 16) and codes[other.row % 16] == @code(other)
  }

  if least == u32.max_value() { return none }
  key_of(least >> 4, Cell { row: top + Int(least & 15), column: cell.column })
}

pub fn Band.byte_size(self) -> Int { @codes.byte_size() }
