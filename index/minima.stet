// Small tables that record where the minimum lies in each block of a band.
//
// A block has 16 parts. At level 0 it's 16 by 16 cells, and its parts are strips. At levels 1 and 2
// it's 64 by 64 and 256 by 256, and its parts are blocks of the level below. A block's table has
// the place of each part's minimum, in the order of their keys, so the first is the block's own
// minimum. The tables hold no prices, and take little more than a bit for each cell.

import masks
import ./band { Band, strip_size }
import ./grid { Cell, Key, cell_in, key_of }
import ./region { Interval, Region }

pub const top_level = 2

pub type Level = Int where 0 <= it <= top_level

// A part's position in its block's table.
pub type Rank = Int where 0 <= it < 16

// A cell's row and column within its top-level block, in a byte each.
type Place = u16

// The tables of all the levels are in one list, from level 0 up, and row by row within a level.
pub type Minima {
  tables: List<[Place; 16]>,
  starts: [Int; top_level + 1],
  across: [Int; top_level + 1],
}

// A block's side is 1 << side_bits(level) cells.
pub inline fn side_bits(level: Level) -> Int { 4 + 2 * level }

inline fn part_height(level: Level) -> Int {
  if level == 2 { 64 } else { strip_size }
}

inline fn part_width(level: Level) -> Int {
  if level == 0 { 1 } else { part_height(level) }
}

pub simd fn Minima.of(band: Band) -> Minima {
  var minima = Minima { tables: [], starts: [0; top_level + 1], across: [0; top_level + 1] }
  for level in 0..=top_level {
    side = 1 << side_bits(level)
    minima.starts[level] = minima.tables.size
    minima.across[level] = band.columns.ceil_div(side)
    for row in 0..band.rows by side {
      for column in 0..band.columns by side {
        minima.tables.push(minima.rank_parts(band, level, Cell { row, column }))
      }
    }
  }

  minima.tables.shrink_to_fit()
  minima
}

// Makes the table for the block that starts at `corner`. The level below has to be finished.
inline fn Minima.rank_parts(self, band: Band, level: Level, corner: Cell) -> [Place; 16] {
  parts_across = (1 << side_bits(level)) / part_width(level)
  var keys = [0; 16]
  for part in 0..16 {
    row = corner.row + part / parts_across * part_height(level)
    column = corner.column + part % parts_across * part_width(level)
    keys[part] = @least_in_part(band, level, Cell { row, column })
  }

  // The keys all differ, so counting the smaller ones gives each its own rank.
  var places = [Place(0); 16]
  for key in keys {
    var rank = 0
    for other in keys { rank += Int(other < key) }
    places[rank] = Place((cell_in(key).row & 0xff) << 8 | (cell_in(key).column & 0xff))
  }

  places
}

inline fn Minima.least_in_part(self, band: Band, level: Level, corner: Cell) -> Key {
  // A part that's off the grid keeps its corner as its place, where no region reaches.
  if corner.row >= band.rows or corner.column >= band.columns {
    return key_of(band.sold_out, corner)
  }

  if level == 0 {
    return band.least_in_strip(corner, Interval { low: 0, high: band.rows - 1 }, 0)
      else panic("a strip on the grid has a cell")
  }

  cell = cell_at(@table_for(level - 1, corner)[0], corner)
  key_of(band.code_at(cell), cell)
}

// Returns the rank and the minimum of the first part of `cell`'s block that overlaps the region,
// leaving out the first `skipped` ranks. That minimum may itself be outside the region.
pub inline fn Minima.next_part(
  self,
  level: Level,
  cell: Cell,
  skipped: Int,
  region: Region,
) -> (Rank, Cell)? {
  require 0 <= skipped <= 16

  places = @table_for(level, cell)
  last_row = i16(part_height(level) - 1)
  last_column = i16(part_width(level) - 1)
  overlapping = masks.bitmask_x16(rank => {
    row = i16(cell.row & ~0xff) | i16(places[rank] >> 8)
    column = i16(cell.column & ~0xff) | i16(places[rank] & 0xff)
    region.overlaps(row & ~last_row, row | last_row, column & ~last_column, column | last_column)
  })

  remaining = u32(overlapping) >> skipped
  if remaining == 0 { return none }
  rank = skipped + remaining.trailing_zeros()
  (rank, cell_at(places[rank], cell))
}

inline fn Minima.table_for(self, level: Level, cell: Cell) -> [Place; 16] {
  bits = side_bits(level)
  @tables[@starts[level] + (cell.row >> bits) * @across[level] + (cell.column >> bits)]
}

// `neighbor` is any cell of the same top-level block.
inline fn cell_at(place: Place, neighbor: Cell) -> Cell {
  Cell {
    row: (neighbor.row & ~0xff) | Int(place >> 8),
    column: (neighbor.column & ~0xff) | Int(place & 0xff),
  }
}

pub fn Minima.byte_size(self) -> Int { 32 * @tables.size }
