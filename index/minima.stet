// Small tables that record where the minimum lies in each block of a band.
//
// A block has 16 parts. At level 0 it's 16 by 16 cells, and its parts are strips. At levels 1 and 2
// it's 64 by 64 and 256 by 256, and its parts are blocks of the level below. A block's table has
// the place of each part's minimum, in the order of their keys, so the first is the block's own
// minimum. The tables hold no prices, and take little more than a bit for each cell.

part proofs/minima

must only panic explicitly

import masks
import ./band { Band, strip_size }
import ./grid { Cell, Key, Span, cell_in, key_of }
import ./region { Interval, Region }

pub const top_level = 2

pub type Level = Int where 0 <= it <= top_level

// A part's position in its block's table.
pub type Rank = Int where 0 <= it < 16

// A cell's row and column within its top-level block, in a byte each.
type Place = u16

// The tables of all the levels are in one list, from level 0 up, and row by row within a level.
pub type Minima {
  tables: List<[Place; 16]>,
  starts: [Size; top_level + 1],
  across: [Span; top_level + 1],
}

// Level 0 of the tables is at depth 1, and a strip is at depth 0.
pub type Depth = Int where 0 <= it <= top_level + 1

// The first cell of the strip or the block that a cell is in.
pub spec fn corner_of(depth: Depth, cell: Cell) -> Cell {
  match depth {
    0 => Cell { row: cell.row / 16 * 16, column: cell.column }
    1 => Cell { row: cell.row / 16 * 16, column: cell.column / 16 * 16 }
    2 => Cell { row: cell.row / 64 * 64, column: cell.column / 64 * 64 }
    else => Cell { row: cell.row / 256 * 256, column: cell.column / 256 * 256 }
  }
}

pub spec fn are_together(depth: Depth, a: Cell, b: Cell) -> Bool {
  corner_of(depth, a) == corner_of(depth, b)
}

pub spec fn Minima.is_for(self, band: Band) -> Bool {
  every level: Level { @has_level(band, level) }
}

// The cell that has a rank in the table of `cell`'s block.
pub spec fn Minima.entry(self, level: Level, cell: Cell, rank: Rank) -> Cell {
  corner = corner_of(level + 1, cell)
  entry_in(@places_for(level, corner), corner, rank)
}

// Whether `cell` is in one of the parts of its block from a rank on.
pub spec fn Minima.is_ranked_from(self, level: Level, cell: Cell, first: Int) -> Bool {
  any rank: Rank {
    rank >= first and are_together(level, @entry(level, cell, rank), cell)
  }
}

// A block's side is 1 << side_bits(level) cells.
pub inline fn side_bits(level: Level) -> Int { 4 + 2 * level }

pub inline fn side_of(level: Level) -> Int {
  if level == 0 { 16 } else if level == 1 { 64 } else { 256 }
}

inline fn part_height(level: Level) -> Int {
  if level == 2 { 64 } else { strip_size }
}

inline fn part_width(level: Level) -> Int {
  if level == 0 { 1 } else { part_height(level) }
}

pub simd fn Minima.of(band: Band) -> Minima {
  claim result.is_for(band)

  var minima = Minima { tables: [], starts: [0; top_level + 1], across: [0; top_level + 1] }
  for level in 0..top_level + 1 { minima.add_level(band, level) }

  minima.tables.shrink_to_fit()
  minima
}

inline fn Minima.add_level(edit self, band: Band, level: Level) {
  proved require every lower in 0..level { @has_level(band, lower) }
  claim every lower in 0..level + 1 { @has_level(band, lower) }

  side = side_of(level)
  (start, blocks_across) = (@tables.size, band.columns.ceil_div(side))
  @starts[level] = start
  @across[level] = blocks_across
  for down in 0..band.rows.ceil_div(side) {
    invariant @tables.size == start + down * blocks_across and @is_building(band, level)

    for across in 0..blocks_across {
      spec before = self
      places = @rank_parts(band, level, Cell { row: down * side, column: across * side })
      @tables.push(places)
      proof adding_table(before, self, band, level, down, across, places)
    }
  }

  proof level_is_built(self, band, level)
}

// Makes the table for the block that starts at `corner`.
inline fn Minima.rank_parts(self, band: Band, level: Level, corner: Cell) -> [Place; 16] {
  proved require level == 0 or @has_level(band, level - 1), corner == corner_of(level + 1, corner)
  claim is_table(band, level, corner, result)

  var keys: [Key; 16] = [0; 16]
  for part in 0..16 {
    keys[part] = @least_in_part(band, level, part_corner(level, corner, part))
  }

  // The keys all differ, so counting the smaller ones gives each its own rank.
  proof keys_differ(band, level, corner, keys)
  proof ranks_keep_order(keys)
  var places = [Place(0); 16]
  for part, key in keys {
    invariant every done in 0..part {
      places[count_below(keys, keys[done])] == place_of(cell_in(keys[done]))
    }

    places[count_below(keys, key)] = place_of(cell_in(key))
  }

  proof ranked_is_table(band, level, corner, keys, places)
  places
}

inline fn part_corner(level: Level, corner: Cell, part: Rank) -> Cell {
  proved require corner == corner_of(level + 1, corner)

  (down, across) = if level == 0 { (0, part) } else { (part / 4, part % 4) }
  Cell {
    row: corner.row + down * part_height(level),
    column: corner.column + across * part_width(level),
  }
}

inline fn count_below(keys: [Key; 16], key: Key) -> Int {
  claim result == keys.count(other => other < key)

  var count = 0
  for other in keys { count += Int(other < key) }

  count
}

inline fn Minima.least_in_part(self, band: Band, level: Level, corner: Cell) -> Key {
  proved require level == 0 or @has_level(band, level - 1), corner == corner_of(level, corner)
  claim is_part_minimum(band, level, corner, result)

  // A part that's off the grid keeps its corner as its place, where no region reaches.
  if corner.row >= band.rows or corner.column >= band.columns {
    return key_of(band.sold_out, corner)
  }

  if level == 0 {
    return band.least_in_strip(corner, Interval { low: 0, high: band.rows - 1 }, 0) else never
  }

  proof first_is_least(self, band, level - 1, corner)
  @least_in_block(band, level - 1, corner)
}

// Returns the least key of the block that starts at `corner`.
inline fn Minima.least_in_block(self, band: Band, level: Level, corner: Cell) -> Key {
  proved require @has_level(band, level), band.has(corner), corner == corner_of(level + 1, corner)
  claim result == band.key(cell_in(result)) and cell_in(result) == @entry(level, corner, 0)

  proof first_is_least(self, band, level, corner)
  cell = cell_at(@table_for(level, corner, proof_only(band))[0], corner)
  prove cell == @entry(level, corner, 0)
  key_of(band.code_at(cell), cell)
}

// Returns the rank and the minimum of the first part of `cell`'s block that overlaps the region,
// leaving out the first `skipped` ranks. That minimum may itself be outside the region.
pub inline fn Minima.next_part(
  self,
  band: Band,
  level: Level,
  cell: Cell,
  skipped: Int,
  region: Region,
) -> (Rank, Cell)? {
  require 0 <= skipped <= 16
  proved require @is_for(band),
    band.has(cell),
    region.bottom < band.rows,
    region.right < band.columns
  claim if result is some((rank, least)) {
    rank >= skipped and least == @entry(level, cell, rank) and band.has(least)
  }

  claim every other: Cell {
    if region.has(other)
        and are_together(level + 1, other, cell)
        and @is_ranked_from(level, other, skipped) {
      result is some((rank, _)) and @is_ranked_from(level, other, rank)
    }
  }

  places = @table_for(level, cell, proof_only(band))
  overlapping = masks.bitmask_x16(rank => overlaps(region, level, cell, places[rank]))

  prove every other: Cell {
    every rank: Rank {
      if region.has(other) and are_together(level, @entry(level, cell, rank), other) {
        has_bit(overlapping, rank)
      }
    }
  } by {
    overlap_is_right(region, level, cell, places[rank], other)
  }

  remaining = u32(overlapping) >> skipped
  if remaining == 0 { return none }
  rank = skipped + remaining.trailing_zeros()
  proof entry_is_at(self, level, cell, rank)
  proof overlap_is_right(region, level, cell, places[rank], cell)
  proof entry_is_least(self, band, level, cell, rank, corner_of(level, @entry(level, cell, rank)))
  (rank, cell_at(places[rank], cell))
}

// Whether the part that has a place overlaps the region. It's `cell_at` in 16 bits, for vector
// code.
inline fn overlaps(region: Region, level: Level, neighbor: Cell, place: Place) -> Bool {
  last_row = i16(part_height(level) - 1)
  last_column = i16(part_width(level) - 1)
  row = i16(neighbor.row & ~0xff) | i16(place >> 8)
  column = i16(neighbor.column & ~0xff) | i16(place & 0xff)
  region.overlaps(row & ~last_row, row | last_row, column & ~last_column, column | last_column)
}

inline fn Minima.table_for(self, level: Level, cell: Cell, band: ProofOnly<Band>) -> [Place; 16] {
  proved require @has_level(band, level), band.has(cell)
  claim result == @places_for(level, corner_of(level + 1, cell))

  proof table_is_at(self, band, level, cell)
  bits = side_bits(level)
  @tables[@starts[level] + (cell.row >> bits) * @across[level] + (cell.column >> bits)]
}

inline fn place_of(cell: Cell) -> Place { Place((cell.row & 0xff) << 8 | (cell.column & 0xff)) }

// `neighbor` is any cell of the same top-level block.
inline fn cell_at(place: Place, neighbor: Cell) -> Cell {
  Cell {
    row: (neighbor.row & ~0xff) | Int(place >> 8),
    column: (neighbor.column & ~0xff) | Int(place & 0xff),
  }
}

pub fn Minima.byte_size(self) -> Int { 32 * @tables.size }
