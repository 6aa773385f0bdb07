// Goes through a region's cells from the least key up, and opens a block only when its minimum is
// the least that's left.
//
// The walk keeps a queue of leads. A lead is a cell that's the minimum of one part of a block, and
// it stands for that part and for all those ranked after it. Each cell that's still to come belongs
// to exactly one lead, and has no smaller a key, which is why none is skipped, repeated or out of
// order.

import ./band { Band }
import ./grid { Cell, Key, cell_in, code_in, key_of }
import ./minima { Level, Minima, Rank, side_bits, top_level }
import ./queue { Queue }
import ./region { Region }

// A walk starts at the lowest level at which its region spans at most this many blocks.
const max_first_blocks = 16

// A key, then a depth in 2 bits, then a rank in 4. The depth is the block's level plus one, or 0
// for a lead that only stands for the rest of its strip.
type Lead = Int where 0 <= it < 1 << 62

// It leaves out the keys below `floor`.
pub type Walk {
  pub readonly region: Region,
  floor: Key,
  leads: Queue,

  // The last lead that was taken. It's only opened if the caller asks for another cell.
  taken: Lead? = none,
}

pub simd fn Walk.start(band: Band, minima: Minima, region: Region, floor: Key) -> Walk {
  claim identical(result.region, region)

  var walk = Walk { region, floor, leads: Queue.new() }
  level = first_level(region)
  bits = side_bits(level)
  for down in (region.top >> bits)..=(region.bottom >> bits) {
    for across in (region.left >> bits)..=(region.right >> bits) {
      walk.add_part(band, minima, level, Cell { row: down << bits, column: across << bits }, 0)
    }
  }

  walk
}

fn first_level(region: Region) -> Level {
  for level in 0..top_level {
    bits = side_bits(level)
    down = (region.bottom >> bits) - (region.top >> bits) + 1
    across = (region.right >> bits) - (region.left >> bits) + 1
    if down * across <= max_first_blocks { return level }
  }

  top_level
}

// Returns the next cell that isn't sold out. The band and the tables have to be those given to
// `start`.
pub simd fn Walk.next(edit self, band: Band, minima: Minima) -> Key? {
  claim if result is some(key) { key >= @floor and @region.has(cell_in(key)) }
  claim identical(@region, old @region)

  loop {
    key = try @follow_lead(band, minima)
    if key >= @floor and @region.has(cell_in(key)) { return key }
  }
}

// Takes the least lead that's left, and returns its key.
inline fn Walk.follow_lead(edit self, band: Band, minima: Minima) -> Key? {
  if @taken is some(lead) { @open(band, minima, lead) }
  @taken = @leads.pop_least().map(lead => Lead(lead))
  (try @taken) >> 6
}

// Adds leads for all that a lead stood for, apart from its own cell. It reads one strip at most,
// and one code for each level.
inline fn Walk.open(edit self, band: Band, minima: Minima, lead: Lead) {
  key = lead >> 6
  depth = (lead >> 4) & 3
  cell = cell_in(key)

  // In the blocks below the lead's own, its cell is the minimum, and so has rank 0.
  var rank = lead & 15
  for level in reverse 0..depth {
    @add_part(band, minima, level, cell, rank + 1)
    rank = 0
  }

  rows = @region.rows_in(cell.column)
  if rows.low <= rows.high and band.least_in_strip(cell, rows, max(key + 1, @floor)) is some(next) {
    @add(band, next, 0, 0)
  }
}

inline fn Walk.add_part(
  edit self,
  band: Band,
  minima: Minima,
  level: Level,
  cell: Cell,
  skipped: Int,
) {
  (rank, least) = minima.next_part(level, cell, skipped, @region) else return
  @add(band, key_of(band.code_at(least), least), level + 1, rank)
}

// If a lead is sold out, then so is all that it stands for.
inline fn Walk.add(edit self, band: Band, key: Key, depth: Int, rank: Rank) {
  if code_in(key) != band.sold_out { @leads.push((key << 6) | (depth << 4) | rank) }
}
