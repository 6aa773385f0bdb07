// Goes through a region's cells from the least key up, and opens a block only when its minimum is
// the least that's left.
//
// The walk keeps a queue of leads, as lead.stet describes. Each cell that's still to come belongs
// to exactly one lead, and has no smaller a key, which is why none is skipped, repeated or out of
// order.

part proofs/walk

must only panic explicitly

import ./band { Band }
import ./grid { Cell, Key, cell_in, code_in, key_of }
import ./lead { Lead, depth_in, key_in, lead_limit, lead_of, leads_per_key, rank_in }
import ./minima {
  Depth, Level, Minima, Rank, descending, entry_is_least, is_entry, is_ranked, reach_is_above,
  reaches, side_bits, top_level,
}
import ./queue { Queue }
import ./region { Region }

// A walk starts at the lowest level at which its region spans at most this many blocks.
const max_first_blocks = 16

// It has given the keys below `floor`, or leaves them out.
pub type Walk {
  region: Region,
  floor: Key,
  leads: Queue,

  // The last lead that was taken. It's only opened if the caller asks for another cell.
  taken: Lead? = none,
}

// Whether a cell is in the region and on sale, and hasn't been given or left out.
pub spec fn Walk.has_left(self, band: Band, cell: Cell) -> Bool {
  @region.has(cell) and band.code(cell) < band.sold_out and band.key(cell) >= @floor
}

pub simd fn Walk.start(band: Band, minima: Minima, region: Region, floor: Key) -> Walk {
  proved require minima.is_for(band), region.bottom < band.rows, region.right < band.columns
  proved require code_in(floor) <= band.sold_out
  claim result.is_for(band, minima)
  claim every cell: Cell {
    result.has_left(band, cell)
      == (region.has(cell) and band.code(cell) < band.sold_out and band.key(cell) >= floor)
  }

  var walk = Walk { region, floor, leads: Queue.new() }
  level = first_level(region)
  bits = side_bits(level)
  proof numbers_are_inside(region, level)
  for down in (region.top >> bits)..(region.bottom >> bits) + 1 {
    invariant walk.is_starting(band, minima, region, floor, level, down, 0)

    for across in (region.left >> bits)..(region.right >> bits) + 1 {
      invariant walk.is_starting(band, minima, region, floor, level, down, across)

      spec before = walk
      proof block_is_numbered(region, level, down, across)
      corner = Cell { row: down << bits, column: across << bits }
      walk.add_part(band, minima, level, corner, 0)
      proof starting(before, walk, band, minima, level, down, across, corner)
    }
  }

  walk
}

fn first_level(region: Region) -> Level {
  for level in 0..top_level {
    bits = side_bits(level)
    down = (region.bottom >> bits) - (region.top >> bits) + 1
    across = (region.right >> bits) - (region.left >> bits) + 1
    if down * across <= max_first_blocks { return level }
  }

  top_level
}

// Returns the next cell that isn't sold out.
pub simd fn Walk.next(edit self, band: Band, minima: Minima) -> Key? {
  proved require @is_for(band, minima)
  claim terminates
  claim @is_for(band, minima)
  claim if result is some(key) {
    key == band.key(cell_in(key)) and (old self).has_left(band, cell_in(key))
  }

  claim every cell: Cell {
    if (old self).has_left(band, cell) { result is some(key) and key <= band.key(cell) }
  }

  claim every cell: Cell {
    @has_left(band, cell) == ((old self).has_left(band, cell) and result != band.key(cell))
  }

  loop {
    // Some lead stands for each cell that's left. Opening a lead only adds greater ones, so each
    // pass takes a greater lead than the last, or uses up a copy of the same one.
    invariant @is_for(band, minima) and @floor == old @floor and identical(@region, old @region)
    decreases (lead_limit - @last_taken(), @leads.count(@last_taken()))

    key = try @follow_lead(band, minima)
    if key >= @floor and @region.has(cell_in(key)) {
      @floor = key + 1
      return key
    }
  }
}

// Takes the least lead that's left, and returns its key.
inline fn Walk.follow_lead(edit self, band: Band, minima: Minima) -> Key? {
  proved require @is_for(band, minima)
  claim @has_leads(band, minima)
    and @has_same_cells(old self)
    and result == @taken.map(lead => key_in(lead))
  claim every cell: Cell {
    if @has_left(band, cell) { result is some(key) and key <= band.key(cell) }
  }

  claim result is none
    or @last_taken() > (old self).last_taken()
    or @last_taken() == (old self).last_taken()
      and @leads.count(@last_taken()) < (old @leads).count(@last_taken())

  if @taken is some(lead) { @open(band, minima, lead) }
  spec opened = self

  least = @leads.pop_least()
  prove if least is some(lead) { opened.leads.count(lead) > 0 }
  @taken = least.map(lead => Lead(lead))
  proof taking(opened, self, band, minima)
  key_in(try @taken)
}

// Adds leads for all that a lead stood for, apart from its own cell. It reads one strip at most,
// and one code for each level.
inline fn Walk.open(edit self, band: Band, minima: Minima, lead: Lead) {
  proved require @is_sound(band, minima), is_lead(band, minima, lead)
  claim @extends(old self, band, minima, key_in(lead))
  claim every other: Cell {
    if @has_left(band, other)
        and stands_for(band, minima, lead, other)
        and other != cell_in(key_in(lead)) {
      @covers(band, minima, other)
    }
  }

  key = key_in(lead)
  cell = cell_in(key)
  proof lead_has_parts(band, minima, lead)

  // In the blocks below the lead's own, its cell is the minimum, and so has rank 0.
  var rank = rank_in(lead)
  for level in reverse 0..depth_in(lead) {
    invariant @extends(old self, band, minima, key)
      and 0 <= rank < 16
      and is_entry(minima, cell, level, rank)
    invariant every other: Cell {
      if @has_left(band, other) and stands_for(band, minima, lead, other) {
        @covers(band, minima, other) or reaches(band, minima, cell, level, rank, other)
      }
    }

    proof descending(band, minima, cell, level, rank)
    @add_part(band, minima, level, cell, rank + 1)
    rank = 0
  }

  rows = @region.rows_in(cell.column)
  if rows.low <= rows.high and band.least_in_strip(cell, rows, max(key + 1, @floor)) is some(next) {
    @add(band, minima, next, 0, 0)
  }
}

inline fn Walk.add_part(
  edit self,
  band: Band,
  minima: Minima,
  level: Level,
  cell: Cell,
  skipped: Int,
) {
  require 0 <= skipped <= 16
  proved require @is_sound(band, minima), band.has(cell)
  claim @extends(
    old self,
    band,
    minima,
    if skipped == 0 { -1 } else { band.key(minima.entry(level, cell, skipped - 1)) },
  )
  claim every other: Cell {
    if @has_left(band, other) and reaches(band, minima, cell, level + 1, skipped, other) {
      @covers(band, minima, other)
    }
  }

  (rank, least) = minima.next_part(band, level, cell, skipped, @region) else return
  proof entry_is_least(minima, band, level, cell, rank, cell)
  @add(band, minima, key_of(band.code_at(least), least), level + 1, rank)
}

// If a lead is sold out, then so is all that it stands for.
inline fn Walk.add(edit self, band: Band, minima: Minima, key: Key, depth: Depth, rank: Rank) {
  spec cell = cell_in(key)

  proved require @is_sound(band, minima),
    band.has(cell),
    key == band.key(cell),
    is_entry(minima, cell, depth, rank)
  claim @extends(old self, band, minima, key - 1)
  claim every other: Cell {
    if @has_left(band, other) and reaches(band, minima, cell, depth, rank, other) {
      @covers(band, minima, other)
    }
  }

  proof reach_is_above(band, minima, cell, depth, rank)
  if code_in(key) == band.sold_out { return }
  @leads.push(lead_of(key, depth, rank))
}
