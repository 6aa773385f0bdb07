// Goes through a region's cells that are on chosen days of the week, from the least key up, in
// either layout.
//
// The tables of minima say little about those cells, since the days that travelers want are often
// the dearest. So a comb only uses them to put off blocks and strips, and reads no other day's
// cells in a block that it opens.
//
// It keeps a queue of leads, as lead.stet describes. A sheet's are all at depth 0, and so stand for
// the rest of a block. A large band also has leads for its tables at levels 1 and 2.

part proofs/comb

must only panic explicitly

import ./band { Band, block_side, shares_block, shares_strip, strip_size }
import ./days { Days, week }
import ./grid { Cell, Key, cell_in, code_in, key_limit, key_of }
import ./layout { LargeBand, Layout }
import ./lead { Lead, depth_in, key_in, lead_limit, lead_of, leads_per_key, rank_in }
import ./minima {
  Depth, Level, Rank, are_together, descending, entry_is_least, is_ranked, reach_is_above, reaches,
  side_of, top_level,
}
import ./queue { Queue }
import ./region { Region }

// It's above every key, so `min` passes over it. The loops that read a block use it in place of
// none, which would slow a search by about a fifth.
const no_key = key_limit

const top_side = side_of(top_level)

// It's told of each code that a comb reads, so that tests can limit those. A real search is
// Unmetered, since counting would slow it by up to a tenth.
pub trait Meter { note_read(edit self, is_price: Bool) }

pub data Unmetered {}

pub Unmetered is Meter {
  fn note_read(edit self, _is_price: Bool) {}
}

// It has given the keys below `floor`, or leaves them out.
pub type Comb<M: Meter + Plain> {
  region: Region,
  days: Days,
  floor: Key,
  leads: Queue,
  meter: M,

  // Whether it has had a lead that's on the days.
  has_met_days: Bool = false,
}

// Whether a cell is in the region, on the days and on sale, and hasn't been given or left out.
pub spec fn Comb.has_left(self, band: Band, cell: Cell) -> Bool {
  @region.has(cell)
    and @days.has(cell)
    and band.code(cell) < band.sold_out
    and band.key(cell) >= @floor
}

pub simd fn Comb.start(
  layout: Layout,
  region: Region,
  days: Days,
  floor: Key,
  meter: M,
) -> Comb<M> {
  spec band = layout.band()

  proved require layout.is_valid(), region.bottom < band.rows, region.right < band.columns
  claim result.is_for(layout)
  claim every cell: Cell {
    result.has_left(band, cell)
      == (region.has(cell)
        and days.has(cell)
        and band.code(cell) < band.sold_out
        and band.key(cell) >= floor)
  }

  var comb = Comb { region, days, floor, leads: Queue.new(), meter }
  spec empty = comb
  match layout {
    :small(sheet) => for down in region.top / block_side..region.bottom / block_side + 1 {
      for across in region.left / block_side..region.right / block_side + 1 {
        invariant comb.is_starting(layout, empty, block_side, down, across)

        corner = Cell { row: down * block_side, column: across * block_side }
        comb.add(layout, sheet.block_minimum(corner), 0, 0)
        comb.meter.note_read(is_price: false)
      }
    }
    :large(large) => for down in region.top / top_side..region.bottom / top_side + 1 {
      for across in region.left / top_side..region.right / top_side + 1 {
        invariant comb.is_starting(layout, empty, top_side, down, across)

        corner = Cell { row: down * top_side, column: across * top_side }
        proof parts_are_ranked(large, top_level)
        comb.add_parts<2>(layout, large, corner, 0)
      }
    }
  }

  comb
}

// Returns the next cell that isn't sold out.
pub simd fn Comb.next(edit self, layout: Layout) -> Key? {
  spec band = layout.band()

  proved require @is_for(layout)
  claim terminates
  claim @is_for(layout)
  claim if result is some(key) {
    key == band.key(cell_in(key)) and (old self).has_left(band, cell_in(key))
  }

  claim every cell: Cell {
    if (old self).has_left(band, cell) { result is some(key) and key <= band.key(cell) }
  }

  claim every cell: Cell {
    @has_left(band, cell) == ((old self).has_left(band, cell) and result != band.key(cell))
  }

  spec var last = 0
  loop {
    // A lead only gives way to greater ones, so each pass takes a greater lead than the last, or
    // uses up a copy of the same one.
    invariant @is_for(layout)
      and every cell: Cell { @has_left(band, cell) == (old self).has_left(band, cell) }

    invariant 0 <= last < lead_limit and every lead: Int {
      if @leads.count(lead) > 0 { lead >= last }
    }

    decreases (lead_limit - last, @leads.count(last))

    proof leads_are_below(self, layout)
    least = try @leads.pop_least()
    lead = Lead(least)
    key = key_in(lead)
    is_next = key >= @floor and @fits(cell_in(key))
    @floor = max(@floor, key + 1)
    @follow(layout, lead)
    if is_next { return key }

    spec last = lead
  }
}

inline fn Comb.fits(self, cell: Cell) -> Bool { @region.has(cell) and @days.has(cell) }

// Adds leads for all that's left of what a lead stood for.
inline fn Comb.follow(edit self, layout: Layout, lead: Lead) {
  proved require @is_sound(layout), is_lead(layout, lead)
  claim @extends(old self, layout)
  claim every other: Cell {
    if stands_for(layout, lead, other) { @covers(layout, other) }
  }

  cell = cell_in(key_in(lead))
  if layout is :large(large) and depth_in(lead) > 0 {
    var rank = rank_in(lead)
    if depth_in(lead) == top_level + 1 {
      proof descending(large.band, large.minima, cell, 2, rank)
      @add_parts<2>(layout, large, cell, rank + 1)
      rank = 0  // It's the minimum of its own block at level 1.
    }

    // The parts from this rank on are the cell's own, which is opened below, and the later ones.
    proof descending(large.band, large.minima, cell, 1, rank)
    @add_parts<1>(layout, large, cell, rank + 1)
  }

  @open(layout, cell)
}

// Adds leads for the parts of `cell`'s table at a level, from rank `first` on. It's compiled for
// each level, since a level that's only known at run time slows some searches by a tenth.
simd fn Comb.add_parts<M: Meter + Plain, level>(
  edit self,
  layout: Layout,
  large: LargeBand,
  cell: Cell,
  first: Int,
) {
  proved require @is_sound(layout), is_large(layout, large), large.band.has(cell)
  proved require 0 < level <= top_level, 0 <= first <= 16
  claim @extends(old self, layout) and @covers_ranks(layout, large, level, cell, first, 16)

  var skipped = first
  while large.minima.next_part(large.band, level, cell, skipped, @region) is some((rank, least)) {
    invariant first <= skipped <= 16
      and @extends(old self, layout)
      and @covers_ranks(layout, large, level, cell, first, skipped)
    decreases 16 - skipped

    proof entry_is_part(large, level, cell, rank)
    if @is_worth_reading(level, least) and @put_off(layout, large, least, level, rank) { return }
    if level == 2 { @add_parts<1>(layout, large, least, 0) } else { @open(layout, least) }
    skipped = rank + 1
  }
}

// A large band's tables only say where a minimum is, so a lead costs a read. On a route with few
// fares in each block, those could add up to most of its prices. They'd seldom put anything off if
// the stay is too short or too long, and never if the named days have no trip.
inline fn Comb.is_worth_reading(self, level: Level, least: Cell) -> Bool {
  // A sold-out part has its minimum in its corner. At the top level, one read rules out 16 blocks.
  part_side = side_of(top_level - 1)
  if level == top_level and least.row % part_side == 0 and least.column % part_side == 0 {
    return true
  }

  @region.left <= least.column <= @region.right and (@has_met_days or @days.has(least))
}

// Adds one lead for a table's parts from `rank` on, unless their minimum is below the floor.
inline fn Comb.put_off(
  edit self,
  layout: Layout,
  large: LargeBand,
  least: Cell,
  level: Level,
  rank: Rank,
) -> Bool {
  proved require @is_sound(layout), is_large(layout, large), large.band.has(least)
  proved require level > 0, large.minima.entry(level, least, rank) == least
  claim @extends(old self, layout)
  claim if result { @covers_ranks(layout, large, level, least, rank, 16) }

  key = @key_at(layout, least)
  if key < @floor { return false }
  @add(layout, key, level + 1, rank)
  true
}

// If a lead is sold out, then so is all that it stands for.
inline fn Comb.add(edit self, layout: Layout, key: Key, depth: Depth, rank: Rank) {
  proved require @is_sound(layout), can_lead(layout, key, depth, rank)
  claim @has_gained(old self, layout, key)
  claim every other: Cell {
    if leads_to(layout, key, depth, rank, other) { @covers(layout, other) }
  }

  proof lead_is_made(layout, key, depth, rank)
  if code_in(key) >= layout.sold_out() { return }
  @leads.push(lead_of(key, depth, rank))
  @has_met_days = @has_met_days or @days.has(cell_in(key))
}

// Adds a lead for what's left of `cell`'s block.
inline fn Comb.open(edit self, layout: Layout, cell: Cell) {
  proved require @is_sound(layout), layout is :small(_) or layout.band().has(cell)
  claim @extends(old self, layout)
  claim every other: Cell {
    if shares_block(other, cell) { @covers(layout, other) }
  }

  // Going by rank is slower for each strip, and seldom stops early if other days are cheaper.
  least = if layout is :large(large)
      and large.minima.next_part(large.band, 0, cell, 0, @region) is some((_, first))
      and @days.has(first) {
    @least_by_rank(layout, large, cell)
  } else {
    @least_by_column(layout, cell)
  }

  if Key.of(least) is some(key) { @add(layout, key, 0, 0) }
}

// Returns the least key that's left in `cell`'s block. If there's none, it returns `no_key` or a
// sold-out cell's.
inline fn Comb.least_by_column(edit self, layout: Layout, cell: Cell) -> Int {
  spec band = layout.band()

  proved require @is_sound(layout)
  claim @has_only_read(old self) and @is_found(band, cell, result)
  claim every other: Cell {
    if @has_left(band, other) and shares_block(other, cell) { result <= band.key(other) }
  }

  left = cell.column - cell.column % block_side
  var least = no_key
  for column in max(left, @region.left)..min(left + block_side, @region.right + 1) {
    invariant every other: Cell {
      if @has_left(band, other) and shares_block(other, cell) and other.column < column {
        least <= band.key(other)
      }
    }

    least = min(least, @least_in_strip(layout, Cell { row: cell.row, column }, none))
  }

  least
}

// It's `least_by_column`, but takes the strips in the order of their minima. The first minimum
// that's left rules out all the later strips, so it reads few of the named days' prices where those
// are the cheapest.
inline fn Comb.least_by_rank(edit self, layout: Layout, large: LargeBand, cell: Cell) -> Int {
  spec band = layout.band()

  proved require @is_sound(layout), is_large(layout, large), band.has(cell)
  claim @has_only_read(old self) and @is_found(band, cell, result)
  claim every other: Cell {
    if @has_left(band, other) and shares_block(other, cell) { result <= band.key(other) }
  }

  proof parts_are_ranked(large, 0)
  var least = no_key, skipped = 0
  while large.minima.next_part(large.band, 0, cell, skipped, @region) is some((rank, first)) {
    invariant 0 <= skipped <= 16 and @has_only_read(old self) and @is_found(band, cell, least)
    invariant every other: Cell {
      if @has_left(band, other) and shares_block(other, cell) {
        least <= band.key(other) or large.minima.is_ranked_from(0, other, skipped)
      }
    }

    decreases 16 - skipped

    proof entry_is_part(large, 0, cell, rank)

    // If `cell` fits, then it has just been read, and is below the floor.
    minimum = if first != cell and @fits(first) { @key_at(layout, first) } else { none }
    key = @least_in_strip(layout, first, minimum)
    least = min(least, key)
    if key == minimum { break }
    skipped = rank + 1
  }

  least
}

// It's `least_by_column` for one strip. It stops at the strip's minimum if that's left, or else it
// would read most prices of a route that only flies on these days. A sheet's table has the minimum,
// but a large band's only says where it is, so the caller may have read it as `known`.
inline fn Comb.least_in_strip(edit self, layout: Layout, cell: Cell, known: Key?) -> Int {
  spec band = layout.band()

  proved require @is_sound(layout), if known is some(key) { is_strip_minimum(band, cell, key) }
  claim @has_only_read(old self) and @is_found(band, cell, result)
  claim every other: Cell {
    if @has_left(band, other) and shares_strip(other, cell) { result <= band.key(other) }
  }

  (top, column) = (cell.row - cell.row % strip_size, cell.column)
  phase = @days.phase_in(column) else return no_key
  rows = @region.rows_in(column)
  (first, last) = (max(rows.low, top), min(rows.high, top + strip_size - 1))
  if first > last { return no_key }

  strip = Cell { row: first, column }
  minimum = if layout is :small(sheet) { sheet.strip_minimum(strip) } else { known }
  if minimum is some(key)
      and cell_in(key).row % week == phase
      and rows.has(cell_in(key).row)
      and key >= @floor {
    return key
  }

  var least = no_key, row = first + (phase - first).floor_mod(week)
  while row <= last {
    invariant row >= first and row % week == phase
    invariant every other: Cell {
      if @has_left(band, other) and shares_strip(other, cell) and other.row < row {
        least <= band.key(other)
      }
    }

    key = @key_at(layout, Cell { row, column })
    least = min(least, if key >= @floor { key } else { no_key })
    row += week
  }

  least
}

inline fn Comb.key_at(edit self, layout: Layout, cell: Cell) -> Key {
  proved require layout.band().has(cell)
  claim @has_only_read(old self) and result == layout.band().key(cell)

  code = layout.code_at(cell)
  @meter.note_read(is_price: code < layout.sold_out())
  key_of(code, cell)
}
