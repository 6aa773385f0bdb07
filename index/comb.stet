// Goes through a region's cells that are on chosen days of the week, from the least key up, in
// either layout.
//
// The tables of minima say little about those cells, since the days that travelers want are often
// the dearest. So a comb only uses them to put off blocks, and reads no other day's cells in a
// block that it opens.
//
// It keeps a queue with a lead for each block. That's the key of one of the block's cells, and no
// cell that's still to come from that block has a smaller one.

part proofs/comb

must only panic explicitly

import ./band { Band }
import ./days { Days, week }
import ./grid { Cell, Key, cell_in, code_in, key_of }
import ./layout { Layout, block_side, shares_block }
import ./queue { Queue }
import ./region { Region }

// It has given the keys below `floor`, or leaves them out.
pub type Comb {
  region: Region,
  days: Days,
  floor: Key,
  leads: Queue,

  // Only tests read these, so they may wrap around. The second leaves out sold-out cells.
  codes_read: Int = 0,
  prices_read: Int = 0,
}

// Whether a cell is in the region, on the days and on sale, and hasn't been given or left out.
pub spec fn Comb.has_left(self, band: Band, cell: Cell) -> Bool {
  @region.has(cell)
    and @days.has(cell)
    and band.code(cell) < band.sold_out
    and band.key(cell) >= @floor
}

pub simd fn Comb.start(layout: Layout, region: Region, days: Days, floor: Key) -> Comb {
  spec band = layout.band()

  proved require layout.is_valid(), region.bottom < band.rows, region.right < band.columns
  claim result.is_for(band)
  claim every cell: Cell {
    result.has_left(band, cell)
      == (region.has(cell)
        and days.has(cell)
        and band.code(cell) < band.sold_out
        and band.key(cell) >= floor)
  }

  var comb = Comb { region, days, floor, leads: Queue.new() }
  for down in region.top / block_side..region.bottom / block_side + 1 {
    for across in region.left / block_side..region.right / block_side + 1 {
      invariant comb.is_starting(band, region, days, floor, down, across)

      corner = Cell { row: down * block_side, column: across * block_side }
      key = layout.least_in_block(corner)
      comb.add(layout, key)
      comb.codes_read +%= 1
      comb.prices_read +%= Int(layout is :large(_) and code_in(key) < layout.sold_out())
    }
  }

  comb
}

// Returns the next cell that isn't sold out.
pub fn Comb.next(edit self, layout: Layout) -> Key? {
  spec band = layout.band()

  proved require @is_for(band)
  claim terminates
  claim @is_for(band)
  claim if result is some(key) {
    key == band.key(cell_in(key)) and (old self).has_left(band, cell_in(key))
  }

  claim every cell: Cell {
    if (old self).has_left(band, cell) { result is some(key) and key <= band.key(cell) }
  }

  claim every cell: Cell {
    @has_left(band, cell) == ((old self).has_left(band, cell) and result != band.key(cell))
  }

  spec var last = 0
  loop {
    // A lead only gives way to a greater one, so each pass takes a greater lead than the last, or
    // uses up a copy of the same one.
    invariant @is_for(band) and @has_same_cells(old self)
    invariant 0 <= last < no_key and every lead: Int {
      if @leads.count(lead) > 0 { lead >= last }
    }

    decreases (no_key - last, @leads.count(last))

    spec before = self
    least = try @leads.pop_least()
    prove before.leads.count(least) > 0
    key = Key(least)
    cell = cell_in(key)
    if @least_in_block(layout, cell, max(key + 1, @floor)) is some(next) { @add(layout, next) }

    // The new lead stands for all that the old one did, apart from that one's own cell.
    prove every other: Cell {
      if before.has_left(band, other) and other != cell { @covers(band, other) }
    }

    if key >= @floor and @region.has(cell) and @days.has(cell) {
      @floor = key + 1
      return key
    }

    spec last = key
  }
}

// If a lead is sold out, then so is the rest of its block.
inline fn Comb.add(edit self, layout: Layout, key: Key) {
  spec band = layout.band()

  proved require @is_sound(band), key == band.key(cell_in(key))
  claim @is_sound(band) and @has_same_cells(old self)
  claim every lead: Int {
    @leads.count(lead)
      == (old @leads).count(lead) + Int(lead == key and code_in(key) < band.sold_out)
  }

  claim every cell: Cell {
    if (old self).covers(band, cell) or @has_left(band, cell) and stands_for(band, key, cell) {
      @covers(band, cell)
    }
  }

  if code_in(key) < layout.sold_out() { @leads.push(key) }
}

// Looks at the cells of `cell`'s block that are in the region and on the days, and returns their
// least key that's at least `floor`. That may be a sold-out cell's.
inline fn Comb.least_in_block(edit self, layout: Layout, cell: Cell, floor: Int) -> Key? {
  spec band = layout.band()

  proved require @region.bottom < band.rows, @region.right < band.columns
  claim @has_same_cells(old self) and identical(@leads, old @leads)
  claim is_found(band, cell, floor, result else no_key)
  claim every other: Cell {
    if @is_sought(band, cell, floor, other) { result is some(key) and key <= band.key(other) }
  }

  (top, left) = (cell.row - cell.row % block_side, cell.column - cell.column % block_side)
  var least = no_key
  for column in max(left, @region.left)..min(left + block_side, @region.right + 1) {
    invariant is_found(band, cell, floor, least) and every other: Cell {
      if @is_sought(band, cell, floor, other) and other.column < column { least <= band.key(other) }
    }

    phase = @days.phase_in(column) else continue
    rows = @region.rows_in(column)
    (first, last) = (max(rows.low, top), min(rows.high, top + block_side - 1))
    if first > last { continue }

    // Without this, it would read most prices of a route that only flies on these days.
    if layout.known_minimum(Cell { row: first, column }) is some(key)
        and cell_in(key).row % week == phase
        and rows.has(cell_in(key).row)
        and key >= floor {
      least = min(least, key)
      continue
    }

    var row = first + (phase - first).floor_mod(week)
    while row <= last {
      invariant row >= first and row % week == phase
      invariant is_found(band, cell, floor, least) and every other: Cell {
        if @is_sought(band, cell, floor, other) and (other.column, other.row) < (column, row) {
          least <= band.key(other)
        }
      }

      key = key_of(layout.code_at(Cell { row, column }), Cell { row, column })
      least = min(least, if key >= floor { key } else { no_key })
      @codes_read +%= 1
      @prices_read +%= Int(code_in(key) < layout.sold_out())
      row += week
    }
  }

  Key.of(least)
}

const no_key = 1 << 56
