// Goes through a region's cells that are on chosen days of the week, from the least key up, in
// either layout.
//
// The tables of minima say little about those cells, since the days that travelers want are often
// the dearest. So a comb only uses them to put off blocks, and reads no other day's cells in a
// block that it opens.
//
// It keeps a queue with a lead for each block. That's the key of one of the block's cells, and no
// cell that's still to come from that block has a smaller one.

must only panic explicitly

import ./band { Band }
import ./days { Days, week }
import ./grid { Cell, Key, cell_in, code_in, key_of }
import ./layout { Layout, block_side }
import ./queue { Queue }
import ./region { Region }

// It has given the keys below `floor`, or leaves them out.
pub type Comb {
  region: Region,
  days: Days,
  floor: Key,
  leads: Queue,
  codes_read: Int = 0,  // Only tests read this, so it may wrap around.
}

// Whether a cell is in the region, on the days and on sale, and hasn't been given or left out.
pub spec fn Comb.has_left(self, band: Band, cell: Cell) -> Bool {
  @region.has(cell)
    and @days.has(cell)
    and band.code(cell) < band.sold_out
    and band.key(cell) >= @floor
}

pub simd fn Comb.start(layout: Layout, region: Region, days: Days, floor: Key) -> Comb {
  var comb = Comb { region, days, floor, leads: Queue.new() }
  for down in region.top / block_side..region.bottom / block_side + 1 {
    for across in region.left / block_side..region.right / block_side + 1 {
      comb.add(layout, layout.least_in_block(Cell {
        row: down * block_side,
        column: across * block_side,
      }))

      comb.codes_read +%= 1
    }
  }

  comb
}

// Returns the next cell that isn't sold out.
pub fn Comb.next(edit self, layout: Layout) -> Key? {
  loop {
    key = Key(try @leads.pop_least())
    cell = cell_in(key)
    if @least_in_block(layout, cell, max(key + 1, @floor)) is some(next) { @add(layout, next) }
    if key >= @floor and @region.has(cell) and @days.has(cell) {
      @floor = key + 1
      return key
    }
  }
}

// If a lead is sold out, then so is the rest of its block.
inline fn Comb.add(edit self, layout: Layout, key: Key) {
  if code_in(key) < layout.sold_out() { @leads.push(key) }
}

// Looks at the cells of `cell`'s block that are in the region and on the days, and returns their
// least key that's at least `floor`. That may be a sold-out cell's.
inline fn Comb.least_in_block(edit self, layout: Layout, cell: Cell, floor: Int) -> Key? {
  (top, left) = (cell.row - cell.row % block_side, cell.column - cell.column % block_side)
  var least = no_key
  for column in max(left, @region.left)..min(left + block_side, @region.right + 1) {
    phase = @days.phase_in(column) else continue
    rows = @region.rows_in(column)
    first = max(rows.low, top)
    for row in first + (phase - first).floor_mod(week)
        ..min(rows.high + 1, top + block_side) by week {
      key = key_of(layout.code_at(Cell { row, column }), Cell { row, column })
      least = min(least, if key >= floor { key } else { no_key })
      @codes_read +%= 1
    }
  }

  Key.of(least)
}

const no_key = 1 << 56
