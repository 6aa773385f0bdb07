// The two ways that a route keeps its band, and how to read either one.

must only panic explicitly

import ./band { Band, in_strip, shares_strip, strip_size }
import ./grid { Cell, Code, Key, cell_in, key_of }
import ./minima { Minima }
import ./sheet { Sheet, cell_of, keys_keep_order }

// A band that's too large for a sheet is slower to search, and needs tables at several levels.
pub type Layout = small(Sheet) | large(Box<LargeBand>)

pub data LargeBand { band: Band, minima: Minima }

pub spec fn Layout.band(self) -> Band {
  match self {
    :small(sheet) => sheet.band
    :large(large) => large.band
  }
}

pub spec fn Layout.is_valid(self) -> Bool {
  if self is :large(large) { large.minima.is_for(large.band) } else { true }
}

pub fn layout_of(take band: Band) -> Layout {
  claim identical(result.band(), band) and result.is_valid()

  if Sheet.of(band) is some(sheet) { return :small(sheet) }
  :large(Box.of(LargeBand { minima: Minima.of(band), band }))
}

pub inline fn Layout.sold_out(self) -> Code {
  claim result == @band().sold_out

  match self {
    :small(sheet) => sheet.sold_out
    :large(large) => large.band.sold_out
  }
}

pub inline fn Layout.code_at(self, cell: Cell) -> u32 {
  proved require @band().stores(cell)
  claim result == @band().code(cell)

  match self {
    :small(sheet) => sheet.code_at(cell)
    :large(large) => u32(large.band.code_at(cell))
  }
}

// Returns the codes of `cell`'s strip, from the top down.
pub inline fn Layout.strip_at(self, cell: Cell) -> [u32; 16] {
  proved require @band().stores(cell)
  claim every lane in 0..16 { result[lane] == @band().code(in_strip(cell, lane)) }

  match self {
    :small(sheet) => sheet.strip_at(cell)
    :large(large) => large.band.strip_at(cell)
  }
}

// Returns the least key of `cell`'s strip, if a table has it. Only a sheet's does.
pub inline fn Layout.known_minimum(self, cell: Cell) -> Key? {
  proved require @band().has(cell)
  claim if result is some(key) {
    key == @band().key(cell_in(key)) and shares_strip(cell_in(key), cell) and every other: Cell {
      if shares_strip(other, cell) { key <= @band().key(other) }
    }
  }

  :small(sheet) = self else return none
  key = sheet.least_key(cell.row / strip_size, cell.column)
  prove every other: Cell {
    if shares_strip(other, cell) { sheet.band.key(cell_of(key)) <= sheet.band.key(other) }
  } by {
    if shares_strip(other, cell) {
      keys_keep_order(sheet, sheet.key_at(other.row, other.column), key)
    }
  }

  key_of(sheet.code_of(key), cell_of(key))
}

// A block is 16 strips side by side, and so is square.
pub const block_side = strip_size

pub spec fn shares_block(a: Cell, b: Cell) -> Bool {
  a.row / block_side == b.row / block_side and a.column / block_side == b.column / block_side
}

// Returns the least key of the block that starts at `corner`, which may be a sold-out cell's.
pub inline fn least_in_block(sheet: Sheet, corner: Cell) -> Key {
  proved require sheet.band.has(corner)
  proved require corner.row % block_side == 0, corner.column % block_side == 0
  claim result == sheet.band.key(cell_in(result)) and shares_block(cell_in(result), corner)
  claim every cell: Cell {
    if sheet.band.has(cell) and shares_block(cell, corner) { result <= sheet.band.key(cell) }
  }

  key = sheet.least_in_group(corner.row / strip_size, corner.column)
  prove every cell: Cell {
    if sheet.band.has(cell) and shares_block(cell, corner) {
      sheet.band.key(cell_of(key)) <= sheet.band.key(cell)
    }
  } by {
    if sheet.band.has(cell) {
      keys_keep_order(sheet, sheet.key_at(cell.row, cell.column), key)
    }
  }

  key_of(sheet.code_of(key), cell_of(key))
}
