// The two ways that a route keeps its band, and how to read either one.

must only panic explicitly

import ./band { Band, in_strip }
import ./grid { Cell, Code }
import ./minima { Minima }
import ./sheet { Sheet }

// A band that's too large for a sheet is slower to search, and needs tables at several levels.
pub type Layout = small(Sheet) | large(Box<LargeBand>)

pub data LargeBand { band: Band, minima: Minima }

pub spec fn Layout.band(self) -> Band {
  match self {
    :small(sheet) => sheet.band
    :large(large) => large.band
  }
}

pub spec fn Layout.is_valid(self) -> Bool {
  if self is :large(large) { large.minima.is_for(large.band) } else { true }
}

pub fn layout_of(take band: Band) -> Layout {
  claim identical(result.band(), band) and result.is_valid()

  if Sheet.of(band) is some(sheet) { return :small(sheet) }
  :large(Box.of(LargeBand { minima: Minima.of(band), band }))
}

pub inline fn Layout.sold_out(self) -> Code {
  claim result == @band().sold_out

  match self {
    :small(sheet) => sheet.sold_out
    :large(large) => large.band.sold_out
  }
}

pub inline fn Layout.code_at(self, cell: Cell) -> u32 {
  proved require @band().stores(cell)
  claim result == @band().code(cell)

  match self {
    :small(sheet) => sheet.code_at(cell)
    :large(large) => u32(large.band.code_at(cell))
  }
}

// Returns the codes of `cell`'s strip, from the top down.
pub inline fn Layout.strip_at(self, cell: Cell) -> [u32; 16] {
  proved require @band().stores(cell)
  claim every lane in 0..16 { result[lane] == @band().code(in_strip(cell, lane)) }

  match self {
    :small(sheet) => sheet.strip_at(cell)
    :large(large) => large.band.strip_at(cell)
  }
}
