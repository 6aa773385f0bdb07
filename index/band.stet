// Stores a grid of prices as narrow codes into a price list.

import ./grid { Cell, Code, Span }
import ./narrow { Narrow, Natural }

// A strip is this many consecutive rows of one column, and its codes lie side by side in memory.
// Strips run that way because travelers tend to allow many departures and few lengths of stay.
pub const strip_size = 16

pub data Offer { cell: Cell, price: Natural }

pub type Band {
  pub readonly rows: Span,
  pub readonly columns: Span,

  // The code of a cell that has no price. It's one past the last price's, so it's never a minimum
  // while anything is on sale.
  pub readonly sold_out: Code,
  prices: Narrow,
  codes: Narrow,
}

// A cell that has no offer is sold out. If it has several, it keeps the highest price.
pub fn Band.new(rows: Span, columns: Span, take offers: List<Offer>) -> Band {
  offers.sort_by_int(offer => offer.price)
  var prices = offers.map(offer => offer.price)
  prices.dedup()

  var codes = Narrow.filled(rows.round_up(strip_size) * columns, prices.size), code = 0
  for offer in offers {
    code += Int(offer.price != prices[code])
    codes.set(position(offer.cell, columns), code)
  }

  Band { rows, columns, sold_out: prices.size, prices: Narrow.of(prices), codes }
}

fn position(cell: Cell, columns: Span) -> Int {
  (cell.row / strip_size * columns + cell.column) * strip_size + cell.row % strip_size
}

pub inline fn Band.code_at(self, cell: Cell) -> Code { @codes.get(position(cell, @columns)) }

pub inline fn Band.price_of(self, code: Code) -> Natural { @prices.get(code) }

// Returns none if the cell is sold out, or lies outside the grid.
pub fn Band.price_at(self, row: Int, column: Int) -> Natural? {
  if not (0 <= row < @rows and 0 <= column < @columns) { return none }
  code = @code_at(Cell { row, column })
  if code == @sold_out { none } else { @price_of(code) }
}

pub fn Band.byte_size(self) -> Int { @prices.byte_size() + @codes.byte_size() }
