// The cells that a search may return. A departure window limits the rows and a length of stay the
// columns. A return window limits row + column, which cuts two corners off and leaves a hexagon.

must only panic explicitly

import ./grid { Cell, Coordinate, Span }

// The integers from `low` to `high`, including both.
pub data Interval { low: Int, high: Int }

pub fn Interval.has(self, number: Int) -> Bool { @low <= number <= @high }

// A cell's row + column, which is the same for all the trips that return on one day.
pub type Diagonal = Int where 0 <= it < 1 << 15

// It's never empty, and each side touches a cell. So a block that overlaps all three of its ranges
// has a cell inside it.
pub type Region {
  pub readonly top: Coordinate,
  pub readonly bottom: Coordinate,
  pub readonly left: Coordinate,
  pub readonly right: Coordinate,
  pub readonly first_diagonal: Diagonal,
  pub readonly last_diagonal: Diagonal,
} where top <= bottom, left <= right, first_diagonal <= last_diagonal

// Returns the cells of a grid that lie in all three intervals, or none if there aren't any.
pub fn Region.of(
  height: Span,
  width: Span,
  rows: Interval,
  columns: Interval,
  diagonals: Interval,
) -> Region? {
  claim if result is some(region) { region.bottom < height and region.right < width }
  claim every cell: Cell {
    (result is some(region) and region.has(cell))
      == (cell.row < height
        and cell.column < width
        and rows.has(cell.row)
        and columns.has(cell.column)
        and diagonals.has(cell.row + cell.column))
  }

  top = max(rows.low, 0)
  bottom = min(rows.high, height - 1)
  left = max(columns.low, 0)
  right = min(columns.high, width - 1)
  if top > bottom or left > right { return none }

  first_diagonal = max(diagonals.low, top + left)
  last_diagonal = min(diagonals.high, bottom + right)
  if first_diagonal > last_diagonal { return none }

  Region {
    top: max(top, first_diagonal - right),
    bottom: min(bottom, last_diagonal - left),
    left: max(left, first_diagonal - bottom),
    right: min(right, last_diagonal - top),
    first_diagonal,
    last_diagonal,
  }
}

pub inline fn Region.has(self, cell: Cell) -> Bool {
  @overlaps(i16(cell.row), i16(cell.row), i16(cell.column), i16(cell.column))
}

// Whether a rectangle has a cell in the region. It has no branches and works in 16 bits, so that
// one vector can test 16 blocks.
pub inline fn Region.overlaps(self, top: i16, bottom: i16, left: i16, right: i16) -> Bool {
  proved require 0 <= top < 1 << 14,
    0 <= bottom < 1 << 14,
    0 <= left < 1 << 14,
    0 <= right < 1 << 14

  (top <= i16(@bottom))
    & (bottom >= i16(@top))
    & (left <= i16(@right))
    & (right >= i16(@left))
    & (top + left <= i16(@last_diagonal))
    & (bottom + right >= i16(@first_diagonal))
}

// The rows of a column that are in the region, of which there may be none.
pub inline fn Region.rows_in(self, column: Coordinate) -> Interval {
  claim every row: Coordinate { result.has(row) == @has(Cell { row, column }) }

  if not (@left <= column <= @right) { return Interval { low: 0, high: -1 } }
  Interval { low: max(@top, @first_diagonal - column), high: min(@bottom, @last_diagonal - column) }
}
