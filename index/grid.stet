// The index sees a route as a grid, with a row for each departure day and a column for each length
// of stay. That turns the calendar's diagonal band into a rectangle.

// The most rows or columns that a grid can have. It lets a cell and its price code share one Int.
pub const max_span = 16_000

pub type Span = Int where 0 <= it <= max_span
pub type Coordinate = Int where 0 <= it < 1 << 14

pub data Cell { row: Coordinate, column: Coordinate }

// Where a grid lies in the calendar.
pub spec data Grid { first_day: Int, shortest_stay: Int, rows: Span, columns: Span }

pub spec fn Grid.cell_at(self, day: Int, nights: Int) -> Cell? {
  (row, column) = (day - @first_day, nights - @shortest_stay)
  if 0 <= row < @rows and 0 <= column < @columns { Cell { row, column } } else { none }
}

// A price's position in the sorted list of a route's distinct prices, so codes compare as their
// prices do. A grid has no more prices than cells.
pub type Code = Int where 0 <= it <= max_code

pub const max_code = max_span * max_span

// A code, a row and a column in one number, so that one comparison orders two trips.
pub type Key = Int where 0 <= it < key_limit

pub const key_limit = 1 << 56

pub fn key_of(code: Code, cell: Cell) -> Key {
  claim code_in(result) == code and cell_in(result) == cell

  (code << 28) + (cell.row << 14) + cell.column
}

pub fn code_in(key: Key) -> Int { key >> 28 }

pub fn cell_in(key: Key) -> Cell { Cell { row: (key >> 14) & 0x3fff, column: key & 0x3fff } }

pub proof fn keys_order_by_code_then_row_then_column(a: Code, at_a: Cell, b: Code, at_b: Cell) {
  claim (key_of(a, at_a) < key_of(b, at_b))
    == ((a, at_a.row, at_a.column) < (b, at_b.row, at_b.column))
}
