// The index sees a route as a grid, with a row for each departure day and a column for each length
// of stay. That turns the calendar's diagonal band into a rectangle.

// The most rows or columns that a grid can have. It lets a cell and its price code share one Int.
pub const max_span = 16_000

pub type Span = Int where 0 <= it <= max_span
pub type Coordinate = Int where 0 <= it < 1 << 14

pub data Cell { row: Coordinate, column: Coordinate }

// A price's position in the sorted list of a route's distinct prices, so codes compare as their
// prices do. A grid has fewer than 2^28 cells, and so fewer prices than that.
pub type Code = Int where 0 <= it < 1 << 28
