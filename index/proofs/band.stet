part of band

spec fn position_of(cell: Cell, columns: Span) -> Int {
  opaque

  claim result >= 0

  (cell.row / strip_size * columns + cell.column) * strip_size + cell.row % strip_size
}

proof fn position_is_inside(cell: Cell, rows: Span, columns: Span) {
  require cell.row < rows.ceil_div(strip_size) * strip_size, cell.column < columns
  claim position_of(cell, columns) - cell.row % strip_size + strip_size
    <= rows.ceil_div(strip_size) * strip_size * columns
}

proof fn positions_differ(rows: Span, columns: Span) {
  claim every cell: Cell {
    if cell.row < rows.ceil_div(strip_size) * strip_size and cell.column < columns {
      position_of(cell, columns) < rows.ceil_div(strip_size) * strip_size * columns
    }
  }

  claim every a: Cell {
    every b: Cell {
      if a.column < columns
          and b.column < columns
          and position_of(a, columns) == position_of(b, columns) {
        a == b
      }
    }
  }
}
