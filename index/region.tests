type Small = Int where -2 <= it <= 9

fn interval(ends: (Small, Small)) -> Interval {
  Interval { low: min(ends.0, ends.1), high: max(ends.0, ends.1) }
}

test "a rectangle overlaps a region exactly when it has one of its cells" (
  rows: (Small, Small),
  columns: (Small, Small),
  diagonals: (Small, Small),
) {
  region = Region.of(6, 5, interval(rows), interval(columns), interval(diagonals)) else return
  for top in 0..7 {
    for left in 0..6 {
      corners = [(0, 0), (0, 1), (1, 0), (1, 1)]
      has_cell =
        corners.any(((down, across)) => region.has(Cell { row: top + down, column: left + across }))
      expect region.overlaps(i16(top), i16(top + 1), i16(left), i16(left + 1)) == has_cell
    }
  }
}

test "intervals can be as wide as an Int" {
  all = Interval { low: Int.min_value(), high: Int.max_value() }
  region = try Region.of(16_000, 16_000, all, all, all)
  expect region.has(Cell { row: 0, column: 0 }) and region.has(Cell { row: 15_999, column: 15_999 })
  expect Region.of(0, 0, all, all, all) is none
}
