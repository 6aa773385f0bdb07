import random
import ./samples { band_of, whole }

test "each block lists its parts' minima in order" {
  (rows, columns) = each((1, 1), (16, 16), (17, 33), (270, 18), (18, 270))
  level: Level = each(0, 1, 2)
  var rng = random.new(rows)
  band = band_of(rows, columns, (_, _) => if rng.chance(0.7) { rng.below(90) } else { none })
  minima = Minima.of(band)

  (side, height, width) = [(16, 16, 1), (64, 16, 16), (256, 64, 64)][level]
  var blocks = Map<(Int, Int), Map<(Int, Int), Key>>()
  for row in 0..rows {
    for column in 0..columns {
      key = key_of(band.code_at(Cell { row, column }), Cell { row, column })
      edit parts = blocks.get_or_insert((row / side, column / side), Map())
      edit least = parts.get_or_insert((row / height, column / width), key)
      least = min(least, key)
    }
  }

  for (down, across), parts in blocks {
    corner = Cell { row: down * side, column: across * side }
    var listed = List<Cell>(), skipped = 0
    while minima.next_part(band, level, corner, skipped, whole(band)) is some((rank, cell)) {
      listed.push(cell)
      skipped = rank + 1
    }

    expect listed == parts.values().sorted().map(key => cell_in(key))
  }
}
