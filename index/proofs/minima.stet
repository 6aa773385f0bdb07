part of minima

spec fn Minima.index_of(self, level: Level, cell: Cell) -> Int {
  opaque
  @starts[level] + cell.row / side_of(level) * @across[level] + cell.column / side_of(level)
}

spec fn Minima.places_for(self, level: Level, corner: Cell) -> [Place; 16] {
  @tables.get(@index_of(level, corner)) else [0; 16]
}

spec fn entry_in(places: [Place; 16], corner: Cell, rank: Rank) -> Cell {
  opaque
  cell_at(places[rank], corner)
}

spec fn Minima.has_table(self, band: Band, level: Level, corner: Cell) -> Bool {
  0 <= @index_of(level, corner) < @tables.size
    and is_table(band, level, corner, @tables[@index_of(level, corner)])
}

spec fn is_block(band: Band, level: Level, corner: Cell) -> Bool {
  band.has(corner) and corner == corner_of(level + 1, corner)
}

spec fn Minima.has_level(self, band: Band, level: Level) -> Bool {
  opaque
  every corner: Cell {
    if is_block(band, level, corner) { @has_table(band, level, corner) }
  }
}

// Whether it has the levels below, and this one's tables are right so far.
spec fn Minima.is_building(self, band: Band, level: Level) -> Bool {
  (every lower in 0..level { @has_level(band, lower) }) and every corner: Cell {
    if is_block(band, level, corner) and @index_of(level, corner) < @tables.size {
      @has_table(band, level, corner)
    }
  }
}

// Whether a cell is the least that the band has in its part, if the band has any there.
spec fn is_least(band: Band, depth: Depth, least: Cell) -> Bool {
  opaque
  (band.has(least) or band.code(least) == band.sold_out) and every cell: Cell {
    if band.has(cell) and are_together(depth, cell, least) {
      band.has(least) and band.key(least) <= band.key(cell)
    }
  }
}

spec fn is_part_minimum(band: Band, level: Level, corner: Cell, key: Key) -> Bool {
  key == band.key(cell_in(key))
    and corner_of(level, cell_in(key)) == corner
    and is_least(band, level, cell_in(key))
}

// Whether a table has the least cell of each of a block's parts, in order.
spec fn is_table(band: Band, level: Level, corner: Cell, places: [Place; 16]) -> Bool {
  opaque
  (every rank: Rank {
    corner_of(level + 1, entry_in(places, corner, rank)) == corner
      and is_least(band, level, entry_in(places, corner, rank))
  })
    and (every rank: Rank {
      every later: Rank {
        if rank < later {
          band.key(entry_in(places, corner, rank)) < band.key(entry_in(places, corner, later))
        }
      }
    })
    and every cell: Cell {
      if corner_of(level + 1, cell) == corner {
        any rank: Rank { are_together(level, entry_in(places, corner, rank), cell) }
      }
    }
}

proof fn levels_stay(before: Minima, after: Minima, band: Band, count: Depth) {
  require before.tables.size <= after.tables.size,
    every at in 0..before.tables.size { after.tables[at] == before.tables[at] }
  require every level in 0..count {
    before.has_level(band, level)
      and after.starts[level] == before.starts[level]
      and after.across[level] == before.across[level]
  }

  claim every level in 0..count { after.has_level(band, level) }

  claim if count <= top_level and after.starts[count] == after.tables.size {
    after.is_building(band, count)
  }
}

proof fn adding_table(
  before: Minima,
  after: Minima,
  band: Band,
  level: Level,
  down: Int,
  across: Int,
  places: [Place; 16],
) {
  spec side = side_of(level)

  require before.is_building(band, level), before.across[level] == band.columns.ceil_div(side)
  require 0 <= down * side < band.rows,
    0 <= across * side < band.columns,
    0 <= across < before.across[level]
  require before.tables.size == before.starts[level] + down * before.across[level] + across
  require is_table(band, level, Cell { row: down * side, column: across * side }, places)
  require after.tables == before.tables + [places],
    after.starts == before.starts,
    after.across == before.across

  claim after.is_building(band, level)

  levels_stay(before, after, band, level)
}

proof fn level_is_built(minima: Minima, band: Band, level: Level) {
  spec side = side_of(level)

  require minima.is_building(band, level), minima.across[level] == band.columns.ceil_div(side)
  require minima.tables.size
    == minima.starts[level] + band.rows.ceil_div(side) * minima.across[level]

  claim minima.has_level(band, level)
}

spec fn has_part_minima(band: Band, level: Level, corner: Cell, keys: [Key; 16]) -> Bool {
  corner == corner_of(level + 1, corner) and every part in 0..16 {
    is_part_minimum(band, level, part_corner(level, corner, part), keys[part])
  }
}

spec fn all_differ(keys: [Key; 16]) -> Bool {
  every a in 0..16 {
    every b in 0..16 { a == b or keys[a] != keys[b] }
  }
}

proof fn keys_differ(band: Band, level: Level, corner: Cell, keys: [Key; 16]) {
  require has_part_minima(band, level, corner, keys)
  claim all_differ(keys)
}

spec fn rank_among(keys: [Key], key: Key) -> Int { keys.count(other => other < key) }

proof fn ranks_keep_order(keys: [Key; 16]) {
  require all_differ(keys)
  claim every a in 0..16 { 0 <= rank_among(keys, keys[a]) < 16 }
  claim every a in 0..16 {
    every b in 0..16 {
      if keys[a] < keys[b] { rank_among(keys, keys[a]) < rank_among(keys, keys[b]) }
    }
  }
}

proof fn ranked_is_table(
  band: Band,
  level: Level,
  corner: Cell,
  keys: [Key; 16],
  places: [Place; 16],
) {
  require has_part_minima(band, level, corner, keys)
  require every part in 0..16 {
    places.get(rank_among(keys, keys[part])) == place_of(cell_in(keys[part]))
  }

  claim is_table(band, level, corner, places)

  keys_differ(band, level, corner, keys)
  ranks_keep_order(keys)
  pigeonhole_in_range(keys, key => rank_among(keys, key), 0, 16)
  prove every part in 0..16 {
    corner_of(level + 1, cell_in(keys[part])) == corner
      and entry_in(places, corner, rank_among(keys, keys[part])) == cell_in(keys[part])
  } by {
    prove is_part_minimum(band, level, part_corner(level, corner, part), keys[part])
    place_reads_back(level, corner, part, cell_in(keys[part]))
    unfold entry_in(places, corner, rank_among(keys, keys[part]))
  }

  prove every rank: Rank {
    any part in 0..16 {
      rank_among(keys, keys[part]) == rank and entry_in(places, corner, rank) == cell_in(keys[part])
    }
  }

  prove every cell: Cell {
    if corner_of(level + 1, cell) == corner {
      any rank: Rank { are_together(level, entry_in(places, corner, rank), cell) }
    }
  } by {
    part = part_of(level, cell)
    prove are_together(level, entry_in(places, corner, rank_among(keys, keys[part])), cell)
  }

  unfold is_table(band, level, corner, places)
}

spec fn part_of(level: Level, cell: Cell) -> Rank {
  claim part_corner(level, corner_of(level + 1, cell), result) == corner_of(level, cell)

  match level {
    0 => cell.column % 16
    1 => cell.row / 16 % 4 * 4 + cell.column / 16 % 4
    else => cell.row / 64 % 4 * 4 + cell.column / 64 % 4
  }
}

proof fn place_reads_back(level: Level, corner: Cell, part: Rank, cell: Cell) {
  require corner == corner_of(level + 1, corner),
    corner_of(level, cell) == part_corner(level, corner, part)
  claim corner_of(level + 1, cell) == corner
  claim cell_at(place_of(cell), corner) == cell
}

proof fn table_is_at(minima: Minima, band: Band, level: Level, cell: Cell) {
  spec bits = side_bits(level)
  spec corner = corner_of(level + 1, cell)

  require minima.has_level(band, level), band.has(cell)

  claim minima.has_table(band, level, corner)
  claim minima.index_of(level, corner)
    == minima.starts[level] + (cell.row >> bits) * minima.across[level] + (cell.column >> bits)
}

proof fn entry_is_at(minima: Minima, level: Level, cell: Cell, rank: Rank) {
  spec corner = corner_of(level + 1, cell)

  claim minima.entry(level, cell, rank) == cell_at(minima.places_for(level, corner)[rank], cell)
}

// What a table says of one of its entries, and of any other cell.
pub proof fn entry_is_least(
  minima: Minima,
  band: Band,
  level: Level,
  cell: Cell,
  rank: Rank,
  other: Cell,
) {
  spec entry = minima.entry(level, cell, rank)

  require minima.has_level(band, level), band.has(cell)

  claim are_together(level + 1, entry, cell)
    and (band.has(entry) or band.code(entry) == band.sold_out)
  claim if band.has(other) and are_together(level, other, entry) {
    band.has(entry) and band.key(entry) <= band.key(other)
  }

  claim every earlier in 0..rank {
    band.key(minima.entry(level, cell, earlier)) < band.key(entry)
  }

  table_is_at(minima, band, level, cell)
}

pub proof fn is_ranked(minima: Minima, band: Band, level: Level, cell: Cell) {
  require minima.has_level(band, level), band.has(cell)
  claim minima.is_ranked_from(level, cell, 0)

  table_is_at(minima, band, level, cell)
}

// No cell in the parts from a rank on is less than that rank's entry.
pub proof fn entry_is_below(minima: Minima, band: Band, level: Level, cell: Cell, first: Rank) {
  require minima.has_level(band, level), band.has(cell), minima.is_ranked_from(level, cell, first)
  claim band.key(minima.entry(level, cell, first)) <= band.key(cell)

  prove every rank: Rank {
    if rank >= first and are_together(level, minima.entry(level, cell, rank), cell) {
      band.key(minima.entry(level, cell, first)) <= band.key(cell)
    }
  } by {
    entry_is_least(minima, band, level, cell, rank, cell)
  }
}

pub proof fn first_is_least(minima: Minima, band: Band, level: Level, cell: Cell) {
  spec first = minima.entry(level, cell, 0)

  require minima.has_level(band, level), band.has(cell)

  claim band.has(first)
    and are_together(level + 1, first, cell)
    and band.key(first) <= band.key(cell)
  claim is_least(band, level + 1, first)

  entry_is_least(minima, band, level, cell, 0, cell)
  prove every other: Cell {
    if band.has(other) and are_together(level + 1, other, cell) {
      band.key(first) <= band.key(other)
    }
  } by {
    is_ranked(minima, band, level, other)
    entry_is_below(minima, band, level, other, 0)
  }

  // Even if the block is sold out, its corner comes before any cell that's off the band.
  corner = corner_of(level + 1, cell)
  prove band.has(corner)
    and are_together(level + 1, corner, cell)
    and corner.row <= first.row
    and corner.column <= first.column
}

proof fn overlap_is_right(region: Region, level: Level, neighbor: Cell, place: Place, other: Cell) {
  spec entry = cell_at(place, neighbor)
  spec corner = corner_of(level, entry)

  claim if region.has(other) and are_together(level, entry, other) {
    overlaps(region, level, neighbor, place)
  }

  claim if overlaps(region, level, neighbor, place) {
    corner.row <= region.bottom and corner.column <= region.right
  }

  claim are_together(level, corner, entry)
}

pub spec fn is_entry(minima: Minima, cell: Cell, depth: Depth, rank: Rank) -> Bool {
  depth == 0 or minima.entry(depth - 1, cell, rank) == cell
}

// Whether `other` is in the rest of `cell`'s strip, or in a part of its block from a rank on.
pub spec fn reaches(
  band: Band,
  minima: Minima,
  cell: Cell,
  depth: Depth,
  rank: Int,
  other: Cell,
) -> Bool {
  are_together(depth, other, cell)
    and if depth == 0 {
      band.key(other) >= band.key(cell)
    } else {
      minima.is_ranked_from(depth - 1, other, rank)
    }
}

pub proof fn reach_is_above(band: Band, minima: Minima, cell: Cell, depth: Depth, rank: Rank) {
  require minima.is_for(band), is_entry(minima, cell, depth, rank)
  claim every other: Cell {
    if band.has(other) and reaches(band, minima, cell, depth, rank, other) {
      band.key(other) >= band.key(cell)
    }
  } by {
    if depth > 0 { entry_is_below(minima, band, depth - 1, other, rank) }
  }
}

// A block's parts from a rank on are that rank's own part, and those after it.
pub proof fn descending(band: Band, minima: Minima, cell: Cell, level: Level, rank: Rank) {
  require minima.is_for(band), band.has(cell), minima.entry(level, cell, rank) == cell
  claim is_entry(minima, cell, level, 0)
  claim every other: Cell {
    if band.has(other) and reaches(band, minima, cell, level + 1, rank, other) {
      reaches(band, minima, cell, level + 1, rank + 1, other)
        or reaches(band, minima, cell, level, 0, other)
    }
  } by {
    if level > 0 { is_ranked(minima, band, level - 1, other) }
  }

  if level > 0 {
    first_is_least(minima, band, level - 1, cell)
    entry_is_least(minima, band, level, cell, rank, minima.entry(level - 1, cell, 0))
  }
}
