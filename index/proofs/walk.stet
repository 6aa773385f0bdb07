part of walk

spec fn is_lead(band: Band, minima: Minima, lead: Lead) -> Bool {
  opaque
  cell = cell_in(key_in(lead))
  band.has(cell)
    and key_in(lead) == band.key(cell)
    and band.code(cell) < band.sold_out
    and is_entry(minima, cell, depth_in(lead), rank_in(lead))
}

spec fn stands_for(band: Band, minima: Minima, lead: Lead, other: Cell) -> Bool {
  opaque
  reaches(band, minima, cell_in(key_in(lead)), depth_in(lead), rank_in(lead), other)
}

spec fn Walk.covers(self, band: Band, minima: Minima, cell: Cell) -> Bool {
  any lead: Lead {
    @leads.count(lead) > 0 and stands_for(band, minima, lead, cell)
  }
}

spec fn Walk.last_taken(self) -> Int {
  if @taken is some(lead) { lead } else { -1 }
}

// Whether it fits the band, and its queue has nothing but leads.
spec fn Walk.is_sound(self, band: Band, minima: Minima) -> Bool {
  minima.is_for(band)
    and @region.bottom < band.rows
    and @region.right < band.columns
    and code_in(@floor) <= band.sold_out
    and @leads.is_valid()
    and every lead: Int {
      if @leads.count(lead) > 0 { 0 <= lead < lead_limit and is_lead(band, minima, lead) }
    }
}

// Whether a lead stands for each cell that's left, and none is before the one that was taken.
spec fn Walk.has_leads(self, band: Band, minima: Minima) -> Bool {
  @is_sound(band, minima)
    and (if @taken is some(lead) { is_lead(band, minima, lead) } else { true })
    and (every lead: Int {
      if @leads.count(lead) > 0 { lead >= @last_taken() }
    })
    and every cell: Cell {
      if @has_left(band, cell) {
        @covers(band, minima, cell) or @taken is some(lead) and stands_for(band, minima, lead, cell)
      }
    }
}

// What a walk keeps true between calls.
pub spec fn Walk.is_for(self, band: Band, minima: Minima) -> Bool {
  @has_leads(band, minima)
    and if @taken is some(lead) { not @has_left(band, cell_in(key_in(lead))) } else { true }
}

spec fn Walk.has_same_cells(self, before: Walk) -> Bool {
  identical(@region, before.region) and @floor == before.floor
}

// Whether it has only gained leads, whose keys are above `key`.
spec fn Walk.extends(self, before: Walk, band: Band, minima: Minima, key: Int) -> Bool {
  @is_sound(band, minima)
    and @has_same_cells(before)
    and @taken == before.taken
    and every lead: Int {
      @leads.count(lead) == before.leads.count(lead)
        or @leads.count(lead) > before.leads.count(lead) and lead >= (key + 1) * leads_per_key
    }
}

proof fn lead_has_parts(band: Band, minima: Minima, lead: Lead) {
  spec cell = cell_in(key_in(lead))

  require is_lead(band, minima, lead)

  claim band.has(cell) and key_in(lead) == band.key(cell) and band.code(cell) < band.sold_out
  claim is_entry(minima, cell, depth_in(lead), rank_in(lead))
  claim every other: Cell {
    stands_for(band, minima, lead, other)
      == reaches(band, minima, cell, depth_in(lead), rank_in(lead), other)
  }
}

proof fn taking(before: Walk, after: Walk, band: Band, minima: Minima) {
  require before.is_sound(band, minima), after.has_same_cells(before), after.leads.is_valid()
  require every cell: Cell {
    if before.has_left(band, cell) { before.covers(band, minima, cell) }
  }

  require every lead: Int {
    after.leads.count(lead)
      == before.leads.count(lead) - Int(after.taken is some(taken) and taken == lead)
  }

  require every lead: Int {
    if before.leads.count(lead) > 0 { 0 <= after.last_taken() <= lead }
  }

  claim after.has_leads(band, minima)
  claim every cell: Cell {
    if after.has_left(band, cell) { after.taken is some(lead) and key_in(lead) <= band.key(cell) }
  } by {
    prove every lead: Lead {
      if before.leads.count(lead) > 0 and stands_for(band, minima, lead, cell) {
        key_in(lead) <= band.key(cell)
      }
    } by {
      reach_is_above(band, minima, cell_in(key_in(lead)), depth_in(lead), rank_in(lead))
    }
  }
}

// Which block of a level a row or a column is in.
spec fn block_number(level: Level, coordinate: Int) -> Int {
  match level {
    0 => coordinate / 16
    1 => coordinate / 64
    else => coordinate / 256
  }
}

// Whether it has leads for the blocks before the one that's `down` and `across`.
spec fn Walk.is_starting(
  self,
  band: Band,
  minima: Minima,
  region: Region,
  floor: Key,
  level: Level,
  down: Int,
  across: Int,
) -> Bool {
  @is_sound(band, minima)
    and identical(@region, region)
    and @floor == floor
    and @taken is none
    and every cell: Cell {
      if @has_left(band, cell)
          and (block_number(level, cell.row), block_number(level, cell.column)) < (down, across) {
        @covers(band, minima, cell)
      }
    }
}

proof fn numbers_are_inside(region: Region, level: Level) {
  spec bits = side_bits(level)

  claim every cell: Cell {
    if region.has(cell) {
      region.top >> bits <= block_number(level, cell.row) <= region.bottom >> bits
        and region.left >> bits <= block_number(level, cell.column) <= region.right >> bits
    }
  }
}

proof fn block_is_numbered(region: Region, level: Level, down: Int, across: Int) {
  spec bits = side_bits(level)

  require 0 <= down <= region.bottom >> bits, 0 <= across <= region.right >> bits

  claim 0 <= down << bits <= region.bottom and 0 <= across << bits <= region.right

  claim block_number(level, down << bits) == down and block_number(level, across << bits) == across
}

proof fn starting(
  before: Walk,
  after: Walk,
  band: Band,
  minima: Minima,
  level: Level,
  down: Int,
  across: Int,
  corner: Cell,
) {
  require before.is_starting(band, minima, before.region, before.floor, level, down, across)
  require after.extends(before, band, minima, -1)
  require block_number(level, corner.row) == down, block_number(level, corner.column) == across
  require every other: Cell {
    if after.has_left(band, other) and reaches(band, minima, corner, level + 1, 0, other) {
      after.covers(band, minima, other)
    }
  }

  claim after.is_starting(band, minima, before.region, before.floor, level, down, across + 1)

  prove every cell: Cell {
    if after.has_left(band, cell)
        and block_number(level, cell.row) == down
        and block_number(level, cell.column) == across {
      reaches(band, minima, corner, level + 1, 0, cell)
    }
  } by {
    is_ranked(minima, band, level, cell)
  }
}
