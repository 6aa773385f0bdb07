part of comb

spec fn is_large(layout: Layout, large: LargeBand) -> Bool {
  layout is :large(own) and identical(own.band, large.band) and identical(own.minima, large.minima)
}

spec fn is_strip_minimum(band: Band, cell: Cell, key: Key) -> Bool {
  key == band.key(cell_in(key)) and shares_strip(cell_in(key), cell) and every other: Cell {
    if band.has(other) and shares_strip(other, cell) { key <= band.key(other) }
  }
}

// Whether a key is a cell's, and above depth 0, whether that cell has this rank in its table.
spec fn can_lead(layout: Layout, key: Key, depth: Depth, rank: Rank) -> Bool {
  cell = cell_in(key)
  key == layout.band().key(cell) and match layout {
    :small(_) => depth == 0
    :large(large) => large.band.has(cell)
      and (depth == 0 or depth > 1 and large.minima.entry(depth - 1, cell, rank) == cell)
  }
}

spec fn leads_to(layout: Layout, key: Key, depth: Depth, rank: Rank, other: Cell) -> Bool {
  if depth == 0 {
    return shares_block(cell_in(key), other) and key <= layout.band().key(other)
  }

  layout is :large(large) and reaches(large.band, large.minima, cell_in(key), depth, rank, other)
}

spec fn is_lead(layout: Layout, lead: Lead) -> Bool {
  opaque
  can_lead(layout, key_in(lead), depth_in(lead), rank_in(lead))
    and code_in(key_in(lead)) < layout.band().sold_out
}

spec fn stands_for(layout: Layout, lead: Lead, other: Cell) -> Bool {
  opaque
  leads_to(layout, key_in(lead), depth_in(lead), rank_in(lead), other)
}

// Whether a lead stands for a cell, if that cell is left.
spec fn Comb.covers(self, layout: Layout, cell: Cell) -> Bool {
  not @has_left(layout.band(), cell)
    or any lead: Lead { @leads.count(lead) > 0 and stands_for(layout, lead, cell) }
}

// Whether it covers the parts of `cell`'s table from rank `first` on, or those before `end`.
spec fn Comb.covers_ranks(
  self,
  layout: Layout,
  large: LargeBand,
  level: Level,
  cell: Cell,
  first: Int,
  end: Int,
) -> Bool {
  every other: Cell {
    if reaches(large.band, large.minima, cell, level + 1, first, other) {
      @covers(layout, other) or large.minima.is_ranked_from(level, other, end)
    }
  }
}

// Whether it fits the band, and its queue has nothing but leads.
spec fn Comb.is_sound(self, layout: Layout) -> Bool {
  layout.is_valid()
    and @region.bottom < layout.band().rows
    and @region.right < layout.band().columns
    and @leads.is_valid()
    and every lead: Int {
      if @leads.count(lead) > 0 { 0 <= lead < lead_limit and is_lead(layout, lead) }
    }
}

// What a comb keeps true between calls.
pub spec fn Comb.is_for(self, layout: Layout) -> Bool {
  @is_sound(layout) and every cell: Cell { @covers(layout, cell) }
}

spec fn Comb.has_same_cells(self, before: Comb<M>) -> Bool {
  identical(@region, before.region) and @days == before.days and @floor == before.floor
}

spec fn Comb.has_only_read(self, before: Comb<M>) -> Bool {
  @has_same_cells(before) and identical(@leads, before.leads)
}

// Whether it has only gained leads, whose keys are at least `least`.
spec fn Comb.has_gained(self, before: Comb<M>, layout: Layout, least: Key) -> Bool {
  @is_sound(layout) and @has_same_cells(before) and every lead: Int {
    @leads.count(lead) == before.leads.count(lead)
      or @leads.count(lead) > before.leads.count(lead) and lead >= least * leads_per_key
  }
}

spec fn Comb.extends(self, before: Comb<M>, layout: Layout) -> Bool {
  @has_gained(before, layout, @floor)
}

// Whether it covers the squares before the one that's `down` and `across`.
spec fn Comb.is_starting(
  self,
  layout: Layout,
  empty: Comb<M>,
  side: Int,
  down: Int,
  across: Int,
) -> Bool {
  require side > 0

  @is_sound(layout) and @has_same_cells(empty) and every cell: Cell {
    if (cell.row / side, cell.column / side) < (down, across) { @covers(layout, cell) }
  }
}

// Whether a number is `no_key`, or the key of a cell in `cell`'s block from the floor up.
spec fn Comb.is_found(self, band: Band, cell: Cell, least: Int) -> Bool {
  least == no_key
    or @floor <= least < no_key
      and least == band.key(cell_in(least))
      and band.has(cell_in(least))
      and shares_block(cell_in(least), cell)
}

proof fn lead_is_made(layout: Layout, key: Key, depth: Depth, rank: Rank) {
  spec lead = lead_of(key, depth, rank)

  require layout.is_valid(), can_lead(layout, key, depth, rank)

  claim is_lead(layout, lead) == (code_in(key) < layout.band().sold_out)
  claim every other: Cell {
    stands_for(layout, lead, other) == leads_to(layout, key, depth, rank, other)
  }

  claim every other: Cell {
    if layout.band().has(other) and leads_to(layout, key, depth, rank, other) {
      key <= layout.band().key(other)
    }
  }

  if depth > 0 and layout is :large(large) {
    reach_is_above(large.band, large.minima, cell_in(key), depth, rank)
  }
}

// No cell that's left comes before all the leads.
proof fn leads_are_below<M: Meter + Plain>(comb: Comb<M>, layout: Layout) {
  spec band = layout.band()

  require comb.is_sound(layout)

  claim every lead: Lead {
    every cell: Cell {
      if comb.leads.count(lead) > 0 and band.has(cell) and stands_for(layout, lead, cell) {
        key_in(lead) <= band.key(cell)
      }
    }
  } by {
    if comb.leads.count(lead) > 0 {
      lead_is_made(layout, key_in(lead), depth_in(lead), rank_in(lead))
    }
  }
}

proof fn parts_are_ranked(large: LargeBand, level: Level) {
  require large.minima.is_for(large.band)
  claim every cell: Cell {
    if large.band.has(cell) { large.minima.is_ranked_from(level, cell, 0) }
  } by {
    if large.band.has(cell) { is_ranked(large.minima, large.band, level, cell) }
  }
}

// A table's parts from a rank on are that rank's own part, and those after it.
proof fn entry_is_part(large: LargeBand, level: Level, cell: Cell, rank: Rank) {
  spec least = large.minima.entry(level, cell, rank)

  require large.minima.is_for(large.band), large.band.has(cell)

  claim are_together(level + 1, least, cell) and large.minima.entry(level, least, rank) == least
  claim every other: Cell {
    if large.band.has(other) and reaches(large.band, large.minima, cell, level + 1, rank, other) {
      large.band.key(least) <= large.band.key(other)
        and (large.minima.is_ranked_from(level, other, rank + 1)
          or are_together(level, other, least)
            and (level == 0 or large.minima.is_ranked_from(level - 1, other, 0)))
    }
  }

  entry_is_least(large.minima, large.band, level, cell, rank, cell)
  reach_is_above(large.band, large.minima, least, level + 1, rank)
  if level > 0 { parts_are_ranked(large, level - 1) }
}
