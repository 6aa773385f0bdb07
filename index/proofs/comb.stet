part of comb

spec fn is_lead(band: Band, lead: Int) -> Bool {
  0 <= lead < no_key and lead == band.key(cell_in(lead)) and code_in(lead) < band.sold_out
}

spec fn stands_for(band: Band, lead: Key, cell: Cell) -> Bool {
  shares_block(cell_in(lead), cell) and lead <= band.key(cell)
}

spec fn Comb.covers(self, band: Band, cell: Cell) -> Bool {
  any lead: Key { @leads.count(lead) > 0 and stands_for(band, lead, cell) }
}

// Whether it fits the band, and its queue has nothing but leads.
spec fn Comb.is_sound(self, band: Band) -> Bool {
  @region.bottom < band.rows
    and @region.right < band.columns
    and @leads.is_valid()
    and every lead: Int {
      if @leads.count(lead) > 0 { is_lead(band, lead) }
    }
}

// What a comb keeps true between calls.
pub spec fn Comb.is_for(self, band: Band) -> Bool {
  @is_sound(band) and every cell: Cell {
    if @has_left(band, cell) { @covers(band, cell) }
  }
}

spec fn Comb.has_same_cells(self, before: Comb) -> Bool {
  identical(@region, before.region) and @days == before.days and @floor == before.floor
}

// Whether it has leads for the blocks before the one that's `down` and `across`.
spec fn Comb.is_starting(
  self,
  band: Band,
  region: Region,
  days: Days,
  floor: Key,
  down: Int,
  across: Int,
) -> Bool {
  @is_sound(band)
    and identical(@region, region)
    and @days == days
    and @floor == floor
    and every cell: Cell {
      if @has_left(band, cell)
          and (cell.row / block_side, cell.column / block_side) < (down, across) {
        @covers(band, cell)
      }
    }
}

// Whether `other` is one of the cells that a search of `cell`'s block has to look at.
spec fn Comb.is_sought(self, band: Band, cell: Cell, floor: Int, other: Cell) -> Bool {
  shares_block(other, cell) and @region.has(other) and @days.has(other) and band.key(other) >= floor
}

// Whether a number is `no_key`, or the key of a cell in `cell`'s block from `floor` up.
spec fn is_found(band: Band, cell: Cell, floor: Int, least: Int) -> Bool {
  least == no_key
    or max(floor, 0) <= least < no_key
      and least == band.key(cell_in(least))
      and shares_block(cell_in(least), cell)
}
