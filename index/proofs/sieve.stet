part of sieve

spec fn Area.is_on(self, sheet: Sheet) -> Bool {
  @bottom < sheet.band.rows and @right < sheet.band.columns
}

// What a sieve keeps true between calls.
pub spec fn Sieve.is_for(self, sheet: Sheet) -> Bool {
  @has_valid_lists(sheet)
    and (not @is_last_handful or has_none_from(sheet, @area, @handful_end()))
    and (@sifted_handfuls == max_sifted_handfuls or @backlog.is_empty())
    and (@is_last_handful or @first_key <= @floor)
}

spec fn Sieve.has_valid_lists(self, sheet: Sheet) -> Bool {
  @area.is_on(sheet)
    and @floor <= sheet.sold_out_key()
    and is_handful(sheet, @area, @handful, @given, @found, @next_key(), @handful_end())
    and is_backlog(sheet, @area, @backlog, @handful_end(), @floor)
}

spec fn Sieve.next_key(self) -> ShortKey {
  if @given < @found { @handful[@given] } else { @handful_end() }
}

spec fn Sieve.handful_end(self) -> ShortKey { @backlog.last() else @floor }

spec fn has_none_from(sheet: Sheet, area: Area, floor: Int) -> Bool {
  every key: ShortKey { key < floor or not is_wanted(sheet, area, key) }
}

// Whether `handful[start..end]` has the wanted keys in `low..high`, rising.
spec fn is_handful(
  sheet: Sheet,
  area: Area,
  handful: Lanes,
  start: Count,
  end: Count,
  low: Int,
  high: Int,
) -> Bool {
  (every at in start..end {
    is_wanted(sheet, area, handful[at]) and low <= handful[at] < high
  })
    and (every at in start..end {
      every earlier in start..at { handful[earlier] < handful[at] }
    })
    and every key: ShortKey {
      if is_wanted(sheet, area, key) and low <= key < high {
        any at in start..end { handful[at] == key }
      }
    }
}

// Whether a list has the wanted keys in `low..high`, falling.
spec fn is_backlog(sheet: Sheet, area: Area, keys: [ShortKey], low: Int, high: Int) -> Bool {
  low <= high
    and (every at in 0..keys.size { is_wanted(sheet, area, keys[at]) and low <= keys[at] < high })
    and (every at in 0..keys.size {
      every earlier in 0..at { keys[earlier] > keys[at] }
    })
    and every key: ShortKey {
      if is_wanted(sheet, area, key) and low <= key < high {
        any at in 0..keys.size { keys[at] == key }
      }
    }
}

// Whether it has a new handful, or knows that there's none, and has the same keys left as before.
spec fn Sieve.has_next_handful(self, before: Sieve, sheet: Sheet) -> Bool {
  @has_valid_lists(sheet)
    and @given == 0
    and (if @is_last_handful { has_none_from(sheet, @area, @handful_end()) } else { @found > 0 })
    and @floor >= before.floor
    and every key: ShortKey { @has_left(sheet, key) == before.has_left(sheet, key) }
}

proof fn drawing(
  sheet: Sheet,
  area: Area,
  whole: [ShortKey],
  low: Int,
  floor: ShortKey,
  handful: Lanes,
  found: Count,
) {
  spec rest = whole[..max(whole.size - found, 0)]
  spec middle = rest.last() else floor
  spec next = if found > 0 { handful[0] } else { middle }

  require is_backlog(sheet, area, whole, low, floor), found <= whole.size
  require every at in 0..found { handful[at] == whole[whole.size - 1 - at] }

  claim is_handful(sheet, area, handful, 0, found, next, middle)
  claim is_backlog(sheet, area, rest, middle, floor)
  claim every key: ShortKey {
    if is_wanted(sheet, area, key) { (key >= low) == (key >= next) }
  }
}

spec fn strip_of(key: ShortKey) -> Int { row_of(key) / strip_size * max_columns + column_of(key) }

spec fn lane_for(key: ShortKey) -> Lane16 { lane_of(cell_of(key)) }

// How far a pass over an area has come. It has been through all the columns before `left`, and
// through the strips before `place` in the columns from there to `end`.
spec data Progress { left: Int, end: Int, place: Int }

spec fn Progress.start() -> Progress { Progress { left: 0, end: 0, place: 0 } }

spec fn Progress.finish() -> Progress { Progress { left: max_columns, end: max_columns, place: 0 } }

spec fn Progress.by_tiers(tier: Int, column: Int) -> Progress {
  Progress { left: 0, end: max_columns, place: tier * max_columns + column }
}

spec fn Progress.in_swath(left: Int, place: Int) -> Progress {
  Progress { left, end: left + 16, place }
}

spec fn Progress.has_passed(self, key: ShortKey) -> Bool {
  column_of(key) < @left or column_of(key) < @end and strip_of(key) < @place
}

spec fn holds(shortlist: Shortlist, floor: ShortKey, key: ShortKey) -> Bool {
  key -% floor != blank and shortlist.has(key -% floor)
}

spec fn covers(shortlist: Shortlist, floor: ShortKey, key: ShortKey) -> Bool {
  shortlist.accounts_for(key -% floor)
}

// Whether a shortlist has only keys that were passed, and accounts for all of those within the
// bound.
spec fn has_sifted(
  shortlist: Shortlist,
  sheet: Sheet,
  area: Area,
  floor: ShortKey,
  bound: Int,
  progress: Progress,
) -> Bool {
  shortlist.has_no_repeats()
    and (every key: ShortKey {
      if holds(shortlist, floor, key) { is_in(sheet, area, key) and progress.has_passed(key) }
    })
    and every key: ShortKey {
      if is_in(sheet, area, key) and key <= bound and progress.has_passed(key) {
        covers(shortlist, floor, key)
      }
    }
}

// Whether a list has each key that was passed and is within the bounds, once, and no others.
spec fn has_gathered(
  keys: [ShortKey],
  sheet: Sheet,
  area: Area,
  floor: ShortKey,
  bound: ShortKey,
  progress: Progress,
) -> Bool {
  every key: ShortKey {
    keys.count_of(key)
      == Int(is_in(sheet, area, key) and floor <= key <= bound and progress.has_passed(key))
  }
}

proof fn reversed_is_backlog(
  sheet: Sheet,
  area: Area,
  floor: ShortKey,
  bound: ShortKey,
  rising: [ShortKey],
  falling: [ShortKey],
) {
  require floor <= bound < sheet.sold_out_key(), falling.size == rising.size
  require every at in 0..rising.size { falling[at] == rising[rising.size - 1 - at] }
  require every at in 0..rising.size {
    every earlier in 0..at { rising[earlier] <= rising[at] }
  }

  require every key: ShortKey {
    rising.count_of(key) == Int(is_in(sheet, area, key) and floor <= key <= bound)
  }

  claim is_backlog(sheet, area, falling, floor, bound + 1)

  prove every at in 0..rising.size {
    every earlier in 0..at { rising[earlier] < rising[at] }
  }
}

// Whether each lane has the height of its own key in a strip, or a blank if that's outside the
// area.
spec fn are_heights(numbers: Lanes, sheet: Sheet, area: Area, floor: ShortKey, place: Int) -> Bool {
  (every lane in 0..16 {
    key = numbers[lane] +% floor
    numbers[lane] == blank
      or is_in(sheet, area, key) and strip_of(key) == place and lane_for(key) == lane
  })
    and every key: ShortKey {
      if is_in(sheet, area, key) and strip_of(key) == place {
        numbers[lane_for(key)] == key -% floor
      }
    }
}

spec fn height_in_lane(
  sheet: Sheet,
  area: Area,
  floor: ShortKey,
  tier: Tier,
  column: Column,
  lane: Lane16,
) -> u32 {
  row = row_in_lane(tier, column, lane)
  if area.has(Cell { row, column }) { sheet.key_at(row, column) -% floor } else { blank }
}

proof fn lanes_have_heights(
  sheet: Sheet,
  area: Area,
  floor: ShortKey,
  tier: Tier,
  column: Column,
  numbers: Lanes,
) {
  require every lane in 0..16 {
    numbers[lane] == height_in_lane(sheet, area, floor, tier, column, lane)
  }

  claim are_heights(numbers, sheet, area, floor, tier * max_columns + column)
}

// A bound is one of the keys that are left, so that a handful can't be empty while there are any.
spec fn is_bound(sheet: Sheet, area: Area, floor: ShortKey, bound: ShortKey) -> Bool {
  bound == blank or bound >= floor and is_in(sheet, area, bound)
}

proof fn low_bits_count(mask: u16) {
  require every lane in 1..16 {
    if has_bit(mask, lane) { has_bit(mask, lane - 1) }
  }

  claim every lane in 0..16 { has_bit(mask, lane) == (lane < mask.count_ones()) }
}

proof fn handful_is_next(
  shortlist: Shortlist,
  sheet: Sheet,
  area: Area,
  floor: ShortKey,
  bound: ShortKey,
  complete: u32,
  least: Lanes,
  found: Count,
  handful: Lanes,
) {
  spec sold_out = sheet.sold_out_key() - floor
  spec end = if found > 0 { handful[found - 1] + 1 } else { floor }

  require floor <= sheet.sold_out_key(), is_bound(sheet, area, floor, bound)
  require has_sifted(
    shortlist,
    sheet,
    area,
    floor,
    min(bound, sheet.sold_out_key()),
    Progress.finish(),
  )
  require complete == bound - floor or complete < bound - floor and shortlist.has(complete)
  require every number: u32 {
    if number <= complete and shortlist.accounts_for(number) { shortlist.has(number) }
  }

  require shortlist.starts_with(least),
    every lane in 0..16 { handful[lane] == least[lane] +% floor }
  require every lane in 0..16 {
    (lane < found) == (least[lane] <= complete and least[lane] < sold_out)
  }

  claim is_handful(sheet, area, handful, 0, found, floor, end)
  claim found > 0 or complete >= sold_out
  claim if found < 16 and complete >= sold_out { has_none_from(sheet, area, end) }

  prove every key: ShortKey {
    if is_wanted(sheet, area, key) and floor <= key <= floor + complete {
      found == 16 and key > handful[15] or any at in 0..found { handful[at] == key }
    }
  } by {
    prove shortlist.has(key -% floor)
  }
}

// The first place after the `count` that have been visited.
spec fn place_after(places: Places, count: Int) -> Int {
  if 0 < count <= max_places { places[count - 1] + 1 } else { 0 }
}

spec fn is_sought(sheet: Sheet, area: Area, bound: ShortKey, left: Int, key: ShortKey) -> Bool {
  is_in(sheet, area, key) and key <= bound and left <= column_of(key) < left + 16
}

// Whether `places[..count]` rises, and has the strip of each key that's sought, up to the place
// `end`.
spec fn lists_strips(
  places: Places,
  count: Int,
  sheet: Sheet,
  area: Area,
  bound: ShortKey,
  left: Int,
  end: Int,
) -> Bool {
  0 <= count <= max_places
    and (every at in 0..count {
      places[at] < end
        and places[at] / max_columns <= area.last_tier()
        and left <= places[at] % max_columns <= min(area.right, left + 15)
    })
    and (every at in 0..count {
      every earlier in 0..at { places[earlier] < places[at] }
    })
    and every key: ShortKey {
      if is_sought(sheet, area, bound, left, key) and strip_of(key) < end {
        any at in 0..count { places[at] == strip_of(key) }
      }
    }
}

// Whether `after[known..count]` is `start` plus each of a mask's set bits, and the rest is as
// before.
spec fn has_added(
  before: Places,
  known: Int,
  after: Places,
  count: Int,
  mask: u16,
  start: Int,
  bits: Int,
) -> Bool {
  0 <= known <= count <= min(known + bits, max_places)
    and (every at in 0..known { after[at] == before[at] })
    and (every at in known..count {
      start <= after[at] < start + bits and has_bit(mask, after[at] - start)
    })
    and (every at in known..count {
      every earlier in known..at { after[earlier] < after[at] }
    })
    and every bit in 0..bits {
      if has_bit(mask, bit) {
        any at in known..count { after[at] == start + bit }
      }
    }
}

proof fn byte_is_added(before: Places, known: Int, after: Places, byte: u8, start: Int) {
  require 0 <= known <= max_places - 8, lists_set_bits(set_bits[byte], byte)
  require every at in 0..8 { after[known + at] == start + set_bits[byte][at] }
  require every at in 0..known { after[at] == before[at] }
  claim has_added(before, known, after, known + byte.count_ones(), byte, start, 8)
}

proof fn listing(
  before: Places,
  known: Int,
  after: Places,
  count: Int,
  sheet: Sheet,
  area: Area,
  bound: ShortKey,
  left: Column,
  tier: Tier,
  mask: u16,
) {
  require tier <= area.last_tier(),
    lists_strips(before, known, sheet, area, bound, left, tier * max_columns)
  require has_added(before, known, after, count, mask, tier * max_columns + left, 16)
  require every lane in 0..16 {
    if has_bit(mask, lane) { left + lane <= area.right }
  }

  require every key: ShortKey {
    if is_sought(sheet, area, bound, left, key) and row_of(key) / strip_size == tier {
      has_bit(mask, column_of(key) - left)
    }
  }

  claim lists_strips(after, count, sheet, area, bound, left, (tier + 1) * max_columns)
}
