// Goes through a region of a sheet from the least key up, a handful of up to 16 at a time.
//
// For each handful, the table of minima gives a bound that enough cells are known to be within.
// Only the strips whose minimum is within it are read, and a shortlist keeps their least keys.
//
// All that a handful needs from the last one is a floor, so a search can resume from any key. But
// it then reads the earlier cells' strips again for every page, so it takes several times as long
// to reach the end as a search that's kept, which builds up a backlog.

part proofs/sieve

must only panic explicitly

import masks { Lane16 }
import ./band { strip_size }
import ./grid { Cell, Key }
import ./lanes { Lanes, Shortlist, blank, lanes_of, lesser, sorted }
import ./region { Diagonal, Region }
import ./sheet {
  Column, Row, Sheet, ShortKey, Tier, cell_of, column_of, lane_of, lane_rows, lane_rows_are,
  max_columns, max_rows, row_in_lane, row_of,
}

// If a region's rectangle has fewer cells than this, the table of minima takes more time than it
// saves.
const min_cells_to_skip = 512

// A bound for more keys than this would let most strips through.
const max_sure_keys = 12

// Each handful reads again the strips of all the cells before it. So a search that goes on for
// longer than this gathers its keys in ever larger lots, and sorts those.
const max_sifted_handfuls = 12

type SiftedHandfuls = Int where 0 <= it <= max_sifted_handfuls

pub type Count = Int where 0 <= it <= 16

// It has yet to give the keys in `handful[given..found]`, then those in `backlog`, and then those
// from `floor` up.
pub type Sieve {
  area: Area,
  floor: ShortKey,
  pub readonly handful: Lanes = [blank; 16],
  given: Count = 0,
  found: Count = 0,
  is_last_handful: Bool = false,
  sifted_handfuls: SiftedHandfuls = 0,
  first_key: ShortKey = 0,
  backlog: List<ShortKey> = [],  // The least is last.
  strips_read: Int = 0,          // Only tests read this, so it may wrap around.
} where given <= found

// Whether a key is that of a cell in the area that's on sale, and hasn't been given or left out.
pub spec fn Sieve.has_left(self, sheet: Sheet, key: ShortKey) -> Bool {
  is_wanted(sheet, @area, key) and key >= @next_key()
}

pub spec fn is_wanted(sheet: Sheet, area: Area, key: ShortKey) -> Bool {
  is_in(sheet, area, key) and key < sheet.sold_out_key()
}

pub spec fn is_in(sheet: Sheet, area: Area, key: ShortKey) -> Bool {
  area.has(cell_of(key)) and key == sheet.key_at(row_of(key), column_of(key))
}

// It leaves out the keys below `floor`.
pub inline fn Sieve.start(sheet: Sheet, region: Region, floor: Key) -> Sieve {
  proved require region.bottom < sheet.band.rows,
    region.right < sheet.band.columns,
    sheet.can_shorten(floor)
  claim result.is_for(sheet)
  claim every key: ShortKey {
    result.has_left(sheet, key)
      == (key == sheet.key_at(row_of(key), column_of(key))
        and key < sheet.sold_out_key()
        and region.has(cell_of(key))
        and sheet.band.key(cell_of(key)) >= floor)
  }

  Sieve { area: Area.of(region), floor: sheet.shorten(floor) }
}

// Starts to fetch what the first handful will read. A route is seldom in the cache, so waiting for
// the minima and then for the strips would take longer than fetching some strips that aren't
// needed.
pub inline fn Sieve.prefetch(sheet: Sheet, region: Region) {
  proved require region.bottom < sheet.band.rows, region.right < sheet.band.columns

  area = Area.of(region)
  is_small = area.width() <= 16 and area.last_tier() - area.first_tier() < 8
  for tier in area.first_tier()..=area.last_tier() {
    sheet.prefetch(tier, area.left, area.right, is_small)
  }
}

// Moves past some of the next `wanted` keys, and past none only if there are no more on sale.
// Returns where they start and end in `handful`.
pub inline fn Sieve.next_few(edit self, sheet: Sheet, wanted: Size) -> (Count, Count) {
  require wanted > 0
  proved require @is_for(sheet)
  claim @is_for(sheet) and result.0 <= result.1 <= result.0 + wanted
  claim @has_given(old self, sheet, @handful[result.0..result.1])

  @refill(sheet, wanted)
  start = @given
  @given = min(start + wanted, @found)
  (start, @given)
}

// Whether `keys` are the least that were left before, in order, and just the others are left now.
pub spec fn Sieve.has_given(self, before: Sieve, sheet: Sheet, keys: [ShortKey]) -> Bool {
  (every at in 0..keys.size { before.has_left(sheet, keys[at]) })
    and (every at in 0..keys.size {
      every earlier in 0..at { keys[earlier] < keys[at] }
    })
    and every key: ShortKey {
      if keys.size == 0 {
        not before.has_left(sheet, key) and not @has_left(sheet, key)
      } else if key <= keys[keys.size - 1] {
        not @has_left(sheet, key) and (keys.has(key) or not before.has_left(sheet, key))
      } else {
        @has_left(sheet, key) == before.has_left(sheet, key)
      }
    }
}

// Returns the next key. It expects to be asked for more.
pub inline fn Sieve.next(edit self, sheet: Sheet) -> ShortKey? {
  proved require @is_for(sheet)
  claim @is_for(sheet)
  claim if result is some(key) {
    @has_given(old self, sheet, [key])
  } else {
    @has_given(old self, sheet, [])
  }

  @refill(sheet, max_sure_keys)
  (start, end) = @next_few(sheet, 1)
  if start < end { @handful[start] } else { none }
}

// Starts the next handful if this one has all been given.
inline fn Sieve.refill(edit self, sheet: Sheet, wanted: Size) {
  proved require @is_for(sheet)
  claim @is_for(sheet) and (@given < @found or @is_last_handful)
  claim every key: ShortKey { @has_left(sheet, key) == (old self).has_left(sheet, key) }

  if @given < @found or @is_last_handful { return }
  if @sifted_handfuls < max_sifted_handfuls {
    @sift(sheet, wanted)
    if @sifted_handfuls == 0 { @first_key = @handful[0] }
    @sifted_handfuls += 1
  } else {
    @draw_on_backlog(sheet)
  }
}

// A region, in the ranges of a sheet.
pub data Area {
  top: Row,
  bottom: Row,
  left: Column,
  right: Column,
  first_diagonal: Diagonal,
  last_diagonal: Diagonal,
} where top <= bottom, left <= right, first_diagonal <= last_diagonal

inline fn Area.of(region: Region) -> Area {
  proved require region.bottom < max_rows, region.right < max_columns

  Area {
    top: region.top,
    bottom: region.bottom,
    left: region.left,
    right: region.right,
    first_diagonal: region.first_diagonal,
    last_diagonal: region.last_diagonal,
  }
}

pub spec fn Area.has(self, cell: Cell) -> Bool {
  @top <= cell.row <= @bottom
    and @left <= cell.column <= @right
    and @first_diagonal <= cell.row + cell.column <= @last_diagonal
}

inline fn Area.first_tier(self) -> Tier { @top / strip_size }

inline fn Area.last_tier(self) -> Tier { @bottom / strip_size }

inline fn Area.width(self) -> Int { @right - @left + 1 }

inline fn Area.strip_count(self) -> Int { (@last_tier() - @first_tier() + 1) * @width() }

// A small area is quickest to read whole, but that has to leave most of the sheet unread. The
// exception is one with no more strips than wanted keys, where a bound would rule out none.
inline fn Area.is_read_whole(self, sheet: Sheet, wanted: Size) -> Bool {
  is_small = (@bottom - @top + 1) * @width() < min_cells_to_skip
  is_small and @strip_count() <= max(sheet.strip_count() / 4, min(wanted, max_sure_keys))
}

// A swath is 16 of an area's columns, counting from its left side, so it needn't line up with the
// band's blocks. The table of minima is read a swath at a time.
inline fn Area.swath_count(self) -> Int { @width().ceil_div(16) }

// Returns the first and the last row of 16 columns. Those past the right side have no rows.
inline fn Area.rows_from(self, left: Column) -> ([i32; 16], [i32; 16]) {
  proved require left >= @left
  claim every lane in 0..16 {
    every row: Row {
      (result.0[lane] <= row <= result.1[lane]) == @has(Cell { row, column: left + lane })
    }
  }

  claim every lane in 0..16 { left + lane <= @right or result.1[lane] < 0 }

  var first = [i32(0); 16], last = [i32(0); 16]
  for lane in 0..16 {
    column = i32(left) + i32(lane)
    first[lane] = max(i32(@top), i32(@first_diagonal) - column)
    last[lane] = if column <= i32(@right) {
      min(i32(@bottom), i32(@last_diagonal) - column)
    } else {
      -1
    }
  }

  (first, last)
}

// Finds the next handful.
simd fn Sieve.sift(edit self, sheet: Sheet, wanted: Size) {
  proved require @has_valid_lists(sheet), @given == @found, @backlog.is_empty()
  claim @has_next_handful(old self, sheet) and @backlog.is_empty()

  (area, floor) = (@area, @floor)
  var shortlist = Shortlist.new(), bound = blank
  if area.is_read_whole(sheet, wanted) {
    sift_whole(sheet, area, floor, edit shortlist)
    @strips_read +%= area.strip_count()
  } else {
    bound = bound_for(sheet, area, floor, wanted)
    strips = sift_within(sheet, area, floor, min(bound, sheet.first_sold_out()), edit shortlist)
    @strips_read +%= strips
  }

  // Every cell up to this height is on the shortlist. That's at least one, if any is left.
  complete = min(bound - floor, shortlist.complete_through())
  sold_out = sheet.first_sold_out() - floor
  least = shortlist.least()
  found = count_within(least, complete, sold_out)

  @handful = lanes_of(lane => least[lane] +% floor)
  proof handful_is_next(shortlist, sheet, area, floor, bound, complete, least, found, @handful)
  @given = 0
  @found = found
  @is_last_handful = (found < 16) & (complete >= sold_out)
  if found > 0 { @floor = @handful[found - 1] + 1 }
}

// Counts the heights that are at most `complete` and below `sold_out`.
inline fn count_within(least: Lanes, complete: u32, sold_out: u32) -> Count {
  proved require every lane in 1..16 { least[lane - 1] <= least[lane] }
  claim every lane in 0..16 {
    (lane < result) == (least[lane] <= complete and least[lane] < sold_out)
  }

  mask = masks.bitmask_x16(lane => (least[lane] <= complete) & (least[lane] < sold_out))
  proof low_bits_count(mask)
  mask.count_ones()
}

inline fn sift_whole(sheet: Sheet, area: Area, floor: ShortKey, edit shortlist: Shortlist) {
  proved require area.is_on(sheet),
    has_sifted(shortlist, sheet, area, floor, blank, Progress.start())
  claim has_sifted(shortlist, sheet, area, floor, blank, Progress.finish())

  for tier in area.first_tier()..area.last_tier() + 1 {
    for column in area.left..area.right + 1 {
      invariant has_sifted(shortlist, sheet, area, floor, blank, Progress.by_tiers(tier, column))

      sift_strip(sheet, area, floor, tier, column, edit shortlist)
    }
  }
}

// Returns how many strips it read.
inline fn sift_within(
  sheet: Sheet,
  area: Area,
  floor: ShortKey,
  bound: ShortKey,
  edit shortlist: Shortlist,
) -> Size {
  proved require area.is_on(sheet),
    has_sifted(shortlist, sheet, area, floor, bound, Progress.start())
  claim has_sifted(shortlist, sheet, area, floor, bound, Progress.finish())

  var places: Places = [0; max_places], strips: Size = 0
  for swath in 0..area.swath_count() {
    invariant has_sifted(
      shortlist,
      sheet,
      area,
      floor,
      bound,
      Progress.in_swath(area.left + 16 * swath, 0),
    )

    left = area.left + 16 * swath
    count = list_strips(sheet, area, bound, left, edit places)
    for at in 0..count {
      invariant has_sifted(
        shortlist,
        sheet,
        area,
        floor,
        bound,
        Progress.in_swath(left, place_after(places, at)),
      )

      place = places[at]
      sift_strip(sheet, area, floor, place / max_columns, place % max_columns, edit shortlist)
    }

    strips += count
  }

  strips
}

inline fn sift_strip(
  sheet: Sheet,
  area: Area,
  floor: ShortKey,
  tier: Tier,
  column: Column,
  edit shortlist: Shortlist,
) {
  spec place = tier * max_columns + column

  proved require sheet.stores(tier, column),
    area.left <= column <= area.right,
    shortlist.has_no_repeats()
  proved require every key: ShortKey {
    if holds(shortlist, floor, key) { strip_of(key) != place }
  }

  claim shortlist.has_no_repeats()
  claim every key: ShortKey {
    if holds(shortlist, floor, key) {
      holds(old shortlist, floor, key) or is_in(sheet, area, key) and strip_of(key) == place
    }
  }

  claim every key: ShortKey {
    if covers(old shortlist, floor, key) or is_in(sheet, area, key) and strip_of(key) == place {
      covers(shortlist, floor, key)
    }
  }

  numbers = heights(sheet, area, floor, tier, column)
  shortlist.add(numbers)
}

simd fn Sieve.draw_on_backlog(edit self, sheet: Sheet) {
  proved require @has_valid_lists(sheet), @given == @found, @first_key <= @floor
  claim @has_next_handful(old self, sheet) and @floor >= old @floor

  spec start = @next_key()
  while @backlog.is_empty() and @floor < sheet.first_sold_out() {
    invariant old @floor <= @floor <= sheet.sold_out_key()
      and is_backlog(sheet, @area, @backlog, start, @floor)
    decreases sheet.sold_out_key() - @floor

    // Any bound would be correct. This one takes the search four times as far as it has come.
    distance = Int(@floor - @first_key) + 1
    bound = u32(min(@floor + 3 * distance, Int(sheet.first_sold_out()) - 1))
    strips = gather(sheet, @area, @floor, bound, edit @backlog)
    @strips_read +%= strips
    @floor = bound + 1
  }

  spec whole = @backlog
  @given = 0
  @found = 0
  while @found < 16 and @backlog.pop() is some(key) {
    invariant @given == 0 and @found <= whole.size and @backlog == whole[..whole.size - @found]

    @handful[@found] = key
    @found += 1
  }

  proof drawing(sheet, @area, whole, start, @floor, @handful, @found)
  @is_last_handful = @found < 16 and @floor == sheet.first_sold_out()
}

// Fills the backlog with the keys from `floor` through `bound`. Returns how many strips it read.
inline fn gather(
  sheet: Sheet,
  area: Area,
  floor: ShortKey,
  bound: ShortKey,
  edit backlog: List<ShortKey>,
) -> Size {
  proved require area.is_on(sheet), floor <= bound < sheet.sold_out_key(), backlog.is_empty()
  claim is_backlog(sheet, area, backlog, floor, bound + 1)

  var places: Places = [0; max_places], strips: Size = 0
  for swath in 0..area.swath_count() {
    invariant has_gathered(
      backlog,
      sheet,
      area,
      floor,
      bound,
      Progress.in_swath(area.left + 16 * swath, 0),
    )

    left = area.left + 16 * swath
    count = list_strips(sheet, area, bound, left, edit places)
    for at in 0..count {
      invariant has_gathered(
        backlog,
        sheet,
        area,
        floor,
        bound,
        Progress.in_swath(left, place_after(places, at)),
      )

      place = places[at]
      gather_strip(
        sheet,
        area,
        floor,
        bound,
        place / max_columns,
        place % max_columns,
        edit backlog,
      )
    }

    strips += count
  }

  backlog.sort()
  spec rising = backlog

  backlog.reverse()
  proof reversed_is_backlog(sheet, area, floor, bound, rising, backlog)
  strips
}

inline fn gather_strip(
  sheet: Sheet,
  area: Area,
  floor: ShortKey,
  bound: ShortKey,
  tier: Tier,
  column: Column,
  edit backlog: List<ShortKey>,
) {
  spec place = tier * max_columns + column

  proved require sheet.stores(tier, column),
    area.left <= column <= area.right,
    floor <= bound < blank
  claim every key: ShortKey {
    backlog.count_of(key)
      == (old backlog).count_of(key)
        + Int(is_in(sheet, area, key) and strip_of(key) == place and floor <= key <= bound)
  }

  strip = heights(sheet, area, floor, tier, column)
  var within = u64(masks.bitmask_x16(lane => strip[lane] <= bound - floor))
  spec var next = 0
  while within != 0 {
    invariant 0 <= next <= 16 and every lane in 0..64 {
      has_bit(within, lane) == (next <= lane < 16 and strip[lane] <= bound - floor)
    }

    invariant every key: ShortKey {
      backlog.count_of(key)
        == (old backlog).count_of(key) + Int(
          is_in(sheet, area, key)
            and strip_of(key) == place
            and floor <= key <= bound
            and lane_for(key) < next
        )
    }

    lane = masks.first_set_bit(within)
    prove every key: ShortKey {
      (key == floor + strip[lane])
        == (is_in(sheet, area, key)
          and strip_of(key) == place
          and floor <= key <= bound
          and next <= lane_for(key) <= lane)
    }

    backlog.push(floor + strip[lane])
    within = masks.clear_first_set_bit(within)
    spec next = lane + 1
  }
}

// Returns how far each of a strip's keys is above the floor, or a blank if it's outside the area. A
// key below the floor wraps around, and so comes after those that are sold out.
inline fn heights(sheet: Sheet, area: Area, floor: ShortKey, tier: Tier, column: Column) -> Lanes {
  proved require sheet.stores(tier, column), area.left <= column <= area.right
  claim are_heights(result, sheet, area, floor, tier * max_columns + column)

  keys = sheet.strip_keys(tier, column)
  rows = lane_rows[column % 16]

  // A number before a range wraps around too, so that one comparison tests both ends.
  row = u32.wrap(tier * strip_size - area.top)
  diagonal = u32.wrap(tier * strip_size + column - area.first_diagonal)
  (last_row, last_diagonal) =
    (u32(area.bottom - area.top), u32(area.last_diagonal - area.first_diagonal))
  numbers = lanes_of(lane => {
    is_inside = (rows[lane] +% row <= last_row) & (rows[lane] +% diagonal <= last_diagonal)
    if is_inside { keys[lane] -% floor } else { blank }
  })

  prove every lane in 0..16 {
    numbers[lane] == height_in_lane(sheet, area, floor, tier, column, lane)
  } by {
    prove rows[lane] == row_in_lane(tier, column, lane) - tier * strip_size by {
      lane_rows_are(tier, column, lane)
    }
  }

  proof lanes_have_heights(sheet, area, floor, tier, column, numbers)
  numbers
}

// Returns a key with `wanted` of the area's cells between the floor and it, or with `max_sure_keys`
// if that's fewer. It's blank if the minima don't show that many.
inline fn bound_for(sheet: Sheet, area: Area, floor: ShortKey, wanted: Size) -> ShortKey {
  proved require area.is_on(sheet)
  claim is_bound(sheet, area, floor, result)

  var least = [blank; 16]
  for swath in 0..area.swath_count() {
    invariant every lane in 0..16 { is_bound(sheet, area, floor, least[lane]) }

    left = area.left + 16 * swath
    (first, last) = area.rows_from(left)
    for tier in area.first_tier()..area.last_tier() + 1 {
      keys = sheet.least_keys(tier, left)
      wanted_keys = lanes_of(lane => {
        row = i32(row_of(keys[lane]))
        is_left = (first[lane] <= row) & (row <= last[lane]) & (keys[lane] >= floor)
        if is_left { keys[lane] } else { blank }
      })

      // Rotating gives every lane a share, even if the area has only a few columns.
      both = lesser(least, wanted_keys)
      least = lanes_of(lane => both[(lane + 9) % 16])
    }
  }

  sorted(least)[wanted.clamp(1, max_sure_keys) - 1]
}

// A strip's tier times `max_columns`, plus its column.
type Place = u16

// There's room for all the strips of a swath.
type Places = [Place; max_places]

const end_of_places = max_rows / strip_size * max_columns

const max_places = 16 * max_rows / strip_size

// The positions of each byte's set bits.
const set_bits: SetBits = list_set_bits()

type SetBits = [[u8; 8]; 256] where every byte in 0..256 { lists_set_bits(it[byte], u8(byte)) }

fn lists_set_bits(list: [u8; 8], byte: u8) -> Bool {
  (every at in 0..8 { list[at] < 8 })
    and (every at in 0..byte.count_ones() {
      (byte >> list[at]) & 1 == 1 and every earlier in 0..at { list[earlier] < list[at] }
    })
    and every bit in 0..8 {
      (byte >> bit) & 1 == 0 or any at in 0..byte.count_ones() { list[at] == bit }
    }
}

fn list_set_bits() -> [[u8; 8]; 256] {
  var lists = [[u8(0); 8]; 256]
  for byte in 0..256 {
    var count = 0
    for bit in 0..8 {
      if (byte >> bit) & 1 == 0 { continue }
      lists[byte][count] = u8(bit)
      count += 1
    }
  }

  lists
}

// Lists the area's strips whose minimum is at most `bound`, among the 16 columns from `left`.
// Returns how many there are.
inline fn list_strips(
  sheet: Sheet,
  area: Area,
  bound: ShortKey,
  left: Column,
  edit places: Places,
) -> Size {
  proved require area.is_on(sheet), area.left <= left <= area.right
  claim lists_strips(places, result, sheet, area, bound, left, end_of_places)

  (first, last) = area.rows_from(left)
  var count: Size = 0
  for tier in area.first_tier()..area.last_tier() + 1 {
    invariant count <= 16 * tier
      and lists_strips(places, count, sheet, area, bound, left, tier * max_columns)

    if not sheet.may_have_key_within(tier, left, bound) {
      prove every key: ShortKey {
        not (is_sought(sheet, area, bound, left, key) and row_of(key) / strip_size == tier)
      }

      continue
    }

    keys = sheet.least_keys(tier, left)
    top = i32(tier * strip_size)
    within = masks.bitmask_x16(
      lane => (first[lane] < top + strip_size) & (top <= last[lane]) & (keys[lane] <= bound)
    )

    prove every lane in 0..16 {
      if has_bit(within, lane) { left + lane <= area.right }
    }

    prove every key: ShortKey {
      if is_sought(sheet, area, bound, left, key) and row_of(key) / strip_size == tier {
        has_bit(within, column_of(key) - left)
      }
    } by {
      lane = column_of(key) - left
      prove first[lane] <= row_of(key) <= last[lane]
      prove sheet.is_least(keys[lane], tier, column_of(key))
      prove keys[lane] <= key
    }

    spec before = places
    spec known = count
    count = add_places(within, Place(tier * max_columns + left), count, edit places)
    proof listing(before, known, places, count, sheet, area, bound, left, tier, within)
  }

  count
}

// Adds `start` plus the position of each of a mask's set bits, and returns the new count.
inline fn add_places(mask: u16, start: Place, count: Size, edit places: Places) -> Size {
  proved require count <= max_places - 16, start < end_of_places
  claim has_added(old places, count, places, result, mask, start, 16)

  middle = add_eight_places(u8(mask & 0xff), start, count, edit places)
  end = add_eight_places(u8(mask >> 8), start + 8, middle, edit places)
  end
}

// All eight places are written, and the count moves past those that are real.
inline fn add_eight_places(byte: u8, start: Place, count: Size, edit places: Places) -> Size {
  proved require count <= max_places - 8, start < end_of_places + 8
  claim has_added(old places, count, places, result, byte, start, 8)

  edit room = places[count..count + 8]
  for at in 0..8 { room[at] = start + Place(set_bits[byte][at]) }
  proof byte_is_added(old places, count, places, byte, start)
  count + byte.count_ones()
}
