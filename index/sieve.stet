// Goes through a region of a sheet from the least key up, a batch of up to 16 at a time.
//
// For each batch, the table of minima gives a bound that enough cells are known to be within. Only
// the strips whose minimum is within it are read, and a shortlist keeps their least keys. All that
// a batch needs from the last one is a floor, so a resumed search costs no more than one that was
// kept.

import masks
import ./band { strip_size }
import ./grid { Cell, Key }
import ./lanes { Lanes, Shortlist, blank, lanes_of, lesser, sorted }
import ./region { Diagonal, Region }
import ./sheet { Column, Row, Sheet, ShortKey, Tier, lane_rows, max_columns, max_rows, row_of }

// If a region's rectangle has fewer cells than this, the table of minima takes more time than it
// saves.
const min_cells_to_skip = 512

// A bound for more keys than this would let most strips through.
const max_sure_keys = 12

// Each batch reads again the strips of all the cells before it. So a search that goes on for longer
// than this gathers its keys in ever larger lots, and sorts those.
const max_sifted_batches = 12

type Count = Int where 0 <= it <= 16

// It has yet to give the keys in `batch[given..found]`, then those in `backlog`, and then those
// from `floor` up.
pub type Sieve {
  pub readonly area: Area,
  floor: ShortKey,
  batch: Lanes = [blank; 16],
  given: Count = 0,
  found: Count = 0,
  is_last_batch: Bool = false,
  batches: Int = 0,
  first_key: ShortKey = 0,
  backlog: List<ShortKey> = [],  // The least is last.
  strips_read: Int = 0,
} where given <= found

// It leaves out the keys below `floor`.
pub inline fn Sieve.start(sheet: Sheet, region: Region, floor: Key) -> Sieve {
  Sieve { area: Area.of(region), floor: sheet.shorten(floor) }
}

// Starts to fetch what the first batch will read. A route is seldom in the cache, so waiting for
// the minima and then for the strips would take longer than fetching some strips that aren't
// needed.
pub inline fn Sieve.prefetch(sheet: Sheet, region: Region) {
  area = Area.of(region)
  is_small = area.width() <= 16 and area.last_tier() - area.first_tier() < 8
  for tier in area.first_tier()..=area.last_tier() {
    sheet.prefetch(tier, area.left, area.right, is_small)
  }
}

// Returns some of the next `wanted` keys, and none only if there are no more on sale. The sheet has
// to be the one given to `start`.
pub inline fn Sieve.next_few(edit self, sheet: Sheet, wanted: Size) -> edit [ShortKey] {
  require wanted > 0

  @refill(sheet, wanted)
  start = @given
  @given = min(start + wanted, @found)
  @batch[start..@given]
}

// Returns the next key. It expects to be asked for more.
pub inline fn Sieve.next(edit self, sheet: Sheet) -> ShortKey? {
  @refill(sheet, max_sure_keys)
  @next_few(sheet, 1).first()
}

// Starts the next batch if this one has all been given.
inline fn Sieve.refill(edit self, sheet: Sheet, wanted: Size) {
  if @given < @found or @is_last_batch { return }
  if @batches < max_sifted_batches { @sift(sheet, wanted) } else { @draw_on_backlog(sheet) }
  if @batches == 0 { @first_key = @batch[0] }
  @batches += 1
}

// A region, in the ranges of a sheet.
pub data Area {
  top: Row,
  bottom: Row,
  left: Column,
  right: Column,
  first_diagonal: Diagonal,
  last_diagonal: Diagonal,
} where top <= bottom, left <= right, first_diagonal <= last_diagonal

inline fn Area.of(region: Region) -> Area {
  Area {
    top: region.top,
    bottom: region.bottom,
    left: region.left,
    right: region.right,
    first_diagonal: region.first_diagonal,
    last_diagonal: region.last_diagonal,
  }
}

pub spec fn Area.has(self, cell: Cell) -> Bool {
  @top <= cell.row <= @bottom
    and @left <= cell.column <= @right
    and @first_diagonal <= cell.row + cell.column <= @last_diagonal
}

inline fn Area.first_tier(self) -> Tier { @top / strip_size }

inline fn Area.last_tier(self) -> Tier { @bottom / strip_size }

inline fn Area.width(self) -> Int { @right - @left + 1 }

inline fn Area.strip_count(self) -> Int { (@last_tier() - @first_tier() + 1) * @width() }

// A small area is quickest to read whole, but that has to leave most of the sheet unread. The
// exception is one with no more strips than wanted keys, where a bound would rule out none.
inline fn Area.is_read_whole(self, sheet: Sheet, wanted: Size) -> Bool {
  is_small = (@bottom - @top + 1) * @width() < min_cells_to_skip
  is_small and @strip_count() <= max(sheet.strip_count() / 4, min(wanted, max_sure_keys))
}

// The table of minima is read in groups of 16 columns.
inline fn Area.group_count(self) -> Int { @width().ceil_div(16) }

// Returns the first and the last row of 16 columns. Those past the right side have no rows.
inline fn Area.rows_from(self, left: Column) -> ([i32; 16], [i32; 16]) {
  var first = [i32(0); 16], last = [i32(0); 16]
  for lane in 0..16 {
    column = i32(left) + i32(lane)
    first[lane] = max(i32(@top), i32(@first_diagonal) - column)
    last[lane] = if column <= i32(@right) {
      min(i32(@bottom), i32(@last_diagonal) - column)
    } else {
      -1
    }
  }

  (first, last)
}

// Finds the next batch.
simd fn Sieve.sift(edit self, sheet: Sheet, wanted: Size) {
  (area, floor) = (@area, @floor)
  var shortlist = Shortlist.new(), bound = blank
  if area.is_read_whole(sheet, wanted) {
    sift_whole(sheet, area, floor, edit shortlist)
    @strips_read += area.strip_count()
  } else {
    bound = bound_for(sheet, area, floor, wanted)
    strips = sift_within(sheet, area, floor, min(bound, sheet.first_sold_out()), edit shortlist)
    @strips_read += strips
  }

  // Every cell up to this height is on the shortlist. That's at least one, if any is left.
  complete = min(bound - floor, shortlist.complete_through())
  sold_out = sheet.first_sold_out() - floor
  least = shortlist.least()
  found =
    masks.bitmask_x16(lane => (least[lane] <= complete) & (least[lane] < sold_out)).count_ones()

  @batch = lanes_of(lane => least[lane] +% floor)
  @given = 0
  @found = found
  @is_last_batch = (found < 16) & (complete >= sold_out)
  if found > 0 { @floor = @batch[found - 1] + 1 }
}

inline fn sift_whole(sheet: Sheet, area: Area, floor: ShortKey, edit shortlist: Shortlist) {
  for tier in area.first_tier()..area.last_tier() + 1 {
    for column in area.left..area.right + 1 {
      shortlist.add(heights(sheet, area, floor, tier, column))
    }
  }
}

// Returns how many strips it read.
inline fn sift_within(
  sheet: Sheet,
  area: Area,
  floor: ShortKey,
  bound: ShortKey,
  edit shortlist: Shortlist,
) -> Int {
  var places: Places = [0; max_places], strips = 0
  for group in 0..area.group_count() {
    count = list_strips(sheet, area, bound, area.left + 16 * group, edit places)
    for place in places[..count] {
      shortlist.add(heights(sheet, area, floor, place / max_columns, place % max_columns))
    }

    strips += count
  }

  strips
}

simd fn Sieve.draw_on_backlog(edit self, sheet: Sheet) {
  while @backlog.is_empty() and @floor < sheet.first_sold_out() {
    // Any bound would be correct. This one takes the search four times as far as it has come.
    distance = Int(@floor - @first_key) + 1
    @gather(sheet, u32(min(@floor + 3 * distance, Int(sheet.first_sold_out()) - 1)))
  }

  @given = 0
  @found = 0
  while @found < 16 and @backlog.pop() is some(key) {
    @batch[@found] = key
    @found += 1
  }

  @is_last_batch = @found < 16 and @floor == sheet.first_sold_out()
}

// Fills the backlog with the keys from the floor through `bound`, and moves the floor past them.
inline fn Sieve.gather(edit self, sheet: Sheet, bound: ShortKey) {
  (area, floor) = (@area, @floor)
  var places: Places = [0; max_places]
  for group in 0..area.group_count() {
    count = list_strips(sheet, area, bound, area.left + 16 * group, edit places)
    for place in places[..count] {
      strip = heights(sheet, area, floor, place / max_columns, place % max_columns)
      var within = u64(masks.bitmask_x16(lane => strip[lane] <= bound - floor))
      while within != 0 {
        @backlog.push(floor + strip[masks.first_set_bit(within)])
        within = masks.clear_first_set_bit(within)
      }
    }

    @strips_read += count
  }

  @backlog.sort()
  @backlog.reverse()
  @floor = bound + 1
}

// Returns how far each of a strip's keys is above the floor, or a blank if it's outside the area. A
// key below the floor wraps around, and so comes after those that are sold out.
inline fn heights(sheet: Sheet, area: Area, floor: ShortKey, tier: Tier, column: Column) -> Lanes {
  keys = sheet.strip_keys(tier, column)
  rows = lane_rows[column % 16]

  // A number before a range wraps around too, so that one comparison tests both ends.
  row = u32.wrap(tier * strip_size - area.top)
  diagonal = u32.wrap(tier * strip_size + column - area.first_diagonal)
  (last_row, last_diagonal) =
    (u32(area.bottom - area.top), u32(area.last_diagonal - area.first_diagonal))
  lanes_of(lane => {
    is_inside = (rows[lane] +% row <= last_row) & (rows[lane] +% diagonal <= last_diagonal)
    if is_inside { keys[lane] -% floor } else { blank }
  })
}

// Returns a key with `wanted` of the area's cells between the floor and it, or with `max_sure_keys`
// if that's fewer. It's blank if the minima don't show that many.
inline fn bound_for(sheet: Sheet, area: Area, floor: ShortKey, wanted: Size) -> ShortKey {
  var least = [blank; 16]
  for group in 0..area.group_count() {
    left = area.left + 16 * group
    (first, last) = area.rows_from(left)
    for tier in area.first_tier()..area.last_tier() + 1 {
      keys = sheet.least_keys(tier, left)
      wanted_keys = lanes_of(lane => {
        row = i32(row_of(keys[lane]))
        is_wanted = (first[lane] <= row) & (row <= last[lane]) & (keys[lane] >= floor)
        if is_wanted { keys[lane] } else { blank }
      })

      // Rotating gives every lane a share, even if the area has only a few columns.
      both = lesser(least, wanted_keys)
      least = lanes_of(lane => both[(lane + 9) % 16])
    }
  }

  sorted(least)[wanted.clamp(1, max_sure_keys) - 1]
}

// A strip's tier times `max_columns`, plus its column.
type Place = u16

// There's room for all the strips of a group.
type Places = [Place; max_places]

const max_places = 16 * max_rows / strip_size

// The positions of each byte's set bits.
const set_bits: [[u8; 8]; 256] = list_set_bits()

fn list_set_bits() -> [[u8; 8]; 256] {
  var lists = [[u8(0); 8]; 256]
  for byte in 0..256 {
    var count = 0
    for bit in 0..8 {
      if (byte >> bit) & 1 == 0 { continue }
      lists[byte][count] = u8(bit)
      count += 1
    }
  }

  lists
}

// Lists the area's strips whose minimum is at most `bound`, among the 16 columns from `left`.
// Returns how many there are.
inline fn list_strips(
  sheet: Sheet,
  area: Area,
  bound: ShortKey,
  left: Column,
  edit places: Places,
) -> Int {
  (first, last) = area.rows_from(left)
  var count = 0
  for tier in area.first_tier()..area.last_tier() + 1 {
    if not sheet.may_have_key_within(tier, left, bound) { continue }
    keys = sheet.least_keys(tier, left)
    top = i32(tier * strip_size)
    within = masks.bitmask_x16(
      lane => (first[lane] < top + strip_size) & (top <= last[lane]) & (keys[lane] <= bound)
    )

    // All eight places are written, and the count moves past those that are real.
    for half in 0..2 {
      byte = (within >> (8 * half)) & 0xff
      start = Place(tier * max_columns + left + 8 * half)
      edit room = places[count..count + 8]
      for at in 0..8 { room[at] = start + Place(set_bits[byte][at]) }
      count += byte.count_ones()
    }
  }

  count
}
