// A band of the size that airlines sell, laid out for vector code. Its codes take only as many bits
// as the price list needs, and a table records where the minimum lies in each strip.

part proofs/sheet

must only panic explicitly

import masks { Lane16 }
import cursor/low_bits as bits { number_at }
import ./band { Band, block_side, in_strip, shares_block, shares_strip, strip_size }
import ./fields
import ./grid { Cell, Key, cell_in, code_in, key_of }
import ./lanes { Lanes, blank, lanes_of }

const column_bits = 7
pub const max_columns = 1 << column_bits
pub const max_rows = 1 << (16 - column_bits)

pub type Row = Int where 0 <= it < max_rows
pub type Column = Int where 0 <= it < max_columns

// A tier is the strips that cover the same 16 rows.
pub type Tier = Int where 0 <= it < max_rows / strip_size

// It orders cells as a Key does, and fits a vector's lane. The code is in its highest bits, and the
// row and the column in its lowest 16.
pub type ShortKey = u32

type Width = u8 where 1 <= it <= 16
type Columns = u8 where it <= max_columns

// Its lists go tier by tier, and column by column within a tier.
pub type Sheet {
  pub readonly band: ProofOnly<Band>,  // The band that it was made from.
  columns: Columns,
  width: Width,
  pub readonly sold_out: u16,
  codes: List<u8>,

  // The highest 12 bits of each strip's least ShortKey, and then that cell's row in the strip.
  minima: List<u16>,

  // The next 4 bits of each of those keys. It's empty if no code is that wide. Without these, a
  // search couldn't tell which of many strips that tie have the earliest departures.
  low_bits: List<u8>,
}
  claim @band.rows <= max_rows and @columns == @band.columns
  claim @sold_out == @band.sold_out and @sold_out < 1 << @width
  claim has_sizes(@band, @width, @codes, @minima, @low_bits)
  claim every tier in 0..tiers_in(@band) {
    every column in 0..@columns {
      has_codes(@band, tier, column, @width, @codes)
        and has_minimum(@band, tier, column, @width, @minima, @low_bits)
    }
  }

pub spec fn Sheet.stores(self, tier: Tier, column: Column) -> Bool {
  tier < tiers_in(@band) and column < @band.columns
}

pub spec fn Sheet.key_at(self, row: Row, column: Column) -> ShortKey {
  short_key(@band.code(Cell { row, column }), @width, row, column)
}

// Whether a key is the least of a strip's.
pub spec fn Sheet.is_least(self, key: ShortKey, tier: Tier, column: Column) -> Bool {
  row_of(key) / strip_size == tier
    and key == @key_at(row_of(key), column)
    and not @has_key_within(tier, column, key - 1)
}

pub spec fn Sheet.has_key_within(self, tier: Tier, column: Column, bound: Int) -> Bool {
  any row: Row { row / strip_size == tier and @key_at(row, column) <= bound }
}

pub spec fn Sheet.sold_out_key(self) -> ShortKey { short_key(@sold_out, @width, 0, 0) }

pub spec fn row_in_lane(tier: Tier, column: Column, lane: Lane16) -> Row {
  tier * strip_size + (lane + 13 * column) % strip_size
}

// The widest codes that fit in `minima` alone.
const max_short_width = 12

// A strip is read as this many bytes, however few it has.
const read_size = 34

// Each lane's row in its strip, by the strip's column. Cheap trips tend to share a departure or a
// return, so strips are rotated to put those in different lanes.
pub const lane_rows: LaneRows = rotations(0)

pub type LaneRows = [[u32; 16]; 16]
  where every at in 0..256 { it[at / 16][at % 16] == (at + 13 * (at / 16)) % 16 }

fn rotations(shift: Int) -> [[u32; 16]; 16] {
  require 0 <= shift <= column_bits

  var rows = [[u32(0); 16]; 16]
  for column in 0..16 {
    for row in 0..16 {
      rows[column][lane_of(Cell { row, column })] = u32(row << shift)
    }
  }

  rows
}

pub inline fn lane_of(cell: Cell) -> Lane16 { (cell.row + 3 * cell.column) % strip_size }

// The same rows, in their place in a ShortKey.
const lane_keys: LaneKeys = rotations(column_bits)

type LaneKeys = [[u32; 16]; 16]
  where every at in 0..256 {
    it[at / 16][at % 16] == (at + 13 * (at / 16)) % 16 * max_columns
  }

// Returns none if the band's cells or codes don't fit a ShortKey.
pub simd fn Sheet.of(band: Band) -> Sheet? {
  claim if result is some(sheet) { identical(sheet.band, band) }

  if band.rows > max_rows or band.columns > max_columns { return none }
  sold_out = try u16.of(band.sold_out)
  width = Width(u8(u64(sold_out | 1).bit_width()))
  tiers = band.rows.ceil_div(strip_size)
  strips = tiers * band.columns

  var codes = List.filled(strips * 2 * width + read_size, u8(0))
  var minima = List.filled(strips + 15, u16(0)), at = 0
  var low_bits = List.filled(if width > max_short_width { strips + 15 } else { 0 }, u8(0))
  for tier in 0..tiers {
    invariant at == tier * band.columns and has_sizes(band, width, codes, minima, low_bits)

    for column in 0..band.columns {
      invariant at == tier * band.columns + column
        and has_sizes(band, width, codes, minima, low_bits)

      spec (old_codes, old_minima, old_low_bits) = (codes, minima, low_bits)
      wide = band.strip_at(Cell { row: tier * strip_size, column })
      rows = lane_rows[column % 16]
      var strip = [u16(0); 16], rotated = [u16(0); 16]
      for lane in 0..16 { strip[lane] = u16(wide[lane]) }
      for lane in 0..16 { rotated[lane] = strip[Int(rows[lane] & 15)] }
      prove every lane in 0..16 {
        strip[lane] == band.code(Cell { row: tier * strip_size + lane, column })
      }

      prove every lane in 0..16 {
        rotated[lane] == band.code(Cell { row: row_in_lane(tier, column, lane), column })
      } by {
        lane_rows_are(tier, column, lane)
      }

      (minimum, low) = minimum_of(strip, width)
      minima[at] = minimum
      if width > max_short_width { low_bits[at] = low }
      pack(rotated, width, at * 2 * width, edit codes)
      proof strip_is_written(
        band, tier, column, width, strip, rotated, minimum, low, codes, minima, low_bits,
      )
      proof earlier_strips_stay(
        band, tier, column, width, old_codes, old_minima, old_low_bits, codes, minima, low_bits,
      )
      at += 1
    }
  }

  Sheet {
    band: proof_only(band),
    columns: u8(band.columns),
    width,
    sold_out,
    codes,
    minima,
    low_bits,
  }
}

// Returns a strip's items of `minima` and of `low_bits`.
inline fn minimum_of(strip: [u16; 16], width: Width) -> (u16, u8) {
  proved require every code in strip { code < 1 << width }
  spec place = result.0 % 16
  claim result.0 - place + result.1 == scaled(strip[place], width) and result.1 < 16
  claim width > max_short_width or result.1 == 0
  claim every row in 0..16 { strip[place] * 16 + place <= strip[row] * 16 + row }

  var least = blank
  for row in 0..16 {
    invariant if row == 0 { least == blank } else { least / 16 == strip[least % 16] }
    invariant every done in 0..row { least <= strip[done] * 16 + done }

    least = min(least, (u32(strip[row]) << 4) | u32(row))
  }

  proof scaling(least >> 4, width)
  code = (least >> 4) << (16 - Int(width))
  (u16((code & 0xfff0) | (least & 15)), u8(code & 15))
}

// Writes a strip's codes at byte `start`, and zeros over as many as 15 bytes after them.
inline fn pack(strip: [u16; 16], width: Width, start: Size, edit bytes: [u8]) {
  proved require start + 32 <= bytes.size, every code in strip { code < 1 << width }
  claim every lane in 0..16 {
    number_at(bytes, 8 * start + lane * width, width) == strip[lane]
  }

  claim every at in 0..start { bytes[at] == (old bytes)[at] }

  var pairs = [u32(0); 8], fours = [u64(0); 4]
  for at in 0..8 {
    pairs[at] = u32(strip[2 * at]) | (u32(strip[2 * at + 1]) <<% Int(width))
  }

  for at in 0..4 {
    fours[at] = u64(pairs[2 * at]) | (u64(pairs[2 * at + 1]) <<% (2 * Int(width)))
  }

  prove every at in 0..4 { fours[at] == four_of(strip, at, width) }
  proof fours_have_codes(strip, width)
  pack_eight(fours[0], fours[1], width, start, edit bytes)
  spec halfway = bytes
  pack_eight(fours[2], fours[3], width, start + width, edit bytes)
  proof halves_have_codes(strip, width, start, halfway, bytes)
}

// Eight codes are a whole number of bytes. The bits that don't fit one word begin the next.
inline fn pack_eight(low: u64, high: u64, width: Width, start: Size, edit bytes: [u8]) {
  proved require start + 16 <= bytes.size, low < 1 << (4 * width)
  claim has_eight(bytes, start, low, high, width)
  claim every at in 0..start { bytes[at] == (old bytes)[at] }

  size = 4 * Int(width)
  (first, second) = (low | ((high <<% (size - 1)) <<% 1), high >> (64 - size))
  bytes.store_le64(start, first)
  bytes.store_le64(start + 8, second)
  proof words_have_eight(bytes, start, low, high, width)
}

pub inline fn Sheet.strip_count(self) -> Int { @minima.size - 15 }

inline fn Sheet.strip_number(self, tier: Tier, column: Column) -> Int { tier * @columns + column }

pub inline fn Sheet.code_at(self, cell: Cell) -> u32 {
  proved require @band.stores(cell)
  claim result == @band.code(cell)

  bit = (@strip_number(cell.row / strip_size, cell.column) * strip_size + lane_of(cell)) * @width
  prove row_in_lane(cell.row / strip_size, cell.column, lane_of(cell)) == cell.row
  proof code_is_at(self, cell.row / strip_size, cell.column, lane_of(cell))
  proof fields.loading_32(@codes, bit / 8, bit % 8, @width)
  (@codes.load_le32(bit / 8) >> (bit % 8)) & ((u32(1) << @width) - 1)
}

// Returns the keys of a strip's cells, whose rows are `lane_rows`.
pub inline fn Sheet.strip_keys(self, tier: Tier, column: Column) -> Lanes {
  proved require @stores(tier, column)
  claim every lane in 0..16 {
    result[lane] == @key_at(row_in_lane(tier, column, lane), column)
  }

  start = @strip_number(tier, column) * 2 * @width
  bytes = @codes[start..start + read_size]

  // A code lies within four bytes that start at an even one. These are all such words.
  var words = [u32(0); 16]
  for at in 0..8 { words[at] = bytes.load_le32(4 * at) }
  for at in 0..8 { words[8 + at] = bytes.load_le32(4 * at + 2) }

  (width, rows, place) = (@width, lane_keys[column % 16], place_of(tier * strip_size, column))
  keys = lanes_of(lane => code_in_lane(words, width, lane) | rows[lane] | place)
  prove every lane in 0..16 {
    keys[lane] == @key_at(row_in_lane(tier, column, lane), column)
  } by {
    lane_has_key(self, tier, column, words, lane)
  }

  keys
}

// Returns the codes of `cell`'s strip, from the top down.
pub inline fn Sheet.strip_at(self, cell: Cell) -> Lanes {
  proved require @band.stores(cell)
  claim every lane in 0..16 { result[lane] == @band.code(in_strip(cell, lane)) }

  keys = @strip_keys(cell.row / strip_size, cell.column)
  lanes_of(row => @code_of(keys[lane_of(Cell { row, column: cell.column })]))
}

// Returns a lane's code in the highest bits of a number.
inline fn code_in_lane(words: [u32; 16], width: Width, lane: Lane16) -> u32 {
  bit = u32(lane) * u32(width)
  word = words[Int(((bit >> 5) | ((bit >> 1) & 8)) & 15)]

  // The shift drops the later codes, and the mask the earlier ones.
  (word <<% Int(32 - u32(width) - (bit & 15))) & (blank <<% (32 - Int(width)))
}

// Returns the least key of each of 16 strips side by side. Lanes past the last column hold nothing
// of use.
pub inline fn Sheet.least_keys(self, tier: Tier, left: Column) -> Lanes {
  proved require @stores(tier, left)
  claim every lane in 0..min(16, @band.columns - left) {
    @is_least(result[lane], tier, left + lane)
  }

  start = @strip_number(tier, left)
  entries = @minima[start..start + 16]
  var keys = [u32(0); 16]
  for lane in 0..16 {
    keys[lane] = key_in_entry(entries[lane], place_of(tier * strip_size, left) + u32(lane))
  }

  if @width > max_short_width {
    low_bits = @low_bits[start..start + 16]
    for lane in 0..16 { keys[lane] |= u32(low_bits[lane]) << 16 }
  }

  prove every lane in 0..min(16, @band.columns - left) {
    @is_least(keys[lane], tier, left + lane)
  } by {
    entry_has_least_key(self, tier, left + lane)
  }

  keys
}

// It's `least_keys` for one strip.
inline fn Sheet.least_key(self, tier: Tier, column: Column) -> ShortKey {
  proved require @stores(tier, column)
  claim @is_least(result, tier, column)

  at = @strip_number(tier, column)
  key = key_in_entry(@minima[at], place_of(tier * strip_size, column))
  proof entry_has_least_key(self, tier, column)
  if @width > max_short_width { key | (u32(@low_bits[at]) << 16) } else { key }
}

// Returns the least of `least_keys`.
inline fn Sheet.least_of_strips(self, tier: Tier, left: Column) -> ShortKey {
  proved require @stores(tier, left)
  spec end = min(left + 16, @band.columns)
  claim left <= column_of(result) < end and @is_least(result, tier, column_of(result))
  claim every column in left..end { not @has_key_within(tier, column, result - 1) }

  keys = @least_keys(tier, left)
  var least = blank
  for lane in 0..16 {
    invariant if lane == 0 {
      least == blank
    } else {
      any done in 0..min(lane, end - left) { least == keys[done] }
    }

    invariant every done in 0..min(lane, end - left) { least <= keys[done] }

    least = min(least, if left + lane < @columns { keys[lane] } else { blank })
  }

  least
}

// Returns the least key of `cell`'s strip, which may be a sold-out cell's.
pub inline fn Sheet.strip_minimum(self, cell: Cell) -> Key {
  proved require @band.stores(cell)
  claim result == @band.key(cell_in(result)) and shares_strip(cell_in(result), cell)
  claim every other: Cell {
    if shares_strip(other, cell) { result <= @band.key(other) }
  }

  key = @least_key(cell.row / strip_size, cell.column)
  prove every other: Cell {
    if shares_strip(other, cell) { @band.key(cell_of(key)) <= @band.key(other) }
  } by {
    if shares_strip(other, cell) { keys_keep_order(self, @key_at(other.row, other.column), key) }
  }

  key_of(@code_of(key), cell_of(key))
}

// Returns the least key of the block that starts at `corner`, which may be a sold-out cell's.
pub inline fn Sheet.block_minimum(self, corner: Cell) -> Key {
  proved require @band.has(corner), corner.row % block_side == 0, corner.column % block_side == 0
  claim result == @band.key(cell_in(result)) and shares_block(cell_in(result), corner)
  claim every cell: Cell {
    if @band.has(cell) and shares_block(cell, corner) { result <= @band.key(cell) }
  }

  key = @least_of_strips(corner.row / strip_size, corner.column)
  prove every cell: Cell {
    if @band.has(cell) and shares_block(cell, corner) { @band.key(cell_of(key)) <= @band.key(cell) }
  } by {
    if @band.has(cell) { keys_keep_order(self, @key_at(cell.row, cell.column), key) }
  }

  key_of(@code_of(key), cell_of(key))
}

// `place` is for the strip's first cell.
inline fn key_in_entry(entry: u16, place: u32) -> u32 {
  ((u32(entry) & 0xfff0) << 16) | ((u32(entry) & 15) << column_bits) | place
}

// A quick test that's true if any of `least_keys` is at most `bound`, and sometimes if none is.
pub inline fn Sheet.may_have_key_within(self, tier: Tier, left: Column, bound: ShortKey) -> Bool {
  proved require @stores(tier, left)
  claim every column in left..min(left + 16, @band.columns) {
    result or not @has_key_within(tier, column, bound)
  }

  start = @strip_number(tier, left)
  entries = @minima[start..start + 16]
  within = masks.bitmask_x16(lane => entries[lane] <= (u16(bound >> 16) | 15))
  prove every column in left..min(left + 16, @band.columns) {
    within != 0 or not @has_key_within(tier, column, bound)
  } by {
    entry_has_least_key(self, tier, column)
    prove (u16(bound >> 16) | 15) == bound / 0x10_0000 * 16 + 15
  }

  within != 0
}

inline fn place_of(row: Row, column: Column) -> u32 { u32((row << column_bits) + column) }

// The keys of the cells on sale are those below this.
pub inline fn Sheet.first_sold_out(self) -> ShortKey {
  claim result == @sold_out_key()

  u32(@sold_out) << (32 - Int(@width))
}

// The key's cell may be just past the end of a row or of the band, as a floor's can be.
pub inline fn Sheet.shorten(self, key: Key) -> ShortKey {
  proved require @can_shorten(key)
  claim result <= @sold_out_key()
  claim every row: Row {
    every column: Column {
      (@key_at(row, column) >= result) == (@band.key(Cell { row, column }) >= key)
    }
  }

  cell = cell_in(key)
  proof scaling_keeps_order(code_in(key), @sold_out, @width)
  short = u32((code_in(key) << (32 - Int(@width))) + (cell.row << column_bits) + cell.column)
  prove every row: Row {
    every column: Column {
      (@key_at(row, column) >= short) == (@band.key(Cell { row, column }) >= key)
    }
  } by {
    scaling_keeps_order(code_in(key), @band.code(Cell { row, column }), @width)
  }

  short
}

pub spec fn Sheet.can_shorten(self, key: Key) -> Bool {
  cell = cell_in(key)
  (code_in(key), cell.row, cell.column) <= (@band.sold_out, 0, 0)
    and (cell.row, cell.column) <= (max_rows, 0)
    and cell.column <= max_columns
}

pub inline fn Sheet.code_of(self, key: ShortKey) -> u32 {
  claim if key == @key_at(row_of(key), column_of(key)) { result == @band.code(cell_of(key)) }

  key >> (32 - Int(@width))
}

pub inline fn row_of(key: ShortKey) -> Row { Int((key >> column_bits) % max_rows) }

pub inline fn column_of(key: ShortKey) -> Column { Int(key % max_columns) }

pub inline fn cell_of(key: ShortKey) -> Cell { Cell { row: row_of(key), column: column_of(key) } }

// Short keys compare as the band's keys do, and those of sold-out cells come last.
pub proof fn keys_keep_order(sheet: Sheet, a: ShortKey, b: ShortKey) {
  require a == sheet.key_at(row_of(a), column_of(a)), b == sheet.key_at(row_of(b), column_of(b))
  claim (a < b) == (sheet.band.key(cell_of(a)) < sheet.band.key(cell_of(b)))
  claim (a < sheet.sold_out_key()) == (sheet.band.code(cell_of(a)) < sheet.band.sold_out)

  scaling_keeps_order(sheet.band.code(cell_of(a)), sheet.band.code(cell_of(b)), sheet.width)
}

// Starts to fetch the minima of a tier's strips, and their codes too if there are few enough.
pub inline fn Sheet.prefetch(self, tier: Tier, left: Column, right: Column, with_codes: Bool) {
  (first, last) = (@strip_number(tier, left), @strip_number(tier, right))
  @minima.prefetch(first)
  @minima.prefetch(last)
  @low_bits.prefetch(first)
  if not with_codes { return }

  // Fetching a line again costs less than a loop whose length can't be guessed.
  (start, end) = (first * 2 * @width, (last + 1) * 2 * @width)
  for line in 0..7 { @codes.prefetch(min(start + 64 * line, end)) }
}

pub fn Sheet.byte_size(self) -> Int { @codes.size + 2 * @minima.size + @low_bits.size }
