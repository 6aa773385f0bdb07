// A band of the size that airlines sell, laid out for vector code. Its codes take only as many bits
// as the price list needs, and a table records where the minimum lies in each strip.

import masks
import ./band { Band, strip_size }
import ./grid { Cell, Key, cell_in, code_in }
import ./lanes { Lanes, blank, lanes_of }

const column_bits = 7
pub const max_columns = 1 << column_bits
pub const max_rows = 1 << (16 - column_bits)

pub type Row = Int where 0 <= it < max_rows
pub type Column = Int where 0 <= it < max_columns

// A tier is the strips that cover the same 16 rows.
pub type Tier = Int where 0 <= it < max_rows / strip_size

// It orders cells as a Key does, and fits a vector's lane. The code is in its highest bits, and the
// row and the column in its lowest 16.
pub type ShortKey = u32

type Width = u8 where 1 <= it <= 16
type Columns = u8 where it <= max_columns

// Both lists go tier by tier, and column by column within a tier.
pub type Sheet {
  columns: Columns,
  width: Width,
  sold_out: u16,
  codes: List<u8>,

  // The highest 12 bits of each strip's least ShortKey, and then that cell's row in the strip.
  minima: List<u16>,

  // The next 4 bits of each of those keys. It's empty if no code is that wide. Without these, a
  // search couldn't tell which of many strips that tie have the earliest departures.
  low_bits: List<u8>,
}

// The widest codes that fit in `minima` alone.
const max_short_width = 12

// A strip is read as this many bytes, however few it has.
const read_size = 34

// Each lane's row in its strip, by the strip's column. Cheap trips tend to share a departure or a
// return, so strips are rotated to put those in different lanes.
pub const lane_rows: [[u32; 16]; 16] = rotations(0)

fn rotations(shift: Int) -> [[u32; 16]; 16] {
  var rows = [[u32(0); 16]; 16]
  for column in 0..16 {
    for row in 0..16 {
      rows[column][lane_of(Cell { row, column })] = u32(row << shift)
    }
  }

  rows
}

inline fn lane_of(cell: Cell) -> Int { (cell.row + 3 * cell.column) % strip_size }

// The same rows, in their place in a ShortKey.
const lane_keys: [[u32; 16]; 16] = rotations(column_bits)

// Returns none if the band's cells or codes don't fit a ShortKey.
pub simd fn Sheet.of(band: Band) -> Sheet? {
  if band.rows > max_rows or band.columns > max_columns { return none }
  sold_out = try u16.of(band.sold_out)
  width = Width(u8(u64(sold_out | 1).bit_width()))
  strips = band.rows.ceil_div(strip_size) * band.columns

  var codes = List.filled(strips * 2 * width + read_size, u8(0))
  var minima = List.filled(strips + 15, u16(0)), at = 0
  var low_bits = List.filled(if width > max_short_width { strips + 15 } else { 0 }, u8(0))
  for row in 0..band.rows by strip_size {
    for column in 0..band.columns {
      wide = band.strip_at(Cell { row, column })
      rows = lane_rows[column % 16]
      var strip = [u16(0); 16], rotated = [u16(0); 16]
      for lane in 0..16 { strip[lane] = u16(wide[lane]) }
      for lane in 0..16 { rotated[lane] = strip[Int(rows[lane] & 15)] }
      (minimum, low) = minimum_of(strip, width)
      minima[at] = minimum
      if width > max_short_width { low_bits[at] = low }
      pack(rotated, width, edit codes[at * 2 * width..])
      at += 1
    }
  }

  Sheet { columns: u8(band.columns), width, sold_out, codes, minima, low_bits }
}

// Returns a strip's items of `minima` and of `low_bits`.
inline fn minimum_of(strip: [u16; 16], width: Width) -> (u16, u8) {
  var least = blank
  for row in 0..16 { least = min(least, (u32(strip[row]) << 4) | u32(row)) }
  code = (least >> 4) << (16 - Int(width))
  (u16((code & 0xfff0) | (least & 15)), u8(code & 15))
}

// Writes a strip's codes, and zeros over as many as 15 bytes after them.
inline fn pack(strip: [u16; 16], width: Width, edit bytes: [u8]) {
  bits = Int(width)
  var pairs = [u32(0); 8], fours = [u64(0); 4]
  for at in 0..8 {
    pairs[at] = u32(strip[2 * at]) | (u32(strip[2 * at + 1]) << bits)
  }

  for at in 0..4 {
    fours[at] = u64(pairs[2 * at]) | (u64(pairs[2 * at + 1]) << (2 * bits))
  }

  // Eight codes are a whole number of bytes. The bits that don't fit one word begin the next.
  for half in 0..2 {
    (low, high) = (fours[2 * half], fours[2 * half + 1])
    bytes.store_le64(half * bits, low | ((high <<% (4 * bits - 1)) <<% 1))
    bytes.store_le64(half * bits + 8, high >> (64 - 4 * bits))
  }
}

pub inline fn Sheet.strip_count(self) -> Int { @minima.size - 15 }

inline fn Sheet.strip_number(self, tier: Tier, column: Column) -> Int { tier * @columns + column }

pub inline fn Sheet.code_at(self, cell: Cell) -> u32 {
  bit = (@strip_number(cell.row / strip_size, cell.column) * strip_size + lane_of(cell)) * @width
  (@codes.load_le32(bit / 8) >> (bit % 8)) & ((u32(1) << @width) - 1)
}

// Returns the keys of a strip's cells, whose rows are `lane_rows`.
pub inline fn Sheet.strip_keys(self, tier: Tier, column: Column) -> Lanes {
  start = @strip_number(tier, column) * 2 * @width
  bytes = @codes[start..start + read_size]

  // A code lies within four bytes that start at an even one. These are all such words.
  var words = [u32(0); 16]
  for at in 0..8 { words[at] = bytes.load_le32(4 * at) }
  for at in 0..8 { words[8 + at] = bytes.load_le32(4 * at + 2) }

  width = u32(@width)
  rows = lane_keys[column % 16]
  lanes_of(lane => {
    bit = u32(lane) * width
    word = words[Int(((bit >> 5) | ((bit >> 1) & 8)) & 15)]

    // The shift drops the later codes, and the mask the earlier ones.
    code = (word <<% Int(32 - width - (bit & 15))) & @code_mask()
    code | rows[lane] | place_of(tier * strip_size, column)
  })
}

// Returns the least key of each of 16 strips side by side. Lanes past the last column hold nothing
// of use.
pub inline fn Sheet.least_keys(self, tier: Tier, left: Column) -> Lanes {
  start = @strip_number(tier, left)
  entries = @minima[start..start + 16]
  keys = lanes_of(lane => {
    entry = u32(entries[lane])
    ((entry & 0xfff0) << 16)
      | ((entry & 15) << column_bits)
      | (place_of(tier * strip_size, left) + u32(lane))
  })

  if @width <= max_short_width { return keys }
  low_bits = @low_bits[start..start + 16]
  lanes_of(lane => keys[lane] | (u32(low_bits[lane]) << 16))
}

// A quick test that's true if any of `least_keys` is at most `bound`, and sometimes if none is.
pub inline fn Sheet.may_have_key_within(self, tier: Tier, left: Column, bound: ShortKey) -> Bool {
  start = @strip_number(tier, left)
  entries = @minima[start..start + 16]
  masks.bitmask_x16(lane => entries[lane] <= (u16(bound >> 16) | 15)) != 0
}

inline fn Sheet.code_mask(self) -> u32 { blank <<% (32 - Int(@width)) }

inline fn place_of(row: Row, column: Column) -> u32 { u32((row << column_bits) + column) }

// The keys of the cells on sale are those below this.
pub inline fn Sheet.first_sold_out(self) -> ShortKey { u32(@sold_out) << (32 - Int(@width)) }

// The key's cell may be just past the end of a row or of the band, as a floor's can be.
pub inline fn Sheet.shorten(self, key: Key) -> ShortKey {
  cell = cell_in(key)
  u32((code_in(key) << (32 - Int(@width))) + (cell.row << column_bits) + cell.column)
}

pub inline fn Sheet.code_of(self, key: ShortKey) -> u32 { key >> (32 - Int(@width)) }

pub inline fn row_of(key: ShortKey) -> Row { Int((key >> column_bits) % max_rows) }

pub inline fn column_of(key: ShortKey) -> Column { Int(key % max_columns) }

pub inline fn cell_of(key: ShortKey) -> Cell { Cell { row: row_of(key), column: column_of(key) } }

// Starts to fetch the minima of a tier's strips, and their codes too if there are few enough.
pub inline fn Sheet.prefetch(self, tier: Tier, left: Column, right: Column, has_codes: Bool) {
  (first, last) = (@strip_number(tier, left), @strip_number(tier, right))
  @minima.prefetch(first)
  @minima.prefetch(last)
  @low_bits.prefetch(first)
  if not has_codes { return }

  // Fetching a line again costs less than a loop whose length can't be guessed.
  (start, end) = (first * 2 * @width, (last + 1) * 2 * @width)
  for line in 0..7 { @codes.prefetch(min(start + 64 * line, end)) }
}

pub fn Sheet.byte_size(self) -> Int { @codes.size + 2 * @minima.size + @low_bits.size }
