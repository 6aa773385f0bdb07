part of sheet

spec fn tiers_in(band: Band) -> Int { band.rows.ceil_div(strip_size) }

// A code in the highest bits of 16.
spec fn scaled(code: Int, width: Width) -> u16 {
  opaque
  if 0 <= code < 1 << width { u16.wrap(u32(code) <<% (16 - Int(width))) } else { 0 }
}

spec fn short_key(code: Int, width: Width, row: Row, column: Column) -> ShortKey {
  claim row_of(result) == row and column_of(result) == column

  u32(Int(scaled(code, width)) * 0x1_0000 + row * max_columns + column)
}

proof fn scaling(code: Int, width: Width) {
  require 0 <= code < 1 << width
  claim code << (16 - Int(width)) == scaled(code, width)
  claim code << (32 - Int(width)) == scaled(code, width) * 0x1_0000
  claim width > max_short_width or scaled(code, width) % 16 == 0
}

proof fn scaling_keeps_order(a: Int, b: Int, width: Width) {
  require 0 <= a < 1 << width, 0 <= b < 1 << width
  claim (scaled(a, width) < scaled(b, width)) == (a < b)
    and (scaled(a, width) > scaled(b, width)) == (a > b)
}

pub proof fn lane_rows_are(tier: Tier, column: Column, lane: Lane16) {
  spec row = row_in_lane(tier, column, lane) - tier * strip_size

  claim lane_rows[column % 16][lane] == row and lane_keys[column % 16][lane] == row * max_columns

  at = column % 16 * 16 + lane
  prove lane_rows[at / 16][at % 16] == (at + 13 * (at / 16)) % 16
  prove lane_keys[at / 16][at % 16] == (at + 13 * (at / 16)) % 16 * max_columns
}

spec fn has_sizes(band: Band, width: Width, codes: [u8], minima: [u16], low_bits: [u8]) -> Bool {
  strips = tiers_in(band) * band.columns
  codes.size == strips * 2 * width + read_size
    and minima.size == strips + 15
    and (width <= max_short_width or low_bits.size == minima.size)
}

spec fn has_codes(band: Band, tier: Tier, column: Column, width: Width, codes: [u8]) -> Bool {
  opaque
  start = (tier * band.columns + column) * 2 * width
  every lane in 0..16 {
    number_at(codes, 8 * start + lane * width, width)
      == band.code(Cell { row: row_in_lane(tier, column, lane), column })
  }
}

spec fn has_minimum(
  band: Band,
  tier: Tier,
  column: Column,
  width: Width,
  minima: [u16],
  low_bits: [u8],
) -> Bool {
  opaque
  number = tier * band.columns + column
  low = if width > max_short_width { low_bits.get(number) else 0 } else { 0 }
  is_minimum(band, tier, column, width, minima.get(number) else 0, low)
}

spec fn is_minimum(
  band: Band,
  tier: Tier,
  column: Column,
  width: Width,
  entry: u16,
  low: u8,
) -> Bool {
  opaque
  place = Int(entry % 16)
  least = band.code(Cell { row: tier * strip_size + place, column })
  low < 16 and entry - place + low == scaled(least, width) and every lane in 0..16 {
    least * 16 + place <= band.code(Cell { row: tier * strip_size + lane, column }) * 16 + lane
  }
}

spec fn has_strips_before(
  band: Band,
  end: Int,
  width: Width,
  codes: [u8],
  minima: [u16],
  low_bits: [u8],
) -> Bool {
  every tier: Tier {
    every column: Column {
      if column < band.columns and tier * band.columns + column < end {
        has_codes(band, tier, column, width, codes)
          and has_minimum(band, tier, column, width, minima, low_bits)
      }
    }
  }
}

proof fn strip_is_written(
  band: Band,
  tier: Tier,
  column: Column,
  width: Width,
  strip: [u16; 16],
  rotated: [u16; 16],
  entry: u16,
  low: u8,
  codes: [u8],
  minima: [u16],
  low_bits: [u8],
) {
  spec number = tier * band.columns + column
  spec place = entry % 16

  require every lane in 0..16 {
    strip[lane] == band.code(Cell { row: tier * strip_size + lane, column })
  }

  require every lane in 0..16 {
    rotated[lane] == band.code(Cell { row: row_in_lane(tier, column, lane), column })
  }

  require every lane in 0..16 {
    number_at(codes, 8 * (number * 2 * width) + lane * width, width) == rotated[lane]
  }

  require entry - place + low == scaled(strip[place], width), low < 16
  require every row in 0..16 { strip[place] * 16 + place <= strip[row] * 16 + row }
  require minima.get(number) == entry,
    if width > max_short_width { low_bits.get(number) == low } else { low == 0 }

  claim has_codes(band, tier, column, width, codes)
  claim has_minimum(band, tier, column, width, minima, low_bits)
}

proof fn earlier_strips_stay(
  band: Band,
  tier: Tier,
  column: Column,
  width: Width,
  old_codes: [u8],
  old_minima: [u16],
  old_low_bits: [u8],
  codes: [u8],
  minima: [u16],
  low_bits: [u8],
) {
  spec number = tier * band.columns + column

  require column < band.columns,
    has_strips_before(band, number, width, old_codes, old_minima, old_low_bits)
  require has_codes(band, tier, column, width, codes),
    has_minimum(band, tier, column, width, minima, low_bits)
  require number * 2 * width <= codes.size, codes.size == old_codes.size
  require every at in 0..number * 2 * width { codes[at] == old_codes[at] }
  require every at in 0..number {
    minima.get(at) == old_minima.get(at) and low_bits.get(at) == old_low_bits.get(at)
  }

  claim has_strips_before(band, number + 1, width, codes, minima, low_bits)

  prove every down: Tier {
    every across: Column {
      if across < band.columns and down * band.columns + across <= number {
        has_codes(band, down, across, width, codes)
          and has_minimum(band, down, across, width, minima, low_bits)
      }
    }
  } by {
    if across < band.columns and down * band.columns + across < number {
      codes_stay(band, down, across, width, old_codes, codes, number)
    }
  }
}

proof fn codes_stay(
  band: Band,
  tier: Tier,
  column: Column,
  width: Width,
  before: [u8],
  after: [u8],
  later: Int,
) {
  require tier * band.columns + column < later, has_codes(band, tier, column, width, before)
  require later * 2 * width <= after.size, after.size == before.size
  require every at in 0..later * 2 * width { after[at] == before[at] }

  claim has_codes(band, tier, column, width, after)
}

// Four of a strip's codes in one word.
spec fn four_of(strip: [u16; 16], four: Int, width: Width) -> u64 {
  require 0 <= four < 4

  join_four(strip[4 * four], strip[4 * four + 1], strip[4 * four + 2], strip[4 * four + 3], width)
}

spec fn join_four(a: u16, b: u16, c: u16, d: u16, width: Width) -> u64 {
  u64(u32(a) | (u32(b) <<% Int(width)))
    | (u64(u32(c) | (u32(d) <<% Int(width))) <<% (2 * Int(width)))
}

spec fn field_of(word: u64, place: Int, width: Width) -> u64 {
  require 0 <= place < 4

  (word >> (place * width)) & bits.low_mask(width)
}

proof fn joined_codes_read_back(a: u16, b: u16, c: u16, d: u16, width: Width) {
  spec word = join_four(a, b, c, d, width)

  require a < 1 << width, b < 1 << width, c < 1 << width, d < 1 << width

  claim word < 1 << (4 * width)
  claim field_of(word, 0, width) == a and field_of(word, 1, width) == b
  claim field_of(word, 2, width) == c and field_of(word, 3, width) == d
}

proof fn fours_have_codes(strip: [u16; 16], width: Width) {
  require every code in strip { code < 1 << width }
  claim every at in 0..4 { four_of(strip, at, width) < 1 << (4 * width) }
}

spec fn has_eight(bytes: [u8], start: Int, low: u64, high: u64, width: Width) -> Bool {
  bits.word_matches(low, bytes, 8 * start, 0, 4 * width)
    and bits.word_matches(high, bytes, 8 * start + 4 * width, 0, 4 * width)
}

proof fn words_have_eight(bytes: [u8], start: Int, low: u64, high: u64, width: Width) {
  spec size = 4 * Int(width)
  spec first = low | ((high <<% (size - 1)) <<% 1)
  spec second = high >> (64 - size)

  require low < 1 << size, has_le64(bytes, start, first), has_le64(bytes, start + 8, second)

  claim has_eight(bytes, start, low, high, width)

  bits.stored_word_matches(first, bytes, start)
  bits.stored_word_matches(second, bytes, start + 8)

  prove every bit in 0..size {
    Int(has_bit(high, bit)) == bits.bit_at(bytes, 8 * start + size + bit)
  } by {
    bits_of_eight(low, high, size, bit)
  }
}

proof fn bits_of_eight(low: u64, high: u64, size: Int, bit: Int) {
  spec first = low | ((high <<% (size - 1)) <<% 1)

  require 0 <= bit < size <= 64, low < 1 << size

  claim has_bit(low, bit) == has_bit(first, bit)
  claim has_bit(high, bit)
    == if size + bit < 64 {
      has_bit(first, size + bit)
    } else {
      has_bit(high >> (64 - size), size + bit - 64)
    }

  prove size == 64 or low >> size == 0
}

proof fn halves_have_codes(strip: [u16; 16], width: Width, start: Int, halfway: [u8], bytes: [u8]) {
  require every code in strip { code < 1 << width }
  require 0 <= start <= bytes.size - 32, halfway.size == bytes.size
  require every at in 0..start + width { bytes[at] == halfway[at] }
  require has_eight(halfway, start, four_of(strip, 0, width), four_of(strip, 1, width), width)
  require has_eight(bytes, start + width, four_of(strip, 2, width), four_of(strip, 3, width), width)
  claim every lane in 0..16 {
    number_at(bytes, 8 * start + lane * width, width) == strip[lane]
  } by {
    if lane < 8 {
      four_has_code(strip, width, start, halfway, lane)
    } else {
      four_has_code(strip, width, start, bytes, lane)
    }
  }
}

proof fn four_has_code(strip: [u16; 16], width: Width, start: Int, bytes: [u8], lane: Lane16) {
  spec four = lane / 4
  spec first_bit = 8 * start + four * 4 * width

  require every code in strip { code < 1 << width }
  require bits.word_matches(four_of(strip, four, width), bytes, first_bit, 0, 4 * width)

  claim number_at(bytes, 8 * start + lane * width, width) == strip[lane]

  joined_codes_read_back(
    strip[4 * four],
    strip[4 * four + 1],
    strip[4 * four + 2],
    strip[4 * four + 3],
    width,
  )
  prove field_of(four_of(strip, four, width), lane % 4, width) == strip[lane]

  bits.field_is_number(four_of(strip, four, width), bytes, first_bit, lane % 4 * width, width)
}

proof fn code_is_at(sheet: Sheet, tier: Tier, column: Column, lane: Lane16) {
  spec start = sheet.strip_number(tier, column) * 2 * sheet.width

  require sheet.stores(tier, column)

  claim 0 <= start <= sheet.codes.size - read_size and 0 <= lane * sheet.width <= 240
  claim number_at(sheet.codes, 8 * start + lane * sheet.width, sheet.width)
    == sheet.band.code(Cell { row: row_in_lane(tier, column, lane), column })

  prove has_codes(sheet.band, tier, column, sheet.width, sheet.codes)
}

proof fn lifting(word: u32, shift: u32, width: Width) {
  require shift < 16
  claim (word <<% Int(32 - u32(width) - shift)) & (blank <<% (32 - Int(width)))
    == Int((word >> Int(shift)) & ((u32(1) << width) - 1)) << (32 - Int(width))
}

proof fn joining(high: u32, row: u32, tier: Tier, column: Column) {
  require high % 0x1_0000 == 0, row % max_columns == 0, row < 16 * max_columns
  claim high | row | place_of(tier * strip_size, column)
    == high + row + tier * strip_size * max_columns + column
}

proof fn lane_has_key(sheet: Sheet, tier: Tier, column: Column, words: [u32; 16], lane: Lane16) {
  spec start = sheet.strip_number(tier, column) * 2 * sheet.width
  spec row = row_in_lane(tier, column, lane)

  require sheet.stores(tier, column), 0 <= start <= sheet.codes.size - read_size
  require every at in 0..16 {
    words[at] == sheet.codes.load_le32(start + 4 * (at % 8) + 2 * (at / 8))
  }

  claim code_in_lane(words, sheet.width, lane)
      | lane_keys[column % 16][lane]
      | place_of(tier * strip_size, column)
    == sheet.key_at(row, column)

  code = sheet.band.code(Cell { row, column })
  code_is_at(sheet, tier, column, lane)
  bit = u32(lane * sheet.width)
  at = Int(((bit >> 5) | ((bit >> 1) & 8)) & 15)
  prove 4 * (at % 8) + 2 * (at / 8) == 2 * (bit / 16)
  fields.loading_32(sheet.codes, start + 2 * (bit / 16), bit % 16, sheet.width)
  lifting(words[at], bit & 15, sheet.width)
  scaling(code, sheet.width)
  lane_rows_are(tier, column, lane)
  joining(code_in_lane(words, sheet.width, lane), lane_keys[column % 16][lane], tier, column)
}

proof fn joining_entry(entry: u16, low: u8, tier: Tier, column: Column) {
  require low < 16
  claim key_in_entry(entry, place_of(tier * strip_size, column)) | (u32(low) << 16)
    == (entry - entry % 16 + low) * 0x1_0000
      + (tier * strip_size + entry % 16) * max_columns
      + column
}

proof fn entry_has_least_key(sheet: Sheet, tier: Tier, column: Column) {
  spec number = sheet.strip_number(tier, column)
  spec entry = sheet.minima.get(number) else 0
  spec low = if sheet.width > max_short_width { sheet.low_bits.get(number) else 0 } else { 0 }
  spec key = key_in_entry(entry, place_of(tier * strip_size, column)) | (u32(low) << 16)

  require sheet.stores(tier, column)

  claim sheet.is_least(key, tier, column) and key / 0x10_0000 == entry / 16

  prove has_minimum(sheet.band, tier, column, sheet.width, sheet.minima, sheet.low_bits)
  unfold has_minimum(sheet.band, tier, column, sheet.width, sheet.minima, sheet.low_bits)
  unfold is_minimum(sheet.band, tier, column, sheet.width, entry, low)
  joining_entry(entry, low, tier, column)
  least = tier * strip_size + entry % 16
  prove key == sheet.key_at(least, column)
  prove every row: Row {
    if row / strip_size == tier { key <= sheet.key_at(row, column) }
  } by {
    code = sheet.band.code(Cell { row: tier * strip_size + row % 16, column })
    scaling_keeps_order(sheet.band.code(Cell { row: least, column }), code, sheet.width)
  }
}
