// Lemmas about numbers that are packed into bytes, lowest bit first.

import cursor/low_bits { bit_at, number_at, word_matches }

pub proof fn loading(bytes: [u8], at: Int, shift: Int, width: Int) {
  require 0 <= at <= bytes.size - 8, 0 <= shift < 8, 0 <= width < 64, shift + width <= 64
  claim (bytes.load_le64(at) >> shift) & ((u64(1) << width) - 1)
    == number_at(bytes, 8 * at + shift, width)

  low_bits.field_is_number(bytes.load_le64(at), bytes, 8 * at, shift, width)
}

pub proof fn loading_32(bytes: [u8], at: Int, shift: Int, width: Int) {
  spec word = bytes.load_le32(at)

  require 0 <= at <= bytes.size - 4, 0 <= shift < 16, 0 <= width <= 16

  claim (word >> shift) & ((u32(1) << width) - 1) == number_at(bytes, 8 * at + shift, width)

  low_bits.field_is_number(word, bytes, 8 * at, shift, width)
}

// A number is put above the `used` bits that are waiting in a word, and the word is stored again.
pub proof fn appending(
  before: [u8],
  after: [u8],
  at: Int,
  waiting: u64,
  used: Int,
  number: u64,
  width: Int,
) {
  spec word = waiting | (number <<% used)

  require 0 <= used < 8,
    0 <= width < 64,
    used + width <= 64,
    waiting >> used == 0,
    number >> width == 0
  require word_matches(waiting, before, 8 * at, 0, used), after.size == before.size
  require has_le64(after, at, word), every byte in 0..at { after[byte] == before[byte] }

  claim every bit in 0..8 * at + used { bit_at(after, bit) == bit_at(before, bit) }
  claim number_at(after, 8 * at + used, width) == number
  claim every end in used + width..64 { word >> end == 0 }

  prove every end in used + width..64 { word >> end == 0 } by { cases used }
  low_bits.stored_word_matches(word, after, at)
  low_bits.field_is_number(word, after, 8 * at, used, width)
  prove (word >> used) & low_bits.low_mask(width) == number
}

// The whole bytes of a word that was stored are shifted out of it.
pub proof fn flushing(bytes: [u8], at: Int, word: u64, used: Int) {
  spec rest = word >> (used / 8 * 8)

  require 0 <= used < 64, word >> used == 0, has_le64(bytes, at, word)

  claim rest >> (used % 8) == 0 and word_matches(rest, bytes, 8 * (at + used / 8), 0, used % 8)
}
