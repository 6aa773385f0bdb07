part of ranking

spec fn is_marked(marks: [u64], bit: Int) -> Bool {
  0 <= bit < 64 * marks.size and has_bit(marks[bit / 64], bit % 64)
}

spec fn has_marks(marks: [u64], bits: [u32], span: Int) -> Bool {
  (every at in 0..bits.size {
    bits[at] == span or bits[at] < span and is_marked(marks, bits[at])
  })
    and every bit: u32 {
      if is_marked(marks, bit) { bit < span and bits.has(bit) }
    }
}

proof fn marking(before: [u64], after: [u64], bit: u32, is_set: Bool) {
  spec mask = u64(1) << Int(bit % 64)

  require bit / 64 < before.size
  require after == before.with_item_at(
    bit / 64,
    if is_set { before[bit / 64] | mask } else { before[bit / 64] & ~mask },
  )

  claim every other: u32 {
    is_marked(after, other) == if other == bit { is_set } else { is_marked(before, other) }
  }
}

spec fn marks_below(marks: [u64], bit: Int) -> Int {
  claim 0 <= result <= max(bit, 0)

  if bit <= 0 { 0 } else { marks_below(marks, bit - 1) + Int(is_marked(marks, bit - 1)) }
}

proof fn counts_rise(marks: [u64], low: Int, high: Int) {
  require 0 <= low <= high
  claim marks_below(marks, low) + Int(low < high and is_marked(marks, low))
    <= marks_below(marks, high)
}

proof fn none_from(marks: [u64], low: Int, high: Int) {
  require 0 <= low <= high, every bit in low..high { not is_marked(marks, bit) }
  claim marks_below(marks, low) == marks_below(marks, high)
}

spec fn ones_below(word: u64, bit: Int) -> Int {
  require 0 <= bit < 64

  (word & ((u64(1) << bit) - 1)).count_ones()
}

proof fn one_more_bit(word: u64, bit: Int) {
  require 0 < bit < 64
  claim ones_below(word, bit) == ones_below(word, bit - 1) + Int(has_bit(word, bit - 1))
}

proof fn word_counts(marks: [u64], at: Int, bit: Int) {
  require 0 <= at < marks.size, 0 <= bit < 64
  claim marks_below(marks, 64 * at + bit)
    == marks_below(marks, 64 * at) + ones_below(marks[at], bit)

  if bit > 0 {
    word_counts(marks, at, bit - 1)
    one_more_bit(marks[at], bit)
  }
}

proof fn whole_word_counts(marks: [u64], at: Int) {
  require 0 <= at < marks.size
  claim marks_below(marks, 64 * at + 64) == marks_below(marks, 64 * at) + marks[at].count_ones()

  word_counts(marks, at, 63)
  prove marks[at].count_ones() == ones_below(marks[at], 63) + Int(has_bit(marks[at], 63))
}

// The marked bit below `end` that has `position` others before it.
spec fn mark_at(marks: [u64], position: Int, end: Int) -> Int {
  claim if 0 <= position < marks_below(marks, end) {
    0 <= result < end and is_marked(marks, result) and marks_below(marks, result) == position
  }

  if end <= 0 { return 0 }
  if marks_below(marks, end - 1) <= position { end - 1 } else { mark_at(marks, position, end - 1) }
}

proof fn bits_are_in_order(wanted: [u32], span: u32, marks: [u64], bits: [u32]) {
  spec count = marks_below(marks, span)

  require has_marks(marks, wanted, span), bits.size == count + 1
  require every at in 0..wanted.size {
    marks_below(marks, wanted[at]) <= count and bits[marks_below(marks, wanted[at])] == wanted[at]
  }

  claim every position in 0..count { bits[position] < span and wanted.has(bits[position]) }
  claim every high in 0..count {
    every low in 0..high { bits[low] < bits[high] }
  }

  claim every at in 0..wanted.size { wanted[at] == span or marks_below(marks, wanted[at]) < count }

  prove every position in 0..count {
    bits[position] < span
      and wanted.has(bits[position])
      and marks_below(marks, bits[position]) == position
  } by {
    bit = mark_at(marks, position, span)
    prove wanted.has(u32(bit))
    prove bits[position] == bit
  }

  prove every high in 0..count {
    every low in 0..high { bits[low] < bits[high] }
  } by {
    if bits[high] <= bits[low] { counts_rise(marks, bits[high], bits[low]) }
  }

  prove every at in 0..wanted.size {
    wanted[at] == span or marks_below(marks, wanted[at]) < count
  } by {
    counts_rise(marks, wanted[at], span)
  }
}
