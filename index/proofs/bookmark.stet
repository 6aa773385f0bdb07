part of bookmark

spec fn are_rising(pairs: [Pair]) -> Bool {
  every high in 0..pairs.size {
    every low in 0..high { pairs[low] < pairs[high] }
  }
}

spec fn least_after(pairs: [Pair]) -> Int {
  if pairs.size == 0 { 0 } else { pairs[pairs.size - 1] + 1 }
}

spec fn gaps(pairs: [Pair], least: Int) -> [u8] {
  first = pairs.first() else return []
  leb128.encoding(max(first - least, 0)) + gaps(pairs[1..], first + 1)
}

spec fn Bookmark.body(self) -> [u8] { leb128.encoding(@pairs.size) + gaps(@pairs, 0) }

spec fn Bookmark.checksum(self) -> [u8] {
  sum = crc.crc32_of(0, @body())
  [u8.wrap(sum), u8.wrap(sum >> 8), u8.wrap(sum >> 16), u8.wrap(sum >> 24)]
}

spec fn Bookmark.bytes(self) -> [u8] { @body() + @checksum() }

pub proof fn spellings_differ(a: Bookmark, b: Bookmark) {
  require a.spelling() == b.spelling()
  claim a.pairs == b.pairs

  codec.base64_round_trip(a.bytes(), codec.base64_url_safe)
  codec.base64_round_trip(b.bytes(), codec.base64_url_safe)
  numbers_differ(
    a.pairs.size,
    gaps(a.pairs, 0) + a.checksum(),
    b.pairs.size,
    gaps(b.pairs, 0) + b.checksum(),
  )
  gaps_differ(a.pairs, a.checksum(), b.pairs, b.checksum(), 0)
}

proof fn numbers_differ(a: Size, after_a: [u8], b: Size, after_b: [u8]) {
  require leb128.encoding(a) + after_a == leb128.encoding(b) + after_b
  claim a == b and after_a == after_b
}

proof fn gaps_differ(a: [Pair], after_a: [u8], b: [Pair], after_b: [u8], least: Size) {
  require a.size == b.size, are_rising(a), are_rising(b), a.size == 0 or least <= min(a[0], b[0])
  require gaps(a, least) + after_a == gaps(b, least) + after_b
  claim a == b

  if a.size > 0 {
    numbers_differ(
      a[0] - least,
      gaps(a[1..], a[0] + 1) + after_a,
      b[0] - least,
      gaps(b[1..], b[0] + 1) + after_b,
    )
    gaps_differ(a[1..], after_a, b[1..], after_b, a[0] + 1)
  }
}
