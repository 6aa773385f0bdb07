// The pairs of dates that a traveler has been shown, and their form as text for a link.
//
// The text is URL-safe base64. Its bytes are the number of pairs and then the gap before each, as
// varints, and then a checksum. The count shows when a text has been cut short, and the checksum
// when it has been mistyped. Links outlive a release, so this format has to stay readable.

must only panic explicitly

import codec
import crc
import leb128
import time { Date }
import ./calendar { number_of }

const first_day = Date { year: 0, month: 1, day: 1 }.day_number()
const day_count = Date { year: 9999, month: 12, day: 31 }.day_number() - first_day + 1

// A departure and a return in one number. It owes nothing to a route, so it outlasts any change.
// Departures up to 73 days apart leave a gap that fits in four bytes.
pub type Pair = Int where 0 <= it < day_count * day_count

pub fn pair_of(departs: Date, returns: Date) -> Pair {
  (number_of(departs) - first_day) * day_count + (number_of(returns) - first_day)
}

// The pairs are in order, with no repeats.
pub type Bookmark { pub readonly pairs: List<Pair> }

pub fn Bookmark.new() -> Bookmark { Bookmark { pairs: [] } }

pub fn Bookmark.has(self, pair: Pair) -> Bool {
  @pairs.get(@pairs.partition_point(other => other < pair)) == pair
}

pub fn Bookmark.add(edit self, pairs: [Pair]) {
  @pairs.extend(pairs)
  @pairs.sort()
  @pairs.dedup()
}

pub fn Bookmark.text(self) -> Text {
  var bytes = List<u8>(), least = 0
  leb128.put(edit bytes, u64(@pairs.size))
  for pair in @pairs {
    leb128.put(edit bytes, u64(pair - least))
    least = pair + 1
  }

  bytes.put_le32(crc.crc32(0, bytes))
  codec.base64_url(bytes)
}

// Returns none unless the text is just what some bookmark writes.
pub fn Bookmark.parse(text: Str) -> Bookmark? {
  bytes = try codec.from_base64_exact(text, codec.base64_url_safe)
  var at = 0, pairs = List<Pair>(), least = 0
  count = try Size.of(try leb128.read(bytes, edit at))
  for _ in 0..count {
    gap = try Pair.of(try leb128.read(bytes, edit at))
    pair = try Pair.of(least + gap)
    pairs.push(pair)
    least = pair + 1
  }

  // This tests the checksum, and that nothing comes after it.
  bookmark = Bookmark { pairs }
  if bookmark.text() == text { bookmark } else { none }
}
