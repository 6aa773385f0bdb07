// The pairs of dates that a traveler has been shown, and their form as text for a link.
//
// The text is URL-safe base64. Its bytes are the number of pairs and then the gap before each, as
// varints, and then a checksum. The count shows when a text has been cut short, and the checksum
// when it has been mistyped. Links outlive a release, so this format has to stay readable.

part proofs/bookmark

must only panic explicitly

import codec
import crc
import leb128
import time { Date }
import ./calendar { number_of }

const first_day = Date { year: 0, month: 1, day: 1 }.day_number()
const day_count = Date { year: 9999, month: 12, day: 31 }.day_number() - first_day + 1

// A departure and a return in one number. It owes nothing to a route, so it outlasts any change.
// Departures up to 73 days apart leave a gap that fits in four bytes.
pub type Pair = Int where 0 <= it < day_count * day_count

pub fn pair_of(out: Date, back: Date) -> Pair {
  (number_of(out) - first_day) * day_count + (number_of(back) - first_day)
}

pub proof fn pairs_differ(out: Date, back: Date, other_out: Date, other_back: Date) {
  claim (pair_of(out, back) == pair_of(other_out, other_back))
    == (out == other_out and back == other_back)
}

pub type Bookmark { pub readonly pairs: List<Pair> }
  claim are_rising(@pairs)

// What `text` returns.
pub spec fn Bookmark.spelling(self) -> [u8] {
  opaque
  codec.url_safe_base64_of(@bytes())
}

pub fn Bookmark.new() -> Bookmark { Bookmark { pairs: [] } }

pub fn Bookmark.has(self, pair: Pair) -> Bool {
  claim result == @pairs.has(pair)

  @pairs.get(@pairs.partition_point(other => other < pair)) == pair
}

pub fn Bookmark.add(edit self, pairs: [Pair]) {
  claim every pair: Pair {
    @pairs.has(pair) == ((old @pairs).has(pair) or pairs.has(pair))
  }

  @pairs.extend(pairs)
  @pairs.sort()
  @pairs.dedup()
}

pub fn Bookmark.text(self) -> Text {
  claim result == @spelling() and codec.is_alphanumeric_or(result, "-_")

  var bytes = List<u8>(), least = 0
  leb128.put(edit bytes, u64(@pairs.size))
  for at, pair in @pairs {
    invariant least == least_after(@pairs[..at])
    invariant bytes + gaps(@pairs[at..], least) == @body()

    leb128.put(edit bytes, u64(pair - least))
    least = pair + 1
  }

  bytes.put_le32(crc.crc32(0, bytes))
  codec.base64_url(bytes)
}

// Returns none unless the text is just what some bookmark writes.
pub fn Bookmark.parse(text: Str) -> Bookmark? {
  claim if result is some(bookmark) { text == bookmark.spelling() }
  claim every bookmark: Bookmark {
    if text == bookmark.spelling() { result == bookmark }
  } by {
    codec.base64_round_trip(bookmark.bytes(), codec.base64_url_safe)
  }

  bookmark = try read_pairs(try codec.from_base64_exact(text, codec.base64_url_safe))

  // This tests the checksum, and that nothing comes after it.
  if bookmark.text() == text { bookmark } else { none }
}

fn read_pairs(bytes: [u8]) -> Bookmark? {
  claim every bookmark: Bookmark {
    if bytes == bookmark.bytes() { result == bookmark }
  }

  var at = 0, pairs = List<Pair>(), least = 0
  count = try Size.of(try leb128.read(bytes, edit at))
  for done in 0..count {
    invariant are_rising(pairs) and least == least_after(pairs)
    invariant every bookmark: Bookmark {
      if bytes == bookmark.bytes() {
        count == bookmark.pairs.size
          and pairs == bookmark.pairs[..done]
          and bytes[at..] == gaps(bookmark.pairs[done..], least) + bookmark.checksum()
      }
    }

    gap = try Pair.of(try leb128.read(bytes, edit at))
    pair = try Pair.of(least + gap)
    pairs.push(pair)
    least = pair + 1
  }

  Bookmark { pairs }
}
