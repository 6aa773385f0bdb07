import random

fn bookmark_of(pairs: [Pair]) -> Bookmark {
  var bookmark = Bookmark.new()
  bookmark.add(pairs)
  bookmark
}

fn pair_at(day: Int, nights: Int) -> Pair {
  pair_of(Date.from_day_number(day), Date.from_day_number(day + nights))
}

// Gives bytes the right checksum, as someone who knew the format could.
fn forged(take bytes: List<u8>) -> Text {
  bytes.put_le32(crc.crc32(0, bytes))
  codec.base64_url(bytes)
}

test "a bookmark has the pairs that were added, and reads back" (pairs: List<Pair>, other: Pair) {
  bookmark = bookmark_of(pairs + pairs)
  expect pairs.all(pair => bookmark.has(pair)) and bookmark.has(other) == pairs.has(other)
  expect Bookmark.parse(bookmark.text()) == bookmark
}

test "links that were already given out still read" {
  expect Bookmark.parse("AI3vAtI") == Bookmark.new()
  expect Bookmark.parse("At_Fg9TaTrLa-wZUTbGQ")
    == bookmark_of([pair_at(20_910, 3), pair_at(20_914, 14)])
}

test "a bookmark that's cut short, added to or mistyped is refused" (pairs: List<Pair>) {
  text = bookmark_of(pairs.first_items(12)).text()
  expect Bookmark.parse(text + "A") is none and Bookmark.parse(text + "=") is none
  for at in 0..text.size {
    expect Bookmark.parse(text[..at]) is none

    slip = if text[at] == 'A' { "B" } else { "A" }
    expect Bookmark.parse("{text[..at]}{slip}{text[at + 1..]}") is none
  }
}

test "a forged bookmark with impossible numbers is refused" {
  last = u64(day_count * day_count - 1)
  numbers: List<u64> = each(
    [],
    [1 << 55],
    [u64.max_value()],
    [1, last + 1],
    [1, u64.max_value()],
    [2, last, 0],
    [0, 0],
  )
  var bytes = List<u8>()
  for number in numbers { leb128.put(edit bytes, number) }
  expect Bookmark.parse(forged(bytes)) is none
}

test "whatever is accepted is what a bookmark writes" (text: Text, bytes: List<u8>) {
  for attempt in [text, forged(bytes)] {
    if Bookmark.parse(attempt) is some(bookmark) { expect bookmark.text() == attempt }
  }
}

test "a hundred trips that leave within a year take at most 600 characters" (seed: u32) {
  var rng = random.new(seed)
  (first, stays) = (each(-719_528, 21_000, 2_900_000), each(1, 31, 16_000))
  scattered = List.filled_by(100, _ => pair_at(first + rng.below(366), rng.below(stays)))

  // This has a new departure for each trip, and as many five-byte gaps as a year has room for.
  widest = List.filled_by(100, at => pair_at(first + at + 73 * min(at, 3), 0))
  expect [scattered, widest].all(pairs => bookmark_of(pairs).text().size <= 600)
}
