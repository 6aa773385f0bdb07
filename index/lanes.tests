import random

// A small limit makes many ties.
fn some_lanes(limit: Int, edit rng: random.Rng) -> Lanes { lanes_of(_ => u32(rng.below(limit))) }

test "a vector is sorted as a list would be" (seed: u32) {
  var rng = random.new(seed)
  lanes = some_lanes(each(2, 20, 1 << 32), edit rng)
  expect sorted(lanes).list() == lanes.list().sorted()
}

test "a shortlist has the least numbers in order, as far as it says it's complete" (seed: u32) {
  var rng = random.new(seed), shortlist = Shortlist.new(), all = List.filled(16, blank)
  limit = each(2, 20, 1 << 32)
  for _ in 0..rng.below(12) {
    lanes = some_lanes(limit, edit rng)
    shortlist.add(lanes)
    all.extend(lanes)
  }

  all.sort()
  least = shortlist.least()
  expect least.list() == shortlist.layers.flat_map(layer => layer.list()).sorted()[..16]
  expect shortlist.complete_through() >= all[3]
  for at, number in least {
    if number <= shortlist.complete_through() { expect number == all[at] }
  }
}

test "a shortlist whose least numbers share a lane is complete through four of them" {
  var shortlist = Shortlist.new()
  for number in reverse 0..9 {
    shortlist.add(lanes_of(lane => u32(if lane == 5 { number } else { 99 })))
  }

  expect shortlist.least()[..5] == [0, 1, 2, 3, 99]
  expect shortlist.complete_through() == 3
}
