// Picks the least of many numbers, a vector of 16 at a time, and with no branch to guess wrong.

part proofs/lanes

import masks { Lane16 }

pub type Lanes = [u32; 16]

// Fills a lane that has no number.
pub const blank = u32.max_value()

pub inline fn lanes_of(value: fn(Lane16) -> u32) -> Lanes {
  var lanes = [u32(0); 16]
  for lane in 0..16 { lanes[lane] = value(lane) }
  lanes
}

pub inline fn lesser(a: Lanes, b: Lanes) -> Lanes { lanes_of(lane => min(a[lane], b[lane])) }

inline fn greater(a: Lanes, b: Lanes) -> Lanes { lanes_of(lane => max(a[lane], b[lane])) }

// Keeps the four least numbers that each lane has been given. Layer 0 has the very least.
pub type Shortlist { layers: Layers }
  claim every lane in 0..16 {
    @layers[0][lane] <= @layers[1][lane] <= @layers[2][lane] <= @layers[3][lane]
  }

type Layers = [Lanes; 4]

pub spec fn Shortlist.has(self, number: Int) -> Bool {
  opaque
  any lane in 0..16 { is_in_lane(@layers, lane, number) }
}

// Whether a number was kept, or is too great to be missed.
pub spec fn Shortlist.accounts_for(self, number: Int) -> Bool {
  opaque
  any lane in 0..16 {
    is_in_lane(@layers, lane, number) or number > @layers[3][lane]
  }
}

// Whether it has no number twice, apart from blanks.
pub spec fn Shortlist.has_no_repeats(self) -> Bool {
  opaque
  every lane in 0..16 {
    every depth in 0..4 {
      number = @layers[depth][lane]
      number == blank
        or (depth == 3 or number < @layers[depth + 1][lane])
          and every other in 0..16 { other == lane or not is_in_lane(@layers, other, number) }
    }
  }
}

// Whether some numbers differ from each other and from all that it has, apart from blanks.
pub spec fn Shortlist.lacks(self, numbers: Lanes) -> Bool {
  every lane in 0..16 {
    numbers[lane] == blank
      or not @has(numbers[lane]) and every other in 0..lane { numbers[other] != numbers[lane] }
  }
}

spec fn is_in_lane(layers: Layers, lane: Lane16, number: Int) -> Bool {
  layers[0][lane] == number
    or layers[1][lane] == number
    or layers[2][lane] == number
    or layers[3][lane] == number
}

pub inline fn Shortlist.new() -> Shortlist {
  claim result.has_no_repeats() and every number: u32 { number == blank or not result.has(number) }

  Shortlist { layers: [[blank; 16]; 4] }
}

pub inline fn Shortlist.add(edit self, numbers: Lanes) {
  claim if (old self).has_no_repeats() and (old self).lacks(numbers) { @has_no_repeats() }
  claim every number: u32 {
    if @has(number) {
      (old self).has(number) or any lane in 0..16 { numbers[lane] == number }
    }
  }

  claim every number: u32 {
    if (old self).accounts_for(number) { @accounts_for(number) }
  }

  claim every lane in 0..16 { @accounts_for(numbers[lane]) }

  spec before = self
  var rest = numbers
  for depth in 0..4 {
    kept = @layers[depth]
    @layers[depth] = lesser(kept, rest)
    rest = greater(kept, rest)
  }

  prove every lane in 0..16 { is_inserted(before.layers, numbers, @layers, lane) }
  proof insertion_keeps_numbers(before, numbers, self)
}

// No number below this has been dropped. It's never less than the fourth least of them all, and is
// usually above the tenth if the least are spread over the lanes.
pub inline fn Shortlist.complete_through(self) -> u32 {
  claim every number: u32 {
    if number <= result and @accounts_for(number) { @has(number) }
  }

  claim @has(result)

  var least = blank
  for lane in 0..16 { least = min(least, @layers[3][lane]) }
  least
}

// Returns the 16 least numbers that were kept, in order.
//
// It's a bitonic merge. Each lane is a sorted run of 4, so pairs of lanes are merged into runs of
// 8, and those into runs of 16. From there on, only the lesser half of each merge is needed.
pub inline fn Shortlist.least(self) -> Lanes {
  claim if @has_no_repeats() { @starts_with(result) }

  runs = sort_fours(sort_pairs(@layers))
  least = merge(merge(run_at(runs, 0), run_at(runs, 4)), merge(run_at(runs, 8), run_at(runs, 12)))
  prove every limit: Limit {
    has_first_below(least, limit, count_below(@layers, 16, limit))
  } by {
    network_counts(self, limit)
  }

  proof if @has_no_repeats() { counts_settle_the_least(self, least) }
  least
}

// Whether these are its 16 least numbers, in order.
pub spec fn Shortlist.starts_with(self, least: Lanes) -> Bool {
  (every lane in 0..16 { @has(least[lane]) })
    and (every lane in 0..16 {
      every before in 0..lane { least[before] < least[lane] or least[lane] == blank }
    })
    and every number: u32 {
      if @has(number) {
        number > least[15] or any lane in 0..16 { least[lane] == number }
      }
    }
}

// Merges each two lanes into a run of 8.
inline fn sort_pairs(layers: Layers) -> Layers { order_layers(fold_lanes(layers, 1)) }

// Merges each two runs of 8 into one of 16.
inline fn sort_fours(eights: Layers) -> Layers {
  halves = fold_lanes(eights, 2)
  order_layers([clean(halves[0], 1), clean(halves[1], 1), clean(halves[2], 1), clean(halves[3], 1)])
}

// Compares each run of `span` lanes with the reverse of the next, and leaves the lesser numbers in
// the first.
inline fn fold_lanes(layers: Layers, span: Lane16) -> Layers {
  flip = 2 * span - 1
  [
    exchange(layers[0], layers[3], flip, span),
    exchange(layers[1], layers[2], flip, span),
    exchange(layers[2], layers[1], flip, span),
    exchange(layers[3], layers[0], flip, span),
  ]
}

// Sorts each lane's four numbers, which have to be bitonic.
inline fn order_layers(layers: Layers) -> Layers {
  (a, b) = (lesser(layers[0], layers[2]), lesser(layers[1], layers[3]))
  (c, d) = (greater(layers[0], layers[2]), greater(layers[1], layers[3]))
  [lesser(a, b), greater(a, b), lesser(c, d), greater(c, d)]
}

// Lays the run that's in four lanes out along one vector.
inline fn run_at(layers: Layers, first_lane: Lane16) -> Lanes {
  require first_lane <= 12

  lanes_of(at => layers[at % 4][first_lane + at / 4])
}

// Returns the lesser half of two sorted vectors, in order.
inline fn merge(a: Lanes, b: Lanes) -> Lanes {
  least = lesser(a, lanes_of(lane => b[15 - lane]))
  clean(clean(clean(clean(least, 8), 4), 2), 1)
}

// Only the speed of a search depends on the order, so that isn't claimed.
pub inline fn sorted(lanes: Lanes) -> Lanes {
  claim every number in result { lanes.has(number) }

  twos = fold(lanes, 1)
  fours = clean(fold(twos, 2), 1)
  eights = clean(clean(fold(fours, 4), 2), 1)
  clean(clean(clean(fold(eights, 8), 4), 2), 1)
}

// Orders each run of `span` lanes against the reverse of the next.
inline fn fold(lanes: Lanes, span: Lane16) -> Lanes {
  require 1 <= span <= 8
  claim every number in result { lanes.has(number) }

  exchange(lanes, lanes, 2 * span - 1, span)
}

// Orders each pair of lanes that are `span` apart.
inline fn clean(lanes: Lanes, span: Lane16) -> Lanes {
  claim every number in result { lanes.has(number) }

  exchange(lanes, lanes, span, span)
}

// Compares each lane of `a` with `b[lane ^ flip]`. A lane gets the greater if it has the bit
// `upper`.
inline fn exchange(a: Lanes, b: Lanes, flip: Lane16, upper: Lane16) -> Lanes {
  other = lanes_of(lane => b[lane ^ flip])
  lanes_of(lane => if lane & upper == 0 {
    min(a[lane], other[lane])
  } else {
    max(a[lane], other[lane])
  })
}
