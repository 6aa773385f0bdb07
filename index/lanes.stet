// Picks the least of many numbers, a vector of 16 at a time, and with no branch to guess wrong.

import masks { Lane16 }

pub type Lanes = [u32; 16]

// Fills a lane that has no number.
pub const blank = u32.max_value()

pub inline fn lanes_of(value: fn(Lane16) -> u32) -> Lanes {
  var lanes = [u32(0); 16]
  for lane in 0..16 { lanes[lane] = value(lane) }
  lanes
}

pub inline fn lesser(a: Lanes, b: Lanes) -> Lanes { lanes_of(lane => min(a[lane], b[lane])) }

inline fn greater(a: Lanes, b: Lanes) -> Lanes { lanes_of(lane => max(a[lane], b[lane])) }

// Keeps the four least numbers that each lane has been given. Layer 0 has the very least.
pub type Shortlist { layers: Layers }

type Layers = [Lanes; 4]

pub inline fn Shortlist.new() -> Shortlist { Shortlist { layers: [[blank; 16]; 4] } }

pub inline fn Shortlist.add(edit self, numbers: Lanes) {
  var rest = numbers
  for depth in 0..4 {
    kept = @layers[depth]
    @layers[depth] = lesser(kept, rest)
    rest = greater(kept, rest)
  }
}

// No number below this has been dropped. It's never less than the fourth least of them all, and is
// usually above the tenth if the least are spread over the lanes.
pub inline fn Shortlist.complete_through(self) -> u32 {
  var least = blank
  for lane in 0..16 { least = min(least, @layers[3][lane]) }
  least
}

// Returns the 16 least numbers that were kept, in order.
//
// It's a bitonic merge. Each lane is a sorted run of 4, so pairs of lanes are merged into runs of
// 8, and those into runs of 16. From there on, only the lesser half of each merge is needed.
pub inline fn Shortlist.least(self) -> Lanes {
  eights = order_layers(fold_lanes(@layers, 1))
  halves = fold_lanes(eights, 2)
  runs = order_layers([
    clean(halves[0], 1),
    clean(halves[1], 1),
    clean(halves[2], 1),
    clean(halves[3], 1),
  ])
  merge(merge(run_at(runs, 0), run_at(runs, 4)), merge(run_at(runs, 8), run_at(runs, 12)))
}

// Compares each run of `span` lanes with the reverse of the next, and leaves the lesser numbers in
// the first.
inline fn fold_lanes(layers: Layers, span: Lane16) -> Layers {
  flip = 2 * span - 1
  [
    exchange(layers[0], layers[3], flip, span),
    exchange(layers[1], layers[2], flip, span),
    exchange(layers[2], layers[1], flip, span),
    exchange(layers[3], layers[0], flip, span),
  ]
}

// Sorts each lane's four numbers, which have to be bitonic.
inline fn order_layers(layers: Layers) -> Layers {
  (a, b) = (lesser(layers[0], layers[2]), lesser(layers[1], layers[3]))
  (c, d) = (greater(layers[0], layers[2]), greater(layers[1], layers[3]))
  [lesser(a, b), greater(a, b), lesser(c, d), greater(c, d)]
}

// Lays the run that's in four lanes out along one vector.
inline fn run_at(layers: Layers, first_lane: Lane16) -> Lanes {
  lanes_of(at => layers[at % 4][first_lane + at / 4])
}

// Returns the lesser half of two sorted vectors, in order.
inline fn merge(a: Lanes, b: Lanes) -> Lanes {
  least = lesser(a, lanes_of(lane => b[15 - lane]))
  clean(clean(clean(clean(least, 8), 4), 2), 1)
}

pub inline fn sorted(lanes: Lanes) -> Lanes {
  twos = fold(lanes, 1)
  fours = clean(fold(twos, 2), 1)
  eights = clean(clean(fold(fours, 4), 2), 1)
  clean(clean(clean(fold(eights, 8), 4), 2), 1)
}

// Orders each run of `span` lanes against the reverse of the next.
inline fn fold(lanes: Lanes, span: Lane16) -> Lanes { exchange(lanes, lanes, 2 * span - 1, span) }

// Orders each pair of lanes that are `span` apart.
inline fn clean(lanes: Lanes, span: Lane16) -> Lanes { exchange(lanes, lanes, span, span) }

// Compares each lane of `a` with `b[lane ^ flip]`. A lane gets the greater if it has the bit
// `upper`.
inline fn exchange(a: Lanes, b: Lanes, flip: Lane16, upper: Lane16) -> Lanes {
  other = lanes_of(lane => b[lane ^ flip])
  lanes_of(lane => if lane & upper == 0 {
    min(a[lane], other[lane])
  } else {
    max(a[lane], other[lane])
  })
}
