part of prices

spec fn divides(step: Int, gap: Int) -> Bool { step > 0 and gap % step == 0 }

// Whether the prices rise, and each gap is a multiple of the step.
spec fn is_stepped(prices: [Natural], step: Int) -> Bool {
  step > 0 and every high in 1..prices.size {
    prices[high - 1] < prices[high] and divides(step, prices[high] - prices[high - 1])
  }
}

spec fn run_of(prices: [Natural], at: Int) -> [Natural] {
  if not (0 <= at * run_size <= prices.size) { return [] }
  prices[at * run_size..min((at + 1) * run_size, prices.size)]
}

// How many multiples of the step a run has skipped, up to one of its prices.
spec fn skips(run: [Natural], place: Int, step: Int) -> Int {
  opaque
  if not (0 <= place < run.size and step > 0) { return 0 }
  (run[place] - run[0]) / step - place
}

proof fn skips_add_up(run: [Natural], place: Int, step: Int) {
  require 0 <= place < run.size, is_stepped(run, step)
  claim run[place] == run[0] + step * (place + skips(run, place, step))
  claim 0 <= skips(run, place, step) <= run[place]
  claim every earlier in 0..place { skips(run, earlier, step) <= skips(run, place, step) }

  if place > 0 {
    skips_add_up(run, place - 1, step)
    steps = (run[place] - run[place - 1]) / step
    prove run[place] - run[0] == step * (place - 1 + skips(run, place - 1, step) + steps)
  }
}

// Where a number begins among all of the list's bits.
spec fn bit_of(run: Run, place: Int) -> Int { 8 * run.start + place * run.stride }

// The byte after a run of `count` numbers.
spec fn end_of(run: Run, count: Int) -> Int { run.start + (count * run.stride).ceil_div(8) }

proof fn numbers_are_apart(run: Run, place: Int, later: Int) {
  require 0 <= place < later
  claim 8 * run.start <= bit_of(run, place)
  claim bit_of(run, place) + run.stride <= bit_of(run, later) <= 8 * end_of(run, later)
  claim bit_of(run, place) % 8 + run.width <= 64
}

// Whether a run is for these prices, and is wide enough for their numbers.
spec fn has_room(prices: [Natural], step: Int, run: Run) -> Bool {
  is_stepped(prices, step)
    and prices.size > 0
    and run.first == prices[0]
    and every place in 0..prices.size { skips(prices, place, step) < 1 << run.width }
}

proof fn last_is_widest(prices: [Natural], step: Int, run: Run) {
  require is_stepped(prices, step), prices.size > 0, run.first == prices[0]
  require skips(prices, prices.size - 1, step) < 1 << run.width
  claim has_room(prices, step, run)

  skips_add_up(prices, prices.size - 1, step)
}

// Whether the runs have room for their prices, and follow each other within `size` bytes.
spec fn is_plan(prices: [Natural], step: Int, runs: [Run], size: Int) -> Bool {
  every at in 0..runs.size {
    end = end_of(runs[at], run_of(prices, at).size)
    has_room(run_of(prices, at), step, runs[at])
      and end <= size
      and every later in at + 1..runs.size { end <= runs[later].start }
  }
}

spec fn is_packed(prices: [Natural], step: Int, run: Run, bytes: [u8]) -> Bool {
  every place in 0..prices.size {
    number_at(bytes, bit_of(run, place), run.width) == skips(prices, place, step)
  }
}

// Whether a price can be read back with one load.
spec fn is_stored(price: Int, place: Int, run: Run, step: Int, bytes: [u8]) -> Bool {
  opaque
  bit = bit_of(run, place)
  step > 0
    and bit / 8 + 8 <= bytes.size
    and bit % 8 + run.width <= 64
    and price == run.first + step * (place + number_at(bytes, bit, run.width))
}

proof fn packed_is_stored(prices: [Natural], place: Int, run: Run, step: Int, bytes: [u8]) {
  require 0 <= place < prices.size, has_room(prices, step, run), is_packed(prices, step, run, bytes)
  require end_of(run, prices.size) + 8 <= bytes.size
  claim is_stored(prices[place], place, run, step, bytes)

  skips_add_up(prices, place, step)
}
