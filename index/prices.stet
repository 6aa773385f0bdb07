// A route's distinct prices in order, in a few bits each.
//
// Prices differ by multiples of a step, such as a dollar. The list is cut into runs, and stores how
// many multiples each price has skipped since the first of its run. Each run takes as many bits a
// price as it needs, which is none if it skips nothing.

pub type Natural = Int where it >= 0

const run_size = 256

// A run's numbers begin at byte `start`. Each is `width` bits long, and `stride` bits after the
// last.
data Run { first: Natural, start: u32, width: u8, stride: u8 } where width < 64

pub type PriceList { pub readonly size: u32, step: Natural, runs: List<Run>, bytes: List<u8> }

// The prices have to be in order, with no repeats.
pub simd fn PriceList.of(prices: [Natural]) -> PriceList {
  claim result.size == prices.size
  tested claim if (every at in 1..prices.size { prices[at - 1] < prices[at] }) {
    every code in 0..prices.size { result.get(u32(code)) == prices[code] }
  }

  step = common_step(prices)
  var runs = List<Run>(), size = 0
  runs.reserve_exact(prices.size.ceil_div(run_size))
  for run in prices.chunks(run_size) {
    width = u64(skipped(run, run.size - 1, step)).bit_width()

    // A number has to lie within 8 bytes, so the widest ones each start on a byte.
    stride = if width > 56 { 64 } else { width }
    runs.push(Run { first: run[0], start: u32(size), width: u8(width), stride: u8(stride) })
    size += (run.size * stride).ceil_div(8)
  }

  var bytes = List.filled(size + 8, u8(0))
  for at, run in runs {
    pack(prices.chunk_up_to(at, run_size), step, run.stride, edit bytes[run.start..])
  }

  PriceList { size: u32(prices.size), step, runs, bytes }
}

// The greatest number that divides every gap between the prices.
fn common_step(prices: [Natural]) -> Natural {
  var step = 0
  for at in 1..prices.size {
    gap = prices[at] - prices[at - 1]
    if gap != step { step = gap.gcd(step) }
    if step == 1 { break }
  }

  max(step, 1)
}

inline fn skipped(run: [Natural], place: Int, step: Natural) -> Int {
  distance = run[place] - run[0]

  // Division is slow, and the longest lists have a step of 1.
  (if step == 1 { distance } else { distance / step }) - place
}

// Writes a run's numbers, and zeros over as many as 8 bytes after them.
inline fn pack(run: [Natural], step: Natural, stride: u8, edit bytes: [u8]) {
  var at = 0, word: u64 = 0, used = 0
  for place in 0..run.size {
    word |= u64(skipped(run, place, step)) << used
    bytes.store_le64(at, word)
    used += stride
    word = if used >= 64 { 0 } else { word >> (used / 8 * 8) }
    at += used / 8
    used %= 8
  }
}

pub inline fn PriceList.get(self, code: u32) -> Natural {
  run = @runs[code / run_size]
  place = Int(code % run_size)
  bit = place * run.stride
  word = @bytes.load_le64(run.start + bit / 8) >> (bit % 8)
  run.first + @step * (place + Int(word & ((u64(1) << run.width) - 1)))
}

// Returns how many prices are less than `price`.
pub fn PriceList.count_below(self, price: Natural) -> u32 {
  var low: u32 = 0, high = @size
  while low < high {
    middle = low + (high - low) / 2
    if @get(middle) < price { low = middle + 1 } else { high = middle }
  }

  low
}

// Starts to fetch a list of up to a thousand prices or so, or the runs of a longer one.
pub inline fn PriceList.prefetch(self) {
  for line in 0..8 { @runs.prefetch(min(4 * line, @runs.size - 1)) }
  for line in 0..8 { @bytes.prefetch(min(64 * line, @bytes.size - 1)) }
}

// Starts to fetch the prices that come a little after a code's.
pub inline fn PriceList.prefetch_after(self, code: u32) {
  run = @runs[code / run_size]
  at = run.start + Int(code % run_size) * run.stride / 8
  for line in 1..4 { @bytes.prefetch(at + 64 * line) }
}

pub fn PriceList.byte_size(self) -> Int { 16 * @runs.size + @bytes.size }
