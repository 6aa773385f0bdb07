// A route's distinct prices in order, in a few bits each.
//
// Prices differ by multiples of a step, such as a dollar. The list is cut into runs, and stores how
// many multiples each price has skipped since the first of its run. Each run takes as many bits a
// price as it needs, which is none if it skips nothing.

part proofs/prices

must only panic explicitly

import cursor/low_bits { number_at }
import ./fields
import ./grid { max_code }

pub type Natural = Int where it >= 0

const run_size = 256

// A run's numbers begin at byte `start`. Each is `width` bits long, and `stride` bits after the
// last.
data Run { first: Natural, start: u32, width: u8, stride: u8 }
  where width < 64, stride == if width > 56 { 64 } else { width }

pub type PriceList {
  pub readonly size: u32,
  pub readonly prices: ProofOnly<List<Natural>>,  // The prices that it was made from.
  step: Natural,
  runs: List<Run>,
  bytes: List<u8>,
}
  claim @size == @prices.size and is_rising(@prices)
  claim @runs.size == @prices.size.ceil_div(run_size)
  claim every code in 0..@prices.size {
    is_stored(@prices[code], code % run_size, @runs[code / run_size], @step, @bytes)
  }

pub spec fn is_rising(prices: [Natural]) -> Bool {
  every high in 0..prices.size {
    every low in 0..high { prices[low] < prices[high] }
  }
}

pub simd fn PriceList.of(prices: [Natural]) -> PriceList {
  require prices.size <= max_code
  proved require is_rising(prices)
  claim result.prices == prices

  step = common_step(prices)
  (runs, size) = plan_runs(prices, step)
  var bytes = List.filled(size + 8, u8(0))
  for at, run in runs {
    invariant every earlier in 0..at {
      is_packed(run_of(prices, earlier), step, runs[earlier], bytes)
    }

    pack(prices.chunk_up_to(at, run_size), step, run, edit bytes)
  }

  prove every code in 0..prices.size {
    is_stored(prices[code], code % run_size, runs[code / run_size], step, bytes)
  } by {
    packed_is_stored(
      run_of(prices, code / run_size),
      code % run_size,
      runs[code / run_size],
      step,
      bytes,
    )
  }

  PriceList { size: u32(prices.size), prices: proof_only(prices), step, runs, bytes }
}

// Returns the runs, and how many bytes their numbers take.
inline fn plan_runs(prices: [Natural], step: Natural) -> (List<Run>, Size) {
  proved require prices.size <= max_code, is_stepped(prices, step)
  claim result.0.size == prices.size.ceil_div(run_size) and result.1 <= 8 * prices.size
  claim is_plan(prices, step, result.0, result.1)

  var runs = List<Run>(), size: Size = 0
  count = prices.size.ceil_div(run_size)
  runs.reserve_exact(count)
  for at in 0..count {
    invariant runs.size == at and size <= 8 * min(at * run_size, prices.size)

    run = prices.chunk_up_to(at, run_size)
    width = skipped(run, run.size - 1, step).bit_width()

    // A number has to lie within 8 bytes, so the widest ones each start on a byte.
    stride = if width > 56 { 64 } else { width }
    runs.push(Run { first: run[0], start: u32(size), width: u8(width), stride: u8(stride) })
    proof last_is_widest(run, step, runs[at])
    size += (run.size * stride).ceil_div(8)
  }

  (runs, size)
}

// The greatest number that divides every gap between the prices.
fn common_step(prices: [Natural]) -> Natural {
  proved require is_rising(prices)
  claim is_stepped(prices, result)

  var step: Natural = 0
  for at in 1..prices.size {
    invariant every high in 1..min(at, prices.size) {
      divides(step, prices[high] - prices[high - 1])
    }

    gap = prices[at] - prices[at - 1]
    if gap != step { step = gap.gcd(step) }

    if step == 1 { break }
  }

  max(step, 1)
}

inline fn skipped(run: [Natural], place: Int, step: Natural) -> Natural {
  proved require 0 <= place < run.size, is_stepped(run, step)
  claim result == skips(run, place, step)

  proof skips_add_up(run, place, step)
  distance = run[place] - run[0]

  // Division is slow, and the longest lists have a step of 1.
  (if step == 1 { distance } else { distance / step }) - place
}

// Writes a run's numbers, and zeros over as many as 8 bytes after them.
inline fn pack(prices: [Natural], step: Natural, run: Run, edit bytes: [u8]) {
  proved require has_room(prices, step, run), end_of(run, prices.size) + 8 <= bytes.size
  claim is_packed(prices, step, run, bytes)
  claim every at in 0..run.start { bytes[at] == (old bytes)[at] }

  var at = Int(run.start), word: u64 = 0, used = 0
  for place in 0..prices.size {
    invariant 8 * at + used == bit_of(run, place) and at >= run.start
    invariant 0 <= used < 8 and used + run.stride <= 64
    invariant word >> used == 0 and low_bits.word_matches(word, bytes, 8 * at, 0, used)
    invariant every earlier in 0..place {
      number_at(bytes, bit_of(run, earlier), run.width) == skips(prices, earlier, step)
    }

    spec before = bytes
    spec waiting = word
    number = u64(skipped(prices, place, step))
    word |= number <<% used
    bytes.store_le64(at, word)
    proof fields.appending(before, bytes, at, waiting, used, number, run.width)
    prove every earlier in 0..place {
      number_at(bytes, bit_of(run, earlier), run.width) == skips(prices, earlier, step)
    } by {
      numbers_are_apart(run, earlier, place)
    }

    used += run.stride
    proof if used < 64 { fields.flushing(bytes, at, word, used) }
    word = if used >= 64 { 0 } else { word >> (used / 8 * 8) }
    at += used / 8
    used %= 8
  }
}

pub inline fn PriceList.get(self, code: u32) -> Natural {
  proved require code < @size
  claim result == @prices[code]

  run = @runs[code / run_size]
  place = Int(code % run_size)
  prove is_stored(@prices[code], place, run, @step, @bytes)
  bit = place * run.stride
  proof fields.loading(@bytes, run.start + bit / 8, bit % 8, run.width)
  word = @bytes.load_le64(run.start + bit / 8) >> (bit % 8)
  run.first + @step * (place + Int(word & ((u64(1) << run.width) - 1)))
}

// Returns how many prices are less than `price`.
pub fn PriceList.count_below(self, price: Natural) -> u32 {
  claim result <= @size
  claim every code in 0..@size { (@prices[code] < price) == (code < result) }

  var low: u32 = 0, high = @size
  while low < high {
    middle = low + (high - low) / 2
    if @get(middle) < price { low = middle + 1 } else { high = middle }
  }

  low
}

// Starts to fetch a list of up to a thousand prices or so, or the runs of a longer one.
pub inline fn PriceList.prefetch(self) {
  for line in 0..8 { @runs.prefetch(min(4 * line, @runs.size - 1)) }
  for line in 0..8 { @bytes.prefetch(min(64 * line, @bytes.size - 1)) }
}

// Starts to fetch the prices that come a little after a code's.
pub inline fn PriceList.prefetch_after(self, code: u32) {
  proved require code < @size

  run = @runs[code / run_size]
  at = run.start + Int(code % run_size) * run.stride / 8
  for line in 1..4 { @bytes.prefetch(at + 64 * line) }
}

pub fn PriceList.byte_size(self) -> Int { 16 * @runs.size + @bytes.size }
