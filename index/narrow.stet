// A list of numbers that aren't negative, each stored in as few bytes as the largest one needs.

pub type Narrow = one(List<u8>) | two(List<u16>) | four(List<u32>)

// Returns `size` copies of `largest`. Any of them can then be set to a smaller number.
pub fn Narrow.filled(size: Size, largest: u32) -> Narrow {
  if u8.of(largest) is some(item) { return :one(List.filled(size, item)) }
  if u16.of(largest) is some(item) { return :two(List.filled(size, item)) }
  :four(List.filled(size, largest))
}

pub inline fn Narrow.get(self, at: Int) -> u32 {
  match self {
    :one(items) => items[at]
    :two(items) => items[at]
    :four(items) => items[at]
  }
}

// Loads 16 numbers as a vector.
pub inline fn Narrow.sixteen_at(self, at: Int) -> [u32; 16] {
  var lanes = [u32(0); 16]
  match self {
    :one(items) => {
      run = items[at..at + 16]
      for lane in 0..16 { lanes[lane] = run[lane] }
    }
    :two(items) => {
      run = items[at..at + 16]
      for lane in 0..16 { lanes[lane] = run[lane] }
    }
    :four(items) => {
      run = items[at..at + 16]
      for lane in 0..16 { lanes[lane] = run[lane] }
    }
  }

  lanes
}

// Sets the item at each position to the matching number, and skips positions past the end. Panics
// if a number is too wide for this list.
pub inline fn Narrow.scatter(edit self, positions: [u32], numbers: [u32]) {
  require positions.size == numbers.size

  match edit self {
    :one(items) => for at, position in positions {
      if position < items.size { items[position] = u8(numbers[at]) }
    }
    :two(items) => for at, position in positions {
      if position < items.size { items[position] = u16(numbers[at]) }
    }
    :four(items) => for at, position in positions {
      if position < items.size { items[position] = numbers[at] }
    }
  }
}

pub fn Narrow.byte_size(self) -> Int {
  match self {
    :one(items) => items.size
    :two(items) => 2 * items.size
    :four(items) => 4 * items.size
  }
}
