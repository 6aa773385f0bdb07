// A list of numbers that aren't negative, each stored in as few bytes as the largest one needs.

pub type Natural = Int where it >= 0

pub type Narrow = one(List<u8>) | two(List<u16>) | four(List<u32>) | eight(List<Natural>)

// Returns `size` copies of `largest`. Any of them can then be set to a smaller number.
pub fn Narrow.filled(size: Size, largest: Natural) -> Narrow {
  if u8.of(largest) is some(item) { return :one(List.filled(size, item)) }
  if u16.of(largest) is some(item) { return :two(List.filled(size, item)) }
  if u32.of(largest) is some(item) { return :four(List.filled(size, item)) }
  :eight(List.filled(size, largest))
}

pub fn Narrow.of(numbers: [Natural]) -> Narrow {
  var narrow = Narrow.filled(numbers.size, numbers.max() else 0)
  for at, number in numbers { narrow.set(at, number) }
  narrow
}

pub inline fn Narrow.get(self, at: Int) -> Natural {
  match self {
    :one(items) => items[at]
    :two(items) => items[at]
    :four(items) => items[at]
    :eight(items) => items[at]
  }
}

// Loads 16 numbers as a vector. Panics if one doesn't fit in 32 bits.
pub inline fn Narrow.sixteen_at(self, at: Int) -> [u32; 16] {
  var lanes = [u32(0); 16]
  match self {
    :one(items) => {
      run = items[at..at + 16]
      for lane in 0..16 { lanes[lane] = run[lane] }
    }
    :two(items) => {
      run = items[at..at + 16]
      for lane in 0..16 { lanes[lane] = run[lane] }
    }
    :four(items) => {
      run = items[at..at + 16]
      for lane in 0..16 { lanes[lane] = run[lane] }
    }
    :eight(items) => {
      run = items[at..at + 16]
      for lane in 0..16 { lanes[lane] = u32(run[lane]) }
    }
  }

  lanes
}

// Panics if the number is too wide for this list.
pub inline fn Narrow.set(edit self, at: Int, number: Natural) {
  match edit self {
    :one(items) => items[at] = u8(number)
    :two(items) => items[at] = u16(number)
    :four(items) => items[at] = u32(number)
    :eight(items) => items[at] = number
  }
}

// Sets the item at each position to the matching number, and skips positions past the end. Panics
// if a number is too wide for this list.
pub inline fn Narrow.scatter(edit self, positions: [u32], numbers: [u32]) {
  require positions.size == numbers.size

  match edit self {
    :one(items) => for at, position in positions {
      if position < items.size { items[position] = u8(numbers[at]) }
    }
    :two(items) => for at, position in positions {
      if position < items.size { items[position] = u16(numbers[at]) }
    }
    :four(items) => for at, position in positions {
      if position < items.size { items[position] = numbers[at] }
    }
    :eight(items) => for at, position in positions {
      if position < items.size { items[position] = numbers[at] }
    }
  }
}

pub fn Narrow.byte_size(self) -> Int {
  match self {
    :one(items) => items.size
    :two(items) => 2 * items.size
    :four(items) => 4 * items.size
    :eight(items) => 8 * items.size
  }
}
