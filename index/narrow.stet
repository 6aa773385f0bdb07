// A list of numbers that aren't negative, each stored in as few bytes as the largest one needs.

must only panic explicitly

pub type Narrow = one(List<u8>) | two(List<u16>) | four(List<u32>)

pub spec fn Narrow.size(self) -> Int {
  match self {
    :one(items) => items.size
    :two(items) => items.size
    :four(items) => items.size
  }
}

pub spec fn Narrow.item(self, at: Int) -> u32 {
  match self {
    :one(items) => u32(items.get(at) else 0)
    :two(items) => u32(items.get(at) else 0)
    :four(items) => items.get(at) else 0
  }
}

pub spec fn Narrow.can_hold(self, number: u32) -> Bool {
  match self {
    :one(_) => number <= u8.max_value()
    :two(_) => number <= u16.max_value()
    :four(_) => true
  }
}

// Returns `size` copies of `largest`. Any of them can then be set to a smaller number.
pub fn Narrow.filled(size: Size, largest: u32) -> Narrow {
  claim result.size() == size and result.can_hold(largest)
  claim every at in 0..size { result.item(at) == largest }

  if u8.of(largest) is some(item) { return :one(List.filled(size, item)) }
  if u16.of(largest) is some(item) { return :two(List.filled(size, item)) }
  :four(List.filled(size, largest))
}

pub inline fn Narrow.get(self, at: Int) -> u32 {
  proved require 0 <= at < @size()
  claim result == @item(at)

  match self {
    :one(items) => items[at]
    :two(items) => items[at]
    :four(items) => items[at]
  }
}

// Loads 16 numbers as a vector.
pub inline fn Narrow.sixteen_at(self, at: Int) -> [u32; 16] {
  proved require 0 <= at <= @size() - 16
  claim every lane in 0..16 { result[lane] == @item(at + lane) }

  var lanes = [u32(0); 16]
  match self {
    :one(items) => {
      run = items[at..at + 16]
      for lane in 0..16 { lanes[lane] = run[lane] }
    }
    :two(items) => {
      run = items[at..at + 16]
      for lane in 0..16 { lanes[lane] = run[lane] }
    }
    :four(items) => {
      run = items[at..at + 16]
      for lane in 0..16 { lanes[lane] = run[lane] }
    }
  }

  lanes
}

// Sets the item at each position to the matching number, and skips positions past the end.
pub inline fn Narrow.scatter(edit self, positions: [u32], numbers: [u32]) {
  require positions.size == numbers.size
  proved require every number in numbers { @can_hold(number) }
  claim @size() == (old self).size()

  // An item that's named gets one of its numbers, and the others stay as they were.
  claim every at in 0..positions.size {
    if positions[at] < @size() {
      is_set(positions, numbers, positions[at], @item(positions[at]))
    }
  }

  claim every at in 0..@size() {
    @item(at) == (old self).item(at) or is_set(positions, numbers, at, @item(at))
  }

  match edit self {
    :one(items) => for at, position in positions {
      if position < items.size { items[position] = u8(numbers[at]) }
    }
    :two(items) => for at, position in positions {
      if position < items.size { items[position] = u16(numbers[at]) }
    }
    :four(items) => for at, position in positions {
      if position < items.size { items[position] = numbers[at] }
    }
  }
}

pub spec fn is_set(positions: [u32], numbers: [u32], position: Int, number: Int) -> Bool {
  any at in 0..min(positions.size, numbers.size) {
    positions[at] == position and numbers[at] == number
  }
}

pub fn Narrow.byte_size(self) -> Int {
  claim 0 <= result <= 4 * @size()

  match self {
    :one(items) => items.size
    :two(items) => 2 * items.size
    :four(items) => 4 * items.size
  }
}
