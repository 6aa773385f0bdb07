// A priority queue of Ints. Most searches hold only a few, and scanning those takes no branch that
// the processor could guess wrong, so it's faster than a heap.

must only panic explicitly

const max_few = 32

pub type Queue = few(List<Int>) | many(Heap<Int>)

// How many copies of an item it has.
pub spec fn Queue.count(self, item: Int) -> Int {
  claim result >= 0

  match self {
    :few(items) => items.count_of(item)
    :many(heap) => heap.items().count_of(item)
  }
}

pub spec fn Queue.is_valid(self) -> Bool {
  match self {
    :few(_) => true
    :many(heap) => is_heap(heap.items(), is_less)
  }
}

pub fn Queue.new() -> Queue {
  claim result.is_valid() and every item: Int { result.count(item) == 0 }

  var items = List<Int>()
  items.reserve(max_few)
  :few(items)
}

pub inline fn Queue.push(edit self, item: Int) {
  proved require @is_valid()
  claim @is_valid() and every other: Int {
    @count(other) == (old self).count(other) + Int(other == item)
  }

  if edit self is :few(items) and items.size < max_few {
    items.push(item)
  } else {
    @push_to_heap(item)
  }
}

fn Queue.push_to_heap(edit self, item: Int) {
  proved require @is_valid()
  claim @is_valid() and every other: Int {
    @count(other) == (old self).count(other) + Int(other == item)
  }

  match edit self {
    :few(items) => self = :many(Heap.of(items + [item], is_less))
    :many(heap) => heap.push(item, is_less)
  }
}

pub inline fn Queue.pop_least(edit self) -> Int? {
  proved require @is_valid()
  claim @is_valid() and every other: Int {
    @count(other) == (old self).count(other) - Int(result == other)
  }

  claim every other: Int {
    if (old self).count(other) > 0 { result is some(least) and least <= other }
  }

  match edit self {
    :few(items) => {
      var least = try items.first(), least_at = 0
      for at, item in items {
        invariant 0 <= least_at < items.size and items[least_at] == least

        least_at = if item < least { at } else { least_at }
        least = min(least, item)
      }

      items.swap_remove(least_at)
    }
    :many(heap) => heap.pop(is_less)
  }
}

fn is_less(a: Int, b: Int) -> Bool { a < b }
