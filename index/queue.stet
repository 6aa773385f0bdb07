// A priority queue of Ints. Most searches hold only a few, and scanning those takes no branch that
// the processor could guess wrong, so it's faster than a heap.

const max_few = 32

pub type Queue = few(List<Int>) | many(Heap<Int>)

pub fn Queue.new() -> Queue {
  var items = List<Int>()
  items.reserve(max_few)
  :few(items)
}

pub inline fn Queue.push(edit self, item: Int) {
  if edit self is :few(items) and items.size < max_few {
    items.push(item)
  } else {
    @push_to_heap(item)
  }
}

fn Queue.push_to_heap(edit self, item: Int) {
  match edit self {
    :few(items) => self = :many(Heap.of(items + [item], is_less))
    :many(heap) => heap.push(item, is_less)
  }
}

pub inline fn Queue.pop_least(edit self) -> Int? {
  match edit self {
    :few(items) => {
      var least = try items.first(), least_at = 0
      for at, item in items {
        least_at = if item < least { at } else { least_at }
        least = min(least, item)
      }

      items.swap_remove(least_at)
    }
    :many(heap) => heap.pop(is_less)
  }
}

fn is_less(a: Int, b: Int) -> Bool { a < b }
