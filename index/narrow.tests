fn narrow_of(numbers: [u32]) -> Narrow {
  var narrow = Narrow.filled(numbers.size, numbers.max() else 0)
  narrow.scatter(List.filled_by(numbers.size, at => u32(at)), numbers)
  narrow
}

test "numbers read back as they were given" (numbers: List<u32>) {
  narrow = narrow_of(numbers)
  for at, number in numbers { expect narrow.get(at) == number }
}

test "the largest number decides the width" {
  (largest, width): (u32, Int) =
    each((0, 1), (0xff, 1), (0x100, 2), (0xffff, 2), (0x1_0000, 4), (0xffff_ffff, 4))
  narrow = narrow_of([0, largest, 0])
  expect narrow.byte_size() == 3 * width
  expect narrow.get(1) == largest and narrow.get(2) == 0
}

test "sixteen numbers load together at every width" {
  var numbers = List.filled_by(18, at => u32(250 - at))
  numbers[0] = each(0xff, 0xffff, 0xffff_ffff)
  expect narrow_of(numbers).sixteen_at(1).list() == numbers[1..17]
}
