test "numbers read back as they were given" (numbers: List<Natural>) {
  narrow = Narrow.of(numbers)
  for at, number in numbers { expect narrow.get(at) == number }
}

test "the largest number decides the width" {
  (largest, width) = each(
    (0, 1),
    (0xff, 1),
    (0x100, 2),
    (0xffff, 2),
    (0x1_0000, 4),
    (0xffff_ffff, 4),
    (0x1_0000_0000, 8),
    (Int.max_value(), 8),
  )

  narrow = Narrow.of([0, largest, 0])
  expect narrow.byte_size() == 3 * width
  expect narrow.get(1) == largest and narrow.get(2) == 0
}

test "sixteen numbers load together at every width" {
  var numbers = List.filled_by(18, at => Natural(250 - at))
  numbers[0] = each(0xff, 0xffff, 0xffff_ffff, 1 << 40)
  expect Narrow.of(numbers).sixteen_at(1).map(lane => Natural(lane)) == numbers[1..17]
}
