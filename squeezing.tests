test shrink_largest {
  [30, 20], 21                  => [10, 11]
  [10, 4], 12                   => [8, 4]
  [10, 4], 1                    => [0, 1]
  [5, 0, 5, 1, 5], 8            => [2, 0, 2, 1, 3]
  [0xffff_ffff, 0xffff_ffff], 7 => [3, 4]
}

// Going a unit at a time is too slow for a long list.
type FewSizes = List<u8> where it.size <= 12

test "shrinking comes to the same as taking a unit at a time" (drawn: FewSizes, kept: u16) {
  sizes = drawn.map(size => Int(size))
  if sizes.sum() < 2 { return }
  limit = 1 + Int(kept) % (sizes.sum() - 1)

  var expected = copy sizes
  for _ in limit..sizes.sum() {
    first_largest = expected.find_where(size => expected.max() == size) else panic("no sizes")
    expected[first_largest] -= 1
  }

  expect shrink_largest(sizes, limit) == expected
}
