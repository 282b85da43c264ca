fn shrunk(sizes: [Int], needs: [Int], limit: Limit) -> List<Int> {
  shrink(List.filled_by(sizes.size, i => Allowance { size: sizes[i], need: needs[i] }), limit)
}

test shrunk {
  [30, 20], [30, 20], 21                => [10, 11]
  [10, 4], [0, 0], 12                   => [8, 4]
  [10, 4], [10, 4], 1                   => [0, 1]
  [5, 0, 5, 1, 5], [0, 0, 0, 0, 0], 8   => [2, 0, 2, 1, 3]
  [0xffff_ffff, 0xffff_ffff], [0, 0], 7 => [3, 4]
  [10, 4], [10, 1], 12                  => [10, 2]
  [5, 5, 5], [4, 0, 0], 11              => [4, 3, 4]
  [0xffff_ffff, 0xffff_ffff], [6, 0], 7 => [6, 1]
}

// Going a unit at a time is too slow for a long list.
type FewSizes = List<(u8, u8)> where it.size <= 12

test "shrinking comes to the same as taking a unit at a time" (drawn: FewSizes, kept: u16) {
  sizes = drawn.map(((size, _)) => Int(size))
  needs = drawn.map(((size, need)) => Int(min(size, need)))
  if sizes.sum() < 2 { return }
  limit = 1 + Int(kept) % (sizes.sum() - 1)

  var expected = copy sizes
  for _ in limit..sizes.sum() {
    var giver = 0
    for i, size in expected {
      if (size > needs[i], size) > (expected[giver] > needs[giver], expected[giver]) { giver = i }
    }

    expected[giver] -= 1
  }

  expect shrunk(sizes, needs, limit) == expected
}
