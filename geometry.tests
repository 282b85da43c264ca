test "a rectangle has its top left corner, and not its right or bottom edge" {
  area = Rect { x: 1, y: 2, width: 3, height: 4 }
  expect area.has(1, 2) and area.has(3, 5)
  expect not (area.has(0, 2) or area.has(1, 1) or area.has(4, 5) or area.has(3, 6))
}

test "a point can be tested against a rectangle of any size" {
  area = Rect { x: 1, y: 1, width: Int.max_value(), height: Int.max_value() }
  expect area.has(5, Int.max_value()) and not area.has(Int.min_value(), 5)
}

test "spans that don't meet have an overlap of size 0" {
  near = Span { start: 0, end: 5 }
  far = Span { start: 8, end: 9 }
  expect near.clip(far).size() == 0 and far.clip(near).size() == 0
}

test "spans at opposite ends of Int have an overlap that can be measured" {
  low = Span { start: Int.min_value(), end: Int.min_value() + 1 }
  high = Span { start: Int.max_value() - 1, end: Int.max_value() }
  expect low.clip(high).size() == 0
}
