test "a rectangle has its top left corner, and not its right or bottom edge" {
  area = Rect { x: 1, y: 2, width: 3, height: 4 }
  expect area.has(1, 2) and area.has(3, 5)
  expect not (area.has(0, 2) or area.has(1, 1) or area.has(4, 5) or area.has(3, 6))
}

test "a point can be tested against a rectangle of any size" {
  area = Rect { x: 1, y: 1, width: Int.max_value(), height: Int.max_value() }
  expect area.has(5, Int.max_value()) and not area.has(Int.min_value(), 5)
}
