// Where a label of size 4 starts, in a cell that runs from 0 to 20.
fn start(align: Align, visible_start: Int, visible_end: Int) -> Int {
  visible = Span { start: visible_start, end: visible_end }
  place_label(4, align, Span { start: 0, end: 20 }, visible).start
}

test "a label stays in its usual place while that's visible" {
  expect (start(:start, 0, 20), start(:center, 0, 20), start(:end, 0, 20)) == (0, 8, 16)
  expect start(:center, 8, 12) == 8
}

test "a label is pushed along by the edge of the window" {
  expect (start(:start, 5, 20), start(:center, 11, 20)) == (5, 11)
  expect (start(:end, 0, 15), start(:center, 0, 6)) == (11, 2)
}

test "a label that no longer fits slides out with its cell" {
  align = each(Align.all)
  expect (start(align, 18, 20), start(align, 0, 1)) == (16, 0)
}
