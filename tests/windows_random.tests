// Checks random windows, point by point, against the whole table.
import crosstab { HeadingCell, Rect, View, lay_out }
import random
import ./example_tables { whole_window }
import ./random_tables { random_trees, random_window }

// Names everything in the view that covers a point.
fn covering(view: View, x: Int, y: Int) -> List<Text> {
  var found = List<Text>()
  if view.corner.has(x, y) { found.push("corner") }
  for cell in view.row_headings {
    if cell.area.has(x, y) { found.push("row {cell.path}") }
  }

  for cell in view.column_headings {
    if cell.area.has(x, y) { found.push("column {cell.path}") }
  }

  for cell in view.body() {
    if cell.area.has(x, y) { found.push("body {cell.row.path} {cell.column.path}") }
  }

  found
}

// Where a position in the window lies in the whole table, or -1 if it's outside the window or the
// body.
fn unscrolled(position: Int, window_size: Int, header: Int, scroll: Int) -> Int {
  if position < 0 or position >= window_size { return -1 }
  if position < header {
    position
  } else if position + scroll >= header {
    position + scroll
  } else {
    -1
  }
}

test "each point of a window shows the one cell that's there in the whole table" (seed: u32) {
  var rng = random.new(seed)
  (rows, columns) = random_trees(edit rng, has_limits: each(false, true))
  layout = lay_out(rows, columns)
  whole = layout.view(whole_window(layout))
  for _ in 0..4 {
    window = random_window(edit rng, layout)
    view = layout.view(window)
    for _ in 0..25 {
      (x, y) = (rng.below(window.width + 2) - 1, rng.below(window.height + 2) - 1)
      table_x = unscrolled(x, window.width, layout.header_width(), window.scroll_x)
      table_y = unscrolled(y, window.height, layout.header_height(), window.scroll_y)
      expected = covering(whole, table_x, table_y)
      expect expected.size == Int(0 <= table_x < layout.width() and 0 <= table_y < layout.height())
      expect covering(view, x, y) == expected
    }
  }
}

fn is_inside(inner: Rect, outer: Rect) -> Bool {
  outer.x <= inner.x
    and inner.x + inner.width <= outer.x + outer.width
    and outer.y <= inner.y
    and inner.y + inner.height <= outer.y + outer.height
}

fn check_label(cell: HeadingCell, unclipped: [HeadingCell]) {
  (label, area) = (cell.label_area, cell.area)
  expect area.width > 0 and area.height > 0
  expect is_inside(area, cell.whole) and is_inside(label, cell.whole)
  expect is_inside(label, area) == (label.width <= area.width and label.height <= area.height)

  // Scrolling changes neither a cell's size nor its label.
  same = unclipped.first_where(each => each.path == cell.path) else panic("an unknown heading")
  expect (cell.whole.width, cell.whole.height) == (same.area.width, same.area.height)
  expect (label.width, label.height) == (same.label_area.width, same.label_area.height)
  expect (cell.text, cell.form, cell.is_cut) == (same.text, same.form, same.is_cut)
}

test "a label is always in its cell, and is visible whenever it fits" (seed: u32) {
  var rng = random.new(seed)
  (rows, columns) = random_trees(edit rng, has_limits: each(false, true))
  layout = lay_out(rows, columns)
  whole = layout.view(whole_window(layout))
  for _ in 0..10 {
    view = layout.view(random_window(edit rng, layout))
    for cell in view.row_headings { check_label(cell, whole.row_headings) }
    for cell in view.column_headings { check_label(cell, whole.column_headings) }
  }
}
