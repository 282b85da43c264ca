// Checks what has to hold of pinned totals on random tables, without knowing where they're put.
import crosstab { HeadingCell, HeadingPath, Layout, Slot, Span, Tree, Window, lay_out }
import random
import ./example_tables { whole_window }
import ./random_tables { random_pinned_trees, random_window }

fn is_total_to_pin(path: HeadingPath, tree: Tree) -> Bool {
  tree.is_total_pinned and path.positions.is_empty()
}

fn check_in_sight(tree: Tree, slots: [Slot], all: [Slot], room: Int) {
  total = all.first_where(slot => is_total_to_pin(slot.path, tree)) else return
  if 2 * total.whole.size() > room { return }
  totals = slots.filter(slot => is_total_to_pin(slot.path, tree))
  expect totals.size == 1 and totals[0].span.size() == total.whole.size()
}

test "a pinned total is in sight at every scroll position from the start to the end" (seed: u32) {
  var rng = random.new(seed)
  (rows, columns) = random_pinned_trees(edit rng, has_limits: each(false, true))
  layout = lay_out(rows, columns)
  room = 1 + rng.below(25)
  window = Window { width: layout.header_width() + room, height: layout.header_height() + room }
  whole = layout.view(whole_window(layout))
  for scroll_y in 0..=max(layout.height() - window.height, 0) {
    check_in_sight(rows, layout.view(Window { ..window, scroll_y }).rows, whole.rows, room)
  }

  for scroll_x in 0..=max(layout.width() - window.width, 0) {
    check_in_sight(columns, layout.view(Window { ..window, scroll_x }).columns, whole.columns, room)
  }
}

test "every row and column can be scrolled into sight, pinned or not" (seed: u32) {
  var rng = random.new(seed)
  (rows, columns) = random_pinned_trees(edit rng, has_limits: each(false, true))
  layout = lay_out(rows, columns)
  room = 1 + rng.below(25)
  window = Window { width: layout.header_width() + room, height: layout.header_height() + room }

  var seen_rows = Set<Int>(), seen_columns = Set<Int>()
  for scroll_y in 0..=max(layout.height() - window.height, 0) {
    for row in layout.view(Window { ..window, scroll_y }).rows { seen_rows.add(row.index) }
  }

  for scroll_x in 0..=max(layout.width() - window.width, 0) {
    for column in layout.view(Window { ..window, scroll_x }).columns {
      seen_columns.add(column.index)
    }
  }

  expect (seen_rows.size, seen_columns.size) == (layout.row_count(), layout.column_count())
}

// Wherever the total isn't, the window shows the slot that it would without a pin.
fn check_slots(tree: Tree, pinned: [Slot], plain: [Slot], window_size: Int) {
  for at in -1..=window_size {
    here = pinned.filter(slot => slot.span.has(at))
    if here.size == 1 and is_total_to_pin(here[0].path, tree) { continue }
    expect here.map(place_of) == plain.filter(slot => slot.span.has(at)).map(place_of)
  }
}

fn place_of(slot: Slot) -> (Int, Span, HeadingPath) { (slot.index, slot.whole, slot.path) }

fn check_headings(tree: Tree, pinned: [HeadingCell], plain: [HeadingCell]) {
  for cell in pinned {
    if is_total_to_pin(cell.path, tree) { continue }
    same = plain.first_where(each => each.path == cell.path) else panic("a new heading")
    expect HeadingCell { ..cell, area: same.area, label_area: same.label_area } == same
    if cell.area == same.area { expect cell.label_area == same.label_area }
  }
}

fn sizes(layout: Layout) -> List<Int> {
  [layout.width(), layout.height(), layout.header_width(), layout.header_height()]
}

test "pinning moves nothing but the total" (seed: u32) {
  var rng = random.new(seed)
  (rows, columns) = random_pinned_trees(edit rng, has_limits: each(false, true))
  layout = lay_out(rows, columns)
  unpinned =
    lay_out(Tree { ..rows, is_total_pinned: false }, Tree { ..columns, is_total_pinned: false })
  expect sizes(layout) == sizes(unpinned)
  expect layout.view(whole_window(layout)) == unpinned.view(whole_window(layout))

  for _ in 0..10 {
    window = random_window(edit rng, layout)
    (view, plain) = (layout.view(window), unpinned.view(window))
    expect view.corner == plain.corner
    check_slots(rows, view.rows, plain.rows, window.height)
    check_slots(columns, view.columns, plain.columns, window.width)
    check_headings(rows, view.row_headings, plain.row_headings)
    check_headings(columns, view.column_headings, plain.column_headings)
  }
}
