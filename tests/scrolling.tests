// Scrolls as the README tells a caller to. Keep these two functions in step with it.
import crosstab { Layout, Slot, Span, Tree, Window, lay_out }
import random
import ./example_tables { alike, group, label, leaves, one_column }
import ./random_tables { random_pinned_trees, random_window }

fn end_of_scrolling(layout: Layout, window: Window) -> (Int, Int) {
  (max(layout.width() - window.width, 0), max(layout.height() - window.height, 0))
}

fn after_new_layout(layout: Layout, window: Window) -> Window {
  (end_x, end_y) = end_of_scrolling(layout, window)
  (scroll_x, scroll_y) = (window.scroll_x.clamp(0, end_x), window.scroll_y.clamp(0, end_y))
  Window { ..window, scroll_x, scroll_y }
}

test "a group that's collapsed while scrolled far down is still in sight" {
  parent = group(label("P", 40), alike(100, 40))
  var rows = Tree { headings: [parent, parent], cell_size: 20 }
  expect rows.toggle([1])
  layout = lay_out(rows, one_column())
  window = after_new_layout(layout, Window { width: 360, height: 400, scroll_y: 3000 })
  expect (layout.height(), window.scroll_y) == (2036, 1636)

  collapsed = layout.view(window).rows.filter(row => row.path.kind is :collapsed)
  expect collapsed.map(row => row.span) == [Span { start: 380, end: 400 }]
}

test "a table that's smaller than its window doesn't scroll" {
  layout = lay_out(Tree { headings: leaves(alike(3, 40)), cell_size: 20 }, one_column())
  expect end_of_scrolling(layout, Window { width: 360, height: 400 }) == (0, 0)
}

// The slots run from the header to the end of the window, or of the table if that's smaller.
fn check_filled(slots: [Slot], header: Int, window: Int, table: Int) {
  expect slots.sum(slot => slot.span.size()) == max(min(window, table) - header, 0)
  if slots.first() is some(first) { expect first.span.start == header }
}

test "whatever the table was before, a new layout leaves no blank that it could fill" (seed: u32) {
  var rng = random.new(seed)
  has_limits = each(false, true)
  var window = Window { width: 0, height: 0 }
  for _ in 0..10 {
    (rows, columns) = random_pinned_trees(edit rng, has_limits)
    layout = lay_out(rows, columns)
    kept = after_new_layout(layout, window)
    (scroll_x, scroll_y) = end_of_scrolling(layout, window)
    for shown in [kept, Window { ..window, scroll_x, scroll_y }] {
      view = layout.view(shown)
      check_filled(view.rows, layout.header_height(), window.height, layout.height())
      check_filled(view.columns, layout.header_width(), window.width, layout.width())
    }

    window = random_window(edit rng, layout)
  }
}
