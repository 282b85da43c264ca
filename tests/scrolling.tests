// Scrolls as the README tells a caller to. Keep these two functions in step with it.
import crosstab { Heading, Layout, Span, Tree, Window, lay_out }
import ./pixel_tables { label, leaves, one_column }

fn end_of_scrolling(layout: Layout, window: Window) -> (Int, Int) {
  (layout.width() - window.width, layout.height() - window.height)
}

fn after_new_layout(_layout: Layout, window: Window) -> Window { window }

test "a group that's collapsed while scrolled far down is still in sight" {
  group = Heading { label: label("P", 40), children: leaves(100, 40) }
  var rows = Tree { headings: [group, group], cell_size: 20 }
  expect rows.toggle([1])
  layout = lay_out(rows, one_column())
  window = after_new_layout(layout, Window { width: 360, height: 400, scroll_y: 3000 })
  expect (layout.height(), window.scroll_y) == (2036, 1636)

  collapsed = layout.view(window).rows.filter(row => row.path.kind is :collapsed)
  expect collapsed.map(row => row.span) == [Span { start: 380, end: 400 }]
}

test "a table that's smaller than its window doesn't scroll" {
  layout = lay_out(Tree { headings: leaves(3, 40), cell_size: 20 }, one_column())
  expect end_of_scrolling(layout, Window { width: 360, height: 400 }) == (0, 0)
}
