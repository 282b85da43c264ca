// Examples of totals that would take too much of a window to be pinned in it.
import crosstab { Slot, Span, Subtotal, Tree, Window, lay_out }
import ./example_tables { alike, label, leaves, many_rows, one_column }

fn indexes(slots: [Slot]) -> List<Int> { slots.map(slot => slot.index) }

test "a total column is only pinned where it takes at most half of the room" {
  total = Subtotal { label: label("Total", 240) }
  columns = Tree { headings: leaves(alike(12, 24)), cell_size: 60, total, turn_up_to: 0 }
  plain = lay_out(many_rows(), columns)
  pinned = lay_out(many_rows(), Tree { ..columns, is_total_pinned: true })
  expect pinned.width() == 1080

  (width, scroll_x, first, count) = each((360, 0, 0, 4), (360, 300, 5, 4), (599, 0, 0, 8))
  window = Window { width, height: 400, scroll_x }
  expect indexes(pinned.view(window).columns) == List.filled_by(count, i => first + i)
  expect pinned.view(window) == plain.view(window)

  wide = pinned.view(Window { width: 600, height: 400 }).columns
  expect indexes(wide) == [0, 1, 2, 3, 12] and wide[4].span == Span { start: 360, end: 600 }
}

test "a total row is only pinned where it takes at most half of the room" {
  total = Subtotal { label: label("Total", 40), side: :before }
  rows = Tree { headings: leaves(alike(12, 40)), cell_size: 20, total }
  pinned = lay_out(Tree { ..rows, is_total_pinned: true }, one_column())

  tall = pinned.view(Window { width: 100, height: 56, scroll_y: 100 }).rows
  expect tall.map(row => (row.index, row.span.start, row.span.end)) == [(0, 16, 36), (6, 36, 56)]

  window = Window { width: 100, height: 55, scroll_y: 100 }
  short = pinned.view(window).rows
  expect short.map(row => (row.index, row.span.start, row.span.end)) == [(5, 16, 36), (6, 36, 55)]
  expect pinned.view(window) == lay_out(rows, one_column()).view(window)
}
