// Examples of pinned totals.
import crosstab {
  HeadingPath, Label, Rect, Side, Slot, Span, Subtotal, Tree, View, Window, lay_out,
}
import ./example_tables { alike, as_rows, group, label, leaves, many_rows, one_column }

fn square(text: Str) -> Label { label(text, 4, 4) }

fn small_column() -> Tree { Tree { headings: leaves([square("x")]), cell_size: 20 } }

// With that column, the row header is 8 wide, the column header 4 high and the table 28 by 64.
fn pinned_rows(side: Side = :after) -> Tree {
  Tree {
    headings: [group(square("P"), ["a", "b", "c", "d", "e"].map(square))],
    cell_size: 10,
    total: Subtotal { label: square("Total"), side },
    is_total_pinned: true,
  }
}

fn view_of(rows: Tree, scroll_y: Int, height: Size = 34) -> View {
  lay_out(rows, small_column()).view(Window { width: 28, height, scroll_y })
}

fn is_as_unpinned(rows: Tree, scroll_y: Int, height: Size = 34) -> Bool {
  view_of(rows, scroll_y, height)
    == view_of(Tree { ..rows, is_total_pinned: false }, scroll_y, height)
}

fn spans(slots: [Slot]) -> List<Text> {
  slots.map(slot => "{slot.path.texts.last() else "Total"} {slot.span.start}..{slot.span.end}")
}

fn total_path() -> HeadingPath { HeadingPath { positions: [], texts: [], kind: :subtotal } }

test "a total after the rows is held against the bottom edge, with its heading and its cells" {
  view = view_of(pinned_rows(), 0)
  expect spans(view.rows) == ["a 4..14", "b 14..24", "Total 24..34"]
  expect view.rows[2].index == 5 and view.rows[2].whole == view.rows[2].span

  expect view.row_headings.map(cell => cell.text) == ["P", "a", "b", "Total"]
  (heading, cell) = (view.row_headings[3], view.body()[2])
  expect heading.area == Rect { x: 0, y: 24, width: 8, height: 10 } == heading.whole
  expect cell.area == Rect { x: 8, y: 24, width: 20, height: 10 } == cell.whole

  layout = lay_out(pinned_rows(), small_column())
  expect (layout.width(), layout.height(), layout.row_count()) == (28, 64, 6)
}

test "the other rows keep their places, and pass beneath the total" {
  view = view_of(pinned_rows(), 25)
  expect spans(view.rows) == ["c 4..9", "d 9..19", "e 19..24", "Total 24..34"]
  expect view.rows[2].whole == Span { start: 19, end: 29 }
}

test "at the end of scrolling and past it, the total is in its own place" {
  expect is_as_unpinned(pinned_rows(), 30) and is_as_unpinned(pinned_rows(), 35)
  expect spans(view_of(pinned_rows(), 35).rows) == ["d 4..9", "e 9..19", "Total 19..29"]
}

test "the total stays pinned in a window that's scrolled past the start" {
  expect spans(view_of(pinned_rows(), -15).rows) == ["a 19..24", "Total 24..34"]
}

test "in a short table the total follows the last row" {
  expect spans(view_of(pinned_rows(), 0, height: 100).rows)[5] == "Total 54..64"
  expect is_as_unpinned(pinned_rows(), 0, height: 100)

  var collapsed = pinned_rows()
  expect collapsed.toggle([0])
  expect spans(view_of(collapsed, 0).rows) == ["P 4..14", "Total 14..24"]
  expect is_as_unpinned(collapsed, 0)
}

test "a total before the rows is held beneath the column header" {
  rows = pinned_rows(:before)
  view = view_of(rows, 25)
  expect spans(view.rows) == ["Total 4..14", "c 14..19", "d 19..29", "e 29..34"]
  expect view.rows[0].index == 0
  expect is_as_unpinned(rows, 0) and is_as_unpinned(rows, -5)
  expect spans(view_of(rows, 100).rows) == ["Total 4..14"]
}

test "two pinned totals meet in one body cell" {
  columns = Tree { ..pinned_rows(), headings: leaves(["x", "y", "z"].map(square)), cell_size: 20 }
  window = Window { width: 58, height: 34, scroll_x: 5, scroll_y: 5 }
  view = lay_out(pinned_rows(), columns).view(window)
  expect spans(view.columns) == ["x 8..23", "y 23..38", "Total 38..58"]
  expect view.columns[2].index == 3
  expect spans(view.rows) == ["a 4..9", "b 9..19", "c 19..24", "Total 24..34"]

  body = view.body()
  expect body.size == 12 and body[11].area == Rect { x: 38, y: 24, width: 20, height: 10 }
  expect body[11].row.path == total_path() and body[11].column.path == total_path()
}

test "a tree without a total ignores pinning, and a group's subtotal isn't pinned" {
  var rows = Tree { ..pinned_rows(), total: none }
  rows.headings[0].subtotal = Subtotal { label: square("Sum") }
  expect spans(view_of(rows, 0).rows) == ["a 4..14", "b 14..24", "c 24..34"]
  expect is_as_unpinned(rows, 0)
}

test "a label stays clear of the total that covers part of its cell" {
  before = view_of(pinned_rows(:before), 25).row_headings[1]
  expect (before.text, before.whole.y, before.area.y, before.label_area.y) == ("P", -11, 14, 14)

  after = view_of(Tree { ..pinned_rows(), align_y: :end }, 0).row_headings[0]
  expect (after.text, after.whole.height, after.area.height, after.label_area.y)
    == ("P", 50, 20, 20)
}

test "a total that the window has too little room for scrolls with the rest" {
  side = each(Side.before, Side.after)
  expect is_as_unpinned(pinned_rows(side), 25, height: each(10, 14, 23))
  expect not is_as_unpinned(pinned_rows(side), 25, height: 24)

  no_room = view_of(pinned_rows(side), 25, height: each(0, 3, 4))
  expect no_room.rows.is_empty() and no_room.row_headings.is_empty()
}

fn indexes(slots: [Slot]) -> List<Int> { slots.map(slot => slot.index) }

test "a total column is only pinned where it takes at most half of the room" {
  total = Subtotal { label: label("Total", 240) }
  columns = Tree { headings: leaves(alike(12, 24)), cell_size: 60, total, turn_up_to: 0 }
  plain = lay_out(many_rows(), columns)
  pinned = lay_out(many_rows(), Tree { ..columns, is_total_pinned: true })
  expect pinned.width() == 1080

  (width, scroll_x, first, count) = each((360, 0, 0, 4), (360, 300, 5, 4), (599, 0, 0, 8))
  window = Window { width, height: 400, scroll_x }
  expect indexes(pinned.view(window).columns) == List.filled_by(count, i => first + i)
  expect pinned.view(window) == plain.view(window)

  wide = pinned.view(Window { width: 600, height: 400 }).columns
  expect indexes(wide) == [0, 1, 2, 3, 12] and wide[4].span == Span { start: 360, end: 600 }
}

test "a total row is only pinned where it takes at most half of the room" {
  total = Subtotal { label: label("Total", 40), side: :before }
  rows = Tree { headings: leaves(alike(12, 40)), cell_size: 20, total }
  pinned = lay_out(Tree { ..rows, is_total_pinned: true }, one_column())

  tall = pinned.view(Window { width: 100, height: 56, scroll_y: 100 }).rows
  expect tall.map(row => (row.index, row.span.start, row.span.end)) == [(0, 16, 36), (6, 36, 56)]

  window = Window { width: 100, height: 55, scroll_y: 100 }
  short = pinned.view(window).rows
  expect short.map(row => (row.index, row.span.start, row.span.end)) == [(5, 16, 36), (6, 36, 55)]
  expect pinned.view(window) == lay_out(rows, one_column()).view(window)
}

test "whether a total has room to be pinned goes by the form that it takes" {
  total = Subtotal { label: label("Total", 144, others: [(72, 32)]) }
  headings = leaves(alike(12, 40))
  rows = Tree { headings, cell_size: 20, total, header_limit: 100, is_total_pinned: true }
  shown = as_rows(rows)
  expect shown.labels[12] == "Total1 72x32 form 1 in 100" and shown.slot_sizes()[12] == 32

  layout = lay_out(rows, one_column())
  tall = layout.view(Window { width: 160, height: 80 }).rows
  expect indexes(tall) == [0, 1, 12] and spans(tall) == ["a 16..36", "a 36..48", "Total 48..80"]
  expect indexes(layout.view(Window { width: 160, height: 79 }).rows) == [0, 1, 2, 3]
}

test "no scroll position is too far for a pinned total" {
  (before, after) = (pinned_rows(:before), pinned_rows(:after))
  expect spans(view_of(before, Int.max_value()).rows) == ["Total 4..14"]
  expect spans(view_of(after, Int.min_value()).rows) == ["Total 24..34"]
  expect view_of(before, Int.min_value()).rows.is_empty()
  expect view_of(after, Int.max_value()).rows.is_empty()
}
