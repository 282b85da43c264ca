import ./samples { regions, years }

fn describe(area: Rect) -> Text { "{area.x},{area.y} {area.width}x{area.height}" }

fn areas(cells: [HeadingCell]) -> List<Text> {
  cells.map(cell => "{cell.text} {describe(cell.area)}")
}

// The row header is 10 wide, and the column header is 2 high.
fn sales() -> Layout { lay_out(regions(), years()) }

test "a table is as large as its headers and its body" {
  layout = sales()
  expect (layout.header_width(), layout.header_height()) == (10, 2)
  expect (layout.width(), layout.height()) == (42, 8)
  expect (layout.column_count(), layout.row_count()) == (8, 6)
}

test "a window clips the headings, and the headers stay in place" {
  view = sales().view(Window { width: 18, height: 5, scroll_x: 13, scroll_y: 1 })
  expect describe(view.corner) == "0,0 10x2"
  expect areas(view.column_headings)
    == ["2025 10,0 3x1", "Q4 10,1 3x1", "2026 13,0 5x1", "Q1 13,1 4x1", "Q2 17,1 1x1"]
  expect describe(view.column_headings[0].whole) == "-3,0 16x1"
  expect areas(view.row_headings)
    == ["North 0,2 5x2", "York 5,2 5x1", "Sum 5,3 5x1", "Online 0,4 10x1"]
}

test "each body cell has the paths of its row and its column" {
  view = sales().view(Window { width: 14, height: 4, scroll_x: 13, scroll_y: 1 })
  cells = view.body().map(cell => {
    "{describe(cell.area)} {cell.row.path.texts.join("/")} {cell.column.path.texts.join("/")}"
  })

  expect cells == [
    "10,2 3x1 North/York 2025/Q4",
    "13,2 1x1 North/York 2026/Q1",
    "10,3 3x1 North 2025/Q4",
    "13,3 1x1 North 2026/Q1",
  ]

  expect describe(view.body()[0].whole) == "9,2 4x1"
  expect view.rows.map(row => (row.index, row.path.kind)) == [(1, :leaf), (2, :subtotal)]
}

test "a partly scrolled body cell keeps its whole size, in both dimensions" {
  layout = lay_out(Tree { ..regions(), cell_size: 3, turn_up_to: 0 }, years())
  view = layout.view(Window { width: 14, height: 5, scroll_x: 1, scroll_y: 2 })
  expect view.body().map(cell => "{describe(cell.area)} of {describe(cell.whole)}") == [
    "10,2 3x1 of 9,0 4x3",
    "13,2 1x1 of 13,0 4x3",
    "10,3 3x2 of 9,3 4x3",
    "13,3 1x2 of 13,3 4x3",
  ]
}

test "a window that's smaller than a header clips it too" {
  view = sales().view(Window { width: 7, height: 3 })
  expect describe(view.corner) == "0,0 7x2"
  expect areas(view.row_headings) == ["North 0,2 5x1", "Leeds 5,2 2x1"]
  expect view.column_headings.is_empty() and view.body().is_empty()
}

test "scrolling past an end leaves a blank" {
  expect areas(sales().view(Window { width: 14, height: 2, scroll_x: -3 }).column_headings)
    == ["2025 13,0 1x1", "Q1 13,1 1x1"]
  expect areas(sales().view(Window { width: 14, height: 2, scroll_x: 31 }).column_headings)
    == ["2026 10,0 1x1", "Q4 10,1 1x1"]
}

test "no scroll position is too far" {
  scroll = each(Int.min_value(), -1000, 1000, Int.max_value())
  view = sales().view(Window { width: 99, height: 99, scroll_x: scroll, scroll_y: scroll })
  expect view.row_headings.is_empty() and view.column_headings.is_empty() and view.body().is_empty()
}

test "a table without columns has a row header and no body" {
  view =
    lay_out(regions(), Tree { headings: [], cell_size: 1 }).view(Window { width: 99, height: 1 })
  expect areas(view.row_headings) == ["North 0,0 5x1", "Leeds 5,0 5x1"]
  expect view.body().is_empty()
}

test "a partly scrolled heading keeps its label in sight for as long as it fits" {
  layout = lay_out(regions(), Tree { ..years(), align_x: :center })
  starts = [0, 5, 9, 12, 13].map(scroll_x => {
    layout.view(Window { width: 30, height: 2, scroll_x }).column_headings[0].label_area.x
  })

  expect starts == [16, 11, 10, 10, 9]
}

test "a row heading's label follows its rows down" {
  view = sales().view(Window { width: 30, height: 9, scroll_y: 2 })
  expect describe(view.row_headings[0].whole) == "0,0 5x3"
  expect describe(view.row_headings[0].label_area) == "0,2 5x1"
}

test "align_x places a label from left to right and align_y downward, in either header" {
  (align_x, x) = each((Align.start, 0), (Align.center, 3), (Align.end, 7))
  (align_y, y) = each((Align.start, 0), (Align.center, 2), (Align.end, 4))

  // The large label makes the small one's cell 9 by 9.
  small = Heading { label: Label { text: "small", width: 2, height: 5 } }
  large = Heading { label: Label { text: "large", width: 9, height: 9 } }
  headings = Tree { headings: [small, large], cell_size: 9, align_x, align_y }
  view = lay_out(headings, headings).view(Window { width: 99, height: 99 })
  expect describe(view.row_headings[0].label_area) == "{x},{9 + y} 2x5"
  expect describe(view.column_headings[0].label_area) == "{9 + x},{y} 2x5"
}

test "the largest labels, cells and windows don't overflow" {
  most = 0xffff_ffff
  huge = Heading { label: Label { text: "huge", width: most, height: most - 1 } }
  parent = Heading { ..huge, children: List.filled(3, huge) }
  headings = Tree { headings: [parent, parent], cell_size: each(1, most) }
  layout = lay_out(headings, headings)
  view = layout.view(Window { width: 1 << 56, height: 1 << 56, scroll_x: -(1 << 55), scroll_y: 1 })
  expect (view.row_headings.size, view.column_headings.size, view.body().size) == (8, 8, 36)
  expect view.columns[5].span.end == layout.width() + (1 << 55)
}
