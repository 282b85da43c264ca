// Checks that the headings of random tables are nested as their trees are.
import crosstab { HeadingCell, Rect, Slot, Tree, lay_out }
import random
import ./example_tables { whole_window }
import ./plain_walk { Shown, shown_in }
import ./random_tables { random_tree }

// One header of a whole table. Its rectangles are flipped if need be, to look like a column
// header's.
type Header {
  cells: [HeadingCell],
  slots: [Slot],
  is_rows: Bool,
  thickness: Int,
  next_slot: Int = 0,
  cell_count: Int = 0,
}

fn Header.flip(self, area: Rect) -> Rect {
  if @is_rows {
    Rect { x: area.y, y: area.x, width: area.height, height: area.width }
  } else {
    area
  }
}

// Checks siblings whose slots start at `start`, and returns where they end and their least length.
fn Header.check(edit self, siblings: [Shown], start: Int, top: Int) -> (Int, Int) {
  var at = start, least = 0
  for shown in siblings {
    // A cell is left out if its labels are so thin that it has no area.
    cell = copy @cells.first_where(each => each.path == shown.path)
    bottom = if cell is some(found) { top + @flip(found.area).height } else { top }
    (end, beneath) = if shown.children.is_empty() {
      slot = @slots[@next_slot]
      expect (slot.index, slot.path, slot.span.start) == (@next_slot, shown.path, at)
      expect slot.span.size() >= shown.cell_size and bottom == @thickness
      @next_slot += 1
      (slot.span.end, shown.cell_size)
    } else {
      @check(shown.children, at, bottom)
    }

    var label = Rect { x: 0, y: 0, width: shown.label.width, height: shown.label.height }
    if cell is some(found) {
      expect found.text == shown.label.text and found.whole == found.area
      expect @flip(found.area) == Rect { x: at, y: top, width: end - at, height: bottom - top }
      if found.is_sideways {
        label = Rect { ..label, width: label.height, height: label.width }
      }

      expect (found.label_area.width, found.label_area.height) == (label.width, label.height)
      @cell_count += 1
    }

    expect @flip(label).width <= end - at and @flip(label).height <= bottom - top
    least += max(@flip(label).width, beneath)
    at = end
  }

  (at, least)
}

fn check_header(tree: Tree, take header: Header, start: Int, end: Int) {
  (reached, least) = header.check(shown_in(tree), start, 0)
  expect (header.next_slot, header.cell_count) == (header.slots.size, header.cells.size)

  // The axis is no longer than its labels and its body cells need.
  expect reached == end and least == end - start
}

test "each parent spans its children and subtotal, each label fits, and each slot has its path" (
  seed: u32,
) {
  var rng = random.new(seed)
  for _ in 0..10 {
    (rows, columns) = (random_tree(edit rng), random_tree(edit rng))
    layout = lay_out(rows, columns)
    view = layout.view(whole_window(layout))
    (left, top) = (layout.header_width(), layout.header_height())
    expect (view.rows.size, view.columns.size) == (layout.row_count(), layout.column_count())
    check_header(
      rows,
      Header { cells: view.row_headings, slots: view.rows, is_rows: true, thickness: left },
      top,
      layout.height(),
    )
    check_header(
      columns,
      Header { cells: view.column_headings, slots: view.columns, is_rows: false, thickness: top },
      left,
      layout.width(),
    )
  }
}
