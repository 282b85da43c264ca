// Lays out the nested row and column headings of a cross-table.
//
// Call `lay_out` when the headings change, and `Layout.view` whenever the window scrolls.

pub module

must only panic explicitly
must terminate

import ./axis { Axis, each_is_shown_in_turn, slot_lines_up, total_is_in_sight, tree_is_laid_out }
import ./cells
import ./entries { slots_in }
import ./frame { Frame, Pane }
import ./geometry
import ./outline { too_many_headings }
import ./tree

pub type Length = tree.Length
pub type CellSize = tree.CellSize
pub type Limit = tree.Limit
pub type Label = tree.Label
pub type Form = tree.Form
pub type Side = tree.Side
pub type Subtotal = tree.Subtotal
pub type Heading = tree.Heading
pub type Align = tree.Align
pub type Tree = tree.Tree
pub type Kind = tree.Kind
pub type HeadingPath = tree.HeadingPath
pub type Span = geometry.Span
pub type Rect = geometry.Rect
pub type HeadingCell = cells.HeadingCell
pub type Slot = cells.Slot
pub type Entry = entries.Entry  // Only claims use this.

// A table whose headings have been placed. It keeps its own copy of what it needs from the trees.
pub type Layout { rows: Axis, columns: Axis }
  claim @rows.direction is :rows and @columns.direction is :columns

pub fn lay_out(rows: Tree, columns: Tree) -> Layout {
  claim never panics except [too_many_headings]
  claim result.rows.lays_out(rows) and result.columns.lays_out(columns)

  claim if rows.header_limit is some(limit) { result.header_width() <= limit }
  claim if columns.header_limit is some(limit) { result.header_height() <= limit }

  spec unsqueezed = lay_out_unsqueezed(rows, columns)
  claim result.rows.is_squeezed_from(unsqueezed.rows)
  claim result.columns.is_squeezed_from(unsqueezed.columns)
  claim result.rows.spares_labels_of(unsqueezed.rows)
  claim result.columns.spares_labels_of(unsqueezed.columns)

  var layout = lay_out_unsqueezed(rows, columns)
  layout.rows.squeeze()
  layout.columns.squeeze()

  // An axis lays out its tree however it's turned or squeezed.
  proof {
    tree_is_laid_out(layout.rows)
    tree_is_laid_out(layout.columns)
  }

  layout
}

// What turning saves is judged on this table, whose headers may still be over their limits.
fn lay_out_unsqueezed(rows: Tree, columns: Tree) -> Layout {
  claim result.rows.tree() == rows and result.columns.tree() == columns
  claim not result.rows.is_squeezed and not result.columns.is_squeezed

  // The table is the one with every heading upright, or else it's smaller than that one, or it's as
  // large and just its rows have turned, so that their levels pass the header limit by less.
  spec upright_rows = Axis(rows, :rows)
  spec upright_columns = Axis(columns, :columns)
  spec saving = upright_rows.area_with(upright_columns) - result.width() * result.height()
  claim saving > 0
    or (saving == 0
      and identical(result.columns, upright_columns)
      and (identical(result.rows, upright_rows) or result.rows.excess() < upright_rows.excess()))

  var row_axis = Axis(rows, :rows), column_axis = Axis(columns, :columns)

  // The rows go first, because what they gain doesn't depend on the columns.
  row_axis.turn_headings(column_axis)
  column_axis.turn_headings(row_axis)

  Layout { rows: row_axis, columns: column_axis }
}

// The whole table's width, including the row header.
pub fn Layout.width(self) -> Int { @header_width() + @columns.length() }

// The whole table's height, including the column header.
pub fn Layout.height(self) -> Int { @header_height() + @rows.length() }

// The width of the row header, which is where the body starts.
pub fn Layout.header_width(self) -> Int { @rows.thickness() }

// The height of the column header, which is where the body starts.
pub fn Layout.header_height(self) -> Int { @columns.thickness() }

pub fn Layout.row_count(self) -> Size {
  claim result == slots_in(@rows.tree()).size

  @rows.slot_count()
}

pub fn Layout.column_count(self) -> Size {
  claim result == slots_in(@columns.tree()).size

  @columns.slot_count()
}

// The room for the table, including its headers, which stay at the top and the left as it scrolls.
// Scrolling past either end just leaves part of the window blank, apart from a pinned total. So
// after each new layout, clamp scroll_y from 0 to max(layout.height() - height, 0), and scroll_x
// likewise.
pub data Window { width: Size, height: Size, scroll_x: Int = 0, scroll_y: Int = 0 }

// What a window shows. Every position is measured from the window's top left corner.
pub data View {
  corner: Rect,  // Where the two headers meet.
  row_headings: List<HeadingCell>,
  column_headings: List<HeadingCell>,
  rows: List<Slot>,
  columns: List<Slot>,
}

// Its time depends on how much the window shows, and hardly on the size of the table.
pub fn Layout.view(self, window: Window) -> View {
  claim never panics  // Not even by running out of stack.

  spec body_y = @row_pane(window)
  spec body_x = @column_pane(window)
  spec corner = result.corner

  claim corner.x == 0 and corner.width == min(@header_width(), window.width)
  claim corner.y == 0 and corner.height == min(@header_height(), window.height)

  // Each heading cell is one of the caller's visible headings, clipped to its header and to what a
  // pinned total leaves of that.
  claim every cell in result.row_headings { @rows.shows_cell(cell, body_y, 0, corner.width) }
  claim every cell in result.column_headings { @columns.shows_cell(cell, body_x, 0, corner.height) }

  claim every cell in result.row_headings {
    cell.holds_label() and cell.keeps_label_in_sight() and cell.obeys(@rows.tree())
  }

  claim every cell in result.column_headings {
    cell.holds_label() and cell.keeps_label_in_sight() and cell.obeys(@columns.tree())
  }

  // Each row and each column is the one that the caller's tree has at its index, clipped likewise
  // to the body.
  claim every row in result.rows { @rows.shows_slot(row, body_y) }
  claim every column in result.columns { @columns.shows_slot(column, body_x) }

  // The headings beside a row or above a column are exactly those on its path. That goes for their
  // whole areas too, except where a pinned total lies over the others.
  claim every row in result.rows {
    every cell in result.row_headings {
      row.visibly_lines_up_with(cell.path, cell.area.y, cell.area.height)
        and (row.lines_up_with(cell.path, cell.whole.y, cell.whole.height)
          or @rows.may_overlap(row.path, cell.path, body_y))
    }
  } by {
    slot_lines_up(@rows, row, body_y, corner.width)
  }

  claim every column in result.columns {
    every cell in result.column_headings {
      column.visibly_lines_up_with(cell.path, cell.area.x, cell.area.width)
        and (column.lines_up_with(cell.path, cell.whole.x, cell.whole.width)
          or @columns.may_overlap(column.path, cell.path, body_x))
    }
  } by {
    slot_lines_up(@columns, column, body_x, corner.height)
  }

  // From the table's start to its end, a total that's pinned in this window is wholly in sight.
  claim if @rows.is_pinned_in(body_y)
      and 0 <= window.scroll_y <= max(@height() - window.height, 0) {
    any row in result.rows { row.is_whole_total() }
  } by {
    total_is_in_sight(@rows, result.rows, body_y)
  }

  claim if @columns.is_pinned_in(body_x)
      and 0 <= window.scroll_x <= max(@width() - window.width, 0) {
    any column in result.columns { column.is_whole_total() }
  } by {
    total_is_in_sight(@columns, result.columns, body_x)
  }

  // Each row and each column is in sight at some scroll position from the table's start to its end.
  claim if window.height > @header_height() { @rows.shows_each_in_turn(result.rows, body_y) } by {
    each_is_shown_in_turn(@rows, result.rows, body_y)
  }

  claim if window.width > @header_width() {
    @columns.shows_each_in_turn(result.columns, body_x)
  } by {
    each_is_shown_in_turn(@columns, result.columns, body_x)
  }

  // Each header is tiled exactly, and each point of the body is in one row and one column.
  claim every x: Int, y: Int {
    result.row_headings.count(cell => cell.area.covers(x, y))
      == Int(0 <= x < min(@header_width(), window.width) and @shows_rows_at(window, y))
  }

  claim every x: Int, y: Int {
    result.column_headings.count(cell => cell.area.covers(x, y))
      == Int(0 <= y < min(@header_height(), window.height) and @shows_columns_at(window, x))
  }

  claim every y: Int {
    result.rows.count(row => row.span.has(y)) == Int(@shows_rows_at(window, y))
  }

  claim every x: Int {
    result.columns.count(column => column.span.has(x)) == Int(@shows_columns_at(window, x))
  }

  left = min(@header_width(), window.width)
  top = min(@header_height(), window.height)
  row_frame = Frame {
    along: Span { start: top, end: window.height },
    across: Span { start: 0, end: left },
    scroll: window.scroll_y,
  }

  column_frame = Frame {
    along: Span { start: left, end: window.width },
    across: Span { start: 0, end: top },
    scroll: window.scroll_x,
  }

  View {
    corner: Rect { x: 0, y: 0, width: left, height: top },
    row_headings: @rows.heading_cells(row_frame),
    column_headings: @columns.heading_cells(column_frame),
    rows: @rows.slots(row_frame),
    columns: @columns.slots(column_frame),
  }
}

// The part of the window that's below the column header, and how far it has moved the rows.
spec fn Layout.row_pane(self, window: Window) -> Pane {
  Pane { start: @header_height(), end: window.height, shift: @header_height() - window.scroll_y }
}

spec fn Layout.column_pane(self, window: Window) -> Pane {
  Pane { start: @header_width(), end: window.width, shift: @header_width() - window.scroll_x }
}

// Whether y is in the window, below the column header, and either not scrolled past an end of the
// rows or covered by their pinned total.
pub spec fn Layout.shows_rows_at(self, window: Window, y: Int) -> Bool {
  @header_height() <= y < window.height
    and (@header_height() <= y + window.scroll_y < @height()
      or @rows.is_pinned_over(@row_pane(window), y))
}

pub spec fn Layout.shows_columns_at(self, window: Window, x: Int) -> Bool {
  @header_width() <= x < window.width
    and (@header_width() <= x + window.scroll_x < @width()
      or @columns.is_pinned_over(@column_pane(window), x))
}

// It borrows its row and its column from the View.
pub data BodyCell {
  area: Rect,   // The part that's visible, which is never empty.
  whole: Rect,  // The cell before it was clipped.
  row: read Slot,
  column: read Slot,
}

// Returns the visible body cells, row by row.
pub fn View.body(self) -> List<BodyCell> {
  claim never panics
  claim every x: Int, y: Int {
    result.count(cell => cell.area.covers(x, y))
      == @rows.count(row => row.span.has(y)) * @columns.count(column => column.span.has(x))
  }

  claim every cell in result { cell.area.has_spans(cell.column.span, cell.row.span) }
  claim every cell in result { cell.whole.has_spans(cell.column.whole, cell.row.whole) }
  claim every cell in result { @rows.has(cell.row) and @columns.has(cell.column) }

  var cells = List<BodyCell>()
  for i, row in @rows {
    // Each row so far has been crossed with every column.
    invariant every x: Int, y: Int {
      cells.count(cell => cell.area.covers(x, y))
        == @rows[..i].count(each => each.span.has(y)) * @columns.count(each => each.span.has(x))
    }

    spec earlier = cells
    for j, column in @columns {
      invariant every x: Int, y: Int {
        cells.count(cell => cell.area.covers(x, y))
          == earlier.count(cell => cell.area.covers(x, y))
            + if row.span.has(y) { @columns[..j].count(each => each.span.has(x)) } else { 0 }
      }

      area = Rect.of(column.span, row.span)
      cells.push(BodyCell { area, whole: Rect.of(column.whole, row.whole), row, column })
    }
  }

  cells
}
