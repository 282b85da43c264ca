// Lays out and scrolls a table with a million rows, with and without limits and pinned totals, and
// ones that are thousands and millions of levels deep. It prints how long each took.
import crosstab { Form, Heading, Label, Limit, Span, Subtotal, Tree, Window }

fn label(text: Str) -> Label { Label { text, width: 8 * text.size, height: 16 } }

// Each group has `count` children and a subtotal.
fn headings(count: Size, depth: Int) -> List<Heading> {
  // allow(may-not-terminate): depth counts down to 1.
  List.filled_by(count, position => {
    var name = label("Heading {position}")
    name.other_forms = [
      Form { text: "Heading\n{position}", width: 56, height: 32 },
      Form { text: "#{position}", width: 24, height: 16 },
    ]

    if depth <= 1 { return Heading { label: name } }
    Heading {
      label: name,
      children: headings(count, depth - 1),
      subtotal: Subtotal { label: label("Sum") },
    }
  })
}

fn check(holds: Bool, what: Str) {
  if not holds { panic("wrong {what}") }
}

fn million_rows(title: Str, header_limit: Limit? = none, label_limit: Limit? = none) {
  rows = Tree { headings: headings(100, 3), cell_size: 20, header_limit, label_limit }
  columns = Tree { headings: headings(100, 2), cell_size: 30, header_limit }
  start = Clock.monotonic()
  layout = crosstab.lay_out(rows, columns)
  laid_out = Clock.monotonic()
  check(layout.row_count() == 1_010_100 and layout.column_count() == 10_100, "counts")

  var cell_count = 0
  for step in 0..1000 {
    view = layout.view(Window {
      width: 1920,
      height: 1080,
      scroll_x: step * 293,
      scroll_y: step * 20_011,
    })

    check(view.rows[0].index == step * 20_011 / 20, "first row")
    check(view.columns[0].index == step * 293 / 30, "first column")
    leaf_form = if header_limit is none { 0 } else { 2 }
    check(
      view.row_headings.all(cell => cell.path.kind is not :leaf or cell.form == leaf_form),
      "forms",
    )
    body = view.body()
    covered = body.sum(cell => cell.area.width * cell.area.height)
    check(covered == (1920 - view.corner.width) * (1080 - view.corner.height), "body area")
    cell_count += body.size
  }

  each_view = (Clock.monotonic() - laid_out) / 1000
  Console.print(
    "{title}: {laid_out - start}, then {each_view} a window of {cell_count / 1000} cells"
  )

  // A value is freed after its last use, so this comes last to keep that out of the views' time.
  check(layout.header_width() == (header_limit else 112), "header width")
}

fn million_rows_pinned() {
  var rows = Tree { headings: headings(100, 3), cell_size: 20, is_total_pinned: true }
  rows.total = Subtotal { label: label("Total") }
  var columns = Tree { headings: headings(100, 2), cell_size: 30, is_total_pinned: true }
  columns.total = Subtotal { label: label("Total"), side: :before, cell_size: 60 }
  layout = crosstab.lay_out(rows, columns)

  start = Clock.monotonic()
  for step in 0..1000 {
    view = layout.view(Window {
      width: 1920,
      height: 1080,
      scroll_x: step * 293,
      scroll_y: step * 20_011,
    })

    check(view.rows[0].index == step * 20_011 / 20, "first row")
    check(view.columns[1].index == 1 + step * 293 / 30, "first scrolled column")
    (row, column) = (view.rows[view.rows.size - 1], view.columns[0])
    check(row.index == 1_010_100 and row.span == Span { start: 1060, end: 1080 }, "total row")
    check(column.index == 0 and column.span.size() == 60, "total column")
    covered = view.body().sum(cell => cell.area.width * cell.area.height)
    check(covered == (1920 - view.corner.width) * (1080 - view.corner.height), "body area")
  }

  Console.print("With pinned totals: {(Clock.monotonic() - start) / 1000} a window")
  check(layout.row_count() == 1_010_101 and layout.column_count() == 10_101, "counts")
}

// The labels are about as wide as they can be. The total leaves turning no area to save, and only
// the turned groups and the leaves' short forms fit the limit.
fn million_rows_with_widest_labels() {
  most = 0xffff_ffff
  other_forms = [Form { text: "Short", width: most - 80, height: 16 }]
  leaf = Heading { label: Label { text: "Leaf", width: most - 50, height: 16, other_forms } }
  group = Heading { label: label("Group"), children: List.filled(1000, leaf) }
  total = Subtotal { label: Label { text: "Total", width: most, height: 16 } }
  rows = Tree { headings: List.filled(1000, group), cell_size: 20, total, header_limit: most - 60 }

  start = Clock.monotonic()
  layout = crosstab.lay_out(rows, Tree { headings: headings(3, 1), cell_size: 90 })
  Console.print("The widest labels: {Clock.monotonic() - start}")
  cells = layout.view(Window { width: layout.width(), height: 1080 }).row_headings
  check(cells[0].is_sideways and cells[1].form == 1, "forms")
  check(not cells.any(cell => cell.is_cut), "cutting")
}

fn deep_rows() {
  depth = 3000
  var top = Heading { label: label("Leaf") }
  for _ in 1..depth {
    top = Heading {
      label: label("Group"),
      children: [top],
      subtotal: Subtotal { label: label("Sum") },
    }
  }

  start = Clock.monotonic()
  layout = crosstab.lay_out(
    Tree { headings: [top], cell_size: 20 },
    Tree { headings: headings(3, 1), cell_size: 90 },
  )
  view = layout.view(Window { width: layout.width(), height: 1080 })
  check(layout.row_count() == depth and view.rows[0].path.positions.size == depth, "depth")
  Console.print("{depth} levels: {Clock.monotonic() - start}")
}

// This is deeper than any stack would hold, if a call were made for each level.
fn deepest_rows() {
  depth = 2_000_000
  var rows = Tree { headings: [Heading { label: label("Leaf") }], cell_size: 20, turn_up_to: 0 }
  for _ in 1..depth {
    children = replace(edit rows.headings, [])
    rows.headings.push(Heading { label: label("Group"), children })
  }

  start = Clock.monotonic()
  check(rows.toggle(List.filled(depth - 1, 0)), "toggle")
  layout = crosstab.lay_out(rows, Tree { headings: headings(3, 1), cell_size: 90 })
  path = layout.view(Window { width: 1920, height: 1080 }).rows[0].path
  check(path.kind is :collapsed and path.positions.size == depth - 1, "path")
  viewed = Clock.monotonic()
  Console.print("{depth} levels: {viewed - start}")

  rows.header_limit = 300
  squeezed = crosstab.lay_out(rows, Tree { headings: headings(3, 1), cell_size: 90 })
  check(squeezed.header_width() == 300, "squeezed header")
  Console.print("{depth} levels, squeezed: {Clock.monotonic() - viewed}")
}

fn main() {
  million_rows("A million rows")

  // That squeezes the row header, and is just enough for every column label to turn.
  million_rows("Within limits", header_limit: 96, label_limit: 75)
  million_rows_pinned()
  million_rows_with_widest_labels()
  deep_rows()
  deepest_rows()
}
