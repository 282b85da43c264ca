// Lays out and scrolls a table with a million rows, and ones that are thousands and millions of
// levels deep. It prints how long each took.
import crosstab { Heading, Label, Subtotal, Tree, Window }

fn label(text: Str) -> Label { Label { text, width: 8 * text.size, height: 16 } }

// Each group has `count` children and a subtotal.
fn headings(count: Size, depth: Int) -> List<Heading> {
  // allow(may-not-terminate): depth counts down to 1.
  List.filled_by(count, position => {
    name = label("Heading {position}")
    if depth <= 1 { return Heading { label: name } }
    Heading {
      label: name,
      children: headings(count, depth - 1),
      subtotal: Subtotal { label: label("Sum") },
    }
  })
}

fn check(holds: Bool, what: Str) {
  if not holds { panic("wrong {what}") }
}

fn million_rows() {
  rows = Tree { headings: headings(100, 3), cell_size: 20 }
  columns = Tree { headings: headings(100, 2), cell_size: 30 }
  start = Clock.monotonic()
  layout = crosstab.lay_out(rows, columns)
  laid_out = Clock.monotonic()
  check(layout.row_count() == 1_010_100 and layout.column_count() == 10_100, "counts")

  var cell_count = 0
  for step in 0..1000 {
    view = layout.view(Window {
      width: 1920,
      height: 1080,
      scroll_x: step * 293,
      scroll_y: step * 20_011,
    })

    check(view.rows[0].index == step * 20_011 / 20, "first row")
    check(view.columns[0].index == step * 293 / 30, "first column")
    body = view.body()
    covered = body.sum(cell => cell.area.width * cell.area.height)
    check(covered == (1920 - view.corner.width) * (1080 - view.corner.height), "body area")
    cell_count += body.size
  }

  each_view = (Clock.monotonic() - laid_out) / 1000
  Console.print(
    "A million rows: {laid_out - start}, then {each_view} a window of {cell_count / 1000} cells"
  )
}

fn deep_rows() {
  depth = 3000
  var top = Heading { label: label("Leaf") }
  for _ in 1..depth {
    top = Heading {
      label: label("Group"),
      children: [top],
      subtotal: Subtotal { label: label("Sum") },
    }
  }

  start = Clock.monotonic()
  layout = crosstab.lay_out(
    Tree { headings: [top], cell_size: 20 },
    Tree { headings: headings(3, 1), cell_size: 90 },
  )
  view = layout.view(Window { width: layout.width(), height: 1080 })
  check(layout.row_count() == depth and view.rows[0].path.positions.size == depth, "depth")
  Console.print("{depth} levels: {Clock.monotonic() - start}")
}

// This is deeper than any stack would hold, if a call were made for each level.
fn deepest_rows() {
  depth = 2_000_000
  var rows = Tree { headings: [Heading { label: label("Leaf") }], cell_size: 20, turn_up_to: 0 }
  for _ in 1..depth {
    children = replace(edit rows.headings, [])
    rows.headings.push(Heading { label: label("Group"), children })
  }

  start = Clock.monotonic()
  check(rows.toggle(List.filled(depth - 1, 0)), "toggle")
  layout = crosstab.lay_out(rows, Tree { headings: headings(3, 1), cell_size: 90 })
  path = layout.view(Window { width: 1920, height: 1080 }).rows[0].path
  check(path.kind is :collapsed and path.positions.size == depth - 1, "path")
  Console.print("{depth} levels: {Clock.monotonic() - start}")
}

fn main() {
  million_rows()
  deep_rows()
  deepest_rows()
}
