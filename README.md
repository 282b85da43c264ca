# crosstab
Lays out the nested row and column headings of a cross-table, such as sales by region and city against year and quarter. You measure the labels and do the drawing. The package works out where everything goes, in whole pixels, terminal cells or any other unit.

```
               | 2025      |            2026
               |-----------+------------------
               | Q4  | Sum | Q1  | Q2  | Q3  |
---------------+-----+-----+-----+-----+-----+
 North | York  |  20 |  69 |  27 |  34 |  10 |
       |-------+-----+-----+-----+-----+-----+
       | Sum   |  46 | 131 |  60 |  43 |  26 |
-------+-------+-----+-----+-----+-----+-----+
```
That's part of a scrolled window from [the demo](demo/main.stet), where "2025" and "North" have moved to stay in sight. Build the demo with `stet build demo/main.stet -o tmp/demo`, and run `tmp/demo`.

## Using it
Add the package with `stet add DIR local/crosstab`, where DIR is this folder.

```stet
import local/crosstab { Heading, Label, Subtotal, Tree, Window }

// Measure with your own font, and include any padding.
fn label(text: Str) -> Label { Label { text, width: 8 * text.size, height: 16 } }

fn group(text: Str, children: [Str]) -> Heading {
  Heading {
    label: label(text),
    children: children.map(child => Heading { label: label(child) }),
    subtotal: Subtotal { label: label("Sum") },
  }
}

fn main() {
  rows = Tree { headings: [group("North", ["Leeds", "York"])], cell_size: 20 }
  columns = Tree { headings: [group("2026", ["Q1", "Q2"])], cell_size: 60, align_x: :center }
  layout = crosstab.lay_out(rows, columns)

  view = layout.view(Window { width: 200, height: 60, scroll_x: 50 })
  for cell in view.row_headings + view.column_headings {
    Console.print("{cell.text}: clip to {cell.area}, and draw in {cell.label_area}")
  }

  for cell in view.body() {
    Console.print("{cell.row.path.texts} by {cell.column.path.texts}: {cell.area}")
  }
}
```
Call `lay_out` when the headings change, and `view` on every scroll. A million rows take about a second to lay out, and a full-screen view of them takes about 0.1 ms.

| You pass | With |
|-|-|
| `Tree` | `headings`, and `cell_size`, which is the least width of a column or height of a row. Optionally a grand `total`, `align_x` and `align_y` (`:start`, `:center` or `:end`), and `turn_up_to`, the widest label that may turn sideways. |
| `Heading` | A `label`. Optionally `children`, `is_collapsed`, a `subtotal`, and a `cell_size` of its own. |
| `Subtotal` | A `label`. Optionally a `side` (`:before` or `:after`), and a `cell_size` of its own. |
| `Window` | `width` and `height`, which include the headers. Optionally `scroll_x` and `scroll_y`. The end is reached at `layout.width() - window.width`, and likewise for the height. |

| You get | With |
|-|-|
| `Layout` | `view(window)`, `width()`, `height()`, `header_width()`, `header_height()`, `row_count()` and `column_count()`. |
| `View` | The `corner`, the `row_headings` and `column_headings`, the visible `rows` and `columns`, and `body()`. Positions are measured from the window's top left. |
| `HeadingCell` | Its visible `area`, its `whole` area, `label_area`, `is_sideways`, `text` and `path`. |
| `Slot` | A row's or a column's `index`, visible `span`, `whole` span and `path`. |
| `BodyCell` | Its visible `area`, its `whole` area, and its `row` and `column` slots. |
| `HeadingPath` | The `positions` and `texts` of the headings that lead there, and a `kind`: `:leaf`, `:open`, `:collapsed` or `:subtotal`. A subtotal has its group's positions and texts, and the grand total has none. |

To collapse or open a group on a click, find the cell where `cell.area.has(x, y)`. If its kind is `:open` or `:collapsed`, call `tree.toggle(cell.path.positions)` and lay the table out again.

A narrow heading turns sideways if that reduces the table's area. In a table with many rows that nearly always pays, however tall the header gets, so set `turn_up_to` to what your window can spare, or to 0 to turn nothing. [NOTES.md](NOTES.md) has the details.

## What's proved
These hold for every pair of trees and every window, in each call that returns.
- Each point of a header that the window shows is in exactly one heading cell, and no heading cell reaches outside its header.
- Each point of the body that the window shows is in exactly one row, one column and one body cell, and that cell is where its row and its column cross.
- In the layout, a parent's children and subtotal follow each other from its start to its end, without a gap or an overlap, and no row or column is smaller than its cell size.
- A label is inside its whole cell, and inside the visible part whenever it fits there.
- A label is sideways only if its cell is too narrow for it upright, and a table with any sideways label has a smaller area than it would with none.

## What's only tested
- Reading the trees: which headings and subtotals are visible, and their order, labels, cell sizes, paths and indexes. Random tables are compared with a plain walk over their trees.
- That a view's cells are those of the layout, shifted by the scroll position. Random windows are compared with the whole table, point by point.
- That an axis is no longer than it needs to be, how spare room is shared, alignment, which headings are worth turning, and `toggle`.
- That every call ends, and that none panics. Indexes and sums are checked as the code runs. The tests include the largest labels and windows, a million rows, and a tree 3,000 levels deep.
