# crosstab
This package lays out the nested row and column headings of a cross-table, such as sales by region and city against year and quarter. You measure the labels and do the drawing. The package works out where everything goes, in whole pixels, terminal cells or any other unit.

```
               | 2025      |            2026
               |-----------+------------------
               | Q4  | Sum | Q1  | Q2  | Q3  |
---------------+-----+-----+-----+-----+-----+
 North | York  |  20 |  69 |  27 |  34 |  10 |
       |-------+-----+-----+-----+-----+-----+
       | Sum   |  46 | 131 |  60 |  43 |  26 |
-------+-------+-----+-----+-----+-----+-----+
```
That's part of a scrolled window from [the demo](demo/main.stet), where "2025" and "North" have moved to stay in sight. Build the demo with `stet build demo/main.stet -o tmp/demo`, and run `tmp/demo`.

## Laying out a table
In your own project, add the package with `stet add DIR local/crosstab`, where DIR is this folder. That warns of a panic, a guard and two loops, which [won't affect an ordinary table](#the-warning-from-stet-add). Then put this in src/main.stet, and run it with `stet run`.

```stet
import local/crosstab { Heading, Label, Rect, Subtotal, Tree, Window }

// Measure with your own font, and include any padding.
fn label(text: Str) -> Label { Label { text, width: 8 * text.size, height: 16 } }

fn group(text: Str, children: [Str]) -> Heading {
  Heading {
    label: label(text),
    children: children.map(child => Heading { label: label(child) }),
    subtotal: Subtotal { label: label("Sum") },
  }
}

fn show(area: Rect) -> Text { "{area.width}x{area.height} at {area.x},{area.y}" }

fn main() {
  rows = Tree { headings: [group("North", ["Leeds", "York"])], cell_size: 20, turn_up_to: 0 }
  columns = Tree { headings: [group("2026", ["Q1", "Q2"])], cell_size: 60, align_x: :center }
  layout = crosstab.lay_out(rows, columns)

  view = layout.view(Window { width: 170, height: 72, scroll_x: 30 })
  for cell in view.row_headings + view.column_headings {
    Console.print("{cell.text}: clip to {show(cell.area)}, and draw in {show(cell.label_area)}")
  }

  for cell in view.body() {
    (row, column) = (cell.row.path.texts.join("/"), cell.column.path.texts.join("/"))
    Console.print("{row} by {column}: {show(cell.area)}")
  }
}
```
It prints the heading cells that the window shows, and then the body cells:

```
North: clip to 40x40 at 0,32, and draw in 40x16 at 0,32
Leeds: clip to 40x20 at 40,32, and draw in 40x16 at 40,32
York: clip to 40x20 at 40,52, and draw in 32x16 at 40,52
2026: clip to 90x16 at 80,0, and draw in 32x16 at 124,0
Q1: clip to 30x16 at 80,16, and draw in 16x16 at 80,16
Q2: clip to 60x16 at 110,16, and draw in 16x16 at 132,16
North/Leeds by 2026/Q1: 30x20 at 80,32
North/Leeds by 2026/Q2: 60x20 at 110,32
North/York by 2026/Q1: 30x20 at 80,52
North/York by 2026/Q2: 60x20 at 110,52
```

Call `lay_out` when the headings change, and `view` on every scroll. A million rows take under a second to lay out, and a full-screen view of them takes under 0.1 ms, with or without limits or pinning.

To collapse or open a group on a click, find the cell where `cell.area.has(x, y)`. If its kind is `:open` or `:collapsed`, call `tree.toggle(cell.path.positions)`, lay the table out again, and [bring the scroll position back within range](#scrolling).

### What you pass
- A `Tree` has `headings` and a `cell_size`, which is the least width of a column or height of a row. It may also have a grand `total`, `is_total_pinned`, `align_x` and `align_y` (`:start`, `:center` or `:end`), a `header_limit`, a `label_limit`, and `turn_up_to`, which is the widest label that may turn sideways.
- A `Heading` has a `label`. It may also have `children`, `is_collapsed`, a `subtotal`, and a `cell_size` of its own.
- A `Subtotal` has a `label`. It may also have a `side` (`:before` or `:after`), and a `cell_size` of its own.
- A `Label` has a `text`, a `width` and a `height`. It may also have `other_forms`, best first. Each is a `Form` with its own `text`, `width` and `height`.
- A `Window` has a `width` and a `height`, and may have a `scroll_x` and a `scroll_y`. Its size includes the headers, which stay at the top and the left as the body scrolls.

### What you get
- A `Layout` has the methods `view(window)`, `width()`, `height()`, `header_width()`, `header_height()`, `row_count()` and `column_count()`.
- A `View` has the `corner`, the `row_headings` and `column_headings`, the visible `rows` and `columns`, and `body()`. Its positions are measured from the window's top left.
- A `HeadingCell` has its visible `area`, its `whole` area, its `label_area`, `is_sideways` and its `path`. It also has the number of the chosen `form`, that form's `text`, and `is_cut`.
- A `Slot` is a row or a column. It has an `index`, its visible `span`, its `whole` span and its `path`.
- A `BodyCell` has its visible `area`, its `whole` area, and its `row` and `column` slots.
- A `HeadingPath` has the `positions` and `texts` of the headings that lead there, and a `kind`, which is `:leaf`, `:open`, `:collapsed` or `:subtotal`. A subtotal has its group's positions and texts, and the grand total has none.

## Sideways headings
A level's narrow headings turn sideways together, if that reduces the table's area. One very long label can spoil that for its level, unless `turn_up_to` or a limit rules it out. Set `turn_up_to` to 0 to turn nothing, as the example does for its rows. [NOTES.md](NOTES.md) says which headings are narrow, and how the choice is made.

In a table with many rows, turning the columns nearly always pays, however tall their header gets. So set the columns' `header_limit` to what your window can spare, and give them a `label_limit` too. The header limit alone keeps a long label upright and whole, so one that's 400 wide makes its column 400 wide. It's the label limit that has it take a shorter form, or cuts it.

## Scrolling
A window may be scrolled past either end, which leaves that part of it blank. The end is reached where `scroll_y` is `max(layout.height() - window.height, 0)`, and likewise for `scroll_x`. A new layout can make the table smaller, so bring the scroll position back within range after each one, and when the window is resized.

```stet
import local/crosstab { Heading, Label, Layout, Tree, Window }

fn end_of_scrolling(layout: Layout, window: Window) -> (Int, Int) {
  (max(layout.width() - window.width, 0), max(layout.height() - window.height, 0))
}

fn after_new_layout(layout: Layout, window: Window) -> Window {
  (end_x, end_y) = end_of_scrolling(layout, window)
  (scroll_x, scroll_y) = (window.scroll_x.clamp(0, end_x), window.scroll_y.clamp(0, end_y))
  Window { ..window, scroll_x, scroll_y }
}

fn label(text: Str) -> Label { Label { text, width: 8 * text.size, height: 16 } }

fn main() {
  stores = List.filled(100, Heading { label: label("Store") })
  groups = ["North", "South"].map(name => Heading { label: label(name), children: stores })
  var rows = Tree { headings: groups, cell_size: 20 }
  columns = Tree { headings: [Heading { label: label("Sales") }], cell_size: 60 }
  var window = Window { width: 360, height: 400, scroll_y: 3000 }

  // This collapses South.
  _ = rows.toggle([1])
  layout = crosstab.lay_out(rows, columns)
  window = after_new_layout(layout, window)
  Console.print("The table is {layout.height()} high, and is scrolled to {window.scroll_y}.")
}
```
It prints:

```
The table is 2036 high, and is scrolled to 1636.
```

## Keeping headers within limits
Long names can make a header fill a small window. A tree's `header_limit` is the greatest width of the row header, or height of the column header. Its `label_limit` is the greatest width of any label, as it reads. Each runs from 1 to 2^32 - 1. Any label, even a subtotal's or a total's, can have other forms, wrapped or abbreviated, for when it doesn't fit. The label itself is form 0.

```stet
import local/crosstab { Form, Heading, Label, Tree, Window }

fn main() {
  hull = Label {
    text: "Kingston upon Hull",
    width: 144,
    height: 16,
    other_forms: [
      Form { text: "Kingston\nupon Hull", width: 72, height: 32 },
      Form { text: "Hull", width: 32, height: 16 },
    ],
  }

  grinders = Label { text: "Coffee grinders", width: 120, height: 16 }
  rows = Tree { headings: [Heading { label: hull }], cell_size: 20, header_limit: 100 }
  columns = Tree { headings: [Heading { label: grinders }], cell_size: 60, label_limit: 80 }

  view = crosstab.lay_out(rows, columns).view(Window { width: 200, height: 60 })
  for cell in view.row_headings + view.column_headings {
    ending = if cell.is_cut { ", with an ellipsis" } else { "" }
    Console.print("{cell.text}: draw form {cell.form}, {cell.label_area.width} wide{ending}")
  }
}
```
It prints:

```
Kingston
upon Hull: draw form 1, 72 wide
Coffee grinders: draw form 0, 80 wide, with an ellipsis
```
A label takes its first form that fits, or else the one that loses the least area by being cut to fit. A cut label keeps its whole `text`, so shorten that to its `label_area` as you draw, as the demo does:

```
                         | Kettles | Coffee... | Mugs |
-------------------------+---------+-----------+------+
 Yorkshire | Kingston    |       0 |         7 |    4 |
           | upon Hull   |         |           |      |
           |-------------+---------+-----------+------+
           | Sutton-u... |       3 |         0 |    7 |
-----------+-------------+---------+-----------+------+
```
Column headings only turn within the header limit. Row headings also turn where that saves no area, as beside a long total, if their levels then pass the limit by less. A header that's still over it is squeezed to exactly the limit, and a level that's left no room isn't shown.

A level's *need* is the least room in which each of its labels has a form that fits. No level is squeezed below its need while another has more than its own, so if the needs together are within the header limit, that limit cuts none of those labels. **Stretched headings don't count toward a need.** Those are the totals, subtotals, collapsed groups and leaves that cover several levels. The room that they added is the first to go, so one may be cut even where the levels could have been shared out to fit it.

Paths always have form 0's texts, and without limits the other forms are ignored. [NOTES.md](NOTES.md) has the finer rules.

## Pinning the total
Nothing is pinned by default. Set a tree's `is_total_pinned` to keep its grand total in sight, for the rows, the columns or both. A tree without a total ignores it, and a group's subtotal is never pinned.

```stet
import local/crosstab { Heading, Label, Subtotal, Tree, Window }

fn label(text: Str) -> Label { Label { text, width: 8 * text.size, height: 16 } }

fn main() {
  stores = List.filled_by(1600, i => Heading { label: label("Store {i}") })
  total = Subtotal { label: label("Total") }
  rows = Tree { headings: stores, cell_size: 20, total, is_total_pinned: true }
  columns = Tree { headings: [Heading { label: label("Sales") }], cell_size: 60 }

  view = crosstab.lay_out(rows, columns).view(Window { width: 200, height: 100, scroll_y: 500 })
  for row in view.rows { Console.print("Row {row.index}: {row.span.start} to {row.span.end}") }
}
```
It prints these rows, the last of which is the total:

```
Row 25: 16 to 36
Row 26: 36 to 56
Row 27: 56 to 76
Row 28: 76 to 80
Row 1600: 80 to 100
```
A total that comes after the rows is held against the window's bottom edge, and one that comes before them just beneath the column header, whenever its own place would pass that edge. At any other time it's in its own place. Columns are alike, from left to right. Here's the demo's scrolled window, with the total pinned:

```
               | 2025      |            2026
               |-----------+------------------
               | Q4  | Sum | Q1  | Q2  | Q3  |
---------------+-----+-----+-----+-----+-----+
 North | York  |  20 |  69 |  27 |  34 |  10 |
       |-------+-----+-----+-----+-----+-----+
       | Sum   |  46 | 131 |  60 |  43 |  26 |
-------+-------+-----+-----+-----+-----+-----+
 South | Bath  |  14 |  76 |  21 |  28 |  35 |
       |-------+-----+-----+-----+-----+-----+
 Total         | 101 | 380 | 105 | 109 | 113 |
---------------+-----+-----+-----+-----+-----+
```
Draw and handle clicks as you would without it. The total's visible and whole areas say where it's now shown. The other rows keep their whole areas, and their visible ones stop at the total, so no two visible areas overlap.

A total is only pinned in a window where it takes at most half of the room beyond the header. In any other, it scrolls with the rest.

## What's proved
These hold for every pair of trees and every window, with any limits, pinned or not. What's said of rows goes for columns too. A *visible* heading is one that isn't inside a collapsed group, and subtotals and totals count as headings.

**Headings**
- Each point of a header that the window shows is in exactly one heading cell, and no cell's visible area reaches outside its header.
- Each visible heading has a place in the layout. An open group spans exactly its children and its subtotal, which are in order and in the next level. Any other heading stretches to the body.
- Each heading cell in a view is one of your visible headings. It has that heading's path, with form 0's texts, and the text of its chosen form.
- Unless it's a pinned total, a heading cell is in its heading's place, shifted by the scroll position. A place with no area gets no cell.

**Rows and body cells**
- There's a row for each visible leaf, collapsed group and subtotal. A row in a view has the path that your tree has at its index, and its whole span is at least its cell size.
- A heading cell is beside a row exactly if it's on that row's path. That goes for their visible areas, and for their whole ones unless a pinned total lies over them.
- The body runs from the headers to `width()` and `height()`. Each point of it that the window shows is in exactly one row, one column and one body cell, which is where those two cross.

**Labels**
- A `label_area` has the size of the chosen form, after any cutting and turning. It's inside its whole cell, and inside the visible part whenever it fits there.
- A label is where `align_x` and `align_y` put it, or as near as it can be without more of it being hidden.
- A label is sideways only if its cell is too narrow for it upright, and it's no wider than `turn_up_to`. Both go by its size after cutting.
- If any label is sideways, the table has a smaller area than it would with none, or else the same area, with just row labels turned and row levels that pass their header limit by less. That's judged before either header is squeezed to its limit.

**Limits**
- No header is thicker than its limit, and no label is wider than the label limit.
- A header that's over its limit after turning is squeezed to exactly that limit, with the same labels sideways. Any other header is left alone.
- A label takes its first form that's within the label limit. For an upright label in a squeezed header, the form also has to fit across its cell. If none does, it takes the one that loses the least area by being cut, the last on a tie.
- A label is cut only as far as the label limit or a squeezed cell calls for, and never while it's upright and one of its forms would fit. `is_cut` is true exactly if it's smaller than you measured its form.
- If the header limit could be shared among the levels so that all their labels fit, it cuts no label but a stretched heading's, or one that the label limit already cuts. That takes the turning as given.
- The window never changes a label's form or its cutting.

**Pinning**
- A total is pinned exactly if you ask for that and it takes at most half of the room beyond the header.
- A pinned total's heading and row move just far enough not to pass their edge of the body, and keep their size.
- Every other heading and row stays in its place in the layout, and loses from sight just what the total covers. Without a pinned total, everything just scrolls.
- A total that's pinned in a window is wholly in sight at every scroll position from the table's start to its end.
- If the window reaches past the header, each row is in sight at some scroll position in that range, whether or not a total is pinned.

**Calls**
- `toggle` changes just the group that you name. It returns false, with nothing changed, exactly if there's no group there.
- Every call ends, and none panics except as the next section says. `lay_out`, `view` and `body` can't run out of stack, however deep your tree is.

The claims are on `lay_out`, `lay_out_unsqueezed`, `Layout.view` and `View.body` in [crosstab.stet](crosstab.stet), and on `Tree.toggle`. They compare the code with [entries.stet](entries.stet), which says which headings are visible, in what order, and with what paths.

## What's only tested
Random tables and windows are compared, field by field, with [a slow, plain layout](tests/plain_layout.tests). That and the examples test the following, which isn't proved.
- Rows, columns and headers are no larger than they have to be, and a long parent's spare room is shared as NOTES.md says.
- Each level gives up the right amount in a squeeze. One step of that is proved in [shrinking.stet](shrinking.stet): the thickest of those above their needs give way first.
- The right headings turn. The proofs would allow a table in which none ever did.
- How far the row levels pass their limit, which breaks a tie in turning, is measured correctly.
- Turning changes no row's height in a table without limits.
- No sideways column heading makes the table taller without making it narrower.
- Asking for pinning leaves the layout itself as it was: its sizes and places, and each label's form, cutting and turning.
- The [scrolling example](#scrolling) leaves no blank that the table could fill.
- The cells and slots in a view's lists are in order, with each group before its children.

A script lays out and views a million rows, with and without limits and pinned totals and with the widest labels, and trees that are 3,000 and two million levels deep.

## Where the proofs stop
- The proofs take your numbers to be in range. One that isn't, such as a negative window size, or a cell size or a limit of 0, panics in your own code as you build the value.
- `lay_out` panics if a tree shows a billion headings or more. That's checked on every call, and no test is large enough to reach it.
- A call can still run out of memory.
- `toggle` calls itself for each position. That it doesn't run out of stack is only tested, in a native build.
- If you build a `Span`, a `Rect` or a `Slot` yourself, its sizes and edges have to fit in an Int. `Span.size`, `Rect.of`, `x_span`, `y_span` and `Slot` panic if they don't.

### The warning from `stet add`
It says that the package "has 1 call of `panic`, 1 unproved guard that could panic and 2 loops that may not terminate". None of them calls for any change to your code.
- The panic is the one for a billion headings.
- The guard is the check for room on the stack when `toggle` calls itself.
- The loops are in [searching.stet](searching.stet) and [lowering.stet](lowering.stet), and both are proved to end. To check that and the other claims in your own project, run `stet prove deps`.

## Very deep trees
`lay_out` goes over the whole tree for each level that has a narrow heading, so 10,000 such levels take several seconds, unless `turn_up_to` is 0. Each cell in a view has its own copy of its path, so a window that shows all 10,000 levels takes gigabytes. Outside a native build, `toggle` has run out of stack at 10,000 levels in JavaScript, and at 100,000 in Wasm.

## Working on the package
Run `stet test` as you work. A change has to pass `stet prove --thorough`, and then `stet test --thorough --scripts`. [NOTES.md](NOTES.md) has the rules that must always hold.

Start reading at [crosstab.stet](crosstab.stet), which has the public calls. They take the types in tree.stet, and return those in cells.stet and geometry.stet. The rows and the columns are each an `Axis`, from [axis.stet](axis.stet), which goes through these steps.
1. outline.stet lists the tree's visible headings, and fitting.stet fits each label to the label limit.
2. placement.stet gives each heading a cell. It uses spans.stet along the axis, and levels.stet across it.
3. turning.stet chooses which labels turn, and lowering.stet sets some of them upright again.
4. squeezing.stet brings the header within its limit, with the arithmetic in shrinking.stet.
5. viewing.stet builds what a window shows, which frame.stet describes for one axis. It uses pinning.stet to hold the total, searching.stet to find the headings in sight, and sticky.stet to keep their labels there.

The longer proofs are in proofs/. A module's own tests are beside it, and those of whole tables are in tests/, filed by subject. The ones whose names end in `_random` check rules on random tables, and plain_layout.tests is the slow model.
