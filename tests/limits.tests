// Examples of header limits, label limits and other forms.
import crosstab { Heading, HeadingCell, Label, Slot, Subtotal, Tree, lay_out }
import ./pixel_tables { label }
import ./random_tables { whole_window }

fn leaves(labels: [Label]) -> List<Heading> { labels.map(each => Heading { label: each }) }

fn group(parent: Label, children: [Label]) -> Heading {
  Heading { label: parent, children: leaves(children) }
}

// A whole table, and the header that's being tested.
data Table { size: (Int, Int), cells: List<HeadingCell>, slots: List<Slot> }

fn as_rows(tree: Tree) -> Table {
  layout = lay_out(tree, Tree { headings: leaves([label("column", 5, 1)]), cell_size: 5 })
  view = layout.view(whole_window(layout))
  Table { size: (layout.width(), layout.height()), cells: view.row_headings, slots: view.rows }
}

fn as_columns(tree: Tree) -> Table {
  layout = lay_out(Tree { headings: leaves([label("row", 1, 1)]), cell_size: 1000 }, tree)
  view = layout.view(whole_window(layout))
  Table {
    size: (layout.width(), layout.height()),
    cells: view.column_headings,
    slots: view.columns,
  }
}

// Describes each label's text and area.
fn Table.labels(self) -> List<Text> {
  @cells.map(cell => {
    var text = "{cell.text} {cell.label_area.width}x{cell.label_area.height}"
    if cell.form > 0 { text += " form {cell.form}" }
    if cell.is_sideways { text += " sideways" }
    if cell.is_cut { text += " cut" }
    text
  })
}

fn Table.cell_widths(self) -> List<Int> { @cells.map(cell => cell.whole.width) }

fn Table.slot_sizes(self) -> List<Int> { @slots.map(slot => slot.whole.size()) }

test "a label takes its first form within the label limit, or else is cut" {
  headings = leaves([
    label("a", 30, 1, [(16, 2), (10, 3), (3, 1)]),
    label("b", 25, 1, [(13, 2)]),
    label("c", 12, 1, [(3, 1)]),
  ])

  shown = as_columns(Tree { headings, cell_size: 6, label_limit: 12 })
  expect shown.labels() == ["a2 10x3 form 2", "b1 12x2 form 1 cut", "c 12x1"]
  expect shown.slot_sizes() == [10, 12, 12] and shown.size == (35, 1003)
  expect shown.slots.map(slot => slot.path.texts.join("/")) == ["a", "b", "c"]
}

test "subtotals and totals have other forms too" {
  var parent = group(label("P", 1, 1), [label("a", 9, 1)])
  parent.subtotal = Subtotal { label: label("sum", 9, 1, [(4, 2)]) }
  total = Subtotal { label: label("all", 9, 1, [(5, 2), (3, 3)]) }
  shown = as_rows(Tree { headings: [parent], cell_size: 1, total, label_limit: 4 })
  expect shown.labels() == ["P 1x1", "a 4x1 cut", "sum1 4x2 form 1", "all2 3x3 form 2"]
}

test "turning goes by a label's size within the label limit" {
  headings = leaves([label("a", 40, 1), label("b", 40, 1, [(7, 2)]), label("c", 40, 1, [(4, 1)])])
  shown = as_columns(Tree { headings, cell_size: 2, label_limit: 8, turn_up_to: 8 })
  expect shown.labels() == ["a 1x8 sideways cut", "b1 2x7 form 1 sideways", "c1 4x1 form 1"]
}

test "a column label turns only if it's then within the header limit" {
  headings = leaves([label("a", 8, 1), label("b", 9, 1), label("c", 40, 1)])
  free = as_columns(Tree { headings, cell_size: 2 })
  expect free.labels() == ["a 1x8 sideways", "b 1x9 sideways", "c 1x40 sideways"]
  expect free.size == (7, 1040)

  nine = as_columns(Tree { headings, cell_size: 2, header_limit: 9 })
  expect nine.labels() == ["a 1x8 sideways", "b 1x9 sideways", "c 40x1"]
  expect nine.slot_sizes() == [2, 2, 40] and nine.size == (45, 1009)

  eight = as_columns(Tree { headings, cell_size: 2, header_limit: 8 })
  expect eight.labels() == ["a 1x8 sideways", "b 9x1", "c 40x1"] and eight.size == (52, 1008)
}

test "levels don't turn together if that would pass the header limit" {
  headings = [group(label("P", 9, 1), [label("a", 6, 1), label("b", 6, 1)])]
  both = as_columns(Tree { headings, cell_size: 2, header_limit: 15 })
  expect both.labels() == ["P 1x9 sideways", "a 1x6 sideways", "b 1x6 sideways"]
  expect both.size == (5, 1015)

  one = as_columns(Tree { headings, cell_size: 2, header_limit: 14 })
  expect one.labels() == ["P 9x1", "a 1x6 sideways", "b 1x6 sideways"]
  expect one.slot_sizes() == [4, 5] and one.size == (10, 1007)
}

test "a stretched column label may turn in the room of all the levels that it covers" {
  headings = [group(label("P", 1, 3), [label("a", 9, 1)]), Heading { label: label("b", 9, 1) }]
  shown = as_columns(Tree { headings, cell_size: 2, header_limit: 9 })
  expect shown.labels() == ["P 1x3", "a 9x1", "b 1x9 sideways"]
}

test "a squeezed row header has its labels wrap, or else cuts them" {
  children = [label("a", 20, 1, [(11, 2), (4, 1)]), label("b", 14, 1)]
  parent = group(label("P", 30, 1, [(16, 2), (10, 5)]), children)
  var tree = Tree { headings: [parent], cell_size: 1, header_limit: 21 }
  open = as_rows(tree)
  expect open.labels() == ["P2 10x5 form 2", "a1 11x2 form 1", "b 11x1 cut"]
  expect open.cell_widths() == [10, 11, 11]
  expect open.slot_sizes() == [3, 2] and open.size == (26, 6)
  expect open.slots[0].path.texts == ["P", "a"]

  expect tree.toggle([0])
  collapsed = as_rows(tree)
  expect collapsed.labels() == ["P1 16x2 form 1"]
  expect collapsed.cell_widths() == [21] and collapsed.size == (26, 3)
}

test "what a stretched heading added goes first, and then the thickest level gives way" {
  tree = Tree {
    headings: [group(label("P", 10, 1), [label("a", 4, 1)])],
    cell_size: 1,
    total: Subtotal { label: label("total", 40, 1) },
  }

  sixteen = as_rows(Tree { ..tree, header_limit: 16 })
  expect sixteen.labels() == ["P 10x1", "a 4x1", "total 16x1 cut"]
  expect sixteen.cell_widths() == [10, 6, 16]

  twelve = as_rows(Tree { ..tree, header_limit: 12 })
  expect twelve.labels() == ["P 8x1 cut", "a 4x1", "total 12x1 cut"]
  expect twelve.cell_widths() == [8, 4, 12]

  one = as_rows(Tree { ..tree, header_limit: 1 })
  expect one.labels() == ["a 1x1 cut", "total 1x1 cut"]
  expect one.cell_widths() == [1, 1] and one.slots[0].path.texts == ["P", "a"]
}

test "a sideways label keeps its form in a squeeze, and is cut if it must be" {
  headings = [group(label("P", 12, 2, [(5, 4)]), [label("a", 20, 1), label("b", 4, 1)])]
  ten = as_rows(Tree { headings, cell_size: 6, header_limit: 10 })
  expect ten.labels() == ["P 2x12 sideways", "a 8x1 cut", "b 4x1"]
  expect ten.cell_widths() == [2, 8, 8] and ten.size == (15, 13)

  three = as_rows(Tree { headings, cell_size: 6, header_limit: 3 })
  expect three.labels() == ["P 1x12 sideways cut", "a 2x1 cut", "b 2x1 cut"]
  expect three.cell_widths() == [1, 2, 2]
}

test "the widest labels are squeezed at once" {
  headings = [group(label("P", 0xffff_ffff, 1), [label("a", 0xffff_ffff, 1)])]
  shown = as_rows(Tree { headings, cell_size: 1, header_limit: 7 })
  expect shown.labels() == ["P 3x1 cut", "a 4x1 cut"]
  expect shown.cell_widths() == [3, 4] and shown.size == (12, 2)

  // The greatest limit is still a limit.
  expect as_rows(Tree { headings, cell_size: 1, header_limit: 0xffff_ffff }).cell_widths()
    == [0x7fff_ffff, 0x8000_0000]
}

test "a squeezed column header takes lower forms, which can widen its columns" {
  headings = [group(label("P", 4, 3, [(12, 1)]), [label("a", 3, 2), label("b", 5, 3)])]
  shown = as_columns(Tree { headings, cell_size: 2, header_limit: 3 })
  expect shown.labels() == ["P1 12x1 form 1", "a 3x2", "b 5x2 cut"]
  expect shown.cells.map(cell => cell.whole.height) == [1, 2, 2]
  expect shown.slot_sizes() == [5, 7] and shown.size == (13, 1003)
}

test "a form has to fit both limits, or else the one that loses least is cut to both" {
  headings = leaves([
    label("a", 4, 3, [(12, 1), (5, 2)]),
    label("b", 4, 3, [(12, 1), (7, 3)]),
    label("c", 4, 5, [(20, 1), (7, 3)]),
  ])

  shown = as_columns(Tree { headings, cell_size: 2, header_limit: 2, label_limit: 6 })
  expect shown.labels() == ["a2 5x2 form 2", "b 4x2 cut", "c2 6x2 form 2 cut"]
}

test "what turning the columns saves is judged before the rows are squeezed" {
  // Beside a row header that's 1 wide, turning would take the table from 9 by 11 to 2 by 18.
  rows = Tree { headings: leaves([label("row", 99, 1)]), cell_size: 10, header_limit: 1 }
  layout = lay_out(rows, Tree { headings: leaves([label("a", 8, 1)]), cell_size: 1 })
  expect (layout.width(), layout.height()) == (9, 11)
}

test "a label that stayed upright in a stretched heading's room counts as its level's own" {
  tree = Tree {
    headings: [group(label("P", 9, 9), [label("a", 5, 1), label("b", 30, 1)])],
    cell_size: 30,
    total: Subtotal { label: label("total", 20, 1), cell_size: 1 },
    header_limit: 12,
  }

  expect as_rows(tree).labels() == ["P 7x9 cut", "a 5x1", "b 1x30 sideways", "total 12x1 cut"]
}
