// Examples of header limits, label limits and other forms.
import crosstab { Heading, Label, Limit, Subtotal, Tree, lay_out }
import ./example_tables { Table, alike, as_columns, as_rows, group, label, leaves }

// The examples in small units are laid out against one of these.
fn small_column() -> Tree {
  Tree { headings: leaves([label("column", 5, 1)]), cell_size: 5 }
}

fn tall_row() -> Tree {
  Tree { headings: leaves([label("row", 1, 1)]), cell_size: 1000 }
}

// The label limit.

test "a label takes its first form within the label limit, or else is cut" {
  headings = leaves([
    label("a", 30, 1, [(16, 2), (10, 3), (3, 1)]),
    label("b", 25, 1, [(13, 2)]),
    label("c", 12, 1, [(3, 1)]),
  ])

  shown = as_columns(Tree { headings, cell_size: 6, label_limit: 12 }, tall_row())
  expect shown.labels == ["a2 10x3 form 2 in 3", "b1 12x2 form 1 cut in 3", "c 12x1 in 3"]
  expect shown.slot_sizes() == [10, 12, 12] and shown.size == (35, 1003)
  expect shown.slots.map(slot => slot.path.texts.join("/")) == ["a", "b", "c"]
}

test "subtotals and totals have other forms too" {
  var parent = group(label("P", 1, 1), [label("a", 9, 1)])
  parent.subtotal = Subtotal { label: label("sum", 9, 1, [(4, 2)]) }
  total = Subtotal { label: label("all", 9, 1, [(5, 2), (3, 3)]) }
  shown = as_rows(Tree { headings: [parent], cell_size: 1, total, label_limit: 4 }, small_column())
  expect shown.labels
    == ["P 1x1 in 1", "a 4x1 cut in 4", "sum1 4x2 form 1 in 4", "all2 3x3 form 2 in 5"]
}

test "a label that the label limit has to cut takes the form that loses least, the last on a tie" {
  headings = leaves([label("a", 110, others: [(200, 16)]), label("b", 120, others: [(110, 32)])])
  expect as_columns(Tree { headings, cell_size: 100, label_limit: 100 }).labels
    == ["a 100x16 cut in 32", "b1 100x32 form 1 cut in 32"]
}

test "the largest areas are compared exactly" {
  most = 0xffff_ffff
  headings = leaves([label("a", most, most, [(most - 1, most), (most, most)])])
  expect as_rows(Tree { headings, cell_size: 1, label_limit: 1 }).labels
    == ["a1 1x{most} form 1 cut in 1"]
}

// Turning within limits.

test "turning goes by a label's size within the label limit" {
  headings = leaves([label("a", 40, 1), label("b", 40, 1, [(7, 2)]), label("c", 40, 1, [(4, 1)])])
  shown = as_columns(Tree { headings, cell_size: 2, label_limit: 8, turn_up_to: 8 }, tall_row())
  expect shown.labels
    == ["a 1x8 sideways cut in 8", "b1 2x7 form 1 sideways in 8", "c1 4x1 form 1 in 8"]
}

test "a column label turns only if it's then within the header limit" {
  headings = leaves([label("a", 8, 1), label("b", 9, 1), label("c", 40, 1)])
  free = as_columns(Tree { headings, cell_size: 2 }, tall_row())
  expect free.labels == ["a 1x8 sideways in 40", "b 1x9 sideways in 40", "c 1x40 sideways in 40"]
  expect free.size == (7, 1040)

  nine = as_columns(Tree { headings, cell_size: 2, header_limit: 9 }, tall_row())
  expect nine.labels == ["a 1x8 sideways in 9", "b 1x9 sideways in 9", "c 40x1 in 9"]
  expect nine.slot_sizes() == [2, 2, 40] and nine.size == (45, 1009)

  eight = as_columns(Tree { headings, cell_size: 2, header_limit: 8 }, tall_row())
  expect eight.labels == ["a 1x8 sideways in 8", "b 9x1 in 8", "c 40x1 in 8"]
  expect eight.size == (52, 1008)
}

test "levels don't turn together if that would pass the header limit" {
  headings = [group(label("P", 9, 1), [label("a", 6, 1), label("b", 6, 1)])]
  both = as_columns(Tree { headings, cell_size: 2, header_limit: 15 }, tall_row())
  expect both.labels == ["P 1x9 sideways in 9", "a 1x6 sideways in 6", "b 1x6 sideways in 6"]
  expect both.size == (5, 1015)

  one = as_columns(Tree { headings, cell_size: 2, header_limit: 14 }, tall_row())
  expect one.labels == ["P 9x1 in 1", "a 1x6 sideways in 6", "b 1x6 sideways in 6"]
  expect one.slot_sizes() == [4, 5] and one.size == (10, 1007)
}

test "a stretched column label may turn in the room of all the levels that it covers" {
  headings = [group(label("P", 1, 3), [label("a", 9, 1)]), Heading { label: label("b", 9, 1) }]
  shown = as_columns(Tree { headings, cell_size: 2, header_limit: 9 }, tall_row())
  expect shown.labels == ["P 1x3 in 3", "a 9x1 in 6", "b 1x9 sideways in 9"]
}

test "a column label that has no room to turn takes its short form only for a label limit" {
  headings = leaves([label("a", 400, others: [(56, 16)])])
  tree = Tree { headings, cell_size: 60, header_limit: 100 }
  wide = as_columns(tree)
  expect wide.labels == ["a 400x16 in 16"] and wide.slot_sizes() == [400]

  short = as_columns(Tree { ..tree, label_limit: 100 })
  expect short.labels == ["a1 56x16 form 1 in 16"] and short.slot_sizes() == [60]
}

test "a sideways row label can leave room for wrapped forms, which makes the rows taller" {
  children = List.filled(12, label("a", 144, others: [(72, 32), (32, 16)]))
  tree = Tree { headings: [group(label("P", 40), children)], cell_size: 20, header_limit: 100 }
  turned = as_rows(tree)
  expect turned.labels
    == ["P 16x40 sideways in 16"] + List<Text>.filled(12, "a1 72x32 form 1 in 84")
  expect turned.size == (160, 400)

  upright = as_rows(Tree { ..tree, turn_up_to: 0 })
  expect upright.labels == ["P 40x16 in 40"] + List<Text>.filled(12, "a2 32x16 form 2 in 60")
  expect upright.size == (160, 256)
}

test "what turning the columns saves is judged before the rows are squeezed" {
  // Beside a row header that's 1 wide, turning would take the table from 9 by 11 to 2 by 18.
  rows = Tree { headings: leaves([label("row", 99, 1)]), cell_size: 10, header_limit: 1 }
  layout = lay_out(rows, Tree { headings: leaves([label("a", 8, 1)]), cell_size: 1 })
  expect (layout.width(), layout.height()) == (9, 11)
}

fn tall_group(total: Label, header_limit: Limit) -> Table {
  headings = [group(label("P", 100), alike(12, 100))]
  as_rows(Tree { headings, cell_size: 20, total: Subtotal { label: total }, header_limit })
}

fn with_children(parent: Text, child: Text, total: Text) -> List<Text> {
  [parent] + List.filled(12, child) + [total]
}

test "a row group turns to meet the header limit, though a long total leaves it no area to save" {
  shown = tall_group(label("T", 200, others: [(40, 16)]), 120)
  expect shown.labels
    == with_children("P 16x100 sideways in 16", "a 100x16 in 104", "T1 40x16 form 1 in 120")
  expect shown.size == (180, 276)

  expect tall_group(label("T", 200), 120).labels
    == with_children("P 16x100 sideways in 16", "a 100x16 in 104", "T 120x16 cut in 120")
}

test "a row group stays upright if only the total passes the limit" {
  expect tall_group(label("T", 250), 200).labels
    == with_children("P 100x16 in 100", "a 100x16 in 100", "T 200x16 cut in 200")
}

test "the limit only breaks ties between the choices of levels that the search compares" {
  // Turning just the child would have fitted.
  total = Subtotal { label: label("T", 200), cell_size: 20 }
  headings = [group(label("P", 100), [label("a", 150)])]
  expect as_rows(Tree { headings, cell_size: 150, total, header_limit: 120 }).labels
    == ["P 16x100 sideways in 16", "a 104x16 cut in 104", "T 120x16 cut in 120"]
}

// Which level gives way in a squeeze.

test "what a stretched heading added goes first, and then the thickest level gives way" {
  tree = Tree {
    headings: [group(label("P", 10, 1), [label("a", 4, 1)])],
    cell_size: 1,
    total: Subtotal { label: label("total", 40, 1) },
  }

  sixteen = as_rows(Tree { ..tree, header_limit: 16 }, small_column())
  expect sixteen.labels == ["P 10x1 in 10", "a 4x1 in 6", "total 16x1 cut in 16"]

  twelve = as_rows(Tree { ..tree, header_limit: 12 }, small_column())
  expect twelve.labels == ["P 8x1 cut in 8", "a 4x1 in 4", "total 12x1 cut in 12"]

  one = as_rows(Tree { ..tree, header_limit: 1 }, small_column())
  expect one.labels == ["a 1x1 cut in 1", "total 1x1 cut in 1"]
  expect one.slots[0].path.texts == ["P", "a"]
}

test "a label that stayed upright in a stretched heading's room counts as its level's own" {
  tree = Tree {
    headings: [group(label("P", 9, 9), [label("a", 5, 1), label("b", 30, 1)])],
    cell_size: 30,
    total: Subtotal { label: label("total", 20, 1), cell_size: 1 },
    header_limit: 12,
  }

  expect as_rows(tree, small_column()).labels
    == ["P 7x9 cut in 7", "a 5x1 in 5", "b 1x30 sideways in 5", "total 12x1 cut in 12"]
}

test "a row level that has a short form gives way before one that would be cut" {
  headings = [group(label("P", 192, others: [(16, 16)]), [label("a", 144)])]
  tree = Tree { headings, cell_size: 20 }
  expect as_rows(Tree { ..tree, header_limit: 180 }).labels
    == ["P1 16x16 form 1 in 36", "a 144x16 in 144"]
  expect as_rows(Tree { ..tree, header_limit: 160 }).labels
    == ["P1 16x16 form 1 in 16", "a 144x16 in 144"]
  expect as_rows(Tree { ..tree, header_limit: 150 }).labels
    == ["P1 16x16 form 1 in 16", "a 134x16 cut in 134"]
  expect as_rows(Tree { ..tree, header_limit: 20 }).labels
    == ["P1 10x16 form 1 cut in 10", "a 10x16 cut in 10"]
}

test "a column level gives way to a lower form, if that's within the label limit" {
  headings = [group(label("P", 60, 48, [(120, 16)]), [label("a", 24, 40)])]
  tree = Tree { headings, cell_size: 120, header_limit: 60 }
  expect as_columns(tree).labels == ["P1 120x16 form 1 in 20", "a 24x40 in 40"]
  expect as_columns(Tree { ..tree, label_limit: 100 }).labels
    == ["P1 100x16 form 1 cut in 30", "a 24x30 cut in 30"]
}

test "the widest labels are squeezed at once" {
  headings = [group(label("P", 0xffff_ffff, 1), [label("a", 0xffff_ffff, 1)])]
  shown = as_rows(Tree { headings, cell_size: 1, header_limit: 7 }, small_column())
  expect shown.labels == ["P 3x1 cut in 3", "a 4x1 cut in 4"] and shown.size == (12, 2)

  // The greatest limit is still a limit.
  (first, second) = (0x7fff_ffff, 0x8000_0000)
  expect as_rows(Tree { headings, cell_size: 1, header_limit: 0xffff_ffff }, small_column()).labels
    == ["P {first}x1 cut in {first}", "a {second}x1 cut in {second}"]
}

// What a squeeze does to the labels.

test "a squeezed row header has its labels wrap, or else cuts them" {
  children = [label("a", 20, 1, [(11, 2), (4, 1)]), label("b", 14, 1)]
  parent = group(label("P", 30, 1, [(16, 2), (10, 5)]), children)
  var tree = Tree { headings: [parent], cell_size: 1, header_limit: 21 }
  open = as_rows(tree, small_column())
  expect open.labels == ["P2 10x5 form 2 in 10", "a1 11x2 form 1 in 11", "b 11x1 cut in 11"]
  expect open.slot_sizes() == [3, 2] and open.size == (26, 6)
  expect open.slots[0].path.texts == ["P", "a"]

  expect tree.toggle([0])
  collapsed = as_rows(tree, small_column())
  expect collapsed.labels == ["P1 16x2 form 1 in 21"] and collapsed.size == (26, 3)
}

test "a squeezed column header takes lower forms, which can widen its columns" {
  headings = [group(label("P", 4, 3, [(12, 1)]), [label("a", 3, 2), label("b", 5, 3)])]
  shown = as_columns(Tree { headings, cell_size: 2, header_limit: 3 }, tall_row())
  expect shown.labels == ["P1 12x1 form 1 in 1", "a 3x2 in 2", "b 5x2 cut in 2"]
  expect shown.slot_sizes() == [5, 7] and shown.size == (13, 1003)
}

test "a sideways label keeps its form in a squeeze, and is cut if it must be" {
  headings = [group(label("P", 12, 2, [(5, 4)]), [label("a", 20, 1), label("b", 4, 1)])]
  ten = as_rows(Tree { headings, cell_size: 6, header_limit: 10 }, small_column())
  expect ten.labels == ["P 2x12 sideways in 2", "a 8x1 cut in 8", "b 4x1 in 8"]
  expect ten.size == (15, 13)

  three = as_rows(Tree { headings, cell_size: 6, header_limit: 3 }, small_column())
  expect three.labels == ["P 1x12 sideways cut in 1", "a 2x1 cut in 2", "b 2x1 cut in 2"]
}

test "a label that a squeeze has to cut takes the form that loses least" {
  headings = [group(label("P", 120, others: [(64, 32)]), [label("a", 24)])]
  expect as_columns(Tree { headings, cell_size: 120, header_limit: 30 }).labels
    == ["P 120x15 cut in 15", "a 24x15 cut in 15"]
}

test "a form has to fit both limits, or else the one that loses least is cut to both" {
  headings = leaves([
    label("a", 4, 3, [(12, 1), (5, 2)]),
    label("b", 4, 3, [(12, 1), (7, 3)]),
    label("c", 4, 5, [(20, 1), (7, 3)]),
  ])

  shown = as_columns(Tree { headings, cell_size: 2, header_limit: 2, label_limit: 6 }, tall_row())
  expect shown.labels == ["a2 5x2 form 2 in 2", "b 4x2 cut in 2", "c2 6x2 form 2 cut in 2"]
}
