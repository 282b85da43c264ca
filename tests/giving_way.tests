// Examples of which level and which label gives way to a limit, in the sizes of a screen.
import crosstab { Heading, HeadingCell, Label, Limit, Subtotal, Tree, lay_out }
import ./pixel_tables { label, leaves, many_rows, one_column }
import ./random_tables { whole_window }

fn group(parent: Label, child: Label) -> List<Heading> {
  [Heading { label: parent, children: [Heading { label: child }] }]
}

// Describes a label, and how thick its cell is.
fn describe(cell: HeadingCell, thickness: Int) -> Text {
  var text = "{cell.text} {cell.label_area.width}x{cell.label_area.height}"
  if cell.is_sideways { text += " sideways" }
  if cell.is_cut { text += " cut" }
  "{text} in {thickness}"
}

fn as_rows(tree: Tree) -> List<Text> {
  layout = lay_out(tree, one_column())
  layout.view(whole_window(layout)).row_headings.map(cell => describe(cell, cell.whole.width))
}

fn as_columns(tree: Tree) -> List<Text> {
  layout = lay_out(many_rows(), tree)
  layout.view(whole_window(layout)).column_headings.map(cell => describe(cell, cell.whole.height))
}

test "a row level that has a short form gives way before one that would be cut" {
  tree = Tree {
    headings: group(label("P", 192, others: [(16, 16)]), label("a", 144)),
    cell_size: 20,
  }

  expect as_rows(Tree { ..tree, header_limit: 180 }) == ["P1 16x16 in 36", "a 144x16 in 144"]
  expect as_rows(Tree { ..tree, header_limit: 160 }) == ["P1 16x16 in 16", "a 144x16 in 144"]
  expect as_rows(Tree { ..tree, header_limit: 150 }) == ["P1 16x16 in 16", "a 134x16 cut in 134"]
  expect as_rows(Tree { ..tree, header_limit: 20 }) == ["P1 10x16 cut in 10", "a 10x16 cut in 10"]
}

test "a column level gives way to a lower form, if that's within the label limit" {
  headings = group(label("P", 60, 48, [(120, 16)]), label("a", 24, 40))
  tree = Tree { headings, cell_size: 120, header_limit: 60 }
  expect as_columns(tree) == ["P1 120x16 in 20", "a 24x40 in 40"]
  expect as_columns(Tree { ..tree, label_limit: 100 })
    == ["P1 100x16 cut in 30", "a 24x30 cut in 30"]
}

fn tall_group(total: Label, header_limit: Limit) -> Tree {
  parent = Heading { label: label("P", 100), children: leaves(12, 100) }
  Tree { headings: [parent], cell_size: 20, total: Subtotal { label: total }, header_limit }
}

fn with_children(parent: Text, child: Text, total: Text) -> List<Text> {
  [parent] + List.filled(12, child) + [total]
}

test "a row group turns to meet the header limit, though a long total leaves it no area to save" {
  rows = tall_group(label("T", 200, others: [(40, 16)]), 120)
  expect as_rows(rows)
    == with_children("P 16x100 sideways in 16", "a 100x16 in 104", "T1 40x16 in 120")
  layout = lay_out(rows, one_column())
  expect (layout.width(), layout.height()) == (180, 276)

  expect as_rows(tall_group(label("T", 200), 120))
    == with_children("P 16x100 sideways in 16", "a 100x16 in 104", "T 120x16 cut in 120")
}

test "it stays upright if only the total passes the limit" {
  expect as_rows(tall_group(label("T", 250), 200))
    == with_children("P 100x16 in 100", "a 100x16 in 100", "T 200x16 cut in 200")
}

test "the limit only breaks ties between the choices of levels that the search compares" {
  total = Subtotal { label: label("T", 200), cell_size: 20 }
  headings = group(label("P", 100), label("a", 150))
  expect as_rows(Tree { headings, cell_size: 150, total, header_limit: 120 })
    == ["P 16x100 sideways in 16", "a 104x16 cut in 104", "T 120x16 cut in 120"]
}

test "a label that a squeeze has to cut takes the form that loses least" {
  headings = group(label("P", 120, others: [(64, 32)]), label("a", 24))
  expect as_columns(Tree { headings, cell_size: 120, header_limit: 30 })
    == ["P 120x15 cut in 15", "a 24x15 cut in 15"]
}

test "so does one that the label limit has to cut, and the last wins a tie" {
  headings = [
    Heading { label: label("a", 110, others: [(200, 16)]) },
    Heading { label: label("b", 120, others: [(110, 32)]) },
  ]

  expect as_columns(Tree { headings, cell_size: 100, label_limit: 100 })
    == ["a 100x16 cut in 32", "b1 100x32 cut in 32"]
}

test "the largest areas are compared exactly" {
  most = 0xffff_ffff
  headings = [Heading { label: label("a", most, most, [(most - 1, most), (most, most)]) }]
  expect as_rows(Tree { headings, cell_size: 1, label_limit: 1 }) == ["a1 1x{most} cut in 1"]
}
