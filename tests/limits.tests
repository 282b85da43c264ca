// Examples of header limits, label limits and other forms.
import crosstab { Form, Heading, HeadingCell, Label, Slot, Subtotal, Tree, lay_out }
import ./random_tables { whole_window }

// The other forms of "a" have the texts "a1", "a2" and so on.
fn label(text: Str, width: Int, height: Int, others: [(Int, Int)] = []) -> Label {
  other_forms = List.filled_by(others.size, i => {
    Form { text: "{text}{i + 1}", width: others[i].0, height: others[i].1 }
  })

  Label { text, width, height, other_forms }
}

fn leaves(labels: [Label]) -> List<Heading> { labels.map(each => Heading { label: each }) }

fn group(parent: Label, children: [Label]) -> Heading {
  Heading { label: parent, children: leaves(children) }
}

// A whole table, and the header that's being tested.
data Table { size: (Int, Int), cells: List<HeadingCell>, slots: List<Slot> }

fn as_rows(tree: Tree) -> Table {
  layout = lay_out(tree, Tree { headings: leaves([label("column", 5, 1)]), cell_size: 5 })
  view = layout.view(whole_window(layout))
  Table { size: (layout.width(), layout.height()), cells: view.row_headings, slots: view.rows }
}

fn as_columns(tree: Tree) -> Table {
  layout = lay_out(Tree { headings: leaves([label("row", 1, 1)]), cell_size: 1000 }, tree)
  view = layout.view(whole_window(layout))
  Table {
    size: (layout.width(), layout.height()),
    cells: view.column_headings,
    slots: view.columns,
  }
}

// Describes each label's text and area.
fn Table.labels(self) -> List<Text> {
  @cells.map(cell => {
    var text = "{cell.text} {cell.label_area.width}x{cell.label_area.height}"
    if cell.form > 0 { text += " form {cell.form}" }
    if cell.is_sideways { text += " sideways" }
    if cell.is_cut { text += " cut" }
    text
  })
}

fn Table.slot_sizes(self) -> List<Int> { @slots.map(slot => slot.whole.size()) }

test "a label takes its first form within the label limit, or else its last, cut" {
  headings = leaves([
    label("a", 30, 1, [(16, 2), (10, 3), (3, 1)]),
    label("b", 25, 1, [(13, 2)]),
    label("c", 12, 1, [(3, 1)]),
  ])

  shown = as_columns(Tree { headings, cell_size: 6, label_limit: 12 })
  expect shown.labels() == ["a2 10x3 form 2", "b1 12x2 form 1 cut", "c 12x1"]
  expect shown.slot_sizes() == [10, 12, 12] and shown.size == (35, 1003)
  expect shown.slots.map(slot => slot.path.texts.join("/")) == ["a", "b", "c"]
}

test "subtotals and totals have other forms too" {
  var parent = group(label("P", 1, 1), [label("a", 9, 1)])
  parent.subtotal = Subtotal { label: label("sum", 9, 1, [(4, 2)]) }
  total = Subtotal { label: label("all", 9, 1, [(5, 2), (3, 3)]) }
  shown = as_rows(Tree { headings: [parent], cell_size: 1, total, label_limit: 4 })
  expect shown.labels() == ["P 1x1", "a 4x1 cut", "sum1 4x2 form 1", "all2 3x3 form 2"]
}

test "turning goes by a label's size within the label limit" {
  headings = leaves([label("a", 40, 1), label("b", 40, 1, [(7, 2)]), label("c", 40, 1, [(4, 1)])])
  shown = as_columns(Tree { headings, cell_size: 2, label_limit: 8, turn_up_to: 8 })
  expect shown.labels() == ["a 1x8 sideways cut", "b1 2x7 form 1 sideways", "c1 4x1 form 1"]
}

test "a column label turns only if it's then within the header limit" {
  headings = leaves([label("a", 8, 1), label("b", 9, 1), label("c", 40, 1)])
  free = as_columns(Tree { headings, cell_size: 2 })
  expect free.labels() == ["a 1x8 sideways", "b 1x9 sideways", "c 1x40 sideways"]
  expect free.size == (7, 1040)

  nine = as_columns(Tree { headings, cell_size: 2, header_limit: 9 })
  expect nine.labels() == ["a 1x8 sideways", "b 1x9 sideways", "c 40x1"]
  expect nine.slot_sizes() == [2, 2, 40] and nine.size == (45, 1009)

  eight = as_columns(Tree { headings, cell_size: 2, header_limit: 8 })
  expect eight.labels() == ["a 1x8 sideways", "b 9x1", "c 40x1"] and eight.size == (52, 1008)
}

test "levels don't turn together if that would pass the header limit" {
  headings = [group(label("P", 9, 1), [label("a", 6, 1), label("b", 6, 1)])]
  both = as_columns(Tree { headings, cell_size: 2, header_limit: 15 })
  expect both.labels() == ["P 1x9 sideways", "a 1x6 sideways", "b 1x6 sideways"]
  expect both.size == (5, 1015)

  one = as_columns(Tree { headings, cell_size: 2, header_limit: 14 })
  expect one.labels() == ["P 9x1", "a 1x6 sideways", "b 1x6 sideways"]
  expect one.slot_sizes() == [4, 5] and one.size == (10, 1007)
}

test "a stretched column label may turn in the room of all the levels that it covers" {
  headings = [group(label("P", 1, 3), [label("a", 9, 1)]), Heading { label: label("b", 9, 1) }]
  shown = as_columns(Tree { headings, cell_size: 2, header_limit: 9 })
  expect shown.labels() == ["P 1x3", "a 9x1", "b 1x9 sideways"]
}
