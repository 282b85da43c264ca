// Builds the tables of the examples, and describes what comes out.
import crosstab { Form, Heading, HeadingCell, Label, Layout, Slot, Tree, Window, lay_out }

// A label is 16 high, as on a screen, unless it's given a height. The other forms of "a" have the
// texts "a1", "a2" and so on.
pub fn label(text: Str, width: Int, height: Int = 16, others: [(Int, Int)] = []) -> Label {
  other_forms = List.filled_by(others.size, i => {
    Form { text: "{text}{i + 1}", width: others[i].0, height: others[i].1 }
  })

  Label { text, width, height, other_forms }
}

// Each has the text "a".
pub fn alike(count: Size, width: Int) -> List<Label> { List.filled(count, label("a", width)) }

pub fn leaves(labels: [Label]) -> List<Heading> { labels.map(each => Heading { label: each }) }

pub fn group(parent: Label, children: [Label]) -> Heading {
  Heading { label: parent, children: leaves(children) }
}

// Their header is 120 wide.
pub fn many_rows() -> Tree { Tree { headings: leaves(alike(1600, 120)), cell_size: 20 } }

// Its header is 16 high.
pub fn one_column() -> Tree { Tree { headings: leaves(alike(1, 40)), cell_size: 60 } }

pub fn whole_window(layout: Layout) -> Window {
  Window { width: layout.width(), height: layout.height() }
}

// A whole table's size, and the header and the slots of the tree that's being tested.
pub data Table { size: (Int, Int), labels: List<Text>, slots: List<Slot> }

pub fn as_rows(tree: Tree, columns: Tree = one_column()) -> Table {
  layout = lay_out(tree, columns)
  view = layout.view(whole_window(layout))
  labels = view.row_headings.map(cell => describe(cell, cell.whole.width))
  Table { size: (layout.width(), layout.height()), labels, slots: view.rows }
}

pub fn as_columns(tree: Tree, rows: Tree = many_rows()) -> Table {
  layout = lay_out(rows, tree)
  view = layout.view(whole_window(layout))
  labels = view.column_headings.map(cell => describe(cell, cell.whole.height))
  Table { size: (layout.width(), layout.height()), labels, slots: view.columns }
}

pub fn Table.slot_sizes(self) -> List<Int> { @slots.map(slot => slot.whole.size()) }

// "a1 12x2 form 1 cut in 3" is a label whose area is 12 by 2, in a cell that's 3 thick.
fn describe(cell: HeadingCell, thickness: Int) -> Text {
  var text = "{cell.text} {cell.label_area.width}x{cell.label_area.height}"
  if cell.form > 0 { text += " form {cell.form}" }
  if cell.is_sideways { text += " sideways" }
  if cell.is_cut { text += " cut" }
  "{text} in {thickness}"
}
