// Checks on random tables that turning pays, without knowing how the package chose what to turn.
import crosstab { Heading, Label, Tree, lay_out }
import random
import ./example_tables { whole_window }
import ./random_tables { change_labels, random_tree }

test "turning only ever shrinks a table, and spares each label that fits upright" (seed: u32) {
  var rng = random.new(seed)
  for _ in 0..10 {
    (rows, columns) = (random_tree(edit rng), random_tree(edit rng))
    layout = lay_out(rows, columns)
    upright = lay_out(Tree { ..rows, turn_up_to: 0 }, Tree { ..columns, turn_up_to: 0 })
    view = layout.view(whole_window(layout))
    turned_rows = view.row_headings.filter(cell => cell.is_sideways)
    turned_columns = view.column_headings.filter(cell => cell.is_sideways)
    expect turned_rows.all(cell => cell.area.width < cell.label_area.height <= rows.turn_up_to)
    expect turned_columns.all(
      cell => cell.area.width < cell.label_area.height <= columns.turn_up_to
    )
    expect layout.height() - layout.header_height() == upright.height() - upright.header_height()
    upright_rows = upright.view(whole_window(upright)).rows
    expect view.rows.map(row => row.whole.size()) == upright_rows.map(row => row.whole.size())

    saving = upright.width() * upright.height() - layout.width() * layout.height()
    expect saving >= 0
    if turned_rows.size + turned_columns.size > 0 { expect saving > 0 }
  }
}

// Returns a tree that has these labels measured sideways, and leaves nothing for the package to
// turn.
fn turned_by_hand(tree: Tree, texts: [Text]) -> Tree {
  change_labels(Tree { ..tree, turn_up_to: 0 }, label => {
    if not texts.has(label.text) { return label }
    Label { ..label, width: label.height, height: label.width }
  })
}

test "no sideways column heading makes the table taller without making it narrower" (seed: u32) {
  var rng = random.new(seed)
  has_limit = each(false, true)
  for _ in 0..30 {
    // The more rows there are, the more it pays to turn the columns.
    row = Heading { label: Label { text: "", width: 1, height: 1 } }
    rows = Tree { headings: [row], cell_size: 1 + rng.below(200) }
    var columns = random_tree(edit rng)
    if has_limit { columns.header_limit = 1 + rng.below(30) }
    layout = lay_out(rows, columns)
    cells = layout.view(whole_window(layout)).column_headings
    sideways = cells.filter(cell => cell.is_sideways).map(cell => cell.text)

    same = lay_out(rows, turned_by_hand(columns, sideways))
    expect (same.width(), same.height()) == (layout.width(), layout.height())

    for text in sideways {
      other = lay_out(rows, turned_by_hand(columns, sideways.filter(each => each != text)))
      expect other.width() > layout.width() or other.height() >= layout.height()
    }
  }
}
