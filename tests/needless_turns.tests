// Checks that no heading is turned at a pure loss, without knowing how the package chose them.
import crosstab { Heading, Label, Subtotal, Tree, lay_out }
import random
import ./example_tables { whole_window }
import ./random_tables { random_tree }

// Returns a tree that has these labels measured sideways, and leaves nothing for the package to
// turn.
fn turned_by_hand(tree: Tree, texts: [Text]) -> Tree {
  Tree {
    ..tree,
    headings: tree.headings.map(heading => turn_heading(heading, texts)),
    total: tree.total.map(total => turn_subtotal(total, texts)),
    turn_up_to: 0,
  }
}

fn turn_heading(heading: Heading, texts: [Text]) -> Heading {
  Heading {
    ..heading,
    label: turn_label(heading.label, texts),
    children: heading.children.map(child => turn_heading(child, texts)),
    subtotal: heading.subtotal.map(subtotal => turn_subtotal(subtotal, texts)),
  }
}

fn turn_subtotal(subtotal: Subtotal, texts: [Text]) -> Subtotal {
  Subtotal { ..subtotal, label: turn_label(subtotal.label, texts) }
}

fn turn_label(label: Label, texts: [Text]) -> Label {
  if not texts.has(label.text) { return label }
  Label { ..label, width: label.height, height: label.width }
}

test "no sideways column heading makes the table taller without making it narrower" (seed: u32) {
  var rng = random.new(seed)
  has_limit = each(false, true)
  for _ in 0..30 {
    // The more rows there are, the more it pays to turn the columns.
    row = Heading { label: Label { text: "", width: 1, height: 1 } }
    rows = Tree { headings: [row], cell_size: 1 + rng.below(200) }
    var columns = random_tree(edit rng)
    if has_limit { columns.header_limit = 1 + rng.below(30) }
    layout = lay_out(rows, columns)
    cells = layout.view(whole_window(layout)).column_headings
    sideways = cells.filter(cell => cell.is_sideways).map(cell => cell.text)

    same = lay_out(rows, turned_by_hand(columns, sideways))
    expect (same.width(), same.height()) == (layout.width(), layout.height())

    for text in sideways {
      other = lay_out(rows, turned_by_hand(columns, sideways.filter(each => each != text)))
      expect other.width() > layout.width() or other.height() >= layout.height()
    }
  }
}
