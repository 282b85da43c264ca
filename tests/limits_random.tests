// Checks what has to hold with any limits on random tables, without knowing how the package chose
// forms or levels.
import crosstab { Form, HeadingCell, Label, Limit, Tree, lay_out }
import random
import ./example_tables { whole_window }
import ./plain_walk { Shown, depth_first, level_of, shown_in }
import ./random_tables { change_labels, random_tree, random_trees, with_random_forms }

fn check_labels(tree: Tree, siblings: [Shown], cells: [HeadingCell]) {
  for shown in siblings {
    check_labels(tree, shown.children, cells)
    cell = cells.first_where(each => each.path == shown.path) else continue
    (label, area) = (shown.label, cell.label_area)
    expect area.width <= cell.whole.width and area.height <= cell.whole.height

    forms =
      [Form { text: label.text, width: label.width, height: label.height }] + label.other_forms
    form = forms[cell.form]
    size = if cell.is_sideways { (area.height, area.width) } else { (area.width, area.height) }
    expect cell.text == form.text and size.0 <= form.width and size.1 <= form.height
    expect cell.is_cut == (size.0 != form.width or size.1 != form.height)

    widest = tree.label_limit else 0xffff_ffff
    expect size.0 <= widest
    if cell.is_sideways {
      expect size.0 > cell.whole.width
    } else if cell.is_cut {
      expect forms.all(
        each => each.width > min(widest, cell.whole.width) or each.height > cell.whole.height
      )
    }
  }
}

test "headers and labels are within their limits, and no label is cut without need" (seed: u32) {
  var rng = random.new(seed)
  for _ in 0..10 {
    (rows, columns) = random_trees(edit rng, has_limits: true)
    layout = lay_out(rows, columns)
    if rows.header_limit is some(limit) { expect layout.header_width() <= limit }
    if columns.header_limit is some(limit) { expect layout.header_height() <= limit }

    view = layout.view(whole_window(layout))
    check_labels(rows, shown_in(rows), view.row_headings)
    check_labels(columns, shown_in(columns), view.column_headings)
  }
}

// A label without height can't turn. So no slot's label does, since one that could is left upright
// in a stretched heading's room, and may then be cut.
fn with_stretched_widths(tree: Tree, scale: Int) -> Tree {
  all = depth_first(shown_in(tree))
  change_labels(tree, label => {
    shown = all.first_where(each => each.label.text == label.text) else return label
    if shown.path.kind is :open { return label }
    is_stretched = all.any(each => level_of(each) > level_of(shown))
    Label {
      ..label,
      width: if is_stretched { label.width * scale } else { label.width },
      height: 0,
    }
  })
}

test "however long the stretched row headings are, they get no other label cut" (seed: u32) {
  var rng = random.new(seed)
  for _ in 0..10 {
    rows = Tree { ..random_tree(edit rng), cell_size: 6 }
    columns = random_tree(edit rng)
    bare = with_stretched_widths(rows, 0)
    header_limit = max(lay_out(bare, columns).header_width(), 1) + rng.below(3)

    long = with_stretched_widths(rows, 1 + rng.below(5))
    layout = lay_out(Tree { ..long, header_limit }, columns)
    cells = layout.view(whole_window(layout)).row_headings
    for shown in depth_first(shown_in(bare)) {
      if shown.label.width == 0 { continue }
      expect cells.any(cell => cell.path == shown.path and not cell.is_cut)
    }
  }
}

test "other forms change nothing without limits, or with limits that aren't reached" (seed: u32) {
  var rng = random.new(seed)
  limit: Limit? = each(none, 0xffff_ffff)
  for _ in 0..5 {
    (rows, columns) = random_trees(edit rng, has_limits: false)
    plain = lay_out(rows, columns)
    layout = lay_out(
      Tree { ..with_random_forms(edit rng, rows), header_limit: limit, label_limit: limit },
      Tree { ..with_random_forms(edit rng, columns), header_limit: limit, label_limit: limit },
    )

    expect layout.view(whole_window(layout)) == plain.view(whole_window(plain))
  }
}
