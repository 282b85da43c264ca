// Checks what has to hold with any limits, without knowing how the package chose forms or levels.
import crosstab { Form, HeadingCell, Limit, Tree, lay_out }
import random
import ./plain_walk { Shown, shown_in }
import ./random_tables { random_trees, whole_window, with_random_forms }

fn check_labels(tree: Tree, siblings: [Shown], cells: [HeadingCell]) {
  for shown in siblings {
    check_labels(tree, shown.children, cells)
    cell = cells.first_where(each => each.path == shown.path) else continue
    (label, area) = (shown.label, cell.label_area)
    expect area.width <= cell.whole.width and area.height <= cell.whole.height

    forms =
      [Form { text: label.text, width: label.width, height: label.height }] + label.other_forms
    form = forms[cell.form]
    size = if cell.is_sideways { (area.height, area.width) } else { (area.width, area.height) }
    expect cell.text == form.text and size.0 <= form.width and size.1 <= form.height
    expect cell.is_cut == (size.0 != form.width or size.1 != form.height)

    widest = tree.label_limit else 0xffff_ffff
    expect size.0 <= widest
    if cell.is_sideways {
      expect size.0 > cell.whole.width
    } else if cell.is_cut {
      expect forms.all(
        each => each.width > min(widest, cell.whole.width) or each.height > cell.whole.height
      )
    }
  }
}

test "headers and labels are within their limits, and no label is cut without need" (seed: u32) {
  var rng = random.new(seed)
  for _ in 0..10 {
    (rows, columns) = random_trees(edit rng, has_limits: true)
    layout = lay_out(rows, columns)
    if rows.header_limit is some(limit) { expect layout.header_width() <= limit }
    if columns.header_limit is some(limit) { expect layout.header_height() <= limit }

    view = layout.view(whole_window(layout))
    check_labels(rows, shown_in(rows), view.row_headings)
    check_labels(columns, shown_in(columns), view.column_headings)
  }
}

test "other forms change nothing without limits, or with limits that aren't reached" (seed: u32) {
  var rng = random.new(seed)
  limit: Limit? = each(none, 0xffff_ffff)
  for _ in 0..5 {
    (rows, columns) = random_trees(edit rng, has_limits: false)
    plain = lay_out(rows, columns)
    layout = lay_out(
      Tree { ..with_random_forms(edit rng, rows), header_limit: limit, label_limit: limit },
      Tree { ..with_random_forms(edit rng, columns), header_limit: limit, label_limit: limit },
    )

    expect layout.view(whole_window(layout)) == plain.view(whole_window(plain))
  }
}
