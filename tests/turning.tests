// Examples of which headings turn sideways.
import crosstab { Heading, Layout, Span, Tree, Window, lay_out }
import ../samples { group, leaf }
import ./example_tables { alike, as_columns, as_rows, label, leaves, one_column, whole_window }

fn flat(texts: [Str], cell_size: Int) -> Tree {
  Tree { headings: texts.map(text => leaf(text)), cell_size }
}

fn plain_rows(count: Size) -> Tree {
  Tree { headings: List.filled(count, leaf("r")), cell_size: 1 }
}

fn sideways(layout: Layout) -> List<Text> {
  view = layout.view(whole_window(layout))
  (view.row_headings + view.column_headings).filter(cell => cell.is_sideways).map(cell => cell.text)
}

fn size(layout: Layout) -> (Int, Int) { (layout.width(), layout.height()) }

test "long labels over narrow columns are turned" {
  layout = lay_out(plain_rows(20), flat(["Disagree", "Neutral", "Yes"], 2))
  expect sideways(layout) == ["Disagree", "Neutral"]
  expect size(layout) == (8, 28)
  label_area = layout.view(Window { width: 8, height: 28 }).column_headings[1].label_area
  expect (label_area.width, label_area.height) == (1, 7)
}

test "they stay upright if a taller header would cost more than it saves" {
  layout = lay_out(plain_rows(1), flat(["Disagree", "Neutral", "Yes"], 2))
  expect sideways(layout).is_empty()
  expect size(layout) == (19, 2)
}

test "upright wins a tie" {
  // Upright it's 4 by 2, and sideways 2 by 4.
  expect sideways(lay_out(plain_rows(1), flat(["Yes"], 1))).is_empty()
  expect sideways(lay_out(plain_rows(2), flat(["Yes"], 1))) == ["Yes"]
}

test "a label that's at most twice as wide as its column isn't narrow" {
  expect sideways(lay_out(plain_rows(999), flat(["Amount", "Amounts"], 3))) == ["Amounts"]
}

test "turn_up_to keeps wider labels upright" {
  columns = flat(["Disagree", "Neutral"], 2)
  expect sideways(lay_out(plain_rows(99), Tree { ..columns, turn_up_to: 7 })) == ["Neutral"]
  expect sideways(lay_out(plain_rows(99), Tree { ..columns, turn_up_to: 0 })).is_empty()
}

test "a long parent and its long children turn together, where neither would gain alone" {
  columns = Tree { headings: [group("Likelihood", ["Never", "Often"])], cell_size: 1 }
  expect sideways(lay_out(plain_rows(99), columns)) == ["Likelihood", "Never", "Often"]
}

test "labels stay upright where a long parent has made room for them" {
  headings = [group("Likelihood", ["Never", "Often"]), group("Age", ["Young", "Older"])]
  columns = Tree { headings, cell_size: 1, turn_up_to: 5 }
  expect sideways(lay_out(plain_rows(99), columns)) == ["Young", "Older"]
}

test "a tall row group is turned, which narrows the header and leaves the rows as they were" {
  rows = Tree { headings: [group("East", ["a", "b", "c", "d"]), group("W", ["e"])], cell_size: 1 }
  layout = lay_out(rows, flat(["x"], 5))
  expect sideways(layout) == ["East"]
  expect (layout.header_width(), layout.height()) == (2, 6)
}

test "a tall row group stays upright if another heading needs the width anyway" {
  other = each(group("West", ["e"]), Heading { ..group("Wales", ["e"]), is_collapsed: true })
  rows = Tree { headings: [group("East", ["a", "b", "c", "d"]), other], cell_size: 1 }
  expect sideways(lay_out(rows, flat(["x"], 5))).is_empty()
}

test "a label without height isn't turned, which would make its cell vanish" {
  var spacer = leaf("a")
  spacer.label.height = 0
  layout = lay_out(Tree { headings: [spacer], cell_size: 1 }, flat(["x"], 5))
  expect layout.header_width() == 1
}

test "one level turns alone, where turning them all would cost more than it saves" {
  notes = Heading { ..leaf("Notes"), cell_size: 44 }
  headings = [group("Likelihood of moving", ["a", "b"]), group("Age", ["Young", "Older"]), notes]
  layout = lay_out(plain_rows(40), Tree { headings, cell_size: 1 })

  // Upright it's 75 by 42, and with both levels turned 50 by 65.
  expect sideways(layout) == ["Young", "Older"]
  expect size(layout) == (68, 46)
}

test "a level is set upright again if another has already saved all that it would" {
  north = Heading { ..leaf("North"), children: [group("York", ["a", "b", "c", "d", "e"])] }
  layout = lay_out(Tree { headings: [north, leaf("Online")], cell_size: 1 }, flat(["x"], 5))
  expect sideways(layout) == ["North"]
  expect layout.header_width() == "Online".size
}

test "the rows turn first, which can make it worth turning the columns" {
  rows = Tree { headings: [group("East", ["a", "b", "c", "d"])], cell_size: 1 }
  expect sideways(lay_out(Tree { ..rows, turn_up_to: 0 }, flat(["Yes"], 1))).is_empty()
  expect sideways(lay_out(rows, flat(["Yes"], 1))) == ["East", "Yes"]
}

test "a long label stays upright beside a short one, if their parent has room for both" {
  // An equal share of the parent's 25 units is too little for the long one.
  satisfaction = group("Satisfaction with service", ["Not satisfied at all", "OK"])
  headings = [satisfaction, group("Age", ["Young", "Older"])]
  layout = lay_out(plain_rows(99), Tree { headings, cell_size: 1, turn_up_to: 20 })
  expect sideways(layout) == ["Young", "Older"]
  expect size(layout) == (29, 105)
}

// Those were measured as in a terminal. The rest are in the sizes of a screen.

fn long_row_group() -> Tree {
  parent = Heading { ..example_tables.group(label("P", 200), alike(12, 40)), cell_size: 30 }
  Tree { headings: [parent], cell_size: 20 }
}

test "collapsing a sideways row group sets it upright, which can thicken the header" {
  var rows = long_row_group()
  open = as_rows(rows)
  expect open.labels == ["P 16x200 sideways in 16"] + List<Text>.filled(12, "a 40x16 in 40")
  expect open.slot_sizes() == List.filled(12, 20) and open.size == (116, 256)

  expect rows.toggle([0])
  collapsed = as_rows(rows)
  expect collapsed.labels == ["P 200x16 in 200"]
  expect collapsed.slot_sizes() == [30] and collapsed.size == (260, 46)
}

test "a sideways label stays in sight while it fits, and then slides out with its cell" {
  layout = lay_out(long_row_group(), one_column())
  (scroll_y, cell_end, label_start) = each((30, 226, 16), (40, 216, 16), (100, 156, -44))
  cell = layout.view(Window { width: 360, height: 400, scroll_y }).row_headings[0]
  expect cell.is_sideways and cell.area.y_span() == Span { start: 16, end: cell_end }
  expect cell.label_area.y_span() == Span { start: label_start, end: label_start + 200 }
}

test "what's narrow goes by the cell sizes that were asked for, and not those that come out" {
  headings = [example_tables.group(label("P", 80), alike(4, 16))]
  narrow = as_columns(Tree { headings, cell_size: 1 })
  expect narrow.labels == ["P 16x80 sideways in 80"] + List<Text>.filled(4, "a 16x16 in 16")
  expect narrow.slot_sizes() == [16, 16, 16, 16] and narrow.size == (120 + 64, 96 + 32_000)

  wide = as_columns(Tree { headings, cell_size: 16 })
  expect wide.labels == ["P 80x16 in 16"] + List<Text>.filled(4, "a 16x16 in 16")
  expect wide.slot_sizes() == [20, 20, 20, 20] and wide.size == (120 + 80, 32 + 32_000)
}

test "collapsing the rows can set the column headings upright again" {
  columns = Tree { headings: leaves(alike(2, 100)), cell_size: 40 }
  var rows = Tree {
    headings: [example_tables.group(label("P", 40), alike(12, 40))],
    cell_size: 20,
    turn_up_to: 0,
  }

  open = as_columns(columns, rows)
  expect open.labels == List.filled(2, "a 16x100 sideways in 100") and open.size == (160, 340)

  expect rows.toggle([0])
  collapsed = as_columns(columns, rows)
  expect collapsed.labels == List.filled(2, "a 100x16 in 16") and collapsed.size == (240, 36)
}
