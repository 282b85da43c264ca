import ./crosstab { Heading, Tree, Window, lay_out }
import ./samples { group, leaf }

// Lays out these columns over a tall body, beside a pair that makes it pay to turn their level.
fn sideways(headings: [Heading]) -> List<Text> {
  rows = Tree { headings: [leaf("r")], cell_size: 999 }
  columns = Tree {
    headings: headings + [group("Y", ["Young", "Older"])],
    cell_size: 1,
    turn_up_to: 12,
  }

  layout = lay_out(rows, columns)
  view = layout.view(Window { width: layout.width(), height: layout.height() })
  view.column_headings.filter(cell => cell.is_sideways).map(cell => cell.text)
}

test "where there's room for only one label, the longest gets it" {
  expect sideways([group("Means of travel", ["Bicycle", "Helicopter", "a"])])
    == ["Bicycle", "Young", "Older"]
}

test "a label stays in its equal share if setting it upright wouldn't lower the header" {
  expect sideways([group("Means of travel", ["Train", "a", "b", "c"])])
    == ["Train", "Young", "Older"]
}

test "labels of the same length are set upright together" {
  travel = group("Means of travel", ["Helicopter", "a"])
  expect sideways([travel, travel]) == ["Young", "Older"]
}

test "a group is set upright once the stretched heading beside it no longer holds the header up" {
  var travel = group("Means of travel to work", ["Helicopter", "a", "b", "c", "d"])
  travel.children.insert(0, group("Own cars", ["e"]))
  expect sideways([travel]) == ["Young", "Older"]
}
