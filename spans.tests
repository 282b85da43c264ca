import ./samples { group, leaf, regions, subtotal }
import ./tree { Heading, Tree }

// Describes the span of each heading, level by level.
fn spans(tree: Tree) -> Text {
  outline = Outline(tree)
  found = assign_spans(outline, outline.nodes.map(node => node.fit.width))
  var parts = List<Text>()
  for index in 1..found.size {
    parts.push("{outline.nodes[index].text} {found[index].start}..{found[index].end}")
  }

  parts.join(", ")
}

test "a parent spans its children and its subtotal" {
  expect spans(regions())
    == "North 0..12, Online 12..18, South 18..23, Total 23..28, Leeds 0..5, York 5..9, Sum 9..12"
}

test "a slot is as large as its body cells, which a heading or a subtotal can size for itself" {
  var total = subtotal("T")
  total.cell_size = 7
  tree = Tree { headings: [leaf("a"), Heading { ..leaf("b"), cell_size: 2 }], cell_size: 4, total }
  expect spans(tree) == "a 0..4, b 4..6, T 6..13"
}

test "children are widened beneath a long parent, and the last ones get what's left over" {
  tree = Tree { headings: [group("Long parent", ["a", "b", "c"]), leaf("d")], cell_size: 1 }
  expect spans(tree) == "Long parent 0..11, d 11..12, a 0..3, b 3..7, c 7..11"
}

test "spare room is shared by slot, and not by child" {
  top = Heading { ..leaf("Long grandpa"), children: [group("x", ["a", "b", "c"]), leaf("y")] }
  expect spans(Tree { headings: [top], cell_size: 1 })
    == "Long grandpa 0..12, x 0..9, y 9..12, a 0..3, b 3..6, c 6..9"
}

test "the last slots get the odd units, however they're grouped" {
  top = Heading { ..leaf("Parent"), children: [group("x", ["a", "b"]), group("y", ["c", "d"])] }
  expect spans(Tree { headings: [top], cell_size: 1 })
    == "Parent 0..6, x 0..2, y 2..6, a 0..1, b 1..2, c 2..4, d 4..6"
}
