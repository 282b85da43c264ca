import ./samples { group, leaf, regions, subtotal }

// Describes each slot's path, in the order of the slots.
fn slots(tree: Tree) -> List<Text> {
  outline = Outline(tree)
  var found = List.filled(outline.slot_counts[root], Text())
  for index, node in outline.nodes {
    if node.kind is :open { continue }
    path = outline.path(index)
    found[outline.first_slots[index]] = "{path.positions} {path.texts.join("/")} {path.kind.name}"
  }

  found
}

test "each leaf, collapsed group and subtotal has a slot" {
  expect slots(regions()) == [
    "[0, 0] North/Leeds leaf",
    "[0, 1] North/York leaf",
    "[0] North subtotal",
    "[1] Online leaf",
    "[2] South collapsed",
    "[]  subtotal",
  ]
}

test "a subtotal that comes first doesn't shift the positions of the headings" {
  north = Heading { ..group("North", ["Leeds"]), subtotal: subtotal("Sum", :before) }
  tree = Tree { headings: [north], cell_size: 1, total: subtotal("Total", :before) }
  expect slots(tree) == ["[]  subtotal", "[0] North subtotal", "[0, 0] North/Leeds leaf"]
}

test "a heading without children has no subtotal, and can't be collapsed" {
  online = Heading { ..leaf("Online"), subtotal: subtotal("Sum"), is_collapsed: true }
  expect slots(Tree { headings: [online], cell_size: 1 }) == ["[0] Online leaf"]
}

test "a tree without headings has no slot but its total" {
  expect slots(Tree { headings: [], cell_size: 1 }).is_empty()
  expect slots(Tree { headings: [], cell_size: 1, total: subtotal("Total") }) == ["[]  subtotal"]
}
