import ./samples { group, leaf, regions }

test "a group keeps its state while a group above it is collapsed and opened" {
  europe = Heading { ..leaf("Europe"), children: [leaf("Malta"), group("UK", ["Ely"])] }
  var tree = Tree { headings: [europe], cell_size: 1 }
  expect tree.toggle([0, 1]) and tree.toggle([0])
  expect tree.headings[0].is_collapsed
  expect tree.toggle([0])
  expect not tree.headings[0].is_collapsed and tree.headings[0].children[1].is_collapsed
}

test "only a group can be toggled" {
  var tree = regions()
  nowhere: List<List<Size>> = [[], [1], [0, 0], [3], [0, 2], [1, 0]]
  for positions in nowhere { expect not tree.toggle(positions) }
  expect tree == regions()
}
