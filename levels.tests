import ./samples { group, leaf, regions }
import ./tree { Heading, Tree }

// Describes the band of each heading, level by level.
fn bands(tree: Tree) -> Text {
  outline = Outline(tree)
  levels = Levels(outline, outline.nodes.map(node => node.fit.width))
  outline.nodes[1..]
    .map(node => "{node.text} {levels.band(node).start}..{levels.band(node).end}")
    .join(", ")
}

test "shallow branches, collapsed groups and totals stretch through the missing levels" {
  expect bands(regions())
    == "North 0..5, Online 0..10, South 0..10, Total 0..10, Leeds 5..10, York 5..10, Sum 5..10"
}

test "a long stretched heading thickens only the last level" {
  tree = Tree { headings: [leaf("Mail order"), group("UK", ["Ely"])], cell_size: 1 }
  expect bands(tree) == "Mail order 0..10, UK 0..2, Ely 2..10"
}

test "a level disappears when all the groups above it are collapsed" {
  north = Heading { ..group("North", ["Leeds"]), is_collapsed: true }
  expect bands(Tree { headings: [north], cell_size: 1 }) == "North 0..5"
}

test "a tree without headings takes no room" {
  expect Levels(Outline(Tree { headings: [], cell_size: 1 }), [0]).thickness() == 0
}
