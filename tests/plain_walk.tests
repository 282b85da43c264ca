// A plain walk over a tree, which finds what a table should show of it.
import crosstab { Heading, HeadingPath, Kind, Label, Subtotal, Tree }

// A heading or a subtotal that should be visible.
pub data Shown { label: Label, path: HeadingPath, cell_size: Int, children: List<Shown> }

pub fn shown_in(tree: Tree) -> List<Shown> {
  top = HeadingPath { positions: [], texts: [], kind: :open }
  shown_under(tree, top, tree.headings, tree.total)
}

fn shown_under(
  tree: Tree,
  parent: HeadingPath,
  headings: [Heading],
  subtotal: Subtotal?,
) -> List<Shown> {
  var shown = List<Shown>()
  for position, heading in headings {
    kind: Kind = if heading.children.size == 0 {
      :leaf
    } else if heading.is_collapsed {
      :collapsed
    } else {
      :open
    }

    path = HeadingPath {
      positions: parent.positions + [position],
      texts: parent.texts + [heading.label.text],
      kind,
    }

    children = if kind is :open {
      shown_under(tree, path, heading.children, heading.subtotal)
    } else {
      []
    }

    cell_size = heading.cell_size else tree.cell_size
    shown.push(Shown { label: heading.label, path, cell_size, children })
  }

  if subtotal is some(sum) {
    path = HeadingPath { ..parent, kind: :subtotal }
    cell_size = sum.cell_size else tree.cell_size
    at = if sum.side is :before { 0 } else { shown.size }
    shown.insert(at, Shown { label: sum.label, path, cell_size, children: [] })
  }

  shown
}

pub fn depth_first(siblings: [Shown]) -> List<Shown> {
  var all = List<Shown>()
  for shown in siblings {
    all.push(shown)
    all.append(depth_first(shown.children))
  }

  all
}

pub fn level_of(shown: Shown) -> Int {
  shown.path.positions.size + Int(shown.path.kind is :subtotal)
}
