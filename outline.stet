// Flattens a tree into the headings that are visible, with a node for each subtotal.
import ./tree { CellSize, Heading, HeadingPath, Kind, Label, Subtotal, Tree }

// The first node stands for the whole tree. It has level 0 to itself, and takes no room.
pub const root = 0

pub data Node {
  label: Label,
  kind: Kind,
  level: Size,
  parent: Size,
  position: Size,  // Among its parent's headings, not counting a subtotal.
  cell_size: CellSize,

  // Its children, including its subtotal, are the nodes first_child..children_end.
  first_child: Size = 0,
  children_end: Size = 0,

  // The slots that it spans, and the sum of their cell sizes.
  first_slot: Size = 0,
  slot_count: Size = 0,
  body_size: Int = 0,
}

// The nodes are in breadth-first order, so siblings are side by side, somewhere after their parent.
pub type Outline { pub readonly nodes: List<Node> }

pub fn Outline.new(tree: Tree) -> Outline {
  var nodes = list_visible(tree)
  number_slots(edit nodes)
  Outline { nodes }
}

// What an open group holds, and the index of its node.
type Group { index: Size, headings: [Heading], subtotal: Subtotal? }

fn list_visible(tree: Tree) -> List<Node> {
  label = Label { text: "", width: 0, height: 0 }
  top = Node { label, kind: :open, level: 0, parent: root, position: 0, cell_size: tree.cell_size }
  var nodes: List<Node> = [top]
  var waiting = Deque<Group>()
  waiting.push_back(Group { index: root, headings: tree.headings, subtotal: tree.total })

  while waiting.pop_front() is some(group) {
    parent = group.index
    level = nodes[parent].level + 1
    nodes[parent].first_child = nodes.size
    if group.subtotal is some(subtotal) and subtotal.side is :before {
      nodes.push(subtotal_node(subtotal, parent, level, tree.cell_size))
    }

    for position, heading in group.headings {
      kind = heading.kind()
      if kind is :open {
        waiting.push_back(Group {
          index: nodes.size,
          headings: heading.children,
          subtotal: heading.subtotal,
        })
      }

      cell_size = heading.cell_size else tree.cell_size
      nodes.push(Node { label: heading.label, kind, level, parent, position, cell_size })
    }

    if group.subtotal is some(subtotal) and subtotal.side is :after {
      nodes.push(subtotal_node(subtotal, parent, level, tree.cell_size))
    }

    nodes[parent].children_end = nodes.size
  }

  nodes
}

fn subtotal_node(subtotal: Subtotal, parent: Size, level: Size, usual_size: CellSize) -> Node {
  cell_size = subtotal.cell_size else usual_size
  Node { label: subtotal.label, kind: :subtotal, level, parent, position: 0, cell_size }
}

fn number_slots(edit nodes: List<Node>) {
  for index in reverse 1..nodes.size {
    if nodes[index].kind is not :open {
      nodes[index].slot_count = 1
      nodes[index].body_size = nodes[index].cell_size
    }

    parent = nodes[index].parent
    nodes[parent].slot_count += nodes[index].slot_count
    nodes[parent].body_size += nodes[index].body_size
  }

  for index in 0..nodes.size {
    var next = nodes[index].first_slot
    for child in nodes[index].first_child..nodes[index].children_end {
      nodes[child].first_slot = next
      next += nodes[child].slot_count
    }
  }
}

pub fn Outline.path(self, index: Size) -> HeadingPath {
  var path = HeadingPath { positions: [], texts: [], kind: @nodes[index].kind }
  var at = if path.kind is :subtotal { @nodes[index].parent } else { index }
  while at != root {
    path.positions.push(@nodes[at].position)
    path.texts.push(@nodes[at].label.text)
    at = @nodes[at].parent
  }

  path.positions.reverse()
  path.texts.reverse()
  path
}
