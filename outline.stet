// Flattens a tree into the headings that are visible, with a node for each subtotal.
import ./tree { CellSize, Heading, HeadingPath, Kind, Label, Subtotal, Tree }

// The first node stands for the whole tree. It has level 0 to itself, and takes no room.
pub const root = 0

pub data Node {
  label: Label,
  kind: Kind,
  level: Size,
  parent: Size,
  position: Size,  // Among its parent's headings, not counting a subtotal.
  cell_size: CellSize,

  // Its children, including its subtotal, are the nodes first_child..children_end.
  first_child: Size = 0,
  children_end: Size = 0,
}

// The slots that a node spans.
pub data Slots { first: Size = 0, count: Size = 0, total_cell_size: Int = 0 }

// The nodes are in breadth-first order, so siblings are side by side, somewhere after their parent.
pub type Outline { pub readonly nodes: List<Node>, pub readonly slots: List<Slots> }
  claim is_tree(@nodes) and @slots.size == @nodes.size

pub spec fn is_tree(nodes: [Node]) -> Bool {
  has_root(nodes)
    and (every index in 1..nodes.size { has_parent(nodes, index) })
    and every index in 0..nodes.size { has_children_if_open(nodes, index) }
}

pub spec fn has_root(nodes: [Node]) -> Bool {
  nodes.size > 0
    and nodes[root].kind is :open
    and nodes[root].level == 0
    and nodes[root].label.width == 0
    and nodes[root].label.height == 0
}

pub spec fn has_parent(nodes: [Node], index: Int) -> Bool {
  0 <= index < nodes.size
    and nodes[index].parent < index
    and nodes[nodes[index].parent].first_child <= index < nodes[nodes[index].parent].children_end
    and nodes[index].level == nodes[nodes[index].parent].level + 1
}

// Only the root can be open without having any.
pub spec fn has_children_if_open(nodes: [Node], index: Int) -> Bool {
  if not (0 <= index < nodes.size) { return false }
  (first, end) = (nodes[index].first_child, nodes[index].children_end)
  if nodes[index].kind is not :open { return first == 0 and end == 0 }
  index < first <= end <= nodes.size
    and (first < end or index == root)
    and every child in first..end { nodes[child].parent == index }
}

pub fn Outline.new(tree: Tree) -> Outline {
  nodes = list_visible(tree)
  slots = number_slots(nodes)
  Outline { nodes, slots }
}

fn list_visible(tree: Tree) -> List<Node> {
  claim is_tree(result)

  label = Label { text: "", width: 0, height: 0 }
  top = Node { label, kind: :open, level: 0, parent: root, position: 0, cell_size: tree.cell_size }
  var nodes: List<Node> = [top]
  adopt(edit nodes, root, children_of(root, 1, tree.headings, tree.total, tree.cell_size))

  // The open groups whose children haven't been listed yet, in the order of their nodes.
  var waiting = Deque<read Heading>()
  for heading in tree.headings {
    if heading.kind() is :open { waiting.push_back(heading) }
  }

  var index = 1
  while index < nodes.size {
    // The nodes before index have their children.
    invariant 1 <= index <= nodes.size and is_tree_up_to(nodes, index)
    invariant every group in waiting { group.children.size > 0 }

    if nodes[index].kind is :open {
      group = waiting.pop_front() else panic("each open node was queued with its heading")
      level = nodes[index].level + 1
      adopt(
        edit nodes,
        index,
        children_of(index, level, group.children, group.subtotal, tree.cell_size),
      )
      for heading in group.children {
        if heading.kind() is :open { waiting.push_back(heading) }
      }
    }

    index += 1
  }

  nodes
}

// The nodes from `done` on haven't been given their children yet.
spec fn is_tree_up_to(nodes: [Node], done: Int) -> Bool {
  has_root(nodes)
    and 0 <= done
    and (every index in 1..nodes.size { has_parent(nodes, index) })
    and (every index in 0..done { has_children_if_open(nodes, index) })
    and every index in done..nodes.size {
      nodes[index].first_child == 0 and nodes[index].children_end == 0
    }
}

fn adopt(edit nodes: List<Node>, parent: Size, take children: List<Node>) {
  proved require is_tree_up_to(nodes, parent)
    and parent < nodes.size
    and nodes[parent].kind is :open
  proved require children.size > 0 or parent == root
  proved require every child in children { child.is_new(parent, nodes[parent].level + 1) }
  claim is_tree_up_to(nodes, parent + 1) and nodes.size >= old nodes.size

  nodes[parent].first_child = nodes.size
  nodes.append(children)
  nodes[parent].children_end = nodes.size
}

spec fn Node.is_new(self, parent: Int, level: Int) -> Bool {
  @parent == parent and @level == level and @first_child == 0 and @children_end == 0
}

fn children_of(
  parent: Size,
  level: Size,
  headings: [Heading],
  subtotal: Subtotal?,
  usual_size: CellSize,
) -> List<Node> {
  claim result.size == headings.size + Int(subtotal is not none)
  claim every child in result { child.is_new(parent, level) }

  var children = List<Node>()
  for position, heading in headings {
    cell_size = heading.cell_size else usual_size
    children.push(Node {
      label: heading.label,
      kind: heading.kind(),
      level,
      parent,
      position,
      cell_size,
    })
  }

  if subtotal is some(sum) {
    cell_size = sum.cell_size else usual_size
    node = Node { label: sum.label, kind: :subtotal, level, parent, position: 0, cell_size }
    children.insert(if sum.side is :before { 0 } else { children.size }, node)
  }

  children
}

fn number_slots(nodes: [Node]) -> List<Slots> {
  claim result.size == nodes.size

  var slots = List.filled(nodes.size, Slots {})
  for index in reverse 1..nodes.size {
    node = nodes[index]
    if node.kind is not :open {
      slots[index] = Slots { count: 1, total_cell_size: node.cell_size }
    }

    slots[node.parent].count += slots[index].count
    slots[node.parent].total_cell_size += slots[index].total_cell_size
  }

  for index, node in nodes {
    var next = slots[index].first
    for child in node.first_child..node.children_end {
      slots[child].first = next
      next += slots[child].count
    }
  }

  slots
}

pub fn Outline.path(self, index: Size) -> HeadingPath {
  var path = HeadingPath { positions: [], texts: [], kind: @nodes[index].kind }
  var at = if path.kind is :subtotal { @nodes[index].parent } else { index }
  while at != root {
    decreases at

    path.positions.push(@nodes[at].position)
    path.texts.push(@nodes[at].label.text)
    at = @nodes[at].parent
  }

  path.positions.reverse()
  path.texts.reverse()
  path
}
