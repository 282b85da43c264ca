// Flattens a tree into the headings that are visible, with a node for each subtotal.
part proofs/outline

import ./entries {
  Entry, children_are_parts, have_own_positions, parts_have_own_positions, parts_of, slots_in,
  top_entry, visible_in,
}
import ./fitting { Fit, best_fit, usual_room }
import ./tree { CellSize, Form, Heading, HeadingPath, Kind, Label, Subtotal, Tree, max_length }

// The first node stands for the whole tree. It has level 0 to itself, and takes no room.
pub const root = 0

// With many more than this, a table's width or height might not fit in an Int. A tree so large
// would take hundreds of gigabytes.
pub const max_nodes = 1_000_000_000

pub fn too_many_headings() -> never { panic("a tree has to show fewer than a billion headings") }

// No axis is longer or thicker than this.
pub const max_extent = max_nodes * max_length

pub data Node {
  text: Text,  // That of form 0, which paths carry.
  fit: Fit,    // What's shown of its label.
  kind: Kind,
  level: Size,
  parent: Size,
  position: Size,  // Among its parent's headings, not counting a subtotal.
  cell_size: CellSize,

  // Its children, including its subtotal, are the nodes first_child..children_end.
  first_child: Size = 0,
  children_end: Size = 0,
}

// The nodes are in breadth-first order, so siblings are side by side, somewhere after their parent.
pub type Outline {
  pub readonly nodes: List<Node>,

  // For each node, the first of the slots that it spans, their number, and their cell sizes' sum.
  pub readonly first_slots: List<Int>,
  pub readonly slot_counts: List<Int>,
  pub readonly body_sizes: List<Int>,

  // Each node's label, with all its forms. Only a limit can call for those, so without one this is
  // empty, and no time is spent on copying them.
  pub readonly labels: List<Label>,

  pub readonly tree: ProofOnly<Tree>,
  pub readonly entries: ProofOnly<List<Entry>>,  // What each node stands for.
}
  claim is_tree(@nodes) and @body_sizes.size == @nodes.size <= max_nodes
  claim every count in @slot_counts { 0 <= count <= max_nodes }
  claim every size in @body_sizes { 0 <= size <= max_extent }
  claim are_slot_counts(@nodes, @slot_counts)
    and are_first_slots(@nodes, @slot_counts, @first_slots)
  claim mirrors(@nodes, @entries, @tree, @nodes.size)
  claim are_labels_of(@labels, @entries, @tree)
  claim every i, node in @nodes { node.fit.form <= @entries[i].label.other_forms.size }
  claim @tree.has_limits() or are_whole(@nodes, @entries)

pub spec fn are_labels_of(labels: [Label], entries: [Entry], tree: Tree) -> Bool {
  if not tree.has_limits() { return labels.size == 0 }
  labels.size == entries.size and every i, label in labels { label == entries[i].label }
}

pub spec fn are_whole(nodes: [Node], entries: [Entry]) -> Bool {
  nodes.size == entries.size and every i, node in nodes { node.fit == Fit.whole(entries[i].label) }
}

pub spec fn is_tree(nodes: [Node]) -> Bool {
  has_root(nodes)
    and (every index in 1..nodes.size { has_parent(nodes, index) })
    and every index in 0..nodes.size { has_children_if_open(nodes, index) }
}

pub spec fn has_root(nodes: [Node]) -> Bool {
  nodes.size > 0
    and nodes[root].kind is :open
    and nodes[root].level == 0
    and nodes[root].fit.width == 0
    and nodes[root].fit.height == 0
}

pub spec fn has_parent(nodes: [Node], index: Int) -> Bool {
  0 <= index < nodes.size
    and nodes[index].parent < index
    and nodes[nodes[index].parent].first_child <= index < nodes[nodes[index].parent].children_end
    and nodes[index].level == nodes[nodes[index].parent].level + 1 <= index
}

// Only the root can be open without having any.
pub spec fn has_children_if_open(nodes: [Node], index: Int) -> Bool {
  if not (0 <= index < nodes.size) { return false }
  (first, end) = (nodes[index].first_child, nodes[index].children_end)
  if nodes[index].kind is not :open { return first == 0 and end == 0 }
  index < first <= end <= nodes.size
    and (first < end or index == root)
    and every child in first..end { nodes[child].parent == index }
}

// The root stands for the tree, and a node's children for its entry's parts. That's only said of
// the children of the nodes before `done`.
pub spec fn mirrors(nodes: [Node], entries: [Entry], tree: Tree, done: Int) -> Bool {
  entries.size == nodes.size > 0
    and entries[root] == top_entry(tree)
    and (every index in 1..nodes.size { mirrors_entry(nodes, entries, tree.cell_size, index) })
    and every index in 0..done { mirrors_parts(nodes, entries, index) }
}

pub spec fn mirrors_entry(nodes: [Node], entries: [Entry], usual_size: Int, index: Int) -> Bool {
  0 <= index < nodes.size == entries.size
    and nodes[index].parent < index
    and nodes[index].stands_for(entries[index], entries[nodes[index].parent], usual_size)
}

pub spec fn mirrors_parts(nodes: [Node], entries: [Entry], index: Int) -> Bool {
  if not (0 <= index < nodes.size == entries.size) { return false }
  (first, end) = (nodes[index].first_child, nodes[index].children_end)
  first <= end <= entries.size
    and entries[index].parts == entries[first..end]
    and (first == end or have_own_positions(entries[index].parts))
}

pub spec fn Node.stands_for(self, entry: Entry, parent: Entry, usual_size: Int) -> Bool {
  @text == entry.label.text
    and @kind == entry.kind
    and @cell_size == (entry.cell_size else usual_size)
    and if @kind is :subtotal {
      entry.positions == parent.positions and entry.texts == parent.texts and entry.parts.size == 0
    } else {
      entry.positions == parent.positions + [@position]
        and entry.texts == parent.texts + [@text]
        and (entry.parts.size > 0) == (@kind is :open)
    }
}

// Each label has given way to the label limit, and to nothing else.
pub spec fn Outline.keeps_to_label_limit(self) -> Bool {
  widest = Int(@tree.label_limit else max_length)
  every i, node in @nodes {
    node.fit.is_best_within(@entries[i].label, widest, max_length)
      and node.fit.is_cut_to(@entries[i].label, widest, max_length)
  }
}

pub fn Outline.new(tree: Tree) -> Outline {
  claim result.tree == tree and result.keeps_to_label_limit()

  (nodes, entries, labels) = list_visible(tree)
  cell_sizes = nodes.map(node => if node.kind is :open { 0 } else { Int(node.cell_size) })
  slot_counts = add_up(nodes, cell_sizes.map(size => Int(size > 0)))
  body_sizes = add_up(nodes, cell_sizes)
  first_slots = number_slots(nodes, slot_counts)
  var outline = Outline {
    nodes,
    first_slots,
    slot_counts,
    body_sizes,
    labels,
    tree: proof_only(tree),
    entries,
  }

  if tree.label_limit is not none {
    outline.show(outline.labels.map(label => best_fit(label, usual_room(tree.label_limit))))
  }

  outline
}

// Changes what's shown of each node's label.
pub fn Outline.show(edit self, fits: [Fit]) {
  proved require fits.size == @labels.size > 0 and fits[root].width == 0 and fits[root].height == 0
  proved require every i, fit in fits { fit.form <= @labels[i].other_forms.size }
  claim @nodes.size == fits.size
  claim every i, node in @nodes { node == Node { ..(old @nodes)[i], fit: fits[i] } }

  for index, fit in fits { @nodes[index].fit = fit }
}

// The form that's shown of a node's label, before any cutting.
pub fn Outline.form(self, index: Size) -> Form {
  proved require root < index < @nodes.size
  claim result == @entries[index].label.forms()[@nodes[index].fit.form]

  node = @nodes[index]
  if @labels.size > 0 { return @labels[index].form(node.fit.form) }
  Form { text: node.text, width: node.fit.width, height: node.fit.height }
}

// What's beneath a node in the caller's tree, which is shown if the node is open.
type Branch { headings: [Heading], subtotal: read Subtotal? }

spec fn Branch.is_beneath(self, entry: Entry) -> Bool {
  entry.kind is not :open
    or entry.parts == parts_of(entry.positions, entry.texts, @headings, @subtotal)
}

// One of an open group's parts in the caller's tree: a child, or its subtotal.
type Part { label: read Label, kind: Kind, position: Size, cell_size: CellSize, branch: Branch }

// Returns a group's children in order, with its subtotal on the side that it asks for.
fn Branch.parts(self, usual_size: CellSize, group: ProofOnly<Entry>) -> List<Part> {
  proved require group.kind is :open and @is_beneath(group)
  claim result.size == group.parts.size == @headings.size + Int(@subtotal is not none)
  claim every i, part in result { part.is_entry(group.parts[i], group, usual_size) }

  proof children_are_parts(group.positions, group.texts, @headings, @subtotal)
  spec first = Int(@subtotal is some(sum) and sum.side is :before)
  var parts = List<Part>()
  parts.reserve(@headings.size + 1)
  for position, heading in @headings {
    invariant parts.size == position
    invariant every i, part in parts { part.is_entry(group.parts[first + i], group, usual_size) }

    parts.push(Part {
      label: heading.label,
      kind: heading.kind(),
      position,
      cell_size: heading.cell_size else usual_size,
      branch: Branch { headings: heading.children, subtotal: heading.subtotal },
    })
  }

  if @subtotal is some(sum) {
    parts.insert(if sum.side is :before { 0 } else { parts.size }, Part {
      label: sum.label,
      kind: :subtotal,
      position: 0,
      cell_size: sum.cell_size else usual_size,
      branch: Branch { headings: [], subtotal: none },
    })
  }

  parts
}

spec fn Part.is_entry(self, entry: Entry, parent: Entry, usual_size: Int) -> Bool {
  @label == entry.label
    and @branch.is_beneath(entry)
    and @node(root, 0).stands_for(entry, parent, usual_size)
}

fn Part.node(self, parent: Size, level: Size) -> Node {
  Node {
    text: @label.text,
    fit: Fit.whole(@label),
    kind: @kind,
    level,
    parent,
    position: @position,
    cell_size: @cell_size,
  }
}

fn list_visible(tree: Tree) -> (List<Node>, ProofOnly<List<Entry>>, List<Label>) {
  claim is_tree(result.0) and result.0.size <= max_nodes
  claim mirrors(result.0, result.1, tree, result.0.size)
  claim are_whole(result.0, result.1) and are_labels_of(result.2, result.1, tree)

  label = Label { text: "", width: 0, height: 0 }
  top = Node {
    text: "",
    fit: Fit.whole(label),
    kind: :open,
    level: 0,
    parent: root,
    position: 0,
    cell_size: tree.cell_size,
  }

  // Each of these has an item for each node, except that only a tree with limits keeps its labels.
  var nodes: List<Node> = [top]
  var branches: List<Branch> = [Branch { headings: tree.headings, subtotal: tree.total }]
  var entries: ProofOnly<List<Entry>> = proof_only([top_entry(tree)])
  var labels: List<Label> = if tree.has_limits() { [label] } else { [] }

  var index = 0
  while index < nodes.size {
    // The nodes before index have their children.
    invariant 0 <= index <= nodes.size and is_tree_up_to(nodes, index)
    invariant mirrors(nodes, entries, tree, index) and branches.size == nodes.size
    invariant every i in 0..nodes.size { branches[i].is_beneath(entries[i]) }
    decreases max_nodes - index

    if nodes[index].kind is :open {
      branch = branches[index]
      group: ProofOnly<Entry> = proof_only(entries[index])
      parts = branch.parts(tree.cell_size, group)
      children = parts.map(part => part.node(index, nodes[index].level + 1))
      proof parts_have_own_positions(group.positions, group.texts, branch.headings, branch.subtotal)
      adopt(edit nodes, edit entries, index, children, proof_only(tree))
      if nodes.size > max_nodes { too_many_headings() }
      for at, part in parts {
        invariant branches.size == nodes.size - parts.size + at
        invariant every i, each in branches { each.is_beneath(entries[i]) }
        invariant are_labels_of(labels, entries[..branches.size], tree)

        branches.push(part.branch)
        if tree.has_limits() { labels.push(part.label) }
      }
    }

    index += 1
  }

  (nodes, entries, labels)
}

spec fn stand_for_parts(children: [Node], group: Entry, usual_size: Int) -> Bool {
  children.size == group.parts.size
    and every i, child in children { child.stands_for(group.parts[i], group, usual_size) }
}

// The nodes from `done` on haven't been given their children yet.
spec fn is_tree_up_to(nodes: [Node], done: Int) -> Bool {
  has_root(nodes)
    and 0 <= done
    and (every index in 1..nodes.size { has_parent(nodes, index) })
    and (every index in 0..done { has_children_if_open(nodes, index) })
    and every index in done..nodes.size {
      nodes[index].first_child == 0 and nodes[index].children_end == 0
    }
}

fn adopt(
  edit nodes: List<Node>,
  edit entries: ProofOnly<List<Entry>>,
  parent: Size,
  take children: List<Node>,
  tree: ProofOnly<Tree>,
) {
  proved require is_tree_up_to(nodes, parent)
    and parent < nodes.size
    and nodes[parent].kind is :open
  proved require children.size > 0 or parent == root
  proved require every child in children { child.is_new(parent, nodes[parent].level + 1) }
  proved require mirrors(nodes, entries, tree, parent)
  proved require stand_for_parts(children, entries[parent], tree.cell_size)
  proved require have_own_positions(entries[parent].parts)
  claim is_tree_up_to(nodes, parent + 1) and nodes.size >= old nodes.size
  claim entries == old entries + (old entries)[parent].parts
  claim mirrors(nodes, entries, tree, parent + 1)

  nodes[parent].first_child = nodes.size
  nodes.append(children)
  nodes[parent].children_end = nodes.size
  entries = proof_only(entries + entries[parent].parts)
}

spec fn Node.is_new(self, parent: Int, level: Int) -> Bool {
  @parent == parent and @level == level and @first_child == 0 and @children_end == 0
}

pub spec fn sum_between(values: [Int], start: Int, end: Int) -> Int {
  if 0 <= start <= end <= values.size { values[start..end].sum() } else { 0 }
}

pub spec fn are_slot_counts(nodes: [Node], counts: [Int]) -> Bool {
  counts.size == nodes.size and every i, node in nodes {
    counts[i]
      == Int(node.kind is not :open) + sum_between(counts, node.first_child, node.children_end)
  }
}

pub spec fn are_first_slots(nodes: [Node], counts: [Int], firsts: [Int]) -> Bool {
  firsts.size == nodes.size > 0
    and firsts[root] == 0
    and every index in 1..nodes.size { follows_its_siblings(nodes, counts, firsts, index) }
}

pub spec fn follows_its_siblings(nodes: [Node], counts: [Int], firsts: [Int], index: Int) -> Bool {
  if not (0 < index < firsts.size <= nodes.size == counts.size and nodes[index].parent < index) {
    return false
  }

  parent = nodes[index].parent
  firsts[index]
    == if index == nodes[parent].first_child {
      firsts[parent]
    } else {
      firsts[index - 1] + counts[index - 1]
    }
}

// Adds to each node's amount those of all the nodes beneath it.
fn add_up(nodes: [Node], take amounts: List<Int>) -> List<Int> {
  proved require is_tree(nodes) and amounts.size == nodes.size
  proved require amounts.sum() <= max_extent and every amount in amounts { amount >= 0 }
  claim result.size == nodes.size and every total in result { 0 <= total <= (old amounts).sum() }
  claim every i, node in nodes {
    result[i] == (old amounts)[i] + sum_between(result, node.first_child, node.children_end)
  }

  for index in reverse 1..nodes.size {
    // Amounts only move up the tree, so no total is more than their sum.
    invariant amounts.size == nodes.size and amounts[..index].sum() == (old amounts).sum()
    invariant every i, node in nodes {
      amounts[i]
        == (old amounts)[i] + sum_between(amounts, max(node.first_child, index), node.children_end)
    }

    amounts[nodes[index].parent] += amounts[index]
  }

  amounts
}

fn number_slots(nodes: [Node], counts: [Int]) -> List<Int> {
  proved require is_tree(nodes) and are_slot_counts(nodes, counts)
  proved require nodes.size <= max_nodes and every count in counts { 0 <= count <= max_nodes }
  claim are_first_slots(nodes, counts, result)

  var firsts: List<Int> = [0]
  for index in 1..nodes.size {
    invariant firsts.size == index and firsts[root] == 0
    invariant every first in firsts { 0 <= first <= index * max_nodes }
    invariant every i in 1..index { follows_its_siblings(nodes, counts, firsts, i) }

    parent = nodes[index].parent
    is_first_child = index == nodes[parent].first_child
    firsts.push(if is_first_child { firsts[parent] } else { firsts[index - 1] + counts[index - 1] })
  }

  firsts
}

pub spec fn Outline.index_of(self, entry: Entry) -> Int {
  claim 0 <= result < @nodes.size

  @entries.find(entry) else root
}

pub fn Outline.path(self, index: Size) -> HeadingPath {
  proved require index < @nodes.size
  claim @entries[index].has_path(result)

  var path = HeadingPath { positions: [], texts: [], kind: @nodes[index].kind }
  var at = if path.kind is :subtotal { @nodes[index].parent } else { index }
  depth = @nodes[at].level
  for step in 0..depth {
    invariant at < @nodes.size and @nodes[at].kind is not :subtotal
    invariant @nodes[at].level == depth - step
    invariant @entries[index].positions == @entries[at].positions + path.positions.reversed()
    invariant @entries[index].texts == @entries[at].texts + path.texts.reversed()

    path.positions.push(@nodes[at].position)
    path.texts.push(@nodes[at].text)
    at = @nodes[at].parent
  }

  path.positions.reverse()
  path.texts.reverse()
  path
}
