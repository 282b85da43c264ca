// What follows for the whole tree, given that each node mirrors its own entry.
part of outline

pub proof fn node_is_visible(outline: Outline, index: Int) {
  require root < index < outline.nodes.size
  claim visible_in(outline.tree).has(outline.entries[index])

  spec parent = outline.nodes[index].parent
  node_is_a_part(outline, index)
  descendant_is_visible(outline, parent, outline.entries[index])
}

proof fn node_is_a_part(outline: Outline, index: Int) {
  require root < index < outline.nodes.size

  spec parent = outline.nodes[index].parent
  claim parent < index
  claim outline.entries[parent].parts[index - outline.nodes[parent].first_child]
    == outline.entries[index]
}

proof fn descendant_is_visible(outline: Outline, index: Int, entry: Entry) {
  require 0 <= index < outline.nodes.size and outline.entries[index].descendants().has(entry)
  decreases index
  claim visible_in(outline.tree).has(entry)

  if index != root {
    descendant_is_visible(outline, outline.nodes[index].parent, entry)
  }
}

pub proof fn descendants_have_nodes(outline: Outline, index: Int) {
  require 0 <= index < outline.nodes.size
  decreases outline.nodes.size - index
  claim every entry in outline.entries[index].descendants() { outline.entries.has(entry) }

  spec first = outline.nodes[index].first_child
  prove every at, part in outline.entries[index].parts {
    outline.entries.has(part) and every entry in part.descendants() { outline.entries.has(entry) }
  } by {
    descendants_have_nodes(outline, first + at)
  }
}

// No two nodes have the same path.
pub proof fn paths_differ(outline: Outline, a: Int, b: Int) {
  require 0 <= a < outline.nodes.size and 0 <= b < outline.nodes.size
  require outline.entries[a].positions == outline.entries[b].positions
  require (outline.entries[a].kind is :subtotal) == (outline.entries[b].kind is :subtotal)
  decreases a
  claim a == b

  if a != root and b != root {
    paths_differ(outline, outline.nodes[a].parent, outline.nodes[b].parent)
  }
}

pub proof fn entry_leads_back(outline: Outline, index: Int) {
  require 0 <= index < outline.nodes.size
  claim outline.index_of(outline.entries[index]) == index

  paths_differ(outline, index, outline.index_of(outline.entries[index]))
}

// Whether a is b or one of its ancestors.
pub spec fn is_above(outline: Outline, a: Int, b: Int) -> Bool {
  decreases b
  claim if result { a <= b }

  a == b or (root < b < outline.nodes.size and is_above(outline, a, outline.nodes[b].parent))
}

pub proof fn is_above_if_prefix(outline: Outline, a: Int, b: Int) {
  require 0 <= a < outline.nodes.size and 0 <= b < outline.nodes.size
  require outline.nodes[a].kind is :open
  require outline.entries[a].positions.is_prefix_of(outline.entries[b].positions)
  decreases b
  claim is_above(outline, a, b)

  if outline.nodes[b].kind is :subtotal
      or outline.entries[a].positions.size < outline.entries[b].positions.size {
    is_above_if_prefix(outline, a, outline.nodes[b].parent)
  } else {
    paths_differ(outline, a, b)
  }
}

pub proof fn slots_are_counted(outline: Outline, index: Int) {
  require 0 <= index < outline.nodes.size
  decreases (outline.nodes.size - index, outline.nodes.size + 1)
  claim outline.slot_counts[index] == outline.entries[index].slots().size

  slots_of_parts_are_counted(outline, index, outline.entries[index].parts.size)
}

// The slots of a group's first `count` parts.
spec fn slots_before(group: Entry, count: Int) -> [Entry] {
  require 0 <= count <= group.parts.size

  group.parts[..count].flat_map(part => part.slots())
}

proof fn slots_of_parts_are_counted(outline: Outline, index: Int, count: Int) {
  require 0 <= index < outline.nodes.size and 0 <= count <= outline.entries[index].parts.size
  decreases (outline.nodes.size - index, count)

  spec first = outline.nodes[index].first_child
  claim sum_between(outline.slot_counts, first, first + count)
    == slots_before(outline.entries[index], count).size

  if count > 0 {
    slots_of_parts_are_counted(outline, index, count - 1)
    slots_are_counted(outline, first + count - 1)
  }
}

proof fn slots_follow(group: Entry, at: Int) {
  require 0 <= at < group.parts.size and group.kind is :open
  claim slots_before(group, at + 1) == slots_before(group, at) + group.parts[at].slots()
  claim slots_before(group, at + 1).is_prefix_of(group.slots())
}

proof fn first_slot_follows_siblings(outline: Outline, index: Int) {
  require root < index < outline.nodes.size
  decreases index

  spec parent = outline.nodes[index].parent
  spec first = outline.nodes[parent].first_child
  claim outline.first_slots[index]
    == outline.first_slots[parent] + sum_between(outline.slot_counts, first, index)

  if index > first { first_slot_follows_siblings(outline, index - 1) }
}

// A node's slots are among the tree's, starting at its first slot.
pub proof fn slots_are_numbered(outline: Outline, index: Int) {
  require 0 <= index < outline.nodes.size
  decreases index

  spec first = outline.first_slots[index]
  spec slots = outline.entries[index].slots()
  claim 0 <= first
    and first + slots.size <= slots_in(outline.tree).size
    and slots_in(outline.tree)[first..first + slots.size] == slots

  if index != root {
    spec parent = outline.nodes[index].parent
    spec at = index - outline.nodes[parent].first_child
    slots_are_numbered(outline, parent)
    first_slot_follows_siblings(outline, index)
    slots_of_parts_are_counted(outline, parent, at)
    slots_follow(outline.entries[parent], at)
  }
}

pub proof fn has_a_slot(outline: Outline, index: Int) {
  require root < index < outline.nodes.size
  decreases outline.nodes.size - index
  claim outline.slot_counts[index] > 0

  spec node = outline.nodes[index]
  prove every child in node.first_child..node.children_end { outline.slot_counts[child] > 0 } by {
    has_a_slot(outline, child)
  }
}

pub proof fn root_is_above(outline: Outline, index: Int) {
  require 0 <= index < outline.nodes.size
  decreases index
  claim is_above(outline, root, index)

  if index != root { root_is_above(outline, outline.nodes[index].parent) }
}

// Only the root and the total have no position, and the root isn't among these.
pub proof fn descendants_are_beneath(outline: Outline, index: Int) {
  require 0 <= index < outline.nodes.size
  decreases outline.nodes.size - index
  claim every entry in outline.entries[index].descendants() {
    entry.kind is :subtotal or entry.positions.size > 0
  }

  spec first = outline.nodes[index].first_child
  prove every at, part in outline.entries[index].parts {
    (part.kind is :subtotal or part.positions.size > 0)
      and every entry in part.descendants() { entry.kind is :subtotal or entry.positions.size > 0 }
  } by {
    descendants_are_beneath(outline, first + at)
  }
}
