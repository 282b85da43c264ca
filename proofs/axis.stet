// Restates what's known of an axis's nodes in terms of the caller's tree.
part of axis

pub proof fn tree_is_laid_out(axis: Axis) {
  claim axis.lays_out(axis.tree())

  node_spans_its_parts(axis, root)
  descendants_have_nodes(axis.outline, root)
  prove every entry in visible_in(axis.tree()) { axis.spans_its_parts(entry) } by {
    node_spans_its_parts(axis, axis.outline.index_of(entry))
  }
}

proof fn node_spans_its_parts(axis: Axis, index: Int) {
  require 0 <= index < axis.outline.nodes.size

  spec entry = axis.outline.entries[index]
  claim axis.spans_its_parts(entry)

  spec node = axis.outline.nodes[index]
  prove every at, part in entry.parts { axis.outline.index_of(part) == node.first_child + at } by {
    entry_leads_back(axis.outline, node.first_child + at)
  }

  prove entry.parts.map(part => axis.span_of(part))
    == axis.placement.spans[node.first_child..node.children_end]
}

proof fn ancestor_holds(axis: Axis, a: Int, b: Int) {
  require 0 <= a <= b < axis.outline.nodes.size and is_above(axis.outline, a, b)
  decreases b

  spec entries = axis.outline.entries
  claim a == b or entries[a].kind is :open
  claim axis.placement.spans[a].holds(axis.placement.spans[b])
  claim entries[a].positions.is_prefix_of(entries[b].positions)
  claim entries[a].texts.is_prefix_of(entries[b].texts)

  if a != b { ancestor_holds(axis, a, axis.outline.nodes[b].parent) }
}

// Two nodes overlap only if one is above the other.
proof fn cousins_are_apart(axis: Axis, a: Int, b: Int) {
  require 0 <= a < axis.outline.nodes.size and 0 <= b < axis.outline.nodes.size
  require not is_above(axis.outline, a, b) and not is_above(axis.outline, b, a)
  decreases a + b

  spec spans = axis.placement.spans
  claim spans[a].end <= spans[b].start or spans[b].end <= spans[a].start

  spec nodes = axis.outline.nodes
  if b != root and not is_above(axis.outline, nodes[b].parent, a) {
    cousins_are_apart(axis, a, nodes[b].parent)
    return
  }

  if a != root and not is_above(axis.outline, nodes[a].parent, b) {
    cousins_are_apart(axis, nodes[a].parent, b)
    return
  }

  siblings_are_in_order(axis, min(a, b), max(a, b))
}

proof fn siblings_are_in_order(axis: Axis, a: Int, b: Int) {
  require root < a < b < axis.outline.nodes.size
  require axis.outline.nodes[a].parent == axis.outline.nodes[b].parent
  decreases b

  spec spans = axis.placement.spans
  claim spans[a].end <= spans[b].start

  if a < b - 1 { siblings_are_in_order(axis, a, b - 1) }
}

proof fn has_length(axis: Axis, index: Int) {
  require root < index < axis.outline.nodes.size
  decreases axis.outline.nodes.size - index
  claim axis.placement.spans[index].start < axis.placement.spans[index].end

  spec node = axis.outline.nodes[index]
  if node.kind is :open { has_length(axis, node.first_child) }
}

proof fn slots_are_apart(axis: Axis, a: Int, b: Int) {
  require 0 <= a < axis.outline.nodes.size and axis.outline.entries[a].kind is not :open
  require 0 <= b < axis.outline.nodes.size and axis.outline.entries[b].kind is not :open

  spec spans = axis.placement.spans
  claim a == b or spans[a].end <= spans[b].start or spans[b].end <= spans[a].start

  if is_above(axis.outline, a, b) {
    ancestor_holds(axis, a, b)
  } else if is_above(axis.outline, b, a) {
    ancestor_holds(axis, b, a)
  } else {
    cousins_are_apart(axis, a, b)
  }
}
