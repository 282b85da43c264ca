// Restates what's known of an axis's nodes in terms of the caller's tree.
part of axis

pub proof fn tree_is_laid_out(axis: Axis) {
  claim axis.lays_out(axis.tree())

  entry_leads_back(axis.outline, root)
  node_spans_its_parts(axis, root)
  descendants_have_nodes(axis.outline, root)
  prove every entry in visible_in(axis.tree()) { axis.spans_its_parts(entry) } by {
    node_spans_its_parts(axis, axis.outline.index_of(entry))
  }
}

proof fn node_spans_its_parts(axis: Axis, index: Int) {
  require 0 <= index < axis.outline.nodes.size

  spec entry = axis.outline.entries[index]
  claim axis.spans_its_parts(entry)

  spec node = axis.outline.nodes[index]
  entry_leads_back(axis.outline, index)
  prove every at, part in entry.parts { axis.outline.index_of(part) == node.first_child + at } by {
    entry_leads_back(axis.outline, node.first_child + at)
  }

  prove entry.parts.map(part => axis.span_of(part))
    == axis.placement.spans[node.first_child..node.children_end]
}
