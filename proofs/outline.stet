// What follows for the whole tree, given that each node mirrors its own entry.
part of outline

pub proof fn node_is_visible(outline: Outline, index: Int) {
  require root < index < outline.nodes.size
  claim visible_in(outline.tree).has(outline.entries[index])

  spec parent = outline.nodes[index].parent
  node_is_a_part(outline, index)
  descendant_is_visible(outline, parent, outline.entries[index])
}

proof fn node_is_a_part(outline: Outline, index: Int) {
  require root < index < outline.nodes.size

  spec parent = outline.nodes[index].parent
  claim parent < index
  claim outline.entries[parent].parts[index - outline.nodes[parent].first_child]
    == outline.entries[index]
}

proof fn descendant_is_visible(outline: Outline, index: Int, entry: Entry) {
  require 0 <= index < outline.nodes.size and outline.entries[index].descendants().has(entry)
  decreases index
  claim visible_in(outline.tree).has(entry)

  if index != root {
    node_is_a_part(outline, index)
    descendant_is_visible(outline, outline.nodes[index].parent, entry)
  }
}

// No two nodes have the same path.
pub proof fn paths_differ(outline: Outline, a: Int, b: Int) {
  require 0 <= a < outline.nodes.size and 0 <= b < outline.nodes.size
  require outline.entries[a].positions == outline.entries[b].positions
  require outline.entries[a].kind == outline.entries[b].kind
  decreases a
  claim a == b

  if a != root and b != root {
    paths_differ(outline, outline.nodes[a].parent, outline.nodes[b].parent)
    node_is_a_part(outline, a)
    node_is_a_part(outline, b)
    unfold have_own_positions(outline.entries[outline.nodes[a].parent].parts)
  }
}

pub proof fn entry_leads_back(outline: Outline, index: Int) {
  require 0 <= index < outline.nodes.size
  claim outline.index_of(outline.entries[index]) == index

  paths_differ(outline, index, outline.index_of(outline.entries[index]))
}
