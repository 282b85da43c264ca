// Places headings across their axis: downward for columns, and from left to right for rows.
import ./geometry { Span }
import ./outline { Node, Outline, max_extent, root }
import ./tree { Length, max_length }

// Level n runs from edges[n] to edges[n + 1]. Level 0 is the root's, and takes no room.
pub type Levels { pub readonly edges: List<Int> }
  claim @edges.size > 1 and @edges[0] == 0 and @edges[1] == 0 and @edges.is_sorted()
  claim every edge in @edges { 0 <= edge <= max_extent }

// Makes the header as thin as it can be, given the room that each node's label takes across it.
pub fn Levels.new(outline: Outline, label_sizes: [Length]) -> Levels {
  proved require label_sizes.size == outline.nodes.size and label_sizes[root] == 0
  claim every i, node in outline.nodes { result.has_room(node, label_sizes[i]) }

  nodes = outline.nodes
  var thickest: List<Int> = [0]
  for index, node in nodes {
    invariant 0 < thickest.size <= nodes.size and thickest[0] == 0
    invariant every size in thickest { 0 <= size <= max_length }
    invariant every i in 0..index {
      nodes[i].level < thickest.size
        and (nodes[i].kind is not :open or thickest[nodes[i].level] >= label_sizes[i])
    }

    thickest.grow_to(node.level + 1, 0)
    if node.kind is :open {
      thickest[node.level] = max(thickest[node.level], label_sizes[index])
    }
  }

  var edges: List<Int> = [0]
  for level, size in thickest {
    invariant every i in 0..level { edges[i + 1] == edges[i] + thickest[i] }
    invariant every i, edge in edges { 0 <= edge <= i * max_length }

    edges.push(edges[level] + size)
  }

  // The other headings all reach the last level, so that one makes whatever room they still need.
  var end = edges[thickest.size]
  for index, node in nodes {
    invariant end <= max_extent and (thickest.size > 1 or end == 0)
    invariant every i in 0..index {
      nodes[i].level < thickest.size and end >= edges[nodes[i].level] + label_sizes[i]
    }

    end = max(end, edges[node.level] + label_sizes[index])
  }

  edges[thickest.size] = end
  Levels { edges }
}

pub fn Levels.with_edges(take edges: List<Int>) -> Levels {
  proved require edges.size > 1 and edges[0] == 0 and edges[1] == 0 and edges.is_sorted()
  proved require every edge in edges { 0 <= edge <= max_extent }

  Levels { edges }
}

pub fn Levels.last_level(self) -> Size { @edges.size - 2 }

pub fn Levels.thickness(self) -> Int { @edges[@edges.size - 1] }

// An open group covers its own level. Any other heading stretches on to the body, through the
// levels that its branch doesn't have.
pub fn Levels.band(self, node: Node) -> Span {
  proved require @has_level_of(node)

  end = if node.kind is :open { @edges[node.level + 1] } else { @thickness() }
  Span { start: @edges[node.level], end }
}

// The rest are terms for claims.

// Whether a heading covers more levels than its own, to reach the body.
pub spec fn Levels.is_stretched(self, node: Node) -> Bool {
  node.kind is not :open and node.level != @last_level()
}

pub spec fn Levels.has_room(self, node: Node, size: Int) -> Bool {
  @has_level_of(node) and @band(node).end - @band(node).start >= size
}

pub spec fn Levels.has_level_of(self, node: Node) -> Bool { node.level + 1 < @edges.size }
