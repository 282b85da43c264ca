// Places headings across their axis: downward for columns, and from left to right for rows.
import ./geometry { Span }
import ./outline { Node, Outline }

// Level n runs from edges[n] to edges[n + 1].
pub type Levels { edges: List<Int> }

// Makes the header as thin as it can be, given the room that each node's label takes across it.
pub fn Levels.new(outline: Outline, label_sizes: [Int]) -> Levels {
  // The deepest node comes last.
  var edges = List.filled(outline.nodes[outline.nodes.size - 1].level + 2, 0)
  last = edges.size - 1

  // The nodes are in order of level, so a level's start is settled before its nodes are reached.
  for index, node in outline.nodes {
    far_edge = if node.kind is :open { node.level + 1 } else { last }
    edges[far_edge] = max(edges[far_edge], edges[node.level] + label_sizes[index])
  }

  Levels { edges }
}

pub fn Levels.thickness(self) -> Int { @edges[@edges.size - 1] }

// An open group covers its own level. Any other heading stretches on to the body, through the
// levels that its branch doesn't have.
pub fn Levels.band(self, node: Node) -> Span {
  end = if node.kind is :open { @edges[node.level + 1] } else { @thickness() }
  Span { start: @edges[node.level], end }
}
