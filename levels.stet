// Places headings across their axis: downward for columns, and from left to right for rows.
import ./geometry { Span }
import ./outline { Node, Outline, max_extent, root }
import ./squeezing { Allowance, shrink, total_need, total_size }
import ./tree { Length, Limit, max_length }

// Level n runs from edges[n] to edges[n + 1]. Level 0 is the root's, and takes no room.
pub type Levels { pub readonly edges: List<Int> }
  claim @edges.size > 1 and @edges[0] == 0 and @edges[1] == 0 and @edges.is_sorted()
  claim every edge in @edges { 0 <= edge <= max_extent }

// Makes the header as thin as it can be, given the room that each node's label takes across it.
pub fn Levels.new(outline: Outline, label_sizes: [Length]) -> Levels {
  proved require label_sizes.size == outline.nodes.size and label_sizes[root] == 0
  claim every i, node in outline.nodes { result.has_room(node, label_sizes[i]) }

  nodes = outline.nodes
  var thickest: List<Int> = [0]
  for index, node in nodes {
    invariant 0 < thickest.size <= nodes.size and thickest[0] == 0
    invariant every size in thickest { 0 <= size <= max_length }
    invariant every i in 0..index {
      nodes[i].level < thickest.size
        and (nodes[i].kind is not :open or thickest[nodes[i].level] >= label_sizes[i])
    }

    thickest.grow_to(node.level + 1, 0)
    if node.kind is :open {
      thickest[node.level] = max(thickest[node.level], label_sizes[index])
    }
  }

  var edges: List<Int> = [0]
  for level, size in thickest {
    invariant every i in 0..level { edges[i + 1] == edges[i] + thickest[i] }
    invariant every i, edge in edges { 0 <= edge <= i * max_length }

    edges.push(edges[level] + size)
  }

  // The other headings all reach the last level, so that one makes whatever room they still need.
  var end = edges[thickest.size]
  for index, node in nodes {
    invariant end <= max_extent and (thickest.size > 1 or end == 0)
    invariant every i in 0..index {
      nodes[i].level < thickest.size and end >= edges[nodes[i].level] + label_sizes[i]
    }

    end = max(end, edges[node.level] + label_sizes[index])
  }

  edges[thickest.size] = end
  Levels { edges }
}

// Each level's need, which is the greatest among its labels'. Stretched headings don't count.
pub fn Levels.needs(self, nodes: [Node], label_needs: [Length]) -> List<Int> {
  proved require label_needs.size == nodes.size
  proved require every i, node in nodes { @has_room(node, label_needs[i]) }
  claim @would_hold(result, nodes, label_needs) and @has_at_least(result)
  claim every level, need in result { @is_need_in(need, level, nodes, label_needs) }
  claim every sizes: List<Int> {
    if @would_hold(sizes, nodes, label_needs) { result.sum() <= sizes.sum() }
  } by {
    sum_is_no_more(result, sizes)
  }

  var needs = List.filled(@last_level() + 1, 0)
  for index, node in nodes {
    if node.kind is :open or node.level == @last_level() {
      needs[node.level] = max(needs[node.level], label_needs[index])
    }
  }

  needs
}

// It's 0, or the need of one of the level's own labels.
spec fn Levels.is_need_in(self, need: Int, level: Int, nodes: [Node], needs: [Length]) -> Bool {
  need == 0 or any i, node in nodes {
    node.level == level and not @is_stretched(node) and i < needs.size and needs[i] == need
  }
}

proof fn sum_is_no_more(a: [Int], b: [Int]) {
  require a.size == b.size and every i, each in a { each <= b[i] }
  claim a.sum() <= b.sum()

  if a.size > 0 { sum_is_no_more(a[1..], b[1..]) }
}

// Whether levels of these sizes would have room for every label but the stretched headings'.
pub spec fn Levels.would_hold(self, sizes: [Int], nodes: [Node], label_sizes: [Length]) -> Bool {
  sizes.size == @edges.size - 1
    and label_sizes.size == nodes.size
    and (every size in sizes { size >= 0 })
    and every i, node in nodes {
      @has_level_of(node) and (@is_stretched(node) or label_sizes[i] <= sizes[node.level])
    }
}

pub spec fn Levels.has_at_least(self, sizes: [Int]) -> Bool {
  sizes.size == @edges.size - 1
    and every level, size in sizes { 0 <= size <= @edges[level + 1] - @edges[level] }
}

// Makes the header exactly as thick as the limit. `last_own` is the room that the last level's own
// labels take, so stretched headings added whatever else it has. That's the first to go.
pub fn Levels.squeezed(self, limit: Limit, last_own: Length, needs: [Int]) -> Levels {
  proved require @thickness() > limit and @has_at_least(needs) and needs[@last_level()] <= last_own
  claim result.thickness() == limit and result.edges.size == @edges.size
  claim if needs.sum() <= limit { result.has_at_least(needs) }

  // No level grows, so nor does any run of them.
  claim every a in 0..@edges.size {
    every b in a..@edges.size { result.edges[b] - result.edges[a] <= @edges[b] - @edges[a] }
  }

  last = @last_level()
  var edges = copy @edges
  edges[last + 1] = min(@thickness(), max(limit, edges[last] + last_own))
  if edges[last + 1] > limit {
    levels =
      List.filled_by(last + 1, i => Allowance { size: edges[i + 1] - edges[i], need: needs[i] })
    proof levels_add_up(edges, needs, levels, levels.size)
    shrunk = shrink(levels, limit)
    for level, size in shrunk {
      invariant edges.size == @edges.size
        and edges[0] == 0
        and edges[level] == shrunk[..level].sum()
      invariant every a in 0..=level {
        every b in a..=level { 0 <= edges[b] - edges[a] <= @edges[b] - @edges[a] }
      }

      invariant every i in 0..level { edges[i + 1] - edges[i] == shrunk[i] }

      edges[level + 1] = edges[level] + size
    }
  }

  Levels { edges }
}

proof fn levels_add_up(edges: [Int], needs: [Int], levels: [Allowance], count: Int) {
  require 0 <= count <= levels.size < edges.size and needs.size == levels.size
  require every i, level in levels {
    level.size == edges[i + 1] - edges[i] and level.need == needs[i]
  }

  claim total_size(levels[..count]) == edges[count] - edges[0]
  claim total_need(levels[..count]) == needs[..count].sum()

  if count > 0 { levels_add_up(edges, needs, levels, count - 1) }
}

pub fn Levels.last_level(self) -> Size { @edges.size - 2 }

// Whether a heading covers more levels than its own, to reach the body.
pub spec fn Levels.is_stretched(self, node: Node) -> Bool {
  node.kind is not :open and node.level != @last_level()
}

pub spec fn Levels.has_room(self, node: Node, size: Int) -> Bool {
  @has_level_of(node) and @band(node).end - @band(node).start >= size
}

pub spec fn Levels.has_level_of(self, node: Node) -> Bool { node.level + 1 < @edges.size }

pub fn Levels.thickness(self) -> Int { @edges[@edges.size - 1] }

// An open group covers its own level. Any other heading stretches on to the body, through the
// levels that its branch doesn't have.
pub fn Levels.band(self, node: Node) -> Span {
  proved require @has_level_of(node)

  end = if node.kind is :open { @edges[node.level + 1] } else { @thickness() }
  Span { start: @edges[node.level], end }
}
