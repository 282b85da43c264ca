// Places headings along their axis: from left to right for columns, and downward for rows.
import ./geometry { Span }
import ./outline { Node, Outline, has_a_slot, max_extent, max_nodes, root }
import ./tree { Length, max_length }

// The spans start at 0, and each open group spans exactly its children, among them its subtotal.
pub spec fn are_nested(nodes: [Node], spans: [Span]) -> Bool {
  spans.size == nodes.size > 0
    and spans[root].start == 0
    and (every span in spans { 0 <= span.start <= span.end <= max_extent })
    and every index in 0..nodes.size { spans_its_children(nodes, spans, index) }
}

pub spec fn spans_its_children(nodes: [Node], spans: [Span], index: Int) -> Bool {
  if not (0 <= index < nodes.size == spans.size) { return false }
  (first, end) = (nodes[index].first_child, nodes[index].children_end)
  nodes[index].kind is not :open
    or (first <= end <= spans.size and spans[index].is_tiled_by(spans[first..end]))
}

// Returns each node's span, given the room that its label takes along the axis.
pub fn assign_spans(outline: Outline, label_sizes: [Length]) -> List<Span> {
  proved require label_sizes.size == outline.nodes.size and label_sizes[root] == 0
  claim are_nested(outline.nodes, result)
  claim every index, span in result { span.end - span.start >= label_sizes[index] }
  claim every index, node in outline.nodes {
    node.kind is :open or result[index].end - result[index].start >= node.cell_size
  }

  nodes = outline.nodes
  least = least_lengths(outline, label_sizes)
  slot_counts = outline.slot_counts

  var spans = List.filled(nodes.size, Span { start: 0, end: least[root] })
  for index, node in nodes {
    invariant spans.size == nodes.size and spans[root].start == 0 and spans[root].end == least[root]
    invariant every span in spans { 0 <= span.start <= span.end <= max_extent }
    invariant every i in 0..index { spans_its_children(nodes, spans, i) }
    invariant every i in 1..nodes.size {
      nodes[i].parent >= index or spans[i].end - spans[i].start >= least[i]
    }

    if node.kind is not :open { continue }
    (first, end) = (node.first_child, node.children_end)
    prove every child in first..end { slot_counts[child] > 0 } by { has_a_slot(outline, child) }
    parts = divide(spans[index], least[first..end], slot_counts[first..end])
    spans[first..end].copy_from(parts)
  }

  spans
}

spec fn length_beneath(node: Node, lengths: [Int]) -> Int {
  if node.kind is not :open { return node.cell_size }
  if node.first_child <= node.children_end <= lengths.size {
    lengths[node.first_child..node.children_end].sum()
  } else {
    0
  }
}

// Returns the least length for each node that holds its label and whatever is beneath it.
fn least_lengths(outline: Outline, label_sizes: [Length]) -> List<Int> {
  proved require label_sizes.size == outline.nodes.size and label_sizes[root] == 0
  claim result.size == outline.nodes.size and every length in result { 0 <= length <= max_extent }
  claim every i, node in outline.nodes {
    result[i] == max(label_sizes[i], length_beneath(node, result))
  }

  var lengths = List.filled(outline.nodes.size, 0)
  for index, node in reverse outline.nodes {
    invariant every i, length in lengths { 0 <= length <= outline.slot_counts[i] * max_length }

    (first, end) = (node.first_child, node.children_end)
    beneath = if node.kind is :open {
      add_lengths(lengths[first..end], proof_only(outline.slot_counts[first..end]))
    } else {
      node.cell_size
    }

    proof if index != root { has_a_slot(outline, index) }
    lengths[index] = max(label_sizes[index], beneath)
  }

  lengths
}

// No child takes more than the longest label for each of its slots, so the sum can't overflow.
fn add_lengths(lengths: [Int], slot_counts: ProofOnly<List<Int>>) -> Int {
  proved require lengths.size == slot_counts.size and slot_counts.sum() <= max_nodes
  proved require every i, length in lengths { 0 <= length <= slot_counts[i] * max_length }
  claim result == lengths.sum() and 0 <= result <= slot_counts.sum() * max_length

  proof lengths_are_bounded(lengths, slot_counts)
  lengths.sum()
}

proof fn lengths_are_bounded(lengths: [Int], slot_counts: [Int]) {
  require lengths.size == slot_counts.size
  require every i, length in lengths { 0 <= length <= slot_counts[i] * max_length }
  claim 0 <= lengths.sum() <= slot_counts.sum() * max_length

  if lengths.size > 0 { lengths_are_bounded(lengths[1..], slot_counts[1..]) }
}

// Cuts a parent's span into one for each child. Each gets its least length, and the spare room is
// shared so that every slot grows by the same amount, give or take one unit.
fn divide(whole: Span, lengths: [Int], slot_counts: [Int]) -> List<Span> {
  proved require lengths.size == slot_counts.size and every length in lengths { length >= 0 }
  proved require slot_counts.sum() <= max_nodes and every count in slot_counts { count > 0 }
  proved require 0 <= whole.start and whole.end <= max_extent
  proved require lengths.sum() <= whole.end - whole.start
    and (lengths.size > 0 or whole.start == whole.end)
  claim result.size == lengths.size and whole.is_tiled_by(result)
  claim every i, part in result { part.end - part.start >= lengths[i] }

  var spare = whole.size() - lengths.sum(), slots_left = slot_counts.sum()
  var parts = List<Span>(), start = whole.start
  for index, length in lengths {
    invariant parts.size == index and slots_left == slot_counts[index..].sum()
    invariant spare >= 0 and (index < lengths.size or spare == 0)
    invariant start + lengths[index..].sum() + spare == whole.end
    invariant Span { start: whole.start, end: start }.is_tiled_by(parts)

    share = if index == lengths.size - 1 {
      spare
    } else {
      share_of(spare, slot_counts[index], slots_left)
    }

    parts.push(Span { start, end: start + length + share })
    start += length + share
    spare -= share
    slots_left -= slot_counts[index]
  }

  parts
}

// What the first `count` of `slot_count` slots get of the spare room. The last get the odd units.
fn share_of(spare: Int, count: Int, slot_count: Int) -> Int {
  proved require spare >= 0 and 0 < count <= slot_count
  claim 0 <= result <= spare

  later_count = slot_count - count
  spare / slot_count * count + max(spare % slot_count - later_count, 0)
}
