// Places headings along their axis: from left to right for columns, and downward for rows.
import ./geometry { Span }
import ./outline { Outline, root }

// Returns each node's span, given the room that its label takes along the axis.
pub fn assign_spans(outline: Outline, label_sizes: [Int]) -> List<Span> {
  needs = find_needs(outline, label_sizes)
  slot_counts = outline.slots.map(slots => slots.count)

  var spans: List<Span> = [Span { start: 0, end: needs[root] }]
  for index, node in outline.nodes {
    if node.kind is not :open { continue }
    (first, end) = (node.first_child, node.children_end)
    spans.append(divide(spans[index], needs[first..end], slot_counts[first..end]))
  }

  spans
}

// Returns the least room for each node that holds its label and whatever is beneath it.
fn find_needs(outline: Outline, label_sizes: [Int]) -> List<Int> {
  var needs = List.filled(outline.nodes.size, 0)
  for index, node in reverse outline.nodes {
    beneath = if node.kind is :open {
      needs[node.first_child..node.children_end].sum()
    } else {
      node.cell_size
    }

    needs[index] = max(label_sizes[index], beneath)
  }

  needs
}

// Cuts a parent's span into one for each child. Each gets what it needs, and the spare room is
// shared so that every slot grows by the same amount, give or take one unit.
fn divide(whole: Span, needs: [Int], slot_counts: [Size]) -> List<Span> {
  var spare = whole.size() - needs.sum(), slots_left = slot_counts.sum()
  var parts = List<Span>(), start = whole.start
  for index, need in needs {
    share = if index == needs.size - 1 { spare } else { spare * slot_counts[index] / slots_left }
    parts.push(Span { start, end: start + need + share })
    start += need + share
    spare -= share
    slots_left -= slot_counts[index]
  }

  parts
}
