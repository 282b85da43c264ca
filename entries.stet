// What a table should show of a tree, which the claims compare the code with. None of this is run.
import ./tree { CellSize, Heading, HeadingPath, Kind, Label, Subtotal, Tree }

// A visible heading or subtotal.
pub spec data Entry {
  positions: List<Int>,
  texts: List<Text>,
  kind: Kind,
  label: Label,
  cell_size: CellSize?,
  parts: List<Entry>,  // An open group's children and its subtotal, in order.
}

pub spec fn Entry.has_path(self, path: HeadingPath) -> Bool {
  path.positions == @positions and path.texts == @texts and path.kind == @kind
}

// All of a tree's visible headings and subtotals.
pub spec fn visible_in(tree: Tree) -> [Entry] { top_entry(tree).descendants() }

pub spec fn Entry.descendants(self) -> [Entry] {
  @parts.flat_map(part => [part] + part.descendants())
}

// The entries that have a row or a column of body cells, in order.
pub spec fn slots_in(tree: Tree) -> [Entry] { top_entry(tree).slots() }

pub spec fn Entry.slots(self) -> [Entry] {
  if @kind is :open { @parts.flat_map(part => part.slots()) } else { [self] }
}

// The whole tree is like an open group that has no label.
pub spec fn top_entry(tree: Tree) -> Entry {
  Entry {
    positions: [],
    texts: [],
    kind: :open,
    label: Label { text: "", width: 0, height: 0 },
    cell_size: none,
    parts: parts_of([], [], tree.headings, tree.total),
  }
}

pub spec fn total_entry(total: Subtotal) -> Entry {
  Entry {
    positions: [],
    texts: [],
    kind: :subtotal,
    label: total.label,
    cell_size: total.cell_size,
    parts: [],
  }
}

// The parts of the open group that has these positions and texts.
pub spec fn parts_of(
  positions: [Int],
  texts: [Text],
  headings: [Heading],
  subtotal: Subtotal?,
) -> [Entry] {
  children = heading_entries(positions, texts, headings, headings.size)
  sum = subtotal else return children
  total = Entry {
    positions,
    texts,
    kind: :subtotal,
    label: sum.label,
    cell_size: sum.cell_size,
    parts: [],
  }

  if sum.side is :before { [total] + children } else { children + [total] }
}

// The first `count` of a group's children.
spec fn heading_entries(
  positions: [Int],
  texts: [Text],
  headings: [Heading],
  count: Int,
) -> [Entry] {
  if not (0 < count <= headings.size) { return [] }
  last = headings[count - 1]
  heading_entries(positions, texts, headings, count - 1)
    + [heading_entry(positions + [count - 1], texts + [last.label.text], last)]
}

pub spec fn heading_entry(positions: [Int], texts: [Text], heading: Heading) -> Entry {
  is_open = heading.children.size > 0 and not heading.is_collapsed
  Entry {
    positions,
    texts,
    kind: if is_open { :open } else if heading.children.size > 0 { :collapsed } else { :leaf },
    label: heading.label,
    cell_size: heading.cell_size,
    parts: if is_open {
      parts_of(positions, texts, heading.children, heading.subtotal)
    } else {
      []
    },
  }
}

// Each child has its own position, whichever side the subtotal is on.
pub proof fn children_are_parts(
  positions: [Int],
  texts: [Text],
  headings: [Heading],
  subtotal: Subtotal?,
) {
  spec parts = parts_of(positions, texts, headings, subtotal)
  spec first = Int(subtotal is some(sum) and sum.side is :before)
  claim parts.size == headings.size + Int(subtotal is not none)
  claim every at in first..first + headings.size {
    parts[at] == heading_entry(
      positions + [at - first],
      texts + [headings[at - first].label.text],
      headings[at - first],
    )
  }

  each_heading_has_an_entry(positions, texts, headings, headings.size)
}

pub spec fn have_own_positions(parts: [Entry]) -> Bool {
  opaque
  every i in 0..parts.size {
    every j in 0..parts.size { i == j or parts[i].positions != parts[j].positions }
  }
}

pub proof fn parts_have_own_positions(
  positions: [Int],
  texts: [Text],
  headings: [Heading],
  subtotal: Subtotal?,
) {
  spec parts = parts_of(positions, texts, headings, subtotal)
  claim have_own_positions(parts)

  children_are_parts(positions, texts, headings, subtotal)
}

proof fn each_heading_has_an_entry(
  positions: [Int],
  texts: [Text],
  headings: [Heading],
  count: Int,
) {
  require 0 <= count <= headings.size

  spec entries = heading_entries(positions, texts, headings, count)
  claim entries.size == count
  claim every i in 0..count {
    entries[i] == heading_entry(positions + [i], texts + [headings[i].label.text], headings[i])
  }
}
