// Small ragged tables, with empty labels, empty trees and every option among them.
import crosstab { Align, Form, Heading, Label, Layout, Subtotal, Tree, Window }
import random { Rng }

// Each label has a text of its own, so that a test can tell which heading a cell came from.
fn random_label(edit rng: Rng, text: Str) -> Label {
  Label { text, width: rng.below(13), height: rng.below(3) }
}

fn random_cell_size(edit rng: Rng) -> Int? {
  if rng.below(4) == 0 { 1 + rng.below(5) } else { none }
}

fn random_subtotal(edit rng: Rng, name: Str) -> Subtotal? {
  if rng.below(2) == 0 { return none }
  Subtotal {
    label: random_label(edit rng, "{name} total"),
    side: if rng.below(2) == 0 { :before } else { :after },
    cell_size: random_cell_size(edit rng),
  }
}

fn random_headings(edit rng: Rng, parent: Str, count: Int, depth: Int) -> List<Heading> {
  var headings = List<Heading>()
  for position in 0..count {
    name = "{parent}.{position}"
    child_count = if depth > 1 { rng.below(4) } else { 0 }
    headings.push(Heading {
      label: random_label(edit rng, name),
      children: random_headings(edit rng, name, child_count, depth - 1),
      is_collapsed: rng.below(5) == 0,
      subtotal: random_subtotal(edit rng, name),
      cell_size: random_cell_size(edit rng),
    })
  }

  headings
}

pub fn random_tree(edit rng: Rng) -> Tree {
  (count, depth) = (rng.below(5), 1 + rng.below(4))
  Tree {
    headings: random_headings(edit rng, "", count, depth),
    cell_size: 1 + rng.below(3),
    total: random_subtotal(edit rng, ""),
    align_x: Align.all[rng.below(3)],
    align_y: Align.all[rng.below(3)],
    turn_up_to: if rng.below(3) == 0 { rng.below(13) } else { 99 },
  }
}

pub fn change_labels(tree: Tree, change: fn(Label) -> Label) -> Tree {
  Tree {
    ..tree,
    headings: change_headings(tree.headings, change),
    total: tree.total.map(total => Subtotal { ..total, label: change(total.label) }),
  }
}

fn change_headings(headings: [Heading], change: fn(Label) -> Label) -> List<Heading> {
  var changed = List<Heading>()
  for heading in headings {
    changed.push(Heading {
      ..heading,
      label: change(heading.label),
      children: change_headings(heading.children, change),
      subtotal: heading.subtotal.map(sum => Subtotal { ..sum, label: change(sum.label) }),
    })
  }

  changed
}

// The forms are in no order of size, and may be larger than the label itself.
pub fn with_random_forms(edit rng: Rng, tree: Tree) -> Tree {
  change_labels(tree, label => {
    count = rng.below(4)
    other_forms = List.filled_by(count, i => {
      Form { text: "{label.text} form {i + 1}", width: rng.below(13), height: rng.below(5) }
    })

    Label { ..label, other_forms }
  })
}

// It has other forms, and both limits, one or neither.
pub fn random_limited_tree(edit rng: Rng) -> Tree {
  plain = random_tree(edit rng)
  var tree = with_random_forms(edit rng, plain)

  // It takes a low limit to squeeze a column header, and a high one to let it turn.
  highest = if rng.below(2) == 0 { 5 } else { 30 }
  if rng.below(5) > 0 { tree.header_limit = 1 + rng.below(highest) }
  if rng.below(2) > 0 { tree.label_limit = 1 + rng.below(12) }
  tree
}

pub fn random_trees(edit rng: Rng, has_limits: Bool) -> (Tree, Tree) {
  if has_limits {
    return (random_limited_tree(edit rng), random_limited_tree(edit rng))
  }

  (random_tree(edit rng), random_tree(edit rng))
}

// Usually asks for pinning, whether or not the tree ends up with a total.
fn with_random_pin(edit rng: Rng, tree: Tree) -> Tree {
  Tree {
    ..tree,
    total: tree.total else random_subtotal(edit rng, ""),
    is_total_pinned: rng.below(5) > 0,
  }
}

pub fn random_pinned_trees(edit rng: Rng, has_limits: Bool) -> (Tree, Tree) {
  (rows, columns) = random_trees(edit rng, has_limits)
  (with_random_pin(edit rng, rows), with_random_pin(edit rng, columns))
}

// It may be smaller than the headers, larger than the table, or scrolled past either end.
pub fn random_window(edit rng: Rng, layout: Layout) -> Window {
  Window {
    width: rng.below(layout.header_width() + 25),
    height: rng.below(layout.header_height() + 25),
    scroll_x: rng.below(layout.width() - layout.header_width() + 8) - 4,
    scroll_y: rng.below(layout.height() - layout.header_height() + 8) - 4,
  }
}
