// Small ragged tables, with empty labels, empty trees and every option among them.
import crosstab { Align, Heading, Label, Layout, Subtotal, Tree, Window }
import random { Rng }

// Each label has a text of its own, so that a test can tell which heading a cell came from.
fn random_label(edit rng: Rng, text: Str) -> Label {
  Label { text, width: rng.below(13), height: rng.below(3) }
}

fn random_cell_size(edit rng: Rng) -> Int? {
  if rng.below(4) == 0 { 1 + rng.below(5) } else { none }
}

fn random_subtotal(edit rng: Rng, name: Str) -> Subtotal? {
  if rng.below(2) == 0 { return none }
  Subtotal {
    label: random_label(edit rng, "{name} total"),
    side: if rng.below(2) == 0 { :before } else { :after },
    cell_size: random_cell_size(edit rng),
  }
}

fn random_headings(edit rng: Rng, parent: Str, count: Int, depth: Int) -> List<Heading> {
  var headings = List<Heading>()
  for position in 0..count {
    name = "{parent}.{position}"
    child_count = if depth > 1 { rng.below(4) } else { 0 }
    headings.push(Heading {
      label: random_label(edit rng, name),
      children: random_headings(edit rng, name, child_count, depth - 1),
      is_collapsed: rng.below(5) == 0,
      subtotal: random_subtotal(edit rng, name),
      cell_size: random_cell_size(edit rng),
    })
  }

  headings
}

pub fn random_tree(edit rng: Rng) -> Tree {
  (count, depth) = (rng.below(5), 1 + rng.below(4))
  Tree {
    headings: random_headings(edit rng, "", count, depth),
    cell_size: 1 + rng.below(3),
    total: random_subtotal(edit rng, ""),
    align_x: Align.all[rng.below(3)],
    align_y: Align.all[rng.below(3)],
    turn_up_to: if rng.below(3) == 0 { rng.below(13) } else { 99 },
  }
}

// It may be smaller than the headers, larger than the table, or scrolled past either end.
pub fn random_window(edit rng: Rng, layout: Layout) -> Window {
  Window {
    width: rng.below(layout.header_width() + 25),
    height: rng.below(layout.header_height() + 25),
    scroll_x: rng.below(layout.width() - layout.header_width() + 8) - 4,
    scroll_y: rng.below(layout.height() - layout.header_height() + 8) - 4,
  }
}

pub fn whole_window(layout: Layout) -> Window {
  Window { width: layout.width(), height: layout.height() }
}
