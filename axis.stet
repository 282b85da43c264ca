// The rows or the columns of a table.
//
// An axis is laid out upright, and then turned and squeezed. After that it's only viewed.
part squeezing, viewing, searching, pinning
part proofs/axis, proofs/squeezing, proofs/viewing, proofs/pinning

import ./cells { HeadingCell, Slot }
import ./entries { Entry, slots_in, top_entry, total_entry, visible_in }
import ./fitting { Fit, best_fit, usual_room }
import ./frame { Frame, Pane }
import ./geometry { Direction, Rect, Span }
import ./levels { Levels }
import ./outline {
  Node, Outline, descendants_have_nodes, entry_leads_back, is_above, is_above_if_prefix, max_extent,
  node_is_visible, paths_differ, root, root_is_above, descendants_are_beneath, slots_are_counted,
  slots_are_numbered,
}
import ./placement { Placement, is_fitted_to }
import ./shrinking { Allowance, shrink, total_need, total_size }
import ./sticky { place_label }
import ./tree { Form, HeadingPath, Kind, Length, Limit, Settings, Side, Tree, max_length }
import ./turning { Turning, excess_of, role_of }

pub type Axis {
  pub readonly direction: Direction,
  outline: Outline,
  placement: Placement,
  settings: Settings,
  pub readonly is_squeezed: ProofOnly<Bool> = proof_only(false),
}
  claim @placement.suits(@outline, @direction)
  claim @settings == @outline.tree.settings()
  claim if @is_squeezed {
    labels_give_way(@outline, @placement, @direction)
  } else {
    @outline.keeps_to_label_limit()
  }

  // Turning never takes a column header over its limit, so one that's squeezed is all upright.
  claim if @direction is :columns and @settings.header_limit is some(limit) {
    @placement.thickness() <= limit or not @placement.is_sideways.has(true)
  }

// Lays out a tree with every heading upright.
pub fn Axis.new(tree: Tree, direction: Direction) -> Axis {
  claim result.direction == direction and not result.placement.is_sideways.has(true)
  claim result.tree() == tree and not result.is_squeezed

  outline = Outline(tree)
  placement = Placement(outline, direction, List.filled(outline.nodes.size, false))
  Axis { direction, outline, placement, settings: tree.settings() }
}

// Turns narrow headings sideways, if that shrinks the table that this axis makes with the other.
// Rows also turn if it stays the same size, and their levels then pass the header limit by less.
pub fn Axis.turn_headings(edit self, other: Axis) {
  proved require not @is_squeezed
  claim identical(self, old self)
    or @area_with(other) < (old self).area_with(other)
    or (@direction is :rows
      and @area_with(other) == (old self).area_with(other)
      and @excess() < (old self).excess())
  claim @tree() == (old self).tree()

  choice = Turning {
    outline: @outline,
    direction: @direction,
    upright: @placement,
    other: other.placement,
    turn_up_to: @settings.turn_up_to,
    limit: role_of(@settings.header_limit, @direction),
  }

  better = choice.find_better() else return
  @placement = better
}

pub fn Axis.length(self) -> Int { @placement.length() }

pub fn Axis.thickness(self) -> Int { @placement.thickness() }

pub fn Axis.slot_count(self) -> Size {
  claim result == slots_in(@tree()).size

  proof slots_are_counted(@outline, root)
  @outline.slot_counts[root]
}

// The rest are terms for claims.

pub spec fn Axis.tree(self) -> Tree { @outline.tree }

// Where one of the tree's visible headings lies along the axis, before any scrolling.
pub spec fn Axis.span_of(self, entry: Entry) -> Span { @placement.spans[@outline.index_of(entry)] }

// Where it lies across the axis.
pub spec fn Axis.band_of(self, entry: Entry) -> Span {
  @placement.levels.band(@outline.nodes[@outline.index_of(entry)])
}

// The tree's top headings span the whole axis from the header's outer edge, and the rest are nested
// beneath them.
pub spec fn Axis.lays_out(self, tree: Tree) -> Bool {
  top = top_entry(tree)
  @tree() == tree
    and @span_of(top).start == 0
    and @span_of(top).end == @length()
    and @band_of(top).end == 0
    and @spans_its_parts(top)
    and every entry in visible_in(tree) { @spans_its_parts(entry) }
}

// An open group spans exactly its children and its subtotal, which are directly beneath it. Any
// other heading stretches to the body.
pub spec fn Axis.spans_its_parts(self, entry: Entry) -> Bool {
  if entry.kind is not :open { return @band_of(entry).end == @thickness() }
  @span_of(entry).is_tiled_by(entry.parts.map(part => @span_of(part)))
    and every part in entry.parts { @band_of(part).start == @band_of(entry).end }
}

pub spec fn Axis.area_with(self, other: Axis) -> Int {
  (@length() + other.thickness()) * (@thickness() + other.length())
}

// How far the levels pass the header limit, without stretched headings.
pub spec fn Axis.excess(self) -> Int {
  limit = @tree().header_limit else return 0
  excess_of(@placement, @outline, @direction, limit)
}
