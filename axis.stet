// The rows or the columns of a table once they're laid out, and the part of them that a window
// shows.
part viewing, searching, pinning
part proofs/axis, proofs/viewing, proofs/pinning

import ./cells { HeadingCell, Slot }
import ./entries { Entry, slots_in, top_entry, total_entry, visible_in }
import ./fitting { Fit, best_fit, usual_room }
import ./frame { Frame, Pane }
import ./geometry { Direction, Rect, Span }
import ./levels { Levels }
import ./outline {
  Outline, descendants_have_nodes, entry_leads_back, is_above, is_above_if_prefix, max_extent,
  node_is_visible, paths_differ, root, root_is_above, descendants_are_beneath, slots_are_counted,
  slots_are_numbered,
}
import ./placement { Placement }
import ./sticky { place_label }
import ./tree { Form, HeadingPath, Kind, Length, Limit, Settings, Side, Tree, max_length }
import ./turning { excess_of, find_better, has_room_to_turn, is_narrow }

pub type Axis {
  pub readonly direction: Direction,
  outline: Outline,
  placement: Placement,
  settings: Settings,
  pub readonly is_squeezed: ProofOnly<Bool> = proof_only(false),
}
  claim @placement.suits(@outline, @direction)
  claim @settings == @outline.tree.settings()
  claim if @is_squeezed {
    labels_give_way(@outline, @placement, @direction)
  } else {
    @outline.keeps_to_label_limit()
  }

  // Turning never takes a column header over its limit, so one that's squeezed is all upright.
  claim if @direction is :columns and @settings.header_limit is some(limit) {
    @placement.thickness() <= limit or not @placement.is_sideways.has(true)
  }

spec fn labels_give_way(outline: Outline, placement: Placement, direction: Direction) -> Bool {
  placement.is_sideways.size == outline.nodes.size and every i, node in outline.nodes {
    placement.levels.has_level_of(node)
      and node.fit.gives_way(
        outline.entries[i].label,
        outline.tree.label_limit,
        placement.levels.band(node).end - placement.levels.band(node).start,
        direction,
        placement.is_sideways[i],
      )
  }
}

// Lays out a tree with every heading upright.
pub fn Axis.new(tree: Tree, direction: Direction) -> Axis {
  claim result.direction == direction and not result.placement.is_sideways.has(true)
  claim result.tree() == tree and not result.is_squeezed

  outline = Outline(tree)
  placement = Placement(outline, direction, List.filled(outline.nodes.size, false))
  Axis { direction, outline, placement, settings: tree.settings() }
}

// Turns narrow headings sideways, if that shrinks the table that this axis makes with the other.
// Rows also turn if it stays the same size, and their levels then pass the header limit by less.
pub fn Axis.turn_headings(edit self, other: Axis) {
  proved require not @is_squeezed
  claim identical(self, old self)
    or @area_with(other) < (old self).area_with(other)
    or (@direction is :rows
      and @area_with(other) == (old self).area_with(other)
      and @excess() < (old self).excess())
  claim @tree() == (old self).tree()

  limit = if @settings.header_limit is some(most) { Int(most) } else { max_extent }

  // Turning only ever thins a row header, so just the columns' limit can stand in its way.
  is_candidate = List.filled_by(@outline.nodes.size, index => {
    node = @outline.nodes[index]
    node.fit.width <= @settings.turn_up_to
      and is_narrow(node.fit, @outline.body_sizes[index], @direction)
      and (@direction is :rows or has_room_to_turn(node, @placement.levels, limit))
  })

  better =
    find_better(@outline, @direction, is_candidate, @placement, other.placement, limit) else return
  @placement = better
}

// How far the levels pass the header limit, without stretched headings.
pub spec fn Axis.excess(self) -> Int {
  limit = @tree().header_limit else return 0
  excess_of(@placement, @outline, @direction, limit)
}

// Squeezes the header to its limit if it's over that, and has the labels give way.
pub fn Axis.squeeze(edit self) {
  proved require not @is_squeezed
  claim @is_squeezed_from(old self)
  claim @spares_labels_of(old self)

  limit = @settings.header_limit else return
  if @thickness() <= limit { return }

  levels = @squeezed_levels(limit)
  fits = List.filled_by(@outline.nodes.size, index => @fit_in(levels, index))
  @outline.show(fits)
  @placement = Placement.in_levels(@outline, @direction, levels, @placement.is_sideways)
  @is_squeezed = proof_only(true)
}

// A header that's within its limit is left alone. Any other ends up exactly at its limit, with the
// same labels sideways.
pub spec fn Axis.is_squeezed_from(self, before: Axis) -> Bool {
  if before.tree().header_limit is some(limit) and before.thickness() > limit {
    @is_squeezed
      and @thickness() == limit
      and @tree() == before.tree()
      and @placement.is_sideways == before.placement.is_sideways
  } else {
    not @is_squeezed and identical(self, before)
  }
}

// If there's any way to share out the header limit that has room for every label but the stretched
// headings', none of those labels is cut unless it already was, by the label limit.
pub spec fn Axis.spares_labels_of(self, before: Axis) -> Bool {
  every sizes: List<Int> {
    not before.could_fit_in(sizes) or @cuts_only_stretched(before)
  }
}

spec fn Axis.could_fit_in(self, sizes: [Int]) -> Bool {
  limit = @tree().header_limit else return true
  sizes.size == @placement.levels.last_level() + 1
    and sizes.sum() <= limit
    and (every size in sizes { size >= 0 })
    and every i, node in @outline.nodes {
      @placement.levels.is_stretched(node) or @could_fit(i, sizes[node.level])
    }
}

spec fn Axis.could_fit(self, index: Int, thickness: Int) -> Bool {
  0 <= index < @outline.nodes.size
    and @outline.nodes[index].fit.could_fit(
      @outline.entries[index].label,
      @tree().label_limit,
      thickness,
      @direction,
      @placement.is_sideways[index],
    )
}

spec fn Axis.cuts_only_stretched(self, before: Axis) -> Bool {
  @outline.nodes.size == before.outline.nodes.size and every i, node in @outline.nodes {
    not @is_cut(i) or before.is_cut(i) or @placement.levels.is_stretched(node)
  }
}

spec fn Axis.is_cut(self, index: Int) -> Bool {
  0 <= index < @outline.nodes.size
    and @outline.nodes[index].fit.is_cut_from(@outline.entries[index].label)
}

// Shares the header limit among the levels, by what their labels need.
fn Axis.squeezed_levels(self, limit: Limit) -> Levels {
  proved require not @is_squeezed and @settings.header_limit == limit and @thickness() > limit

  spec edges = @placement.levels.edges
  claim result.thickness() == limit and result.edges.size == edges.size
  claim every a in 0..edges.size {
    every b in a..edges.size { result.edges[b] - result.edges[a] <= edges[b] - edges[a] }
  }

  claim every sizes: List<Int> {
    if @could_fit_in(sizes) {
      every i, node in @outline.nodes {
        result.is_stretched(node) or @could_fit(i, result.band(node).size())
      }
    }
  }

  label_needs = List.filled_by(@outline.nodes.size, index => @need_of(index))
  needs = @placement.levels.needs(@outline.nodes, label_needs)
  prove every sizes: List<Int> {
    if @could_fit_in(sizes) {
      @placement.levels.would_hold(sizes, @outline.nodes, label_needs)
    }
  }

  @placement.levels.squeezed(limit, @placement.last_level_own(@outline, @direction), needs)
}

// The least thickness that a node's label can give way to, without being cut any further.
fn Axis.need_of(self, index: Size) -> Length {
  proved require index < @outline.labels.size and not @is_squeezed
  claim result <= @outline.nodes[index].fit.thickness(@direction, @placement.is_sideways[index])
  claim every thickness: Int { @could_fit(index, thickness) == (result <= thickness) }

  is_sideways = @placement.is_sideways[index]
  var need = @outline.nodes[index].fit.thickness(@direction, is_sideways)
  if is_sideways { return need }

  // If form 0 is within the label limit, it's the one that's shown.
  others = @outline.labels[index].other_forms
  for at, form in others {
    invariant every each in others[..at] {
      each.width > (@settings.label_limit else max_length)
        or need <= if @direction is :rows { each.width } else { each.height }
    }

    if form.width <= (@settings.label_limit else max_length) {
      need = min(need, if @direction is :rows { form.width } else { form.height })
    }
  }

  need
}

// What there's room for of a node's label, once the header is squeezed to these levels.
fn Axis.fit_in(self, levels: Levels, index: Size) -> Fit {
  proved require index < @outline.labels.size and levels.has_level_of(@outline.nodes[index])
  proved require not @is_squeezed

  spec band = levels.band(@outline.nodes[index])
  claim result.gives_way(
    @outline.entries[index].label,
    @settings.label_limit,
    band.end - band.start,
    @direction,
    @placement.is_sideways[index],
  )

  node = @outline.nodes[index]
  is_sideways = @placement.is_sideways[index]
  room =
    usual_room(@settings.label_limit).in_cell(levels.band(node).size(), @direction, is_sideways)
  if is_sideways { node.fit.cut_to(room) } else { best_fit(@outline.labels[index], room) }
}

pub spec fn Axis.tree(self) -> Tree { @outline.tree }

// Where one of the tree's visible headings lies along the axis, before any scrolling.
pub spec fn Axis.span_of(self, entry: Entry) -> Span { @placement.spans[@outline.index_of(entry)] }

// Where it lies across the axis.
pub spec fn Axis.band_of(self, entry: Entry) -> Span {
  @placement.levels.band(@outline.nodes[@outline.index_of(entry)])
}

// The tree's top headings span the whole axis from the header's outer edge, and the rest are nested
// beneath them.
pub spec fn Axis.lays_out(self, tree: Tree) -> Bool {
  top = top_entry(tree)
  @tree() == tree
    and @span_of(top).start == 0
    and @span_of(top).end == @length()
    and @band_of(top).end == 0
    and @spans_its_parts(top)
    and every entry in visible_in(tree) { @spans_its_parts(entry) }
}

// An open group spans exactly its children and its subtotal, which are directly beneath it. Any
// other heading stretches to the body.
pub spec fn Axis.spans_its_parts(self, entry: Entry) -> Bool {
  if entry.kind is not :open { return @band_of(entry).end == @thickness() }
  @span_of(entry).is_tiled_by(entry.parts.map(part => @span_of(part)))
    and every part in entry.parts { @band_of(part).start == @band_of(entry).end }
}

pub spec fn Axis.area_with(self, other: Axis) -> Int {
  (@length() + other.thickness()) * (@thickness() + other.length())
}

pub fn Axis.length(self) -> Int { @placement.length() }

pub fn Axis.thickness(self) -> Int { @placement.thickness() }

pub fn Axis.slot_count(self) -> Size {
  claim result == slots_in(@tree()).size

  proof slots_are_counted(@outline, root)
  @outline.slot_counts[root]
}
