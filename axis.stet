// The rows or the columns of a table once they're laid out, and the part of them that a window
// shows.
part pinning, searching, proofs/axis, proofs/pinning

import ./cells { HeadingCell, Slot }
import ./entries { Entry, slots_in, top_entry, total_entry, visible_in }
import ./fitting { Fit, best_fit, usual_room }
import ./frame { Frame, Pane }
import ./geometry { Direction, Rect, Span }
import ./levels { Levels }
import ./outline {
  Outline, descendants_have_nodes, entry_leads_back, is_above, is_above_if_prefix, max_extent,
  node_is_visible, paths_differ, root, root_is_above, descendants_are_beneath, slots_are_counted,
  slots_are_numbered,
}
import ./placement { Placement }
import ./sticky { place_label }
import ./tree { Form, HeadingPath, Kind, Length, Limit, Settings, Side, Tree, max_length }
import ./turning { excess_of, find_better, has_room_to_turn, is_narrow }

pub type Axis {
  pub readonly direction: Direction,
  outline: Outline,
  placement: Placement,
  settings: Settings,
  pub readonly is_squeezed: ProofOnly<Bool> = proof_only(false),
}
  claim @placement.suits(@outline, @direction)
  claim @settings == @outline.tree.settings()
  claim if @is_squeezed {
    labels_give_way(@outline, @placement, @direction)
  } else {
    @outline.keeps_to_label_limit()
  }

  // Turning never takes a column header over its limit, so one that's squeezed is all upright.
  claim if @direction is :columns and @settings.header_limit is some(limit) {
    @placement.thickness() <= limit or not @placement.is_sideways.has(true)
  }

spec fn labels_give_way(outline: Outline, placement: Placement, direction: Direction) -> Bool {
  placement.is_sideways.size == outline.nodes.size and every i, node in outline.nodes {
    placement.levels.has_level_of(node)
      and node.fit.gives_way(
        outline.entries[i].label,
        outline.tree.label_limit,
        placement.levels.band(node).end - placement.levels.band(node).start,
        direction,
        placement.is_sideways[i],
      )
  }
}

// Lays out a tree with every heading upright.
pub fn Axis.new(tree: Tree, direction: Direction) -> Axis {
  claim result.direction == direction and not result.placement.is_sideways.has(true)
  claim result.tree() == tree and not result.is_squeezed

  outline = Outline(tree)
  placement = Placement(outline, direction, List.filled(outline.nodes.size, false))
  Axis { direction, outline, placement, settings: tree.settings() }
}

// Turns narrow headings sideways, if that shrinks the table that this axis makes with the other.
// Rows also turn if it stays the same size, and their levels then pass the header limit by less.
pub fn Axis.turn_headings(edit self, other: Axis) {
  proved require not @is_squeezed
  claim identical(self, old self)
    or @area_with(other) < (old self).area_with(other)
    or (@direction is :rows
      and @area_with(other) == (old self).area_with(other)
      and @excess() < (old self).excess())
  claim @tree() == (old self).tree()

  limit = if @settings.header_limit is some(most) { Int(most) } else { max_extent }

  // Turning only ever thins a row header, so just the columns' limit can stand in its way.
  is_candidate = List.filled_by(@outline.nodes.size, index => {
    node = @outline.nodes[index]
    node.fit.width <= @settings.turn_up_to
      and is_narrow(node.fit, @outline.body_sizes[index], @direction)
      and (@direction is :rows or has_room_to_turn(node, @placement.levels, limit))
  })

  better =
    find_better(@outline, @direction, is_candidate, @placement, other.placement, limit) else return
  @placement = better
}

// How far the levels pass the header limit, without stretched headings.
pub spec fn Axis.excess(self) -> Int {
  limit = @tree().header_limit else return 0
  excess_of(@placement, @outline, @direction, limit)
}

// Squeezes the header to its limit if it's over that, and has the labels give way.
pub fn Axis.squeeze(edit self) {
  proved require not @is_squeezed
  claim @is_squeezed_from(old self)
  claim @spares_labels_of(old self)

  limit = @settings.header_limit else return
  if @thickness() <= limit { return }

  levels = @squeezed_levels(limit)
  fits = List.filled_by(@outline.nodes.size, index => @fit_in(levels, index))
  @outline.show(fits)
  @placement = Placement.in_levels(@outline, @direction, levels, @placement.is_sideways)
  @is_squeezed = proof_only(true)
}

// A header that's within its limit is left alone. Any other ends up exactly at its limit, with the
// same labels sideways.
pub spec fn Axis.is_squeezed_from(self, before: Axis) -> Bool {
  if before.tree().header_limit is some(limit) and before.thickness() > limit {
    @is_squeezed
      and @thickness() == limit
      and @tree() == before.tree()
      and @placement.is_sideways == before.placement.is_sideways
  } else {
    not @is_squeezed and identical(self, before)
  }
}

// If there's any way to share out the header limit that has room for every label but the stretched
// headings', none of those labels is cut unless it already was, by the label limit.
pub spec fn Axis.spares_labels_of(self, before: Axis) -> Bool {
  every sizes: List<Int> {
    not before.could_fit_in(sizes) or @cuts_only_stretched(before)
  }
}

spec fn Axis.could_fit_in(self, sizes: [Int]) -> Bool {
  limit = @tree().header_limit else return true
  sizes.size == @placement.levels.last_level() + 1
    and sizes.sum() <= limit
    and (every size in sizes { size >= 0 })
    and every i, node in @outline.nodes {
      @placement.levels.is_stretched(node) or @could_fit(i, sizes[node.level])
    }
}

spec fn Axis.could_fit(self, index: Int, thickness: Int) -> Bool {
  0 <= index < @outline.nodes.size
    and @outline.nodes[index].fit.could_fit(
      @outline.entries[index].label,
      @tree().label_limit,
      thickness,
      @direction,
      @placement.is_sideways[index],
    )
}

spec fn Axis.cuts_only_stretched(self, before: Axis) -> Bool {
  @outline.nodes.size == before.outline.nodes.size and every i, node in @outline.nodes {
    not @is_cut(i) or before.is_cut(i) or @placement.levels.is_stretched(node)
  }
}

spec fn Axis.is_cut(self, index: Int) -> Bool {
  0 <= index < @outline.nodes.size
    and @outline.nodes[index].fit.is_cut_from(@outline.entries[index].label)
}

// Shares the header limit among the levels, by what their labels need.
fn Axis.squeezed_levels(self, limit: Limit) -> Levels {
  proved require not @is_squeezed and @settings.header_limit == limit and @thickness() > limit

  spec edges = @placement.levels.edges
  claim result.thickness() == limit and result.edges.size == edges.size
  claim every a in 0..edges.size {
    every b in a..edges.size { result.edges[b] - result.edges[a] <= edges[b] - edges[a] }
  }

  claim every sizes: List<Int> {
    if @could_fit_in(sizes) {
      every i, node in @outline.nodes {
        result.is_stretched(node) or @could_fit(i, result.band(node).size())
      }
    }
  }

  label_needs = List.filled_by(@outline.nodes.size, index => @need_of(index))
  needs = @placement.levels.needs(@outline.nodes, label_needs)
  prove every sizes: List<Int> {
    if @could_fit_in(sizes) {
      @placement.levels.would_hold(sizes, @outline.nodes, label_needs)
    }
  }

  @placement.levels.squeezed(limit, @placement.last_level_own(@outline, @direction), needs)
}

// The least thickness that a node's label can give way to, without being cut any further.
fn Axis.need_of(self, index: Size) -> Length {
  proved require index < @outline.labels.size and not @is_squeezed
  claim result <= @outline.nodes[index].fit.thickness(@direction, @placement.is_sideways[index])
  claim every thickness: Int { @could_fit(index, thickness) == (result <= thickness) }

  is_sideways = @placement.is_sideways[index]
  var need = @outline.nodes[index].fit.thickness(@direction, is_sideways)
  if is_sideways { return need }

  // If form 0 is within the label limit, it's the one that's shown.
  others = @outline.labels[index].other_forms
  for at, form in others {
    invariant every each in others[..at] {
      each.width > (@settings.label_limit else max_length)
        or need <= if @direction is :rows { each.width } else { each.height }
    }

    if form.width <= (@settings.label_limit else max_length) {
      need = min(need, if @direction is :rows { form.width } else { form.height })
    }
  }

  need
}

// What there's room for of a node's label, once the header is squeezed to these levels.
fn Axis.fit_in(self, levels: Levels, index: Size) -> Fit {
  proved require index < @outline.labels.size and levels.has_level_of(@outline.nodes[index])
  proved require not @is_squeezed

  spec band = levels.band(@outline.nodes[index])
  claim result.gives_way(
    @outline.entries[index].label,
    @settings.label_limit,
    band.end - band.start,
    @direction,
    @placement.is_sideways[index],
  )

  node = @outline.nodes[index]
  is_sideways = @placement.is_sideways[index]
  room =
    usual_room(@settings.label_limit).in_cell(levels.band(node).size(), @direction, is_sideways)
  if is_sideways { node.fit.cut_to(room) } else { best_fit(@outline.labels[index], room) }
}

pub spec fn Axis.tree(self) -> Tree { @outline.tree }

// Where one of the tree's visible headings lies along the axis, before any scrolling.
pub spec fn Axis.span_of(self, entry: Entry) -> Span { @placement.spans[@outline.index_of(entry)] }

// Where it lies across the axis.
pub spec fn Axis.band_of(self, entry: Entry) -> Span {
  @placement.levels.band(@outline.nodes[@outline.index_of(entry)])
}

// The tree's top headings span the whole axis from the header's outer edge, and the rest are nested
// beneath them.
pub spec fn Axis.lays_out(self, tree: Tree) -> Bool {
  top = top_entry(tree)
  @tree() == tree
    and @span_of(top).start == 0
    and @span_of(top).end == @length()
    and @band_of(top).end == 0
    and @spans_its_parts(top)
    and every entry in visible_in(tree) { @spans_its_parts(entry) }
}

// An open group spans exactly its children and its subtotal, which are directly beneath it. Any
// other heading stretches to the body.
pub spec fn Axis.spans_its_parts(self, entry: Entry) -> Bool {
  if entry.kind is not :open { return @band_of(entry).end == @thickness() }
  @span_of(entry).is_tiled_by(entry.parts.map(part => @span_of(part)))
    and every part in entry.parts { @band_of(part).start == @band_of(entry).end }
}

pub spec fn Axis.area_with(self, other: Axis) -> Int {
  (@length() + other.thickness()) * (@thickness() + other.length())
}

pub fn Axis.length(self) -> Int { @placement.length() }

pub fn Axis.thickness(self) -> Int { @placement.thickness() }

pub fn Axis.slot_count(self) -> Size {
  claim result == slots_in(@tree()).size

  proof slots_are_counted(@outline, root)
  @outline.slot_counts[root]
}

// The cell shows one of the tree's visible headings, in that heading's place moved along by
// `shift`.
pub spec fn Axis.has_cell(self, cell: HeadingCell, shift: Int) -> Bool {
  any entry in visible_in(@tree()) {
    cell.shows(entry)
      and @is_place_of(entry, cell.whole, shift)
      and @has_label_of(entry, cell)
      and cell.is_cut_only_at_need(entry, @tree())
  }
}

// The cell's label has the form and the size that the limits call for, whatever the window. Its
// cell's thickness only counts in a squeezed header.
pub spec fn Axis.has_label_of(self, entry: Entry, cell: HeadingCell) -> Bool {
  index = @outline.index_of(entry)
  fit = @outline.nodes[index].fit
  thickness = if @is_squeezed { @band_of(entry).end - @band_of(entry).start } else { max_length }
  cell.is_sideways == @placement.is_sideways[index]
    and cell.form == fit.form
    and cell.label_width() == fit.width
    and cell.label_height() == fit.height
    and fit.gives_way(entry.label, @tree().label_limit, thickness, @direction, cell.is_sideways)
}

pub spec fn Axis.is_place_of(self, entry: Entry, whole: Rect, shift: Int) -> Bool {
  (span, band) = (@span_of(entry), @band_of(entry))
  along = (span.start + shift, span.end - span.start)
  across = (band.start, band.end - band.start)
  (x, y) = if @direction is :rows { (across, along) } else { (along, across) }
  (whole.x, whole.width) == x and (whole.y, whole.height) == y
}

spec fn Axis.is_clipped(self, cell: HeadingCell, frame: Frame) -> Bool {
  (x, y) = if @direction is :rows {
    (frame.across, frame.along)
  } else {
    (frame.along, frame.across)
  }

  cell.is_clipped_to(x.start, y.start, x.end, y.end)
}

// The slot has the path and at least the cell size that the tree has at its index. It's in that
// heading's place, moved along by `shift`.
pub spec fn Axis.has_slot(self, slot: Slot, shift: Int) -> Bool {
  entry = slots_in(@tree()).get(slot.index) else return false
  entry.has_path(slot.path)
    and entry.kind is not :open
    and visible_in(@tree()).has(entry)
    and slot.whole.start == @span_of(entry).start + shift
    and slot.whole.end == @span_of(entry).end + shift
    and slot.whole.end - slot.whole.start >= (entry.cell_size else @tree().cell_size)
}

// Returns the heading cells that the frame shows, each group before its children.
fn Axis.frame_cells(self, frame: Frame) -> List<HeadingCell> {
  claim every cell in result { @has_cell(cell, frame.shift()) and @is_clipped(cell, frame) }
  claim every cell in result {
    cell.holds_label() and cell.keeps_label_in_sight() and cell.obeys(@tree())
  }

  claim every along: Int, across: Int {
    result.count(cell => @direction.is_in(cell.area, along, across)) == Int(
      frame.shows(along, @length()) and frame.across.has(across) and 0 <= across < @thickness()
    )
  }

  var cells = List<HeadingCell>()
  indexes = @nodes_in(frame)
  for at, index in indexes {
    invariant every along: Int, across: Int {
      cells.count(cell => @direction.is_in(cell.area, along, across))
        == if @is_in_header(frame, along, across) {
          @count_covering(indexes[..at], frame.to_axis(along), across)
        } else {
          0
        }
    }

    if @heading_cell(index, frame) is some(cell) { cells.push(cell) }
  }

  cells
}

spec fn Axis.is_in_header(self, frame: Frame, along: Int, across: Int) -> Bool {
  frame.along.start <= along < frame.along.end
    and frame.across.start <= across < frame.across.end
    and 0 <= across < @thickness()
}

// Returns none if the frame shows nothing of the node's cell.
fn Axis.heading_cell(self, index: Size, frame: Frame) -> HeadingCell? {
  proved require @is_in_frame(index, frame)
  claim if result is some(cell) { @has_cell(cell, frame.shift()) and @is_clipped(cell, frame) }
  claim if result is some(cell) {
    cell.holds_label() and cell.keeps_label_in_sight() and cell.obeys(@tree())
  }

  claim every along: Int, across: Int {
    (result is some(cell) and @direction.is_in(cell.area, along, across))
      == (@is_in_header(frame, along, across) and @covers(index, frame.to_axis(along), across))
  }

  node = @outline.nodes[index]
  span = frame.to_window(@placement.spans[index])
  band = @placement.levels.band(node)
  whole = @direction.rect(span, band)
  area = @direction.rect(span.clip(frame.along), band.clip(frame.across))
  if area.width <= 0 or area.height <= 0 { return none }

  proof node_is_visible(@outline, index)
  proof entry_leads_back(@outline, index)
  is_sideways = @placement.is_sideways[index]
  label_area = Rect.of(
    place_label(
      node.fit.shown_width(is_sideways),
      @settings.align_x,
      whole.x_span(),
      area.x_span(),
    ),
    place_label(
      node.fit.shown_height(is_sideways),
      @settings.align_y,
      whole.y_span(),
      area.y_span(),
    ),
  )

  Form { text, width, height } = @outline.form(index)
  HeadingCell {
    area,
    whole,
    label_area,
    is_sideways,
    text,
    form: node.fit.form,
    is_cut: node.fit.width < width or node.fit.height < height,
    path: @outline.path(index),
  }
}

// Returns the slots that the frame shows, in order.
fn Axis.frame_slots(self, frame: Frame) -> List<Slot> {
  claim every slot in result {
    @has_slot(slot, frame.shift()) and slot.is_clipped_to(frame.along.start, frame.along.end)
  }

  claim every along: Int {
    result.count(slot => slot.span.has(along)) == Int(frame.shows(along, @length()))
  }

  var slots = List<Slot>()
  indexes = @nodes_in(frame)
  for at, index in indexes {
    invariant every along: Int {
      slots.count(slot => slot.span.has(along))
        == if frame.along.has(along) {
          @count_covering(indexes[..at], frame.to_axis(along), @thickness())
        } else {
          0
        }
    }

    if @outline.nodes[index].kind is not :open { slots.push(@slot(index, frame)) }
  }

  prove indexes[..indexes.size] == indexes
  slots
}

fn Axis.slot(self, index: Size, frame: Frame) -> Slot {
  proved require @is_in_frame(index, frame)
  proved require @outline.nodes[index].kind is not :open
  claim @has_slot(result, frame.shift())
    and result.is_clipped_to(frame.along.start, frame.along.end)

  proof node_is_visible(@outline, index)
  proof slots_are_counted(@outline, root)
  proof slots_are_numbered(@outline, index)
  proof entry_leads_back(@outline, index)
  whole = frame.to_window(@placement.spans[index])
  span = whole.clip(frame.along)
  Slot { index: @outline.first_slots[index], span, whole, path: @outline.path(index) }
}
