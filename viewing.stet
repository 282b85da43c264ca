// Builds the heading cells and the slots that a window shows of an axis.
//
// Every view comes through `heading_cells` and `slots`. Each has `split` cut the frame in two, so
// that a pinned total can have a piece to itself. Each piece is then shown by plain scrolling.
part of axis

// Returns the heading cells that the frame shows, each group before its children.
pub fn Axis.heading_cells(self, frame: Frame) -> List<HeadingCell> {
  claim every cell in result {
    @shows_cell(cell, frame.pane(), frame.across.start, frame.across.end)
  }

  claim every cell in result {
    cell.holds_label() and cell.keeps_label_in_sight() and cell.obeys(@tree())
  }

  claim every along: Int, across: Int {
    result.count(cell => @direction.is_in(cell.area, along, across))
      == Int(@shows_at(frame, along) and frame.across.has(across) and 0 <= across < @thickness())
  }

  (first, second) = @split(frame)
  @frame_cells(first) + @frame_cells(second)
}

// Returns the slots that the frame shows, in order.
pub fn Axis.slots(self, frame: Frame) -> List<Slot> {
  claim every slot in result { @shows_slot(slot, frame.pane()) }
  claim every along: Int {
    result.count(slot => slot.span.has(along)) == Int(@shows_at(frame, along))
  }

  (first, second) = @split(frame)
  @frame_slots(first) + @frame_slots(second)
}

// The heading cells of one piece, by plain scrolling.
fn Axis.frame_cells(self, frame: Frame) -> List<HeadingCell> {
  claim every cell in result { @has_cell(cell, frame.shift()) and @is_clipped(cell, frame) }
  claim every cell in result {
    cell.holds_label() and cell.keeps_label_in_sight() and cell.obeys(@tree())
  }

  claim every along: Int, across: Int {
    result.count(cell => @direction.is_in(cell.area, along, across)) == Int(
      frame.shows(along, @length()) and frame.across.has(across) and 0 <= across < @thickness()
    )
  }

  var cells = List<HeadingCell>()
  indexes = @nodes_in(frame)
  for at, index in indexes {
    invariant every along: Int, across: Int {
      cells.count(cell => @direction.is_in(cell.area, along, across))
        == if @is_in_header(frame, along, across) {
          @count_covering(indexes[..at], frame.to_axis(along), across)
        } else {
          0
        }
    }

    if @heading_cell(index, frame) is some(cell) { cells.push(cell) }
  }

  cells
}

// Returns none if the frame shows nothing of the node's cell.
fn Axis.heading_cell(self, index: Size, frame: Frame) -> HeadingCell? {
  proved require @is_in_frame(index, frame)
  claim if result is some(cell) { @has_cell(cell, frame.shift()) and @is_clipped(cell, frame) }
  claim if result is some(cell) {
    cell.holds_label() and cell.keeps_label_in_sight() and cell.obeys(@tree())
  }

  claim every along: Int, across: Int {
    (result is some(cell) and @direction.is_in(cell.area, along, across))
      == (@is_in_header(frame, along, across) and @covers(index, frame.to_axis(along), across))
  }

  node = @outline.nodes[index]
  span = frame.to_window(@placement.spans[index])
  band = @placement.levels.band(node)
  whole = @direction.rect(span, band)
  area = @direction.rect(span.clip(frame.along), band.clip(frame.across))
  if area.width <= 0 or area.height <= 0 { return none }

  proof node_is_visible(@outline, index)
  proof entry_leads_back(@outline, index)
  is_sideways = @placement.is_sideways[index]
  label_area = Rect.of(
    place_label(
      node.fit.shown_width(is_sideways),
      @settings.align_x,
      whole.x_span(),
      area.x_span(),
    ),
    place_label(
      node.fit.shown_height(is_sideways),
      @settings.align_y,
      whole.y_span(),
      area.y_span(),
    ),
  )

  Form { text, width, height } = @outline.form(index)
  HeadingCell {
    area,
    whole,
    label_area,
    is_sideways,
    text,
    form: node.fit.form,
    is_cut: node.fit.width < width or node.fit.height < height,
    path: @outline.path(index),
  }
}

// The slots of one piece, by plain scrolling.
fn Axis.frame_slots(self, frame: Frame) -> List<Slot> {
  claim every slot in result {
    @has_slot(slot, frame.shift()) and slot.is_clipped_to(frame.along.start, frame.along.end)
  }

  claim every along: Int {
    result.count(slot => slot.span.has(along)) == Int(frame.shows(along, @length()))
  }

  var slots = List<Slot>()
  indexes = @nodes_in(frame)
  for at, index in indexes {
    invariant every along: Int {
      slots.count(slot => slot.span.has(along))
        == if frame.along.has(along) {
          @count_covering(indexes[..at], frame.to_axis(along), @thickness())
        } else {
          0
        }
    }

    if @outline.nodes[index].kind is not :open { slots.push(@slot(index, frame)) }
  }

  prove indexes[..indexes.size] == indexes
  slots
}

fn Axis.slot(self, index: Size, frame: Frame) -> Slot {
  proved require @is_in_frame(index, frame)
  proved require @outline.nodes[index].kind is not :open
  claim @has_slot(result, frame.shift())
    and result.is_clipped_to(frame.along.start, frame.along.end)

  proof node_is_visible(@outline, index)
  proof slots_are_counted(@outline, root)
  proof slots_are_numbered(@outline, index)
  proof entry_leads_back(@outline, index)
  whole = frame.to_window(@placement.spans[index])
  span = whole.clip(frame.along)
  Slot { index: @outline.first_slots[index], span, whole, path: @outline.path(index) }
}

// The rest are terms for claims.

// The cell shows one of the tree's visible headings in its pane, and is clipped to that, and to
// start..end across the header.
pub spec fn Axis.shows_cell(self, cell: HeadingCell, body: Pane, start: Int, end: Int) -> Bool {
  pane = @pane_of(cell.path, body)
  @has_cell(cell, pane.shift) and match @direction {
    :rows => cell.is_clipped_to(start, pane.start, end, pane.end)
    :columns => cell.is_clipped_to(pane.start, start, pane.end, end)
  }
}

// The slot is the one that the tree has at its index, in its pane and clipped to that.
pub spec fn Axis.shows_slot(self, slot: Slot, body: Pane) -> Bool {
  pane = @pane_of(slot.path, body)
  @has_slot(slot, pane.shift) and slot.is_clipped_to(pane.start, pane.end)
}

spec fn Axis.shows_at(self, frame: Frame, along: Int) -> Bool {
  frame.shows(along, @length()) or (frame.along.has(along) and @is_pinned_over(frame.pane(), along))
}

// Each leaf, collapsed group and subtotal is among the slots if the body is scrolled to it.
pub spec fn Axis.shows_each_in_turn(self, slots: [Slot], body: Pane) -> Bool {
  every entry in visible_in(@tree()) {
    entry.kind is :open
      or body.start - body.shift != @scroll_to(entry, body.end - body.start)
      or any slot in slots { entry.has_path(slot.path) }
  }
}

// Brings a heading toward the edge that has no pinned total, without scrolling past either end.
spec fn Axis.scroll_to(self, entry: Entry, room: Int) -> Int {
  claim 0 <= result <= max(@length() - room, 0)

  span = @span_of(entry)
  at_edge = if @tree().side_to_pin() == :before { span.end - room } else { span.start }
  max(min(at_edge, @length() - room), 0)
}

// The cell shows one of the tree's visible headings, in that heading's place moved along by
// `shift`.
pub spec fn Axis.has_cell(self, cell: HeadingCell, shift: Int) -> Bool {
  any entry in visible_in(@tree()) {
    cell.shows(entry)
      and @is_place_of(entry, cell.whole, shift)
      and @has_label_of(entry, cell)
      and cell.is_cut_only_at_need(entry, @tree())
  }
}

// The cell's label has the form and the size that the limits call for, whatever the window. Its
// cell's thickness only counts in a squeezed header.
pub spec fn Axis.has_label_of(self, entry: Entry, cell: HeadingCell) -> Bool {
  index = @outline.index_of(entry)
  fit = @outline.nodes[index].fit
  thickness = if @is_squeezed { @band_of(entry).end - @band_of(entry).start } else { max_length }
  cell.is_sideways == @placement.is_sideways[index]
    and cell.form == fit.form
    and cell.label_width() == fit.width
    and cell.label_height() == fit.height
    and fit.gives_way(entry.label, @tree().label_limit, thickness, @direction, cell.is_sideways)
}

pub spec fn Axis.is_place_of(self, entry: Entry, whole: Rect, shift: Int) -> Bool {
  (span, band) = (@span_of(entry), @band_of(entry))
  along = (span.start + shift, span.end - span.start)
  across = (band.start, band.end - band.start)
  (x, y) = if @direction is :rows { (across, along) } else { (along, across) }
  (whole.x, whole.width) == x and (whole.y, whole.height) == y
}

spec fn Axis.is_clipped(self, cell: HeadingCell, frame: Frame) -> Bool {
  (x, y) = if @direction is :rows {
    (frame.across, frame.along)
  } else {
    (frame.along, frame.across)
  }

  cell.is_clipped_to(x.start, y.start, x.end, y.end)
}

// The slot has the path and at least the cell size that the tree has at its index. It's in that
// heading's place, moved along by `shift`.
pub spec fn Axis.has_slot(self, slot: Slot, shift: Int) -> Bool {
  entry = slots_in(@tree()).get(slot.index) else return false
  entry.has_path(slot.path)
    and entry.kind is not :open
    and visible_in(@tree()).has(entry)
    and slot.whole.start == @span_of(entry).start + shift
    and slot.whole.end == @span_of(entry).end + shift
    and slot.whole.end - slot.whole.start >= (entry.cell_size else @tree().cell_size)
}

spec fn Axis.is_in_header(self, frame: Frame, along: Int, across: Int) -> Bool {
  frame.along.start <= along < frame.along.end
    and frame.across.start <= across < frame.across.end
    and 0 <= across < @thickness()
}
