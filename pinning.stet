// Keeps a tree's total in sight while the rest of its axis scrolls.
part of axis

// Where the tree's total lies along the axis, before any scrolling.
spec fn Axis.total_span(self) -> Span {
  total = @tree().total else return Span { start: 0, end: 0 }
  @span_of(total_entry(total))
}

// A total is only pinned where it takes at most half of the body.
pub spec fn Axis.is_pinned_in(self, body: Pane) -> Bool {
  @tree().pins_a_total() and 2 * (@total_span().end - @total_span().start) <= body.end - body.start
}

// How far the total is shown from its own place. If it's pinned, that's just far enough for it not
// to pass the edge of the body on its side.
pub spec fn Axis.pin_offset(self, body: Pane) -> Int {
  total = @tree().total else return 0
  if not @is_pinned_in(body) { return 0 }
  match total.side {
    :before => max(body.start - (@total_span().start + body.shift), 0)
    :after => min(body.end - (@total_span().end + body.shift), 0)
  }
}

// Whether a pinned total has left its own place, and covers this position.
pub spec fn Axis.is_pinned_over(self, body: Pane, position: Int) -> Bool {
  @pin_offset(body) != 0 and @total_span().has(position - body.shift - @pin_offset(body))
}

// Where the heading with this path is shown. Only the total is ever moved, and the others then lose
// the part of the body that it covers.
pub spec fn Axis.pane_of(self, path: HeadingPath, body: Pane) -> Pane {
  offset = @pin_offset(body)
  if offset == 0 { return body }
  shift = body.shift + offset
  if path.is_total() { return Pane { ..body, shift } }
  if offset > 0 {
    Pane { ..body, start: @total_span().end + shift }
  } else {
    Pane { ..body, end: @total_span().start + shift }
  }
}

// The cell shows one of the tree's visible headings in its pane, and is clipped to that, and to
// start..end across the header.
pub spec fn Axis.shows_cell(self, cell: HeadingCell, body: Pane, start: Int, end: Int) -> Bool {
  pane = @pane_of(cell.path, body)
  @has_cell(cell, pane.shift) and match @direction {
    :rows => cell.is_clipped_to(start, pane.start, end, pane.end)
    :columns => cell.is_clipped_to(pane.start, start, pane.end, end)
  }
}

// The slot is the one that the tree has at its index, in its pane and clipped to that.
pub spec fn Axis.shows_slot(self, slot: Slot, body: Pane) -> Bool {
  pane = @pane_of(slot.path, body)
  @has_slot(slot, pane.shift) and slot.is_clipped_to(pane.start, pane.end)
}

// Whether one of these is a total that has left its own place, and so may lie over the other.
pub spec fn Axis.may_overlap(self, a: HeadingPath, b: HeadingPath, body: Pane) -> Bool {
  @pin_offset(body) != 0 and a.is_total() != b.is_total()
}

// Each leaf, collapsed group and subtotal is among the slots if the body is scrolled to it.
pub spec fn Axis.shows_each_in_turn(self, slots: [Slot], body: Pane) -> Bool {
  every entry in visible_in(@tree()) {
    entry.kind is :open
      or body.start - body.shift != @scroll_to(entry, body.end - body.start)
      or any slot in slots { entry.has_path(slot.path) }
  }
}

// Brings a heading toward the edge that has no pinned total, without scrolling past either end.
spec fn Axis.scroll_to(self, entry: Entry, room: Int) -> Int {
  claim 0 <= result <= max(@length() - room, 0)

  span = @span_of(entry)
  at_edge = if @tree().side_to_pin() == :before { span.end - room } else { span.start }
  max(min(at_edge, @length() - room), 0)
}

spec fn Axis.shows_at(self, frame: Frame, along: Int) -> Bool {
  frame.shows(along, @length()) or (frame.along.has(along) and @is_pinned_over(frame.pane(), along))
}

// Returns the heading cells that the frame shows, each group before its children.
pub fn Axis.heading_cells(self, frame: Frame) -> List<HeadingCell> {
  claim every cell in result {
    @shows_cell(cell, frame.pane(), frame.across.start, frame.across.end)
  }

  claim every cell in result {
    cell.holds_label() and cell.keeps_label_in_sight() and cell.obeys(@tree())
  }

  claim every along: Int, across: Int {
    result.count(cell => @direction.is_in(cell.area, along, across))
      == Int(@shows_at(frame, along) and frame.across.has(across) and 0 <= across < @thickness())
  }

  (first, second) = @split(frame)
  (early, late) = (@frame_cells(first), @frame_cells(second))

  // A piece that holds the total shows nothing else, so each cell is in its own pane.
  prove every cell in early {
    @shows_cell(cell, frame.pane(), frame.across.start, frame.across.end)
  } by {
    cell_is_in_its_pane(self, cell, frame, first)
  }

  // The same goes for the second piece.
  prove every cell in late {
    @shows_cell(cell, frame.pane(), frame.across.start, frame.across.end)
  } by {
    cell_is_in_its_pane(self, cell, frame, second)
  }

  early + late
}

// Returns the slots that the frame shows, in order.
pub fn Axis.slots(self, frame: Frame) -> List<Slot> {
  claim every slot in result { @shows_slot(slot, frame.pane()) }
  claim every along: Int {
    result.count(slot => slot.span.has(along)) == Int(@shows_at(frame, along))
  }

  (first, second) = @split(frame)
  (early, late) = (@frame_slots(first), @frame_slots(second))

  // As with the cells, each slot of the first piece is in its own pane.
  prove every slot in early { @shows_slot(slot, frame.pane()) } by {
    slot_is_in_its_pane(self, slot, frame, first)
  }

  // So is each of the second.
  prove every slot in late { @shows_slot(slot, frame.pane()) } by {
    slot_is_in_its_pane(self, slot, frame, second)
  }

  early + late
}

// Cuts a frame in two, one after the other. A pinned total that has to leave its own place gets one
// of them to itself, scrolled to show it. Otherwise the first is the whole frame.
fn Axis.split(self, frame: Frame) -> (Frame, Frame) {
  claim @is_piece_of(frame, result.0) and @is_piece_of(frame, result.1)
  claim every along: Int {
    Int(result.0.shows(along, @length())) + Int(result.1.shows(along, @length()))
      == Int(@shows_at(frame, along))
  }

  proof total_is_at_an_end(self)
  (start, end) = (frame.along.start, frame.along.end)
  if @settings.side_to_pin is some(side) {
    size = @total_size(side)
    if size <= (end - start) / 2 {
      if side is :before and frame.scroll > 0 {
        // Nothing lies past the axis's end, and a position out there may be too large to add to.
        return frame.cut_at(start + size, 0, min(frame.scroll, @length()) + size)
      }

      if side is :after and frame.scroll < @length() - (end - start) {
        return frame.cut_at(end - size, frame.scroll, @length() - size)
      }
    }
  }

  frame.cut_at(end, frame.scroll, frame.scroll)
}

fn Axis.total_size(self, side: Side) -> Int {
  proved require @settings.side_to_pin == side
  claim result == @total_span().end - @total_span().start

  proof total_is_at_an_end(self)
  top = @outline.nodes[root]
  @placement.spans[if side is :before { top.first_child } else { top.children_end - 1 }].size()
}
