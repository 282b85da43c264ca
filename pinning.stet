// Keeps a tree's total in sight while the rest of its axis scrolls.
part of axis

// Cuts a frame in two, one after the other. A pinned total that has to leave its own place gets one
// of them to itself, scrolled to show it. Otherwise the first is the whole frame.
fn Axis.split(self, frame: Frame) -> (Frame, Frame) {
  claim @shows_part_of(frame, result.0) and @shows_part_of(frame, result.1) by {
    piece_shows_its_part(self, frame, result.0)
    piece_shows_its_part(self, frame, result.1)
  }

  claim every along: Int {
    Int(result.0.shows(along, @length())) + Int(result.1.shows(along, @length()))
      == Int(@shows_at(frame, along))
  }

  proof total_is_at_an_end(self)
  (start, end) = (frame.along.start, frame.along.end)
  if @settings.side_to_pin is some(side) {
    size = @total_size(side)
    if size <= (end - start) / 2 {
      if side is :before and frame.scroll > 0 {
        // Nothing lies past the axis's end, and a position out there may be too large to add to.
        return frame.cut_at(start + size, 0, min(frame.scroll, @length()) + size)
      }

      if side is :after and frame.scroll < @length() - (end - start) {
        return frame.cut_at(end - size, frame.scroll, @length() - size)
      }
    }
  }

  frame.cut_at(end, frame.scroll, frame.scroll)
}

fn Axis.total_size(self, side: Side) -> Int {
  proved require @settings.side_to_pin == side
  claim result == @total_span().end - @total_span().start

  proof total_is_at_an_end(self)
  top = @outline.nodes[root]
  @placement.spans[if side is :before { top.first_child } else { top.children_end - 1 }].size()
}

// The rest are terms for claims.

// Where the tree's total lies along the axis, before any scrolling.
spec fn Axis.total_span(self) -> Span {
  total = @tree().total else return Span { start: 0, end: 0 }
  @span_of(total_entry(total))
}

// A total is only pinned where it takes at most half of the body.
pub spec fn Axis.is_pinned_in(self, body: Pane) -> Bool {
  @tree().pins_a_total() and 2 * (@total_span().end - @total_span().start) <= body.end - body.start
}

// How far the total is shown from its own place. If it's pinned, that's just far enough for it not
// to pass the edge of the body on its side.
pub spec fn Axis.pin_offset(self, body: Pane) -> Int {
  total = @tree().total else return 0
  if not @is_pinned_in(body) { return 0 }
  match total.side {
    :before => max(body.start - (@total_span().start + body.shift), 0)
    :after => min(body.end - (@total_span().end + body.shift), 0)
  }
}

// Whether a pinned total has left its own place, and covers this position.
pub spec fn Axis.is_pinned_over(self, body: Pane, position: Int) -> Bool {
  @pin_offset(body) != 0 and @total_span().has(position - body.shift - @pin_offset(body))
}

// Where the heading with this path is shown. Only the total is ever moved, and the others then lose
// the part of the body that it covers.
pub spec fn Axis.pane_of(self, path: HeadingPath, body: Pane) -> Pane {
  offset = @pin_offset(body)
  if offset == 0 { return body }
  shift = body.shift + offset
  if path.is_total() { return Pane { ..body, shift } }
  if offset > 0 {
    Pane { ..body, start: @total_span().end + shift }
  } else {
    Pane { ..body, end: @total_span().start + shift }
  }
}

// Whether one of these is a total that has left its own place, and so may lie over the other.
pub spec fn Axis.may_overlap(self, a: HeadingPath, b: HeadingPath, body: Pane) -> Bool {
  @pin_offset(body) != 0 and a.is_total() != b.is_total()
}

// Whatever the piece shows by plain scrolling is placed and clipped as the whole frame calls for.
spec fn Axis.shows_part_of(self, frame: Frame, piece: Frame) -> Bool {
  piece.across == frame.across
    and (every cell: HeadingCell {
      not (@has_cell(cell, piece.shift()) and @is_clipped(cell, piece))
        or @shows_cell(cell, frame.pane(), frame.across.start, frame.across.end)
    })
    and every slot: Slot {
      not (@has_slot(slot, piece.shift())
          and slot.is_clipped_to(piece.along.start, piece.along.end))
        or @shows_slot(slot, frame.pane())
    }
}
