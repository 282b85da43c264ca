// The total lies at one end of its axis, so a frame can show it without the rest, or the reverse.
part of axis

spec fn Axis.total_index(self, side: Side) -> Int {
  top = @outline.nodes[root]
  if side is :before { top.first_child } else { top.children_end - 1 }
}

proof fn total_is_at_an_end(axis: Axis) {
  spec span = axis.total_span()
  claim if axis.tree().total is some(total) {
    root < axis.total_index(total.side) < axis.outline.nodes.size
      and axis.outline.entries[axis.total_index(total.side)] == total_entry(total)
      and axis.placement.spans[axis.total_index(total.side)] == span
      and 0 <= span.start < span.end <= axis.length()
      and if total.side is :before { span.start == 0 } else { span.end == axis.length() }
  }

  if axis.tree().total is some(total) {
    spec index = axis.total_index(total.side)
    prove axis.outline.entries[index] == total_entry(total)
    entry_leads_back(axis.outline, index)
  }
}

proof fn others_are_clear_of_total(axis: Axis, entry: Entry) {
  require visible_in(axis.tree()).has(entry)

  spec span = axis.span_of(entry)
  claim axis.is_total_or_clear(entry.positions.size, entry.kind, span.start, span.end)

  total_is_at_an_end(axis)
  descendants_have_nodes(axis.outline, root)
  spec a = axis.outline.index_of(entry)
  descendants_are_beneath(axis.outline, root)
  root_is_above(axis.outline, a)
  ancestor_holds(axis, root, a)
  if axis.tree().total is some(sum) {
    spec b = axis.total_index(sum.side)
    if entry.positions.size == 0 {
      paths_differ(axis.outline, a, b)
    } else {
      if is_above(axis.outline, a, b) { ancestor_holds(axis, a, b) }
      if is_above(axis.outline, b, a) { ancestor_holds(axis, b, a) }
      cousins_are_apart(axis, a, b)
    }
  }
}

// The piece shows nothing, or is the whole frame, or shows just the total's pane or just the
// others'.
spec fn Axis.is_piece_of(self, frame: Frame, piece: Frame) -> Bool {
  body = frame.pane()
  offset = @pin_offset(body)
  (start, end) =
    (@total_span().start + body.shift + offset, @total_span().end + body.shift + offset)
  piece.across == frame.across
    and (piece.along.is_empty()
      or piece.scroll >= @length()
      or if offset == 0 {
        piece == frame
      } else {
        piece.pane() == Pane {
          start: max(start, body.start),
          end: min(end, body.end),
          shift: body.shift + offset,
        }
          or piece.pane()
            == if offset > 0 { Pane { ..body, start: end } } else { Pane { ..body, end: start } }
      })
}

// A piece that holds the total shows nothing else, so each cell and each slot is in its own pane.
proof fn piece_shows_its_part(axis: Axis, frame: Frame, piece: Frame) {
  require axis.is_piece_of(frame, piece)
  claim axis.shows_part_of(frame, piece)

  prove every cell: HeadingCell {
    if axis.has_cell(cell, piece.shift()) and axis.is_clipped(cell, piece) {
      axis.shows_cell(cell, frame.pane(), frame.across.start, frame.across.end)
    }
  } by {
    cell_is_clear_of_total(axis, cell, piece.shift())
  }

  prove every slot: Slot {
    if axis.has_slot(slot, piece.shift())
        and slot.is_clipped_to(piece.along.start, piece.along.end) {
      axis.shows_slot(slot, frame.pane())
    }
  } by {
    others_are_clear_of_total(axis, slots_in(axis.tree())[slot.index])
  }
}

proof fn cell_is_clear_of_total(axis: Axis, cell: HeadingCell, shift: Int) {
  require axis.has_cell(cell, shift)

  spec start = if axis.direction is :rows { cell.whole.y } else { cell.whole.x }
  spec length = if axis.direction is :rows { cell.whole.height } else { cell.whole.width }
  claim axis.is_total_or_clear(
    cell.path.positions.size,
    cell.path.kind,
    start - shift,
    start + length - shift,
  )

  if visible_in(axis.tree())
        .first_where(each => cell.shows(each) and axis.is_place_of(each, cell.whole, shift))
      is some(entry) {
    others_are_clear_of_total(axis, entry)
  }
}

// Whatever has no position is the total, and any other heading's span is clear of the total's.
spec fn Axis.is_total_or_clear(self, depth: Int, kind: Kind, start: Int, end: Int) -> Bool {
  total = @total_span()
  0 <= start
    and end <= @length()
    and if @tree().total is none {
      true
    } else if depth == 0 {
      kind is :subtotal and start == total.start and end == total.end
    } else {
      end <= total.start or total.end <= start
    }
}

pub proof fn total_is_in_sight(axis: Axis, slots: [Slot], body: Pane) {
  require axis.is_pinned_in(body) and axis.fills(body, slots)
  require 0 <= body.start - body.shift <= max(axis.length() - (body.end - body.start), 0)
  claim any slot in slots { slot.is_whole_total() }

  total_is_at_an_end(axis)
  spec at = axis.total_span().start + body.shift + axis.pin_offset(body)
  prove slots.count(slot => slot.span.has(at)) > 0
  if slots.first_where(slot => slot.span.has(at)) is some(found) {
    others_are_clear_of_total(axis, slots_in(axis.tree())[found.index])
    prove found.is_whole_total()
  }
}
