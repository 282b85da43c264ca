// What follows for a whole view: its headings line up with its slots, and each slot can be scrolled
// into sight.
part of axis

pub proof fn slot_lines_up(axis: Axis, slot: Slot, body: Pane, thickness: Int) {
  require axis.shows_slot(slot, body)
  claim every cell: HeadingCell {
    if axis.shows_cell(cell, body, 0, thickness) { lines_up_as_shown(axis, slot, cell, body) }
  } by {
    shown_slot_lines_up_with_cell(axis, slot, cell, body, thickness)
  }
}

spec fn lines_up_as_shown(axis: Axis, slot: Slot, cell: HeadingCell, body: Pane) -> Bool {
  (lines_up(axis, slot, cell) or axis.may_overlap(slot.path, cell.path, body))
    and match axis.direction {
      :rows => slot.visibly_lines_up_with(cell.path, cell.area.y, cell.area.height)
      :columns => slot.visibly_lines_up_with(cell.path, cell.area.x, cell.area.width)
    }
}

proof fn shown_slot_lines_up_with_cell(
  axis: Axis,
  slot: Slot,
  cell: HeadingCell,
  body: Pane,
  thickness: Int,
) {
  require axis.shows_slot(slot, body) and axis.shows_cell(cell, body, 0, thickness)
  claim lines_up_as_shown(axis, slot, cell, body)

  spec shift = axis.pane_of(cell.path, body).shift
  if axis.may_overlap(slot.path, cell.path, body) {
    cell_is_clear_of_total(axis, cell, shift)
    others_are_clear_of_total(axis, slots_in(axis.tree())[slot.index])
  } else {
    slot_lines_up_with_cell(axis, slot, cell, shift)
  }
}

spec fn lines_up(axis: Axis, slot: Slot, cell: HeadingCell) -> Bool {
  match axis.direction {
    :rows => slot.lines_up_with(cell.path, cell.whole.y, cell.whole.height)
    :columns => slot.lines_up_with(cell.path, cell.whole.x, cell.whole.width)
  }
}

proof fn slot_lines_up_with_cell(axis: Axis, slot: Slot, cell: HeadingCell, shift: Int) {
  require axis.has_slot(slot, shift) and axis.has_cell(cell, shift)
  claim lines_up(axis, slot, cell)

  spec outline = axis.outline
  descendants_have_nodes(outline, root)
  spec b = outline.index_of(slots_in(outline.tree)[slot.index])
  if visible_in(outline.tree)
        .first_where(each => cell.shows(each) and axis.is_place_of(each, cell.whole, shift))
      is some(entry) {
    spec a = outline.index_of(entry)
    prove outline.entries[a].has_path(cell.path) and outline.entries[b].has_path(slot.path)
    if is_above(outline, a, b) {
      ancestor_holds(axis, a, b)
    } else {
      if is_above(outline, b, a) { ancestor_holds(axis, b, a) }
      cousins_are_apart(axis, a, b)
      if cell.path == slot.path {
        paths_differ(outline, a, b)
      } else {
        if cell.path.leads_to(slot.path) { is_above_if_prefix(outline, a, b) }
      }
    }
  }
}

// The slots are the axis's, and leave no gap in the body.
pub spec fn Axis.fills(self, body: Pane, slots: [Slot]) -> Bool {
  0 <= body.start < body.end <= 1 << 56
    and (every slot in slots { @shows_slot(slot, body) })
    and every at in body.start..body.end {
      if 0 <= at - body.shift < @length() { slots.count(slot => slot.span.has(at)) > 0 }
    }
}

pub proof fn each_is_shown_in_turn(axis: Axis, slots: [Slot], body: Pane) {
  require axis.fills(body, slots)
  claim axis.shows_each_in_turn(slots, body)

  prove every entry in visible_in(axis.tree()) {
    if entry.kind is not :open
        and body.start - body.shift == axis.scroll_to(entry, body.end - body.start) {
      any slot in slots { entry.has_path(slot.path) }
    }
  } by {
    is_shown_when_scrolled_to(axis, entry, slots, body)
  }
}

proof fn is_shown_when_scrolled_to(axis: Axis, entry: Entry, slots: [Slot], body: Pane) {
  require axis.fills(body, slots) and visible_in(axis.tree()).has(entry) and entry.kind is not :open
  require body.start - body.shift == axis.scroll_to(entry, body.end - body.start)
  claim any slot in slots { entry.has_path(slot.path) }

  total_is_at_an_end(axis)
  descendants_have_nodes(axis.outline, root)
  others_are_clear_of_total(axis, entry)
  spec span = axis.span_of(entry)
  spec at = body.shift
    + if axis.tree().side_to_pin() == :before { span.end - 1 } else { span.start }
  prove span.start < span.end
  prove slots.count(slot => slot.span.has(at)) > 0
  if slots.first_where(slot => slot.span.has(at)) is some(found) {
    spec other = slots_in(axis.tree())[found.index]
    others_are_clear_of_total(axis, other)
    prove axis.span_of(other).has(at - body.shift)
    slots_are_apart(axis, axis.outline.index_of(entry), axis.outline.index_of(other))
    prove entry.has_path(found.path)
  }
}
