// Keeps a label in sight while its cell scrolls away.
import ./geometry { Span }
import ./tree { Align, Length }

// A label is where its alignment puts it, unless a step toward there would hide more of it. Each
// pair is a start and a size.
pub spec fn is_aligned(
  align: Align,
  label: (Int, Int),
  cell: (Int, Int),
  visible: (Int, Int),
) -> Bool {
  room_before = label.0 - cell.0
  room_after = cell.1 - label.1 - room_before
  (is_early, is_late) = match align {
    :start => (room_before < 0, room_before > 0)
    :center => (room_before + 1 < room_after, room_before > room_after)
    :end => (room_after > 0, room_after < 0)
  }

  (label_end, visible_end) = (label.0 + label.1, visible.0 + visible.1)
  (not is_early or (label.0 >= visible.0 and label_end >= visible_end))
    and (not is_late or (label.0 <= visible.0 and label_end <= visible_end))
}

spec fn is_far_from_overflow(span: Span) -> Bool { -(1 << 62) < span.start <= span.end < 1 << 62 }

// Places a label in its cell, in one dimension. It moves from its usual place as little as it can
// to be wholly visible or, if it's too large for that, to fill the part that is.
pub fn place_label(size: Length, align: Align, cell: Span, visible: Span) -> Span {
  proved require is_far_from_overflow(cell) and is_far_from_overflow(visible)
  claim result.end - result.start == size
  claim if size <= visible.end - visible.start {
    visible.holds(result)
  } else {
    result.holds(visible)
  }

  // Following the window never pushes a label into the next cell.
  claim if size <= cell.end - cell.start and cell.holds(visible) and visible.start <= visible.end {
    cell.holds(result)
  }

  claim if size <= cell.end - cell.start {
    is_aligned(
      align,
      (result.start, size),
      (cell.start, cell.end - cell.start),
      (visible.start, visible.end - visible.start),
    )
  }

  usual = match align {
    :start => cell.start
    :center => cell.start + (cell.size() - size) / 2
    :end => cell.end - size
  }

  // The label starts at these when it touches one end of the visible part or the other.
  (at_start, at_end) = (visible.start, visible.end - size)
  start = usual.clamp(min(at_start, at_end), max(at_start, at_end))
  Span { start, end: start + size }
}
